import ./controller { Controller }

fn header_of(writer: Controller) -> Header { Header.decode(writer.file[..header_size]) }

fn read_slot(writer: Controller, slot: Int) -> Slot {
  header_of(writer).decode_slot(slot, writer.slot(slot), writer.slot(slot))
}

test "a header is read, and gives the file's size" {
  writer = Controller.new(5, 64, 99)
  expect header_of(writer) == Header { id: 99, slot_size: 64, slot_count: 5 }
  expect header_of(writer).file_size() == writer.file.size
}

test "a bad header is refused" {
  expect Header.decode("some other kind of file!") fails BadRing.not_a_ring
  expect header_of(Controller.new(1)) fails BadRing.bad_dimensions
  expect header_of(Controller.new(2, each(0, 31, 65_537))) fails BadRing.bad_dimensions

  var writer = Controller.new(4)
  writer.file[each(8..24)] ^= 1
  expect header_of(writer) fails BadRing.damaged_header
}

test "a record reads back, whether it's empty or fills its slot" {
  var writer = Controller.new(2, 32)
  payload = copy each("", "x", "full").bytes
  writer.write_part(32, payload)
  stamp = Stamp { run: 1, sequence: 0, position: 1 }
  expect read_slot(writer, 0) == :whole(Record { stamp, payload })
  expect read_slot(writer, 1) == :blank
}

test "a half-written record is broken, on the first lap or a later one" {
  var writer = Controller.new(4)
  writer.write(each(0, 4))
  writer.write_part(each(1..=40))
  expect read_slot(writer, 0) == :broken
}

test "a record that changes between the two reads is broken" {
  var writer = Controller.new(4)
  writer.write(4)
  first_read = copy writer.slot(0)
  writer.write(1)
  expect header_of(writer).decode_slot(0, first_read, writer.slot(0)) == :broken
}

test "a flipped bit anywhere in a full slot is noticed" {
  var writer = Controller.new(2, 32)
  writer.write_part(32, copy "full".bytes)
  writer.file[header_size + each(0..32)] ^= each(1, 0x80)
  expect read_slot(writer, 0) == :broken
}

test "a payload size that runs into the trailer is broken" {
  var writer = Controller.new(2, 32)
  writer.write_part(32, copy "full".bytes)
  writer.file[header_size + 14] = each(5, 8, 16, 17, 255)
  expect read_slot(writer, 0) == :broken
}

test "a record in the wrong slot, or from before a format, is broken" {
  var writer = Controller.new(4)
  writer.write(1)
  bytes = writer.slot(0)
  expect header_of(writer).decode_slot(1, bytes, bytes) == :broken
  expect header_of(Controller.new(4, id: 8)).decode_slot(0, bytes, bytes) == :broken
}
