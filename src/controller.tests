// A stand-in for a controller, written from the layout in README.md. It keeps its file in memory.
import crc
import ./ring { Header, Record }

// What a controller wrote. `number` is the record's sequence number before it wraps.
pub data Written { run: Int, number: Int, position: Int, payload: List<u8> }

pub data Controller {
  id: u32,
  slot_size: Int,
  slot_count: Int,
  file: List<u8>,
  run: Int = 1,
  number: Int = 0,
  position: Int = 1,
  // How many bytes of the next record are in its slot already.
  bytes_done: Int = 0,
  written: List<Written> = [],
  // It ends each payload, to tell apart runs that have the same number.
  mark: Text = "",
}

pub fn Controller.new(slot_count: Int, slot_size: Int = 48, id: u32 = 7) -> Controller {
  var file = copy "TIDELOG1".bytes
  file.put_le32(id)
  file.put_le32(u32(slot_size))
  file.put_le32(u32(slot_count))
  file.put_le32(crc.crc32(0, file))
  file.grow_by(slot_size * slot_count, 0)
  Controller { id, slot_size, slot_count, file }
}

pub fn Controller.slot(self, index: Int) -> [u8] { @file[24 + index * @slot_size..][..@slot_size] }

// The records that the watcher would find whole. The writing uses none of the watcher's code.
pub fn Controller.whole_records(self) -> List<Record> {
  header = Header.decode(@file[..24])
  List
    .filled_by(@slot_count, i => header.decode_slot(i, @slot(i), @slot(i)))
    .filter_map(slot => if slot is :whole(record) { record } else { none })
}

pub fn Controller.encode(self, payload: [u8]) -> List<u8> {
  var bytes = List<u8>()
  bytes.put_le64(u64(@position))
  bytes.put_le32(u32(@run))
  bytes.put_le16(u16(@number % 65_536))
  bytes.put_le16(u16(payload.size))
  bytes.extend(payload)
  checksum = crc.crc32(@id, bytes)
  bytes.grow_to(@slot_size - 12, 0)
  bytes.put_le32(checksum)
  bytes.put_le64(u64(@position))
  bytes
}

// Writes more of the next record, up to its end. Its payload is "RUN/NUMBER" and the mark, unless
// one is given.
pub fn Controller.write_part(edit self, size: Int, given: List<u8>? = none) {
  payload = given else copy "{@run}/{@number}{@mark}".bytes
  bytes = @encode(payload)
  start = 24 + (@position - 1) % @slot_count * @slot_size
  end = min(@bytes_done + size, @slot_size)
  for i in @bytes_done..end { @file[start + i] = bytes[i] }
  @bytes_done = end

  // The last bytes may be in place already, and then the record is whole a little early.
  if @file[start..start + @slot_size] != bytes[..] { return }
  @written.push(Written { run: @run, number: @number, position: @position, payload })
  @number += 1
  @position += 1
  @bytes_done = 0
}

pub fn Controller.write(edit self, records: Int) {
  for _ in 0..records { @write_part(@slot_size) }
}

// Stands for writing this many records, which the caller then has to overwrite.
pub fn Controller.fast_forward(edit self, records: Int) {
  @number += records
  @position += records
}

// The new run carries on after the last whole record.
pub fn Controller.restart(edit self) { @restart_as(@run + 1) }

pub fn Controller.restart_as(edit self, run: Int) {
  @run = run
  @number = 0
  @bytes_done = 0
}

// A power cut takes the file back to what it was earlier, and then the controller restarts.
pub fn Controller.lose_writes_since(edit self, earlier: Controller) {
  self = Controller { ..earlier, run: @run }
  @restart()
}

// The same, but the run number comes from what's left in the file, and so may have been used
// before.
pub fn Controller.forget_since(edit self, earlier: Controller, mark: Str) {
  self = Controller { ..earlier, mark }
  @restart()
}

pub fn Controller.wipe(edit self, slot: Int) {
  for i in 0..@slot_size { @file[24 + slot * @slot_size + i] = 0 }
}

pub fn Controller.damage(edit self, slot: Int) { @file[24 + slot * @slot_size + 16] ^= 0xff }
