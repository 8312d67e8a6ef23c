import tasks
import ./controller { Controller }

// Takes a step a millisecond later, and returns whether the ring then counts as idle.
fn Lookout.step(edit self, writer: Controller) -> Bool {
  _ = tasks.sleep(1ms)
  if @next_slot(Clock.monotonic()) is some(slot) {
    found = @header.decode_slot(slot, writer.slot(slot), writer.slot(slot))
    @accept(if found is :whole(record) { record.stamp } else { none }, Clock.monotonic())
  }

  Clock.monotonic() < @idle_until
}

test "a ring is found idle wherever its controller stopped, but not while that writes" (
  slots: u8,
  records: u8,
) {
  var writer = Controller.new(Int(slots) + 2)
  writer.write(records)
  var lookout = Lookout.new(Header.decode(writer.file[..24]), Clock.monotonic())
  for _ in 0..2 {
    for _ in 0..40 { _ = lookout.step(writer) }
    expect lookout.step(writer)
    for written in 1..=40 {
      writer.write(1)
      expect not lookout.step(writer) or written < 8
    }
  }
}
