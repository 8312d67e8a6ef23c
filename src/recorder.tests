import ./ring { Position, Record, Stamp }

fn batch(lines: Str, position: Position, spare_slots: Size) -> Batch {
  var progress = Progress.new()
  stamp = Stamp { run: 1, sequence: u16(position - 1), position }
  _ = progress.admit(7, Record { stamp, payload: [] })
  Batch { lines, progress, reading: Reading { spare_slots } }
}

test "a ring's batches are joined in order, and end in the latest state" {
  var pending = Pending.new()
  pending.put(0, batch("a", 1, 30))
  pending.put(1, batch("x", 9, 5))
  pending.put(0, batch("b", 2, 20))
  expect pending.take_all().0 == Map.of_pairs([(0, batch("ab", 2, 20)), (1, batch("x", 9, 5))])
  expect pending.take_all().0.is_empty()
}

test "idle rings stop at half the limit, and the others at the limit once they have their share" {
  var pending = Pending.new()
  half = batch("x".repeat(32 << 20), 1, 0)
  expect pending.has_room(1, 2, is_idle: true)
  pending.put(0, half)
  expect not pending.has_room(1, 2, is_idle: true) and pending.has_room(0, 2, is_idle: false)
  pending.put(0, half)
  expect not pending.has_room(0, 2, is_idle: false) and pending.has_room(1, 2, is_idle: false)
}
