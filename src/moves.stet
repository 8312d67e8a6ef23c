// What the other files that have had a ring's name say about one that comes back. A controller may
// take its run from one file to another, so their run numbers are taken to be one controller's.
import json { Json }
import ./ring { Stamp }
import ./sequence { Restart, counter_span }

// A file's first copied record, and its first and latest turns. A turn lasts until a record is
// copied from another file.
pub data Stay is Json { first: Stamp, first_turn: Int, last_turn: Int }

// The first and last records that were copied from another file. It's recent if that file has had a
// turn since this one's latest.
pub data Elsewhere { first: Stamp, last: Stamp, is_recent: Bool }

pub fn Elsewhere.has_run(self, run: u32) -> Bool {
  run == @last.run or @first.run <= run < @last.run
}

// Whether it may have any of the `count` numbers before `next`, whose run it has.
pub fn Elsewhere.may_have_any(self, count: Int, next: Stamp) -> Bool {
  // Where an earlier run ended isn't kept.
  if next.run != @last.run { return true }

  positions = @last.position - @first.position
  length = if @first.run == @last.run {
    positions + (Int(@last.sequence) - @first.sequence - positions).floor_mod(counter_span)
  } else {
    max(positions, Int(@last.sequence))
  }

  // Round the counter, from the first of those numbers to its last record.
  distance = (@last.sequence - (next.sequence - count)).floor_mod(counter_span)
  distance - length < count
}

// Returns what's left of these restarts without those that this file showed.
pub fn Elsewhere.leave_out(self, restarts: [Restart]) -> List<Restart> {
  claim every run: u32 {
    times_counted(result, run)
      == if @first.run < run <= @last.run { 0 } else { times_counted(restarts, run) }
  }

  // What's left is never taken for a reused run number.
  claim every left in result { left.from_run < left.to_run or restarts.has(left) }

  if @first.run >= @last.run { return restarts }

  var left = List<Restart>()
  for restart in restarts {
    (end, start) = (min(restart.to_run, @first.run), max(restart.from_run, @last.run))
    if restart.from_run < end { left.push(Restart { ..restart, to_run: end }) }
    if start < restart.to_run { left.push(Restart { ..restart, from_run: start }) }
  }

  left
}

// How many of these stand for the restart that began this run.
pub spec fn times_counted(restarts: [Restart], run: u32) -> Int {
  restarts.count(restart => restart.from_run < run <= restart.to_run)
}
