// Decides which records are new, and what was missed between one record and the next.
part saved_progress

import json { Json }
import ./moves { Elsewhere, Stay }
import ./ring { FileId, Record, Stamp }

// How many sequence numbers there are before the counter wraps.
pub const counter_span = 65_536

// How a person names a record.
pub data Label is Json { run: u32, sequence: u16 }

// Everything strictly between two records is missing. With no `after`, that's everything from the
// start of the file. If the count isn't exact, it's a lower bound.
pub data Gap is Json { after: Label?, before: Label, count: Int, is_exact: Bool }

// It stands for every restart between the two runs. The runs in between left no record to copy. If
// the two are the same, it's one restart that used the run number again.
pub data Restart is Json { from_run: u32, to_run: u32 } where from_run <= to_run

// Another file has taken the name, or the file was formatted again. Nothing is left to say how many
// more records the old one had.
pub data Replacement is Json { after: Label, old_file: FileId, new_file: FileId }

// What happened between a record and the one that was copied before it. `reuse` is a restart
// that kept the run number, and `restarts` are those that changed it.
pub data Events {
  replacement: Replacement?,
  gap: Gap?,
  reuse: Restart? = none,
  restarts: List<Restart>,
}

// The run comes first because a controller that loses power may lose its last writes, after we've
// seen them. Its next run then uses their positions again.
pub fn is_after(next: Stamp, last: Stamp?) -> Bool {
  claim match last {
    some(earlier) if earlier.run == next.run => result == (earlier.position < next.position)
    some(earlier) => result == (earlier.run < next.run)
    none => result
  }

  previous = last else return true
  next.run > previous.run or (next.run == previous.run and next.position > previous.position)
}

// So a record that comes after the last one copied is different from all that were ever copied.
pub proof fn order_never_loops(first: Stamp, second: Stamp, third: Stamp) {
  claim not is_after(first, first)
  claim if is_after(second, first) and is_after(third, second) { is_after(third, first) }
}

fn label(stamp: Stamp) -> Label { Label { run: stamp.run, sequence: stamp.sequence } }

// Whether the file may have lost `last` in a power cut, so that later runs used its position again.
// They would have written more records than the positions show.
fn may_have_been_lost(last: Stamp, next: Stamp) -> Bool {
  // A run in between could have begun anywhere. The new one began this far into the file, or whole
  // turns of the counter further.
  earliest_start = (next.position - next.sequence - 1).floor_mod(counter_span) + 1
  next.run - last.run > 1 or earliest_start <= last.position
}

// How many records a file has had room for between two of its own.
fn slots_between(last: Stamp?, next: Stamp) -> Int {
  max(next.position - (last?.position else 0) - 1, 0)
}

// The gap as its own file shows it. `has_last_survived` says that `last` was seen in the file after
// `next` had been written.
fn gap_between(last: Stamp?, next: Stamp, has_last_survived: Bool) -> Gap? {
  require is_after(next, last)

  // If no gap is reported, no sequence number and no slot was skipped.
  claim if result is none {
    next.position == (last?.position else 0) + 1
      and if last is some(previous) and previous.run == next.run {
        next.sequence == (Int(previous.sequence) + 1) % 65_536
      } else {
        next.sequence == 0
      }
  }

  // A gap reaches all the way from one record to the other.
  claim if result is some(gap) {
    gap.before == Label { run: next.run, sequence: next.sequence } and match last {
      some(previous) => gap.after == Label { run: previous.run, sequence: previous.sequence }
      none => gap.after is none
    }
  }

  slots_skipped = next.position - (last?.position else 0) - 1
  var count = slots_skipped, is_exact = true
  if last is some(previous) and previous.run == next.run {
    // The positions say how often the counter wrapped. The counter adds any numbers that the
    // controller used up without writing a record.
    numbers_skipped = Int(next.sequence) - previous.sequence - 1
    count += (numbers_skipped - slots_skipped).floor_mod(counter_span)
  } else if next.sequence > slots_skipped {
    // The run has used more numbers than the positions have room for. It has skipped some, or the
    // file has lost writes, or it used them in another file, which `Progress` allows for.
    count = next.sequence
    is_exact = false
  } else if last is some(previous) and not has_last_survived {
    is_exact = not may_have_been_lost(previous, next)
  }

  if count == 0 and is_exact { return none }
  Gap { after: last.map(stamp => label(stamp)), before: label(next), count, is_exact }
}

// Take two records of a run, whose numbers would be `from` and `to` if the counter never wrapped.
// The gap has exactly the numbers between them, however many times it did. The controller may even
// have skipped numbers itself, if that was less than a whole turn of the counter.
pub proof fn a_gap_in_a_run_is_exact(
  last: Stamp,
  next: Stamp,
  has_last_survived: Bool,
  from: Size,
  to: Size,
) {
  require last.run == next.run and last.position < next.position
  require last.sequence == from % 65_536 and next.sequence == to % 65_536
  require 0 <= (to - from) - (next.position - last.position) < 65_536

  claim match gap_between(last, next, has_last_survived) {
    some(gap) => gap.is_exact and gap.count == to - from - 1 and gap.count > 0
    none => to == from + 1
  }
}

// Say that the file lost the `lost` writes up to and including `last`. Then `earlier` records of
// older runs were missed, and then the new run's first `number`.
pub proof fn a_gap_across_restarts_is_true(
  last: Stamp?,
  next: Stamp,
  has_last_survived: Bool,
  lost: Size,
  earlier: Size,
  number: Size,
) {
  require if last is some(previous) { previous.run < next.run }
  require next.sequence == number % 65_536
  require lost <= (last?.position else 0)
  require next.position == (last?.position else 0) - lost + earlier + number + 1
  require if has_last_survived { lost == 0 }

  // If `last` was lost, so was the rest of its run. Any `earlier` records need a run of their own.
  require if last is some(previous) and lost > 0 and earlier > 0 { previous.run + 1 < next.run }

  // However much was lost, a count is never too high, and is only called exact if it is.
  claim match gap_between(last, next, has_last_survived) {
    some(gap) => if gap.is_exact {
      gap.count == earlier + number > 0
    } else {
      gap.count <= earlier + number
    }
    none => earlier + number == 0
  }

  // If nothing was lost, the count is right, whatever it's called.
  claim if lost == 0 {
    (gap_between(last, next, has_last_survived)?.count else 0) == earlier + number
  }

  // Both hold for the skipped slots too, which are counted instead if the run may have moved.
  claim slots_between(last, next) <= earlier + number
  claim if lost == 0 { slots_between(last, next) == earlier + number }

  // A gap is called exact if there's no last record, if that survived, or if there was one restart
  // and the file is too new for a counter to have wrapped.
  claim if lost == 0
      and gap_between(last, next, has_last_survived) is some(gap)
      and not gap.is_exact {
    last is some(previous)
      and not has_last_survived
      and (previous.run + 1 < next.run or next.position > 65_536)
  }
}

// `rival` has the run and position of `last`, so their run number has been used again. The rival's
// run is missing up to and including it. There's no telling how much more `last`'s had.
fn gap_across_reuse(last: Stamp, rival: Stamp, next: Stamp) -> Gap {
  count = Int(rival.sequence) + 1 + slots_between(rival, next)
  Gap { after: label(last), before: label(next), count, is_exact: false }
}

// What has been copied from one file. Its payload and stay are none if an earlier build didn't save
// them, until they have been found in the history.
data FileState {
  last: Stamp,
  // The payload of that last record.
  payload: List<u8>?,
  stay: Stay?,
}

fn FileState.begin_turn(edit self, turn: Int, stamp: Stamp) {
  stay = @stay else Stay { first: stamp, first_turn: turn, last_turn: turn }
  @stay = Stay { ..stay, last_turn: turn }
}

// This is done for every record, so it reuses the last payload's memory.
fn FileState.set_payload(edit self, payload: [u8]?) {
  if edit @payload is some(kept) and payload is some(bytes) {
    kept.clear()
    kept.extend(bytes)
  } else {
    @payload = payload
  }
}

// How far a history has got. It remembers every file that has had the ring's name, so that nothing
// is copied twice if an old one is put back.
pub type Progress {
  files: Map<FileId, FileState> = Map(),
  // The file that the history's last record came from.
  current: FileId? = none,
}

pub fn Progress.new() -> Progress { Progress {} }

pub fn Progress.file_count(self) -> Size { @files.size }

pub fn Progress.last_in(self, file: FileId) -> Stamp? { @files.get(file)?.last }

fn Progress.payload_in(self, file: FileId) -> [u8]? { (try @files.get(file)?.payload)[..] }

// The run of the last record that was copied, from whichever file.
fn Progress.current_run(self) -> u32? { @last_in(try @current)?.run }

// What's been copied from the files that have had a turn since this one's first.
fn Progress.elsewhere(self, file: FileId) -> List<Elsewhere> {
  own = @files.get(file)?.stay else return []
  @files.filter_map((other, known) => {
    stay = try known.stay
    if other == file or stay.last_turn < own.first_turn { return none }
    Elsewhere { first: stay.first, last: known.last, is_recent: stay.last_turn > own.last_turn }
  })
}

// Those of them that have this run.
fn Progress.sharers(self, file: FileId, run: u32) -> List<Elsewhere> {
  claim if not result.is_empty() { @files.has(file) and @is_run_elsewhere(file, run) }

  @elsewhere(file).filter(other => other.has_run(run))
}

spec fn Progress.is_run_elsewhere(self, file: FileId, run: u32) -> Bool {
  any other: FileId {
    other != file
      and @files.get(other) is some(known)
      and known.stay is some(stay)
      and min(stay.first.run, known.last.run) <= run <= known.last.run
  }
}

// Whether a run may have begun in another file, as this one's first record of it is copied.
fn Progress.may_have_begun_elsewhere(self, file: FileId, run: u32) -> Bool {
  (some(current), some(reached)) = (@current, @current_run()) else return false
  if reached == run { return @last_in(file)?.run != run }

  // A new file may also carry on a later run, from a file that the current one came back after.
  @last_in(file) is none and reached < run and not @sharers(current, run).is_empty()
}

// Whether a gap in `run` may count records that were copied from another file.
fn Progress.may_have_moved(self, file: FileId, next: Stamp, run: u32, gap: Gap) -> Bool {
  claim if result { @may_be_lowered(file, next, run, gap) }

  sharers = @sharers(file, run)

  // This file has just come back, and another had the run while it was away.
  if sharers.any(other => other.is_recent) { return true }

  // Otherwise, another file can only have had numbers that this one had no slots for.
  if gap.count <= slots_between(@last_in(file), next) { return false }
  if @may_have_begun_elsewhere(file, run) { return true }

  // A file that came back may have had older records to copy first, so its absence can show in a
  // later gap. An exact gap says which numbers it has, and so can be ruled out.
  sharers.any(other => not gap.is_exact or other.may_have_any(gap.count, next))
}

// The gap to report before `next`. `rival` is none unless the last record's run number was reused.
fn Progress.gap_before(self, file: FileId, next: Stamp, survivor: Stamp?, rival: Stamp?) -> Gap? {
  last = @last_in(file)
  (run, gap) = match (last, rival) {
    (some(previous), some(other)) => (previous.run, gap_across_reuse(previous, other, next))
    else => (next.run, try gap_between(last, next, has_last_survived: survivor == last))
  }

  if not @may_have_moved(file, next, run, gap) { return gap }

  // All that's sure to be missing is what this file has had room for.
  Gap { ..gap, count: slots_between(last, next), is_exact: false }
}

// The restarts between two of a file's runs, without those that another file showed.
fn Progress.new_restarts(self, file: FileId, from_run: u32, to_run: u32) -> List<Restart> {
  require from_run < to_run

  claim every run: u32 {
    moves.times_counted(result, run)
      == if from_run < run <= to_run and not @is_shown_elsewhere(file, run) { 1 } else { 0 }
  }

  claim every restart in result { restart.from_run < restart.to_run }
  claim if @elsewhere(file).all(other => other.first.run == other.last.run) {
    result == [Restart { from_run, to_run }]
  }

  var restarts: List<Restart> = [Restart { from_run, to_run }]
  for other in @elsewhere(file) { restarts = other.leave_out(restarts) }
  restarts
}

spec fn Progress.is_shown_elsewhere(self, file: FileId, run: u32) -> Bool {
  @elsewhere(file).any(other => other.first.run < run <= other.last.run)
}

// Returns none if the last record came from this file too, or there hasn't been one.
fn Progress.replacement_by(self, file: FileId) -> Replacement? {
  old_file = try @current
  if old_file == file { return none }

  after = label(@last_in(old_file) else panic("the current file has a last record"))
  Replacement { after, old_file, new_file: file }
}

// Makes this the last record copied.
fn Progress.move_to(edit self, file: FileId, stamp: Stamp, payload: [u8]?) {
  turn = if @current == file { none } else { @latest_turn() + 1 }
  edit known = @files.get_or_insert(file, FileState { last: stamp, payload: none, stay: none })
  if turn is some(number) { known.begin_turn(number, stamp) }
  known.last = stamp
  known.set_payload(payload)
  @current = file
}

fn Progress.latest_turn(self) -> Int {
  @files.filter_map((_, known) => known.stay?.last_turn).max() else 0
}

// Whether this record has the run and position of the last one copied, but is a different record.
pub fn Progress.is_rival(self, file: FileId, record: Record) -> Bool {
  last = @last_in(file) else return false
  record.stamp.run == last.run
    and record.stamp.position == last.position
    and (record.stamp.sequence != last.sequence
      or (@payload_in(file) is some(payload) and payload != record.payload))
}

// A gap is reported as its own file shows it, or as a lower bound that counts just the slots that
// were skipped.
spec fn Progress.is_reported_as(
  self,
  file: FileId,
  next: Stamp,
  run: u32,
  reported: Gap?,
  shown: Gap?,
) -> Bool {
  slots = max(next.position - (@last_in(file)?.position else 0) - 1, 0)
  reported == shown
    or (shown is some(gap)
      and reported == Gap { ..gap, count: slots, is_exact: false }
      and @may_be_lowered(file, next, run, gap))
}

// That lower bound is only for a run that has just come from another file, or is among another's.
spec fn Progress.may_be_lowered(self, file: FileId, next: Stamp, run: u32, gap: Gap) -> Bool {
  slots = max(next.position - (@last_in(file)?.position else 0) - 1, 0)
  (@current_run() == run and @last_in(file)?.run != run and gap.count > slots)
    or @is_run_elsewhere(file, run)
}

// Moves on to this record, and returns what has to be reported before it. Returns none if the
// record isn't new, and so mustn't be copied. `survivor` is a record that was seen in the file
// after this one had been written. `rival` only counts if it's a rival of the last one copied.
pub fn Progress.admit(
  edit self,
  file: FileId,
  record: Record,
  survivor: Stamp? = none,
  rival: Record? = none,
) -> Events? {
  claim (result is not none) == is_after(record.stamp, old @last_in(file))
  claim if result is none {
    identical(self, old self)
  } else {
    @last_in(file) == record.stamp and @payload_in(file) == record.payload
  }

  claim every other: FileId {
    if other != file {
      @last_in(other) == (old self).last_in(other)
        and @payload_in(other) == (old self).payload_in(other)
    }
  }

  // From now on, every other record with this one's run and position is a rival, and no more are.
  claim if result is not none {
    every other: Record {
      @is_rival(file, other)
        == (other != record
          and other.stamp.run == record.stamp.run
          and other.stamp.position == record.stamp.position)
    }
  }

  // A run number is said to be reused just when there's a rival.
  claim if result is some(events) {
    (events.reuse is not none) == (rival is some(other) and (old self).is_rival(file, other))
  }

  // Then there's a restart from that run to itself, and a gap that's never called exact.
  claim if result is some(events) and events.reuse is some(reuse) {
    old @last_in(file) is some(last)
      and reuse == Restart { from_run: last.run, to_run: last.run }
      and rival is some(other)
      and (old self).is_reported_as(file, record.stamp, last.run, events.gap, Gap {
        after: Label { run: last.run, sequence: last.sequence },
        before: Label { run: record.stamp.run, sequence: record.stamp.sequence },
        count: Int(other.stamp.sequence) + 1 + max(record.stamp.position - last.position - 1, 0),
        is_exact: false,
      })
  }

  claim if result is some(events) and events.reuse is none {
    (old self).is_reported_as(
      file,
      record.stamp,
      record.stamp.run,
      events.gap,
      gap_between(old @last_in(file), record.stamp, survivor == old @last_in(file)),
    )
  }

  // A restart is reported when the run changes, unless another file showed it, and never because of
  // what the counter did.
  claim if result is some(events) {
    every run: u32 {
      moves.times_counted(events.restarts, run)
        == if old @last_in(file) is some(last)
            and last.run < run <= record.stamp.run
            and not (old self).is_shown_elsewhere(file, run) {
              1
            } else {
              0
            }
    }
  }

  claim if result is some(events) {
    every restart in events.restarts { restart.from_run < restart.to_run }
  }

  // If no other file showed a restart, one line stands for them all.
  claim if result is some(events)
      and old @last_in(file) is some(last)
      and last.run != record.stamp.run
      and (old self).elsewhere(file).all(other => other.first.run == other.last.run) {
    events.restarts == [Restart { from_run: last.run, to_run: record.stamp.run }]
  }

  // A change of file is always reported, since the old one's last records can't be counted.
  claim if result is some(events) {
    (events.replacement is not none) == (old @current is some(other) and other != file)
  }

  // The run may have carried on from the old file. Then all that's sure to be missing is what this
  // one has had room for.
  claim if result is some(events)
      and events.reuse is none
      and events.gap is some(gap)
      and old @current is some(other)
      and (old self).last_in(other)?.run == record.stamp.run
      and (old @last_in(file))?.run != record.stamp.run {
    gap.count <= max(record.stamp.position - ((old @last_in(file))?.position else 0) - 1, 0)
  }

  (stamp, last) = (record.stamp, @last_in(file))
  if not is_after(stamp, last) { return none }

  reused = if rival is some(other) and @is_rival(file, other) { other.stamp } else { none }
  events = Events {
    replacement: @replacement_by(file),
    gap: @gap_before(file, stamp, survivor, reused),
    reuse: reused.map(other => Restart { from_run: other.run, to_run: other.run }),
    restarts: match last {
      some(previous) if previous.run != stamp.run => @new_restarts(file, previous.run, stamp.run)
      else => []
    },
  }

  @move_to(file, stamp, record.payload)
  events
}
