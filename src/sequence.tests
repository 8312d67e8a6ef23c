import ./ring { Position }

const nothing = Events { replacement: none, gap: none, restarts: [] }

fn at(position: Position, run: u32, sequence: u16, payload: [u8] = []) -> Record {
  Record { stamp: Stamp { run, sequence, position }, payload }
}

fn events_between(last: Record, next: Record, survivor: Record? = none) -> Events? {
  var progress = Progress.new()
  _ = progress.admit(7, last)
  progress.admit(7, next, survivor?.stamp)
}

fn missed(last: Record, next: Record, survivor: Record? = none) -> (Int, Bool)? {
  gap = try events_between(last, next, survivor)?.gap
  (gap.count, gap.is_exact)
}

test "a counter that wraps is neither a restart nor a gap" {
  expect events_between(at(65_536, 1, 65_535), at(65_537, 1, 0)) == nothing
}

test "a restart just as the counter would wrap is still a restart" {
  (last, next) = (at(65_536, 1, 65_535), at(65_537, 2, 0))
  restart = Restart { from_run: 1, to_run: 2 }
  expect events_between(last, next, survivor: last) == Events { ..nothing, restarts: [restart] }
  expect events_between(last, next)?.restarts == [restart]
}

test "a record that isn't newer is refused" {
  expect events_between(at(9, 2, 3), each(at(9, 2, 3), at(8, 2, 2), at(10, 1, 9))) is none
}

test "a loss of whole turns of the counter is counted" {
  expect missed(at(1, 1, 0), at(2 + 3 * 65_536, 1, 1)) == (3 * 65_536, true)
}

test "numbers that the controller skipped are a gap too" {
  expect missed(at(1, 1, 65_534), at(2, 1, 3)) == (4, true)
}

test "a loss across restarts is counted" {
  last = at(10, 1, 9)
  expect missed(last, at(31, 2, 5)) == (20, true)
  expect missed(last, at(31, 4, 5), survivor: last) == (20, true)
}

test "if the file may have lost writes, the count is only a lower bound" {
  // Run 2 or 3 may have begun before position 10.
  expect missed(at(10, 1, 9), at(31, 4, 5), survivor: each(none, at(9, 1, 8))) == (20, false)

  // Run 2 may have begun at position 10, and its counter wrapped. In the second, it began after
  // that.
  expect missed(at(10, 1, 9), at(65_546, 2, 0)) == (65_535, false)
  expect missed(at(10, 1, 9), at(65_547, 2, 0)) == (65_536, true)
}

test "if the file lost writes, the count is only a lower bound" {
  expect missed(at(10, 1, 9), at(8, 2, 0)) == (0, false)
  expect missed(at(10, 1, 9), at(12, 2, 4)) == (4, false)
}

test "what came before the first record is a gap" {
  var progress = Progress.new()
  expect progress.admit(7, at(41, 1, 40))?.gap
    == Gap { after: none, before: Label { run: 1, sequence: 40 }, count: 40, is_exact: true }
}

test "a new file starts afresh, and an old one that comes back isn't copied again" {
  var progress = Progress.new()
  expect progress.admit(7, at(1, 1, 0)) == nothing
  replacement = Replacement { after: Label { run: 1, sequence: 0 }, old_file: 7, new_file: 8 }
  expect progress.admit(8, at(1, 1, 0)) == Events { ..nothing, replacement }
  expect progress.admit(7, at(1, 1, 0)) is none
}

test "a new file's first gap leaves out a run's earlier numbers, unless the run is new" {
  var progress = Progress.new()
  _ = progress.admit(7, at(500, 1, 499))
  (run, count) = each((1, 2), (2, 502))
  gap = progress.admit(8, at(3, u32(run), 502))?.gap
  expect gap?.count == count and gap?.is_exact == false
}

test "a rival has the last record's run and position, and another sequence number or payload" {
  var progress = Progress.new()
  _ = progress.admit(7, at(9, 2, 3, "a"))
  _ = progress.admit(8, at(9, 2, 3, "b"))
  expect progress.is_rival(7, each(at(9, 2, 4, "a"), at(9, 2, 3, "b"), at(9, 2, 3, "")))
  expect not progress.is_rival(7, each(at(9, 2, 3, "a"), at(9, 3, 3, "b"), at(17, 2, 3, "b")))
}

test "a reuse is counted from the rival's number, even if a later run begins behind it" {
  var progress = Progress.new()
  _ = progress.admit(7, at(9, 2, 3))
  (next, count) = each((at(10, 2, 0), 65_536), (at(14, 2, 4), 65_540), (at(5, 3, 0), 65_536))
  gap = progress.admit(7, next, rival: at(9, 2, 65_535))?.gap
  expect gap?.count == count and gap?.is_exact == false
}

test "a reused run's numbers aren't counted if another file may have given them" {
  var progress = Progress.new()
  _ = progress.admit(7, at(9, 2, 3))
  (run, count) = each((1, 8), (2, 1))
  _ = progress.admit(8, at(1, u32(run), 0))
  gap = progress.admit(7, at(11, 2, 8), rival: at(9, 2, 6))?.gap
  expect gap?.count == count and gap?.is_exact == false
}

test "a file that comes back lists the restarts on either side of another file's" {
  var progress = Progress.new()
  _ = progress.admit(7, at(1, 1, 0))
  for record in [at(1, 3, 0), at(2, 4, 0)] { _ = progress.admit(8, record) }
  expect progress.admit(7, at(2, 6, 0))?.restarts
    == [Restart { from_run: 1, to_run: 3 }, Restart { from_run: 4, to_run: 6 }]
}

test "a file that never comes back hides no restart and no loss in the one that replaced it" {
  var progress = Progress.new()
  for record in [at(1, 1, 0), at(2, 5, 0)] { _ = progress.admit(7, record) }
  _ = progress.admit(8, at(1, 1, 0))
  events = progress.admit(8, at(2, 2, 3))
  expect events?.restarts == [Restart { from_run: 1, to_run: 2 }] and events?.gap?.count == 3
}

test "a progress is saved just as earlier builds saved it, with as much as each of them had" {
  var progress = Progress.new()
  _ = progress.admit(7, at(1, 1, 0, "a"))
  latest = `{"latest":[[7,{"run":1,"sequence":0,"position":1}]],`
  payloads = `"payloads":[[7,"YQ=="]],`
  stays =
    `,"stays":[[7,{"first":{"run":1,"sequence":0,"position":1},"first_turn":1,"last_turn":1}]]`
  expect json.encode(progress) == latest + payloads + `"current":7` + stays + "}"

  saved = latest + each("", payloads) + `"current":7` + each("", stays) + "}"
  found = json.decode<Progress>(saved)
  expect found.last_in(7) == progress.last_in(7)
  expect found.lacks_payloads() == not saved.contains("payloads")
  expect found.lacks_stays() == not saved.contains("stays")
}

test "any progress reads back as it was saved" (progress: Progress) {
  expect json.decode<Progress>(json.encode(progress)) == progress
}

// One controller, which takes its run and its counter from file to file. A look copies all that's
// new in the file that it's writing. The records of a `lap` are overwritten unseen.
type Move = write | lap(Many) | skip(Few) | restart | go_to(Few) | look
type Few = Int where 0 <= it <= 2

table Many | count: Int {
  two      | 2
  wrapping | 65_533
}

// `number` is the sequence number before it wraps.
data Copy { file: Few, stamp: Stamp, number: Int, events: Events = nothing }

// Every file has a record copied as it's first used, or it would be a new file when it came back.
fn copies_after(moves: [Move]) -> List<Copy> {
  var progress = Progress.new(), unseen = List<Copy>(), copies = List<Copy>()
  var file: Few = 0, run: u32 = 1, number = 0, positions = [0, 0, 0]
  for move in [Move.go_to(0)] + moves + [:look] {
    match move {
      :lap(many) => (number, positions[file]) = (number + many.count, positions[file] + many.count)
      :skip(numbers) => number += numbers
      :restart => (run, number) = (run + 1, 0)
      :go_to(next) => file = next
      :write | :look => {}
    }

    is_new = positions[file] == 0
    if is_new or move is :write {
      positions[file] += 1
      stamp = Stamp { run, sequence: u16(number % 65_536), position: positions[file] }
      unseen.push(Copy { file, stamp, number })
      number += 1
    }

    if is_new or move is :look {
      for next in unseen.filter(each => each.file == file) {
        record = Record { stamp: next.stamp, payload: [] }
        copies.push(Copy {
          ..next,
          events: progress.admit(u32(file), record) else panic("it's new"),
        })
      }

      unseen.retain(each => each.file != file)
    }
  }

  copies
}

fn Copy.order(self) -> (u32, Int) { (@stamp.run, @number) }

// Whether the counter came round while the run was away, so that the gap before `next` names only
// numbers outside this other file's. Its records must all have been copied before `last`.
fn is_hidden_by_a_wrap(earlier: [Copy], file: Few, last: Copy?, next: Copy) -> Bool {
  previous = last else return false
  (theirs, run) = (earlier.filter(each => each.file == file), next.stamp.run)

  // If the run began in that file, its numbers there start from 0.
  numbers = theirs.map(each => if each.stamp.run < run { 0 } else { each.number })

  // These go round the counter from the first number that the gap names.
  offsets = numbers.map(number => (number - previous.number - 1).floor_mod(65_536))
  previous.stamp.run == run
    and theirs.last()?.stamp.run == run
    and earlier.last_where(each => each.file == file or each.file == next.file) == previous
    and offsets.all(offset => offset >= numbers_shown(previous, next))
    and offsets[0] <= offsets[offsets.size - 1]
}

// A file can't show the whole turns of the counter that took none of its slots.
fn numbers_shown(previous: Copy, next: Copy) -> Int {
  slots = next.stamp.position - previous.stamp.position - 1
  slots + (next.number - previous.number - 1 - slots) % 65_536
}

fn check_gaps(moves: [Move]) {
  copies = copies_after(moves)
  for i, next in copies {
    last = copies[..i].last_where(each => each.file == next.file)
    slots = next.stamp.position - (last?.stamp.position else 0) - 1
    (count, is_exact) = (next.events.gap?.count else 0, next.events.gap?.is_exact)
    elsewhere = copies[..i].filter(each => each.file != next.file)
    is_copied_between = elsewhere.any(each => {
      each.stamp.run == next.stamp.run
        and (last?.order() else (0, 0)) < each.order() < next.order()
        and not is_hidden_by_a_wrap(copies[..i], each.file, last, next)
    })

    if is_copied_between {
      expect count == slots
    } else if last is some(previous) and previous.stamp.run == next.stamp.run {
      // Numbers that the controller skipped are only left out of a lower bound.
      expect count == if is_exact == false { slots } else { numbers_shown(previous, next) }
      expect is_exact != false or elsewhere.any(each => each.stamp.run >= next.stamp.run)
    }
  }
}

test "however a controller moves between files, no gap counts a record that has been copied" (
  moves: List<Move>,
) {
  check_gaps(moves)
}

test "a skipped number is still lost if the counter comes round to just after it in another file" {
  away: List<Move> = [:go_to(1), :write, :skip(1), :go_to(2), :lap(:wrapping), :write, :write]
  moves = away + [:go_to(1), :write]
  check_gaps(moves)
  (after, before) = (Label { run: 1, sequence: 2 }, Label { run: 1, sequence: 4 })
  expect copies_after(moves).last()?.events.gap == Gap { after, before, count: 1, is_exact: true }
}

// Generated moves seldom line up like these, so they're all tried.
fn round_trips() -> List<List<Move>> {
  var trips: List<List<Move>> = [[:look], [:write], [:lap(:wrapping)]]
  choices: List<List<Few>> = [[1], [0, 2], [0, 1], [0, 2]]
  for files in choices {
    var visits = List<List<Move>>()
    for file in files {
      for change in [Move.skip(0), :skip(2), :restart, :lap(:wrapping)] {
        visit: List<Move> = [:go_to(file), :write, change, :write]
        visits.extend([visit, visit + [:look]])
      }
    }

    trips = trips.flat_map(trip => visits.map(visit => trip + visit))
  }

  trips
}

test "no gap counts a copied record on any round trip" {
  set_time_limit(120s)
  for trip in round_trips() { check_gaps(trip) }
}

fn check_restarts(moves: [Move]) {
  copies = copies_after(moves)
  restarts = copies.flat_map(each => each.events.restarts)
  for run in 1..=moves.count(move => move is :restart) + 2 {
    is_shown = copies.any(before => {
      before.stamp.run < run
        and copies.any(after => after.file == before.file and after.stamp.run >= run)
    })

    expect restarts.count(each => each.from_run < run <= each.to_run)
      == if is_shown { 1 } else { 0 }
  }
}

test "however a controller moves between files, each restart that one shows is counted once" (
  moves: List<Move>,
) {
  check_restarts(moves)
}

test "each restart is counted once on any round trip" {
  set_time_limit(120s)
  for trip in round_trips() { check_restarts(trip) }
}
