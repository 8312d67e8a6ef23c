import system { FakeDisk }
import ./ring { Position, Record, Stamp }
import ./samples { NextRecord, lines_for, take_parts }

with Fs, Disk, FileInfo, FileControl = FakeDisk.new()

fn open() -> History { History.open(Place { folder: ".", name: "t1" }) }

fn stamp_at(position: Position) -> Stamp { Stamp { run: 1, sequence: u16(position - 1), position } }

fn History.add_record(edit self, position: Position) {
  var progress = @state.progress
  lines = lines_for(edit progress, 7, stamp_at(position))
  @add(lines, progress, Reading {})
}

// Leaves records 1 and 2 before the checkpoint, and after it record 3, a gap and record 9.
fn crash_after_writing() {
  var history = open()
  for position in [1, 2] { history.add_record(position) }
  history.sync()
  for position in [3, 9] { history.add_record(position) }
}

fn last_position() -> Int? { open().state.progress.last_in(7)?.position }

fn line_count() -> Int { Fs.files["t1.jsonl"].count(byte => byte == '\n') }

test "lines that were added after the checkpoint are kept" {
  crash_after_writing()
  expect last_position() == 9 and line_count() == 5
}

test "a gap whose record was cut short goes with it, so that it isn't reported twice" {
  crash_after_writing()
  bytes_lost = each(1, 2, 50, 120)
  size = Fs.files["t1.jsonl"].size
  Fs.files["t1.jsonl"].truncate(size - bytes_lost)
  expect last_position() == 3 and line_count() == 3
}

test "nothing after a hole is kept, or the hole's records would be missing with no gap" {
  crash_after_writing()
  third = Fs.files["t1.jsonl"].find_bytes(`"position":3`) else panic("it was written")
  Fs.files["t1.jsonl"][third] = 0
  expect last_position() == 2 and line_count() == 2
}

test "lines that are there twice are only kept once" {
  crash_after_writing()
  lines = io.read("t1.jsonl")
  io.save("t1.jsonl", lines + lines)
  expect last_position() == 9 and io.read("t1.jsonl") == lines
}

test "a missing checkpoint is rebuilt" {
  crash_after_writing()
  io.remove("t1.checkpoint")
  expect last_position() == 9 and line_count() == 5
}

test "with no checkpoint, a history that's cut anywhere carries on from its last whole record" {
  var progress = Progress.new(), lines = "", ends: List<Int> = [0]
  for (file, run, position) in [(7, 1, 1), (7, 2, 5), (8, 1, 1)] {
    lines.add(lines_for(edit progress, u32(file), Stamp { run: u32(run), sequence: 0, position }))
    ends.push(lines.size)
  }

  cut = each(0..=lines.size)
  io.save("t1.jsonl", lines[..cut])
  expect open().state.size == ends.last_where(end => end <= cut)
}

test "a file that isn't a history is left alone" {
  contents = each("notes\n", "notes", `{"type":"record","name":"a schema"}`)
  io.save("t1.jsonl", contents)
  expect open() fails Unusable { problem: :damaged, .. }
  expect io.read_text("t1.jsonl") == contents
}

test "with no checkpoint, a damaged line is never cut off" {
  crash_after_writing()
  io.remove("t1.checkpoint")
  var lines = io.read("t1.jsonl")
  lines[each(50, lines.size / 2, lines.size - 5)] ^= 1
  io.save("t1.jsonl", lines)
  expect open() fails Unusable { problem: :damaged, .. }
  expect io.read("t1.jsonl") == lines
}

test "a history that doesn't match its checkpoint is refused" {
  crash_after_writing()
  io.save("t1.jsonl", each("", "x".repeat(1000)))
  expect open() fails Unusable { problem: :changed, .. }
}

test "a damaged checkpoint is refused" {
  crash_after_writing()
  io.save("t1.checkpoint", "[")
  expect open() fails Unusable { problem: :bad_checkpoint, .. }
}

test "a checkpoint that's changed anywhere is refused" {
  run_as_written()  // It already damages every byte.
  crash_after_writing()
  var saved = io.read("t1.checkpoint")
  at = each(0..saved.size)
  saved[at] ^= each(1, 4, 0x20)
  io.save("t1.checkpoint", saved)
  expect open() fails Unusable { problem: :bad_checkpoint, .. }
}

test "a checkpoint from before they had a checksum is still used" {
  crash_after_writing()
  saved = io.read_text("t1.checkpoint")
  (body, some(_)) = saved.cut_text(`,"check"`) else panic("it has a checksum")
  io.save("t1.checkpoint", body + "}\n")
  expect last_position() == 9 and line_count() == 5
}

test "a checkpoint with no checksum is refused if its current file has no record" {
  crash_after_writing()
  body = copy io.read_text("t1.checkpoint").cut_text(`,"check"`).0
  io.save("t1.checkpoint", body.replace(`"current":7`, `"current":2`) + "}\n")
  expect open() fails Unusable { problem: :bad_checkpoint, .. }
}

// Takes the payloads out of the checkpoint, which is then as the first watchers saved it.
fn make_checkpoint_old() {
  saved = io.read_text("t1.checkpoint")
  (start, some(rest)) = saved.cut_text(`,"payloads":`) else panic("it has payloads")
  (_, some(end)) = rest.cut_text("]]") else panic("they're a list of pairs")
  io.save("t1.checkpoint", start + end.cut_text(`,"check"`).0 + "}\n")
}

test "each file's last payload is known at the next start, from any checkpoint or none" {
  // The last of these makes the longest line that there can be.
  ending = each(List<u8>(), copy "é\n".bytes, List.filled(3, u8(0xff)), List.filled(65_507, u8(1)))
  files: List<u32> = each([7, 7, 7], [7, 7, 8], [7, 8, 7, 9])
  var progress = Progress.new(), lines = ""
  for i, file in files {
    lines.add(lines_for(edit progress, file, stamp_at(i + 1), concat(["{i}", ending])))
  }

  io.save("t1.jsonl", lines)
  for is_old in [false, false, true, false] {
    if is_old { make_checkpoint_old() }
    expect open().state.progress == progress
  }
}

test "an old checkpoint's payload isn't taken from a damaged line, or from the one before" {
  crash_after_writing()
  _ = open()
  make_checkpoint_old()

  // This is too far from the end for the checkpoint's fingerprint to notice.
  var lines = io.read("t1.jsonl")
  lines[lines.size - 70] ^= 1
  io.save("t1.jsonl", lines)
  history = open()
  progress = history.state.progress
  record = Record { stamp: Stamp { run: 1, sequence: 8, position: 9 }, payload: [1] }
  expect progress.lacks_payloads() and not progress.is_rival(7, record)
}

test "only one watcher can have a history open" {
  _first = open()
  expect open() fails Unusable { problem: :in_use, .. }
}

test "a snapshot gives only whole lines, even if the last ones are cut off meanwhile" {
  crash_after_writing()
  snapshot = Place { folder: ".", name: "t1" }.snapshot()
  io.open_to_write("t1.jsonl").resize(snapshot.state.size - 5)
  var count = 0
  snapshot.each_line(_ => count += 1)
  expect count == 4
}

// Puts a new file in place of the history, as if that had been closed as part 3.
fn carry_over() -> Text {
  progress = copy open().state.progress
  line = Carried { parts: 3, totals: Totals { copied: 4, lost: 5 }, progress }.line()
  io.save("t1.jsonl", line)
  line
}

test "a history carries on from its carried line, with an earlier checkpoint or none" {
  crash_after_writing()
  progress = copy open().state.progress
  line = carry_over()
  if each(true, false) { io.remove("t1.checkpoint") }
  closed = Closed { parts: 3, totals: Totals { copied: 4, lost: 5 }, line_size: line.size }
  for _ in 0..2 {
    expect open().state == State { size: line.size, progress, reading: Reading {}, closed }
  }
}

test "what a crash leaves after a carried line is cut off, though the checkpoint is earlier" {
  crash_after_writing()
  line = carry_over()
  io.save("t1.jsonl", concat([line, [0, 0, 0, '\n']]))
  expect last_position() == 9 and io.read_text("t1.jsonl") == line
}

test "a carried line that's damaged or cut short is never cut off" {
  crash_after_writing()
  line = carry_over()
  damaged = each(line.replace(`"parts":3`, `"parts":2`), copy line[..line.size - 1])
  io.save("t1.jsonl", damaged)
  expect open() fails Unusable { problem: :changed, .. }
  io.remove("t1.checkpoint")
  expect open() fails Unusable { problem: :damaged, .. }
  expect io.read_text("t1.jsonl") == damaged
}

test "an earlier part isn't taken for the history" {
  crash_after_writing()
  earlier = io.read("t1.jsonl")
  _ = carry_over()
  _ = open()
  io.save("t1.jsonl", earlier)
  expect open() fails Unusable { problem: :changed, .. }
}

test "only a part past the last one closed is refused" {
  _ = carry_over()
  Fs.files["closed/t1.000003.jsonl"] = []
  _ = open()
  Fs.files["closed/t1.000004.jsonl"] = []
  expect open() fails Unusable { problem: :not_reached, .. }
}

type Mishap = add | sync | fail_to_sync | kill | power_cut(u8)

// Has a new watcher take these steps, and returns the ones that are left when it dies.
fn live_through(steps: [Mishap]) -> [Mishap] {
  var history = open()
  for i, step in steps {
    match step {
      :add => history.add_record((history.state.progress.last_in(7)?.position else 0) + 1)
      :sync => history.sync()
      :kill => return steps[i + 1..]
      :power_cut(seed) => {
        Disk.restart(seed)
        return steps[i + 1..]
      }
      // This goes round the History, which would otherwise cut the lines off again.
      :fail_to_sync => {
        Disk.failing_syncs = 1
        expect io.open_to_write("t1.jsonl", durable: false).sync() fails _
        return steps[i + 1..]
      }
    }
  }

  []
}

test "however earlier watchers ended, what a new one carries on from is on the disk" (
  steps: List<Mishap>,
  seed: u8,
) {
  var left = steps[..]
  while not left.is_empty() { left = live_through(left) }

  (position, lines) = (last_position(), io.read("t1.jsonl"))
  Disk.restart(seed)
  expect io.read("t1.jsonl") == lines and last_position() == position
  expect line_count() == (position else 0)
}

fn open_in_parts(part_size: PartSize) -> History {
  var history = History.open(Place { folder: ".", name: "t1" }, Policy { part_size })
  history.apply_policy()
  history
}

// A record, or the end of a batch, or a new watcher with or without a checkpoint.
type Step = record(NextRecord) | flush | reopen(has_checkpoint: Bool)

fn totals_of(lines: Str) -> Totals {
  var sums = Totals {}
  for line in lines.lines() { sums.add(entries.skim("{line}\n")) }
  sums
}

test "the parts are the whole history, and each next file carries over just what came before" (
  steps: List<Step>,
  size: u8,
) {
  part_size: PartSize = Int(size) * 4 + 1

  // This model closes a part after each record that fills it.
  var expected: List<Text> = [""], all = "", filled = 0, progress = Progress.new()
  var history: History? = open_in_parts(part_size), batch = ""
  for step in steps + [:flush] {
    if step is :record(next) {
      lines = next.lines(edit progress)
      batch.add(lines)
      all.add(lines)
      expected[expected.size - 1].add(lines)
      filled += lines.size
      if filled >= part_size {
        expected.push(Carried { parts: expected.size, totals: totals_of(all), progress }.line())
        filled = 0
      }

      continue
    }

    if edit history is some(open) { open.add(replace(edit batch, ""), progress, Reading {}) }
    if step is :reopen(has_checkpoint) {
      history = none
      if not has_checkpoint { io.remove("t1.checkpoint") }
      history = open_in_parts(part_size)
    }

    expect history?.state.progress == progress
  }

  names = List.filled_by(expected.size - 1, i => "closed/t1.{(i + 1).zero_pad(6)}.jsonl")
  expect (names + ["t1.jsonl"]).map(name => Fs.files[name].utf8_lossy()) == expected
  expect Fs.files.size == names.size + 2
}

test "a history that's already large enough is closed whole, and only once" {
  crash_after_writing()
  lines = io.read("t1.jsonl")
  _ = open_in_parts(lines.size + 1)
  expect not io.exists("closed")

  part_size: PartSize = each(1, lines.size)
  for _ in 0..2 { _ = open_in_parts(part_size) }
  expect io.list_names("closed") == ["t1.000001.jsonl"]
  expect io.read("closed/t1.000001.jsonl") == lines and line_count() == 1 and last_position() == 9
}

test "a part never replaces a file that has turned up in its place" {
  var history = open_in_parts(1)
  Fs.files["closed/t1.000001.jsonl"] = [1]
  expect history.add_record(1) fails io.Error { reason: :exists, .. }
  expect io.read("closed/t1.000001.jsonl") == [1]
}

test "a history that's a symbolic link isn't closed, since its lines would be lost" {
  crash_after_writing()
  lines = io.read("t1.jsonl")
  io.rename("t1.jsonl", "elsewhere")
  file_details.make_symlink("elsewhere", "t1.jsonl")
  expect open_in_parts(1) fails io.Error { reason: :link, .. }
  expect io.read("elsewhere") == lines
}

// Adds records up to this position in one batch. Each fills a part.
fn History.add_up_to(edit self, position: Int) {
  var progress = @state.progress, lines = ""
  for next in (progress.last_in(7)?.position else 1) + 1..=position {
    lines.add(lines_for(edit progress, 7, stamp_at(next)))
  }

  @add(lines, progress, Reading {})
}

// Tries a power cut after each change to the disk, losing various things that weren't synced.
fn cut_power_during<E>(work: fn() fails E) {
  changes = each(0..=40)
  Disk.power_loss_after = changes
  work() catch _ { expect changes < 40 }  // So no change was left out.
  Disk.restart(each(0..12))
}

test "whenever the power is cut, no part is in closed while the history still has its lines" {
  run_as_written()  // It already tries every moment.
  open_in_parts(1).add_up_to(2)
  cut_power_during(() => open_in_parts(1).add_up_to(4))

  in_closed = io.list_names("closed").size
  expect open().state.closed.parts >= in_closed
}

test "whenever the power is cut, a closing is finished or undone, and needs no part again" {
  run_as_written()  // It already tries every moment.
  open_in_parts(1).add_up_to(2)
  var ashore = Map<Text, Text>()
  take_parts(edit ashore, "closed")

  cut_power_during(() => open_in_parts(1).add_up_to(4))
  take_parts(edit ashore, "closed")

  // Lines that weren't synced may be damaged, and then the checkpoint is needed as it always was.
  if each(true, false) and io.read("t1.jsonl").split('\n').count() == 2 {
    if io.read("t1.jsonl").ends_with("\n") { io.remove("t1.checkpoint") }
  }

  open_in_parts(1).add_up_to(5)
  take_parts(edit ashore, "closed")
  expect io.list_names(".").filter(name => not name.starts_with("."))
    == ["t1.checkpoint", "t1.jsonl"]
  expect ashore.size == 4
  for number in 1..=4 {
    lines = ashore["t1.00000{number}.jsonl"]
    expect lines.count(`"type":"record"`) == 1
    expect lines.lines().last() is some(line) and line.contains("\"position\":{number + 1},")
  }
}

test "a new history doesn't remove a part that the old one left on its way to closed" {
  Fs.files["t1.000004.closing"] = [1]
  expect open() fails Unusable { problem: :not_reached, .. }
  expect io.read("t1.000004.closing") == [1]
}

// The progress as it was saved before it had stays.
fn without_stays(progress: Progress) -> Progress {
  json.decode<Progress>(json.encode(progress).cut_text(`,"stays"`).0 + "}")
}

// Adds the lines, and saves a checkpoint that has no stays.
fn add_as_old_build(lines: Str, progress: Progress) {
  var history = open()
  history.add(lines, without_stays(progress), Reading {})
  history.sync()
}

test "an old history's stays are found in its lines and its parts, with a checkpoint or none" (
  steps: List<Step>,
  has_checkpoint: Bool,
) {
  io.make_folders("closed")
  var progress = Progress.new(), lines = "", count = 0
  for step in steps {
    if step is :record(next) {
      lines.add(next.lines(edit progress))
    } else if step is :flush {
      count += 1
      io.save("closed/t1.{count.zero_pad(6)}.jsonl", lines)
      lines = Carried { parts: count, totals: Totals {}, progress: without_stays(progress) }.line()
    }
  }

  io.save("t1.jsonl", lines)
  if has_checkpoint { add_as_old_build("", progress) }
  found = copy open().state.progress
  expect if progress.file_count() > 1 { found == progress } else { not found.lacks_stays() }
}

test "an old history whose parts can't be read still knows each file's last run" {
  var progress = Progress.new()
  for file in [7, 8] { _ = lines_for(edit progress, u32(file), stamp_at(2)) }
  io.save(
    "t1.jsonl",
    Carried { parts: 1, totals: Totals {}, progress: without_stays(progress) }.line(),
  )
  if each(false, true) {
    Fs.files["closed/t1.000001.jsonl"] = []
    Fs.denied = ["closed/t1.000001.jsonl"]
  }

  progress = open().state.progress
  record = Record { stamp: Stamp { run: 1, sequence: 9, position: 3 }, payload: [] }
  expect progress.admit(7, record)?.gap?.count == 0
}

test "an old history's stay begins at its first record that isn't damaged" {
  var progress = Progress.new(), expected = Progress.new(), lines = ""
  for i, file in [7, 8, 8, 8] {
    stamp = Stamp { run: u32(i), sequence: 0, position: i + 1 }
    lines.add(lines_for(edit progress, u32(file), stamp))
    if i != 1 { _ = lines_for(edit expected, u32(file), stamp) }
  }

  add_as_old_build(lines.replace(`"position":2`, `"position":1`), progress)
  if each(false, true) { make_checkpoint_old() }
  expect open().state.progress == expected
}
