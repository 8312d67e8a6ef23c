// A ring's history, NAME.jsonl, and its checkpoint, NAME.checkpoint.
//
// The history is the only authority on what has been copied, so a crash can't make two files
// disagree. The checkpoint says how much of it is known to be on the disk. A watcher that starts
// reads only what comes after that, and never cuts anything before it.
//
// Once a part has been closed, NAME.jsonl begins with a line that stands for all the closed parts.
part closing, recovery, upgrading

import crc
import file_details
import io
import json { Json }
import system
import tasks
import ./checked_line
import ./cutting { PartSize }
import ./entries { Carried }
import ./pace { Reading }
import ./parts { Number }
import ./replay { Replay }
import ./sequence { Progress }
import ./totals { Totals }

pub data Place { folder: Path, name: Text }

fn Place.lines(self) -> Path { "{@folder}/{@name}.jsonl" }

fn Place.checkpoint(self) -> Path { "{@folder}/{@name}.checkpoint" }

pub table Problem | message: Str {
  in_use          | "is in use by another watcher"
  bad_checkpoint  | "has a damaged checkpoint; remove that to have it rebuilt"
  changed         | "has been cut or replaced; remove its checkpoint to carry on from what's there"
  damaged         | "has no checkpoint, and is damaged or isn't a history"
  not_reached     | "has a number that its history hasn't reached; move it away"
}

pub data Unusable { path: Text, problem: Problem }

Unusable is Shown {
  fn text(self) -> LogLine { "{@path} {system.unquoted_line(@problem.message)}" }
}

fn Place.unusable(self, problem: Problem) -> Unusable {
  Unusable { path: @lines().display(), problem }
}

// What the closed parts come to, and the size of the line that says so.
pub data Closed is Json { parts: Size = 0, totals: Totals = Totals {}, line_size: Size = 0 }

// What a history's first `size` bytes come to, and what was measured as they were added.
pub data State is Json {
  size: Size,
  progress: Progress,
  reading: Reading,
  closed: Closed = Closed {},
}

fn State.after(carried: Carried, line_size: Size) -> State {
  closed = Closed { parts: carried.parts, totals: carried.totals, line_size }
  State { size: line_size, progress: carried.progress, reading: Reading {}, closed }
}

// `check` is added as the line is written. The first checkpoints were saved without it.
data Checkpoint { state: State, fingerprint: u32?, check: Text? = none }

Checkpoint is Json { is_saved = true }

// A checksum of the bytes just before `size`, or none if the file is shorter than that. They end in
// a line's own checksum, so a few are enough to tell one history from another.
fn fingerprint_at(file: io.File, size: Size) -> u32? {
  start = max(size - 64, 0)
  crc.crc32(0, try file.read_exact(start, size - start))
}

fn Place.read_checkpoint(self) -> Checkpoint? {
  saved = io.read(@checkpoint()) catch io.Error { reason: :missing, .. } { return none }
  checkpoint = json.decode_saved<Checkpoint>(saved) catch _ { fail @unusable(:bad_checkpoint) }
  is_intact = checkpoint.check is none or checked_line.is_intact(saved)
  if not is_intact or not checkpoint.state.progress.is_sound() { fail @unusable(:bad_checkpoint) }

  checkpoint
}

// Calls `visit` with each line from `start` on, newline included, until it returns false.
pub fn each_line<E>(file: io.File, start: Size, visit: fn([u8]) -> Bool fails E) {
  var reader = file.reader(start), at = start, line = List<u8>()
  while reader.read_until('\n') is some(found) {
    line.clear()
    line.extend(found)
    if reader.position() > at + line.size { line.push('\n') }
    at += line.size
    if not visit(line) { return }
  }
}

// A history as it was at one moment. A watcher may be adding to it.
pub type Snapshot { file: io.File, pub readonly state: State }

pub fn Place.snapshot(self) -> Snapshot {
  // The checkpoint comes first, or it might be of a later part than the file.
  checkpoint = @read_checkpoint()
  file = io.open(@lines())
  state = @recover(file, checkpoint).state
  Snapshot { file, state }
}

pub fn Snapshot.each_line(self, visit: fn([u8])) {
  var end = 0
  each_line(@file, 0, line => {
    end += line.size

    // A watcher that's starting may have cut the last lines off for a moment.
    if end > @state.size or not line.ends_with("\n") { return false }
    visit(line)
    true
  })
}

// With no `part_size`, nothing is closed, and with no `keep`, nothing is deleted.
pub data Policy { part_size: PartSize? = none, keep: parts.Keep? = none }

// A history that's open for adding to. No other watcher can open it until this is dropped.
pub type History {
  pub readonly place: Place,
  policy: Policy,
  log: io.Appender,
  pub readonly state: State,
}

pub fn History.open(take place: Place, policy: Policy = Policy {}) -> History {
  var log = io.open_appender(place.lines(), wait: 0s) catch io.Error { reason: :busy, .. } {
    fail place.unusable(:in_use)
  }

  found = place.recover(log.file, place.read_checkpoint())

  // Only a crash leaves a closing unfinished, or lines to repair.
  unpublished = place.sort_out_parts(found.state)
  place.repair(edit log, found)

  state = if found.is_outdated() { place.upgrade(log.file, found) } else { found.state }
  var history = History { place, policy, log, state }
  history.sync()
  parts.publish(history.place, unpublished)
  history
}

// The size that counts toward a part's.
fn State.filled(self) -> Size { @size - @closed.line_size }

// Closes a history that was already large enough when it was opened. That can take a while, so it's
// done beside the reading.
pub fn History.apply_policy(edit self) {
  if @policy.part_size is some(size) and @state.filled() >= size {
    @close([], [])
    @sync()
  }
}

// Adds lines, which bring the history up to `progress`. They survive a kill once this returns, and
// a power cut after `sync`.
pub fn History.add(edit self, lines: Str, take progress: Progress, reading: Reading) {
  (full, rest) = match @policy.part_size {
    some(size) => cutting.cut(lines.bytes, @state.filled(), size)
    none => ([], lines.bytes)
  }

  if not full.is_empty() { @close(full[0], full[1..]) }
  @log.add(rest)
  @state = State { size: @log.size, progress, reading, closed: @state.closed }
  if not full.is_empty() { @sync() }
}

pub fn History.has_unsynced_lines(self) -> Bool { @log.size > @log.synced_size }

pub fn History.sync(edit self) {
  // A checkpoint never vouches for lines before they're on the disk.
  claim before io.save(_, _, _) { io.Appender.sync returned _ }

  @log.sync()
  checkpoint = Checkpoint { state: @state, fingerprint: fingerprint_at(@log.file, @state.size) }
  var line = ""
  checked_line.add(edit line, checkpoint)
  io.save(@place.checkpoint(), line)
}
