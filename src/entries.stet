// The lines of a history. Each is a JSON object that ends with a checksum, since a power cut can
// leave anything at all in the part of a file that wasn't synced.
import codec
import format
import json { Json }
import ./checked_line { is_intact }
import ./ring { FileId, Position, Record, Stamp }
import ./sequence { Events, Gap, Progress, Replacement, Restart }
import ./totals { Totals }

// The payload is in `text` if it's UTF-8, and otherwise in `hex`.
pub data Copied {
  file: FileId,
  run: u32,
  sequence: u16,
  position: Position,
  text: Text? = none,
  hex: Text? = none,
}

// `noticed` is the watcher's time, and not the controller's.
pub data Noticed<T> { noticed: Moment, event: format.Flat<T> }

// All that's needed of the parts that have been closed. It's the first line of each later one.
pub data Carried { parts: Size, totals: Totals, progress: Progress }

pub type Entry =
  | record(Copied)
  | gap(Noticed<Gap>)
  | restart(Noticed<Restart>)
  | replacement(Noticed<Replacement>)
  | carried(Carried)

Entry is Json { tag = :member("type") }

// Returns none for the lines that have no time.
pub fn Entry.noticed(self) -> Moment? {
  match self {
    :gap(entry) => entry.noticed
    :restart(entry) => entry.noticed
    :replacement(entry) => entry.noticed
    :record(_) | :carried(_) => none
  }
}

// Returns none if the line has no payload.
pub fn Copied.record(self) -> Record? {
  payload = if @text is some(text) { copy text.bytes } else { try codec.from_hex(try @hex) }
  Record { stamp: Stamp { run: @run, sequence: @sequence, position: @position }, payload }
}

// Adds the lines for a record. The record's own line comes last, so its events only count once that
// line is whole.
pub fn add_record(edit lines: Text, file: FileId, record: Record, events: Events, now: Moment) {
  if events.replacement is some(event) { add(edit lines, :replacement(noticed(event, now))) }
  if events.gap is some(event) { add(edit lines, :gap(noticed(event, now))) }
  if events.reuse is some(event) { add(edit lines, :restart(noticed(event, now))) }
  for event in events.restarts { add(edit lines, :restart(noticed(event, now))) }

  Stamp { run, sequence, position } = record.stamp
  var copied = Copied { file, run, sequence, position, text: record.payload.utf8() }
  if copied.text is none { copied.hex = codec.hex(record.payload) }
  add(edit lines, :record(copied))
}

pub fn Carried.line(self) -> Text {
  var line = ""
  add(edit line, :carried(self))
  line
}

fn noticed<T>(take event: T, now: Moment) -> Noticed<T> {
  Noticed { noticed: now, event: format.Flat(event) }
}

fn add(edit lines: Text, entry: Entry) { checked_line.add(edit lines, entry) }

pub fn is_record(line: [u8]) -> Bool { line.starts_with(`{"type":"record",`) }

pub fn is_replacement(line: [u8]) -> Bool { line.starts_with(`{"type":"replacement",`) }

// No record's line is this long, even if each byte of the largest payload takes six to escape.
pub const max_line_size = 7 * 65_536

// A carried line isn't among these, since it's on the disk before its file has a name.
const openings: List<Text> = [
  `{"type":"record","file":`,
  `{"type":"gap","noticed":`,
  `{"type":"restart","noticed":`,
  `{"type":"replacement","noticed":`,
]

// Whether these bytes could be the beginning of a line, without its end.
pub fn is_cut_short(line: [u8]) -> Bool {
  not line.ends_with("\n")
    and openings.any(opening => line.starts_with(opening) or opening.bytes.starts_with(line))
}

// Returns none if the line, with its newline, is cut short or damaged.
pub fn decode(line: [u8]) -> Entry? {
  if is_intact(line) { json.try_decode<Entry>(try line.utf8()) } else { none }
}

// As much of a line as it takes to count it.
pub type Skimmed = record | other(Entry) | damaged

// This is much quicker than `decode` on a long history, since it only checks a record's checksum.
pub inline fn skim(line: [u8]) -> Skimmed {
  if is_record(line) and is_intact(line) { return :record }
  if decode(line) is some(entry) { :other(entry) } else { :damaged }
}
