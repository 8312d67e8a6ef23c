// Helpers for the tests that make a history's lines, or look at them.
import io
import json
import ./entries
import ./ring { Record, Stamp }
import ./sequence { Progress }

// Moves on to a new record, and returns its events' lines and its own.
pub fn lines_for(
  edit progress: Progress,
  file: u32,
  stamp: Stamp,
  payload: [u8] = [],
  noticed: Moment = Moment.epoch(),
) -> Text {
  record = Record { stamp, payload }
  events = progress.admit(file, record) else panic("the record isn't new")
  var lines = ""
  entries.add_record(edit lines, file, record, events, noticed)
  lines
}

// The next record from one of three files, after this many restarts and skipped slots.
pub data NextRecord { file: Few, restarts: Few, skipped: Few }
pub type Few = Int where 0 <= it <= 2

pub fn NextRecord.lines(self, edit progress: Progress, noticed: Moment = Moment.epoch()) -> Text {
  last = progress.last_in(u32(@file))
  first_number = if last is some(stamp) and @restarts == 0 { stamp.sequence + 1 } else { 0 }
  stamp = Stamp {
    run: (last?.run else 1) + u32(@restarts),
    sequence: first_number + u16(@skipped),
    position: (last?.position else 0) + @skipped + 1,
  }

  lines_for(edit progress, u32(@file), stamp, [u8(@skipped)], noticed)
}

// Returns a record's payload, "gap:3", "restart:1>2" or the line's type. A gap that's only a lower
// bound is "gap:3+".
pub fn in_brief(line: Str) -> Text {
  entry = json.parse(line)
  match entry.at("type").text() {
    "record" => entry.at("text").text()
    "gap" => "gap:{entry.at("count").int()}{if entry.at("is_exact").bool() { "" } else { "+" }}"
    "restart" => "restart:{entry.at("from_run").int()}>{entry.at("to_run").int()}"
    else => entry.at("type").text()
  }
}

// Takes every part ashore, and the folder too. A part that turns up again has to be just the same.
pub fn take_parts(edit ashore: Map<Text, Text>, closed: Path) {
  if not io.exists(closed) { return }
  for name in io.list_names(closed) {
    lines = io.read_text("{closed}/{name}")
    expect ashore.get_or_insert(name, lines) == lines
  }

  io.remove_tree(closed)
}
