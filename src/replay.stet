// Reads a history's lines back into a Progress.
import ./entries { Copied }
import ./sequence { Progress }

// Returns false, and changes nothing, if the record has no payload or isn't new.
pub fn admit(edit progress: Progress, copied: Copied) -> Bool {
  copied.record() is some(record) and progress.admit(copied.file, record) is not none
}

// A quick way through lines that don't each have to be checked. A progress depends only on the
// first and last records of each file's turn, so those in between aren't decoded.
pub type Replay {
  progress: Progress,
  has_turn_begun: Bool = false,
  // The turn's latest record. It's empty until there has been a second.
  held_line: List<u8> = [],
}

pub fn Replay.new(take progress: Progress = Progress.new()) -> Replay { Replay { progress } }

pub fn Replay.add(edit self, line: [u8]) {
  if @has_turn_begun and entries.is_record(line) {
    @held_line.clear()
    @held_line.extend(line)
  } else if entries.is_replacement(line) {
    @end_turn()
  } else if not @has_turn_begun {
    @apply(line)
    @has_turn_begun = entries.is_record(line)
  }
}

// Call this wherever lines may be missing, as between two parts.
pub fn Replay.end_turn(edit self) {
  @apply(replace(edit @held_line, []))
  @has_turn_begun = false
}

pub fn Replay.finish(take self) -> Progress {
  @end_turn()
  @progress
}

fn Replay.apply(edit self, line: [u8]) {
  match entries.decode(line) {
    some(:record(copied)) => _ = admit(edit @progress, copied)
    some(:carried(carried)) => @progress.skip_to(carried.progress)
    some(:gap(_) | :restart(_) | :replacement(_)) | none => {}
  }
}
