// Finds the payloads and stays that earlier builds didn't save in checkpoints and carried lines.
part of history

fn Recovered.is_outdated(self) -> Bool { @lacks_stays() or @state.progress.lacks_payloads() }

// This goes by what was saved, since a stay from just the lines after that may begin too late.
fn Recovered.lacks_stays(self) -> Bool { @saved.progress.lacks_stays() }

fn Place.upgrade(self, file: io.File, found: Recovered) -> State {
  var state = found.state
  was_replaced = state.progress.file_count() > 1
  if found.lacks_stays() {
    // If there's one file, no other can come back to what it has had so far, so nothing is read.
    replayed = if was_replaced { @replay_all(state.closed.parts, file) } else { Progress.new() }
    state.progress.recall_payloads(replayed)  // This saves reading it all again below.
    state.progress.recall_stays(replayed)
  }

  if state.progress.lacks_payloads() {
    // If there's one file, its last record is the history's last line.
    start = if was_replaced { 0 } else { max(state.size - entries.max_line_size, 0) }
    var lines = Replay.new()
    replay_file(edit lines, file, start)
    state.progress.recall_payloads(lines.finish())
  }

  state
}

// Replays the parts that are still there, and then `file`.
fn Place.replay_all(self, part_count: Size, file: io.File) -> Progress {
  var lines = Replay.new()
  _ = parts.each_up_to(self, part_count, part => replay_file(edit lines, part, 0)) catch e {
    Log.line("tidewatch: {e}")  // The watcher has to start without its parts.
  }

  replay_file(edit lines, file, 0)
  lines.finish()
}

fn replay_file(edit lines: Replay, file: io.File, start: Size) {
  lines.end_turn()
  each_line(file, start, line => {
    // A damaged record mustn't take a whole one's place as its turn's first or last.
    if not entries.is_record(line) or checked_line.is_intact(line) { lines.add(line) }
    true
  })
}
