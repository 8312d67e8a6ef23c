// Finds the payloads and stays that earlier builds didn't save in checkpoints and carried lines.
part of history

fn Recovered.is_outdated(self) -> Bool { @lacks_stays() or @state.progress.lacks_payloads() }

// This goes by what was saved, since a stay from just the lines after that may begin too late.
fn Recovered.lacks_stays(self) -> Bool { @saved.progress.lacks_stays() }

fn Place.upgrade(self, file: io.File, found: Recovered) -> State {
  var state = found.state
  if state.progress.lacks_payloads() {
    state.progress.recall_payloads(replay_payloads(file, found.state))
  }

  if found.lacks_stays() {
    state.progress.recall_stays(@replay_stays(file, found.state))
  }

  state
}

fn replay_payloads(file: io.File, state: State) -> Progress {
  // If there's one file, its last record is the history's last line.
  start = if state.progress.file_count() == 1 {
    max(state.size - entries.max_line_size, 0)
  } else {
    0
  }

  var lines = Replay.new()
  each_line(file, start, line => {
    lines.add(line)
    true
  })

  lines.finish()
}

fn Place.replay_stays(self, file: io.File, state: State) -> Progress {
  // If there's one file, no other can come back to what it has had so far, so nothing is read.
  if state.progress.file_count() == 1 { return Progress.new() }

  var lines = Replay.new()
  _ = parts.each_up_to(self, state.closed.parts, part => add_undamaged(edit lines, part)) catch e {
    Log.line("tidewatch: {e}")  // The watcher has to start without its parts.
  }

  add_undamaged(edit lines, file)
  lines.finish()
}

// A damaged record mustn't take a whole one's place as its turn's first or last.
fn add_undamaged(edit lines: Replay, file: io.File) {
  lines.end_turn()
  each_line(file, 0, line => {
    if not entries.is_record(line) or checked_line.is_intact(line) { lines.add(line) }
    true
  })
}
