// Finds the payloads and stays that earlier builds didn't save in checkpoints and carried lines.
part of history

// `vouched` is the progress as it was saved. Recovery may have given a file a stay since, from just
// its last lines.
fn State.upgrade(edit self, place: Place, file: io.File, vouched: Progress) {
  was_replaced = @progress.file_count() > 1
  if vouched.lacks_stays() {
    // If there's one file, no other can come back to what it has had so far, so nothing is read.
    found = if was_replaced { @replay_all(place, file) } else { Progress.new() }
    @progress.recall_payloads(found)  // This saves reading it all again below.
    @progress.recall_stays(found)
  }

  if @progress.lacks_payloads() {
    // If there's one file, its last record is the history's last line.
    start = if was_replaced { 0 } else { max(@size - entries.max_line_size, 0) }
    var lines = Replay.new()
    replay_file(edit lines, file, start)
    @progress.recall_payloads(lines.finish())
  }
}

// Replays the parts that are still there, and then `file`.
fn State.replay_all(self, place: Place, file: io.File) -> Progress {
  var lines = Replay.new()
  _ = parts.each_up_to(place, @closed.parts, part => replay_file(edit lines, part, 0)) catch e {
    Log.line("tidewatch: {e}")  // The watcher has to start without its parts.
  }

  replay_file(edit lines, file, 0)
  lines.finish()
}

fn replay_file(edit lines: Replay, file: io.File, start: Size) {
  lines.end_turn()
  each_line(file, start, line => {
    // A damaged record mustn't take a whole one's place as its turn's first or last.
    if not entries.is_record(line) or checked_line.is_intact(line) { lines.add(line) }
    true
  })
}
