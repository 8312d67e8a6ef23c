// Works out how far a history has got. After a clean stop, that's just what its checkpoint says.
// After a crash, or beside a running watcher, there are more lines to read.
part of history

data Recovered {
  // What the checkpoint or the carried line says.
  saved: State,
  // The same, with the whole records that come after that.
  state: State,
  // This much of the file is known to be on the disk.
  synced_size: Size,
}

fn Place.recover(self, file: io.File, checkpoint: Checkpoint?) -> Recovered {
  saved = @saved_state(file, checkpoint)
  var state = saved
  is_intact = state.read_on(file)
  if checkpoint is not none { return Recovered { synced_size: saved.size, saved, state } }

  // A checkpoint is saved before the first line is added, so none of this is the work of a crash.
  if not is_intact { fail @unusable(:damaged) }
  Recovered { synced_size: state.size, saved, state }
}

fn Place.saved_state(self, file: io.File, checkpoint: Checkpoint?) -> State {
  var start = State { size: 0, progress: Progress.new(), reading: Reading {} }
  each_line(file, 0, line => {
    if entries.decode(line) is some(:carried(carried)) { start = State.after(carried, line.size) }
    false
  })

  saved = checkpoint else return start

  // This checkpoint is of a part that has been closed since.
  if saved.state.closed.parts < start.closed.parts {
    return State { ..start, reading: saved.state.reading }
  }

  if fingerprint_at(file, saved.state.size) != saved.fingerprint { fail @unusable(:changed) }
  saved.state
}

// Moves on to the last record that has only whole lines before it. Returns false if it stopped at
// damage, and not at the end of the file or a line that was cut short.
fn State.read_on(edit self, file: io.File) -> Bool {
  var end = @size, is_intact = true
  each_line(file, @size, line => {
    entry = entries.decode(line) else {
      is_intact = entries.is_cut_short(line)
      return false
    }

    end += line.size
    :record(copied) = entry else return true
    is_intact = replay.admit(edit @progress, copied)
    if is_intact { @size = end }
    is_intact
  })

  is_intact
}

// Cuts off whatever a crash left after the last whole record. Lines whose sync failed still read
// back, but no later sync will save them. So any that may not be on the disk are written again.
fn Place.repair(self, edit log: io.Appender, found: Recovered) {
  start = found.synced_size
  unsynced = log.file.read_exact(start, found.state.size - start) else fail @unusable(:changed)
  log.cut_to(start)
  log.add(unsynced)
}
