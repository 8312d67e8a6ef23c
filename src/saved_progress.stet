// How a Progress is written in checkpoints and carried lines, and how it gets back what an earlier
// build didn't write.
part of sequence

// `payloads` and `stays` were added later, and so may lack files that are in `latest`.
pub data SavedProgress is Json {
  latest: Map<FileId, Stamp> = Map(),
  payloads: Map<FileId, List<u8>> = Map(),
  current: FileId? = none,
  stays: Map<FileId, Stay> = Map(),
}

pub Progress is StandIn {
  fn stand_in(self) -> SavedProgress {
    var saved = SavedProgress { current: @current }
    for file, known in @files {
      saved.latest[file] = known.last
      if known.payload is some(payload) { saved.payloads[file] = payload }
      if known.stay is some(stay) { saved.stays[file] = stay }
    }

    saved
  }

  fn from_stand_in(take saved: SavedProgress) -> Progress? {
    var progress = Progress { current: saved.current }
    for file, last in saved.latest {
      progress.files[file] = FileState {
        last,
        payload: saved.payloads.get(file),
        stay: saved.stays.get(file),
      }
    }

    progress
  }
}

// One that was read from a damaged file may have no last record for its current file.
pub fn Progress.is_sound(self) -> Bool { @current is none or @current_run() is not none }

pub fn Progress.lacks_payloads(self) -> Bool { @files.any((_, known) => known.payload is none) }

pub fn Progress.lacks_stays(self) -> Bool { @files.any((_, known) => known.stay is none) }

// Moves on to each file's last record in `later`, in place of lines that can't be read.
pub fn Progress.skip_to(edit self, later: Progress) {
  for file in later.files.keys().sorted_by(each => each == later.current) {
    last = later.files[file].last
    if is_after(last, @last_in(file)) { @move_to(file, last, payload: none) }
  }
}

// Takes the payload of each file's last record, if a replay of the history ended with that one.
pub fn Progress.recall_payloads(edit self, replay: Progress) {
  claim @current == old @current
  claim every file: FileId { @last_in(file) == (old self).last_in(file) }

  for file, edit known in @files {
    if known.payload is none and replay.last_in(file) == known.last {
      known.payload = replay.files[file].payload
    }
  }
}

// Takes the stays from a replay of as much of the history as there is.
pub fn Progress.recall_stays(edit self, take replay: Progress) {
  claim @current == old @current
  claim every file: FileId {
    @last_in(file) == (old self).last_in(file) and @payload_in(file) == (old self).payload_in(file)
  }

  replay.skip_to(self)
  for file, edit known in @files { known.stay = replay.files[file].stay }
}
