// The files of a history's parts. A part is put together beside its history, as
// NAME.000001.closing, and then moves to closed/NAME.000001.jsonl. From there it may be taken away
// at any moment.
import io
import tasks
import unix { FileInfo }
import ./history { Place }

pub type Number = Int where it >= 1
pub type Keep = Int where it >= 1, "has to be at least 1"

pub table Stage | extension: Str {
  closing       | "closing"
  closed        | "jsonl"
}

fn Stage.folder(self, place: Place) -> Path {
  match self {
    :closing => place.folder
    :closed => "{place.folder}/closed"
  }
}

fn Stage.file_name(self, ring: Str, number: Number) -> Text {
  "{ring}.{number.zero_pad(6)}.{@extension}"
}

pub fn path(place: Place, stage: Stage, number: Number) -> Path {
  "{stage.folder(place)}/{stage.file_name(place.name, number)}"
}

// Returns none unless this is the name of one of the ring's parts.
fn Stage.number_in(self, name: Str, ring: Str) -> Number? {
  claim if result is some(number) { name == @file_name(ring, number) }

  digits = (try (try name.strip_prefix(ring)).strip_prefix(".")).cut('.').0
  number = try Number.of(try digits.parse_digits(10))
  if name == @file_name(ring, number) { number } else { none }
}

// The numbers of the parts that are there now, from the lowest.
pub fn list(place: Place, stage: Stage) -> List<Number> { list_each([place], stage)[0] }

// The same for several histories in one folder, which is only read once.
fn list_each(places: [Place], stage: Stage) -> List<List<Number>> {
  require not places.is_empty()

  var found = places.map(_ => List<Number>())
  each_name(stage.folder(places[0]), name => {
    for i, place in places {
      if stage.number_in(name, place.name) is some(number) { found[i].push(number) }
    }
  }) catch io.Error { reason: :missing | :not_folder, .. } {
    return places.map(_ => List<Number>())
  }

  found.map(numbers => numbers.sorted())
}

// The rings are read on another core, but this one notices signals and writes the other histories.
// Reads, syncs and removals let those tasks run, but `read_names` and `io.rename_new` don't.
fn let_others_run() { _ = tasks.sleep(0s) }

// Compressed parts may pile up, and `io.list_names` would hold and sort all of their names.
fn each_name(path: Path, visit: fn(Str)) {
  folder = io.Folder.open_to_read(path)
  var is_first = true
  loop {
    batch = match FileInfo.read_names(folder.handle, is_first) {
      :ok(entries) => entries
      :failed(reason) => fail io.error(path, reason)
    }

    if batch.is_empty() { return }
    for entry in batch { visit(entry.text()) }
    is_first = false
    let_others_run()
  }
}

// Calls `visit` with each of the first `count` parts that's still there, in order, and returns how
// many that was. A draft may move to `closed` meanwhile, so that's always the second place to look.
pub fn each_up_to<E>(place: Place, count: Size, visit: fn(io.File) fails E | io.Error) -> Size {
  if count == 0 { return 0 }

  var numbers = list(place, :closing), found = 0
  numbers.append(list(place, :closed))
  numbers.sort()
  numbers.dedup()
  for number in numbers.filter(number => number <= count) {
    file = (open(place, :closing, number) else open(place, :closed, number)) else continue
    visit(file)
    found += 1
  }

  found
}

fn open(place: Place, stage: Stage, number: Number) -> io.File? {
  io.open(path(place, stage, number)) catch io.Error { reason: :missing, .. } { none }
}

// Moves whole parts into `closed`. They must be on the disk, and their history must have gone past
// them.
pub fn publish(place: Place, numbers: [Number]) {
  if numbers.is_empty() { return }

  for number in numbers {
    move_to_closed(place, number)
    let_others_run()  // There may be thousands of small parts.
  }

  // In the other order, a power cut could leave a part with neither name.
  io.sync(Stage.closed.folder(place))
  io.sync(Stage.closing.folder(place))
}

fn move_to_closed(place: Place, number: Number) {
  (from, to) = (path(place, :closing, number), path(place, :closed, number))
  loop {
    io.rename_new(from, to, durable: false) catch e {
      // The whole folder may be taken away, even just after it has been made.
      if e.reason is :missing and io.exists(from) {
        io.make_folders(Stage.closed.folder(place))
        continue
      }

      // A crash in the middle of the move can leave both names.
      if e.reason is not :exists or not io.is_same_file(from, to) { fail e }
      io.remove(from, durable: false)
    }

    return
  }
}

// Deletes each history's lowest-numbered parts until at most `keep` are there. If a power cut
// brings one back, the next watcher deletes it again.
pub fn prune(places: [Place], keep: Keep?) {
  claim if keep is none { io.remove never called }

  limit = keep else return
  for i, numbers in list_each(places, :closed) {
    for number in excess(numbers, limit) {
      part = path(places[i], :closed, number)
      io.remove(part, durable: false)
      Log.line("tidewatch: deleted {part.display()}")
    }
  }
}

fn excess(numbers: [Number], keep: Keep) -> [Number] {
  claim result == numbers[..result.size] and numbers.size - result.size == min(numbers.size, keep)

  numbers[..max(numbers.size - keep, 0)]
}
