// tidewatch follow --history FOLDER [--once] [--max-wait DURATION] [--part-size SIZE [--keep N]]
//   RING...
// tidewatch report --history FOLDER [--since TIME] RING...
import cli
import io
import sockets
import system
import ./cutting { PartSize }
import ./entries
import ./follower
import ./history { Place }
import ./pace
import ./parts { Keep }
import ./report
import ./since { Since }
import ./watcher { Ring }

// Follows circular logs, copies their records into histories, and counts what it missed.
type Command =
  | follow(rings: RingFiles, Follow)  // copy new records into FOLDER/RING.jsonl
  | report(rings: RingFiles, Report)  // list losses, restarts and the safety margin

data Follow {
  history: cli.File,       // where the histories are kept
  once: Bool,              // copy what's there now, and exit
  max_wait: Wait = 250ms,  // the longest time between two looks at a ring
  part_size: SizeOption?,  // close a history at this size, such as 64M, into FOLDER/closed
  keep: Keep?,             // delete all but this many of a ring's parts, oldest first
}

data Report {
  history: cli.File,  // where the histories are kept
  since: Since?,      // only losses and restarts from this time on, such as 2027-01-07T09:00:00Z
}

Command is cli.Cli
Report is cli.Cli { history as "--history FOLDER", since as "--since TIME" }

Follow is cli.Cli {
  history as "--history FOLDER"
  max_wait as "--max-wait DURATION"
  part_size as "--part-size SIZE"
  keep as "--keep N"
}

data SizeOption { bytes: PartSize }

SizeOption is Shown {
  fn text(self) -> Text { "{@bytes}" }
}

SizeOption is FromText {
  misfit = "has to be a whole number from 1, which may end in K, M or G"
  fn read(text: Str) -> SizeOption? { SizeOption { bytes: try cutting.parse_size(text) } }
}

type RingFiles = List<cli.File> where it.size > 0
type Wait = Duration where it >= pace.min_wait, "has to be at least 1ms"

// How long the histories have to reach the disk after a signal.
const grace = 30s

const exit_trouble = 1
const exit_bad_history = 3

// There's one way for a record to get into a history.
claim never uses entries.add_record except [follower.add_if_new]

// And one way for a checkpoint to be saved, which syncs its history first.
claim never uses io.save except [history.History.sync]

// A history is named after its ring's file, so no two of those can have the same name.
fn locate(files: [cli.File], folder: Path) -> List<Ring> {
  var names = Set<Text>()
  files.map(file => {
    last_part = file.path().name() else fail cli.invalid("tidewatch", "{file} isn't a file")
    name = system.decode_file_name(last_part.bytes)
    if not names.add(name) { fail cli.invalid("tidewatch", "two rings are named {name}") }
    Ring { path: file.path(), history: Place { folder, name } }
  })
}

fn follow(files: [cli.File], options: Follow) -> u8 {
  if options.keep is not none and options.part_size is none {
    fail cli.invalid("tidewatch", "--keep needs --part-size")
  }

  rings = locate(files, options.history.path())
  policy = history.Policy { part_size: options.part_size?.bytes, keep: options.keep }
  io.make_folders(options.history.path())
  (is_all_well, received) = sockets.until_signal([:int, :term, :hup], grace, () => {
    watcher.run(rings, watcher.Options {
      is_once: options.once,
      max_wait: options.max_wait,
      policy,
    })
  })

  if received is some(signal) { Signals.exit_with_signal(signal) }
  if is_all_well { 0 } else { exit_trouble }
}

// A history that can't be used doesn't keep the others from being reported.
fn print_report(files: [cli.File], options: Report) -> u8 {
  var texts = List<Text>(), exit_code: u8 = 0
  for ring in locate(files, options.history.path()) {
    found = report.of_ring(ring.path, ring.history, options.since) catch e {
      exit_code = io.report(exit_bad_history, "tidewatch: {e}")
      continue
    }

    texts.push(found.text)
    if not found.is_all_well { exit_code = max(exit_code, exit_trouble) }
  }

  io.with_stdout(print => print(texts.join("\n")))
  exit_code
}

fn run() -> u8 {
  match cli.read<Command>("tidewatch") {
    :follow(files, options) => follow(files, options)
    :report(files, options) => print_report(files, options)
  }
}

fn main() -> u8 {
  run() catch e {
    match e {
      cli.Error(error) => cli.report(error)
      io.Error(error) => io.report(exit_bad_history, "tidewatch: {error}")
      history.Unusable(error) => io.report(exit_bad_history, "tidewatch: {error}")
    }
  }
}
