import clock { FakeClock }
import io
import system { FakeDisk }
import ./controller { Controller }
import ./parts
import ./roster { step_ended }
import ./sequence { Progress }

with Fs, Disk, FileInfo, FileControl = FakeDisk.new(), Outbox = Pending.new()

data Start { path: Path, state: history.State }

fn follow(rings: [Start], is_once: Bool, max_wait: Duration) -> Bool {
  paths = rings.map(each => each.path)
  with Roster = Readers.new(paths) {
    Roster.start(rings.map(each => each.state))
    read_rings(paths, is_once, max_wait)
    Roster.is_all_well()
  }
}

fn ring_of(
  name: Str,
  slot_count: Int,
  records: Int,
  rate: pace.Rate = 0.0,
  slot_size: Int = 48,
) -> Start {
  var writer = Controller.new(slot_count, slot_size)
  writer.write(records)
  Fs.files[name] = writer.file
  reading = pace.Reading { rate }
  Start { path: "./{name}", state: history.State { size: 0, progress: Progress.new(), reading } }
}

test "the rings are read in the order that they'd be overrun" {
  rings: List<Start> = [ring_of("a", 900, 30), ring_of("b", 20, 5), ring_of("c", 100, 50)]
  expect follow(rings, is_once: true, max_wait: 250ms)
  expect Outbox.take_all().0.keys() == [1, 2, 0]
}

test "a small ring that's full is read before a smaller one that has room" {
  rings: List<Start> = [ring_of("a", 20, 1), ring_of("b", 24, 24)]
  expect follow(rings, is_once: true, max_wait: 250ms)
  expect Outbox.take_all().0.keys() == [1, 0]
}

test "a large ring that was filling fast is read before a small, slow one" {
  rings: List<Start> = [ring_of("a", 20, 5, 1.0), ring_of("b", 900, 30, 500.0)]
  expect follow(rings, is_once: true, max_wait: 250ms)
  expect Outbox.take_all().0.keys() == [1, 0]
}

test "a ring waits while it has filled the outbox, and then carries on" {
  backlog = "x".repeat(64 << 20)
  Outbox.put(0, Batch { lines: backlog, progress: Progress.new(), reading: pace.Reading {} })
  (_, waiting) = tasks.all(
    () => follow([ring_of("a", 20, 5)], is_once: true, max_wait: 250ms),
    () => {
      _ = tasks.sleep(1s)
      Outbox.take_all().0[0].lines.size
    },
  )

  expect waiting == backlog.size and Outbox.take_all().0.keys() == [0]
}

// A ring whose search takes about this many steps.
fn long_ring(name: Str, steps: Int, rate: pace.Rate) -> Start {
  ring_of(name, steps, 1, rate, slot_size: 33_000)
}

// So fast that its ring is always the one that's overrun soonest.
const flood_rate = 1e9

// Writes a record to any ring named flood after each step, or it would count as idle.
fn keep_flooding() {
  size = Fs.files.get("flood")?.size else {
    _ = tasks.sleep(forever)
    return
  }

  var writer = Controller.new(2, 33_000)
  while step_ended.wait() is :woke {
    writer.fast_forward(1)
    (start, slot) = (24 + (writer.position - 1) * 33_000 % (size - 24), writer.encode(""))

    // All but a slot's ends is padding.
    for i in 0..16 {
      for at in [i, slot.size - 1 - i] { Fs.files["flood"][start + at] = slot[at] }
    }
  }
}

// Gives each ring a pass, with steps that take about 20 ms, and lists them in the order they ended.
fn finishing_order(take rings: List<Start>) -> List<Int> {
  with Clock = FakeClock { step: 5 } {
    expect tasks.cancel_when(() => follow(rings, is_once: true, max_wait: 250ms), keep_flooding)
  }

  var order = List<Int>()
  for call in reverse Outbox.put.calls { order.push_unique(call.args.ring) }
  order.reversed()
}

test "a ring that outruns the watcher doesn't hold another to one step a second" {
  expect finishing_order([long_ring("flood", 150, flood_rate), ring_of("a", 100, 90)]) == [1, 0]
}

// Each of these needs more steps than the flood lasts seconds.
test "beside a flood, every other ring still ends its pass, whether it's quiet or full" {
  (slot_count, records, slot_size) = each((1000, 1000, 48), (10_000, 1, 48), (8, 8, 33_000))
  (others, rate) = (each(1, 2), each(0.0, 2.0))
  var rings = List.filled_by(others, i => { ring_of("t{i}", slot_count, records, rate, slot_size) })

  place = each(0, others)
  rings.insert(place, long_ring("flood", 600, flood_rate))
  expect finishing_order(rings).last() == place
}

test "overdue passes leave most of the time to the ring that's about to be overrun" {
  rings: List<Start> = [
    long_ring("a", 40, 0.0),
    long_ring("b", 40, 0.0),
    long_ring("flood", 300, flood_rate),
  ]
  expect finishing_order(rings)[0] == 2
}

// A full ring that nothing writes to, each of whose records makes a line of about 400 KB.
fn idle_ring(name: Str, records: Int, rate: pace.Rate = 0.0) -> Start {
  var writer = Controller.new(records, 65_536)
  for _ in 0..records { writer.write_part(65_536, List.filled(65_508, u8(1))) }
  start = ring_of(name, 2, 0, rate)
  Fs.files[name] = writer.file
  start
}

// Follows these and a busy ring while nothing is written to the disk. Returns how many of the busy
// ring's 40 records were read, and how many bytes are waiting in all.
fn read_beside(idle: List<Start>) -> (Int, Int) {
  rings = [ring_of("north", 8, 0)] + idle
  _ = tasks.cancel_when(
    () => follow(rings, is_once: false, max_wait: 10ms),
    () => {
      var north = Controller.new(8)
      for _ in 0..10 {
        north.write(4)
        Fs.files["north"] = north.file
        _ = tasks.sleep(100ms)
      }
    },
  )

  batches = Outbox.take_all().0
  (batches[0].lines.count(`"record"`), batches.map((_, batch) => batch.lines.size).sum())
}

test "an idle ring's backlog doesn't stop a busy ring from being read" {
  expect read_beside([idle_ring("south", 200)]).0 == 40
}

test "however a backlog is spread over idle rings, a busy ring is read, and memory is bounded" {
  (count, records) = each((1, 400), (8, 50), (40, 10))
  rate = each(0.0, flood_rate)
  (read, size) = read_beside(List.filled_by(count, i => idle_ring("t{i}", records, rate)))
  expect read == 40 and size < 128 << 20
}

test "an idle ring that's far behind lets another's pass go first, however fast it once was" {
  var rings: List<Start> = [ring_of("idle", 60, each(60, 90), each(0.0, 500.0, flood_rate), 33_000)]
  place = each(0, 1)
  rings.insert(place, ring_of("north", 5000, 1, each(0.0, 2.0)))
  expect finishing_order(rings)[0] == place
}

// Closes a part for each record of each ring, and returns how many names were read from folders.
fn names_read(folder: Path, rings: Int, records: Int, others: Int, keep: parts.Keep?) -> Int {
  io.make_folders("{folder}/closed")
  for i in 0..others {
    io.save("{folder}/closed/south.{i.zero_pad(6)}.jsonl.gz", "")
  }

  all = List.filled_by(rings, i => {
    _ = ring_of("t{i}", 40, records)
    Ring { path: "./t{i}", history: Place { folder, name: "t{i}" } }
  })

  start = FileInfo.read_names.calls.size
  policy = Policy { part_size: 1, keep }
  expect run(all, Options { is_once: true, max_wait: 250ms, policy })
  FileInfo.read_names.calls[start..].sum(call => if call.result is :ok(names) {
    names.size
  } else {
    0
  })
}

test "--keep doesn't read a full folder again for each part" {
  expect names_read("h", 1, 30, 100, keep: 5) < 500
}

type Several = Int where 1 <= it <= 6

test "however many rings close parts together, --keep reads the folder at most once for them" (
  rings: Several,
  records: Several,
  others: Several,
  keep: Several,
) {
  without = names_read("plain", rings, records, others, keep: none)

  // It also reads it as it starts.
  expect names_read("h", rings, records, others, keep) <= without + 2 * others + rings * records
}
