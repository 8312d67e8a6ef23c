import ./controller { Controller }
import ./sequence { Events, Progress }

// A controller, and a reader that follows it one span at a time.
type Bench {
  writer: Controller,
  progress: Progress = Progress.new(),
  copied: List<(Record, Events)> = [],
  // Where the controller had got to when each record was given up as lost.
  lost_at: Map<Int, Int> = Map(),
  // How many bytes the controller writes before each slot that's read. It's used in rotation.
  interruptions: List<Int> = [0],
  slots_read: Int = 0,
}

fn Bench.header(self) -> Header { Header.decode(@writer.file[..24]) }

fn Bench.read_once(edit self, span: Span) -> List<u8> {
  var bytes = List<u8>()
  for slot in span.first_slot..span.first_slot + span.count {
    var left = @interruptions[@slots_read % @interruptions.size]
    while left > 0 {
      @writer.write_part(min(left, @writer.slot_size))
      left -= @writer.slot_size
    }

    @slots_read += 1
    bytes.extend(@writer.slot(slot))
  }

  bytes
}

fn Bench.read(edit self, span: Span) -> List<Slot> {
  bytes = @read_once(span)
  reread = @read_once(span)
  @header().decode_span(span, bytes, reread)
}

fn Bench.search(edit self, depth: Depth) -> Search {
  var search = Search.new(@header(), @progress.last_in(7), depth)
  while search.next_span() is some(span) { search.accept(@read(span)) }
  search
}

fn Bench.collect(edit self, search: Search) {
  var collection = search.collection() else return
  while collection.next_span() is some(span) {
    for Found { record, previous } in collection.accept(@read(span)) {
      first_unread = (@progress.last_in(7)?.position else 0) + 1
      events = @progress.admit(7, record, survivor: previous) else continue
      for position in first_unread..record.stamp.position { @lost_at[position] = @writer.position }
      @copied.push((record, events))
    }
  }
}

// Runs a pass, and returns the payloads that it copied.
fn Bench.pass(edit self, depth: Depth = :quick) -> Text {
  before = @copied.size
  search = @search(depth)
  @collect(search)
  @copied[before..].map(((record, _)) => record.payload.utf8_lossy()).join(" ")
}

fn bench_after(records: Int, slot_count: Int) -> Bench {
  var bench = Bench { writer: Controller.new(slot_count) }
  bench.writer.write(records)
  _ = bench.pass()
  bench
}

test "new records are copied across the end of the file, and only once" {
  var bench = bench_after(3, 4)
  bench.writer.write(4)
  expect bench.pass() == "1/3 1/4 1/5 1/6"
  expect bench.pass() == ""
}

test "after being lapped, the reader starts at the oldest record" {
  var bench = bench_after(1, 4)
  bench.writer.write(10)
  expect bench.search(:quick).backlog() == 10
  expect bench.pass() == "1/7 1/8 1/9 1/10"
}

test "a half-written record waits, and a damaged one is passed over" {
  var bench = bench_after(1, 8)
  bench.writer.write(3)
  bench.writer.damage(2)
  bench.writer.write_part(20)
  expect bench.pass() == "1/1 1/3"
  bench.writer.write(1)
  expect bench.pass() == "1/4"
}

test "a quick search of a large ring reads little of it" {
  var bench = bench_after(each(10, 5000), 3000)
  bench.writer.write(2)
  bench.slots_read = 0
  _ = bench.pass()
  expect bench.slots_read == 2 * (8 + 2)

  // A restart costs one more slot.
  bench.writer.restart()
  bench.writer.write(2)
  bench.slots_read = 0
  expect bench.pass() == "2/0 2/1"
  expect bench.slots_read == 2 * (8 + 3)
}

test "only a full search sees past a wiped slot" {
  var bench = bench_after(1, 8)
  bench.writer.write(3)
  bench.writer.wipe(1)
  expect bench.pass(:quick) == ""
  expect bench.pass(:full) == "1/2 1/3"
}

test "a run that starts behind the reader, because writes were lost, is found" {
  var bench = bench_after(each(2, 10), 8)
  on_disk = bench.writer
  bench.writer.write(4)
  _ = bench.pass()
  bench.writer = on_disk
  expect bench.search(:quick).has_gone_backward()

  bench.writer.restart()
  bench.writer.write(2)
  expect bench.search(:quick).backlog() == 2
  expect bench.pass() == "2/0 2/1"
}

test "a run that starts behind the reader in the middle of a search is copied from its start" {
  var bench = bench_after(3, 40)
  on_disk = bench.writer
  bench.writer.write(3)
  _ = bench.pass()
  bench.writer.write(10)

  var search = Search.new(bench.header(), bench.progress.last_in(7), :quick)
  search.accept(bench.read(search.next_span() else panic("it has just begun")))
  bench.writer.lose_writes_since(on_disk)
  bench.writer.write(20)
  while search.next_span() is some(span) { search.accept(bench.read(span)) }
  bench.collect(search)
  expect bench.copied[6..].map(((record, _)) => Int(record.stamp.sequence))
    == List.filled_by(20, i => i)
}

test "a pass ends in a record even if the whole ring is overwritten meanwhile" {
  var bench = bench_after(1, 4)
  bench.writer.write(2)
  search = bench.search(:quick)
  bench.writer.write(9)
  bench.collect(search)
  expect bench.copied.map(((record, _)) => record.stamp.sequence) == [0, 2]
}

type Few = Int where 0 <= it <= 30
type Interruption = Int where 0 <= it <= 100
type Slots = Int where 2 <= it <= 20
type Step = write(Few) | stall(Few) | restart | skip_numbers(Few) | pass(Depth)

test "whenever the controller writes, every record is either copied or rightly reported lost" (
  slot_count: Slots,
  starts_near_wrap: Bool,
  interruptions: List<Interruption>,
  steps: List<Step>,
) {
  var bench = Bench { writer: Controller.new(slot_count), interruptions: interruptions + [0] }
  if starts_near_wrap { bench.writer.fast_forward(65_520 / slot_count * slot_count) }
  bench.writer.write(1)
  for step in steps {
    match step {
      :write(records) => bench.writer.write(records)
      :stall(bytes) => bench.writer.write_part(bytes)
      :restart => bench.writer.restart()
      :skip_numbers(count) => if bench.writer.bytes_done == 0 { bench.writer.number += count }
      :pass(depth) => _ = bench.pass(depth)
    }
  }

  bench.interruptions = [0]
  _ = bench.pass()

  written = Map.of(bench.writer.written, each => (each.position, each))
  var previous = controller.Written { run: 0, number: -1, position: 0, payload: [] }
  for (record, events) in bench.copied {
    truth = written[record.stamp.position]
    expect record.payload == truth.payload and truth.position > previous.position
    expect events.restarts.size
      == if previous.run != 0 and previous.run != truth.run { 1 } else { 0 }

    missed = events.gap?.count else 0
    if truth.run == previous.run {
      expect missed == truth.number - previous.number - 1
    } else {
      expect missed == max(truth.position - previous.position - 1, truth.number % 65_536)
    }

    previous = truth
  }

  expect previous.position == bench.writer.position - 1
  for position, writer_position in bench.lost_at {
    expect writer_position >= position + slot_count or not written.has(position)
  }
}

type Mishap =
  | write(Few)
  | write_about_a_turn(Few)  // The counter comes back to about where it was.
  | stall(Few)
  | restart
  | sync
  | power_cut
  | damage(Few)
  | wipe(Few)
  | pass(Depth)

// Takes the steps. After each pass, it checks what was reported against what really happened.
fn check_mishaps(slot_count: Int, steps: [Mishap]) {
  var bench = Bench { writer: Controller.new(slot_count) }
  var on_disk = bench.writer

  // Every position up to `settled` has been copied or reported, and hasn't been lost since.
  var settled = 0, last: Stamp? = none
  for step in steps {
    match step {
      :write(records) => bench.writer.write(records)
      :write_about_a_turn(records) => {
        bench.writer.bytes_done = 0
        bench.writer.fast_forward(65_520 + records - slot_count)
        bench.writer.write(slot_count)
      }
      :stall(bytes) => bench.writer.write_part(bytes)
      :restart => bench.writer.restart()
      :sync => on_disk = bench.writer
      :power_cut => {
        bench.writer.lose_writes_since(on_disk)
        settled = min(settled, bench.writer.position - 1)
      }
      :damage(slot) => bench.writer.damage(slot % slot_count)
      :wipe(slot) => bench.writer.wipe(slot % slot_count)
      :pass(depth) => {
        in_file = bench.writer.whole_records()
          .map(record => record.stamp)
          .sorted_by(stamp => (stamp.run, stamp.position))
        uncopied = in_file.filter(stamp => {
          last is none
            or (stamp.run, stamp.position) > ((last?.run else 0), (last?.position else 0))
        })

        bench.copied.clear()
        search = bench.search(depth)
        bench.collect(search)

        // A quick pass may stop early, but no pass skips a whole record.
        stamps = bench.copied.map(((record, _)) => record.stamp)
        expect stamps == if depth is :full { uncopied[..] } else { uncopied[..stamps.size] }

        // Writing the whole margin would have overwritten none of those. Nor is it less than the
        // room that's left by all that has been written since the last pass.
        if stamps.first() is some(oldest) and stamps.last() is some(newest) {
          expect newest.position + search.spare_slots() < oldest.position + slot_count
          expect search.backlog() <= newest.position - settled
        }

        for (record, events) in bench.copied {
          // A run never writes over its own record with another, so it carries on from the last.
          from = if last is some(stamp) and stamp.run == record.stamp.run {
            stamp.position
          } else {
            settled
          }

          missed = record.stamp.position - from - 1
          count = events.gap?.count else 0
          is_exact = events.gap?.is_exact else true
          expect if is_exact or settled == (last?.position else 0) {
            count == missed
          } else {
            count <= missed
          }

          restarts = events.restarts.sum(each => Int(each.to_run - each.from_run))
          expect restarts == record.stamp.run - (last?.run else record.stamp.run)

          // A record that the controller doesn't know to be whole is about to be written over.
          (settled, last) = (min(record.stamp.position, bench.writer.position - 1), record.stamp)
        }
      }
    }
  }
}

test "whatever happens to the file, whole records are copied and no count misleads" (
  slot_count: Slots,
  steps: List<Mishap>,
) {
  check_mishaps(slot_count, steps + [:pass(:full)])
}

test "a damaged record that the next run's first bytes mend is copied, and so is that run's" {
  mended: List<Mishap> = [:stall(1), :wipe(0), :write(1), :restart, :stall(1), :pass(:quick)]
  check_mishaps(2, mended + [:write(each(1..=4)), :pass(:full)])
}

test "a record that's copied before its controller knows it to be whole leaves no gap" {
  mended: List<Mishap> = [:stall(14), :stall(3), :damage(0), :write(1), :damage(0), :pass(:quick)]
  check_mishaps(2, mended + [:write(2), :pass(:full)])
}

// Generated steps seldom line up like this, so these are all tried.
test "no count misleads after a power cut, whatever is lost and written" {
  var steps: List<Mishap> = [:write(3), :sync, :write(each(0, 1, 5)), :pass(:quick), :power_cut]
  if each(true, false) { steps.extend([:write(each(0, 1, 3)), :restart]) }
  size = each(0..=30)
  steps.push(if each(true, false) { :write(size) } else { :write_about_a_turn(size) })
  check_mishaps(4, steps + [:pass(:quick), :pass(:full)])
}
