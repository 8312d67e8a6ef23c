import system { FakeDisk }
import tasks
import ./controller { Controller }
import ./samples { in_brief }

with Fs, Disk, FileInfo, FileControl = FakeDisk.new()

fn follower_of(writer: Controller) -> Follower {
  Fs.files["t1"] = writer.file
  state = history.State { size: 0, progress: Progress.new(), reading: Reading {} }
  Follower.new("t1", state, 250ms)
}

// Waits until the follower is ready, runs one pass, and returns how deep its search was.
fn Follower.run_pass(edit self) -> Depth {
  _ = tasks.sleep(@need().ready_at - Clock.monotonic())
  _ = @step()
  depth = if @phase is :searching(_, search) { search.depth } else { panic("it searches first") }
  while @phase is not :resting(_) { _ = @step() }
  depth
}

// Follows for this long, with `records` written before each pass, and counts the full searches.
fn Follower.full_searches(edit self, edit writer: Controller, records: Int, time: Duration) -> Int {
  var count = 0
  end = Clock.monotonic() + time
  while Clock.monotonic() < end {
    writer.write(records)
    Fs.files["t1"] = writer.file
    if @run_pass() is :full { count += 1 }
  }

  count
}

test "a quiet ring is searched in full once a second, and a busy one isn't" {
  var writer = Controller.new(100)
  var reader = follower_of(writer)
  expect reader.full_searches(edit writer, 0, 9500ms) == 10
  _ = reader.full_searches(edit writer, 1, 1ms)
  expect reader.full_searches(edit writer, 1, 10s) == 0
}

test "full searches that are slow take only a hundredth of the time" {
  var writer = Controller.new(100)
  var reader = follower_of(writer)
  _ = reader.step()
  _ = tasks.sleep(100ms)
  while reader.phase is not :resting(_) { _ = reader.step() }
  expect reader.full_searches(edit writer, 0, 9500ms) == 0
  expect reader.full_searches(edit writer, 0, 1s) == 1
}

test "a ring in a long pass doesn't count as kept waiting, or it would shut out the others" {
  var reader = follower_of(Controller.new(100))
  for _ in 0..3 {
    _ = tasks.sleep(1s)
    _ = reader.step()
    expect reader.need().ready_at == Clock.monotonic()
  }
}

test "a ring that's formatted again is paced by its new size" {
  var reader = follower_of(Controller.new(1000))
  _ = reader.run_pass()
  expect reader.need().overrun_at == Clock.monotonic() + 1000s

  Fs.files["t1"] = Controller.new(4, id: 8).file
  _ = reader.run_pass()
  expect reader.need().overrun_at == Clock.monotonic() + 4s
}

test "a ring that can't be read stays as urgent as it was, and is tried again after the longest wait" {
  var reader = follower_of(Controller.new(100))
  _ = reader.run_pass()
  overrun_at = reader.need().overrun_at

  Fs.files["t1"].truncate(30)
  while reader.trouble is none { _ = reader.step() }
  expect reader.need().overrun_at == overrun_at
  expect reader.need().ready_at == Clock.monotonic() + 250ms
}

test "a pass is due from when it could have begun, until it ends" {
  var reader = follower_of(Controller.new(100))
  due_at = reader.need().due_at
  _ = tasks.sleep(5s)
  _ = reader.step()
  while reader.phase is not :resting(_) {
    expect reader.need().due_at == due_at
    _ = reader.step()
  }

  expect reader.need().due_at == reader.need().ready_at > Clock.monotonic()
}

test "a pass over a steady ring takes one step each to open, search and collect" {
  var writer = Controller.new(500)
  writer.write(60)
  var reader = follower_of(writer)
  _ = reader.run_pass()
  writer.write(70)
  Fs.files["t1"] = writer.file
  expect reader.take_steps(3).size == 70
}

type Few = Int where 0 <= it <= 12
type Slots = Int where 2 <= it <= 20
type Run = Int where 1 <= it <= 4
type Change = write(Few) | restart_as(Run) | wipe(Few) | look

test "whatever run numbers are taken, a ring is called backward just while it is" (
  slot_count: Slots,
  changes: List<Change>,
) {
  var writer = Controller { ..Controller.new(slot_count), run: 3 }
  var reader = follower_of(writer)

  // The run and position of the newest record that the ring has had at any look.
  var newest = (0, 0)
  for change in changes + [:look] {
    match change {
      :write(records) => writer.write(records)
      :restart_as(run) => writer.restart_as(run)
      :wipe(slot) => writer.wipe(slot % slot_count)
      :look => {
        held = writer.whole_records().map(each => (Int(each.stamp.run), Int(each.stamp.position)))
        is_lowered = held.max_by(each => each.1) is some(top) and held.any(each => each.0 > top.0)
        is_backward = is_lowered or (held.max() else (0, 0)) < newest
        newest = max(newest, held.max() else (0, 0))

        // A wiped slot may hide it from a quick search, but none of those takes the verdict back.
        Fs.files["t1"] = writer.file
        while reader.run_pass() is :quick { expect is_backward or reader.trouble is none }

        for _ in 0..2 {
          expect reader.trouble == if is_backward { pass.backward_message } else { none }
          last = reader.progress.last_in(7)
          expect (Int(last?.run else 0), Int(last?.position else 0)) == newest
          _ = reader.run_pass()
        }
      }
    }
  }
}

// Takes steps until the pass ends or there have been this many, and returns their lines.
fn Follower.take_steps(edit self, limit: Int = Int.max_value()) -> List<Text> {
  var lines = ""
  for _ in 0..limit {
    lines.add(@step())
    if @phase is :resting(_) { break }
  }

  written = lines.lines().map(line => "{line}\n")
  for line in written { expect entries.decode(line) is not none }
  written
}

type Mishap = write(Few) | restart | sync | power_cut | back_up | put_back | wipe(Few) | look

// The controller takes its run number from its file. Every record that it writes is different.
fn check_reuse(slot_count: Int, mishaps: [Mishap]) {
  var writer = Controller.new(slot_count)
  var reader = follower_of(writer), on_disk = writer, backup = writer, is_put_back = false
  var copied = Set<Text>(), last: entries.Copied? = none
  for i, mishap in mishaps {
    match mishap {
      :write(records) => {
        writer.mark = "@{i}"
        writer.write(records)
      }
      :restart => writer.restart()
      :sync => on_disk = writer
      :power_cut => writer.forget_since(on_disk, "")
      :back_up => backup = writer
      :put_back => (writer, is_put_back) = (backup, true)
      :wipe(slot) => writer.wipe(slot % slot_count)
      :look => {
        var differing = copy writer.whole_records()
          .first_where(each => {
            each.stamp.run == last?.run
              and each.stamp.position == last?.position
              and each.payload[..] != last?.text?.bytes
          })?.stamp

        Fs.files["t1"] = writer.file
        var events = List<Text>()
        for line in reader.take_steps() {
          some(:record(next)) = entries.decode(line) else {
            events.push(in_brief(line))
            continue
          }

          expect copied.add(in_brief(line))
          if differing.take() is some(stamp) {
            count = Int(stamp.sequence) + 1 + max(next.position - stamp.position - 1, 0)
            var wanted: List<Text> = ["gap:{count}+", "restart:{stamp.run}>{stamp.run}"]
            if next.run != stamp.run { wanted.push("restart:{stamp.run}>{next.run}") }
            expect events == wanted

            // That many really were missed. README.md says why an earlier copy is an exception.
            expect is_put_back
              or count <= writer.written.count(each => {
                each.position < next.position and not copied.has(each.payload.utf8_lossy())
              })
          } else if next.run == last?.run {
            expect events.all(event => event.starts_with("gap:") and not event.ends_with("+"))
          } else {
            expect events.count(event => event.starts_with("restart"))
              == if last is none { 0 } else { 1 }
          }

          (last, events) = (next, [])
        }

        expect events.is_empty()
      }
    }
  }
}

test "a reused run is reported just when the ring shows it, and nothing is copied twice" (
  slot_count: Slots,
  mishaps: List<Mishap>,
) {
  check_reuse(slot_count, mishaps + [:look])
}

// Generated mishaps seldom line up like this, so these are all tried.
test "a reused run is reported rightly, whatever is lost and written" {
  var mishaps: List<Mishap> = [:write(2), :sync, :write(each(0, 1)), :restart, :write(2), :look]
  mishaps.extend([:write(4), :back_up, :power_cut, :write(each(0..=10))])
  mishaps.extend([each(:look, :restart, :wipe(3), :wipe(4)), :write(each(0, 1, 3)), :look])
  check_reuse(6, mishaps + [each(:put_back, :power_cut), :write(each(0, 6)), :look])
}

test "a run that's lost and used again at any step of a pass is reported once" {
  var writer = Controller.new(80)
  writer.write(1)
  on_disk = writer
  writer.restart()
  writer.write(3)
  var reader = follower_of(writer)
  _ = reader.take_steps()
  writer.write(30)
  Fs.files["t1"] = writer.file
  steps = each(0..=9)
  taken = 3 + reader.take_steps(steps).size
  if steps == 9 { expect taken == 33 }  // So no step was left out.

  writer.forget_since(on_disk, "b")
  writer.write(50)
  Fs.files["t1"] = writer.file
  expect (reader.take_steps() + reader.take_steps()).map(line => in_brief(line))
    == ["gap:{taken}+", "restart:2>2"] + List.filled_by(50 - taken, i => "2/{taken + i}b")
}
