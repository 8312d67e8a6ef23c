import system { FakeDisk }
import tasks
import ./controller { Controller }

with Fs, Disk, FileInfo, FileControl = FakeDisk.new()

fn follower_of(writer: Controller) -> Follower {
  Fs.files["t1"] = writer.file
  state = history.State { size: 0, progress: Progress.new(), reading: Reading {} }
  Follower.new("t1", state, 250ms)
}

// Waits until the follower is ready, runs one pass, and returns how deep its search was.
fn Follower.run_pass(edit self) -> Depth {
  _ = tasks.sleep(@need().ready_at - Clock.monotonic())
  _ = @step()
  :searching(search) = copy @phase else panic("a pass begins with a search")
  while @phase is not :resting { _ = @step() }
  search.depth
}

// Follows for this long, with `records` written before each pass, and counts the full searches.
fn Follower.full_searches(edit self, edit writer: Controller, records: Int, time: Duration) -> Int {
  var count = 0
  end = Clock.monotonic() + time
  while Clock.monotonic() < end {
    writer.write(records)
    Fs.files["t1"] = writer.file
    if @run_pass() is :full { count += 1 }
  }

  count
}

test "a quiet ring is searched in full once a second, and a busy one isn't" {
  var writer = Controller.new(100)
  var reader = follower_of(writer)
  expect reader.full_searches(edit writer, 0, 9500ms) == 10
  _ = reader.full_searches(edit writer, 1, 1ms)
  expect reader.full_searches(edit writer, 1, 10s) == 0
}

test "full searches that are slow take only a hundredth of the time" {
  var writer = Controller.new(100)
  var reader = follower_of(writer)
  _ = reader.step()
  _ = tasks.sleep(100ms)
  while reader.phase is not :resting { _ = reader.step() }
  expect reader.full_searches(edit writer, 0, 9500ms) == 0
  expect reader.full_searches(edit writer, 0, 1s) == 1
}

test "a ring in a long pass doesn't count as kept waiting, or it would shut out the others" {
  var reader = follower_of(Controller.new(100))
  for _ in 0..3 {
    _ = tasks.sleep(1s)
    _ = reader.step()
    expect reader.need().ready_at == Clock.monotonic()
  }
}

test "a ring that's formatted again is paced by its new size" {
  var reader = follower_of(Controller.new(1000))
  _ = reader.run_pass()
  expect reader.need().overrun_at == Clock.monotonic() + 1000s

  Fs.files["t1"] = Controller.new(4, id: 8).file
  _ = reader.run_pass()
  expect reader.need().overrun_at == Clock.monotonic() + 4s
}

test "a pass is due from when it could have begun, until it ends" {
  var reader = follower_of(Controller.new(100))
  due_at = reader.need().due_at
  _ = tasks.sleep(5s)
  _ = reader.step()
  while reader.phase is not :resting {
    expect reader.need().due_at == due_at
    _ = reader.step()
  }

  expect reader.need().due_at == reader.need().ready_at > Clock.monotonic()
}
