import math { pi }

// Follows a controller for this long, and returns the most records that piled up between two looks,
// and how many looks there were. `written_by` takes a time in seconds.
fn follow(edit pace: Pace, time: Duration, written_by: fn(F64) -> F64) -> (Int, Int) {
  start = pace.began_at
  var now = start, position = 0, most_unread = 0, looks = 0
  while now - start < time {
    latest = written_by((now - start).float_seconds()).to_int() else panic("it's in range")
    pace.observe(latest, now)
    (most_unread, position, looks) = (max(most_unread, latest - position), latest, looks + 1)
    now = pace.next_look_at(250ms)
  }

  (most_unread, looks)
}

fn new_pace(slot_count: Int) -> Pace { Pace.new(slot_count, 0.0, Clock.monotonic()) }

test "a steady rate is measured, and a fast controller doesn't lap us at the start" {
  rate = each(0.02, 1.0, 300.0, 20_000.0)
  var pace = new_pace(100)
  (most_unread, _) = follow(edit pace, if rate < 10.0 { 10m } else { 20s }, t => rate * t)
  expect 0.9 * rate < pace.rate < 1.1 * rate and most_unread <= 25
}

test "looks speed up with the tide" {
  // The rate goes from 0 to 4,000 a second and back each minute. Ten looks a second would be
  // lapped.
  var pace = new_pace(200)
  (most_unread, looks) =
    follow(edit pace, 3m, t => 2000.0 * (t - (t * pi / 30.0).sin() * 30.0 / pi))
  expect most_unread < 100 and looks < 180 * 100
}

test "looks slow down once the controller stops" {
  var pace = new_pace(100)
  _ = follow(edit pace, 10m, t => 5000.0 * min(t, 1.0))
  expect pace.next_look_at(250ms) - pace.looked_at == 250ms
}

test "a position that goes back leaves the rate alone" {
  now = Clock.monotonic()
  var pace = Pace.new(100, 50.0, now)
  pace.observe(900, now)
  pace.observe(10, now + 1s)
  expect pace.rate == 50.0
}

test "a large, fast ring can be more urgent than a small, slow one, and so can a full one" {
  now = Clock.monotonic()
  (small, large) = (Pace.new(100, 10.0, now), Pace.new(1000, 500.0, now))
  expect large.overrun_at(0) == now + 1s and small.overrun_at(0) == now + 5s
  expect small.overrun_at(90) == now + 500ms
}

test "the ring that's overrun soonest goes first, unless another has waited a second" {
  now = Clock.monotonic()
  (calm, urgent) = (
    Need { due_at: now, ready_at: now, overrun_at: now + 1m },
    Need { due_at: now + 1ms, ready_at: now + 1ms, overrun_at: now + 1s },
  )
  expect most_urgent([calm, urgent], now - 1ms) is none
  expect most_urgent([calm, urgent], now) == 0
  expect most_urgent([calm, urgent], now + 1ms) == 1
  expect most_urgent([urgent, calm], now + 1s) == 1
}

test "overdue passes take a tenth of the time, and a pause doesn't put them off for long" {
  now = Clock.monotonic()
  expect next_catch_up_at(now, now + 2ms) == now + 20ms
  expect next_catch_up_at(now, now + 1h) == now + 1h + 1s
}
