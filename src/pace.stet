// Estimates how fast a controller writes, and from that when to look at its ring and which ring to
// read first.
import json { Json }

// Records a second. It's 0 until it has been measured.
pub type Rate = F64 where 0.0 <= it <= 1e30

// What the watcher measured in its latest pass that found records. `spare_slots` is how many more
// the controller could have written before that pass without one being lost.
pub data Reading is Json { rate: Rate = 0.0, spare_slots: Size? = none }

// Roughly how long the estimate takes to follow a controller that slows down.
const memory_seconds = 2.0

// We plan for a controller to be this much faster than it was, since the tide may be rising. One
// that's idle may begin at any moment, so it counts as writing slowly.
const headroom = 2.0
const least_planned_rate = 1.0

pub const min_wait = 1ms

// What's known of one ring's write position over time.
pub type Pace {
  slot_count: Int,
  pub readonly rate: Rate,
  pub readonly position: Int? = none,
  began_at: MonotonicTime,
  looked_at: MonotonicTime,
  moved_at: MonotonicTime,
}

pub fn Pace.new(slot_count: Int, rate: Rate, now: MonotonicTime) -> Pace {
  Pace { slot_count, rate, began_at: now, looked_at: now, moved_at: now }
}

// Notes the position of the ring's newest record, which is 0 if it has none.
pub fn Pace.observe(edit self, position: Int, now: MonotonicTime) {
  // With no earlier position, or after the file has lost writes, there's nothing to measure.
  if @position is some(previous) and position >= previous {
    if position > previous { @measure(position - previous, now) }
  } else {
    @moved_at = now
  }

  (@position, @looked_at) = (position, now)
}

// The estimate falls gradually, but rises at once. One record is left out of a rise, since even the
// slowest controller sometimes writes one between two looks that are close together.
fn Pace.measure(edit self, written: Int, now: MonotonicTime) {
  surge = F64(written - 1) / max(now - @looked_at, min_wait).float_seconds()
  @rate = max(@smoothed_rate(written, now), surge)
  @moved_at = now
}

fn Pace.smoothed_rate(self, written: Int, now: MonotonicTime) -> F64 {
  (@rate * memory_seconds + F64(written)) / (memory_seconds + (now - @moved_at).float_seconds())
}

fn Pace.time_to_write(self, records: Int) -> Duration {
  planned_rate = max(@smoothed_rate(0, @looked_at) * headroom, least_planned_rate)
  Duration.from_float_seconds(F64(records) / planned_rate) else panic("a ring has under 2^32 slots")
}

// When the oldest unread record may be overwritten, if this many were unread at the last look.
pub fn Pace.overrun_at(self, unread: Int) -> MonotonicTime {
  @looked_at + @time_to_write(@slot_count - unread)
}

// The next look comes well before an overrun. Waits start short and double, so that a controller
// that's already fast is measured before it can lap us.
pub fn Pace.next_look_at(self, max_wait: Duration) -> MonotonicTime {
  require max_wait >= min_wait

  // Whatever the estimate, a ring is neither left alone nor read without a pause.
  claim @looked_at + 1ms <= result <= @looked_at + max_wait

  wait = min(@time_to_write(@slot_count) / 4, @looked_at - @began_at)
  @looked_at + wait.clamp(min_wait, max_wait)
}

// When a ring's pass is or was due to begin, when it can next take a step, and how urgent that is.
pub data Need {
  due_at: MonotonicTime,
  ready_at: MonotonicTime,
  overrun_at: MonotonicTime,
  // Its pass is a long one, and nothing is writing to it. So it can wait, however full it is.
  idle_until: MonotonicTime = MonotonicTime.distant_past(),
}

pub fn Need.is_idle(self, now: MonotonicTime) -> Bool { now < @idle_until }

fn Need.goes_before(self, other: Need, now: MonotonicTime) -> Bool {
  match (@is_idle(now), other.is_idle(now)) {
    (false, false) => @overrun_at < other.overrun_at
    (true, true) => @ready_at < other.ready_at
    (_, is_other_idle) => is_other_idle
  }
}

// A ring that has been ready for this long gets a step anyway, and a pass that was due this long
// ago is overdue.
const max_neglect = 1s

// Returns the ring to read now, or none if none is ready.
pub fn most_urgent(needs: [Need], now: MonotonicTime) -> Int? {
  claim (result is none) == every need in needs { need.ready_at > now }
  claim if result is some(chosen) { 0 <= chosen < needs.size and needs[chosen].ready_at <= now }

  // A ring that has waited a second goes first, and otherwise the one that's overrun soonest. Idle
  // rings take turns in the time that's left.
  claim if result is some(chosen) and now - needs[chosen].ready_at < 1s {
    every need in needs {
      need.ready_at > now
        or (now - need.ready_at < 1s
          and if now < needs[chosen].idle_until {
            now < need.idle_until and needs[chosen].ready_at <= need.ready_at
          } else {
            now < need.idle_until or needs[chosen].overrun_at <= need.overrun_at
          })
    }
  }

  if needs.find_where(need => now - need.ready_at >= max_neglect) is some(neglected) {
    return neglected
  }

  var best: Int? = none
  for i, need in needs {
    if need.ready_at > now { continue }
    if best is some(b) and not need.goes_before(needs[b], now) { continue }
    best = i
  }

  best
}

// A ring's estimate is only corrected by a pass, which can take thousands of steps. So overdue
// passes get one part in this many of the time, whatever is more urgent. Otherwise a controller
// that outruns us could keep us from noticing that a quiet one has sped up.
const overdue_share = 10

// Of the rings whose passes are overdue, returns the one that has waited longest for a step.
pub fn most_overdue(needs: [Need], now: MonotonicTime) -> Int? {
  claim (result is none) == every need in needs { now - need.due_at < 1s }
  claim if result is some(chosen) {
    0 <= chosen < needs.size and now - needs[chosen].due_at >= 1s and every need in needs {
      now - need.due_at < 1s or needs[chosen].ready_at <= need.ready_at
    }
  }

  var best: Int? = none
  for i, need in needs {
    if now - need.due_at < max_neglect { continue }
    if best is some(b) and needs[b].ready_at <= need.ready_at { continue }
    best = i
  }

  best
}

// When an overdue pass may next have a step out of turn, given the last one. That may have seemed
// long only because the watcher was paused.
pub fn next_catch_up_at(began_at: MonotonicTime, ended_at: MonotonicTime) -> MonotonicTime {
  ended_at + min((ended_at - began_at) * (overdue_share - 1), max_neglect)
}
