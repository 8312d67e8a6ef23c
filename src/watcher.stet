// Shares the reading time among the rings, and passes what's read to the recorder.
import cores
import tasks
import ./follower { Follower }
import ./health
import ./history { History, Place, Policy }
import ./pace
import ./recorder { Batch, Outbox, Pending }
import ./roster { Readers, Roster, step_begun, step_ended }

pub data Ring { path: Path, history: Place }

pub data Options { is_once: Bool, max_wait: Duration, policy: Policy }

// A ring, and how far its history has got.
data Start { path: Path, state: history.State }

// One ring takes a step at a time, so that the most urgent gets all the time that it needs. But the
// others only wait this long for a step, since its ring may never answer.
const patience = 2ms

// Runs until the task is canceled, or with `is_once` until each ring has had a pass. Returns
// whether every ring could be read in its latest pass.
pub fn run(rings: [Ring], options: Options) -> Bool {
  // Opening a history writes to it, so a signal waits for that as it does for the recorder.
  var histories =
    tasks.uncanceled(forever, () => rings.map(each => History.open(each.history, options.policy)))
  starts = List.filled_by(rings.size, i => Start { path: rings[i].path, state: histories[i].state })
  with Outbox = Pending.new() {
    (_, is_all_well) = tasks.all(
      () => recorder.run(edit histories, options.policy.keep),
      () => read_rings(starts, options.is_once, options.max_wait),
    )

    is_all_well
  }
}

fn read_rings(starts: [Start], is_once: Bool, max_wait: Duration) -> Bool {
  with Roster = Readers.new(starts.map(start => start.path.display())) {
    (are_well, _) = tasks.all(
      () => tasks.map_index(starts.size, ring => read_ring(ring, starts[ring], is_once, max_wait)),
      () => tasks.cancel_when(
        () => share_time(starts.size),
        () => {
          while tasks.sleep(health.tick_interval) is :woke { Roster.tick() }
        },
      ),
    )

    Outbox.close()
    are_well.all(is_well => is_well)
  }
}

fn share_time(ring_count: Int) {
  _ = step_ended.wait_until(patience, () => Roster.waiting().size == ring_count)
  var catch_up_at = Clock.monotonic()
  while not Roster.have_all_left() and tasks.yield_now() {
    (waiting, now) = (Roster.waiting(), Clock.monotonic())
    with_room =
      waiting.filter(each => Outbox.has_room(each.ring, ring_count, each.need.is_idle(now)))
    needs = with_room.map(each => each.need)
    overdue = if now >= catch_up_at { pace.most_overdue(needs, now) } else { none }
    chosen = (overdue else pace.most_urgent(needs, now)) else {
      var rest = needs.map(need => need.ready_at - now).min() else forever
      if with_room.size < waiting.size { rest = min(rest, pace.min_wait) }
      _ = step_ended.wait_until(rest, () => {
        Roster.waiting().size > waiting.size or Roster.have_all_left()
      })

      continue
    }

    ring = with_room[chosen].ring
    Roster.begin_step(ring)
    _ = step_ended.wait_until(patience, () => not Roster.is_stepping(ring))
    if overdue is not none { catch_up_at = pace.next_catch_up_at(now, Clock.monotonic()) }
  }
}

// Returns whether the ring could be read in its latest pass. Other threads make its calls on files,
// even closing one, and a cancel abandons any that's under way.
fn read_ring(ring: Int, start: Start, is_once: Bool, max_wait: Duration) -> Bool {
  is_well = cores.without_blocking(() => {
    var reader = Follower.new(start.path, start.state, max_wait)
    take_steps(ring, edit reader, is_once)
    reader.trouble is none
  }) catch cores.Interrupted(_) {
    false
  }

  Roster.end_step(ring, :left)
  is_well
}

fn take_steps(ring: Int, edit reader: Follower, is_once: Bool) {
  while step_begun.derive(ring).wait_until(forever, () => Roster.is_stepping(ring)) {
    passes_before = reader.passes_ended
    lines = reader.step()
    if not lines.is_empty() {
      Outbox.put(ring, Batch { lines, progress: reader.progress, reading: reader.reading })
    }

    // A call that was abandoned fails, through no fault of the ring's.
    if tasks.is_canceled() { return }

    if reader.passes_ended > passes_before {
      Roster.end_pass(ring, reader.trouble, is_once)
      if is_once { return }
    }

    Roster.end_step(ring, :waiting(reader.need()))
  }
}
