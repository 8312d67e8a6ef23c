// Shares the reading time among the rings, and passes what's read to the recorder.
import cores
import tasks
import ./follower { Follower }
import ./health
import ./history { History, Place, Policy }
import ./pace
import ./recorder { Batch, Outbox, Pending }
import ./roster { Readers, Roster, step_begun, step_ended }

pub data Ring { path: Path, history: Place }

pub data Options { is_once: Bool, max_wait: Duration, policy: Policy }

// One ring takes a step at a time, so that the most urgent gets all the time that it needs. But the
// others only wait this long for a step, since its ring may never answer.
const patience = 2ms

// Runs until the task is canceled, or with `is_once` until each ring has had a pass. Returns
// whether every ring could be read in its latest pass.
pub fn run(rings: [Ring], options: Options) -> Bool {
  paths = rings.map(each => each.path)
  with Outbox = Pending.new(), Roster = Readers.new(paths) {
    // A write blocks its core, and one ring's backlog can take longer to write than another's lap.
    cores.each(2, core => match core {
      0 => write_histories(rings, options.policy)
      else => read_rings(paths, options.is_once, options.max_wait)
    })

    Roster.is_all_well()
  }
}

fn write_histories(rings: [Ring], policy: Policy) {
  // Opening a history writes to it, so a signal waits for that as it does for the recorder.
  var histories =
    tasks.uncanceled(forever, () => rings.map(each => History.open(each.history, policy)))
  Roster.start(histories.map(each => each.state))
  recorder.run(edit histories, policy.keep)
}

fn read_rings(paths: [Path], is_once: Bool, max_wait: Duration) {
  if roster.started.wait_until(forever, () => not Roster.first_states().is_empty()) {
    states = Roster.first_states()
    _ = tasks.all(
      () => tasks.each_index(paths.size, i => read_ring(i, paths[i], states[i], is_once, max_wait)),
      () => tasks.cancel_when(() => share_time(paths.size), time_steps),
    )
  }

  Outbox.close()
}

fn time_steps() {
  while tasks.sleep(health.tick_interval) is :woke { Roster.tick() }
}

fn share_time(ring_count: Int) {
  _ = step_ended.wait_until(patience, () => Roster.waiting().size == ring_count)
  var catch_up_at = Clock.monotonic()
  while not Roster.have_all_left() and tasks.yield_now() {
    (waiting, now) = (Roster.waiting(), Clock.monotonic())
    with_room =
      waiting.filter(each => Outbox.has_room(each.ring, ring_count, each.need.is_idle(now)))
    needs = with_room.map(each => each.need)
    overdue = if now >= catch_up_at { pace.most_overdue(needs, now) } else { none }
    chosen = (overdue else pace.most_urgent(needs, now)) else {
      var rest = needs.map(need => need.ready_at - now).min() else forever
      if with_room.size < waiting.size { rest = min(rest, pace.min_wait) }
      _ = step_ended.wait_until(rest, () => {
        Roster.waiting().size > waiting.size or Roster.have_all_left()
      })

      continue
    }

    ring = with_room[chosen].ring
    Roster.begin_step(ring)
    _ = step_ended.wait_until(patience, () => not Roster.is_stepping(ring))
    if overdue is not none { catch_up_at = pace.next_catch_up_at(now, Clock.monotonic()) }
  }
}

// Other threads make this task's calls on files, even closing one, and a cancel abandons any that's
// under way.
fn read_ring(ring: Int, path: Path, state: history.State, is_once: Bool, max_wait: Duration) {
  cores.without_blocking(() => {
    take_steps(ring, Follower.new(path, state, max_wait), is_once)
  }) catch cores.Interrupted(_) {}

  Roster.end_step(ring, :left)
}

fn take_steps(ring: Int, take reader: Follower, is_once: Bool) {
  while step_begun.derive(ring).wait_until(forever, () => Roster.is_stepping(ring)) {
    passes_before = reader.passes_ended
    lines = reader.step()
    if not lines.is_empty() {
      Outbox.put(ring, Batch { lines, progress: reader.progress, reading: reader.reading })
    }

    // A call that was abandoned fails, through no fault of the ring's.
    if tasks.is_canceled() { return }

    if reader.passes_ended > passes_before {
      Roster.end_pass(ring, reader.trouble, is_once)
      if is_once { return }
    }

    Roster.end_step(ring, :waiting(reader.need()))
  }
}
