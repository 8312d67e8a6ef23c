// Shares the reading time among the rings, and passes what's read to the recorder.
import tasks
import ./follower { Follower }
import ./history { History, Place, Policy }
import ./pace
import ./recorder { Batch, Outbox, Pending }

pub data Ring { path: Path, history: Place }

pub data Options { is_once: Bool, max_wait: Duration, policy: Policy }

// Runs until the task is canceled, or with `is_once` until each ring has had a pass. Returns
// whether every ring could be read in its latest pass.
pub fn run(rings: [Ring], options: Options) -> Bool {
  // Opening a history writes to it, so a signal waits for that as it does for the recorder.
  var histories =
    tasks.uncanceled(forever, () => rings.map(each => History.open(each.history, options.policy)))
  states = histories.map(each => each.state)
  with Outbox = Pending.new() {
    (_, is_all_well) = tasks.all(
      () => recorder.run(edit histories, options.policy.keep),
      () => {
        followers = List.filled_by(rings.size, i => {
          Follower.new(rings[i].path, states[i], options.max_wait)
        })

        read_rings(followers, options.is_once)
      },
    )

    is_all_well
  }
}

fn read_rings(take followers: List<Follower>, is_once: Bool) -> Bool {
  // The places of the rings that are still being followed.
  var active = List.filled_by(followers.size, i => i)
  var catch_up_at = Clock.monotonic()
  while not active.is_empty() and tasks.yield_now() {
    if Outbox.is_full() {
      _ = tasks.sleep(pace.min_wait)
      continue
    }

    needs = active.map(ring => followers[ring].need())
    now = Clock.monotonic()
    overdue = if now >= catch_up_at { pace.most_overdue(needs, now) } else { none }
    chosen = (overdue else pace.most_urgent(needs, now)) else {
      next = needs.min_by(need => need.ready_at) else panic("a ring is active")
      _ = tasks.sleep(next.ready_at - now)
      continue
    }

    edit reader = followers[active[chosen]]
    lines = reader.step()
    if overdue is not none { catch_up_at = pace.next_catch_up_at(now, Clock.monotonic()) }
    if not lines.is_empty() {
      Outbox.put(active[chosen], Batch {
        lines,
        progress: reader.progress,
        reading: reader.reading,
      })
    }

    if is_once and reader.has_ended_a_pass { _ = active.remove(chosen) }
  }

  Outbox.close()
  followers.all(reader => reader.trouble is none)
}
