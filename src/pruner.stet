// Decides when --keep deletes. Parts may be taken away or put back at any time, so `closed` has to
// be listed afresh, and that takes as long as it's large. So one listing serves all the closings
// since the last.
import io
import ./history { History, Place }
import ./parts { Keep }

// Pruning gets one part in this many of the time, but isn't put off for long.
const pruning_share = 10
const max_rest = 1s

pub type Pruner {
  keep: Keep?,
  // How many parts each history had closed when it was last pruned.
  counts: Map<Text, Size> = Map(),
  rested_at: MonotonicTime = MonotonicTime.distant_past(),
}

pub fn Pruner.new(keep: Keep?) -> Pruner { Pruner { keep } }

pub fn Pruner.has_rested(self) -> Bool { Clock.monotonic() >= @rested_at }

// Prunes every history the first time, and then those that have closed a part.
pub fn Pruner.prune(edit self, histories: [History]) {
  claim if @keep is none { io.remove never called }

  var due = List<Place>()
  for each in histories {
    if @counts.get(each.place.name) != each.state.closed.parts { due.push(each.place) }
    @counts[each.place.name] = each.state.closed.parts
  }

  if due.is_empty() { return }

  began_at = Clock.monotonic()
  parts.prune(due, @keep)
  ended_at = Clock.monotonic()
  @rested_at = ended_at + min((ended_at - began_at) * (pruning_share - 1), max_rest)
}
