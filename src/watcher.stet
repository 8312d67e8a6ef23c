// Copies each ring into its history.
import tasks
import ./follower { Follower }
import ./history { History, Place }
import ./recorder { Batch, Outbox, Pending }

pub data Ring { path: Path, history: Place }

// Returns whether every ring could be read.
pub fn run(rings: [Ring]) -> Bool {
  var histories = rings.map(each => History.open(each.history))
  states = histories.map(each => each.state)
  with Outbox = Pending.new() {
    (_, is_all_well) =
      tasks.all(() => recorder.run(edit histories), () => read_rings(rings, states))
    is_all_well
  }
}

fn read_rings(rings: [Ring], states: [history.State]) -> Bool {
  var followers = List.filled_by(rings.size, i => Follower.new(rings[i].path, states[i].progress))
  for i, edit reader in followers {
    while not reader.has_ended_a_pass and tasks.yield_now() {
      if Outbox.is_full() {
        _ = tasks.sleep(1ms)
        continue
      }

      lines = reader.step()
      if not lines.is_empty() { Outbox.put(i, Batch { lines, progress: reader.progress }) }
    }
  }

  Outbox.close()
  followers.all(reader => reader.trouble is none)
}
