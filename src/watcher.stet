// Copies each ring into its history.
import ./follower { Follower }
import ./history { History, Place }

pub data Ring { path: Path, history: Place }

// Returns whether every ring could be read.
pub fn run(rings: [Ring]) -> Bool {
  var is_all_well = true
  for each in rings {
    var kept = History.open(each.history)
    var reader = Follower.new(each.path, kept.state.progress)
    while not reader.has_ended_a_pass {
      lines = reader.step()
      if not lines.is_empty() { kept.add(lines, reader.progress) }
    }

    kept.sync()
    if reader.trouble is not none { is_all_well = false }
  }

  is_all_well
}
