import ./ring { Stamp }
import ./samples { Few, NextRecord, lines_for }

test "a total that doesn't fit is a lower bound" {
  gap = Gap { after: none, before: Label { run: 1, sequence: 0 }, count: 1 << 62, is_exact: true }
  var tally = Tally {}
  for _ in 0..2 { tally.totals.add_loss(gap) }
  expect tally.describe().contains("lost: at least 4,611,686,018,427,387,904 records")
}

fn totals_of(lines: [u8]) -> List<Text> {
  var tally = Tally {}
  for line in lines[..lines.size - 1].split('\n') { tally.add(concat([line, "\n"])) }
  tally.describe()
    .lines()
    .filter(line => not line.starts_with("    "))
    .map(line => copy line.trim())
}

test "wherever a history is damaged, each total is right or says that it's a lower bound" {
  var progress = sequence.Progress.new(), text = ""
  for stamp in [
    Stamp { run: 1, sequence: 2, position: 3 },
    Stamp { run: 2, sequence: 0, position: 4 },
  ] {
    text.add(lines_for(edit progress, 7, stamp))
  }

  var lines = text.into_bytes()
  truth = totals_of(lines)
  expect truth == ["copied: 2 records", "lost: 2 records", "restarts: 1"]
  at = each(0..lines.size - 1)
  lines[at] ^= 1
  totals = totals_of(lines)
  for i, total in truth {
    expect totals[i] == total or totals[i].contains(": at least ")
  }
}

// A record, the hour that the clock shows, and whether it ends a part.
data Step { record: NextRecord, hour: Few, ending: Ending }
type Ending = stays_open | kept | removed

fn at_hour(hour: Int) -> Moment { Moment.epoch() + 1h * hour }

fn is_restart(line: Str) -> Bool { line.contains(`"type":"restart"`) }

test "a report since a time is one of just the later lines that are there, and marks what's not" (
  steps: List<Step>,
  hour: Few,
) {
  var tally = Tally { recent: Recent.new(Since { typed: "T", moment: at_hour(hour) }) }
  var carried = entries.Carried { parts: 0, totals: Totals {}, progress: sequence.Progress.new() }
  var file = List<Text>(), later = List<Text>(), kept = List<Text>(), gone = List<Text>()
  var has_event_gone = false
  for step in steps {
    lines =
      step.record.lines(edit carried.progress, at_hour(step.hour)).lines().map(line => "{line}\n")
    for line in lines { carried.totals.add(entries.skim(line)) }
    if step.hour >= hour { later.extend(lines[..lines.size - 1]) }
    file.append(lines)
    match step.ending {
      :stays_open => continue
      :kept => {
        for line in file { tally.add_closed(line) }
        kept.append(later)
      }
      :removed => {
        if file.any(line => line.contains("noticed")) { has_event_gone = true }
        gone.append(later)
      }
    }

    carried.parts += 1
    file = [carried.line()]
    later = []
  }

  for line in file { tally.add(line) }
  var plain = Tally {}
  for line in kept + later { plain.add(line) }

  // A total has to be marked if one of its lines has gone. It may also be if an earlier line has
  // gone, since the carried times are of all the closed parts.
  doubts = if has_event_gone { gone + kept } else { [] }
  (text, plain_text) = (tally.describe().replace(" since T:", ":"), plain.describe())
  (found, expected) = (text.lines(), plain_text.lines())
  expect found.size == expected.size
  for i in 1..found.size {
    (name, is_restarts) = (expected[i].cut(':').0, expected[i].starts_with("  restarts"))
    is_total = name is "  lost" | "  restarts"
    marked = expected[i].replace(": at least ", ": ").replace(": ", ": at least ")
    if is_total and gone.any(line => is_restart(line) == is_restarts) {
      expect found[i] == marked
    } else if is_total and doubts.any(line => is_restart(line) == is_restarts) {
      expect found[i] == marked or found[i] == expected[i]
    } else {
      expect found[i] == expected[i]
    }
  }
}
