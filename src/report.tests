import ./ring { Record, Stamp }

test "a total that doesn't fit is a lower bound" {
  gap = Gap { after: none, before: Label { run: 1, sequence: 0 }, count: 1 << 62, is_exact: true }
  var tally = Tally {}
  for _ in 0..2 { tally.totals.add_loss(gap) }
  expect tally.describe().contains("lost: at least 4,611,686,018,427,387,904 records")
}

fn totals_of(lines: [u8]) -> List<Text> {
  var tally = Tally {}
  for line in lines[..lines.size - 1].split('\n') { tally.add(concat([line, "\n"])) }
  tally.describe()
    .lines()
    .filter(line => not line.starts_with("    "))
    .map(line => copy line.trim())
}

test "wherever a history is damaged, each total is right or says that it's a lower bound" {
  var progress = sequence.Progress.new(), text = ""
  for stamp in [
    Stamp { run: 1, sequence: 2, position: 3 },
    Stamp { run: 2, sequence: 0, position: 4 },
  ] {
    record = Record { stamp, payload: [] }
    events = progress.admit(7, record) else panic("the record isn't new")
    entries.add_record(edit text, 7, record, events, Moment.epoch())
  }

  var lines = text.into_bytes()
  truth = totals_of(lines)
  expect truth == ["copied: 2 records", "lost: 2 records", "restarts: 1"]
  at = each(0..lines.size - 1)
  lines[at] ^= 1
  totals = totals_of(lines)
  for i, total in truth {
    expect totals[i] == total or totals[i].contains(": at least ")
  }
}
