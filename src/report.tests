test "a total that doesn't fit is a lower bound" {
  gap = Gap { after: none, before: Label { run: 1, sequence: 0 }, count: 1 << 62, is_exact: true }
  var tally = Tally {}
  for _ in 0..2 { tally.add_loss(gap) }
  expect tally.describe().contains("lost: at least 4,611,686,018,427,387,904 records")
}
