// Returns what's logged in a pass whose steps take this many ticks.
fn Health.pass(edit self, steps: [Int], trouble: Text? = none) -> List<Text> {
  var news = List<Text?>()
  for ticks in steps {
    for _ in 0..ticks { news.push(@tick()) }
    @end_step()
  }

  news.push(@end_pass(trouble, is_last: false))
  news.filter_map(each => each)
}

test "a ring that stays slow is logged once, until it has had a quick pass" {
  var health = Health.new()
  expect health.pass([9, 9, 9]).is_empty()
  expect health.pass([30, 30, 0]) == ["it hasn't answered for a second"]
  for ticks in [30, 5, 11] { expect health.pass([0, ticks, 0]).is_empty() }
  expect health.pass([0, 1, 1]) == ["it's being followed again"]
  expect health.pass([0]).is_empty()
}

test "a ring that's slow to fail has each logged once, and isn't said to be followed" {
  var health = Health.new()
  expect health.pass([30], "missing") == ["it hasn't answered for a second", "missing"]
  for ticks in [30, 0] { expect health.pass([ticks], "missing").is_empty() }
  expect health.pass([0]) == ["it's being followed again"]
}
