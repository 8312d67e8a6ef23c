// Reports a ring's losses and restarts from its history, and its margin from the ring as it is now.
// It only reads, so it can run beside a watcher.
import ./entries { Skimmed }
import ./history { Place }
import ./pace { Rate }
import ./parts
import ./pass { Search }
import ./ring_file { RingFile, Unreadable }
import ./sequence { Gap, Label }
import ./since { Missing, Recent, Since }
import ./totals { Totals }

pub data Report { text: Text, is_all_well: Bool }

pub fn of_ring(path: Path, place: Place, start: Since? = none) -> Report {
  claim never uses files except [files.read]

  snapshot = place.snapshot()

  // This comes first, since a running watcher moves on while we read the history.
  var is_ring_well = true
  margin = margin_now(path, snapshot.state) catch Unreadable(e) {
    is_ring_well = false
    "unknown: {e.reason}"
  }

  closed = snapshot.state.closed
  var tally = Tally { totals: closed.totals, recent: start.map(time => Recent.new(time)) }
  still_here = parts.each_up_to(place, closed.parts, file => history.each_line(file, 0, line => {
    tally.add_closed(line)
    true
  }))

  snapshot.each_line(line => tally.add(line))
  var text = "{place.name}\n{tally.describe()}"
  if closed.parts > 0 {
    text.add(
      "  closed parts: {closed.parts.with_commas()} ({still_here.with_commas()} still here)\n"
    )
  }

  reading = snapshot.state.reading
  if reading.spare_slots is some(slots) {
    text.add("  margin when last read: {describe_margin(slots, reading.rate)}\n")
  }

  text.add("  margin now: {margin}\n")
  Report { text, is_all_well: is_ring_well and tally.damaged_lines == 0 }
}

// This is what would be left if the watcher were killed. A running one may have read a little
// further than its history shows, so we can't say that the rest is lost.
fn margin_now(path: Path, state: history.State) -> Text {
  file = RingFile.open(path)
  var search = Search.new(file.header, state.progress.last_in(file.header.id), :full)
  while search.next_span() is some(span) { search.accept(file.read(span)) }
  if search.has_gone_backward() { fail Unreadable { reason: pass.backward_message } }

  margin = describe_margin(search.spare_slots(), state.reading.rate)
  "{margin}; the history is {records(search.backlog())} behind"
}

fn describe_margin(spare_slots: Int, rate: Rate) -> Text {
  if spare_slots == 0 { return "none" }
  slots = counted(spare_slots, "slot")
  if rate == 0.0 { return slots }

  seconds = F64(spare_slots) / rate
  "{slots}, or {seconds.to_fixed(2)} s at {rate.to_fixed(if rate < 10.0 { 2 } else { 0 })} records/s"
}

type Tally {
  totals: Totals = Totals {},
  // With --since, these are the losses and restarts that are reported.
  recent: Recent? = none,
  losses: List<Text> = [],
  restarts: List<Text> = [],
  damaged_lines: Int = 0,
}

// Takes a line of NAME.jsonl.
fn Tally.add(edit self, bytes: [u8]) {
  line = entries.skim(bytes)
  @totals.add(line)
  if line is not :record { @add_other(line) }
}

// Takes a line of a closed part, which is in the whole history's totals already.
fn Tally.add_closed(edit self, bytes: [u8]) {
  line = entries.skim(bytes)
  if line is not :record {
    @add_other(line)
  } else if edit @recent is some(recent) {
    recent.add_record(bytes)
  }
}

// Takes a line that isn't a record, from either.
fn Tally.add_other(edit self, line: Skimmed) {
  if edit @recent is some(recent) { recent.add(line) }
  @list(line)
}

fn Tally.list(edit self, line: Skimmed) {
  // A line is listed just if it wasn't noticed before the time, and after those already listed.
  claim is_extended(old @losses, @losses, match line {
    :other(:gap(entry)) => (old self).covers(entry.noticed)
    :other(:replacement(entry)) => (old self).covers(entry.noticed)
    else => false
  })

  claim is_extended(
    old @restarts,
    @restarts,
    line is :other(:restart(entry)) and (old self).covers(entry.noticed),
  )

  if @recent is some(recent) and recent.leaves_out(line) { return }

  match line {
    :record | :other(:record(_) | :carried(_)) => {}
    :other(:gap(entry)) => @losses.push("{entry.noticed}  {describe_gap(entry.event.value)}")
    :other(:replacement(entry)) => {
      after = name_of(entry.event.value.after)
      @losses.push("{entry.noticed}  any after {after}, when the file was replaced")
    }
    :other(:restart(entry)) => {
      restart = entry.event.value
      @restarts.push("{entry.noticed}  from run {restart.from_run} to run {restart.to_run}")
    }
    :damaged => @damaged_lines += 1
  }
}

spec fn Tally.covers(self, noticed: Moment) -> Bool {
  if @recent is some(recent) { noticed >= recent.since.moment } else { true }
}

spec fn is_extended(before: [Text], after: [Text], by_one: Bool) -> Bool {
  after.size == before.size + (if by_one { 1 } else { 0 }) and after[..before.size] == before
}

// The totals whose losses and restarts are reported.
fn Tally.reported(self) -> Totals { @recent?.totals else @totals }

// Each total that isn't exact says "at least".
data Exactness { copied: Bool, lost: Bool, restarts: Bool }

fn Tally.exactness(self) -> Exactness {
  (sums, missing) = (@reported(), @recent?.missing else Missing {})

  // A damaged line may have added to any total, at any time.
  is_intact = not @totals.has_damage and not sums.has_damage
  Exactness {
    copied: not @totals.has_damage,
    lost: is_intact and sums.is_loss_exact and not missing.losses,
    restarts: is_intact and not missing.restarts,
  }
}

fn Tally.describe(self) -> Text {
  (sums, is_exact) = (@reported(), @exactness())
  period = if @recent is some(recent) { " since {recent.since}" } else { "" }
  var text = "  copied: {qualifier(is_exact.copied)}{records(@totals.copied)}\n"
  text.add("  lost{period}: {qualifier(is_exact.lost)}{records(sums.lost)}\n")
  for loss in @losses { text.add("    {loss}\n") }
  text.add("  restarts{period}: {qualifier(is_exact.restarts)}{describe_restarts(sums)}\n")
  for restart in @restarts { text.add("    {restart}\n") }
  if @damaged_lines > 0 {
    text.add("  damaged lines in the history: {@damaged_lines}\n")
  }

  text
}

// A run number only has to rise, so a jump in it may be fewer restarts than it seems.
fn describe_restarts(sums: Totals) -> Text {
  count = sums.restarts.with_commas()
  if sums.restarts == sums.restart_lines { return count }
  "{count}, or as few as {sums.restart_lines.with_commas()} if the controller skips run numbers"
}

fn describe_gap(gap: Gap) -> Text {
  range = match gap.after {
    none => "before {name_of(gap.before)}"
    // Within a run, a gap that isn't exact is across a reused number or another file's records.
    some(after) if after.run != gap.before.run or not gap.is_exact => {
      "between {name_of(after)} and {name_of(gap.before)}"
    }
    some(after) if gap.count == 1 => "run {after.run} #{after.sequence +% 1}"
    some(after) => "run {after.run} #{after.sequence +% 1} to #{gap.before.sequence -% 1}"
  }

  "{qualifier(gap.is_exact)}{records(gap.count)}: {range}"
}

fn name_of(label: Label) -> Text { "run {label.run} #{label.sequence}" }

fn qualifier(is_exact: Bool) -> Str {
  if is_exact { "" } else { "at least " }
}

fn records(count: Int) -> Text { counted(count, "record") }

fn counted(count: Int, noun: Str) -> Text {
  "{count.with_commas()} {noun}{if count == 1 { "" } else { "s" }}"
}
