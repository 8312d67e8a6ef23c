// The losses and restarts that were noticed at a given time or later.
import time
import ./entries { Carried, Skimmed }
import ./totals { Totals }

// The report names the time just as it was typed.
pub data Since { typed: Text, moment: Moment }

pub Since is Shown {
  fn text(self) -> Text { @typed }
}

pub Since is FromText {
  misfit = "has to be a time in UTC, such as 2027-01-07T09:00:00Z or 2027-01-07T09:00:00.250001Z"

  fn read(text: Str) -> Since? {
    if not is_well_formed(text) { return none }
    Since { typed: text, moment: try time.parse(text) }
  }
}

// `time.parse` checks the rest, but would also take offsets, other separators, longer fractions,
// and leap seconds that never happened.
fn is_well_formed(text: Str) -> Bool {
  "2027-01-07T09:00:00Z".size <= text.size <= "2027-01-07T09:00:00.250001Z".size
    and text.has('T')
    and text.ends_with("Z")
    and not text.contains(":60")
}

// Whether parts that have gone may have had any losses, or any restarts, since the time.
pub data Missing { losses: Bool = false, restarts: Bool = false }

// What a history's lines add up to, leaving out those that were noticed before `since`.
// Parts may be missing from them, so each carried line is compared with the lines before it.
pub type Recent {
  pub readonly since: Since,
  pub readonly totals: Totals = Totals {},
  pub readonly missing: Missing = Missing {},
  // The last carried line's totals and all the lines after it, whatever their times.
  seen: Totals = Totals {},
  last_record: List<u8> = [],
}

pub fn Recent.new(take since: Since) -> Recent { Recent { since } }

// Takes the line of one of a closed part's records.
pub fn Recent.add_record(edit self, line: [u8]) {
  @seen.copied += 1
  @last_record.clear()
  @last_record.extend(line)
}

pub fn Recent.add(edit self, line: Skimmed) {
  // A line from before the time changes no total and no mark, and any other is added as usual.
  claim if time_of(line) is some(noticed) {
    @missing == old @missing
      and @totals
        == if noticed < @since.moment { old @totals } else { with_line(old @totals, line) }
  }

  // Nothing is counted that can't be dated, such as the totals of a part that has gone.
  claim if time_of(line) is none {
    @totals.lost == old @totals.lost
      and @totals.restarts == old @totals.restarts
      and @totals.restart_lines == old @totals.restart_lines
  }

  if line is :other(:carried(carried)) { @allow_for_missing(carried) }
  @seen.add(line)
  if not @leaves_out(line) { @totals.add(line) }
}

spec fn time_of(line: Skimmed) -> Moment? {
  match line {
    :other(:gap(gap)) => gap.noticed
    :other(:replacement(replacement)) => replacement.noticed
    :other(:restart(restart)) => restart.noticed
    else => none
  }
}

fn with_line(take sums: Totals, line: Skimmed) -> Totals {
  sums.add(line)
  sums
}

pub fn Recent.leaves_out(self, line: Skimmed) -> Bool {
  line is :other(entry) and @is_earlier(entry.noticed())
}

fn Recent.is_earlier(self, noticed: Moment?) -> Bool {
  noticed is some(moment) and moment < @since.moment
}

// What a carried line has beyond the lines that were seen was in parts that have gone. It can't be
// counted, since it may be from before the time.
fn Recent.allow_for_missing(edit self, carried: Carried) {
  all = carried.totals

  // A replacement, or a gap of at least 0, doesn't change a total that's already a lower bound.
  may_be_uncounted = not all.is_loss_exact and (@seen.is_loss_exact or not @runs_on_to(carried))
  if (all.lost != @seen.lost or may_be_uncounted) and not @is_earlier(all.latest_loss) {
    @missing.losses = true
  }

  if all.restart_lines != @seen.restart_lines and not @is_earlier(all.latest_restart) {
    @missing.restarts = true
  }

  // So the next carried line is only compared with what comes after this one.
  @seen = all
}

// Whether the records that weren't seen just carry on from the last one that was, in its file and
// its run, with no slot and no number skipped.
fn Recent.runs_on_to(self, carried: Carried) -> Bool {
  some(:record(last)) = entries.decode(@last_record) else return false
  end = carried.progress.last_in(last.file) else return false
  carried.totals.restart_lines == @seen.restart_lines
    and @seen.copied + end.position - last.position == carried.totals.copied
    and end.sequence -% last.sequence == u16.wrap(end.position - last.position)
}
