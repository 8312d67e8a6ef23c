// The losses and restarts that were noticed at a given time or later.
import time
import ./entries { Entry }
import ./totals { Totals }

// The report names the time just as it was typed.
pub data Since { typed: Text, moment: Moment }

pub Since is Shown {
  fn text(self) -> Text { @typed }
}

pub Since is FromText {
  misfit = "has to be a time in UTC, such as 2027-01-07T09:00:00Z or 2027-01-07T09:00:00.250001Z"

  fn read(text: Str) -> Since? {
    if not is_well_formed(text) { return none }
    Since { typed: text, moment: try time.parse(text) }
  }
}

// `time.parse` checks the rest, but would also take offsets, other separators, longer fractions,
// and leap seconds that never happened.
fn is_well_formed(text: Str) -> Bool {
  "2027-01-07T09:00:00Z".size <= text.size <= "2027-01-07T09:00:00.250001Z".size
    and text.has('T')
    and text.ends_with("Z")
    and not text.contains(":60")
}

// What a history's lines add up to, leaving out those that were noticed before `since`.
pub type Recent { pub readonly since: Since, pub readonly totals: Totals = Totals {} }

pub fn Recent.new(take since: Since) -> Recent { Recent { since } }

// Returns false if the entry is left out. It's none for a damaged line.
pub fn Recent.add(edit self, entry: Entry?) -> Bool {
  if entry?.noticed() is some(noticed) and noticed < @since.moment { return false }
  @totals.add(entry)
  true
}
