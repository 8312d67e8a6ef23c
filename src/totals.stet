// What a history's lines add up to.
import json { Json }
import ./entries { Skimmed }
import ./sequence { Gap, Restart }

pub data Totals is Json {
  copied: Int = 0,
  lost: Int = 0,
  is_loss_exact: Bool = true,
  restarts: Int = 0,
  // One line can stand for several restarts.
  restart_lines: Int = 0,
  // A damaged line may have added to any of the totals.
  has_damage: Bool = false,
  // The latest times at which a loss and a restart were noticed. Each is none if there hasn't been
  // one, or if one was carried over before these were kept.
  latest_loss: Moment? = none,
  latest_restart: Moment? = none,
}

pub fn Totals.add(edit self, line: Skimmed) {
  match line {
    :record | :other(:record(_)) => @copied += 1
    :other(:gap(gap)) => {
      @latest_loss = latest(@latest_loss, gap.noticed, is_first: not @has_losses())
      @add_loss(gap.event.value)
    }
    :other(:replacement(replacement)) => {
      @latest_loss = latest(@latest_loss, replacement.noticed, is_first: not @has_losses())
      @is_loss_exact = false
    }
    :other(:restart(restart)) => {
      @latest_restart = latest(@latest_restart, restart.noticed, is_first: @restart_lines == 0)
      @add_restart(restart.event.value)
    }
    :other(:carried(_)) => {}
    :damaged => @has_damage = true
  }
}

fn Totals.has_losses(self) -> Bool { @lost != 0 or not @is_loss_exact }

// An unknown time stays unknown, since the clock may have been set back after it.
fn latest(so_far: Moment?, noticed: Moment, is_first: Bool) -> Moment? {
  // A time that's too early would hide what a missing part had.
  claim if result is some(moment) {
    moment >= noticed and if so_far is some(earlier) { moment >= earlier } else { is_first }
  }

  if so_far is none and is_first { noticed } else { max(try so_far, noticed) }
}

// A ring with absurd positions can give a total that doesn't fit. What fits is still a lower bound.
pub fn Totals.add_loss(edit self, gap: Gap) {
  // The total is only called exact if every gap is exact, and none has been left out.
  claim @is_loss_exact == (old @is_loss_exact and gap.is_exact and @lost == old @lost + gap.count)
  claim @lost
    == if Int.min_value() <= old @lost + gap.count <= Int.max_value() {
      old @lost + gap.count
    } else {
      old @lost
    }

  total = @lost.checked_add(gap.count)
  if total is none or not gap.is_exact { @is_loss_exact = false }
  if total is some(sum) { @lost = sum }
}

fn Totals.add_restart(edit self, restart: Restart) {
  // Each run after the old one began with a restart, whether or not any of its records was copied.
  // So did a run that used the old one's number again.
  claim @restarts
    == old @restarts
      + if restart.from_run == restart.to_run { 1 } else { restart.to_run - restart.from_run }
  claim @restart_lines == old @restart_lines + 1

  @restarts += max(restart.to_run - restart.from_run, 1)
  @restart_lines += 1
}
