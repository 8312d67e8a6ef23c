// Decides what to log about a ring. Trouble is logged when it begins or ends, and not at each pass.

// A step is timed in ticks, so that pausing the watcher doesn't get a ring blamed.
pub const tick_interval = 100ms
const silent_ticks = 10

// A ring that was silent has to be much quicker than that for a whole pass, or a slow one would be
// logged over and over.
const slow_ticks = 2

pub type Health {
  trouble: Text? = none,
  is_silent: Bool = false,
  step_ticks: Int = 0,
  is_pass_slow: Bool = false,
}

pub fn Health.new() -> Health { Health {} }

// Notes that a step is still under way, and returns any news.
pub fn Health.tick(edit self) -> Text? {
  @step_ticks += 1
  if @step_ticks > slow_ticks { @is_pass_slow = true }
  if @is_silent or @step_ticks <= silent_ticks { return none }

  @is_silent = true
  "it hasn't answered for a second"
}

pub fn Health.end_step(edit self) { @step_ticks = 0 }

// Takes what was wrong with the ring in a pass, and returns any news.
pub fn Health.end_pass(edit self, trouble: Text?, is_last: Bool) -> Text? {
  (was_well, is_changed) = (@is_well(), trouble != @trouble)
  if is_last or not @is_pass_slow { @is_silent = false }
  (@trouble, @is_pass_slow) = (trouble, false)
  if @is_well() and not was_well { return "it's being followed again" }
  if is_changed { trouble } else { none }
}

pub fn Health.is_well(self) -> Bool { @trouble is none and not @is_silent }
