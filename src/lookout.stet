// Tells whether a ring is being written while a long pass goes on. It finds the newest record by
// bisection, a slot at each step, and then watches the slot after that.
import ./ring { Header, Stamp }
import ./sequence { is_after }

// Most passes are over by then, and needn't pay for this.
const short_pass_steps = 16

const steps_per_idle_look = 8

pub type Lookout {
  header: Header,
  steps: Int = 0,
  newest: Stamp? = none,
  found_at: MonotonicTime,
  // How far past the newest record to look next.
  stride: Int,
  // A ring is expected to stay idle for as long again as it has been, so one that's only between
  // two bursts isn't put off for long.
  pub readonly idle_until: MonotonicTime = MonotonicTime.distant_past(),
}

pub fn Lookout.new(header: Header, now: MonotonicTime) -> Lookout {
  Lookout { header, found_at: now, stride: header.slot_count }
}

// Returns the slot to look at in this step, if any.
pub fn Lookout.next_slot(edit self, now: MonotonicTime) -> Int? {
  @steps += 1
  if @steps <= short_pass_steps { return none }
  if now < @idle_until and @steps % steps_per_idle_look != 0 { return none }
  ((@newest?.position else 0) + @stride - 1) % @header.slot_count
}

// Takes the stamp in that slot, or none if it has no whole record.
pub fn Lookout.accept(edit self, found: Stamp?, now: MonotonicTime) {
  if found is some(stamp) and is_after(stamp, @newest) {
    (@newest, @found_at, @idle_until) = (stamp, now, MonotonicTime.distant_past())
    if @stride == 1 { @stride = @header.slot_count }
  } else if @stride == 1 {
    @idle_until = now + (now - @found_at)
  }

  @stride = @stride.ceil_div(2)
}
