// All of a ramp's rules: where it starts, which amounts it may have, and the limit that it sets. It
// starts from yesterday's release without the part that nobody chose, so a flood that only spills
// doesn't move the gates.
import ./number { Number, show }
import ./priority { Side, Step }
import ./tokens { Mistake }

// A ramp, apart from its amount. `at` is where that's written in the rules file.
pub data Ramp { side: Side, first_start: Number, step: Step?, at: Size }

// Returns where the first day's ramps start. Unlike a look back, a ramp takes it that there was no
// spill before the run, unless it's told otherwise.
pub fn first_start(before_release: Number, before_spill: Number?) -> Number {
  before_release - (before_spill else 0)
}

// Returns where the next day's ramps start, after a day that spilled or didn't. `if_all_fitted` is
// what the gate would have been set to had there been room. That's just the release less the spill,
// unless a step has rounded them apart, and then the lower of the two counts.
pub fn start_after(release: Number, spill: Number, if_all_fitted: Number) -> Number {
  if spill == 0 { release } else { min(release - spill, if_all_fitted) }
}

// A negative amount would force the release to move, which is never what a limit means. One that
// can't reach the next step would hold the gate where it is, though it says to move.
pub fn Ramp.check_amount(self, amount: Number) {
  if amount < 0 {
    fail Mistake { at: @at, message: "a ramp can't be negative, but this is {show(amount)}" }
  }

  if @step is some(step) and 0 < amount < step {
    least = "the release_step, {show(step)}"
    message = "a ramp must be 0 or at least {least}, but this is {show(amount)}"
    fail Mistake { at: @at, message }
  }
}

// Returns the flow that the release is limited to, or none if that's too large. `start` is what
// yesterday handed on, which is none on the first day.
pub fn Ramp.limit(self, amount: Number, start: Number?) -> Number? {
  @check_amount(amount)

  from = start else @first_start
  if @side == :at_most { from.checked_add(amount) } else { from.checked_sub(amount) }
}
