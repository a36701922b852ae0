// Where a ramp starts. That's yesterday's release without the part that nobody chose, so a flood
// that only spills doesn't move the gates.
import ./number { Number }

// Returns where the first day's ramps start. Unlike a look back, a ramp takes it that there was no
// spill before the run, unless it's told otherwise.
pub fn first_start(before_release: Number, before_spill: Number?) -> Number {
  before_release - (before_spill else 0)
}

// Returns where the next day's ramps start, after a day that spilled or didn't. `if_all_fitted` is
// what the gate would have been set to had there been room. That's just the release less the spill,
// unless a step has rounded them apart, and then the lower of the two counts.
pub fn start_after(release: Number, spill: Number, if_all_fitted: Number) -> Number {
  if spill == 0 { release } else { min(release - spill, if_all_fitted) }
}
