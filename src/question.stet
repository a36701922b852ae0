// All that a day's release is decided from, and all that it comes to.
import ./number { Number }
import ./priority { Decision, Demand, Range, Step, decide }
import ./ramp

pub data Question { possible: Range, demands: List<Demand>, preferred: Number, step: Step? }

pub data Answer {
  decision: Decision,
  spill: Number,            // The part of the release that only left because it wouldn't fit.
  next_ramp_start: Number,  // Where tomorrow's ramps start.
}

pub fn Question.answer(self) -> Answer {
  proved require @possible.begins_at_zero_or_full()
  claim result.decision == decide(@possible, @demands, @preferred, @step)

  // The spill is what the release has over the one from a range that began at 0, with neither
  // rounded to a step.
  spec release = result.decision.release
  spec chosen = release.units - result.spill.units
  claim priority.is_spill_of(
    result.spill, result.decision.unrounded, @possible, @demands, @preferred,
  )
  claim 0 <= result.spill <= release and (result.spill == 0 or result.decision.decided_by == :full)
  claim chosen >= priority.settled(@possible.high.flow.units, @demands)

  // A ramp starts from none of the spill, and no higher than the gate would have been without it.
  claim 0 <= result.next_ramp_start.units <= chosen
  claim if result.spill == 0 {
    result.next_ramp_start == release
  } else {
    result.next_ramp_start <= decide(@possible.from_zero(), @demands, @preferred, @step).release
  }

  decision = decide(@possible, @demands, @preferred, @step)

  // Unless the reservoir was full, more room would change nothing, so there's no need to ask again.
  if decision.decided_by != :full {
    return Answer { spill: 0, next_ramp_start: decision.release, decision }
  }

  if_all_fitted = decide(@possible.from_zero(), @demands, @preferred, @step)
  spill = decision.unrounded - if_all_fitted.unrounded
  next_ramp_start = ramp.start_after(decision.release, spill, if_all_fitted.release)
  Answer { decision, spill, next_ramp_start }
}
