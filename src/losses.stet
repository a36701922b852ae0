// What evaporation, seepage and the like really take from a day's water.
import ./number { Number }
import ./reservoir { gains, total }

// What's left of some water, which includes the gains, after the other losses.
spec fn water_after_losses(water: Int, lost: [Number]) -> Int { water - gains(lost) - total(lost) }

// Whether each loss took what it wanted, or else all that the earlier ones left.
pub spec fn are_cut_in_order(lost: [Number], water: Int, wanted: [Number]) -> Bool {
  lost.size == wanted.size and every i, flow in lost {
    flow.units == min(wanted[i].units, water_after_losses(water, lost[..i]))
      and water_after_losses(water, lost[..i]) >= 0
  }
}

// Takes each loss in turn from the water, cut to what's left, and returns the flows really lost.
// A negative loss is a gain, which the water has to include already.
pub fn take_from(edit water: Number, wanted: [Number]) -> List<Number> {
  require water >= 0
  claim are_cut_in_order(result, (old water).units, wanted)
  claim gains(result) == gains(wanted)
  claim water >= 0 and water.units == water_after_losses((old water).units, result)

  var lost = List<Number>()
  for flow in wanted {
    invariant water >= 0 and water.units == water_after_losses((old water).units, lost)

    cut = min(flow, water)
    lost.push(cut)
    water -= max(cut, 0)
  }

  lost
}
