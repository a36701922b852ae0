// What evaporation, seepage and the like really take from a day's water.
import ./number { Number }

// Takes each loss in turn from the water, cut to what's left, and returns the flows really lost.
// A negative loss is a gain, which the water has to include already.
pub fn take_from(edit water: Number, wanted: [Number]) -> List<Number> {
  require water >= 0

  var lost = List<Number>()
  for flow in wanted {
    cut = min(flow, water)
    lost.push(cut)
    water -= max(cut, 0)
  }

  lost
}
