// Shares a day's water among the withdrawals, going down the priorities along with the rules.
import ./number { Number }
import ./priority { Demand, Limit, Range, Source, ends, settled }

// What a withdrawal asks for on one day.
pub data Request {
  flow: Number,
  below_intake: Number,  // Its `above`, as a flow.
  higher_rules: Size,    // How many of the rules outrank it.
} where flow >= 0 and below_intake >= 0

pub type Shortage =
  | release(Source)  // Water that it could have reached is kept for the release.
  | too_low
  | empty

pub data Supply { asked: Number, got: Number, shortage: Shortage? }

// The demands that come before a request.
pub spec fn Request.higher(self, demands: [Demand]) -> [Demand] {
  demands[..demands.find_where(demand => demand.rule >= @higher_rules) else demands.size]
}

// The most that a request can have of some water while `kept` is left, in smallest units.
pub spec fn Request.most(self, water: Int, kept: Int) -> Int {
  max(0, min(@flow.units, water - kept - @below_intake.units))
}

// Whether a supply is the most that its request could have, with the first reason that fits.
pub spec fn Supply.answers(self, request: Request, water: Int, kept: Int) -> Bool {
  is_held_back = request.most(water, 0) > @got.units
  @asked == request.flow and @got.units == request.most(water, kept) and match @shortage {
    none => @got == @asked
    some(:release(_)) => is_held_back
    some(:too_low) => @got < @asked and not is_held_back and request.below_intake != 0
    some(:empty) => @got < @asked and not is_held_back and request.below_intake == 0
  }
}

// Returns the highest rule that asks for a release of at least this many smallest units.
pub spec fn first_to_ask_for(flow: Int, demands: [Demand]) -> Source? {
  first = try demands.find_where(demand => demand.side == :at_least and demand.flow.units >= flow)
  :rule(demands[first].rule)
}

// Whether a range is what some demands leave of the water, and credits the right one with its lower
// end.
spec fn is_left_by(range: Range, water: Int, demands: [Demand]) -> Bool {
  ends(water, demands) == (range.low.flow.units, range.high.flow.units)
    and (range.low.flow == 0 or first_to_ask_for(range.low.flow.units, demands) == range.low.source)
    and (range.low.flow == range.high.flow
      or every demand in demands { demand.side == :at_most or demand.flow <= range.low.flow })
}

pub spec fn water_after_supplies(water: Int, supplies: [Supply]) -> Int {
  water - supplies.sum(supply => supply.got.units)
}

// Whether each request was answered from what the higher ones left, less what the higher rules had
// settled on releasing from that.
pub spec fn are_shared(
  supplies: [Supply],
  water: Int,
  demands: [Demand],
  requests: [Request],
) -> Bool {
  supplies.size == requests.size and every i, request in requests {
    left = water_after_supplies(water, supplies[..i])
    kept = settled(left, request.higher(demands))
    supplies[i].answers(request, left, kept)
      and if supplies[i].shortage is some(:release(source)) {
        first_to_ask_for(kept, request.higher(demands)) == source
      }
  }
}

// Whether a release has all that the rules above each withdrawal had settled on before its turn,
// and whether each one that's short left nothing above its intake but that, then or at the end.
pub spec fn are_harmless(
  supplies: [Supply],
  water: Int,
  demands: [Demand],
  requests: [Request],
  release: Int,
) -> Bool {
  supplies.size == requests.size and every i, request in requests {
    before = water_after_supplies(water, supplies[..i])
    kept = settled(before, request.higher(demands))
    kept <= release
      and if supplies[i].got < supplies[i].asked {
        water_after_supplies(water, supplies)
          <= before - supplies[i].got.units
          <= kept + request.below_intake.units
      }
  }
}

// Gives a request all that it can have of the water, while leaving the least permitted release.
fn Request.supply(self, water: Number, least_release: Limit) -> Supply {
  require 0 <= least_release.flow <= water
  claim result.answers(self, water.units, least_release.flow.units)

  got = (water - least_release.flow - @below_intake).clamp(0, @flow)
  shortage: Shortage? = if got == @flow {
    none
  } else if water - @below_intake > got {
    :release(least_release.source)
  } else if @below_intake != 0 {
    :too_low
  } else {
    :empty
  }

  Supply { asked: @flow, got, shortage }
}

// Takes each withdrawal from the water. Both lists have the highest priority first.
pub fn take_from(edit water: Number, demands: [Demand], requests: [Request]) -> List<Supply> {
  require water >= 0
  require every i in 1..requests.size { requests[i - 1].higher_rules <= requests[i].higher_rules }
  spec start = (old water).units
  claim water >= 0 and water.units == water_after_supplies(start, result)
  claim are_shared(result, start, demands, requests)
  claim are_harmless(result, start, demands, requests, settled(water.units, demands))

  var range = Range {
    low: Limit { flow: 0, source: :zero },
    high: Limit { flow: water, source: :empty },
  }

  var supplies = List<Supply>(), applied = 0
  for at, request in requests {
    invariant water >= 0 and water.units == water_after_supplies(start, supplies)
    invariant are_shared(supplies, start, demands, requests[..at])
    invariant are_harmless(supplies, start, demands, requests[..at], range.low.flow.units)
    invariant is_left_by(range, water.units, demands[..applied])

    spec kept_so_far = range.low.flow
    while applied < demands.size and demands[applied].rule < request.higher_rules {
      invariant 0 <= applied <= demands.size and range.low.flow >= kept_so_far
      invariant is_left_by(range, water.units, demands[..applied])
      invariant every i in 0..applied { demands[i].rule < request.higher_rules }

      range = range.narrowed(demands[applied])
      applied += 1
    }

    supply = request.supply(water, range.low)
    proof priority.less_water_cuts_the_ends(
      water.units,
      water.units - supply.got.units,
      demands[..applied],
    )
    supplies.push(supply)
    water -= supply.got
    if water < range.high.flow {
      range = Range { low: range.low, high: Limit { flow: water, source: :empty } }
    }
  }

  proof priority.lower_demands_keep_what_is_settled(water.units, demands, applied)
  supplies
}
