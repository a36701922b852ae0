// Shares a day's water among the withdrawals, going down the priorities along with the rules.
import ./number { Number }
import ./priority { Demand, Limit, Range, Source }

// What a withdrawal asks for on one day.
pub data Request {
  flow: Number,
  below_intake: Number,  // Its `above`, as a flow.
  higher_rules: Size,    // How many of the rules outrank it.
} where flow >= 0 and below_intake >= 0

pub type Shortage =
  | release(Source)  // Water that it could have reached is kept for the release.
  | too_low
  | empty

pub data Supply { asked: Number, got: Number, shortage: Shortage? }

// Gives a request all that it can have of the water, while leaving the least permitted release.
fn Request.supply(self, water: Number, least_release: Limit) -> Supply {
  require 0 <= least_release.flow <= water

  got = (water - least_release.flow - @below_intake).clamp(0, @flow)
  shortage: Shortage? = if got == @flow {
    none
  } else if water - @below_intake > got {
    :release(least_release.source)
  } else if @below_intake != 0 {
    :too_low
  } else {
    :empty
  }

  Supply { asked: @flow, got, shortage }
}

// Takes each withdrawal from the water. Both lists have the highest priority first.
pub fn take_from(edit water: Number, demands: [Demand], requests: [Request]) -> List<Supply> {
  require water >= 0

  var range = Range {
    low: Limit { flow: 0, source: :zero },
    high: Limit { flow: water, source: :empty },
  }

  var supplies = List<Supply>(), applied = 0
  for request in requests {
    while applied < demands.size and demands[applied].rule < request.higher_rules {
      range = range.narrowed(demands[applied])
      applied += 1
    }

    supply = request.supply(water, range.low)
    supplies.push(supply)
    water -= supply.got
    if water < range.high.flow {
      range = Range { low: range.low, high: Limit { flow: water, source: :empty } }
    }
  }

  supplies
}
