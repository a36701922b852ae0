// Settles one day's release from what the reservoir can do and what the rules demand.
import ./number { Number }

// What a limit on the release comes from.
pub type Source =
  | zero        // Water can't be released backwards.
  | full        // What doesn't fit in the reservoir has to leave it.
  | empty       // There's no more water to release.
  | rule(Size)  // The rule at this position, counting from the highest priority.

pub data Limit { flow: Number, source: Source }

// The flows that are still permitted, including both ends.
pub data Range { low: Limit, high: Limit } where low.flow <= high.flow

pub table Side | words: Str {
  at_least     | "at least"
  at_most      | "at most"
}

// One end of the range that a rule permits.
pub data Demand { rule: Size, side: Side, flow: Number }

pub data Conflict { demand: Demand, blocked_by: Source }

// The gate is set in multiples of this flow.
pub type Step = Number where it > 0

pub data Decision {
  release: Number,
  unrounded: Number,    // The release before it was rounded to a step.
  decided_by: Source?,  // This is none if nothing stood in the way of the preferred flow.
  conflicts: List<Conflict>,
}

pub spec fn Range.permits(self, flow: Number) -> Bool { @low.flow <= flow <= @high.flow }

// How far a flow is from meeting a demand, in smallest units. It's 0 if the demand is met.
pub spec fn Demand.shortfall(self, flow: Number) -> Int {
  max(0, if @side == :at_least { @flow.units - flow.units } else { flow.units - @flow.units })
}

// Whether a limit is one that its source really set.
pub spec fn is_genuine(flow: Number, source: Source, possible: Range, demands: [Demand]) -> Bool {
  (flow == possible.low.flow and source == possible.low.source)
    or (flow == possible.high.flow and source == possible.high.source)
    or any demand in demands { demand.flow == flow and source == :rule(demand.rule) }
}

// Whether a demand on this side leaves no room past a flow: its limit is that flow, or is missed.
pub spec fn Demand.presses_on(self, flow: Number, side: Side) -> Bool {
  @side == side and if side == :at_least { @flow >= flow } else { @flow <= flow }
}

// Returns the highest-ranking limit on one side that leaves no room past a flow, if any does. The
// reservoir outranks every rule.
pub spec fn holder(side: Side, flow: Number, possible: Range, demands: [Demand]) -> Source? {
  end = if side == :at_least { possible.low } else { possible.high }
  if end.flow == flow { return end.source }

  first = try demands.find_where(demand => demand.presses_on(flow, side))
  :rule(demands[first].rule)
}

// Returns what keeps a flow from going any further toward a demand.
pub spec fn Demand.opponent(self, flow: Number, possible: Range, demands: [Demand]) -> Source? {
  holder(if @side == :at_least { :at_most } else { :at_least }, flow, possible, demands)
}

// Whether some demand is served worse by `other` than by `chosen`, and none above it is served
// better.
pub spec fn is_outranked(other: Number, chosen: Number, demands: [Demand]) -> Bool {
  any i in 0..demands.size {
    demands[i].shortfall(other) > demands[i].shortfall(chosen)
      and every j in 0..i { demands[j].shortfall(other) == demands[j].shortfall(chosen) }
  }
}

pub spec fn serves_alike(other: Number, chosen: Number, demands: [Demand]) -> Bool {
  every demand in demands { demand.shortfall(other) == demand.shortfall(chosen) }
}

// Whether a gate can be set to `setting`, and that's possible and serves each demand as `flow`
// does.
pub spec fn can_round_to(
  setting: Number,
  flow: Number,
  step: Step,
  possible: Range,
  demands: [Demand],
) -> Bool {
  setting.units.floor_mod(step.units) == 0
    and possible.permits(setting)
    and serves_alike(setting, flow, demands)
}

// Whether `chosen` is nearer to a flow than `other` is, or is as near and no lower.
pub spec fn rounds_better(chosen: Number, other: Number, flow: Number) -> Bool {
  gap = (chosen.units - flow.units).abs()
  other_gap = (other.units - flow.units).abs()
  gap < other_gap or (gap == other_gap and chosen >= other)
}

// Whether the release is the nearest setting that it can be rounded to, or wasn't moved if there's
// none.
pub spec fn Decision.is_on_nearest_step(
  self,
  step: Step,
  possible: Range,
  demands: [Demand],
) -> Bool {
  opaque

  is_rounded = can_round_to(@release, @unrounded, step, possible, demands)
  (is_rounded or @release == @unrounded) and every other: Number {
    if can_round_to(other, @unrounded, step, possible, demands) {
      is_rounded and rounds_better(@release, other, @unrounded)
    }
  }
}

// Whether rounding moved the release by less than a step, and not at all if there's no step or it
// was on one.
pub spec fn Decision.is_barely_moved(self, step: Step?) -> Bool {
  size = step else return @release == @unrounded
  (@release.units - @unrounded.units).abs() < size.units
    and if @unrounded.units.floor_mod(size.units) == 0 { @release == @unrounded }
}

// The ends of the range that some demands leave of the flows from 0 to `water`, in smallest units.
pub spec fn ends(water: Int, demands: [Demand]) -> (Int, Int) {
  claim if water >= 0 { 0 <= result.0 <= result.1 <= water }

  last = demands.last() else return (0, water)
  (low, high) = ends(water, demands[..demands.size - 1])
  nearest = min(max(last.flow.units, low), high)
  if last.side == :at_least { (nearest, high) } else { (low, nearest) }
}

// How much of the water some demands have settled on releasing, whatever comes below them.
pub spec fn settled(water: Int, demands: [Demand]) -> Int { ends(water, demands).0 }

// Cutting a range to the water that's left is the same as starting afresh with that water.
pub proof fn less_water_cuts_the_ends(water: Int, left: Int, demands: [Demand]) {
  require 0 <= left <= water
  claim ends(left, demands).0 == min(ends(water, demands).0, left)
  claim ends(left, demands).1 == min(ends(water, demands).1, left)

  if demands.size > 0 {
    less_water_cuts_the_ends(water, left, demands[..demands.size - 1])
  }
}

pub proof fn lower_demands_keep_what_is_settled(water: Int, demands: [Demand], count: Int) {
  require water >= 0, 0 <= count <= demands.size
  claim settled(water, demands[..count]) <= settled(water, demands)

  if count < demands.size {
    lower_demands_keep_what_is_settled(water, demands[..demands.size - 1], count)
  }
}

// Returns the end of the range that puts a demand out of reach, if one does.
pub fn Range.obstacle(self, demand: Demand) -> Limit? {
  match demand.side {
    :at_least => if demand.flow > @high.flow { @high } else { none }
    :at_most => if demand.flow < @low.flow { @low } else { none }
  }
}

// Returns the flows of this range that come nearest to meeting a demand. An end that doesn't move
// keeps its source, so a tie is credited to the higher rule.
pub fn Range.narrowed(self, demand: Demand) -> Range {
  // A demand can only narrow the range, and what it leaves is what serves it best.
  claim @low.flow <= result.low.flow and result.high.flow <= @high.flow
  claim every flow: Number {
    if @permits(flow) {
      demand.shortfall(flow) >= demand.shortfall(result.low.flow)
        and result.permits(flow) == (demand.shortfall(flow) == demand.shortfall(result.low.flow))
    }
  }

  // A rule is credited with an end just when it moved that end.
  claim result.low == @low
    or (result.low.flow != @low.flow and result.low.source == :rule(demand.rule))
  claim result.high == @high
    or (result.high.flow != @high.flow and result.high.source == :rule(demand.rule))

  if @low.flow == @high.flow { return self }

  source = Source.rule(demand.rule)
  match demand.side {
    :at_least if demand.flow > @low.flow => Range {
      low: Limit { flow: min(demand.flow, @high.flow), source },
      high: @high,
    }
    :at_most if demand.flow < @high.flow => Range {
      low: @low,
      high: Limit { flow: max(demand.flow, @low.flow), source },
    }
    :at_least | :at_most => self
  }
}

// Returns the end of the range that holds back or just meets a preferred flow, if one does.
fn Range.binding_end(self, preferred: Number) -> Limit? {
  if preferred >= @high.flow { @high } else if preferred <= @low.flow { @low } else { none }
}

// Returns the permitted multiple of the step that's nearest to a flow, and a tie goes up. The
// limits outrank the step, so if they permit no multiple, the flow stays as it is.
fn Range.rounded(self, flow: Number, step: Step) -> Number {
  proved require @permits(flow)
  claim @permits(result) and (result.units - flow.units).abs() < step.units
  claim if flow.units.floor_mod(step.units) == 0 { result == flow }
  claim result == flow or result.units.floor_mod(step.units) == 0
  claim every other: Number {
    if @permits(other) and other.units.floor_mod(step.units) == 0 {
      result.units.floor_mod(step.units) == 0 and rounds_better(result, other, flow)
    }
  }

  down = Number.units(flow.units.floor_mod(step.units))
  up = step - down
  can_fall = i128(flow.units) - down.units >= @low.flow.units
  can_rise = i128(flow.units) + up.units <= @high.flow.units
  if can_rise and (up <= down or not can_fall) { return flow + up }
  if can_fall { flow - down } else { flow }
}

// Applies the demands, highest priority first, picks the permitted flow that's nearest to the
// preferred one, and rounds that to any step.
pub fn decide(
  possible: Range,
  demands: [Demand],
  preferred: Number,
  step: Step? = none,
) -> Decision {
  claim possible.permits(result.release) and possible.permits(result.unrounded)
  claim if possible.low.flow >= 0 {
    min(result.release.units, result.unrounded.units) >= settled(possible.high.flow.units, demands)
  }

  // Rounding costs no demand anything.
  claim result.is_barely_moved(step) and serves_alike(result.release, result.unrounded, demands)
  claim if step is some(size) { result.is_on_nearest_step(size, possible, demands) }

  // No demand gives way to a lower one, or to the preference: any other possible flow is worse for
  // the highest demand that can tell them apart, or else is no nearer to the preferred flow than
  // the release was before rounding.
  claim every other: Number {
    if possible.permits(other) {
      is_outranked(other, result.release, demands)
        or (serves_alike(other, result.release, demands)
          and (other.units - preferred.units).abs()
            >= (result.unrounded.units - preferred.units).abs())
    }
  }

  // The conflicts are exactly the demands that the release doesn't meet.
  claim result.conflicts.map(conflict => conflict.demand)
    == demands.filter(demand => demand.shortfall(result.release) > 0)

  // Whatever is said to decide the release has just that flow, before rounding, as its own limit.
  claim match result.decided_by {
    some(source) => is_genuine(result.unrounded, source, possible, demands)
    none => result.unrounded == preferred
  }

  // A conflict's cause is the highest limit that stands in its way, which comes before it.
  claim every conflict in result.conflicts {
    conflict.blocked_by == conflict.demand.opponent(result.release, possible, demands)
  }

  claim every i, demand in demands {
    if demand.shortfall(result.release) > 0 {
      demand.opponent(result.release, possible, demands[..i]) is not none
    }
  }

  // The first conflict's cause decides the day. Without one, it's the highest limit that keeps the
  // release from the preferred flow, or that the preferred flow just meets.
  spec ceiling = holder(:at_most, result.unrounded, possible, demands)
  spec floor = holder(:at_least, result.unrounded, possible, demands)
  claim result.decided_by
    == if result.conflicts.first() is some(first) {
      some(first.blocked_by)
    } else if preferred > result.unrounded {
      ceiling
    } else if preferred < result.unrounded {
      floor
    } else {
      ceiling else floor
    }

  // The preference gets the credit just when every limit has room to spare.
  claim (result.decided_by is none)
    == (possible.low.flow < preferred < possible.high.flow
      and every demand in demands { not demand.presses_on(preferred, demand.side) })

  var range = possible, conflicts = List<Conflict>()

  // The first conflict leaves just one flow, so the limit that it ran into decides the day.
  var first_obstacle: Limit? = none
  for at, demand in demands {
    invariant possible.permits(range.low.flow) and possible.permits(range.high.flow)
    invariant if first_obstacle is some(limit) {
      range.low.flow == limit.flow == range.high.flow
        and is_genuine(limit.flow, limit.source, possible, demands)
    } else {
      is_genuine(range.low.flow, range.low.source, possible, demands)
        and is_genuine(range.high.flow, range.high.source, possible, demands)
    }

    invariant if possible.low.flow >= 0 {
      (low, high) = ends(possible.high.flow.units, demands[..at])
      low <= range.low.flow.units and high <= range.high.flow.units
    }

    invariant serves_alike(range.high.flow, range.low.flow, demands[..at])
    invariant every other: Number, chosen: Number {
      if possible.permits(other) and not range.permits(other) and range.permits(chosen) {
        is_outranked(other, chosen, demands[..at])
      }
    }

    invariant every chosen: Number {
      if range.permits(chosen) {
        conflicts.map(conflict => conflict.demand)
          == demands[..at].filter(done => done.shortfall(chosen) > 0)
      }
    }

    // Each end is credited to the first limit that reached it.
    invariant holder(:at_least, range.low.flow, possible, demands[..at]) == range.low.source
    invariant holder(:at_most, range.high.flow, possible, demands[..at]) == range.high.source
    invariant first_obstacle?.source == conflicts.first()?.blocked_by

    invariant every i in 0..at {
      if demands[i].shortfall(range.low.flow) > 0 {
        range.low.flow == range.high.flow
          and demands[i].opponent(range.low.flow, possible, demands[..i]) is not none
      }
    }

    if range.obstacle(demand) is some(obstacle) {
      conflicts.push(Conflict { demand, blocked_by: obstacle.source })
      if first_obstacle is none { first_obstacle = obstacle }
    }

    range = range.narrowed(demand)
  }

  deciding = first_obstacle else range.binding_end(preferred)
  unrounded = deciding?.flow else preferred
  release = if step is some(size) { range.rounded(unrounded, size) } else { unrounded }
  Decision { release, unrounded, decided_by: deciding?.source, conflicts }
}

// What's rounded is the release that there would be with no step, and the same demands are unmet.
pub proof fn a_step_only_rounds(possible: Range, demands: [Demand], preferred: Number, step: Step) {
  spec stepped = decide(possible, demands, preferred, step)
  spec plain = decide(possible, demands, preferred)
  claim stepped.unrounded == plain.release
  claim stepped.conflicts.map(conflict => conflict.demand)
    == plain.conflicts.map(conflict => conflict.demand)
}

// Whether a range begins at 0, or else at what wouldn't fit.
pub spec fn Range.begins_at_zero_or_full(self) -> Bool {
  @low.flow == 0 or (@low.flow > 0 and @low.source == :full)
}

// Whether a spill is all that a release has over the one from a range that began at 0.
pub spec fn is_spill_of(
  spill: Number,
  release: Number,
  possible: Range,
  demands: [Demand],
  preferred: Number,
) -> Bool {
  possible.high.flow >= 0
    and decide(
      Range { low: Limit { flow: 0, source: :zero }, high: possible.high },
      demands,
      preferred,
    ).release.units == release.units - spill.units
}

// Returns what would be possible if all of the water fitted.
pub fn Range.from_zero(self) -> Range {
  Range { low: Limit { flow: 0, source: :zero }, high: @high }
}
