// Settles one day's release from what the reservoir can do and what the rules demand.
import ./number { Number }

// What a limit on the release comes from.
pub type Source =
  | zero        // Water can't be released backwards.
  | full        // What doesn't fit in the reservoir has to leave it.
  | empty       // There's no more water to release.
  | rule(Size)  // The rule at this position, counting from the highest priority.

pub data Limit { flow: Number, source: Source }

// The flows that are still permitted, including both ends.
pub data Range { low: Limit, high: Limit } where low.flow <= high.flow

pub table Side | words: Str {
  at_least     | "at least"
  at_most      | "at most"
}

// One end of the range that a rule permits.
pub data Demand { rule: Size, side: Side, flow: Number }

pub data Conflict { demand: Demand, blocked_by: Source }

pub data Decision {
  release: Number,
  decided_by: Source?,  // This is none if nothing stood in the way of the preferred flow.
  conflicts: List<Conflict>,
}

pub fn Demand.limit(self) -> Limit { Limit { flow: @flow, source: :rule(@rule) } }

// Returns the end of the range that puts a demand out of reach, if one does.
pub fn Range.obstacle(self, demand: Demand) -> Limit? {
  match demand.side {
    :at_least => if demand.flow > @high.flow { @high } else { none }
    :at_most => if demand.flow < @low.flow { @low } else { none }
  }
}

// Returns the flows of this range that come nearest to meeting a demand. An end that doesn't move
// keeps its source, so a tie is credited to the higher rule.
pub fn Range.narrowed(self, demand: Demand) -> Range {
  source = Source.rule(demand.rule)
  match demand.side {
    :at_least if demand.flow > @low.flow => Range {
      low: Limit { flow: min(demand.flow, @high.flow), source },
      high: @high,
    }
    :at_most if demand.flow < @high.flow => Range {
      low: @low,
      high: Limit { flow: max(demand.flow, @low.flow), source },
    }
    :at_least | :at_most => self
  }
}

// Returns the end of the range that holds back or just meets a preferred flow, if one does.
fn Range.binding_end(self, preferred: Number) -> Limit? {
  if preferred >= @high.flow { @high } else if preferred <= @low.flow { @low } else { none }
}

// Applies the demands, highest priority first, and picks the permitted flow that's nearest to the
// preferred one.
pub fn decide(possible: Range, demands: [Demand], preferred: Number) -> Decision {
  var range = possible, conflicts = List<Conflict>()

  // The first conflict leaves just one flow, so the limit that it ran into decides the day.
  var first_obstacle: Limit? = none
  for demand in demands {
    if range.obstacle(demand) is some(obstacle) {
      conflicts.push(Conflict { demand, blocked_by: obstacle.source })
      if first_obstacle is none { first_obstacle = obstacle }
    }

    range = range.narrowed(demand)
  }

  deciding = first_obstacle else range.binding_end(preferred)
  Decision { release: deciding?.flow else preferred, decided_by: deciding?.source, conflicts }
}
