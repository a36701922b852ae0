const up_to_1000 = Range {
  low: Limit { flow: 0, source: :zero },
  high: Limit { flow: 1000, source: :empty },
}

pub fn at_least(rule: Size, flow: Number) -> Demand { Demand { rule, side: :at_least, flow } }
pub fn at_most(rule: Size, flow: Number) -> Demand { Demand { rule, side: :at_most, flow } }

test "the release is the permitted flow that's nearest to the preferred one" {
  demands = [at_least(0, 100), at_most(1, 500), at_least(2, 200)]
  expect decide(up_to_1000, demands, 0)
    == Decision { release: 200, unrounded: 200, decided_by: :rule(2), conflicts: [] }
  expect decide(up_to_1000, demands, 300)
    == Decision { release: 300, unrounded: 300, decided_by: none, conflicts: [] }
  expect decide(up_to_1000, demands, 900)
    == Decision { release: 500, unrounded: 500, decided_by: :rule(1), conflicts: [] }
}

test "a lower rule that asks for too much gets the nearest flow, which rules below can't undo" {
  expect decide(up_to_1000, [at_most(0, 500), at_least(1, 800), at_most(2, 100)], 0) == Decision {
    release: 500,
    unrounded: 500,
    decided_by: :rule(0),
    conflicts: [
      Conflict { demand: at_least(1, 800), blocked_by: :rule(0) },
      Conflict { demand: at_most(2, 100), blocked_by: :rule(1) },
    ],
  }
}

test "the reservoir's own limits outrank every rule" {
  expect decide(up_to_1000, [at_least(0, 2000)], 0).decided_by == :empty
  expect decide(up_to_1000, [at_most(0, -5)], 70).release == 0
}

test "of two rules with the same limit, the higher one decides" {
  expect decide(up_to_1000, [at_least(0, 100), at_least(1, 100)], 0).decided_by == :rule(0)
}

test "a limit that the preferred flow just meets decides, and an upper one does before a lower" {
  expect decide(up_to_1000, [at_least(0, 100)], 100).decided_by == :rule(0)
  expect decide(up_to_1000, [at_most(0, 100)], 100).decided_by == :rule(0)
  expect decide(up_to_1000, [at_least(0, 100), at_most(1, 100)], 100).decided_by == :rule(1)
}

test "a rule with the same limit as the reservoir doesn't decide" {
  expect decide(up_to_1000, [at_least(0, 0)], 0).decided_by == :zero
  expect decide(up_to_1000, [at_most(0, 1000)], 2000).decided_by == :empty
}

test "a rule that leaves just one flow isn't in conflict" {
  expect decide(up_to_1000, [at_most(0, 500), at_least(1, 500)], 0)
    == Decision { release: 500, unrounded: 500, decided_by: :rule(1), conflicts: [] }
}

test "once one flow is left, a rule that's out of reach takes over neither end" {
  only_500 = up_to_1000.narrowed(at_most(0, 500)).narrowed(at_least(1, 500))
  expect only_500.narrowed(each(at_least(2, 800), at_most(2, 100))) == only_500
}

type Small = Int where -1 <= it <= 7

fn miss_by(side: Side, asked: Int, flow: Int) -> Int {
  max(0, if side == :at_least { asked - flow } else { flow - asked })
}

test "agrees with striking flows from a list" (asks: List<(Side, Small)>, preferred: Small) {
  var flows: List<Int> = [1, 2, 3, 4, 5, 6], demands = List<Demand>()
  for rule, (side, flow) in asks {
    demands.push(Demand { rule, side, flow: Number(flow) })
    least_miss = flows.map(f => miss_by(side, flow, f)).min()
    flows.retain(f => miss_by(side, flow, f) == least_miss)
  }

  possible = Range {
    low: Limit { flow: 1, source: :full },
    high: Limit { flow: 6, source: :empty },
  }

  nearest = flows.min_by(f => (f - preferred).abs()) else panic("one flow always remains")
  expect decide(possible, demands, Number(preferred)).release == Number(nearest)
}

test "a step rounds the release to its nearest multiple, and a tie goes up" {
  expect decide(up_to_1000, [], each(32.5, 35, 37.499999), step: 5).release == 35
  expect decide(up_to_1000, [], 37.5, step: 5)
    == Decision { release: 40, unrounded: 37.5, decided_by: none, conflicts: [] }
  expect decide(up_to_1000, [], each(0.000002, 0.000004), step: 0.000003).release == 0.000003
}

test "rounding goes the other way rather than past a limit, which still decides" {
  expect decide(up_to_1000, [at_least(0, 12)], 0, step: 5)
    == Decision { release: 15, unrounded: 12, decided_by: :rule(0), conflicts: [] }
  expect decide(up_to_1000, [at_most(0, 64)], each(63, 90), step: 5).release == 60
  expect decide(up_to_1000, [], 2000, step: 600).release == 600
}

test "a release isn't rounded if no multiple is permitted" {
  expect decide(up_to_1000, [at_least(0, 11), at_most(1, 14)], 12, step: 5).release == 12
  expect decide(up_to_1000, [at_most(0, 62), at_least(1, 80)], 0, step: 5).release == 62
}

test "a multiple that's too large to count isn't permitted" {
  vast = Range { ..up_to_1000, high: Limit { flow: 9_000_000_000_000, source: :empty } }
  expect decide(vast, [], vast.high.flow, step: 5_000_000_000_000).release == 5_000_000_000_000
}
