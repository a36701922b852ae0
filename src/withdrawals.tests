import ./priority { at_least, at_most }

fn asking(flow: Number, above: Number = 0, higher_rules: Size = 0) -> Request {
  Request { flow, below_intake: above, higher_rules }
}

// Shares out a flow of 100.
fn shares(demands: [Demand], requests: [Request]) -> List<(Number, Shortage?)> {
  var water: Number = 100
  supplies = take_from(edit water, demands, requests)
  expect water + Number.units(supplies.sum(supply => supply.got.units)) == 100
  supplies.map(supply => (supply.got, supply.shortage))
}

test "the higher withdrawal is served first, and one that asks for nothing is never short" {
  expect shares([], [asking(70), asking(70), asking(1), asking(0)])
    == [(70, none), (30, :empty), (0, :empty), (0, none)]
}

test "a lower withdrawal can have the water below a higher one's intake" {
  expect shares([], [asking(70, above: 60), asking(50, above: 10), asking(1, above: 500)])
    == [(40, :too_low), (50, none), (0, :too_low)]
}

test "a withdrawal leaves water for the rules above it, and for no others" {
  (higher_rules, got, shortage): (Size, Number, Shortage?) =
    each((0, 90, none), (1, 80, :release(:rule(0))), (2, 50, :release(:rule(1))))
  expect shares([at_least(0, 20), at_least(1, 50)], [asking(90, higher_rules: higher_rules)])
    == [(got, shortage)]
}

test "a rule that's out of reach keeps only what it would be given" {
  expect shares([at_most(0, 15), at_least(1, 25)], [asking(90, higher_rules: 2)])
    == [(85, :release(:rule(1)))]
  expect shares([at_least(0, 50)], [asking(70), asking(5, higher_rules: 1)])
    == [(70, none), (0, :release(:rule(0)))]
}

test "a rule is blamed only if the withdrawal could have reached the water" {
  expect shares([at_least(0, 20)], [asking(5, above: 99.999999, higher_rules: 1)])
    == [(0, :release(:rule(0)))]
  expect shares([at_least(0, 20)], [asking(5, above: 100, higher_rules: 1)]) == [(0, :too_low)]
}
