fn refusal(text: Str) -> Text {
  _ = parse(text) catch e { return "{e.at}: {e.message}" }
  "accepted"
}

test "a reservoir, a rule and a preference" {
  book = parse(`
    prefer inflow
    rule fish priority 2 { when month > 3  at least 5  at most 9  exactly 7 }
    reservoir { volume_per_flow = 2  capacity = 100  start_storage = 100 }
    `)
  expect book.site
    == Site { reservoir: Reservoir { capacity: 100, volume_per_flow: 2 }, start_storage: 100 }
  expect book.preferred is not none
  [rule] = book.rules else panic("there's one rule")
  expect rule.name.text == "fish" and rule.priority == 2 and rule.condition is not none
  expect rule.bounds.map(bound => bound.side) == [:at_least, :at_most, :at_least, :at_most]
}

test "a reservoir needs all of its numbers, and they have to make sense" {
  expect refusal(`reservoir { capacity = 1 }`) == "10: the reservoir's 'start_storage' is missing"
  expect refusal(`reservoir { capacity = 1 capacity = 1 }`) == "25: 'capacity' is already set"
  expect refusal(`reservoir { capacity = 0 start_storage = 0 volume_per_flow = 1 }`)
    == "23: the capacity must be above 0"
  expect refusal(`reservoir { volume_per_flow = 0 capacity = 1 start_storage = 0 }`)
    == "30: the volume_per_flow must be above 0"
  expect refusal("reservoir \{ start_storage = {each(-1, 6)} capacity = 5 volume_per_flow = 1 }")
    == "28: the start_storage must be from 0 to the capacity"
}

test "a release_step is one plain number above 0" {
  (step, expected) = each(
    ("0.000001", "accepted"),
    ("0", "27: the release_step must be above 0"),
    ("-5", "27: the release_step must be above 0"),
    ("5 release_step = 5", "29: 'release_step' is already set"),
    ("inflow", "27: expected a number, but found 'inflow'"),
  )
  others = "capacity = 1 start_storage = 0 volume_per_flow = 1"
  expect refusal("reservoir \{ release_step = {step} {others} }") == expected
}

test "a malformed rule is refused" {
  expect refusal(`rule a priority 1 { }`) == "5: rule 'a' sets no limit"
  expect refusal(`rule ramp priority 1`) == "5: 'ramp' is a keyword, so choose another name"
  expect refusal(`rule a { }`) == `7: expected 'priority', but found '{'`
  expect refusal(`rule a priority 0`) == "16: expected a whole number from 1 up, but found '0'"
  expect refusal(`rule a priority 1.5`) == "16: expected a whole number from 1 up, but found '1.5'"
  expect refusal(`rule a priority 1 { at 5 }`) == "23: expected 'least' or 'most', but found '5'"
  expect refusal(`rule a priority 1 { at least at most 5 }`)
    == "29: expected a value, but found 'at'"
  expect refusal(`rule a priority 1 { at least 5 when true }`)
    == "31: a rule has one 'when', before its limits"
}

test "a word that isn't understood is refused, and never skipped" {
  expect refusal("prefer 1 rules")
    == "9: expected 'reservoir', 'input', 'let', 'before', 'table', 'curve', 'loss', 'withdrawal', 'rule' or 'prefer', but found 'rules'"
  expect refusal(`reservoir { volume = 1 }`)
    == "12: expected 'capacity', 'start_storage', 'volume_per_flow', 'release_step' or '}', but found 'volume'"
  expect refusal(`rule a priority 1 { at most 5 never 3 }`)
    == "30: expected 'at least', 'at most', 'exactly', 'ramp' or '}', but found 'never'"
}

test "a second preference or reservoir is refused" {
  expect refusal("prefer 1 prefer 2") == "9: there's already a 'prefer'"
  expect refusal(`reservoir { capacity = 1 start_storage = 0 volume_per_flow = 1 } reservoir`)
    == "65: there's already a 'reservoir'"
}

test "a table needs points, in order" {
  expect refusal(`table t { }`) == "10: expected a number, but found '}'"
  expect refusal("table t \{ 2: 5, {each(1, 2)}: 6 }")
    == "16: this point has to come after the one before it"
}

test "a malformed withdrawal is refused" {
  expect refusal(`withdrawal a priority 1 { }`) == "26: expected 'take', but found '}'"
  expect refusal(`withdrawal a priority 1 { take 1 when true }`)
    == "33: expected '}', but found 'when'"
  expect refusal(`withdrawal a priority 1 { take 1 above low }`)
    == "39: expected a number, but found 'low'"
  expect refusal(`withdrawal a priority 1 { take 1 above 2 * 3 }`)
    == "41: expected '}', but found '*'"
}
