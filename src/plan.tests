import ./helpers { refusal }

test "a reservoir is required" {
  expect compile("prefer 1") fails Mistake { at: 0, message: "there's no 'reservoir' statement" }
}

test "a rule's condition has to be a condition, and a flow has to be a number" {
  expect refusal(`rule a priority 1 { when 7 at most 1 }`)
    == "7: expected a condition, but this is a number"
  expect refusal(each(`rule a priority 1 { at most true }`, "prefer true"))
    == "true: expected a number, but this is a condition"
}

test "a name is defined once, and has one type" {
  expect refusal("let a = 1 let a = 2") == "a: 'a' is already defined"
  expect refusal("let release = 1") == "release: 'release' is already defined"
  expect refusal(
    each("let spill = 1", "input spill", `table spill { 0: 1 }`, `curve spill { jan 1: 1 }`)
  ) == "spill: 'spill' is already defined"
  expect refusal("let a = b") == "b: 'b' isn't defined"
  expect refusal("prefer a let a = b let b = inflow > 1")
    == "a: expected a number, but this is a condition"
}

test "looking back needs one 'before', of the right type" {
  expect refusal("prefer inflow[-1]")
    == "inflow[-1]: say what 'inflow' was before the first day, with 'before inflow = ...'"
  expect refusal("prefer rain[-1]") == "rain[-1]: 'rain' isn't defined"
  expect refusal("before rain = 1") == "rain: 'rain' isn't defined"
  expect refusal("before inflow = 1 before inflow = 1") == "inflow: 'inflow' already has a 'before'"
  expect refusal("before inflow = true")
    == "inflow: 'inflow' is a number, but its 'before' is a condition"
  expect refusal("let dry = inflow < 1 before dry = 0")
    == "dry: 'dry' is a condition, but its 'before' is a number"
}

test "a ramp needs the release before the first day" {
  expect refusal(`rule r priority 1 { ramp up 5 }`)
    == "5: say what 'release' was before the first day, with 'before release = ...'"
}

test "a ramp doesn't need the spill before the first day, but a look back does" {
  ramp = `before release = 0  rule r priority 1 { ramp down 5 }`
  expect refusal(ramp) == "accepted"
  expect refusal("{ramp}  prefer {each("spill[-1]", "max(spill[-1..-1])")}")
    .ends_with("say what 'spill' was before the first day, with 'before spill = ...'")
}

test "the spill before the first day is from 0 to the release, if that's given" {
  expect refusal("before spill = -0.000001 {each("", "before release = 40")}")
    == "spill: 'before spill' can't be negative"
  expect refusal(
    each("before release = 40  before spill = 40.000001", "before spill = 41  before release = 40")
  ) == "spill: 'before spill' can't be above 'before release'"
  expect refusal("before spill = 0  before release = -1")
    == "release: 'before release' can't be negative"
  expect refusal("before spill = {each(0, 40)} {each("", "before release = 40")}") == "accepted"
  expect refusal("before spill = true")
    == "spill: 'spill' is a number, but its 'before' is a condition"
}

type Capacity = Number where 0 < it <= 9_000_000_000_000
type Writable = Number where it.units > Int.min_value()  // That one's digits are too large.

test "water before the first day is accepted just when a day could have had that much" (
  capacity: Capacity,
  drawn: Writable,
) {
  amount: Number = each(drawn, -0.000001, 0, capacity, capacity + 0.000001)
  (name, is_possible) = each(
    (each("storage", "end_storage"), 0 <= amount <= capacity),
    (each("release", "spill", "city"), amount >= 0),
    (each("inflow", "rain", "tributary", "change"), true),
  )
  text = """
    before {name} = {amount}
    withdrawal city priority 1 \{ take 1 }  loss rain = -1  input tributary  let change = 1
    reservoir \{ capacity = {capacity}  start_storage = 0  volume_per_flow = 1 }
    """
  _ = compile(text) catch e {
    expect not is_possible and e.at == "before ".size and e.message.contains(name)
    return
  }

  expect is_possible
}

test "a table has a name of its own, and is given one key" {
  expect refusal(`table t { 0: 1 } let t = 1`) == "t: 't' is already defined"
  expect refusal(`table max { 0: 1 }`) == "max: 'max' is a built-in function"
  expect refusal(`table t { 0: 1 } prefer t`) == "t: 't' is a table, so write t(key)"
  expect refusal(`table t { 0: 1 } prefer t(1, 2)`) == "t(1,: 't' takes one number"
}

test "a function of several numbers isn't given just one, wherever it's written" {
  function = each("min", "max", "sum", "mean")
  call = "{function}( {each("inflow[-7]", "inflow", "3", "(1 + 2)", "max(inflow[-7..-1])")})"
  statement = each(
    "prefer {call}",
    "let unused = if true then 1 else {call}",
    "rule r priority 1 \{ when {call} > 1  at most 1 }",
    "rule r priority 1 \{ at most max(1, {call}) }",
  )
  expect refusal("before inflow = 1  {statement}")
    == "{function}(: '{function}' needs a span, such as inflow[-7..-1], or two or more numbers"
}

test "a span of one day is enough for a function, and so are two numbers" {
  arguments = each("inflow[-1..-1]", "(inflow[-7..-7])", "inflow[-7], 1")
  expect refusal("before inflow = 1  prefer {each("min", "max", "sum", "mean")}({arguments})")
    == "accepted"
}

test "a span is of numbers, and goes by itself inside a function" {
  expect refusal(
    "before day = 0 prefer {each("day[-2..0]", "abs( day[-2..0])", "max(1, day[-2..0])")}"
  ).ends_with("a span of days goes by itself inside min(), max(), sum() or mean()")
  expect refusal("let a = true before a = true prefer sum(a[-2..0])")
    == "a[-2..0]): expected a number, but this is a condition"
}

test "a loss is a number with a name of its own, though a rule may share it" {
  expect refusal("loss a = true") == "true: expected a number, but this is a condition"
  expect refusal("loss a = 1  before a = true")
    == "a: 'a' is a number, but its 'before' is a condition"
  expect refusal("{each("let", "loss")} a = 1  loss a = 2") == "a: 'a' is already defined"
  expect refusal("loss inflow = 1") == "inflow: 'inflow' is already defined"
  expect refusal(`loss loss = 1  rule loss priority 1 { at most loss }`) == "accepted"
}

test "a withdrawal's 'when' is a condition, and its 'take' is a number" {
  expect refusal(`withdrawal w priority 1 { when 7 take 1 }`)
    == "7: expected a condition, but this is a number"
  expect refusal(`withdrawal w priority 1 { take true }`)
    == "true: expected a number, but this is a condition"
}
