import server/scenarios { run_command, write_file }
import ./helpers { answer, refusal, site }
import ./main { refused, with_tool }

test "wrong names and types are refused, even where they'd never be reached" {
  expect answer("if wet then 1 else y") == "19: 'y' isn't defined"
  expect answer("x(1)") == "0: 'x' isn't a table or a function"
  expect answer("abs(1, 2)") == "0: 'abs' takes one number"
  expect answer("1 + wet") == "4: expected a number, but this is a condition"
  expect answer("1 < x < 5") == "0: expected a number, but this is a condition"
  expect answer("if x then 1 else 2") == "3: expected a condition, but this is a number"
  expect answer("if wet then 1 else wet") == "19: expected a number, but this is a condition"
}

test "a name is defined once, and has one type" {
  expect refusal("let a = 1 let a = 2") == "a: 'a' is already defined"
  expect refusal("let release = 1") == "release: 'release' is already defined"
  expect refusal(
    each("let spill = 1", "input spill", `table spill { 0: 1 }`, `curve spill { jan 1: 1 }`)
  ) == "spill: 'spill' is already defined"
  expect refusal("let a = b") == "b: 'b' isn't defined"
  expect refusal("prefer a let a = b let b = inflow > 1")
    == "a: expected a number, but this is a condition"
}

test "a loss is a number with a name of its own, though a rule may share it" {
  expect refusal("loss a = true") == "true: expected a number, but this is a condition"
  expect refusal("loss a = 1  before a = true")
    == "a: 'a' is a number, but its 'before' is a condition"
  expect refusal("{each("let", "loss")} a = 1  loss a = 2") == "a: 'a' is already defined"
  expect refusal("loss inflow = 1") == "inflow: 'inflow' is already defined"
  expect refusal(`loss loss = 1  rule loss priority 1 { at most loss }`) == "accepted"
}

test "a table has a name of its own, and is given one key" {
  expect refusal(`table t { 0: 1 } let t = 1`) == "t: 't' is already defined"
  expect refusal(`table max { 0: 1 }`) == "max: 'max' is a built-in function"
  expect refusal(`table t { 0: 1 } prefer t`) == "t: 't' is a table, so write t(key)"
  expect refusal(`table t { 0: 1 } prefer t(1, 2)`) == "t(1,: 't' takes one number"
}

test "a rule's condition has to be a condition, and a flow has to be a number" {
  expect refusal(`rule a priority 1 { when 7 at most 1 }`)
    == "7: expected a condition, but this is a number"
  expect refusal(each(`rule a priority 1 { at most true }`, "prefer true"))
    == "true: expected a number, but this is a condition"
}

test "a withdrawal's 'when' is a condition, and its 'take' is a number" {
  expect refusal(`withdrawal w priority 1 { when 7 take 1 }`)
    == "7: expected a condition, but this is a number"
  expect refusal(`withdrawal w priority 1 { take true }`)
    == "true: expected a number, but this is a condition"
}

test "a function of several numbers isn't given just one, wherever it's written" {
  function = each("min", "max", "sum", "mean")
  call = "{function}( {each("inflow[-7]", "inflow", "3", "(1 + 2)", "max(inflow[-7..-1])")})"
  statement = each(
    "prefer {call}",
    "let unused = if true then 1 else {call}",
    "rule r priority 1 \{ when {call} > 1  at most 1 }",
    "rule r priority 1 \{ at most max(1, {call}) }",
  )
  expect refusal("before inflow = 1  {statement}")
    == "{function}(: '{function}' needs a span, such as inflow[-7..-1], or two or more numbers"
}

test "a span of one day is enough for a function, and so are two numbers" {
  arguments = each("inflow[-1..-1]", "(inflow[-7..-7])", "inflow[-7], 1")
  expect refusal("before inflow = 1  prefer {each("min", "max", "sum", "mean")}({arguments})")
    == "accepted"
}

test "a span is of numbers, and goes by itself inside a function" {
  expect refusal(
    "before day = 0 prefer {each("day[-2..0]", "abs( day[-2..0])", "max(1, day[-2..0])")}"
  ).ends_with("a span of days goes by itself inside min(), max(), sum() or mean()")
  expect refusal("let a = true before a = true prefer sum(a[-2..0])")
    == "a[-2..0]): expected a number, but this is a condition"
}

test "a mean of one day's value is refused" with scenarios {
  message = """
    rules:3:8: 'mean' needs a span, such as inflow[-7..-1], or two or more numbers
      prefer mean(inflow[-7])
             ^
    """
  with_tool(() => {
    write_file("rules", site + "before inflow = 10\nprefer mean(inflow[-7])\n")
    expect run_command(each("check rules", "run rules flows", "explain rules flows 2027-01-01"))
      == refused(message)
  })
}
