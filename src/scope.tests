import ./history { History }
import ./number

// Works out an expression in which x is 10 and wet is true.
fn answer(text: Str) -> Text {
  var scope = Scope {}, history = History.new(2)
  scope.values["x"] = Value { slot: 0, type: :number }
  scope.values["wet"] = Value { slot: 1, type: :condition }
  history.record(0, 10)
  history.record(1, 1)
  {
    var input = tokens.split(text)
    typed = scope.compile(expression.parse(edit input))
    if typed.type == :condition {
      "{typed.formula.holds(history)}"
    } else {
      number.show(typed.formula.value(history))
    }
  } catch e {
    "{e.at}: {e.message}"
  }
}

test "arithmetic is exact, and rounds at the sixth place" {
  expect answer("0.1 + 0.2 == 0.3") == "true"
  expect answer("x - 4 - -1.5 * 2") == "9"
  expect answer("2 / 3") == "0.666667" and answer("2 / -3") == "-0.666667"
  expect answer("0.000001 * 0.5") == "0.000001"
  expect answer("mean(0.000001, 0)") == "0.000001" and answer("mean(-0.000001, 0)") == "-0.000001"
}

test "arithmetic is exact through brackets and minus signs" {
  expect answer(each("20 / 3 * 3", "(20 / 3) * 3", "-(-20 / 3) * 3", "20 / 3 + 40 / 3")) == "20"
  expect answer("1 / (1 / 3 - 0.333333)") == "3000000"
  expect answer("1 / (1 / 3 * 3 - 1)") == "2: division by zero"
}

test "it's rounded in a branch, an argument and each side of a comparison" {
  third = each("(if wet then 1 / 3 else 0)", "(if x < 0 then 0 else 1 / 3)", "abs(1 / 3)")
  expect answer("{third} * 3") == "0.999999" and answer("sum(1 / 3, 1 / 3, 1 / 3)") == "0.999999"
  expect answer("mean(1, 0, 0) * 3") == "0.999999"
  expect answer("1 / 3 == 0.333333 and 0.666667 == 2 / 3") == "true"
}

test "only the rounded result can be too large" {
  expect answer("9e12 + 9e12 - 9e12") == "9000000000000"
  expect answer("9e12 * 4 / 2 {each("", "> 0")}") == "9: the result is too large"

  largest = "9223372036854.775807"
  expect answer("{largest} + 0.000001 / 3") == largest
  expect answer("{largest} + 0.000001 / 2") == "21: the result is too large"
}

test "each comparison, below, at and above its limit" {
  (operator, expected) = each(
    ("<", "true false false"),
    ("<=", "true true false"),
    ("==", "false true false"),
    ("!=", "true false true"),
    (">=", "false true true"),
    (">", "false false true"),
  )
  expect [9, 10, 11].map(n => answer("{n} {operator} x")).join(" ") == expected
}

test "conditions" (a: Bool, b: Bool) {
  expect answer("{a} and {b}") == "{a and b}" and answer("{a} or not {b}") == "{a or not b}"
  expect answer("if {a} then 1 else 2") == if a { "1" } else { "2" }
}

test "functions" {
  expect answer("min(x, 3, 7)") == "3" and answer("max(x, 3, 7)") == "10"
  expect answer("sum(x, 3, 7)") == "20" and answer("mean(x, 3, 7)") == "6.666667"
  expect answer("mean(9e12, 9e12)") == "9000000000000"
  expect answer("sum(9e12, 9e12)") == "0: the result is too large"
  expect answer("abs(3 - x) + abs(1)") == "8"
}

test "what isn't needed isn't worked out" {
  expect answer("wet or 1 / 0 > 1") == "true" and answer("not wet and 1 / 0 > 1") == "false"
  expect answer("if wet then 1 else 1 / 0") == "1"
}

test "a sum that can't be done says where" {
  expect answer("1 / (x - 10)") == "2: division by zero"
  expect answer("9e12 {each("+ 9e12", "- -9e12", "* 2", "/ 0.5")}") == "5: the result is too large"
}

test "wrong names and types are refused, even where they'd never be reached" {
  expect answer("if wet then 1 else y") == "19: 'y' isn't defined"
  expect answer("x(1)") == "0: 'x' isn't a table or a function"
  expect answer("abs(1, 2)") == "0: 'abs' takes one number"
  expect answer("1 + wet") == "4: expected a number, but this is a condition"
  expect answer("1 < x < 5") == "0: expected a number, but this is a condition"
  expect answer("if x then 1 else 2") == "3: expected a condition, but this is a number"
  expect answer("if wet then 1 else wet") == "19: expected a number, but this is a condition"
}

test "a very long sum, and a long run of choices" {
  expect answer("0" + " + 1".repeat(100_000)) == "100000"
  expect answer("if false then 0 else ".repeat(990) + "x") == "10"
}
