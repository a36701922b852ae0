// Writes an expression with all of its brackets.
fn bracketed(expression: Expression) -> Text {
  match expression.form {
    :number(value) => number.show(value)
    :truth(value) => "{value}"
    :name(name) => name.text
    :earlier(name, days) => "{name.text}[-{days}]"
    :span(name, span) => "{name.text}[{-span.oldest}..{-span.newest}]"
    :curve(_) => "curve"
    :during(first, last) => "(days {number.show(first)} to {number.show(last)})"
    :negative(inner) => "(-{bracketed(inner)})"
    :opposite(inner) => "(not {bracketed(inner)})"
    :choice(condition, yes, no) => "({bracketed(condition)} ? {bracketed(yes)} : {bracketed(no)})"
    :call(name, arguments) => "{name.text}({arguments.map(a => bracketed(a)).join(", ")})"
    :chain(first, operations) => {
      var text = bracketed(first)
      for operation in operations {
        text = "({text} {operation.operator.symbol} {bracketed(operation.operand)})"
      }

      text
    }
  }
}

fn parsed(text: Str) -> Text {
  {
    var input = tokens.split(text)
    bracketed(parse(edit input))
  } catch e {
    "{e.at}: {e.message}"
  }
}

test "operators bind as in arithmetic, from left to right" {
  expect parsed("1 - 2 - 3 * 4 / 5") == "((1 - 2) - ((3 * 4) / 5))"
  expect parsed("(1 - 2) * -a + 3") == "(((1 - 2) * (-a)) + 3)"
  expect parsed("a or not b < 1 + 2 and true") == "(a or ((not (b < (1 + 2))) and true))"
}

test "choices and calls" {
  expect parsed("if a then 1 else if b then 2 else 3 + 4") == "(a ? 1 : (b ? 2 : (3 + 4)))"
  expect parsed("min(a, 2 * b, abs(c))") == "min(a, (2 * b), abs(c))"
}

test "a mistake says what was expected" {
  expect parsed("1 + \n") == "3: expected a value, but found the end of the file"
  expect parsed("(1 2)") == "3: expected ')', but found '2'"
  expect parsed("if a then else") == "10: expected a value, but found 'else'"
  expect parsed("min()") == "4: expected a value, but found ')'"
}

test "endless nesting is refused" {
  expect parsed(each("(", "-", "not ", "if ", "f(").repeat(5000)).ends_with("nested too deeply")
}

test "an expression has up to 1,000 levels, counting itself" {
  expect parsed("(".repeat(999) + "1" + ")".repeat(999)) == "1"
  expect parsed("(".repeat(1000) + "1" + ")".repeat(1000)).ends_with("nested too deeply")
}

test "only earlier days can be named" {
  expect parsed("a[-7] - 1") == "(a[-7] - 1)"
  expect parsed("a[1]") == "2: expected an earlier day, as in a[-1], but found '1'"
  expect parsed("a[-0]") == "3: expected a whole number from 1 up, but found '0'"
}

test "a season is two dates" {
  expect parsed("during Feb 1 to december 31 and a") == "((days 32 to 365) and a)"
  expect parsed("during 1 jan") == "7: expected a date such as 'apr 15', but found '1'"
  expect parsed("during apr 31") == "7: April has no day 31"
  expect parsed("during feb 29") == "7: write 'feb 28', which covers feb 29 too"
}

test "a span of days ends no later than today" {
  expect parsed("a[-7..-1] + a[-1..0] + a[-2..-2]") == "((a[-7..-1] + a[-1..0]) + a[-2..-2])"
  expect parsed("a[-7..1]") == "6: expected an earlier day, or 0 for today, but found '1'"
  expect parsed("a[-1..-7]") == "6: the older day comes first, as in [-7..-1]"
}
