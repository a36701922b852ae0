// Checks that each name gives its own value from the right day, all the way to what's printed.
import ./helpers { Trial, days_of, releases, rows_of, run_rules }
import ./report
import ./sheet
import ./simulation { Stop }
import ./tokens { Mistake }

const day_count = 90
const input_count = 6

type Column = Int where 0 <= it < input_count
type Ago = Int where 1 <= it <= 100

// No two of these are the same, and they both rise and fall.
fn input_on(column: Int, day: Int) -> Int {
  if day < 0 { -column } else { 1000 * (column + 1) + day * 37 % 101 }
}

// Returns the column for `answer`, which has to be the same in the CSV and in the table.
fn shown(statements: Str) -> List<Text> {
  var text = Text(`reservoir { capacity = 1  start_storage = 0  volume_per_flow = 1 }`)
  for n in 0..input_count { text.add(" input x{n}  before x{n} = {input_on(n, -1)}") }

  var rows = rows_of(List.filled(day_count, 0))
  for day, edit row in rows {
    row.inputs = List.filled_by(input_count, column => Number(input_on(column, day)))
  }

  Trial { plan, run } = run_rules("{text} {statements}", rows)
  sheet_lines = sheet.text(plan, run, ["x0", "answer"])
  table_lines = report.text(plan, run, ["x0", "answer"], 0)
  cells = sheet_lines.lines()[1..].map(line => Text(line.split(',').list()[10]))
  expect table_lines.lines()[1..day_count + 1].map(line => Text(line.words().list()[5])) == cells
  cells
}

test "a look back gives that input's value on that day" (column: Column, ago: Ago) {
  expect shown("let answer = x{column}[-{ago}]")
    == List.filled_by(day_count, day => "{input_on(column, day - ago)}")
}

test "a span has each of its days once, and so does a list of them" (
  column: Column,
  newest: Ago,
  length: Ago,
) {
  agos = List.filled_by(length, more => newest + more)
  is_span = each(true, false)
  arguments = if is_span {
    "x{column}[-{newest + length - 1}..-{newest}]"
  } else {
    agos.map(ago => "x{column}[-{ago}]").join(", ")
  }

  if length == 1 and not is_span {
    expect shown("let answer = sum({arguments})") fails Mistake {
      message: "'sum' needs a span, such as inflow[-7..-1], or two or more numbers",
      ..,
    }

    return
  }

  days = List.filled_by(day_count, day => agos.map(ago => input_on(column, day - ago)))
  expect shown("let answer = sum({arguments})") == days.map(values => "{values.sum()}")
  expect shown("let answer = min({arguments})") == days.map(values => "{values.min() else 0}")
  expect shown("let answer = max({arguments})") == days.map(values => "{values.max() else 0}")
}

test "a condition's 'before' is used until there's a day to look back on" (before: Bool, ago: Ago) {
  expect shown("let high = x0 > 1050  before high = {before}  let answer = high[-{ago}]")
    == List.filled_by(day_count, day => {
      "{if day < ago { before } else { input_on(0, day - ago) > 1050 }}"
    })
}

test "earlier days, back to before the first" {
  expect releases("prefer inflow[-2]  before inflow = 7", [1, 2, 3, 4]) == "7 7 1 2"
  expect releases("prefer release[-1] + 1  before release = 3", [0, 0, 0]) == "4 5 6"
  expect releases("prefer end_storage[-1] / 10  before end_storage = 0", [50, 0]) == "0 60"
}

test "a value that needs today's release can be used tomorrow" {
  statements = "let total = total[-1] + release  before total = 1  prefer total[-1]"
  expect releases(statements, [0, 0, 0, 0]) == "1 2 4 8"
}

test "a condition can remember itself" {
  statements = `
    let drought = inflow < 10 or (drought[-1] and inflow < 20)
    before drought = false
    prefer if drought then 1 else 2
    `
  expect releases(statements, [15, 5, 15, 25, 15]) == "2 1 1 2 2"
}

test "a function can cover a span of days" {
  flows = [1, 2, 9, 4, 5]
  expect releases("before inflow = 6  prefer sum(inflow[-2..0])", flows) == "13 9 12 15 18"
  expect releases("before inflow = 6  prefer mean(inflow[-3..-2])", flows) == "6 6 3.5 1.5 5.5"
  expect releases("before inflow = 6  prefer max(inflow[-2..-1])", flows) == "6 6 2 9 9"
  expect releases("before inflow = 0  prefer min(inflow[-2..-1])", flows) == "0 0 1 2 4"
}

test "a span may reach far before the first day" {
  expect releases("before inflow = 6  prefer mean(inflow[-1e12..0])", [1]) == "6"
}

test "a span whose sum is too large stops the run" {
  expect days_of("before inflow = 9e12  prefer sum(inflow[-2..-1])", [0]) fails Stop {
    message: "the result is too large",
    ..,
  }
}
