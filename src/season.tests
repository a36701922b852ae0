// Compares curves, seasons and tables, from their text to their values, with slow models that are
// written from README.md and share no code with the program.
import ./helpers { date_of, rows_of, run_rules }

type Place = Int where 0 <= it < 365
type Amount = Int where -1000 <= it <= 1000
type Marks = List<(Place, Amount)> where not it.is_empty()

fn written(place: Int) -> Text {
  date = date_of(place)
  "{time.month_names[date.month - 1][..3]} {date.day}"
}

// Returns `answer` in millionths, on each day of a leap year whose inflows count up from 0.
fn answers(statements: Str) -> List<Int> {
  site = `reservoir { capacity = 1  start_storage = 0  volume_per_flow = 1 }`
  rows = rows_of(List.filled_by(366, day => Int(day)), Date { year: 2028, month: 1, day: 1 })
  run_rules("{site} {statements}", rows).values("answer").map(value => Int(value.units))
}

// Day 59 of a leap year is 29 February, which counts as the day before.
fn place_of(day: Int) -> Int {
  if day >= 59 { day - 1 } else { day }
}

// Walks back to a mark and on to the next, around a circle of 365 places.
fn between(marks: Map<Int, Int>, place: Int, is_step: Bool) -> Int {
  var back = 0, on = 1
  while not marks.has((place - back).floor_mod(365)) { back += 1 }
  while not marks.has((place + on) % 365) { on += 1 }

  left = marks[(place - back).floor_mod(365)] * 1_000_000
  right = marks[(place + on) % 365] * 1_000_000
  if is_step { return left }

  total = left * on + right * back
  total.sign() * ((2 * total.abs() + back + on) / (2 * (back + on)))
}

fn points(marks: Map<Int, Int>, is_step: Bool, key: fn(Int) -> Text) -> Text {
  list = marks.keys().sorted().map(place => "{key(place)}: {marks[place]}")
  "{if is_step { "step" } else { "" }} \{ {list.join(", ")} }"
}

test "a curve has the model's value on each day of the year" (drawn: Marks, is_step: Bool) {
  marks = Map.of(drawn, ((place, amount)) => (Int(place), Int(amount)))
  expect answers("curve answer {points(marks, is_step, written)}")
    == List.filled_by(366, day => between(marks, place_of(day), is_step))
}

test "a table has the model's value for each key" (drawn: Marks, is_step: Bool) {
  var marks = Map.of(drawn, ((place, amount)) => (Int(place), Int(amount)))
  for end in [0, 364] { _ = marks.get_or_insert(end, 7) }
  table = points(marks, is_step, key => "{key - 100}")
  expect answers("table t {table}  let answer = t(min(inflow, 364) - 100)")
    == List.filled_by(366, day => between(marks, min(day, 364), is_step))
}

test "a season has just the days from its first to its last" (first: Place, drawn_length: Place) {
  more_days = each(0, drawn_length, 364)
  season = "during {written(first)} to {written((first + more_days) % 365)}"
  expect answers("let answer = if {season} then 0.000001 else 0") == List.filled_by(366, day => {
    if (place_of(day) - first).floor_mod(365) <= more_days { 1 } else { 0 }
  })
}
