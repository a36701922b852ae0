// Dates, curves and seasons. The first tests compare them and tables, from their text to their
// values, with slow models that are written from README.md and share no code with the program.
import server/scenarios { run_command, write_file }
import ./helpers { date_of, rows_of, run_rules, site }
import ./main { printed, with_tool }

type Place = Int where 0 <= it < 365
type Amount = Int where -1000 <= it <= 1000
type Marks = List<(Place, Amount)> where not it.is_empty()

fn written(place: Int) -> Text {
  date = date_of(place)
  "{time.month_names[date.month - 1][..3]} {date.day}"
}

// Returns `answer` in millionths, on each day of a leap year whose inflows count up from 0.
fn answers(statements: Str) -> List<Int> {
  lake = `reservoir { capacity = 1  start_storage = 0  volume_per_flow = 1 }`
  rows = rows_of(List.filled_by(366, day => Int(day)), Date { year: 2028, month: 1, day: 1 })
  run_rules("{lake} {statements}", rows).values("answer").map(value => Int(value.units))
}

// Day 59 of a leap year is 29 February, which counts as the day before.
fn place_of(day: Int) -> Int {
  if day >= 59 { day - 1 } else { day }
}

// Walks back to a mark and on to the next, around a circle of 365 places.
fn between(marks: Map<Int, Int>, place: Int, is_step: Bool) -> Int {
  var back = 0, on = 1
  while not marks.has((place - back).floor_mod(365)) { back += 1 }
  while not marks.has((place + on) % 365) { on += 1 }

  left = marks[(place - back).floor_mod(365)] * 1_000_000
  right = marks[(place + on) % 365] * 1_000_000
  if is_step { return left }

  total = left * on + right * back
  total.sign() * ((2 * total.abs() + back + on) / (2 * (back + on)))
}

fn points(marks: Map<Int, Int>, is_step: Bool, key: fn(Int) -> Text) -> Text {
  list = marks.keys().sorted().map(place => "{key(place)}: {marks[place]}")
  "{if is_step { "step" } else { "" }} \{ {list.join(", ")} }"
}

test "a curve has the model's value on each day of the year" (drawn: Marks, is_step: Bool) {
  marks = Map.of(drawn, ((place, amount)) => (Int(place), Int(amount)))
  expect answers("curve answer {points(marks, is_step, written)}")
    == List.filled_by(366, day => between(marks, place_of(day), is_step))
}

test "a table has the model's value for each key" (drawn: Marks, is_step: Bool) {
  var marks = Map.of(drawn, ((place, amount)) => (Int(place), Int(amount)))
  for end in [0, 364] { _ = marks.get_or_insert(end, 7) }
  table = points(marks, is_step, key => "{key - 100}")
  expect answers("table t {table}  let answer = t(min(inflow, 364) - 100)")
    == List.filled_by(366, day => between(marks, min(day, 364), is_step))
}

test "a season has just the days from its first to its last" (first: Place, drawn_length: Place) {
  more_days = each(0, drawn_length, 364)
  season = "during {written(first)} to {written((first + more_days) % 365)}"
  expect answers("let answer = if {season} then 0.000001 else 0") == List.filled_by(366, day => {
    if (place_of(day) - first).floor_mod(365) <= more_days { 1 } else { 0 }
  })
}

// Returns what a flow comes to on one date.
fn flow_on(date: Str, flow: Str) -> Number {
  rows = rows_of([0], Date.parse(date) else panic("that's a date"))
  run_rules("prefer {flow} {site}", rows).values("release")[0]
}

test "each part of today's date" {
  (date, parts) = each(
    ("2027-01-01", "2027 1 1 5 1"),
    ("2027-10-31", "2027 10 31 7 304"),
    ("2028-02-29", "2028 2 29 2 59"),
    ("2028-03-01", "2028 3 1 3 60"),
    ("2028-12-25", "2028 12 25 1 359"),
  )
  names = ["year", "month", "day", "weekday", "season_day"]
  expect names.map(name => number.show(flow_on(date, "{name} / 10") * 10)).join(" ") == parts
}

test "a curve runs between its dates, and on over the new year" {
  curve = `c  curve c { jan 11: 40, feb 20: 0, mar 2: 10, dec 22: 20 }`
  expect flow_on("2027-01-11", curve) == 40 and flow_on("2027-01-21", curve) == 30
  expect flow_on("2027-12-31", curve) == 29 and flow_on("2028-01-01", curve) == 30
  expect flow_on(each("2027-02-28", "2028-02-28", "2028-02-29"), curve) == 8
  expect flow_on(each("2027-03-01", "2028-03-01"), curve) == 9
}

test "a step curve holds each value until the next date" {
  curve = `c  curve c step { apr 1: 5, oct 1: 2 }`
  expect flow_on(each("2027-04-01", "2027-09-30"), curve) == 5
  expect flow_on(each("2027-10-01", "9999-12-31", "0000-01-01", "2027-03-31"), curve) == 2
}

test "a curve with one date is level" {
  expect flow_on(each("2027-01-01", "2027-12-31"), `c  curve c { jun 1: 3 }`) == 3
}

test "a season includes its ends, and a leap day goes with the day before" {
  winter = "if during dec 1 to feb 28 then 1 else 0"
  expect flow_on(each("2027-12-01", "2028-01-01", "2028-02-29"), winter) == 1
  expect flow_on(each("2027-11-30", "2028-03-01"), winter) == 0

  one_day = "if during may 5 to may 5 then 1 else 0"
  expect flow_on("2028-05-05", one_day) == 1
  expect flow_on(each("2028-05-04", "2028-05-06"), one_day) == 0
}

test "a table, a curve, a season and a span, over a leap day" with scenarios {
  statements = `
    reservoir { capacity = 1000  start_storage = 500  volume_per_flow = 1 }
    table level { 0: 100, 400: 120, 1000: 126 }
    table gates step { 100: 15, 121: 80 }
    curve fish_flow { feb 26: 10, mar 2: 30 }
    let pool = level(storage)
    let recent = mean(inflow[-2..0])
    before inflow = 6
    rule outlets priority 1 { at most gates(pool) }
    rule fish priority 2 { at least fish_flow }
    rule flush priority 3 { when during dec 1 to feb 28  at least 2 * recent }
    `
  readings = """
    date,inflow
    2028-02-27,30
    2028-02-28,60
    2028-02-29,0
    2028-03-01,60
    2028-03-02,0
    """
  expected = """
    date,inflow,release,decided_by,start_storage,inflow_volume,release_volume,end_storage,conflicts,pool,fish_flow,recent
    2028-02-27,30,28,flush,500,30,28,502,,121,15,14
    2028-02-28,60,64,flush,502,60,64,498,,121.02,20,32
    2028-02-29,0,15,outlets,498,0,15,483,fish asked for at least 20 but got 15 because of outlets; flush asked for at least 60 but got 15 because of outlets,120.98,20,30
    2028-03-01,60,15,outlets,483,60,15,528,fish asked for at least 25 but got 15 because of outlets,120.83,25,40
    2028-03-02,0,30,fish,528,0,30,498,,121.28,30,20
    """
  with_tool(() => {
    write_file("rules", statements)
    write_file("flows", readings)
    expect run_command("run rules flows --csv --show pool --show fish_flow --show recent")
      == printed(expected)
  })
}
