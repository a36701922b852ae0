import ./helpers { days_of, draws, releases, rows_of, run_rules, site }

test "with no rules, the reservoir fills and then passes its inflow" {
  days = days_of("", [200, 200, 200])
  expect days.map(day => day.decision.release) == [0, 150, 200]
  expect days.map(day => day.account.end) == [900, 1000, 1000]
  expect days.map(day => day.decision.decided_by) == [:zero, :full, :full]
}

test "a rule gets what water there is" {
  days = days_of(`rule town priority 1 { at least 200 }`, [10, 10, 10])
  expect days.map(day => day.decision.release) == [200, 70, 10]
  expect days.map(day => day.decision.conflicts.size) == [0, 1, 1]
}

test "a rule applies only while its condition holds" {
  rules = `prefer 1  rule rafting priority 1 { when weekday >= 6  exactly 30 }`
  expect releases(rules, [0, 0, 0, 0]) == "1 30 30 1"
}

test "a rule that contradicts itself follows its earlier line, and is reported" {
  [day] = days_of(`rule a priority 1 { at most 5 at least 9 }`, [0]) else panic("one day")
  expect day.decision.release == 5 and day.decision.conflicts[0].blocked_by == :rule(0)
}

test "the built-in values" {
  expect releases("prefer storage / 10 + inflow", [1, 2]) == "51 42"
  expect releases("prefer capacity / 100 + volume_per_flow", [0]) == "12"
  expect releases("prefer year / 10_000 + month * 10 + day", [0, 0]) == "11.2027 12.2027"
}

test "a day that can't be worked out stops the run" {
  date = Date { year: 2027, month: 1, day: 2 }
  expect days_of("prefer 1 / inflow", [1, 0]) fails Stop {
    date,
    at: 9,
    message: "division by zero",
  }

  expect days_of("", [-250, -1]) fails Stop {
    date,
    at: none,
    message: "the negative inflow takes more water than the reservoir holds",
  }
}

test "every let and the preference are worked out, but a rule's limits only when it applies" {
  statements = each(
    "let unused = 1 / inflow",
    "let unused = release / inflow",
    `prefer 1 / inflow  rule fixed priority 1 { exactly 5 }`,
    `rule fixed priority 1 { exactly 5 }  rule low priority 2 { at most 1 / inflow }`,
  )
  expect days_of(statements, [0]) fails Stop { message: "division by zero", .. }
  expect releases(`rule wet priority 1 { when inflow > 0  at least 8 / inflow }`, [0, 2]) == "0 4"
}

test "named values can be used before they're defined" {
  statements = "prefer if wet then half else 0  let wet = half > 10  let half = inflow / 2"
  expect releases(statements, [20, 30]) == "0 15"
}

test "earlier days, back to before the first" {
  expect releases("prefer inflow[-2]  before inflow = 7", [1, 2, 3, 4]) == "7 7 1 2"
  expect releases("prefer release[-1] + 1  before release = 3", [0, 0, 0]) == "4 5 6"
  expect releases("prefer end_storage[-1] / 10  before end_storage = 0", [50, 0]) == "0 60"
}

test "a value that needs today's release can be used tomorrow" {
  statements = "let total = total[-1] + release  before total = 1  prefer total[-1]"
  expect releases(statements, [0, 0, 0, 0]) == "1 2 4 8"
}

test "a condition can remember itself" {
  statements = `
    let drought = inflow < 10 or (drought[-1] and inflow < 20)
    before drought = false
    prefer if drought then 1 else 2
    `
  expect releases(statements, [15, 5, 15, 25, 15]) == "2 1 1 2 2"
}

test "rules can look values up" {
  statements = `
    table level { 0: 100, 400: 120, 1000: 126 }
    table gate step { -1: 0  121: 50 }
    prefer gate(level(storage)) + level(inflow) / 100
    `
  expect releases(statements, [0, 10]) == "51 1.005"
}

test "a table's key is rounded before it's looked up, and its value after" {
  thirds = `table t { 0: 0, 3: 1 } `
  expect releases(thirds + "prefer t(3 + 0.000001 / 3)", [0]) == "1"
  expect releases(thirds + "prefer t(1) * 3", [0]) == "0.999999"
}

test "a key outside its table stops the run" {
  statements = `table t { 1: 0, 5: 0 } prefer t(inflow)`
  expect days_of(statements, [0]) fails Stop { message: "0 is below the table's first key, 1", .. }
  expect days_of(statements, [6]) fails Stop { message: "6 is above the table's last key, 5", .. }
}

// Returns what a flow comes to on one date.
fn flow_on(date: Str, flow: Str) -> Number {
  rows = rows_of([0], Date.parse(date) else panic("that's a date"))
  run_rules("prefer {flow} {site}", rows).values("release")[0]
}

test "each part of today's date" {
  (date, parts) = each(
    ("2027-01-01", "2027 1 1 5 1"),
    ("2027-10-31", "2027 10 31 7 304"),
    ("2028-02-29", "2028 2 29 2 59"),
    ("2028-03-01", "2028 3 1 3 60"),
    ("2028-12-25", "2028 12 25 1 359"),
  )
  names = ["year", "month", "day", "weekday", "season_day"]
  expect names.map(name => number.show(flow_on(date, "{name} / 10") * 10)).join(" ") == parts
}

test "a curve runs between its dates, and on over the new year" {
  curve = `c  curve c { jan 11: 40, feb 20: 0, mar 2: 10, dec 22: 20 }`
  expect flow_on("2027-01-11", curve) == 40 and flow_on("2027-01-21", curve) == 30
  expect flow_on("2027-12-31", curve) == 29 and flow_on("2028-01-01", curve) == 30
  expect flow_on(each("2027-02-28", "2028-02-28", "2028-02-29"), curve) == 8
  expect flow_on(each("2027-03-01", "2028-03-01"), curve) == 9
}

test "a step curve holds each value until the next date" {
  curve = `c  curve c step { apr 1: 5, oct 1: 2 }`
  expect flow_on(each("2027-04-01", "2027-09-30"), curve) == 5
  expect flow_on(each("2027-10-01", "9999-12-31", "0000-01-01", "2027-03-31"), curve) == 2
}

test "a curve with one date is level" {
  expect flow_on(each("2027-01-01", "2027-12-31"), `c  curve c { jun 1: 3 }`) == 3
}

test "a season includes its ends, and a leap day goes with the day before" {
  winter = "if during dec 1 to feb 28 then 1 else 0"
  expect flow_on(each("2027-12-01", "2028-01-01", "2028-02-29"), winter) == 1
  expect flow_on(each("2027-11-30", "2028-03-01"), winter) == 0

  one_day = "if during may 5 to may 5 then 1 else 0"
  expect flow_on("2028-05-05", one_day) == 1
  expect flow_on(each("2028-05-04", "2028-05-06"), one_day) == 0
}

test "a function can cover a span of days" {
  flows = [1, 2, 9, 4, 5]
  expect releases("before inflow = 6  prefer sum(inflow[-2..0])", flows) == "13 9 12 15 18"
  expect releases("before inflow = 6  prefer mean(inflow[-3..-2])", flows) == "6 6 3.5 1.5 5.5"
  expect releases("before inflow = 6  prefer max(inflow[-2..-1])", flows) == "6 6 2 9 9"
  expect releases("before inflow = 0  prefer min(inflow[-2..-1])", flows) == "0 0 1 2 4"
}

test "a span may reach far before the first day" {
  expect releases("before inflow = 6  prefer mean(inflow[-1e12..0])", [1]) == "6"
}

test "a span whose sum is too large stops the run" {
  expect days_of("before inflow = 9e12  prefer sum(inflow[-2..-1])", [0]) fails Stop {
    message: "the result is too large",
    ..,
  }
}

test "values are worked out between each stage of a day and the next" {
  statements = `
    let all = release + d  prefer d  let d = c + 1
    withdrawal c priority 1 { take b + 1 }  let b = a + 1
    loss a = first  let first = all[-1] + 1  before all = 0
    `
  expect draws(statements, [0, 0]) == "1 3, 9 11" and releases(statements, [0, 0]) == "4 12"
}
