import ./helpers { days_of, releases }

test "with no rules, the reservoir fills and then passes its inflow" {
  days = days_of("", [200, 200, 200])
  expect days.map(day => day.decision.release) == [0, 150, 200]
  expect days.map(day => day.account.end) == [900, 1000, 1000]
  expect days.map(day => day.decision.decided_by) == [:zero, :full, :full]
}

test "a rule gets what water there is" {
  days = days_of(`rule town priority 1 { at least 200 }`, [10, 10, 10])
  expect days.map(day => day.decision.release) == [200, 70, 10]
  expect days.map(day => day.decision.conflicts.size) == [0, 1, 1]
}

test "a rule applies only while its condition holds" {
  rules = `prefer 1  rule rafting priority 1 { when weekday >= 6  exactly 30 }`
  expect releases(rules, [0, 0, 0, 0]) == "1 30 30 1"
}

test "a rule that contradicts itself follows its earlier line, and is reported" {
  [day] = days_of(`rule a priority 1 { at most 5 at least 9 }`, [0]) else panic("one day")
  expect day.decision.release == 5 and day.decision.conflicts[0].blocked_by == :rule(0)
}

test "the built-in values" {
  expect releases("prefer storage / 10 + inflow", [1, 2]) == "51 42"
  expect releases("prefer capacity / 100 + volume_per_flow", [0]) == "12"
  expect releases("prefer year / 10_000 + month * 10 + day", [0, 0]) == "11.2027 12.2027"
}

test "a day that can't be worked out stops the run" {
  date = Date { year: 2027, month: 1, day: 2 }
  expect days_of("prefer 1 / inflow", [1, 0]) fails Stop {
    date,
    at: 9,
    message: "division by zero",
  }

  expect days_of("", [-250, -1]) fails Stop {
    date,
    at: none,
    message: "the negative inflow takes more water than the reservoir holds",
  }
}

test "every let and the preference are worked out, but a rule's limits only when it applies" {
  statements = each(
    "let unused = 1 / inflow",
    "let unused = release / inflow",
    `prefer 1 / inflow  rule fixed priority 1 { exactly 5 }`,
    `rule fixed priority 1 { exactly 5 }  rule low priority 2 { at most 1 / inflow }`,
  )
  expect days_of(statements, [0]) fails Stop { message: "division by zero", .. }
  expect releases(`rule wet priority 1 { when inflow > 0  at least 8 / inflow }`, [0, 2]) == "0 4"
}
