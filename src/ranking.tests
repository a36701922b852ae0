// The order of rules and withdrawals, and which of them clash.
import server/scenarios { run_command, write_file }
import ./helpers { refusal, site }
import ./main { refused, with_tool }
import ./plan

test "rules are ranked by their priorities, and not by their places in the file" {
  rules = `
    rule c priority 30 { at most 1 }
    rule a priority 4 { at most 1 }
    rule b priority 10 { at most 1 }
    `
  expect plan.compile(rules + site).rules.map(rule => rule.name) == ["a", "b", "c"]
}

test "two rules can't share a name or a priority" {
  expect refusal(`rule a priority 1 { at most 1 } rule a priority 2 { at most 1 }`)
    == "a: there's another rule named 'a'"
  expect refusal(`rule a priority 1 { at most 1 } rule b priority 1 { at most 1 }`)
    == "b: rule 'a' already has priority 1"
}

test "a withdrawal has a name and a priority of its own" {
  (other, message) = each(
    (`rule fish priority 1 { at least 20 }`, "rule 'fish' already has priority 1"),
    (`withdrawal canal priority 1 { take 1 }`, "withdrawal 'canal' already has priority 1"),
    (`rule city priority 2 { at least 20 }`, "there's a rule named 'city'"),
    (`withdrawal city priority 2 { take 1 }`, "'city' is already defined"),
    ("loss city = 1", "'city' is already defined"),
  )
  expect refusal("{other}  withdrawal city priority 1 \{ take 30 }") == "city: {message}"
}

test "an intake is from 0 to the capacity" {
  above = each("-0.000001", "1_000.000001")
  expect refusal("withdrawal w priority 1 \{ take 1  above {above} }")
    == "{above}: 'above' must be from 0 to the capacity"
  expect refusal("withdrawal w priority 1 \{ take 1  above {each(0, 1000)} }") == "accepted"
}

test "a shared priority is reported before a bad intake or 'before'" with scenarios {
  statements = `
    reservoir { capacity = 1000  start_storage = 500  volume_per_flow = 1 }
    before storage = 5000
    withdrawal city priority 1 { take 30  above 2000 }
    rule fish priority 2 { at least 20 }
    rule town priority 2 { at most 90 }
    `
  message = """
    rules:5:6: rule 'fish' already has priority 2
      rule town priority 2 \{ at most 90 }
           ^
    """
  with_tool(() => {
    write_file("rules", statements)
    expect run_command("check rules") == refused(message)
  })
}
