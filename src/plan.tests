const site = ` reservoir { capacity = 1000 start_storage = 500 volume_per_flow = 1 }`

// Returns the mistake in these statements, after the word that it points to.
fn refusal(statements: Str) -> Text {
  text = statements + site
  _ = compile(text) catch e { return "{text[e.at..].words().first() else ""}: {e.message}" }
  "accepted"
}

test "rules are ranked by their priorities, and not by their places in the file" {
  rules = `
    rule c priority 30 { at most 1 }
    rule a priority 4 { at most 1 }
    rule b priority 10 { at most 1 }
    `
  plan = compile(rules + site)
  expect plan.rules.map(rule => rule.name) == ["a", "b", "c"]
}

test "two rules can't share a name or a priority" {
  expect refusal(`rule a priority 1 { at most 1 } rule a priority 2 { at most 1 }`)
    == "a: there's another rule named 'a'"
  expect refusal(`rule a priority 1 { at most 1 } rule b priority 1 { at most 1 }`)
    == "b: rule 'a' already has priority 1"
}

test "a reservoir is required" {
  expect compile("prefer 1") fails Mistake { at: 0, message: "there's no 'reservoir' statement" }
}

test "a rule's condition has to be a condition, and a flow has to be a number" {
  expect refusal(`rule a priority 1 { when 7 at most 1 }`)
    == "7: expected a condition, but this is a number"
  expect refusal(each(`rule a priority 1 { at most true }`, "prefer true"))
    == "true: expected a number, but this is a condition"
}
