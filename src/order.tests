// Which values are in a circle. model.tests also compares that with two slow models.
import ./helpers { refusal }

fn named_circle(statements: Str) -> Text {
  refusal(statements).cut(';').0.cut_text("in a circle: ").1 else "no circle"
}

test "a circle of values is named, even if nothing uses it" {
  expect refusal("let a = a + 1")
    == "a: these depend on each other in a circle: a -> a; use an earlier day somewhere in it, as in name[-1]"
  expect named_circle("let x = c let a = b let b = c let c = a") == "a -> b -> c -> a"
}

test "a circle is found in any part of an expression" {
  use = each(
    "-a",
    "not a",
    "1 + a",
    "a + 1",
    "min(1, a)",
    "if a then 1 else 2",
    "if true then a else 2",
    "if true then 1 else a",
  )
  expect named_circle("let a = {use}") == "a -> a"
}

test "a rule can't depend on the release that it decides" {
  expect named_circle(`rule r priority 1 { at most river } let river = release + 5`)
    == "rule r -> river -> release -> rule r"
  expect named_circle(`rule r priority 1 { when end_storage > 1 at most 1 }`)
    == "rule r -> end_storage -> release -> rule r"
  expect named_circle("prefer release") == "prefer -> release -> prefer"
  expect refusal("let river = release + end_storage") == "accepted"
}

test "a rule can't depend on today's spill" {
  expect named_circle(`let wet = spill > 0  rule flood priority 1 { when wet  at least 50 }`)
    == "wet -> spill -> release -> rule flood -> wet"
  expect named_circle("before spill = 0  prefer {each("spill", "max(spill[-1..0])")}")
    == "prefer -> spill -> release -> prefer"
  expect refusal("let gates = release - spill  before spill = 0  prefer spill[-1]") == "accepted"
}

test "a circle is found through any of a rule's limits" {
  limit = each("at least", "at most", "exactly", "ramp up", "ramp down")
  earlier = "at most 9 ".repeat(each(0..4))
  expect named_circle(
    "before release = 0  rule r priority 1 \{ when true {earlier} {limit} release }"
  ) == "rule r -> release -> rule r"
}

test "a delay breaks a circle, but only the one that it's in" {
  expect refusal("let a = b let b = a[-1] before a = 0") == "accepted"
  expect refusal("prefer river[-1] let river = release before river = 0") == "accepted"
  expect named_circle("let a = b let b = a[-1] + a before a = 0") == "a -> b -> a"
}

test "a span that includes today isn't a delay" {
  expect named_circle("let a = mean(a[-2..0]) before a = 0") == "a -> a"
  expect refusal("let a = mean(a[-2..-1]) before a = 0") == "accepted"
}

test "a loss can't depend on today's losses or release" {
  expect named_circle("loss a = a") == "loss a -> a -> (losses) -> loss a"
  expect named_circle("loss a = 1  loss b = half  let half = a / 2")
    == "loss b -> half -> a -> (losses) -> loss b"
  expect named_circle("loss a = end_storage")
    == "loss a -> end_storage -> release -> a -> (losses) -> loss a"
  expect refusal("loss a = a[-1] + release[-1]  before a = 0  before release = 0  prefer a")
    == "accepted"
}

test "only the preference can depend on today's withdrawals" {
  city = `withdrawal city priority 1 { take 30 } `
  expect named_circle(
    city + `let returned = city / 2  rule fish priority 2 { at least 20 - returned }`
  ) == "returned -> city -> (withdrawals) -> rule fish -> returned"
  expect named_circle(
    city + "withdrawal w priority 2 \{ {each("take city", "when city > 1  take 1")} }"
  ) == "withdrawal w -> city -> (withdrawals) -> withdrawal w"
  expect named_circle(city + "loss a = city")
    == "loss a -> city -> (withdrawals) -> a -> (losses) -> loss a"
  expect named_circle(`withdrawal w priority 1 { take spill }`)
    == "withdrawal w -> spill -> release -> w -> (withdrawals) -> withdrawal w"
  expect refusal(city + "prefer city") == "accepted"
}
