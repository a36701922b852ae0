// Which values need a `before`, and what it may be.
import server/scenarios { run_command, write_file }
import ./helpers { refusal, site }
import ./main { refused, with_tool }
import ./plan

test "looking back needs one 'before', of the right type" {
  expect refusal("prefer inflow[-1]")
    == "inflow[-1]: say what 'inflow' was before the first day, with 'before inflow = ...'"
  expect refusal("prefer rain[-1]") == "rain[-1]: 'rain' isn't defined"
  expect refusal("before rain = 1") == "rain: 'rain' isn't defined"
  expect refusal("before inflow = 1 before inflow = 1") == "inflow: 'inflow' already has a 'before'"
  expect refusal("before inflow = true")
    == "inflow: 'inflow' is a number, but its 'before' is a condition"
  expect refusal("let dry = inflow < 1 before dry = 0")
    == "dry: 'dry' is a condition, but its 'before' is a number"
}

test "a ramp needs the release before the first day" {
  expect refusal(`rule r priority 1 { ramp up 5 }`)
    == "5: say what 'release' was before the first day, with 'before release = ...'"
}

test "a ramp doesn't need the spill before the first day, but a look back does" {
  ramp = `before release = 0  rule r priority 1 { ramp down 5 }`
  expect refusal(ramp) == "accepted"
  expect refusal("{ramp}  prefer {each("spill[-1]", "max(spill[-1..-1])")}")
    .ends_with("say what 'spill' was before the first day, with 'before spill = ...'")
}

test "the spill before the first day is from 0 to the release, if that's given" {
  expect refusal("before spill = -0.000001 {each("", "before release = 40")}")
    == "spill: 'before spill' can't be negative"
  expect refusal(
    each("before release = 40  before spill = 40.000001", "before spill = 41  before release = 40")
  ) == "spill: 'before spill' can't be above 'before release'"
  expect refusal("before spill = 0  before release = -1")
    == "release: 'before release' can't be negative"
  expect refusal("before spill = {each(0, 40)} {each("", "before release = 40")}") == "accepted"
  expect refusal("before spill = true")
    == "spill: 'spill' is a number, but its 'before' is a condition"
}

type Capacity = Number where 0 < it <= 9_000_000_000_000
type Writable = Number where it.units > Int.min_value()  // That one's digits are too large.

test "water before the first day is accepted just when a day could have had that much" (
  capacity: Capacity,
  drawn: Writable,
) {
  amount: Number = each(drawn, -0.000001, 0, capacity, capacity + 0.000001)
  (name, is_possible) = each(
    (each("storage", "end_storage"), 0 <= amount <= capacity),
    (each("release", "spill", "city"), amount >= 0),
    (each("inflow", "rain", "tributary", "change"), true),
  )
  text = """
    before {name} = {amount}
    withdrawal city priority 1 \{ take 1 }  loss rain = -1  input tributary  let change = 1
    reservoir \{ capacity = {capacity}  start_storage = 0  volume_per_flow = 1 }
    """
  _ = plan.compile(text) catch e {
    expect not is_possible and e.at == "before ".size and e.message.contains(name)
    return
  }

  expect is_possible
}

test "a storage or a release before the run that no day could have is refused" with scenarios {
  (before, message) = each(
    ("before end_storage = 5000", "'before end_storage' must be from 0 to the capacity"),
    ("before release = -20", "'before release' can't be negative"),
  )
  with_tool(() => {
    write_file("rules", "{site}{before}\n")
    expect run_command(each("check rules", "run rules flows"))
      == refused("rules:2:8: {message}\n  {before}\n         ^")
  })
}

test "an impossible 'before' is reported before a spill that's above the release" with scenarios {
  statements = `
    reservoir { capacity = 1000  start_storage = 500  volume_per_flow = 1 }
    before release = 40
    before spill = 50
    before end_storage = -1
    `
  message = """
    rules:4:8: 'before end_storage' must be from 0 to the capacity
      before end_storage = -1
             ^
    """
  with_tool(() => {
    write_file("rules", statements)
    expect run_command("check rules") == refused(message)
  })
}
