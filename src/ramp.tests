// Where a ramp starts, and which amounts it may have. Floods are in spill.tests.
import server/scenarios { run_command, write_file }
import ./helpers { days_of, releases, stepped_days }
import ./main { printed, with_tool, write_flows }
import ./simulation { Stop }

const gentle = `before release = 10  rule gentle priority 2 { ramp up 20  ramp down 5 } `

test "a ramp caps each day's rise and fall" {
  expect releases(gentle + "prefer inflow", [60, 60, 60, 0, 0, 48]) == "30 50 60 55 50 48"
  expect releases(gentle, [0, 0, 0]) == "5 0 0"
}

test "a higher rule can break a ramp, which then starts from what was really released" {
  days = days_of(gentle + `rule flush priority 1 { when day == 1  at least 100 }`, [0, 0])
  expect days.map(day => day.decision.release) == [100, 95]
  expect days.map(day => day.decision.conflicts.size) == [1, 0]
}

test "both ramps leave out yesterday's spill" {
  expect releases(gentle, [400, 0]) == "150 0"
  expect releases(gentle + "prefer if day == 1 then 25 else 0", [400, 0, 0]) == "150 20 15"
  expect releases(gentle + "prefer if day == 1 then 0 else 300", [400, 0]) == "150 25"
}

test "'before spill' is left out of the first day's ramps, and of no other day's" {
  expect releases(gentle + "before spill = 3", [0, 0]) == "2 0"
  expect releases(gentle + "before spill = 1  prefer 100", [0, 0]) == "29 49"
  expect releases(`before release = 9  before spill = 3  rule r priority 1 { ramp down 1 }`, [0, 0])
    == "5 4"
}

test "where a ramp starts isn't a named value, so it takes no name from the user" {
  expect releases(gentle + "let ramp_start = 99  prefer ramp_start", [0, 0]) == "30 50"
}

test "a ramp of 0 holds the release where it is" {
  expect releases(`before release = 7  rule r priority 1 { ramp up 0  ramp down 0 }`, [0, 9])
    == "7 7"
}

test "a negative ramp stops the run" {
  expect days_of(`before release = 0  rule r priority 1 { ramp down -5 }`, [0]) fails Stop {
    message: "a ramp can't be negative, but this is -5",
    ..,
  }
}

test "a ramp's amount is rounded before it's taken from yesterday's release" {
  expect releases(`before release = 1  rule r priority 1 { ramp down 0.000001 / 2 }`, [0])
    == "0.999999"
}

test "a ramp up whose limit is too large stops the run, at its amount" {
  statements = `before release = 9e12  rule r priority 1 { ramp up 9e12 }`
  expect days_of(statements, [0]) fails Stop { at: 51, message: "the result is too large", .. }
}

fn stepped_releases(limits: Str, inflows: [Int]) -> List<Number> {
  statements = "before release = 20  prefer inflow  rule r priority 1 \{ {limits} }"
  stepped_days(statements, inflows).map(day => day.decision.release)
}

test "a ramp may be 0 or one step, once it's rounded" {
  none_at_all = each("0", "inflow * 0", "0.000001 / 3")
  expect stepped_releases("ramp up {none_at_all}  ramp down {none_at_all}", [50, 0]) == [20, 20]

  one_step = each("5", "5 / 3 * 3", "5 - 0.000001 / 2")
  expect stepped_releases("ramp up {one_step}  ramp down {one_step}", [50, 0]) == [25, 20]
}

test "a ramp below the step stops the run only if its rule applies, unless it's a plain number" {
  ramp = each("ramp up", "ramp down")
  message = "a ramp must be 0 or at least the release_step, 5, but this is 4.999999"
  limits = "when day == 2  {ramp} 5 - 0.000001"
  expect stepped_releases(limits, [50]) == [50]
  expect stepped_releases(limits, [50, 0]) fails Stop { message, .. }
  expect stepped_releases("when false  {ramp} {each("4.999999", "(4.999999)")}", [
    50,
  ]) fails tokens.Mistake { message, .. }
  expect stepped_releases("{ramp} -4", [50]) fails Stop {
    message: "a ramp can't be negative, but this is -4",
    ..,
  }
}

type Notch = Int where 1 <= it <= 20
type Start = Int where 0 <= it <= 100

// Returns where the gate ends up, given ample water and time, or else why the rules didn't run.
fn settled_release(statements: Str, step: Str) -> Text {
  lake = "reservoir \{ capacity = 9e12  start_storage = 1e9  volume_per_flow = 1  release_step = {step} }"
  days = days_of(statements, List.filled(101, 0), lake) catch e {
    return match e {
      tokens.Mistake(mistake) => mistake.message
      Stop(stop) => stop.message
    }
  }

  "{days[100].decision.release.units}"
}

test "a ramp above 0 lets the gate reach the preferred flow, or else is reported" (
  step: Notch,
  ramp: Notch,
  start: Start,
  setting: Notch,
) {
  (unit, millionths) = each(("", 1_000_000), ("e-6", 1))
  preferred = setting * step
  statements = """
    before release = {start}{unit}  let named = {ramp}{unit}  prefer {preferred}{unit}
    rule banks priority 1 \{
      ramp {if preferred > start { "up" } else { "down" }}
      {each("{ramp}{unit}", "named", "{ramp}{unit} / 3 * 3")}
    }
    """
  outcome = settled_release(statements, "{step}{unit}")
  expect outcome == "{preferred * millionths}" or (ramp < step and outcome.contains("release_step"))
}

test "a ramp that's written smaller than the step is refused before the run" with scenarios {
  statements = `
    reservoir { capacity = 1000  start_storage = 200  volume_per_flow = 1  release_step = 5 }
    before release = 40
    rule banks priority 1 { ramp down 4 }
    prefer 0
    `
  with_tool(() => {
    write_file("rules", statements)
    result = run_command(each("check rules", "run rules flows", "explain rules flows 2027-01-01"))
    expect result.exit_code == 1 and result.stdout == ""
    expect result.stderr.lines()[0]
      == "sluice: rules:3:35: a ramp must be 0 or at least the release_step, 5, but this is 4"
  })
}

test "a ramp that comes to less than the step stops the run on that day" with scenarios {
  statements = `
    reservoir { capacity = 1000  start_storage = 500  volume_per_flow = 1  release_step = 5 }
    before release = 55
    rule banks priority 1 { ramp down release[-1] / 10 }
    prefer 0
    `
  with_tool(() => {
    write_file("rules", statements)
    write_flows([0, 0, 0, 0])
    expect run_command("check rules") == printed("No mistakes found in 1 rule.")

    result = run_command("run rules flows")
    expect result.exit_code == 1 and result.stdout == ""
    expect result.stderr.lines()[0]
      == "sluice: rules:3:35: on 2027-03-03, a ramp must be 0 or at least the release_step, 5, but this is 4.5"
  })
}
