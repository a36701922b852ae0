// What spills, and how the days after a flood go.
import server/scenarios { run_command, write_file }
import ./helpers { days_of, releases, spills, stepped_days }
import ./main { printed, refused, with_tool, write_flows }
import ./number { Number }

test "the spill is what the rules and the preferred flow wouldn't have let through" {
  // The releases are 0, 150 and 200 unless the rules ask for more.
  (statements, expected) = each(
    ("", "0 150 200"),
    ("prefer 0.000001", "0 149.999998 199.999999"),
    (`prefer if day > 1 then 500 else 0  rule cap priority 1 { at most 30 }`, "0 120 170"),
    (`rule flood priority 1 { when day > 1  at least 150 }`, "0 0 50"),
    (`rule r priority 1 { when day > 1  at most 30  at least 170 }`, "0 120 170"),
    (`rule r priority 1 { at most -5 }`, "0 150 200"),
    ("prefer -5", "0 150 200"),
  )
  expect spills(statements, [200, 200, 200]) == expected
}

test "a rule can look back on the spill, and on a value that needs it" {
  expect releases("before spill = 7  prefer spill[-1]", [400, 0, 0]) == "150 143 0"
  statements = "let gates = release - spill  before gates = 7  prefer gates[-1] + 1"
  expect releases(statements, [400, 0, 0]) == "150 9 10"
}

const flooded = `
  reservoir { capacity = 1000  start_storage = 1000  volume_per_flow = 1 }
  before release = 40
  rule fish priority 1 { at least 20 }
  rule banks priority 2 { ramp down 10 }
  `

test "a spill doesn't drain the reservoir" with scenarios {
  expected = """
    date,inflow,release,decided_by,start_storage,inflow_volume,release_volume,end_storage,conflicts,spill
    2027-03-01,300,300,(full),1000,300,300,1000,,270
    2027-03-02,5,20,fish,1000,5,20,985,,0
    2027-03-03,5,20,fish,985,5,20,970,,0
    2027-03-04,5,20,fish,970,5,20,955,,0
    """
  with_tool(() => {
    write_file("rules", flooded)
    write_flows([300, 5, 5, 5])
    expect run_command("run rules flows --csv --show spill") == printed(expected)
  })
}

test "conflicts go by the whole release, so a flood may miss a ramp up each day" with scenarios {
  statements = `
    reservoir { capacity = 1000  start_storage = 940  volume_per_flow = 2 }
    before release = 50
    rule town priority 1 { at most 90 }
    rule banks priority 2 { ramp up 30  ramp down 10 }
    prefer if inflow > 140 then 500 else 0
    `
  expected = """
    date,inflow,release,decided_by,start_storage,inflow_volume,release_volume,end_storage,conflicts,spill
    2027-03-01,150,120,(full),940,300,240,1000,town asked for at most 90 but got 120 because the reservoir is full; banks asked for at most 80 but got 120 because the reservoir is full,40
    2027-03-02,130,130,(full),1000,260,260,1000,town asked for at most 90 but got 130 because the reservoir is full; banks asked for at most 110 but got 130 because the reservoir is full,60
    2027-03-03,130,130,(full),1000,260,260,1000,town asked for at most 90 but got 130 because the reservoir is full; banks asked for at most 100 but got 130 because the reservoir is full,70
    2027-03-04,10,50,banks,1000,20,100,920,,0
    2027-03-05,10,40,banks,920,20,80,860,,0
    """
  with_tool(() => {
    write_file("rules", statements)
    write_flows([150, 130, 130, 10, 10])
    expect run_command("run rules flows --csv --show spill") == printed(expected)
  })
}

test "a flood of two days doesn't drain the reservoir" with scenarios {
  statements = `
    reservoir { capacity = 1000  start_storage = 1000  volume_per_flow = 1 }
    before release = 40
    rule banks priority 1 { ramp up 10  ramp down 10 }
    prefer inflow
    `
  expected = """
    date,inflow,release,decided_by,start_storage,inflow_volume,release_volume,end_storage,conflicts,spill
    2027-03-01,40,40,(full),1000,40,40,1000,,0
    2027-03-02,300,300,(full),1000,300,300,1000,banks asked for at most 50 but got 300 because the reservoir is full,250
    2027-03-03,300,300,(full),1000,300,300,1000,banks asked for at most 60 but got 300 because the reservoir is full,240
    2027-03-04,20,50,banks,1000,20,50,970,,0
    2027-03-05,20,40,banks,970,20,40,950,,0
    2027-03-06,20,30,banks,950,20,30,940,,0
    2027-03-07,20,20,banks,940,20,20,940,,0
    """
  with_tool(() => {
    write_file("rules", statements)
    write_flows([40, 300, 300, 20, 20, 20, 20])
    expect run_command("run rules flows --csv --show spill") == printed(expected)
  })
}

test "a flood that the rules let through is ramped down from" with scenarios {
  statements = `
    reservoir { capacity = 1000  start_storage = 1000  volume_per_flow = 1 }
    before release = 20
    rule safety priority 1 { when inflow > 100  at least inflow }
    rule banks priority 2 { ramp down 100 }
    `
  expected = """
    date,inflow,release,decided_by,start_storage,inflow_volume,release_volume,end_storage,conflicts,spill
    2027-03-01,300,300,(full),1000,300,300,1000,,0
    2027-03-02,5,200,banks,1000,5,200,805,,0
    2027-03-03,5,100,banks,805,5,100,710,,0
    2027-03-04,5,0,(zero),710,5,0,715,,0
    """
  with_tool(() => {
    write_file("rules", statements)
    write_flows([300, 5, 5, 5])
    expect run_command("run rules flows --csv --show spill") == printed(expected)
  })
}

test "the spill before the run, and values that use the spill" with scenarios {
  statements = `
    reservoir { capacity = 500  start_storage = 400  volume_per_flow = 0.5 }
    before release = 200
    before spill = 150
    let gates = release - spill
    rule banks priority 1 { ramp down 10 }
    rule make_room priority 2 { when max(spill[-1..-1]) > 160  at least 75.5 }
    `
  expected = """
    date,inflow,release,decided_by,start_storage,inflow_volume,release_volume,end_storage,conflicts,spill,gates
    2027-03-01,10,40,banks,400,5,20,385,,0,40
    2027-03-02,500,270,(full),385,250,135,500,,240,30
    2027-03-03,10,75.5,make_room,500,5,37.75,467.25,,0,75.5
    2027-03-04,10,65.5,banks,467.25,5,32.75,439.5,,0,65.5
    """
  with_tool(() => {
    write_file("rules", statements)
    write_flows([10, 500, 10, 10])
    expect run_command("run rules flows --csv --show spill --show gates") == printed(expected)
  })
}

test "a day's spill is explained, unless it's 0" with scenarios {
  expected = """
    On 2027-03-01 the release is 300, decided by (full).

    inflow       300
    storage      1000
    end_storage  1000
    spill        270

    priority  rule         asks for     leaves
              (reservoir)               300 to 1300
           1  fish         at least 20  300 to 1300
           2  banks        at least 30  300 to 1300
              (preferred)  0            300
    """
  with_tool(() => {
    write_file("rules", flooded)
    write_flows([300, 5])
    expect run_command("explain rules flows 2027-03-01") == printed(expected)
    expect not run_command("explain rules flows 2027-03-02").stdout.contains("spill")
    write_file("rules", flooded + " let gates = release - spill")
    expect run_command("explain rules flows 2027-03-01").stdout.lines()[4..7]
      == ["end_storage  1000", "spill        270", "gates        30"]
  })
}

test "a negative spill before the run is refused" with scenarios {
  with_tool(() => {
    write_file("rules", "before spill = -300\n{flooded}")
    expect run_command("check rules")
      == refused("rules:1:8: 'before spill' can't be negative\n  before spill = -300\n         ^")
  })
}

type Flood = Int where 400 <= it <= 1_000_000
type Gentle = Int where 0 <= it <= 100

test "the size of a flood that spills makes no difference to the next day's ramp down" (
  flood: Flood,
  chosen: Gentle,
  ramp: Gentle,
) {
  statements = """
    before release = 0
    rule gates priority 1 \{ when day == 1  {each("at least", "exactly")} {chosen} }
    rule banks priority 2 \{ ramp down {ramp} }
    """
  expect days_of(statements, [flood, 0])[1].decision.release == Number(max(chosen - ramp, 0))
}

data WetDay { inflow: Flood, preferred: Gentle }

// A lake with room for the flood spills nothing, so it shows where the rules put the gates.
test "however long a flood spills, the gates move as they would if it all fitted" (
  flood: List<WetDay>,
  up: Gentle,
  down: Gentle,
  spilled_before: Gentle,
) {
  (setting, unit) = each(("", 1), ("release_step = 5", 5))
  var preferred = ""
  for i, day in flood {
    preferred.add("if n == {i + 1} then {day.preferred * unit} else ")
  }

  statements = """
    let n = n[-1] + 1  before n = 0
    prefer {preferred} {each(0, 1000)}
    rule banks priority 1 \{ ramp up {up * unit}  ramp down {down * unit} }
    reservoir \{ start_storage = 1e9  volume_per_flow = 1  {setting}
    """
  before = "before release = {40 + spilled_before}  before spill = {spilled_before}"
  inflows = flood.map(day => Int(day.inflow)) + [0, 0]
  full = days_of(statements, inflows, "capacity = 1e9 }  {before}")
  roomy = days_of(statements, inflows, "capacity = 9e12 }  before release = 40")
  for i, day in full {
    expect day.decision.unrounded - day.spill == roomy[i].decision.release
  }
}

test "with a step, a flood that spills never raises the next day's ramp down" (
  flood: Flood,
  chosen: Gentle,
  ramp: Gentle,
) {
  statements = """
    before release = 0
    prefer if day == 1 then {chosen} else 0
    rule banks priority 1 \{ ramp down {if 0 < ramp < 5 { 5 } else { ramp }} }
    """
  expect stepped_days(statements, [flood, 0])[1].decision.unrounded
    <= stepped_days(statements, [0, 0])[1].decision.unrounded
}

test "a ramp down leaves out the rounding of a spill, but no other rounding" {
  statements = `before release = 40  rule banks priority 1 { ramp down 10 }`
  days = stepped_days(statements, [551, 0])
  expect days.map(day => day.decision.release) == [305, 20] and days[0].spill == 271

  // The preferred flow lets this flood through, so nothing spills.
  passed = stepped_days(statements + " prefer inflow - 250", [551, 0])
  expect passed.map(day => day.decision.release) == [305, 295] and passed[0].spill == 0
  expect stepped_days(statements + " before spill = 15", [0])[0].decision.release == 15
}

test "a ramp up leaves out the spill with a step too, and on the first day" with scenarios {
  statements = `
    reservoir { capacity = 1000  start_storage = 990  volume_per_flow = 1  release_step = 5 }
    before release = 200
    before spill = 180
    rule banks priority 1 { ramp up 10  ramp down 10 }
    prefer if day < 4 then 250 else 0
    `
  expected = """
    date,inflow,release,decided_by,start_storage,inflow_volume,release_volume,end_storage,conflicts,spill
    2027-03-01,30,30,banks,990,30,30,990,,0
    2027-03-02,311,301,(full),990,311,301,1000,banks asked for at most 40 but got 301 because the reservoir is full,261
    2027-03-03,100,100,(full),1000,100,100,1000,banks asked for at most 50 but got 100 because the reservoir is full,50
    2027-03-04,0,40,banks,1000,0,40,960,,0
    """
  with_tool(() => {
    write_file("rules", statements)
    write_flows([30, 311, 100, 0])
    expect run_command("run rules flows --csv --show spill") == printed(expected)
  })
}

test "a look back gives the whole release and the spill, though a ramp starts from less"
    with scenarios {
  statements = `
    reservoir { capacity = 1000  start_storage = 1000  volume_per_flow = 1  release_step = 5 }
    before release = 40
    before spill = 0
    let last_release = release[-1]
    let last_spill = spill[-1]
    rule banks priority 1 { ramp down 10 }
    `
  readings = """
    date,inflow
    2027-03-01,301
    2027-03-02,207
    2027-03-03,0
    2027-03-04,0
    """
  expected = """
    date,inflow,release,decided_by,start_storage,inflow_volume,release_volume,end_storage,conflicts,spill,last_release,last_spill
    2027-03-01,301,305,(full),1000,301,305,996,,271,40,0
    2027-03-02,207,205,(full),996,207,205,998,,183,305,271
    2027-03-03,0,10,banks,998,0,10,988,,0,205,183
    2027-03-04,0,0,(zero),988,0,0,988,,0,10,0
    """
  with_tool(() => {
    write_file("rules", statements)
    write_file("flows", readings)
    expect run_command("run rules flows --csv --show spill --show last_release --show last_spill")
      == printed(expected)
  })
}

test "the day after a spill in steps explained, with a loss and a withdrawal" with scenarios {
  statements = `
    reservoir { capacity = 1000  start_storage = 1000  volume_per_flow = 1  release_step = 5 }
    before release = 40
    loss seepage = 2
    rule banks priority 1 { ramp down 10  ramp up 400 }
    withdrawal city priority 2 { take 30  above 960 }
    rule boats priority 3 { when day == 1  at least 10 }
    prefer 53 - city * 2
    `
  readings = """
    date,inflow
    2027-03-01,333
    2027-03-02,0
    """
  expected = """
    On 2027-03-02 the release is 25, decided by (preferred).

    inflow       0
    storage      996
    end_storage  955
    seepage      2
    city         14

    priority  rule         asks for       leaves
              (reservoir)                 0 to 980
           1  banks        at least 20    20 to 980
           1  banks        at most 430    20 to 430
           3  boats        nothing today
              (preferred)  25             25

    Conflicts
    city asked for 30 but got 14 because of banks
    """
  with_tool(() => {
    write_file("rules", statements)
    write_file("flows", readings)
    expect run_command("explain rules flows 2027-03-02") == printed(expected)
  })
}
