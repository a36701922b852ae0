// How a run's releases are rounded to the `release_step`. One day's rounding is in priority.tests.
import server/scenarios { run_command, write_file }
import ./helpers { stepped_days }
import ./main { printed, with_tool, write_flows }

test "rounding neither overfills the reservoir nor takes water that it doesn't have" {
  wet = stepped_days("", [287])[0]
  expect wet.decision.release == 40 and wet.decision.decided_by == :full and wet.account.end == 994

  dry = stepped_days("prefer 99", [-236])[0]
  expect dry.decision.release == 10 and dry.decision.decided_by == :empty and dry.account.end == 8
}

test "a rule that can't be met still gets the nearest flow, though that's between steps" {
  expect stepped_days(`rule town priority 1 { at most 30 }`, [288])[0].decision.release == 38
  expect stepped_days(`rule fish priority 1 { at least 20 }`, [-238])[0].decision.release == 12
}

test "rounding isn't a spill" {
  expect stepped_days("prefer 37", [each(0, 286, 287)])[0].spill == 0
  expect stepped_days("prefer 12", [287])[0].spill == 25
}

test "water that a withdrawal left for a higher rule isn't rounded away" {
  statements = `rule fish priority 1 { at least 12 }  withdrawal city priority 2 { take 999 }`
  day = stepped_days(statements, [0])[0]
  expect day.decision.release == 12 and day.draws == [238]
}

const stepped = `
  reservoir { capacity = 1000  start_storage = 500  volume_per_flow = 2  release_step = 5 }
  rule town priority 1 { at most 60 }
  rule fish priority 2 { at least 10 }
  prefer inflow
  `

test "the release is given in the gate's steps" with scenarios {
  expected = """
    date        inflow  release  end storage  decided by   unmet
    2027-05-01   37.40    35.00       504.80  (preferred)
    2027-05-02   37.50    40.00       499.80  (preferred)
    2027-05-03   45.00    45.00       499.80  (preferred)
    2027-05-04    3.00    10.00       485.80  fish
    2027-05-05   90.00    60.00       545.80  town

    No conflicts.

    Days decided
    town         1
    fish         1
    (preferred)  3

    Water account, in volumes
      start storage    500
    + inflow         425.8
    - release          380
    = end storage    545.8
    """
  with_tool(() => {
    write_file("rules", stepped)
    write_flows([37.4, 37.5, 45, 3, 90], month: 5)
    expect run_command("run rules flows") == printed(expected)
  })
}

test "a report of days that a step moves, and days that it can't" with scenarios {
  statements = `
    reservoir { capacity = 1000  start_storage = 500  volume_per_flow = 1  release_step = 5 }
    rule fish priority 1 { at least 12 }
    rule works priority 2 { when day == 2  at most 14 }
    rule town priority 3 { at most 64 }
    rule boats priority 4 { when day == 4  at least 70 }
    prefer inflow
    `
  readings = """
    date,inflow
    2027-05-01,0
    2027-05-02,13
    2027-05-03,63
    2027-05-04,0
    """
  expected = """
    date        inflow  release  end storage  decided by   unmet
    2027-05-01    0.00    15.00       485.00  fish
    2027-05-02   13.00    13.00       485.00  (preferred)
    2027-05-03   63.00    60.00       488.00  (preferred)
    2027-05-04    0.00    64.00       424.00  town         boats

    Conflicts
    2027-05-04  boats asked for at least 70 but got 64 because of town

    Days decided
    fish         1
    works        0
    town         1
    boats        0
    (preferred)  2

    Water account, in volumes
      start storage  500
    + inflow          76
    - release        152
    = end storage    424
    """
  with_tool(() => {
    write_file("rules", statements)
    write_file("flows", readings)
    expect run_command("run rules flows") == printed(expected)
  })
}

test "look backs and ramps go by the rounded release" with scenarios {
  statements = `
    reservoir { release_step = 5  capacity = 1000  start_storage = 500  volume_per_flow = 1 }
    before release = 20
    let change = release - release[-1]
    rule banks priority 1 { ramp up 10  ramp down 10 }
    rule boats priority 2 { when day == 5  at least 50 }
    prefer inflow
    `
  expected = """
    date,inflow,release,decided_by,start_storage,inflow_volume,release_volume,end_storage,conflicts,change,spill
    2027-05-01,23,25,(preferred),500,23,25,498,,5,0
    2027-05-02,50,35,banks,498,50,35,513,,10,0
    2027-05-03,31,30,(preferred),513,31,30,514,,-5,0
    2027-05-04,0,20,banks,514,0,20,494,,-10,0
    2027-05-05,12,30,banks,494,12,30,476,boats asked for at least 50 but got 30 because of banks,10,0
    """
  with_tool(() => {
    write_file("rules", statements)
    write_flows([23, 50, 31, 0, 12], month: 5)
    expect run_command("run rules flows --csv --show change --show spill") == printed(expected)
  })
}

test "losses and withdrawals aren't rounded to the step" with scenarios {
  statements = `
    reservoir { capacity = 120  release_step = 0.25  start_storage = 84  volume_per_flow = 0.0864 }
    loss seepage = 0.11
    rule fish priority 1 { at least 1.5 }
    withdrawal city priority 2 { take 1.3 }
    prefer inflow - seepage - city
    `
  expected = """
    date,inflow,release,decided_by,start_storage,inflow_volume,release_volume,seepage_volume,city_volume,end_storage,conflicts,seepage,city
    2027-05-01,10,8.5,(preferred),84,0.864,0.7344,0.009504,0.11232,84.007776,,0.11,1.3
    2027-05-02,5.535,4.25,(preferred),84.007776,0.478224,0.3672,0.009504,0.11232,83.996976,,0.11,1.3
    2027-05-03,5.53,4,(preferred),83.996976,0.477792,0.3456,0.009504,0.11232,84.007344,,0.11,1.3
    2027-05-04,2,1.5,fish,84.007344,0.1728,0.1296,0.009504,0.11232,83.92872,,0.11,1.3
    """
  with_tool(() => {
    write_file("rules", statements)
    write_flows([10, 5.535, 5.53, 2], month: 5)
    expect run_command("run rules flows --csv --show seepage --show city") == printed(expected)
  })
}

test "a rounded day is explained with the preferred flow as it was worked out" with scenarios {
  expected = """
    On 2027-05-02 the release is 40, decided by (preferred).

    inflow       37.5
    storage      504.8
    end_storage  499.8

    priority  rule         asks for     leaves
              (reservoir)               0 to 289.9
           1  town         at most 60   0 to 60
           2  fish         at least 10  10 to 60
              (preferred)  37.5         40
    """
  with_tool(() => {
    write_file("rules", stepped)
    write_flows([37.4, 37.5, 45, 3, 90], month: 5)
    expect run_command("explain rules flows 2027-05-02") == printed(expected)
  })
}

test "'release_step' can still be a name" with scenarios {
  statements = `
    reservoir { capacity = 1000  start_storage = 500  volume_per_flow = 1  release_step = 4 }
    let release_step = 7
    prefer inflow + release_step
    `
  expected = """
    date,inflow,release,decided_by,start_storage,inflow_volume,release_volume,end_storage,conflicts,release_step
    2027-05-01,10,16,(preferred),500,10,16,494,,7
    2027-05-02,11,20,(preferred),494,11,20,485,,7
    """
  with_tool(() => {
    write_file("rules", statements)
    write_flows([10, 11], month: 5)
    expect run_command("run rules flows --csv --show release_step") == printed(expected)
  })
}

test "a release_step that's 0, given twice or used as a value is refused" with scenarios {
  (ending, message) = each(
    ("release_step = 0 }", "2:16: the release_step must be above 0"),
    ("release_step = 5  release_step = 5 }", "2:19: 'release_step' is already set"),
    ("release_step = 5 }  prefer release_step", "2:28: 'release_step' isn't defined"),
  )
  start = `reservoir { capacity = 100  start_storage = 50  volume_per_flow = 1`
  with_tool(() => {
    write_file("rules", "{start}\n{ending}")
    result = run_command(each("check rules", "run rules flows"))
    expect result.exit_code == 1 and result.stdout == ""
    expect result.stderr.lines()[0] == "sluice: rules:{message}"
  })
}
