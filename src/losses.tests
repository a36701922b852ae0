import server/scenarios { CommandResult, run_command, write_file }
import ./helpers { days_of, draws, releases, site, spills }
import ./main { printed, with_tool }
import ./simulation { Stop }

test "each loss is cut to what the earlier ones left, and a gain is never cut" {
  var water: Number = 10
  expect take_from(edit water, [4, -3, 5]) == [4, -3, 5] and water == 1
  expect take_from(edit water, [4, 2, -3]) == [1, 0, -3] and water == 0
}

test "losses go in written order, after every gain, and have no conflict" {
  statements = "loss b = 200  loss a = 100  loss rain = -20"
  expect draws(statements, [0, 5]) == "200 70 -20, 25 0 -20"
  expect days_of(statements, [0, 5]).all(day => day.decision.conflicts.is_empty())
}

test "a gain can make up for a negative inflow" {
  expect draws("loss seepage = 9  loss rain = -20", [-270]) == "0 -20"
  expect days_of("loss rain = -20", [-271]) fails Stop {
    message: "the negative inflow takes more water than the reservoir holds",
    ..,
  }
}

test "a loss's name gives what was really lost, today or earlier" {
  statements = `
    let river = release + half  prefer half  let half = a / 2
    loss a = more  let more = a[-1] * 2  before a = 25
    `
  expect draws(statements, [0, 0, 0, 90]) == "50, 100, 25, 50"
  expect releases(statements, [0, 0, 0, 90]) == "25 50 0 25"
}

test "a loss lessens an overflow, and leaves 'inflow' as it was" {
  expect spills("loss a = 30  prefer inflow / 100", [400]) == "116"
}

test "a loss may be as large as a number can be, but not a gain" {
  expect draws("loss a = 9e12  loss b = 9e12", [0]) == "250 0"
  expect days_of("loss a = -9e12  loss b = {each("9e12", "-9e12")}", [0]) fails Stop {
    message: "the water is too much to count, so use larger units",
    ..,
  }
}

test "losses are cut to the water there is, and rain can fill the reservoir" with scenarios {
  statements = `
    reservoir { capacity = 100  start_storage = 10  volume_per_flow = 0.5 }
    input shower
    loss seepage = 4
    loss evaporation = 6 + storage / 5
    loss rain = -shower
    rule fish priority 1 { at least 9 - seepage }
    `
  inflows = """
    date,inflow,shower
    2027-08-01,1,0
    2027-08-02,2,0
    2027-08-03,-2,5
    2027-08-04,0,230
    """
  expected = """
    date,inflow,release,decided_by,start_storage,inflow_volume,release_volume,seepage_volume,evaporation_volume,rain_volume,end_storage,conflicts,evaporation,spill
    2027-08-01,1,5,fish,10,0.5,2.5,2,4,0,2,,8,0
    2027-08-02,2,0,(empty),2,1,0,2,1,0,0,fish asked for at least 5 but got 0 because the reservoir is empty,2,0
    2027-08-03,-2,0,(empty),0,-1,0,1.5,0,-2.5,0,fish asked for at least 6 but got 0 because the reservoir is empty,0,0
    2027-08-04,0,20,(full),0,0,10,2,3,-115,100,,6,15
    """
  with_tool(() => {
    write_file("rules", statements)
    write_file("flows", inflows)
    expect run_command("run rules flows --csv --show evaporation --show spill") == printed(expected)
  })
}

test "a loss has a column in the table and a line in the water account" with scenarios {
  with_tool(() => {
    write_file("rules", site + "loss seepage = 4  loss rain = -1.5  let rain_volume = 0")
    lines = run_command("run rules flows").stdout.lines()
    expect lines[..2] == [
      "date        inflow  release  seepage   rain  end storage  decided by  unmet",
      "2027-01-01   20.00     0.00     4.00  -1.50       535.00  (zero)",
    ]
    expect lines.last_items(4) == [
      "- release         585.5",
      "- seepage            24",
      "- rain               -9",
      "= end storage      1000",
    ]
    expect run_command("run rules flows --csv --show rain_volume") == CommandResult {
      exit_code: 2,
      stderr: "sluice: --show: the CSV already has a column named 'rain_volume'\n",
    }
  })
}
