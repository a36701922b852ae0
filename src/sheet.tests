// The CSV that `run --csv` prints.
import server/scenarios { CommandResult, run_command, write_file }
import ./helpers { site }
import ./main { printed, with_tool }

test "a run as CSV" with scenarios {
  expected = """
    date,inflow,release,decided_by,start_storage,inflow_volume,release_volume,end_storage,conflicts
    2027-01-01,20,10.5,fish,500,40,21,519,
    2027-01-02,30.25,100,channel,519,60.5,200,379.5,farms asked for at least 150 but got 100 because of channel
    2027-01-03,500,189.75,(full),379.5,1000,379.5,1000,channel asked for at most 100 but got 189.75 because the reservoir is full
    """
  with_tool(() => {
    expect run_command("run rules flows --csv") == printed(expected)
  })
}

test "a CSV can't have two columns of one name, though the table can" with scenarios {
  (options, name) = each(
    ("--show release_volume", "release_volume"),
    ("--show date", "date"),
    ("--show conflicts", "conflicts"),
    ("--show storage --show inflow", "inflow"),
    ("--show storage --show day --show storage", "storage"),
  )
  with_tool(() => {
    write_file("rules", site + "let release_volume = release * 2  let date = 1  let conflicts = 0")
    expect run_command("run rules flows --csv {options}") == CommandResult {
      exit_code: 2,
      stderr: "sluice: --show: the CSV already has a column named '{name}'\n",
    }

    expect run_command("run rules flows {options}").exit_code == 0
  })
}

test "a column's name may be nearly that of another" with scenarios {
  with_tool(() => {
    write_file("rules", site + "let Release = 1  let release_volume = 2")
    expect run_command("run rules flows --csv --show Release --show storage").stdout
      .lines()[0]
      .ends_with(",release_volume,end_storage,conflicts,Release,storage")
  })
}
