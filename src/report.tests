// The report that `run` prints.
import server/scenarios { CommandResult, run_command, write_file }
import ./helpers { site }
import ./main { printed, with_tool }

test "a run as a report" with scenarios {
  expected = """
    date        inflow  release  end storage  decided by  unmet
    2027-01-01   20.00    10.50       519.00  fish
    2027-01-02   30.25   100.00       379.50  channel     farms
    2027-01-03  500.00   189.75      1000.00  (full)      channel

    Conflicts
    2027-01-02  farms asked for at least 150 but got 100 because of channel
    2027-01-03  channel asked for at most 100 but got 189.75 because the reservoir is full

    Days decided
    channel  1
    farms    0
    fish     1
    (full)   1

    Water account, in volumes
      start storage     500
    + inflow         1100.5
    - release         600.5
    = end storage      1000
    """
  with_tool(() => { expect run_command("run rules flows") == printed(expected) })
}

test "the table can have fewer places" with scenarios {
  with_tool(() => {
    write_file("rules", site + "prefer 200.5")
    report = run_command("run rules flows --places 0").stdout
    expect report.lines()[1] == "2027-01-01      20      201          139  (preferred)"
    expect report.contains("\nNo conflicts.\n")
    expect run_command("run rules flows --places 7").exit_code == 2
  })
}

test "named values can be shown" with scenarios {
  with_tool(() => {
    write_file("rules", site + "prefer 1  let river = release + inflow / 3  let wet = inflow > 25")
    report = run_command("run rules flows --show river --show wet").stdout.lines()[..3].join("\n")
    expect report == """
      date        inflow  release  end storage   river    wet  decided by   unmet
      2027-01-01   20.00     1.00       538.00    7.67  false  (preferred)
      2027-01-02   30.25     1.00       596.50   11.08   true  (preferred)
      """
    expect run_command("run rules flows --csv --show river --show wet").stdout.lines()[2]
      == "2027-01-02,30.25,1,(preferred),538,60.5,2,596.5,,11.083333,true"
    expect run_command("run rules flows --show rain")
      == CommandResult { exit_code: 2, stderr: "sluice: --show: there's no value named 'rain'\n" }
  })
}
