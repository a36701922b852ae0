// What `explain` prints.
import server/scenarios { CommandResult, run_command, write_file }
import ./helpers { site }
import ./main { printed, rules, with_tool }

test "a day explained" with scenarios {
  expected = """
    On 2027-01-02 the release is 100, decided by channel.

    inflow       30.25
    storage      519
    end_storage  379.5
    fraction     0.519

    priority  rule         asks for       leaves
              (reservoir)                 0 to 289.75
           1  channel      at most 100    0 to 100
           2  farms        at least 150   100          conflict
           3  fish         at least 10.5  100
           9  flood        nothing today
              (preferred)  0              100

    Conflicts
    farms asked for at least 150 but got 100 because of channel
    """
  more = `
    let fraction = storage / capacity
    rule flood priority 9 { when 1 / (3 - day) > 5  at least 1 }
    `
  with_tool(() => {
    write_file("rules", "{site}{rules}\n{more}")
    expect run_command("explain rules flows 2027-01-02") == printed(expected)
    expect run_command("explain rules flows 2027-01-03").exit_code == 1
    expect run_command("explain rules flows 2027-01-04")
      == CommandResult { exit_code: 2, stderr: "sluice: flows has no row for 2027-01-04\n" }
  })
}
