// How conflicts and mistakes are worded.
import server/scenarios { run_command, write_file }
import ./helpers { site }
import ./main { printed, refused, with_tool }

test "each other reason for a conflict" with scenarios {
  (limits, reason) = each(
    ("at least 900", "at least 900 but got 270 because the reservoir is empty"),
    ("at most -1", "at most -1 but got 0 because a release can't be negative"),
    ("at most 1 at least 2", "at least 2 but got 1 because of its own earlier limit"),
  )
  with_tool(() => {
    write_file("rules", site + "rule a priority 1 \{ {limits} }")
    expect run_command("run rules flows --csv").stdout.lines()[1].ends_with(",a asked for {reason}")
  })
}

test "a conflict isn't blamed on a rule that narrowed nothing" with scenarios {
  statements = `
    reservoir { capacity = 100  start_storage = 100  volume_per_flow = 1 }
    rule gates priority 1 { at most 10 }
    rule town priority 2 { at most 15 }
    rule flush priority 3 { at least 30 }
    `
  with_tool(() => {
    write_file("rules", statements)
    expect run_command("run rules flows").stdout.lines()[6..9] == [
      "2027-01-01  gates asked for at most 10 but got 20 because the reservoir is full",
      "2027-01-01  town asked for at most 15 but got 20 because the reservoir is full",
      "2027-01-01  flush asked for at least 30 but got 20 because of gates",
    ]
  })
}

test "a rule that misses several limits has a conflict for each, but is unmet once" with scenarios {
  with_tool(() => {
    write_file("rules", site + `rule a priority 1 { at most 1  at least 2  at least 3 }`)
    lines = run_command("run rules flows").stdout.lines()
    expect lines[1] == "2027-01-01   20.00     1.00       538.00  a           a"
    expect lines[6..8] == [
      "2027-01-01  a asked for at least 2 but got 1 because of its own earlier limit",
      "2027-01-01  a asked for at least 3 but got 1 because of its own earlier limit",
    ]
  })
}

test "a mistake in the rules is pointed at" with scenarios {
  with_tool(() => {
    expect run_command("check rules") == printed("No mistakes found in 3 rules.")
    write_file("rules", "\u{feff}{site}\tprefer inflw * 2 # é\r\n")
    expect run_command(each("check rules", "run rules flows"))
      == refused("rules:2:9: 'inflw' isn't defined\n   prefer inflw * 2 # é\n          ^")
  })
}

test "a mistake on the first line is pointed at" with scenarios {
  with_tool(() => {
    write_file("rules", "prefer rain\n{site}")
    expect run_command("check rules")
      == refused("rules:1:8: 'rain' isn't defined\n  prefer rain\n         ^")
  })
}
