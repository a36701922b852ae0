// The command as a whole, and the helpers that run the real main on a simulated machine.
import server/scenarios { CommandResult, run_command, start_command, write_file }
import ./helpers { date_of, site }
import ./number { Number, show }

pub const rules = `
  rule channel priority 1 { at most 100 }
  rule farms priority 2 { when day == 2  at least 150 }
  rule fish priority 3 { at least 10.5 }
  `

const flows = "date,inflow\n2027-01-01,20\n2027-01-02,30.25\n2027-01-03,500\n"

// The machine begins with the files "rules" and "flows", which a test may write over.
pub fn with_tool(scene: fn()) {
  scenarios.run(main, autostart: false, files: [("rules", site + rules), ("flows", flows)], scene)
}

pub fn printed(lines: Str) -> CommandResult { CommandResult { stdout: "{lines}\n" } }

pub fn refused(message: Str) -> CommandResult {
  CommandResult { exit_code: 1, stderr: "sluice: {message}\n" }
}

// Writes a file of inflows, with a row for each day from the first of a month in 2027.
pub fn write_flows(inflows: [Number], month: Int = 3) {
  var text = "date,inflow\n"
  for offset, inflow in inflows {
    text.add("{date_of(offset, Date { year: 2027, month, day: 1 })},{show(inflow)}\n")
  }

  write_file("flows", text)
}

test "what's only near a mistake still runs" with scenarios {
  statements = `
    reservoir { capacity = 5000  start_storage = 4000  volume_per_flow = 1  release_step = 5 }
    before release = 0
    before storage = 0
    before end_storage = 5000
    before inflow = -3
    rule hold priority 1 { when day == 2  ramp up 0 }
    rule banks priority 2 { ramp up 5 }
    rule gentle priority 3 { when day > 9  ramp down day / 10 }
    prefer 100
    `
  readings = """
    date,inflow,stage
    2027-03-01,-99,-999
    2027-03-02,-999.5,-999
    2027-03-03,-998,-999
    """
  expected = """
    date,inflow,release,decided_by,start_storage,inflow_volume,release_volume,end_storage,conflicts
    2027-03-01,-99,5,banks,4000,-99,5,3896,
    2027-03-02,-999.5,5,hold,3896,-999.5,5,2891.5,
    2027-03-03,-998,10,banks,2891.5,-998,10,1883.5,
    """
  with_tool(() => {
    write_file("rules", statements)
    write_file("flows", readings)
    expect run_command("run rules flows --csv") == printed(expected)
  })
}

test "a run that stops names the day, and prints no results" with scenarios {
  with_tool(() => {
    write_file("rules", site + "prefer 1 / (3 - day)")
    expect run_command("run rules flows") == refused(
      "rules:2:10: on 2027-01-03, division by zero\n  prefer 1 / (3 - day)\n           ^"
    )
    write_file("flows", "date,inflow\n2027-01-01,-251")
    expect run_command("run rules flows")
      == refused("on 2027-01-01, the negative inflow takes more water than the reservoir holds")
  })
}

const readme: [u8] = embed "../README.md"
const small_rules: [u8] = embed "../example/small.rules"
const small_flows: [u8] = embed "../example/small.csv"

// Whether README.md has just these lines as one indented block, between paragraphs.
fn readme_shows(text: [u8]) -> Bool {
  lines = text.utf8_lossy().lines().map(line => if line.is_empty() { "\n" } else { "    {line}\n" })
  readme.contains(":\n\n{lines.join("")}\n")
}

test "README.md's first run is just as it's shown" with scenarios {
  expect readme_shows(small_rules) and readme_shows(small_flows)
  with_tool(() => {
    write_file("rules", small_rules)
    write_file("flows", small_flows)
    result = run_command("run rules flows")
    expect result.exit_code == 0 and result.stderr == "" and readme_shows(result.stdout)
  })
}

const example_rules: [u8] = embed "../example/alder.rules"
const example_flows: [u8] = embed "../example/april.csv"

// The example has every kind of statement, so it's also the sample that gets damaged to find
// panics.
test "the example" with scenarios {
  scenarios.run(
    main,
    autostart: false,
    files: [("rules", example_rules), ("flows", example_flows)],
    () => {
      lines = run_command("run rules flows --show pool").stdout.lines()
      expect lines[5] == "2027-04-05   95.00    38.03        90.48  228.47  (preferred)"
      expect lines[9] == "2027-04-09  110.00   112.00       119.83  233.50  town         riverbanks"
      expect run_command("explain rules flows 2027-04-19").stdout
        .starts_with("On 2027-04-19 the release is 22, decided by fish.")
    },
  )
}

test "a missing file or a wrong command exits with 2" with scenarios {
  with_tool(() => {
    expect run_command("run rules x")
      == CommandResult { exit_code: 2, stderr: "sluice: \"x\": no such file or folder\n" }
    expect run_command("run rules").exit_code == 2
    expect run_command("--help").stdout.contains("usage")
  })
}

test "either file may begin with a byte-order mark, but has to be UTF-8" with scenarios {
  (name, text) = each(("rules", site + rules), ("flows", flows))
  with_tool(() => {
    plain = run_command("run rules flows")
    write_file(name, "\u{feff}{text}")
    expect run_command("run rules flows") == plain and plain.exit_code == 0
    write_file(name, concat([text, [u8(0xff)]]))
    expect run_command("run rules flows")
      == CommandResult { exit_code: 2, stderr: "sluice: \"{name}\": it isn't UTF-8 text\n" }
  })
}

test "a reader that goes away ends the tool with 141" with scenarios {
  with_tool(() => {
    process = start_command("run rules flows")
    process.close_output()
    expect process.wait_for_exit(1m) == 141
  })
}
