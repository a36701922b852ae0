// The sluice command. It reads the files and prints the result, and nothing else uses a port.
import cli
import io
import ./inflows { Inflows }
import ./plan { Plan }
import ./report
import ./sheet
import ./simulation { Day }
import ./wording

// Simulates a reservoir's release rules, day by day.
type Command =
  // print each day's release, storage and deciding rule
  | run(rules: cli.File, inflows: cli.File, RunOptions)
  // look for mistakes in the rules, without running them
  | check(rules: cli.File)

data RunOptions {
  csv: Bool,                  // print CSV, with every number exact
  places: report.Places = 2,  // how many decimal places the table has
}

Command is cli.Cli

table Cause   | exit_code: u8 {
  mistake     | 1
  unreadable  | 2
  output_lost | 3
}

data Failure { cause: Cause, message: Text }

data TextFile { name: Text, text: Text }

fn read(file: cli.File) -> TextFile {
  text = io.read_text(file.path()) catch e { fail Failure { cause: :unreadable, message: "{e}" } }
  TextFile { name: file.text(), text: text.trim_prefix("\u{feff}") }
}

fn TextFile.mistake(self, at: Size, message: Str) -> Failure {
  Failure { cause: :mistake, message: wording.mistake(@name, @text, at, message) }
}

fn compile(rules: TextFile) -> Plan {
  plan.compile(rules.text) catch e { fail rules.mistake(e.at, e.message) }
}

fn read_inflows(file: TextFile, plan: Plan) -> Inflows {
  all = inflows.read(file.text, plan.inputs.map(input => input.name)) catch e {
    fail Failure { cause: :mistake, message: "{file.name}:{e.line}: {e.message}" }
  }

  if all.rounded_count > 0 {
    count = all.rounded_count.with_noun("number", "numbers")
    io.print_error("sluice: {file.name}: rounded {count} to 6 decimal places")
  }

  all
}

fn simulate_days(rules: TextFile, plan: Plan, rows: [inflows.Row]) -> List<Day> {
  simulation.run(plan, rows) catch stop {
    message = "on {stop.date}, {stop.message}"
    fail stop.at.map(at => rules.mistake(at, message)) else Failure { cause: :mistake, message }
  }
}

// Returns all that a command prints, so a run that stops partway prints no results.
fn output_of(command: Command) -> Text {
  match command {
    :run(rules_file, inflows_file, options) => {
      rules = read(rules_file)
      compiled = compile(rules)
      rows = read_inflows(read(inflows_file), compiled).rows
      days = simulate_days(rules, compiled, rows)
      if options.csv {
        sheet.text(compiled, days)
      } else {
        report.text(compiled, days, options.places)
      }
    }
    :check(rules_file) => {
      count = compile(read(rules_file)).rules.size
      "No mistakes found in {count.with_noun("rule", "rules")}.\n"
    }
  }
}

fn print(output: Str) {
  io.with_stdout(add => add(output)) catch e {
    fail Failure { cause: :output_lost, message: "the output is incomplete: {e}" }
  }
}

fn main() -> u8 {
  command = cli.read<Command>("sluice") catch e { return cli.report(e) }
  print(output_of(command)) catch failure {
    io.print_error("sluice: {failure.message}")
    return failure.cause.exit_code
  }

  0
}
