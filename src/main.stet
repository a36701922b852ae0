// The sluice command. It reads the files and prints the result, and nothing else uses a port.
import cli
import io
import time { Date }
import ./explanation
import ./inflows { Inflows }
import ./plan { Plan }
import ./report
import ./sheet
import ./simulation { Run }
import ./wording

// Simulates a reservoir's release rules, day by day.
type Command =
  // print each day's release, storage and deciding rule
  | run(rules: cli.File, inflows: cli.File, RunOptions)
  // show how each rule narrowed one day's release
  | explain(rules: cli.File, inflows: cli.File, date: Date)
  // look for mistakes in the rules, without running them
  | check(rules: cli.File)

data RunOptions {
  csv: Bool,                  // print CSV, with every number exact
  show: List<Text>,           // add a column for this named value
  places: report.Places = 2,  // how many decimal places the table has
}

RunOptions is cli.Cli { show as "--show NAME" }
Command is cli.Cli

table Cause   | exit_code: u8 {
  mistake     | 1
  usage       | 2
  unreadable  | 2
  output_lost | 3
}

data Failure { cause: Cause, message: Text }

data TextFile { name: Text, text: Text }

fn read(file: cli.File) -> TextFile {
  text = io.read_text(file.path()) catch e { fail Failure { cause: :unreadable, message: "{e}" } }
  TextFile { name: file.text(), text: text.trim_prefix("\u{feff}") }
}

fn TextFile.mistake(self, at: Size, message: Str) -> Failure {
  Failure { cause: :mistake, message: wording.mistake(@name, @text, at, message) }
}

fn compile(rules: TextFile) -> Plan {
  plan.compile(rules.text) catch e { fail rules.mistake(e.at, e.message) }
}

fn read_inflows(file: TextFile, plan: Plan) -> Inflows {
  all = inflows.read(file.text, plan.inputs.map(input => input.name)) catch e {
    fail Failure { cause: :mistake, message: "{file.name}:{e.line}: {e.message}" }
  }

  if all.rounded_count > 0 {
    count = all.rounded_count.with_noun("number", "numbers")
    io.print_error("sluice: {file.name}: rounded {count} to 6 decimal places")
  }

  all
}

fn simulate_days(rules: TextFile, plan: Plan, rows: [inflows.Row]) -> Run {
  simulation.run(plan, rows) catch stop {
    message = "on {stop.date}, {stop.message}"
    fail stop.at.map(at => rules.mistake(at, message)) else Failure { cause: :mistake, message }
  }
}

fn run(rules_file: cli.File, inflows_file: cli.File, options: RunOptions) -> Text {
  rules = read(rules_file)
  compiled = compile(rules)
  if options.show.first_where(name => not compiled.scope.values.has(name)) is some(unknown) {
    fail Failure { cause: :usage, message: "--show: there's no value named '{unknown}'" }
  }

  if options.csv and sheet.repeated_column(compiled, options.show) is some(name) {
    fail Failure { cause: :usage, message: "--show: the CSV already has a column named '{name}'" }
  }

  result = simulate_days(rules, compiled, read_inflows(read(inflows_file), compiled).rows)
  if options.csv { return sheet.text(compiled, result, options.show) }
  report.text(compiled, result, options.show, options.places)
}

// Later days aren't run, so the days that lead up to a stop can still be explained.
fn explain(rules_file: cli.File, inflows_file: cli.File, date: Date) -> Text {
  rules = read(rules_file)
  compiled = compile(rules)
  rows = read_inflows(read(inflows_file), compiled).rows
  index = rows.find_where(row => row.date == date)
    else fail Failure { cause: :usage, message: "{inflows_file.text()} has no row for {date}" }
  explanation.text(compiled, simulate_days(rules, compiled, rows[..index + 1]))
}

fn check(rules_file: cli.File) -> Text {
  count = compile(read(rules_file)).rules.size
  "No mistakes found in {count.with_noun("rule", "rules")}.\n"
}

// Returns all that a command prints, so a run that stops partway prints no results.
fn output_of(command: Command) -> Text {
  match command {
    :run(rules, inflows, options) => run(rules, inflows, options)
    :explain(rules, inflows, date) => explain(rules, inflows, date)
    :check(rules) => check(rules)
  }
}

fn print(output: Str) {
  io.with_stdout(add => add(output)) catch e {
    fail Failure { cause: :output_lost, message: "the output is incomplete: {e}" }
  }
}

fn main() -> u8 {
  command = cli.read<Command>("sluice") catch e { return cli.report(e) }
  print(output_of(command)) catch failure {
    io.print_error("sluice: {failure.message}")
    return failure.cause.exit_code
  }

  0
}
