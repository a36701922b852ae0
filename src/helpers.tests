// What the tests share for compiling and running rules. Those for the command are in main.tests.
import time { Date }
import ./expression
import ./history { History }
import ./inflows { Row }
import ./number { Number, show }
import ./plan { Plan }
import ./scope { Scope, Value }
import ./simulation { Day, Run }
import ./tokens

pub const site = "reservoir \{ capacity = 1000 start_storage = 500 volume_per_flow = 2 }\n"

// It's a Friday.
pub const new_year = Date { year: 2027, month: 1, day: 1 }

pub fn date_of(offset: Int, first: Date = new_year) -> Date {
  first.plus_days(offset) else panic("a run is short")
}

// Returns a row for each inflow, on one day after another.
pub fn rows_of(inflows: [Int], first: Date = new_year) -> List<Row> {
  List.filled_by(inflows.size, day => Row {
    date: date_of(day, first),
    inflow: Number(inflows[day]),
  })
}

pub data Trial { plan: Plan, run: Run }

// Compiles a whole rules file, and runs it.
pub fn run_rules(text: Str, rows: [Row]) -> Trial {
  compiled = plan.compile(text)
  Trial { run: simulation.run(compiled, rows), plan: compiled }
}

// Returns what a named value came to on each day.
pub fn Trial.values(self, name: Str) -> List<Number> {
  slot = @plan.scope.values[name].slot
  List.filled_by(@run.days.size, day => @run.history.on_day(slot, day))
}

// Runs some statements from the new year. `lake` is the rest of the file.
pub fn days_of(statements: Str, inflows: [Int], lake: Str = site) -> List<Day> {
  run_rules("{statements} {lake}", rows_of(inflows)).run.days
}

pub fn releases(statements: Str, inflows: [Int]) -> Text {
  days_of(statements, inflows).map(day => show(day.decision.release)).join(" ")
}

pub fn spills(statements: Str, inflows: [Int]) -> Text {
  run_rules("{statements} {site}", rows_of(inflows)).values("spill").map(show).join(" ")
}

// Returns each day's losses and withdrawals.
pub fn draws(statements: Str, inflows: [Int]) -> Text {
  days_of(statements, inflows).map(day => day.draws.map(show).join(" ")).join(", ")
}

// Returns the mistake in some statements, after the word that it points to.
pub fn refusal(statements: Str) -> Text {
  text = "{statements} {site}"
  _ = plan.compile(text) catch e { return "{text[e.at..].words().first() else ""}: {e.message}" }
  "accepted"
}

// Runs some statements with a step of 5.
pub fn stepped_days(statements: Str, inflows: [Int]) -> List<Day> {
  days_of(statements, inflows, site.replace("}", "release_step = 5 }"))
}

// Works out an expression in which x is 10 and wet is true.
pub fn answer(text: Str) -> Text {
  var scope = Scope {}, history = History.new(2)
  scope.values["x"] = Value { slot: 0, type: :number }
  scope.values["wet"] = Value { slot: 1, type: :condition }
  history.record(0, 10)
  history.record(1, 1)
  {
    var input = tokens.split(text)
    typed = scope.compile(expression.parse(edit input))
    if typed.type == :condition {
      "{typed.formula.holds(history)}"
    } else {
      number.show(typed.formula.value(history))
    }
  } catch e {
    "{e.at}: {e.message}"
  }
}
