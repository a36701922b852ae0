// A run as CSV, with every number exact.
import csv
import ./number { show }
import ./plan { Plan }
import ./simulation { Day, Run }
import ./wording

fn header(plan: Plan) -> List<Text> {
  var names: List<Text> = [
    "date", "inflow", "release", "decided_by", "start_storage", "inflow_volume", "release_volume",
  ]
  for draw in plan.draws() { names.push("{draw.name}_volume") }
  names + ["end_storage", "conflicts"]
}

// Returns the first of these names that would give the CSV two columns of one name.
pub fn repeated_column(plan: Plan, shown: [Text]) -> Text? {
  var taken = Set.of(header(plan))
  for name in shown {
    if taken.has(name) { return name }
    taken.add(name)
  }

  none
}

// `shown` names values that get a column each, after the usual ones.
pub fn text(plan: Plan, run: Run, shown: [Text]) -> Text {
  // Every cell is a number, a date or made of names, so none can be a spreadsheet's formula.
  var writer = csv.Writer.for_programs(',', line_ending: :lf)
  writer.write_row(header(plan) + shown)
  var cells = List<Text>()
  for index, day in run.days {
    cells.clear()
    add_usual_cells(edit cells, plan, day)
    for name in shown {
      value = plan.scope.values[name]
      cells.push(wording.value(value, run.history.on_day(value.slot, index), show))
    }

    writer.write_row(cells)
  }

  writer.take_text()
}

fn add_usual_cells(edit cells: List<Text>, plan: Plan, day: Day) {
  cells.push("{day.date}")
  for flow in [day.inflow, day.decision.release] { cells.push(show(flow)) }
  cells.push(wording.source_name(plan, day.decision.decided_by))

  account = day.account
  for volume in [account.start, account.inflow, account.release] { cells.push(show(volume)) }
  for volume in account.draws { cells.push(show(volume)) }
  cells.push(show(account.end))
  cells.push(wording.conflicts(plan, day).join("; "))
}
