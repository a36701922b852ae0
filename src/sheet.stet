// A run as CSV, with every number exact.
import csv
import ./number { show }
import ./plan { Plan }
import ./simulation { Day }
import ./wording

const header: List<Text> = [
  "date",
  "inflow",
  "release",
  "decided_by",
  "start_storage",
  "inflow_volume",
  "release_volume",
  "end_storage",
  "conflicts",
]

pub fn text(plan: Plan, days: [Day]) -> Text {
  // Every cell is a number, a date or made of names, so none can be a spreadsheet's formula.
  var writer = csv.Writer.for_programs(',', line_ending: :lf)
  writer.write_row(header)
  for day in days {
    writer.write_row([
      "{day.date}",
      show(day.inflow),
      show(day.decision.release),
      wording.source_name(plan, day.decision.decided_by),
      show(day.account.start),
      show(day.account.inflow),
      show(day.account.release),
      show(day.account.end),
      wording.conflicts(plan, day.decision).join("; "),
    ])
  }

  writer.take_text()
}
