// One day in full: its values, and how each rule in turn narrowed the range.
import unicode
import ./builtin { Builtin }
import ./history { History }
import ./number { Number, show }
import ./plan { Plan }
import ./priority { Range }
import ./question { Question }
import ./simulation { Run }
import ./wording

// Explains the last day of a run.
pub fn text(plan: Plan, run: Run) -> Text {
  day = run.days[run.days.size - 1]
  decider = wording.source_name(plan, day.decision.decided_by)
  var sections: List<Text> = [
    "On {day.date} the release is {show(day.decision.release)}, decided by {decider}.\n",
    values(plan, run.history),
    narrowing(plan, run.last_question(plan), day.decision.release),
  ]

  conflicts = wording.conflicts(plan, day)
  if not conflicts.is_empty() { sections.push("Conflicts\n{conflicts.join("\n")}\n") }
  sections.join("\n")
}

fn values(plan: Plan, history: History) -> Text {
  var rows = List<List<Text>>()
  for name, value in plan.scope.values {
    amount = history.today(value.slot)
    is_listed = match Builtin.from_name(name) {
      none | some(:inflow | :storage | :end_storage) => true
      some(:spill) => amount != 0
      else => false  // The other built-in values are plain from the date or the rules file.
    }

    if is_listed { rows.push([name, wording.value(value, amount, show)]) }
  }

  unicode.format_table(rows, [])
}

fn narrowing(plan: Plan, question: Question, release: Number) -> Text {
  var range = question.possible
  var rows: List<List<Text>> = [
    ["priority", "rule", "asks for", "leaves"],
    ["", "(reservoir)", "", flows(range)],
  ]
  for position, rule in plan.rules {
    demands = question.demands.filter(demand => demand.rule == position)
    if demands.is_empty() { rows.push(["{rule.priority}", rule.name, "nothing today"]) }
    for demand in demands {
      note = if range.obstacle(demand) is none { "" } else { "conflict" }
      range = range.narrowed(demand)
      asked = "{demand.side.words} {show(demand.flow)}"
      rows.push(["{rule.priority}", rule.name, asked, flows(range), note])
    }
  }

  rows.push(["", "(preferred)", show(question.preferred), show(release)])
  unicode.format_table(rows, [:right])
}

fn flows(range: Range) -> Text {
  (low, high) = (range.low.flow, range.high.flow)
  if low == high { show(low) } else { "{show(low)} to {show(high)}" }
}
