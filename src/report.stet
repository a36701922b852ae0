// A run as a person reads it: the days, the conflicts, who decided how often, how the withdrawals
// fared, and the water account.
import decimal
import unicode
import ./number { Number, show, show_units }
import ./plan { Plan }
import ./priority { Source }
import ./reservoir { Reservoir }
import ./simulation { Day, Run }
import ./withdrawals { Supply }
import ./wording

pub type Places = Int where 0 <= it <= number.places

// `shown` names values that get a column each. Only the table of days is rounded to `places`.
pub fn text(plan: Plan, run: Run, shown: [Text], places: Places) -> Text {
  var sections: List<Text> = [
    day_table(plan, run, shown, places),
    conflicts(plan, run.days),
    tally(plan, run.days),
  ]
  if not plan.withdrawals.is_empty() { sections.push(withdrawal_totals(plan, run.days)) }
  sections.push(balance(plan, run.days))
  sections.join("\n")
}

fn day_table(plan: Plan, run: Run, shown: [Text], places: Places) -> Text {
  var header: List<Text> = ["date", "inflow", "release"]
  for draw in plan.draws() { header.push(draw.name) }
  header.push("end storage")
  header.extend(shown)
  var alignments = List.filled(header.size, unicode.Align.right)
  alignments[0] = :left

  var rows: List<List<Text>> = [header + ["decided by", "unmet"]]
  for index, day in run.days {
    var cells = List<Text>()
    cells.reserve(rows[0].size)
    cells.push("{day.date}")
    for flow in [day.inflow, day.decision.release] { cells.push(rounded(flow, places)) }
    for flow in day.draws { cells.push(rounded(flow, places)) }
    cells.push(rounded(day.account.end, places))

    for name in shown {
      value = plan.scope.values[name]
      amount = run.history.on_day(value.slot, index)
      cells.push(wording.value(value, amount, exact => rounded(exact, places)))
    }

    cells.push(wording.source_name(plan, day.decision.decided_by))
    cells.push(wording.unmet_names(plan, day))
    rows.push(cells)
  }

  unicode.format_table(rows, alignments)
}

fn rounded(value: Number, places: Places) -> Text {
  count = value.units.mul_div(Int(10).pow(places), number.scale, :half_up)
    else panic("dropping places can't make a count larger")
  decimal.text(count, places)
}

fn conflicts(plan: Plan, days: [Day]) -> Text {
  var lines = ""
  for day in days {
    for conflict in wording.conflicts(plan, day) { lines.add("{day.date}  {conflict}\n") }
  }

  if lines.is_empty() { "No conflicts.\n" } else { "Conflicts\n{lines}" }
}

// Lists every rule, since one that never decides a day may be a mistake.
fn tally(plan: Plan, days: [Day]) -> Text {
  var counts = Map<Source?, Int>()
  for position in 0..plan.rules.size { counts[:rule(position)] = 0 }
  for day in days { counts.increment(day.decision.decided_by) }

  rows: List<List<Text>> =
    counts.map((source, count) => [wording.source_name(plan, source), "{count}"])
  "Days decided\n{unicode.format_table(rows, [:left, :right])}"
}

fn withdrawal_totals(plan: Plan, days: [Day]) -> Text {
  var rows: List<List<Text>> = [["name", "asked", "got", "days short"]]
  for position, withdrawal in plan.withdrawals {
    draw = plan.losses.size + position
    var asked: i128? = 0
    for day in days {
      volume = volume_asked(plan.site.reservoir, day.supplies[position], day.account.draws[draw])
      asked = asked?.checked_add(volume)
    }

    rows.push([
      withdrawal.draw.name,
      asked.map(show_units) else "too large",
      total_drawn(days, draw),
      "{days.count(day => day.supplies[position].shortage is not none)}",
    ])
  }

  "Withdrawals, in volumes\n{unicode.format_table(rows, [:left, :right, :right, :right])}"
}

// Returns smallest units, since a withdrawal may ask for more than a Number holds. Rounding never
// makes one that was met look short, or one that was short look more than met.
fn volume_asked(reservoir: Reservoir, supply: Supply, volume_got: Number) -> i128 {
  if supply.shortage is none { return volume_got.units }

  exact = i128(supply.asked.units) * reservoir.volume_per_flow.units
  max((exact + number.scale / 2) / number.scale, volume_got.units)
}

fn total_drawn(days: [Day], draw: Size) -> Text {
  show_units(days.sum(day => i128(day.account.draws[draw].units)))
}

fn balance(plan: Plan, days: [Day]) -> Text {
  require not days.is_empty()

  var rows: List<List<Text>> = [
    ["  start storage", show(days[0].account.start)],
    ["+ inflow", show_units(days.sum(day => i128(day.account.inflow.units)))],
    ["- release", show_units(days.sum(day => i128(day.account.release.units)))],
  ]
  for i, draw in plan.draws() { rows.push(["- {draw.name}", total_drawn(days, i)]) }

  rows.push(["= end storage", show(days[days.size - 1].account.end)])
  "Water account, in volumes\n{unicode.format_table(rows, [:left, :right])}"
}
