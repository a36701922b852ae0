// How decisions, conflicts and mistakes are put into words.
import scan
import ./number { Number, show }
import ./plan { Plan }
import ./priority { Conflict, Source }
import ./scope { Value }
import ./simulation { Day }
import ./withdrawals { Shortage }

// The brackets keep these apart from any rule's name.
pub fn source_name(plan: Plan, source: Source?) -> Text {
  match source {
    some(:rule(position)) => plan.rules[position].name
    some(:full) => "(full)"
    some(:empty) => "(empty)"
    some(:zero) => "(zero)"
    none => "(preferred)"
  }
}

// Writes what a named value came to, using `write` if it's a number.
pub fn value(named: Value, amount: Number, write: fn(Number) -> Text) -> Text {
  if named.known_type() == :condition { "{amount != 0}" } else { write(amount) }
}

// A conflict of a rule, or of the withdrawal at a position.
type Unmet = rule(Conflict) | withdrawal(Size, Shortage)

// Returns a day's conflicts, highest priority first.
fn unmet(plan: Plan, day: Day) -> List<Unmet> {
  var all = day.decision.conflicts.map(each_one => Unmet.rule(each_one))
  for position, supply in day.supplies {
    if supply.shortage is some(cause) { all.push(:withdrawal(position, cause)) }
  }

  all.sort_by(each_one => match each_one {
    :rule(missed) => plan.rules[missed.demand.rule].priority
    :withdrawal(position, _) => plan.withdrawals[position].priority
  })

  all
}

// Names each rule or withdrawal that has a conflict, once.
pub fn unmet_names(plan: Plan, day: Day) -> Text {
  var names = unmet(plan, day).map(each_one => match each_one {
    :rule(missed) => plan.rules[missed.demand.rule].name
    :withdrawal(position, _) => plan.withdrawals[position].draw.name
  })

  names.dedup()
  names.join(", ")
}

pub fn conflicts(plan: Plan, day: Day) -> List<Text> {
  unmet(plan, day).map(each_one => match each_one {
    :rule(missed) => conflict(plan, missed, day.decision.release)
    :withdrawal(position, cause) => shortage(plan, day, position, cause)
  })
}

fn conflict(plan: Plan, conflict: Conflict, release: Number) -> Text {
  demand = conflict.demand
  why: Text = if conflict.blocked_by == :rule(demand.rule) {
    "of its own earlier limit"
  } else {
    reason(plan, conflict.blocked_by)
  }

  asked = "{demand.side.words} {show(demand.flow)}"
  "{plan.rules[demand.rule].name} asked for {asked} but got {show(release)} because {why}"
}

fn shortage(plan: Plan, day: Day, position: Size, cause: Shortage) -> Text {
  why: Text = match cause {
    :release(source) => reason(plan, source)
    :too_low => "the water is too low"
    :empty => reason(plan, :empty)
  }

  name = plan.withdrawals[position].draw.name
  supply = day.supplies[position]
  "{name} asked for {show(supply.asked)} but got {show(supply.got)} because {why}"
}

fn reason(plan: Plan, source: Source) -> Text {
  match source {
    :rule(position) => "of {plan.rules[position].name}"
    :full => "the reservoir is full"
    :empty => "the reservoir is empty"
    :zero => "a release can't be negative"
  }
}

// Says what's wrong at a place in a file, and quotes its line with a mark under that place.
pub fn mistake(file_name: Str, text: Str, at: Size, message: Str) -> Text {
  position = scan.position(text, at)
  line_start = text[..at].find_last('\n').map(newline => newline + 1) else 0
  line = text[line_start..].cut('\n').0.trim_end().replace("\t", " ")
  mark = " ".repeat(position.column - 1) + "^"
  "{file_name}:{position.line}:{position.column}: {message}\n  {line}\n  {mark}"
}
