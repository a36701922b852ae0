// How decisions, conflicts and mistakes are put into words.
import scan
import ./number { Number, show }
import ./plan { Plan }
import ./priority { Conflict, Decision, Source }
import ./scope { Value }

// The brackets keep these apart from any rule's name.
pub fn source_name(plan: Plan, source: Source?) -> Text {
  match source {
    some(:rule(position)) => plan.rules[position].name
    some(:full) => "(full)"
    some(:empty) => "(empty)"
    some(:zero) => "(zero)"
    none => "(preferred)"
  }
}

// Writes what a named value came to, using `write` if it's a number.
pub fn value(named: Value, amount: Number, write: fn(Number) -> Text) -> Text {
  if named.known_type() == :condition { "{amount != 0}" } else { write(amount) }
}

pub fn conflicts(plan: Plan, decision: Decision) -> List<Text> {
  decision.conflicts.map(each_one => conflict(plan, each_one, decision.release))
}

fn conflict(plan: Plan, conflict: Conflict, release: Number) -> Text {
  demand = conflict.demand
  reason = match conflict.blocked_by {
    :rule(position) if position == demand.rule => "of its own earlier limit"
    :rule(position) => "of {plan.rules[position].name}"
    :full => "the reservoir is full"
    :empty => "the reservoir is empty"
    :zero => "a release can't be negative"
  }

  asked = "{demand.side.words} {show(demand.flow)}"
  "{plan.rules[demand.rule].name} asked for {asked} but got {show(release)} because {reason}"
}

// Says what's wrong at a place in a file, and quotes its line with a mark under that place.
pub fn mistake(file_name: Str, text: Str, at: Size, message: Str) -> Text {
  position = scan.position(text, at)
  line_start = text[..at].find_last('\n').map(newline => newline + 1) else 0
  line = text[line_start..].cut('\n').0.trim_end().replace("\t", " ")
  mark = " ".repeat(position.column - 1) + "^"
  "{file_name}:{position.line}:{position.column}: {message}\n  {line}\n  {mark}"
}
