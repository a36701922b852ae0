// Compares the whole path from a rules file to a run with slow models, which are written from the
// spec and share no code with the program.
import time { Date }
import ./inflows { Row }
import ./number { Number }
import ./plan
import ./simulation { Run }

type Small = Int where 0 <= it <= 9

fn run_file(text: Str, flows: [Small]) -> Run {
  var rows = List<Row>()
  for offset, flow in flows {
    date = Date { year: 2027, month: 1, day: 1 }.plus_days(offset) else panic("a run is short")
    rows.push(Row { date, inflow: Number(flow) })
  }

  simulation.run(plan.compile(text), rows)
}

const site =
  `reservoir { capacity = 12  start_storage = 6  volume_per_flow = 1 } before release = 3`

table Kind  | words: Str {
  at_least  | "at least"
  at_most   | "at most"
  exactly   | "exactly"
  ramp_up   | "ramp up"
  ramp_down | "ramp down"
}

data ModelRule { rank: Small, kind: Kind, amount: Small, only_above: Small? }

fn ModelRule.miss(self, flow: Int, yesterday: Int) -> Int {
  over = match @kind {
    :at_least => @amount - flow
    :at_most => flow - @amount
    :exactly => (flow - @amount).abs()
    :ramp_up => flow - yesterday - @amount
    :ramp_down => yesterday - flow - @amount
  }

  max(over, 0)
}

test "a run agrees with trying every whole flow" (
  drawn: List<ModelRule>,
  preferred: Small,
  flows: List<Small>,
) {
  var text = "{site} prefer {preferred}\n", by_rank = Map<Int, ModelRule>()
  for rule in drawn {
    if by_rank.has(rule.rank) { continue }
    by_rank[rule.rank] = rule
    when = rule.only_above.map(level => "when storage > {level}") else ""
    text.add(
      "rule r{rule.rank} priority {rule.rank + 1} \{ {when} {rule.kind.words} {rule.amount} }\n"
    )
  }

  ranked = by_rank.values().sorted_by(rule => rule.rank)
  days = run_file(text, flows).days
  var storage = 6, yesterday = 3
  for index, inflow in flows {
    var left = List.filled_by(storage + inflow + 1, flow => Int(flow))
    left.retain(flow => storage + inflow - flow <= 12)

    var unmet = List<Int>()
    for position, rule in ranked {
      if rule.only_above is some(level) and storage <= level { continue }
      least = left.map(flow => rule.miss(flow, yesterday)).min()
      left.retain(flow => rule.miss(flow, yesterday) == least)
      if least != 0 { unmet.push(position) }
    }

    release = left.min_by(flow => (flow - preferred).abs()) else panic("one flow always remains")
    decision = days[index].decision
    expect decision.release == Number(release)
    expect decision.conflicts.map(conflict => Int(conflict.demand.rule)) == unmet
    if decision.decided_by is some(:rule(position)) {
      expect ranked[position].miss(release, yesterday) == 0
      expect [-1, 1].any(step => ranked[position].miss(release + step, yesterday) > 0)
    }

    storage += inflow - release
    yesterday = release
    expect days[index].account.end == Number(storage)
  }
}

// Each of these is 1 plus the sum of those that it uses, and the release prefers to be just that.
type Node = a | b | c | release
data Use { user: Node, used: Node, is_delayed: Bool }

fn reaches(uses: [Use], from: Node, to: Node, steps_left: Int) -> Bool {
  steps_left > 0 and Node.all.any(next => {
    uses.has(Use { user: from, used: next, is_delayed: false })
      and (next == to or reaches(uses, next, to, steps_left - 1))
  })
}

fn worth(uses: [Use], node: Node, day: Int) -> Int {
  if day < 0 { return 0 }

  var total = 1
  for use in uses {
    if use.user == node {
      total += worth(uses, use.used, if use.is_delayed { day - 1 } else { day })
    }
  }

  total
}

fn refusal(text: Str) -> Text {
  _ = plan.compile(text) catch e { return e.message }
  "accepted"
}

test "a file is refused just when it has a circle with no delay, and otherwise runs in order" (
  drawn: List<Use>,
) {
  uses = drawn.first_items(8)
  var text = Text(`reservoir { capacity = 1e9  start_storage = 1e9  volume_per_flow = 1 }`)
  for node in Node.all {
    start = if node == :release { "prefer" } else { "let {node.name} =" }
    text.add("\nbefore {node.name} = 0 {start} 1")
    for use in uses.filter(use => use.user == node) {
      text.add(" + {use.used.name}{if use.is_delayed { "[-1]" } else { "" }}")
    }
  }

  if Node.all.any(node => reaches(uses, node, node, 4)) {
    expect refusal(text).contains("in a circle")
    return
  }

  history = run_file(text, [0, 0, 0]).history
  for node in Node.all {
    slot = plan.compile(text).scope.values[node.name].slot
    expect history.today(slot) == Number(worth(uses, node, 2))
  }
}

// The places where a value can be mentioned. Each mention in a rule's limits is a limit of its own.
table Place       | label: Str {
  let_a           | "a"
  let_b           | "b"
  preference      | "prefer"
  upper_condition | "rule upper"
  upper_limit     | "rule upper"
  lower_condition | "rule lower"
  lower_limit     | "rule lower"
}

type Mentioned = a | b | release | end_storage
type Days = today | yesterday | up_to_today | up_to_yesterday
data Mention { place: Place, name: Mentioned, days: Days, kind: Kind }

fn Mention.text(self) -> Text {
  match @days {
    :today => @name.name
    :yesterday => "{@name.name}[-1]"
    :up_to_today => "max({@name.name}[-2..0])"
    :up_to_yesterday => "max({@name.name}[-2..-1])"
  }
}

fn file_with(mentions: [Mention]) -> Text {
  var parts = Map.of(Place.all, place => (place, Text("")))
  for mention in mentions {
    joint = if mention.place is :upper_limit | :lower_limit { mention.kind.words } else { "+" }
    parts[mention.place].add(" {joint} {mention.text()}")
  }

  """
    {site}  before end_storage = 6  before a = 0  before b = 0
    rule lower priority 2 \{ when 0 < 1 {parts[:lower_condition]} at most 9 {parts[:lower_limit]} }
    rule upper priority 1 \{ when 0 < 1 {parts[:upper_condition]} at most 9 {parts[:upper_limit]} }
    let a = 1 {parts[:let_a]}
    let b = 1 {parts[:let_b]}
    prefer 1 {parts[:preference]}
    """
}

// Lists what needs what on the same day, by the names that a refusal gives them.
fn needs_of(mentions: [Mention]) -> List<(Text, Text)> {
  var needs: List<(Text, Text)> = [("end_storage", "release")]
  for decider in ["prefer", "rule upper", "rule lower"] { needs.push(("release", decider)) }
  for mention in mentions {
    if mention.days is :today | :up_to_today {
      needs.push((mention.place.label, mention.name.name))
    }
  }

  needs
}

// Strikes out each need for something that needs nothing, until only circles and ways in are left.
fn has_circle(take needs: List<(Text, Text)>) -> Bool {
  while needs.find_where(((_, used)) => needs.all(((user, _)) => user != used)) is some(dead_end) {
    needs.remove(dead_end)
  }

  not needs.is_empty()
}

test "a circle through any part of a rule is refused and named, and a file without one runs" (
  drawn: List<Mention>,
) {
  mentions = drawn.first_items(6)
  needs = needs_of(mentions)
  if not has_circle(needs) {
    expect run_file(file_with(mentions), [1, 2, 3]).days.size == 3
    return
  }

  named = refusal(file_with(mentions)).cut(';').0.cut_text("in a circle: ").1 else "no circle"
  labels = named.split_text(" -> ").map(label => Text(label))
  expect labels.size > 1 and labels.first() == labels.last()
  for i in 1..labels.size { expect needs.has((labels[i - 1], labels[i])) }
}
