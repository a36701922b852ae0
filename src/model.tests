// Compares the whole path from a rules file to a run with slow models, which are written from the
// spec and share no code with the program.
import ./explanation
import ./helpers { Trial, date_of, rows_of, run_rules }
import ./number { Number }
import ./plan
import ./report
import ./sheet

type Small = Int where 0 <= it <= 9

const site =
  `reservoir { capacity = 12  start_storage = 6  volume_per_flow = 1 } before release = 3`

table Kind  | words: Str {
  at_least  | "at least"
  at_most   | "at most"
  exactly   | "exactly"
  ramp_up   | "ramp up"
  ramp_down | "ramp down"
}

data ModelLimit { kind: Kind, amount: Small }
type ModelLimits = List<ModelLimit> where 1 <= it.size <= 4
data ModelRule { rank: Small, limits: ModelLimits, only_above: Small? }

fn ModelRule.name(self) -> Text { "r{@rank}" }

fn ModelRule.text(self) -> Text {
  when = @only_above.map(volume => "when storage > {volume}") else ""
  limits = @limits.map(limit => "{limit.kind.words} {limit.amount}").join(" ")
  "rule {@name()} priority {@rank + 1} \{ {when} {limits} }\n"
}

data Ask { is_floor: Bool, flow: Int }

fn ModelLimit.asks(self, yesterday: Int, spilled: Int) -> List<Ask> {
  match @kind {
    :at_least => [Ask { is_floor: true, flow: @amount }]
    :at_most => [Ask { is_floor: false, flow: @amount }]
    :exactly => [Ask { is_floor: true, flow: @amount }, Ask { is_floor: false, flow: @amount }]
    :ramp_up => [Ask { is_floor: false, flow: yesterday - spilled + @amount }]
    :ramp_down => [Ask { is_floor: true, flow: yesterday - spilled - @amount }]
  }
}

fn Ask.miss(self, flow: Int) -> Int {
  max(0, if @is_floor { @flow - flow } else { flow - @flow })
}

fn Ask.text(self) -> Text { "at {if @is_floor { "least" } else { "most" }} {@flow}" }

data Miss { rule: Text, ask: Ask, cause: Text }

// The whole flows that are left on a day, and who last struck any out at each end.
data Choices { flows: List<Int>, bottom: Text, top: Text, misses: List<Miss> = [] }

fn Choices.text(self) -> Text {
  if @flows.size == 1 { "{@flows[0]}" } else { "{@flows[0]} to {@flows[@flows.size - 1]}" }
}

fn Choices.new(water: Int, capacity: Int) -> Choices {
  flows = List.filled_by(water + 1, flow => Int(flow)).filter(flow => water - flow <= capacity)
  Choices { flows, bottom: if flows.has(0) { "(zero)" } else { "(full)" }, top: "(empty)" }
}

fn Choices.strike(edit self, rule: Str, ask: Ask) {
  least = @flows.map(flow => ask.miss(flow)).min()
  if least != 0 {
    @misses.push(Miss { rule, ask, cause: if ask.is_floor { @top } else { @bottom } })
  }

  kept = @flows.filter(flow => ask.miss(flow) == least)
  if kept.first() != @flows.first() { @bottom = rule }
  if kept.last() != @flows.last() { @top = rule }
  @flows = kept
}

fn Choices.nearest(self, preferred: Int) -> Int {
  @flows.min_by(flow => (flow - preferred).abs()) else panic("one flow remains")
}

type Step = Int where 1 <= it <= 5

fn Choices.gate_setting(self, preferred: Int, step: Step?) -> Int {
  exact = @nearest(preferred)
  size = step else return exact
  @flows.filter(flow => flow % size == 0).min_by(flow => ((flow - exact).abs(), -flow)) else exact
}

fn Choices.decider(self, preferred: Int) -> Text {
  if @misses.first() is some(miss) { return miss.cause }
  if @flows.all(flow => flow <= preferred) { return @top }
  if @flows.all(flow => flow >= preferred) { return @bottom }
  "(preferred)"
}

fn Miss.text(self, release: Int) -> Text {
  reason = match @cause {
    "(full)" => "the reservoir is full"
    "(empty)" => "the reservoir is empty"
    "(zero)" => "a release can't be negative"
    else => if @cause == @rule { "of its own earlier limit" } else { "of {@cause}" }
  }

  "{@rule} asked for {@ask.text()} but got {release} because {reason}"
}

type Loss = Int where -4 <= it <= 5
type Intake = Int where 0 <= it <= 12
data ModelWithdrawal { rank: Small, amount: Small, intake: Intake?, only_above: Small? }

fn ModelWithdrawal.name(self) -> Text { "w{@rank}" }

fn ModelWithdrawal.text(self) -> Text {
  when = @only_above.map(volume => "when storage > {volume}") else ""
  above = @intake.map(volume => "above {volume}") else ""
  "withdrawal {@name()} priority {@rank + 1} \{ {when} take {@amount} {above} }\n"
}

// A line under "Conflicts".
data Complaint { name: Text, sentence: Text }

data Share { name: Text, asked: Int, got: Int, complaint: Complaint? }

// Pumps one unit at a time, for as long as that leaves enough.
fn pumped(asked: Int, water: Int, to_leave: Int) -> Int {
  var got = 0
  while got < asked and water - got > to_leave { got += 1 }
  got
}

fn ModelWithdrawal.share(self, start: Int, water: Int, choices: Choices) -> Share {
  asked: Int = if @only_above is some(volume) and start <= volume { 0 } else { @amount }
  above = @intake else 0
  got = pumped(asked, water, choices.flows[0] + above)
  reason: Text = if pumped(asked, water, above) > got {
    "of {choices.bottom}"
  } else if above != 0 {
    "the water is too low"
  } else {
    "the reservoir is empty"
  }

  name = @name()
  complaint = Complaint {
    name,
    sentence: "{name} asked for {asked} but got {got} because {reason}",
  }

  Share { name, asked, got, complaint: if got < asked { complaint } else { none } }
}

// No two of the rules and withdrawals have one rank.
data ModelFile {
  rules: List<ModelRule>,
  losses: List<Loss>,
  withdrawals: List<ModelWithdrawal>,
  step: Step?,
}

fn ModelFile.text(self) -> Text {
  var text = @withdrawals.map(withdrawal => withdrawal.text()).join("")
  for n, loss in @losses { text.add("loss e{n} = {loss}\n") }
  text + @rules.map(rule => rule.text()).join("")
}

fn ModelFile.lost(self, water: Int) -> List<Int> {
  var left = water - @losses.filter(loss => loss < 0).sum(loss => Int(loss)), lost = List<Int>()
  for loss in @losses {
    taken = pumped(loss, left, 0)
    left -= taken
    lost.push(if loss < 0 { loss } else { taken })
  }

  lost
}

fn ModelFile.shares(self, start: Int, water: Int, yesterday: Int, spilled: Int) -> List<Share> {
  var left = water, choices = Choices.new(water, capacity: water), shares = List<Share>()
  for rank in 0..=9 {
    for rule in @rules.filter(rule => rule.rank == rank) {
      if rule.only_above is some(volume) and start <= volume { continue }
      for ask in rule.limits.flat_map(limit => limit.asks(yesterday, spilled)) {
        choices.strike(rule.name(), ask)
      }
    }

    for withdrawal in @withdrawals.filter(withdrawal => withdrawal.rank == rank) {
      share = withdrawal.share(start, left, choices)
      left -= share.got
      choices.flows.retain(flow => flow <= left)
      shares.push(share)
    }
  }

  shares
}

data ModelDay {
  start: Int,
  inflow: Int,
  lost: List<Int>,
  shares: List<Share>,
  release: Int,
  spill: Int,
  unchosen: Int,  // What the next day's ramps leave out.
  decider: Text,
  misses: List<Miss>,
  narrowing: Text,  // A line for the reservoir, for each limit and for the preference.
}

fn ModelDay.draws(self) -> List<Int> { @lost + @shares.map(share => share.got) }

fn ModelDay.draw_names(self) -> List<Text> {
  List.filled_by(@lost.size, n => "e{n}") + @shares.map(share => share.name)
}

fn ModelDay.end(self) -> Int { @start + @inflow - @release - @draws().sum() }

// Each name is a letter and then its rank.
fn ModelDay.complaints(self) -> List<Complaint> {
  of_rules = @misses.map(miss => Complaint { name: miss.rule, sentence: miss.text(@release) })
  (of_rules + @shares.filter_map(share => share.complaint)).sorted_by(one => one.name[1])
}

fn model_run(
  file: ModelFile,
  preferred: Int,
  before_spill: Int?,
  inflows: [Small],
) -> List<ModelDay> {
  var days = List<ModelDay>()
  for inflow in inflows {
    start = days.last()?.end() else 6
    yesterday = days.last()?.release else 3
    spilled = days.last()?.unchosen else before_spill else 0
    lost = file.lost(start + inflow)
    shares = file.shares(start, start + inflow - lost.sum(), yesterday, spilled)
    water = start + inflow - lost.sum() - shares.sum(share => share.got)
    var choices = Choices.new(water, capacity: 12), if_all_fit = Choices.new(water, capacity: water)
    var narrowing = "(reservoir) {choices.text()}\n"
    for rule in file.rules.sorted_by(rule => rule.rank) {
      heading = "{rule.rank + 1} {rule.name()}"
      if rule.only_above is some(volume) and start <= volume {
        narrowing.add("{heading} nothing today\n")
        continue
      }

      for ask in rule.limits.flat_map(limit => limit.asks(yesterday, spilled)) {
        choices.strike(rule.name(), ask)
        if_all_fit.strike(rule.name(), ask)
        note = if ask.miss(choices.flows[0]) > 0 { "conflict" } else { "" }
        narrowing.add("{heading} {ask.text()} {choices.text()} {note}\n")
      }
    }

    release = choices.gate_setting(preferred, file.step)
    spill = choices.nearest(preferred) - if_all_fit.nearest(preferred)
    var unchosen = spill
    while spill > 0 and release - unchosen > if_all_fit.gate_setting(preferred, file.step) {
      unchosen += 1
    }

    narrowing.add("(preferred) {preferred} {release}\n")
    decider = choices.decider(preferred)
    misses = choices.misses
    days.push(ModelDay {
      start,
      inflow,
      lost,
      shares,
      release,
      spill,
      unchosen,
      decider,
      misses,
      narrowing,
    })
  }

  days
}

// Writes the CSV below its header.
fn model_sheet(days: [ModelDay]) -> Text {
  var lines = ""
  for offset, day in days {
    flows = "{day.inflow},{day.release}"
    conflicts = day.complaints().map(one => one.sentence).join("; ")
    volumes = flows + day.draws().map(draw => ",{draw}").join("")
    lines.add(
      "{date_of(offset)},{flows},{day.decider},{day.start},{volumes},{day.end()},{conflicts}\n"
    )
  }

  lines
}

fn model_withdrawals(days: [ModelDay]) -> Text {
  if days[0].shares.is_empty() { return "" }

  var lines = "\nWithdrawals, in volumes\nname asked got days short\n"
  for name, shares in days.flat_map(day => day.shares).group_by(share => share.name) {
    totals = "{shares.sum(share => share.asked)} {shares.sum(share => share.got)}"
    lines.add("{name} {totals} {shares.count(share => share.got < share.asked)}\n")
  }

  lines
}

fn model_report(rules: [ModelRule], days: [ModelDay]) -> Text {
  names = days[0].draw_names()
  var table = "date inflow release {names.join(" ")} end storage decided by unmet\n", conflicts = ""
  var tally = Map.of(rules.sorted_by(rule => rule.rank), rule => (rule.name(), 0))
  for offset, day in days {
    unmet = Set.of(day.complaints().map(one => one.name)).keys().join(", ")
    flows = "{day.inflow} {day.release} {day.draws().map(draw => "{draw}").join(" ")}"
    table.add("{date_of(offset)} {flows} {day.end()} {day.decider} {unmet}\n")
    for one in day.complaints() { conflicts.add("{date_of(offset)} {one.sentence}\n") }
    tally.increment(day.decider)
  }

  var drawn = ""
  for i, name in names { drawn.add("\n- {name} {days.sum(day => day.draws()[i])}") }

  """
    {table}
    {if conflicts.is_empty() { "No conflicts.\n" } else { "Conflicts\n{conflicts}" }}
    Days decided
    {tally.map((name, count) => "{name} {count}\n").join("")}{model_withdrawals(days)}
    Water account, in volumes
    start storage 6
    + inflow {days.sum(day => day.inflow)}
    - release {days.sum(day => day.release)}{drawn}
    = end storage {days[days.size - 1].end()}
    """
}

fn model_explanation(file: ModelFile, days: [ModelDay]) -> Text {
  day = days[days.size - 1]
  got = Map.of(day.shares, share => (share.name, share.got))
  var values = file.withdrawals.map(one => "{one.name()} {got[one.name()]}\n").join("")
  for n, flow in day.lost { values.add("e{n} {flow}\n") }

  conflicts = day.complaints().map(one => "{one.sentence}\n").join("")
  """
    On {date_of(days.size - 1)} the release is {day.release}, decided by {day.decider}.

    inflow {day.inflow}
    storage {day.start}
    end_storage {day.end()}
    {if day.spill == 0 { "" } else { "spill {day.spill}\n" }}{values}
    priority rule asks for leaves
    {day.narrowing}{if conflicts.is_empty() { "" } else { "\nConflicts\n{conflicts}" }}
    """
}

// Leaves out the spaces that line up columns.
fn unspaced(text: Str) -> List<Text> { text.lines().map(line => line.words().list().join(" ")) }

type Inflows = List<Small> where not it.is_empty()

// Raises each ramp that's above 0 and below the step to one step.
fn with_workable_ramps(take file: ModelFile) -> ModelFile {
  step = file.step else return file
  for edit rule in file.rules {
    rule.limits = rule.limits.map(limit => {
      jams = limit.kind is :ramp_up | :ramp_down and 0 < limit.amount < step
      if jams { ModelLimit { ..limit, amount: step } } else { limit }
    })
  }

  file
}

fn compare(drawn: ModelFile, preferred: Small, drawn_spill: Small?, inflows: Inflows) {
  setting = drawn.step.map(step => "release_step = {step}") else ""
  heading = site.replace("}", "{setting} }") + " prefer {preferred}\n"
  file = with_workable_ramps(drawn)
  if file != drawn {
    expect refusal(heading + drawn.text()).contains("release_step")
  }

  var text = heading + file.text()
  var before_spill: Int? = none
  if drawn_spill is some(spill) {
    with_spill = "{text} before spill = {spill}"
    if spill > 3 {
      expect refusal(with_spill) == "'before spill' can't be above 'before release'"
    } else {
      text = with_spill
      before_spill = spill
    }
  }

  Trial { plan: compiled, run } = run_rules(text, rows_of(inflows.map(flow => Int(flow))))
  days = model_run(file, preferred, before_spill, inflows)
  expect sheet.text(compiled, run, []).cut('\n').1 == model_sheet(days)
  expect sheet.text(compiled, run, ["spill"])
      .lines()[1..]
      .map(line => line.cut_last(',').1?.to_int())
    == days.map(day => some(day.spill))
  expect unspaced(report.text(compiled, run, [], 0)) == unspaced(model_report(file.rules, days))
  expect unspaced(explanation.text(compiled, run)) == unspaced(model_explanation(file, days))
}

test "all that a run prints agrees with trying every whole flow" (
  drawn: List<ModelRule>,
  preferred: Small,
  before_spill: Small?,
  inflows: Inflows,
  drawn_step: Step,
) {
  rules = Map.of(drawn, rule => (rule.rank, rule)).values()
  for step in [none, some(drawn_step)] {
    file = ModelFile { rules, losses: [], withdrawals: [], step }
    compare(file, preferred, before_spill, inflows)
  }
}

type Losses = List<Loss> where it.size <= 3

test "so does all that it prints with losses and withdrawals" (
  drawn_rules: List<ModelRule>,
  losses: Losses,
  drawn_withdrawals: List<ModelWithdrawal>,
  preferred: Small,
  inflows: Inflows,
  drawn_step: Step,
) {
  // With many of either, the reservoir would seldom be anything but empty.
  by_rank = Map.of(drawn_withdrawals.first_items(each(1, 4)), one => (one.rank, one))
  rules = Map
    .of(drawn_rules.first_items(each(1, 5)), rule => (rule.rank, rule))
    .values()
    .filter(rule => not by_rank.has(rule.rank))
  for step in [none, some(drawn_step)] {
    file = ModelFile { rules, losses, withdrawals: by_rank.values(), step }
    compare(file, preferred, none, inflows)
  }
}

// Many rules seldom leave room to round, or let a spill be ramped down from.
test "so does all that it prints with a step and just one limit" (
  limit: ModelLimit,
  step: Step,
  inflows: Inflows,
) {
  rule = ModelRule { rank: 0, limits: [limit], only_above: none }
  compare(
    ModelFile { rules: [rule], losses: [], withdrawals: [], step },
    each(1, 4, 7),
    none,
    inflows,
  )
}

// Each of these is 1 plus the sum of those that it uses, and the release prefers to be just that.
type Node = a | b | c | release
data Use { user: Node, used: Node, is_delayed: Bool }

fn reaches(uses: [Use], from: Node, to: Node, steps_left: Int) -> Bool {
  steps_left > 0 and Node.all.any(next => {
    uses.has(Use { user: from, used: next, is_delayed: false })
      and (next == to or reaches(uses, next, to, steps_left - 1))
  })
}

fn worth(uses: [Use], node: Node, day: Int) -> Int {
  if day < 0 { return 0 }

  var total = 1
  for use in uses {
    if use.user == node {
      total += worth(uses, use.used, if use.is_delayed { day - 1 } else { day })
    }
  }

  total
}

fn refusal(text: Str) -> Text {
  _ = plan.compile(text) catch e { return e.message }
  "accepted"
}

test "a file is refused just when it has a circle with no delay, and otherwise runs in order" (
  drawn: List<Use>,
) {
  uses = drawn.first_items(8)
  var text = Text(`reservoir { capacity = 1e9  start_storage = 1e9  volume_per_flow = 1 }`)
  for node in Node.all {
    start = if node == :release { "prefer" } else { "let {node.name} =" }
    text.add("\nbefore {node.name} = 0 {start} 1")
    for use in uses.filter(use => use.user == node) {
      text.add(" + {use.used.name}{if use.is_delayed { "[-1]" } else { "" }}")
    }
  }

  if Node.all.any(node => reaches(uses, node, node, 4)) {
    expect refusal(text).contains("in a circle")
    return
  }

  trial = run_rules(text, rows_of([0, 0, 0]))
  for node in Node.all {
    expect trial.values(node.name)[2] == Number(worth(uses, node, 2))
  }
}

// The places where a value can be mentioned. Each mention in a rule's limits is a limit of its own.
table Place       | label: Str {
  let_a           | "a"
  let_b           | "b"
  preference      | "prefer"
  upper_condition | "rule upper"
  upper_limit     | "rule upper"
  lower_condition | "rule lower"
  lower_limit     | "rule lower"
  first_loss      | "loss e"
  second_loss     | "loss f"
  pump_condition  | "withdrawal pump"
  pump_amount     | "withdrawal pump"
  canal_amount    | "withdrawal canal"
}

type Mentioned = a | b | release | end_storage | spill | e | f | pump | canal
type Days = today | yesterday | up_to_today | up_to_yesterday
data Mention { place: Place, name: Mentioned, days: Days, kind: Kind }

fn Mention.text(self) -> Text {
  match @days {
    :today => @name.name
    :yesterday => "{@name.name}[-1]"
    :up_to_today => "max({@name.name}[-2..0])"
    :up_to_yesterday => "max({@name.name}[-2..-1])"
  }
}

fn file_with(mentions: [Mention]) -> Text {
  var parts = Map.of(Place.all, place => (place, Text("")))
  for mention in mentions {
    joint = if mention.place is :upper_limit | :lower_limit { mention.kind.words } else { "+" }
    parts[mention.place].add(" {joint} {mention.text()}")
  }

  """
    {site}  before end_storage = 6  before spill = 0  before a = 0  before b = 0
    rule lower priority 2 \{ when 0 < 1 {parts[:lower_condition]} at most 9 {parts[:lower_limit]} }
    rule upper priority 1 \{ when 0 < 1 {parts[:upper_condition]} at most 9 {parts[:upper_limit]} }
    let a = 1 {parts[:let_a]}
    let b = 1 {parts[:let_b]}
    prefer 1 {parts[:preference]}
    before e = 0  before f = 0  before pump = 0  before canal = 0
    withdrawal pump priority 3 \{ when 0 < 1 {parts[:pump_condition]} take 1 {parts[:pump_amount]} }
    withdrawal canal priority 4 \{ take 1 {parts[:canal_amount]} }
    loss e = 1 {parts[:first_loss]}
    loss f = 1 {parts[:second_loss]}
    """
}

// Lists what needs what on the same day, by the names that a refusal gives them.
fn needs_of(mentions: [Mention]) -> List<(Text, Text)> {
  var needs: List<(Text, Text)> = [("end_storage", "release"), ("spill", "release")]
  for decider in ["prefer", "rule upper", "rule lower"] { needs.push(("release", decider)) }
  for rule in ["rule upper", "rule lower"] { needs.push(("(withdrawals)", rule)) }
  for loss in ["e", "f"] {
    for user in ["release", "(withdrawals)"] { needs.push((user, loss)) }
    needs.push((loss, "(losses)"))
    needs.push(("(losses)", "loss {loss}"))
  }

  for withdrawal in ["pump", "canal"] {
    needs.push(("release", withdrawal))
    needs.push((withdrawal, "(withdrawals)"))
    needs.push(("(withdrawals)", "withdrawal {withdrawal}"))
  }

  for mention in mentions {
    if mention.days is :today | :up_to_today {
      needs.push((mention.place.label, mention.name.name))
    }
  }

  needs
}

// Strikes out each need for something that needs nothing, until only circles and ways in are left.
fn has_circle(take needs: List<(Text, Text)>) -> Bool {
  while needs.find_where(((_, used)) => needs.all(((user, _)) => user != used)) is some(dead_end) {
    needs.remove(dead_end)
  }

  not needs.is_empty()
}

test "a circle through any part of a file is refused and named, and a file without one runs" (
  drawn: List<Mention>,
) {
  mentions = drawn.first_items(6)
  needs = needs_of(mentions)
  if not has_circle(needs) {
    expect run_rules(file_with(mentions), rows_of([1, 2, 3])).run.days.size == 3
    return
  }

  named = refusal(file_with(mentions)).cut(';').0.cut_text("in a circle: ").1 else "no circle"
  labels = named.split_text(" -> ").map(label => Text(label))
  expect labels.size > 1 and labels.first() == labels.last()
  for i in 1..labels.size { expect needs.has((labels[i - 1], labels[i])) }
}
