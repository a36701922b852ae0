// A rules file as it's written, and its parser. The statements may come in any order.
import ./expression { Expression, Name, parse_name, parse_number }
import ./lookup { Point, Style, Table }
import ./number { Number }
import ./priority { Side, Step }
import ./reservoir { Reservoir }
import ./season
import ./tokens { Mistake, Tokens }

pub data Rulebook {
  site: Site? = none,
  inputs: List<Name> = [],
  definitions: List<Definition> = [],
  tables: List<(Name, Table)> = [],
  befores: List<Before> = [],
  rules: List<Rule> = [],
  preferred: Expression? = none,
}

pub data Site { reservoir: Reservoir, start_storage: Number, release_step: Step? = none }
  where 0 <= start_storage <= reservoir.capacity

pub data Definition { name: Name, body: Body }
pub type Body = value(Expression) | loss(Expression) | withdrawal(Withdrawal)

pub data Withdrawal {
  priority: Int,
  condition: Expression?,
  amount: Expression,
  above: Number,
  above_at: Size,
}

// What a value is taken to have been on every day before the first.
pub data Before { name: Name, value: Given }
pub type Given = number(Number) | truth(Bool)

pub data Rule { name: Name, priority: Int, condition: Expression?, bounds: List<Bound> }

// A ramp's amount is a change from yesterday, and any other's is a flow.
pub data Bound { side: Side, amount: Expression, is_ramp: Bool = false }

pub spec fn Rule.uses_today(self, name: Str) -> Bool {
  (@condition is some(condition) and condition.uses_today(name))
    or any bound in @bounds { bound.amount.uses_today(name) }
}

pub fn Rule.expressions(self) -> List<Expression> {
  claim every name: Text {
    @uses_today(name) == any expression in result { expression.uses_today(name) }
  }

  var all = @bounds.map(bound => bound.amount)
  if @condition is some(condition) { all.push(condition) }
  all
}

pub spec fn Withdrawal.uses_today(self, name: Str) -> Bool {
  (@condition is some(condition) and condition.uses_today(name)) or @amount.uses_today(name)
}

pub fn Withdrawal.expressions(self) -> List<Expression> {
  claim every name: Text {
    @uses_today(name) == any expression in result { expression.uses_today(name) }
  }

  if @condition is some(condition) { [@amount, condition] } else { [@amount] }
}

pub fn parse(text: Str) -> Rulebook {
  var input = tokens.split(text), book = Rulebook {}
  while not input.is_at_end() { book.parse_statement(edit input) }
  book
}

fn Rulebook.parse_statement(edit self, edit input: Tokens) {
  at = input.peek().at
  if input.eat("reservoir") {
    if @site is not none {
      fail Mistake { at, message: "there's already a 'reservoir'" }
    }

    @site = parse_site(edit input)
  } else if input.eat("prefer") {
    if @preferred is not none { fail Mistake { at, message: "there's already a 'prefer'" } }
    @preferred = expression.parse(edit input)
  } else if input.eat("input") {
    @inputs.push(parse_name(edit input))
  } else if input.eat("let") {
    name = parse_name(edit input)
    input.need("=")
    @definitions.push(Definition { name, body: :value(expression.parse(edit input)) })
  } else if input.eat("loss") {
    name = parse_name(edit input)
    input.need("=")
    @definitions.push(Definition { name, body: :loss(expression.parse(edit input)) })
  } else if input.eat("withdrawal") {
    name = parse_name(edit input)
    @definitions.push(Definition { name, body: :withdrawal(parse_withdrawal(edit input)) })
  } else if input.eat("before") {
    name = parse_name(edit input)
    input.need("=")
    @befores.push(Before { name, value: parse_given(edit input) })
  } else if input.eat("table") {
    name = parse_name(edit input)
    @tables.push((name, parse_table(edit input, parse_number)))
  } else if input.eat("curve") {
    name = parse_name(edit input)
    curve = season.year_round(parse_table(edit input, season.parse_day))
    @definitions.push(Definition { name, body: :value(Expression { form: :curve(curve), at }) })
  } else if input.eat("rule") {
    @rules.push(parse_rule(edit input))
  } else {
    fail input.expected(
      "'reservoir', 'input', 'let', 'before', 'table', 'curve', 'loss', 'withdrawal', "
        + "'rule' or 'prefer'"
    )
  }
}

fn parse_given(edit input: Tokens) -> Given {
  if input.eat("true") { return :truth(true) }
  if input.eat("false") { return :truth(false) }
  :number(parse_number(edit input))
}

fn parse_table(edit input: Tokens, parse_key: fn(edit Tokens) -> Number fails Mistake) -> Table {
  style: Style = if input.eat("step") { :step } else { :linear }
  input.need("\{")

  var points = List<Point>()
  while points.is_empty() or not input.eat("}") {
    at = input.peek().at
    key = parse_key(edit input)
    if points.last() is some(previous) and key <= previous.key {
      fail Mistake { at, message: "this point has to come after the one before it" }
    }

    input.need(":")
    points.push(Point { key, value: parse_number(edit input) })
    _ = input.eat(",")
  }

  Table { style, points }
}

type Setting = capacity | start_storage | volume_per_flow | release_step

fn parse_site(edit input: Tokens) -> Site {
  at = input.peek().at
  settings = parse_settings(edit input)
  required = Setting.all.filter(setting => setting != :release_step)
  if required.first_where(setting => not settings.has(setting)) is some(missing) {
    fail Mistake { at, message: "the reservoir's '{missing.name}' is missing" }
  }

  (capacity, capacity_at) = settings[:capacity]
  (volume_per_flow, volume_at) = settings[:volume_per_flow]
  (start_storage, storage_at) = settings[:start_storage]
  if capacity <= 0 {
    fail Mistake { at: capacity_at, message: "the capacity must be above 0" }
  }

  if volume_per_flow <= 0 {
    fail Mistake { at: volume_at, message: "the volume_per_flow must be above 0" }
  }

  if not 0 <= start_storage <= capacity {
    fail Mistake { at: storage_at, message: "the start_storage must be from 0 to the capacity" }
  }

  release_step = settings.get(:release_step).map(((step, step_at)) => {
    Step.of(step) else fail Mistake { at: step_at, message: "the release_step must be above 0" }
  })

  Site { reservoir: Reservoir { capacity, volume_per_flow }, start_storage, release_step }
}

// Returns each setting's number, and where it's written.
fn parse_settings(edit input: Tokens) -> Map<Setting, (Number, Size)> {
  var settings = Map<Setting, (Number, Size)>()
  input.need("\{")
  while not input.eat("}") {
    setting = Setting.from_name(input.peek().text) else fail input.expected(
      "'capacity', 'start_storage', 'volume_per_flow', 'release_step' or '}'"
    )
    if settings.has(setting) { fail input.mistake("'{setting.name}' is already set") }

    input.advance()
    input.need("=")
    at = input.peek().at
    settings[setting] = (parse_number(edit input), at)
  }

  settings
}

// Parses what a rule and a withdrawal both have after their names: a priority and any condition.
fn parse_heading(edit input: Tokens) -> (Int, Expression?) {
  input.need("priority")
  priority = input.need_count()
  input.need("\{")
  condition: Expression? = if input.eat("when") { expression.parse(edit input) } else { none }
  (priority, condition)
}

fn parse_withdrawal(edit input: Tokens) -> Withdrawal {
  (priority, condition) = parse_heading(edit input)
  input.need("take")
  amount = expression.parse(edit input)
  has_intake = input.eat("above")
  above_at = input.peek().at
  above: Number = if has_intake { parse_number(edit input) } else { 0 }
  input.need("}")
  Withdrawal { priority, condition, amount, above, above_at }
}

fn parse_rule(edit input: Tokens) -> Rule {
  name = parse_name(edit input)
  (priority, condition) = parse_heading(edit input)

  var bounds = List<Bound>()
  while not input.eat("}") { bounds.append(parse_bounds(edit input)) }
  if bounds.is_empty() {
    fail Mistake { at: name.at, message: "rule '{name.text}' sets no limit" }
  }

  Rule { name, priority, condition, bounds }
}

fn parse_bounds(edit input: Tokens) -> List<Bound> {
  if input.eat("exactly") {
    amount = expression.parse(edit input)
    return [Bound { side: :at_least, amount }, Bound { side: :at_most, amount }]
  }

  if input.eat("at") {
    side = parse_side(edit input, at_least: "least", at_most: "most")
    return [Bound { side, amount: expression.parse(edit input) }]
  }

  if input.eat("ramp") {
    side = parse_side(edit input, at_least: "down", at_most: "up")
    return [Bound { side, amount: expression.parse(edit input), is_ramp: true }]
  }

  if input.peek().text == "when" {
    fail input.mistake("a rule has one 'when', before its limits")
  }

  fail input.expected("'at least', 'at most', 'exactly', 'ramp' or '}'")
}

// Parses one of two words, and returns the side that it stands for.
fn parse_side(edit input: Tokens, at_least: Str, at_most: Str) -> Side {
  if input.eat(at_least) { return :at_least }
  if input.eat(at_most) { return :at_most }
  fail input.expected("'{at_least}' or '{at_most}'")
}
