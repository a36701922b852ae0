// An expression as it's written, and its parser.
import ./lookup { Table }
import ./number { Number }
import ./season
import ./tokens { Mistake, Tokens }

pub data Name { text: Text, at: Size }
pub data Expression { form: Form, at: Size }

pub type Form =
  | number(Number)
  | truth(Bool)
  | name(Name)
  | earlier(Name, days: Size)
  | span(Name, Span)
  | curve(Table)
  | during(first_day: Number, last_day: Number)
  | negative(Expression)
  | opposite(Expression)
  | choice(condition: Expression, yes: Expression, no: Expression)
  | call(Name, List<Expression>)
  // Its operations go from left to right. They're a list so that a long sum isn't a deep tree.
  | chain(Expression, List<Operation>)

// A run of days, counted back from today, including both ends.
pub data Span { oldest: Size, newest: Size } where oldest >= max(newest, 1)

// An operator and what's on its right, such as `+ 5`.
pub data Operation { operator: Operator, at: Size, operand: Expression }

// An operator with a higher strength binds more tightly.
pub table Operator | symbol: Str | strength: Int {
  either           | "or"        | 1
  both             | "and"       | 2
  equal            | "=="        | 3
  unequal          | "!="        | 3
  below            | "<"         | 3
  at_most          | "<="        | 3
  above            | ">"         | 3
  at_least         | ">="        | 3
  plus             | "+"         | 4
  minus            | "-"         | 4
  times            | "*"         | 5
  divided_by       | "/"         | 5
}

// Whether today's value of a name appears anywhere in an expression.
pub spec fn Expression.uses_today(self, wanted: Str) -> Bool {
  match @form {
    :number(_) | :truth(_) | :curve(_) | :during(_, _) => false
    :name(name) => name.text == wanted
    :earlier(_, _) => false
    :span(name, span) => name.text == wanted and span.newest == 0
    :negative(inner) | :opposite(inner) => inner.uses_today(wanted)
    :choice(condition, yes, no) =>
      condition.uses_today(wanted) or yes.uses_today(wanted) or no.uses_today(wanted)
    :call(_, arguments) => any argument in arguments { argument.uses_today(wanted) }
    :chain(first, operations) => first.uses_today(wanted)
      or any operation in operations { operation.operand.uses_today(wanted) }
  }
}

pub fn Expression.add_names_used_today(self, edit names: List<Text>) {
  claim every name: Text {
    names.has(name) == ((old names).has(name) or @uses_today(name))
  }

  match @form {
    :number(_) | :truth(_) | :earlier(_, _) | :curve(_) | :during(_, _) => {}
    :name(name) => names.push(name.text)
    :span(name, span) => if span.newest == 0 { names.push(name.text) }
    :negative(inner) | :opposite(inner) => inner.add_names_used_today(edit names)
    :choice(condition, yes, no) => {
      condition.add_names_used_today(edit names)
      yes.add_names_used_today(edit names)
      no.add_names_used_today(edit names)
    }
    :call(_, arguments) => for argument in arguments { argument.add_names_used_today(edit names) }
    :chain(first, operations) => {
      first.add_names_used_today(edit names)
      for operation in operations { operation.operand.add_names_used_today(edit names) }
    }
  }
}

// These can't be names, so an unfinished expression never takes in the start of the next statement.
// Words that came later, such as `loss`, aren't among them, since files already use those as names.
const keywords: List<Text> = (
  "and or not if then else true false during "
    + "reservoir input let before table curve prefer rule when at exactly ramp"
).words().map(word => Text(word))

pub fn parse_name(edit input: Tokens) -> Name {
  token = input.peek()
  if token.kind is not :word { fail input.expected("a name") }
  if keywords.has(token.text) {
    fail input.mistake("'{token.text}' is a keyword, so choose another name")
  }

  name = Name { text: token.text, at: token.at }
  input.advance()
  name
}

// Parses a plain number, which may be negative.
pub fn parse_number(edit input: Tokens) -> Number {
  is_negative = input.eat("-")
  :number(value) = input.peek().kind else fail input.expected("a number")
  input.advance()
  if is_negative { -value } else { value }
}

pub fn parse(edit input: Tokens) -> Expression {
  parse_above(edit input, 0) catch TooDeep(_) { fail input.mistake("this is nested too deeply") }
}

// Parses for as long as the operators bind more tightly than `strength`.
fn parse_above(edit input: Tokens, strength: Int) -> Expression {
  max_depth 1000

  first = parse_operand(edit input)
  var operations = List<Operation>()
  while next_operator(input) is some(operator) and operator.strength > strength {
    at = input.peek().at
    input.advance()
    operations.push(Operation { operator, at, operand: parse_above(edit input, operator.strength) })
  }

  if operations.is_empty() {
    first
  } else {
    Expression { at: first.at, form: :chain(first, operations) }
  }
}

fn next_operator(input: Tokens) -> Operator? {
  Operator.all.first_where(operator => operator.symbol == input.peek().text)
}

fn parse_operand(edit input: Tokens) -> Expression {
  at = input.peek().at
  if input.eat("(") {
    inner = parse_above(edit input, 0)
    input.need(")")
    return inner
  }

  Expression { at, form: parse_form(edit input) }
}

fn parse_form(edit input: Tokens) -> Form {
  if input.peek().kind is :number(value) {
    input.advance()
    return :number(value)
  }

  if input.eat("true") { return :truth(true) }
  if input.eat("false") { return :truth(false) }
  if input.eat("-") {
    return :negative(parse_above(edit input, Operator.times.strength))
  }

  if input.eat("not") {
    return :opposite(parse_above(edit input, Operator.both.strength))
  }

  if input.eat("if") { return parse_choice(edit input) }
  if input.eat("during") { return parse_season(edit input) }

  name = parse_name(edit input) catch _ { fail input.expected("a value") }
  if input.eat("(") { return :call(name, parse_arguments(edit input)) }
  if input.eat("[") { return parse_earlier(edit input, name) }
  :name(name)
}

fn parse_earlier(edit input: Tokens, name: Name) -> Form {
  if not input.eat("-") { fail input.expected("an earlier day, as in {name.text}[-1]") }

  days = input.need_count()
  form: Form = if input.eat("..") {
    :span(name, parse_span(edit input, days))
  } else {
    :earlier(name, days)
  }

  input.need("]")
  form
}

fn parse_span(edit input: Tokens, oldest: Size) -> Span {
  if input.eat("0") { return Span { oldest, newest: 0 } }

  at = input.peek().at
  if not input.eat("-") { fail input.expected("an earlier day, or 0 for today") }

  newest = input.need_count()
  if newest > oldest {
    fail Mistake { at, message: "the older day comes first, as in [-7..-1]" }
  }

  Span { oldest, newest }
}

fn parse_season(edit input: Tokens) -> Form {
  first_day = season.parse_day(edit input)
  input.need("to")
  :during(first_day, season.parse_day(edit input))
}

fn parse_choice(edit input: Tokens) -> Form {
  condition = parse_above(edit input, 0)
  input.need("then")
  yes = parse_above(edit input, 0)
  input.need("else")
  :choice(condition, yes, parse_above(edit input, 0))
}

fn parse_arguments(edit input: Tokens) -> List<Expression> {
  var arguments: List<Expression> = [parse_above(edit input, 0)]
  while input.eat(",") { arguments.push(parse_above(edit input, 0)) }
  input.need(")")
  arguments
}
