// Compares the path from an expression's text to its value with a slow model, which is written from
// README.md and shares no code with the program. It counts in millionths.
import big { Integer }
import ./helpers { rows_of, run_rules }
import ./simulation { Stop }

// These are small and large enough for a product or a quotient to tie, or to overflow.
table Amount | text: Str  | millionths: i128 {
  zero       | "0"        | 0
  tiny       | "0.000001" | 1
  half       | "0.5"      | 500_000
  two        | "2"        | 2_000_000
  three      | "3"        | 3_000_000
  huge       | "9e12"     | 9_000_000_000_000_000_000
}

table Arithmetic | symbol: Str | strength: Int {
  add            | "+"         | 1
  subtract       | "-"         | 1
  multiply       | "*"         | 2
  divide         | "/"         | 2
}

table Comparison | symbol: Str | signs: Str {
  less           | "<"         | "-"
  not_more       | "<="        | "-0"
  same           | "=="        | "0"
  different      | "!="        | "-+"
  not_less       | ">="        | "0+"
  more           | ">"         | "+"
}

type Summary = min | max | sum | mean
type Millionths = Int where it > 0
type Ago = Int where 0 <= it <= 3

type Term =
  | amount(Amount)
  | any_number(Millionths)
  | inflow(Ago)
  | inflows(Summary, newest: Ago, more_days: Ago)
  | negated(Term)
  | size_of(Term)
  | combined(Term, Arithmetic, Term)
  | summary(Summary, Term, Term, Term)
  | chosen(Condition, Term, Term)

type Condition =
  | compared(Term, Comparison, Term)
  | denied(Condition)
  | all_of(Condition, Condition)
  | any_of(Condition, Condition)

fn bracketed_if(is_needed: Bool, text: Str) -> Text {
  if is_needed { "({text})" } else { text }
}

// Writes only the brackets that are needed, among operators of this strength.
fn Term.text(self, strength: Int = 0) -> Text {
  match self {
    :amount(amount) => amount.text
    :any_number(millionths) => "{millionths}e-6"
    :inflow(ago) => if ago == 0 { "inflow" } else { "inflow[-{ago}]" }
    :inflows(summary, newest, more) => "{summary.name}(inflow[-{newest + more + 1}..{-newest}])"
    :negated(inner) => "-{inner.text(3)}"
    :size_of(inner) => "abs({inner.text()})"
    :combined(left, how, right) => bracketed_if(
      how.strength < strength,
      "{left.text(how.strength)} {how.symbol} {right.text(how.strength + 1)}",
    )
    :summary(summary, a, b, c) => "{summary.name}({a.text()}, {b.text()}, {c.text()})"
    :chosen(condition, yes, no) =>
      bracketed_if(strength > 0, "if {condition.text()} then {yes.text()} else {no.text()}")
  }
}

fn Condition.text(self, strength: Int = 0) -> Text {
  match self {
    :compared(left, how, right) => "{left.text(1)} {how.symbol} {right.text(1)}"
    :denied(inner) => "not {inner.text(3)}"
    :all_of(left, right) => bracketed_if(strength > 2, "{left.text(2)} and {right.text(3)}")
    :any_of(left, right) => bracketed_if(strength > 1, "{left.text(1)} or {right.text(2)}")
  }
}

const flows: List<Int> = [4, -1, 7, 2]

fn inflow_on(day: Int) -> i128 { i128(flows.get(day) else 5) * 1_000_000 }

fn in_range(millionths: i128) -> i128? { i128(try Int.of(millionths)) }

// A tie goes away from 0.
fn nearest(total: i128, divisor: i128) -> i128 {
  size = total.abs() / divisor.abs()
  rounded = if 2 * (total.abs() % divisor.abs()) >= divisor.abs() { size + 1 } else { size }
  if (total < 0) == (divisor < 0) { rounded } else { -rounded }
}

fn Summary.apply(self, numbers: [i128]) -> i128? {
  match self {
    :min => numbers.min()
    :max => numbers.max()
    :sum => in_range(numbers.sum())
    :mean => nearest(numbers.sum(), numbers.size)
  }
}

// It's never reduced, and either part may be negative.
data Ratio { top: Integer, bottom: Integer }

fn Ratio.of(millionths: i128) -> Ratio {
  Ratio { top: Integer.from_i128(millionths), bottom: Integer.from_int(1_000_000) }
}

// Cuts it off at seven places, and goes by the last of them.
fn Ratio.millionths(self) -> i128? {
  cut = try @top.mul_int(10_000_000).div_rem_truncated(@bottom)
  in_range(nearest(try cut.quotient.to_i128(), 10))
}

fn Arithmetic.apply(self, left: Ratio, right: Ratio) -> Ratio? {
  (a, b, c, d) = (left.top, left.bottom, right.top, right.bottom)
  match self {
    :add => Ratio { top: a.mul(d).add(c.mul(b)), bottom: b.mul(d) }
    :subtract => Ratio { top: a.mul(d).sub(c.mul(b)), bottom: b.mul(d) }
    :multiply => Ratio { top: a.mul(c), bottom: b.mul(d) }
    :divide => if c.is_zero() { none } else { Ratio { top: a.mul(d), bottom: b.mul(c) } }
  }
}

fn Term.exactly_on(self, day: Int) -> Ratio? {
  match self {
    :negated(inner) => Arithmetic.subtract.apply(Ratio.of(0), try inner.exactly_on(day))
    :combined(left, how, right) => how.apply(try left.exactly_on(day), try right.exactly_on(day))
    else => Ratio.of(try @on(day))
  }
}

// Returns none if it can't be worked out.
fn Term.on(self, day: Int) -> i128? {
  match self {
    :amount(amount) => amount.millionths
    :any_number(millionths) => millionths
    :inflow(ago) => inflow_on(day - ago)
    :inflows(summary, newest, more) =>
      summary.apply(List.filled_by(more + 2, back => inflow_on(day - newest - back)))
    :negated(_) | :combined(_, _, _) => (try @exactly_on(day)).millionths()
    :size_of(inner) => in_range((try inner.on(day)).abs())
    :summary(summary, a, b, c) => summary.apply([try a.on(day), try b.on(day), try c.on(day)])
    :chosen(condition, yes, no) => if try condition.on(day) { yes.on(day) } else { no.on(day) }
  }
}

fn Condition.on(self, day: Int) -> Bool? {
  match self {
    :compared(left, how, right) => {
      gap = (try left.on(day)) - (try right.on(day))
      how.signs.contains(if gap < 0 { "-" } else if gap == 0 { "0" } else { "+" })
    }
    :denied(inner) => not (try inner.on(day))
    :all_of(left, right) => if try left.on(day) { right.on(day) } else { false }
    :any_of(left, right) => if try left.on(day) { true } else { right.on(day) }
  }
}

// Returns what the program makes of an expression on each day, or else the day that it stops on.
fn outcome(expression: Str) -> Text {
  site = `reservoir { capacity = 100  start_storage = 50  volume_per_flow = 1 }`
  trial = run_rules(
    "{site}  before inflow = 5  let answer = {expression}",
    rows_of(flows),
  ) catch Stop(stop) {
    return "stops on day {stop.date.day - 1}"
  }

  trial.values("answer").map(value => "{value.units}").join(" ")
}

fn model_outcome(term: Term) -> Text {
  var values = List<Text>()
  for day in 0..flows.size {
    value = term.on(day) else return "stops on day {day}"
    values.push("{value}")
  }

  values.join(" ")
}

test "a number comes to what the model says, or stops the run on the same day" (term: Term) {
  expect outcome(term.text()) == model_outcome(term)
}

test "a condition comes to what the model says" (condition: Condition) {
  term = Term.chosen(condition, :amount(:two), :amount(:three))
  expect outcome(term.text()) == model_outcome(term)
}

test "each operator on each two amounts, with either sign" {
  left = Term.amount(each(Amount.all))
  term = Term.combined(each(left, :negated(left)), each(Arithmetic.all), :amount(each(Amount.all)))
  expect outcome(term.text()) == model_outcome(term)
}

data Factor { millionths: Millionths, is_negative: Bool, is_divisor: Bool, new_place: u8 }

fn product(factors: [Factor]) -> Term {
  var all = Term.inflow(0)
  for factor in factors {
    size = Term.any_number(factor.millionths)
    how: Arithmetic = if factor.is_divisor { :divide } else { :multiply }
    all = :combined(all, how, if factor.is_negative { :negated(size) } else { size })
  }

  all
}

test "reordering a product's factors and divisors never changes its value" (factors: List<Factor>) {
  written = outcome(product(factors).text())
  expect outcome(product(factors.sorted_by(factor => factor.new_place)).text()) == written
  expect written == model_outcome(product(factors))
}

test "a product that's undone leaves no trace, however large or small it got" (
  factors: List<Factor>,
) {
  reordered = factors.sorted_by(factor => factor.new_place)
  undoing = reordered.map(factor => Factor { ..factor, is_divisor: not factor.is_divisor })
  expect outcome(product(factors + undoing).text()) == outcome("inflow")
  expect outcome("{product(factors).text()} + inflow / 3 - {product(reordered).text()}")
    == outcome("inflow / 3")
}
