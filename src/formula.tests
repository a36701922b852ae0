// What an expression comes to. The first tests compare the path from its text to its value with a
// slow model, which is written from README.md, shares no code with the program and counts in
// millionths.
import big { Integer }
import server/scenarios { run_command, write_file }
import ./helpers { answer, rows_of, run_rules }
import ./main { printed, with_tool, write_flows }
import ./simulation { Stop }

// These are small and large enough for a product or a quotient to tie, or to overflow.
table Amount | text: Str  | millionths: i128 {
  zero       | "0"        | 0
  tiny       | "0.000001" | 1
  half       | "0.5"      | 500_000
  two        | "2"        | 2_000_000
  three      | "3"        | 3_000_000
  huge       | "9e12"     | 9_000_000_000_000_000_000
}

table Arithmetic | symbol: Str | strength: Int {
  add            | "+"         | 1
  subtract       | "-"         | 1
  multiply       | "*"         | 2
  divide         | "/"         | 2
}

table Comparison | symbol: Str | signs: Str {
  less           | "<"         | "-"
  not_more       | "<="        | "-0"
  same           | "=="        | "0"
  different      | "!="        | "-+"
  not_less       | ">="        | "0+"
  more           | ">"         | "+"
}

type Summary = min | max | sum | mean
type Millionths = Int where it > 0
type Ago = Int where 0 <= it <= 3

type Term =
  | amount(Amount)
  | any_number(Millionths)
  | inflow(Ago)
  | inflows(Summary, newest: Ago, more_days: Ago)
  | negated(Term)
  | size_of(Term)
  | combined(Term, Arithmetic, Term)
  | summary(Summary, Term, Term, Term)
  | chosen(Condition, Term, Term)

type Condition =
  | compared(Term, Comparison, Term)
  | denied(Condition)
  | all_of(Condition, Condition)
  | any_of(Condition, Condition)

fn bracketed_if(is_needed: Bool, text: Str) -> Text {
  if is_needed { "({text})" } else { text }
}

// Writes only the brackets that are needed, among operators of this strength.
fn Term.text(self, strength: Int = 0) -> Text {
  match self {
    :amount(amount) => amount.text
    :any_number(millionths) => "{millionths}e-6"
    :inflow(ago) => if ago == 0 { "inflow" } else { "inflow[-{ago}]" }
    :inflows(summary, newest, more) => "{summary.name}(inflow[-{newest + more + 1}..{-newest}])"
    :negated(inner) => "-{inner.text(3)}"
    :size_of(inner) => "abs({inner.text()})"
    :combined(left, how, right) => bracketed_if(
      how.strength < strength,
      "{left.text(how.strength)} {how.symbol} {right.text(how.strength + 1)}",
    )
    :summary(summary, a, b, c) => "{summary.name}({a.text()}, {b.text()}, {c.text()})"
    :chosen(condition, yes, no) =>
      bracketed_if(strength > 0, "if {condition.text()} then {yes.text()} else {no.text()}")
  }
}

fn Condition.text(self, strength: Int = 0) -> Text {
  match self {
    :compared(left, how, right) => "{left.text(1)} {how.symbol} {right.text(1)}"
    :denied(inner) => "not {inner.text(3)}"
    :all_of(left, right) => bracketed_if(strength > 2, "{left.text(2)} and {right.text(3)}")
    :any_of(left, right) => bracketed_if(strength > 1, "{left.text(1)} or {right.text(2)}")
  }
}

const flows: List<Int> = [4, -1, 7, 2]

fn inflow_on(day: Int) -> i128 { i128(flows.get(day) else 5) * 1_000_000 }

fn in_range(millionths: i128) -> i128? { i128(try Int.of(millionths)) }

// A tie goes away from 0.
fn nearest(total: i128, divisor: i128) -> i128 {
  size = total.abs() / divisor.abs()
  rounded = if 2 * (total.abs() % divisor.abs()) >= divisor.abs() { size + 1 } else { size }
  if (total < 0) == (divisor < 0) { rounded } else { -rounded }
}

fn Summary.apply(self, numbers: [i128]) -> i128? {
  match self {
    :min => numbers.min()
    :max => numbers.max()
    :sum => in_range(numbers.sum())
    :mean => nearest(numbers.sum(), numbers.size)
  }
}

// It's never reduced, and either part may be negative.
data Ratio { top: Integer, bottom: Integer }

fn Ratio.of(millionths: i128) -> Ratio {
  Ratio { top: Integer.from_i128(millionths), bottom: Integer.from_int(1_000_000) }
}

// Cuts it off at seven places, and goes by the last of them.
fn Ratio.millionths(self) -> i128? {
  cut = try @top.mul_int(10_000_000).div_rem_truncated(@bottom)
  in_range(nearest(try cut.quotient.to_i128(), 10))
}

fn Arithmetic.apply(self, left: Ratio, right: Ratio) -> Ratio? {
  (a, b, c, d) = (left.top, left.bottom, right.top, right.bottom)
  match self {
    :add => Ratio { top: a.mul(d).add(c.mul(b)), bottom: b.mul(d) }
    :subtract => Ratio { top: a.mul(d).sub(c.mul(b)), bottom: b.mul(d) }
    :multiply => Ratio { top: a.mul(c), bottom: b.mul(d) }
    :divide => if c.is_zero() { none } else { Ratio { top: a.mul(d), bottom: b.mul(c) } }
  }
}

fn Term.exactly_on(self, day: Int) -> Ratio? {
  match self {
    :negated(inner) => Arithmetic.subtract.apply(Ratio.of(0), try inner.exactly_on(day))
    :combined(left, how, right) => how.apply(try left.exactly_on(day), try right.exactly_on(day))
    else => Ratio.of(try @on(day))
  }
}

// Returns none if it can't be worked out.
fn Term.on(self, day: Int) -> i128? {
  match self {
    :amount(amount) => amount.millionths
    :any_number(millionths) => millionths
    :inflow(ago) => inflow_on(day - ago)
    :inflows(summary, newest, more) =>
      summary.apply(List.filled_by(more + 2, back => inflow_on(day - newest - back)))
    :negated(_) | :combined(_, _, _) => (try @exactly_on(day)).millionths()
    :size_of(inner) => in_range((try inner.on(day)).abs())
    :summary(summary, a, b, c) => summary.apply([try a.on(day), try b.on(day), try c.on(day)])
    :chosen(condition, yes, no) => if try condition.on(day) { yes.on(day) } else { no.on(day) }
  }
}

fn Condition.on(self, day: Int) -> Bool? {
  match self {
    :compared(left, how, right) => {
      gap = (try left.on(day)) - (try right.on(day))
      how.signs.contains(if gap < 0 { "-" } else if gap == 0 { "0" } else { "+" })
    }
    :denied(inner) => not (try inner.on(day))
    :all_of(left, right) => if try left.on(day) { right.on(day) } else { false }
    :any_of(left, right) => if try left.on(day) { true } else { right.on(day) }
  }
}

// Returns what the program makes of an expression on each day, or else the day that it stops on.
fn outcome(expression: Str) -> Text {
  site = `reservoir { capacity = 100  start_storage = 50  volume_per_flow = 1 }`
  trial = run_rules(
    "{site}  before inflow = 5  let answer = {expression}",
    rows_of(flows),
  ) catch Stop(stop) {
    return "stops on day {stop.date.day - 1}"
  }

  trial.values("answer").map(value => "{value.units}").join(" ")
}

fn model_outcome(term: Term) -> Text {
  var values = List<Text>()
  for day in 0..flows.size {
    value = term.on(day) else return "stops on day {day}"
    values.push("{value}")
  }

  values.join(" ")
}

test "a number comes to what the model says, or stops the run on the same day" (term: Term) {
  expect outcome(term.text()) == model_outcome(term)
}

test "a condition comes to what the model says" (condition: Condition) {
  term = Term.chosen(condition, :amount(:two), :amount(:three))
  expect outcome(term.text()) == model_outcome(term)
}

test "each operator on each two amounts, with either sign" {
  left = Term.amount(each(Amount.all))
  term = Term.combined(each(left, :negated(left)), each(Arithmetic.all), :amount(each(Amount.all)))
  expect outcome(term.text()) == model_outcome(term)
}

data Factor { millionths: Millionths, is_negative: Bool, is_divisor: Bool, new_place: u8 }

fn product(factors: [Factor]) -> Term {
  var all = Term.inflow(0)
  for factor in factors {
    size = Term.any_number(factor.millionths)
    how: Arithmetic = if factor.is_divisor { :divide } else { :multiply }
    all = :combined(all, how, if factor.is_negative { :negated(size) } else { size })
  }

  all
}

test "reordering a product's factors and divisors never changes its value" (factors: List<Factor>) {
  written = outcome(product(factors).text())
  expect outcome(product(factors.sorted_by(factor => factor.new_place)).text()) == written
  expect written == model_outcome(product(factors))
}

test "a product that's undone leaves no trace, however large or small it got" (
  factors: List<Factor>,
) {
  reordered = factors.sorted_by(factor => factor.new_place)
  undoing = reordered.map(factor => Factor { ..factor, is_divisor: not factor.is_divisor })
  expect outcome(product(factors + undoing).text()) == outcome("inflow")
  expect outcome("{product(factors).text()} + inflow / 3 - {product(reordered).text()}")
    == outcome("inflow / 3")
}

test "arithmetic is exact, and rounds at the sixth place" {
  expect answer("0.1 + 0.2 == 0.3") == "true"
  expect answer("x - 4 - -1.5 * 2") == "9"
  expect answer("2 / 3") == "0.666667" and answer("2 / -3") == "-0.666667"
  expect answer("0.000001 * 0.5") == "0.000001"
  expect answer("mean(0.000001, 0)") == "0.000001" and answer("mean(-0.000001, 0)") == "-0.000001"
}

test "arithmetic is exact through brackets and minus signs" {
  expect answer(each("20 / 3 * 3", "(20 / 3) * 3", "-(-20 / 3) * 3", "20 / 3 + 40 / 3")) == "20"
  expect answer("1 / (1 / 3 - 0.333333)") == "3000000"
  expect answer("1 / (1 / 3 * 3 - 1)") == "2: division by zero"
}

test "it's rounded in a branch, an argument and each side of a comparison" {
  third = each("(if wet then 1 / 3 else 0)", "(if x < 0 then 0 else 1 / 3)", "abs(1 / 3)")
  expect answer("{third} * 3") == "0.999999" and answer("sum(1 / 3, 1 / 3, 1 / 3)") == "0.999999"
  expect answer("mean(1, 0, 0) * 3") == "0.999999"
  expect answer("1 / 3 == 0.333333 and 0.666667 == 2 / 3") == "true"
}

test "only the rounded result can be too large" {
  expect answer("9e12 + 9e12 - 9e12") == "9000000000000"
  expect answer("9e12 * 4 / 2 {each("", "> 0")}") == "9: the result is too large"

  largest = "9223372036854.775807"
  expect answer("{largest} + 0.000001 / 3") == largest
  expect answer("{largest} + 0.000001 / 2") == "21: the result is too large"
}

test "each comparison, below, at and above its limit" {
  (operator, expected) = each(
    ("<", "true false false"),
    ("<=", "true true false"),
    ("==", "false true false"),
    ("!=", "true false true"),
    (">=", "false true true"),
    (">", "false false true"),
  )
  expect [9, 10, 11].map(n => answer("{n} {operator} x")).join(" ") == expected
}

test "conditions" (a: Bool, b: Bool) {
  expect answer("{a} and {b}") == "{a and b}" and answer("{a} or not {b}") == "{a or not b}"
  expect answer("if {a} then 1 else 2") == if a { "1" } else { "2" }
}

test "functions" {
  expect answer("min(x, 3, 7)") == "3" and answer("max(x, 3, 7)") == "10"
  expect answer("sum(x, 3, 7)") == "20" and answer("mean(x, 3, 7)") == "6.666667"
  expect answer("mean(9e12, 9e12)") == "9000000000000"
  expect answer("sum(9e12, 9e12)") == "0: the result is too large"
  expect answer("abs(3 - x) + abs(1)") == "8"
}

test "what isn't needed isn't worked out" {
  expect answer("wet or 1 / 0 > 1") == "true" and answer("not wet and 1 / 0 > 1") == "false"
  expect answer("if wet then 1 else 1 / 0") == "1"
}

test "a sum that can't be done says where" {
  expect answer("1 / (x - 10)") == "2: division by zero"
  expect answer("9e12 {each("+ 9e12", "- -9e12", "* 2", "/ 0.5")}") == "5: the result is too large"
}

test "a very long sum, and a long run of choices" {
  expect answer("0" + " + 1".repeat(100_000)) == "100000"
  expect answer("if false then 0 else ".repeat(990) + "x") == "10"
}

test "arithmetic is rounded once, where its result is used" with scenarios {
  statements = `
    reservoir { capacity = 1e9  start_storage = 5e8  volume_per_flow = 86400  release_step = 5 }
    loss evaporation = 5 / 1000 / volume_per_flow * 50e6
    let net = -(2 / 1000 / volume_per_flow - 7 / 1000 / volume_per_flow) * 50e6
    let third = 1 / 3
    let named = third * 3
    let through_max = max(1 / 3, 0) * 3
    let compared = 1 / 3 == 0.333333
    let large = 1e9 * 1e9 / 1e12
    let tie = -0.000001 / 4 * 2
    rule fish priority 1 { at least 20 / 3 * 3 }
    `
  expected = """
    date,inflow,release,decided_by,start_storage,inflow_volume,release_volume,evaporation_volume,end_storage,conflicts,evaporation,net,named,through_max,compared,large,tie
    2027-03-01,10,20,fish,500000000,864000,1728000,250000.0416,498885999.9584,,2.893519,2.893519,0.999999,0.999999,true,1000000,-0.000001
    """
  with_tool(() => {
    write_file("rules", statements)
    write_flows([10])
    expect run_command(
      "run rules flows --csv --show evaporation --show net --show named --show through_max --show compared --show large --show tie"
    ) == printed(expected)
  })
}
