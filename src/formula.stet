// An expression whose names and types have been checked, and how to work it out.
import ./expression { Operator, Span }
import ./fraction { Fraction }
import ./history { History, Slot }
import ./lookup { Table }
import ./number { Number }
import ./ramp { Ramp }
import ./season
import ./series { Aggregate }
import ./tokens { Mistake }

// A condition is worked out as 1 or 0. `at` is where to point in the rules file if that fails.
pub type Formula =
  | constant(Number)
  | today(Slot)
  | earlier(Slot, days: Size, before: Number)
  | choice(condition: Formula, yes: Formula, no: Formula)
  | call(Function, List<Formula>, at: Size)
  | over_span(Function, Slot, Span, before: Number, at: Size)
  | lookup(Frozen<Table>, key: Formula, at: Size)
  | during(first_day: Number, last_day: Number, day: Slot)
  | arithmetic(Formula, List<Instruction>, at: Size)  // It has just + - * and /.
  | logic(Formula, List<Instruction>)  // It has just comparisons, `and` and `or`.
  | ramp(Ramp, amount: Formula)  // The limit that a ramp sets.
  | request(amount: Formula, at: Size)  // A withdrawal's `take`, which can't be negative.

// An operation whose operand has been compiled.
pub data Instruction { operator: Operator, at: Size, operand: Formula }

pub type Function = min | max | sum | mean | abs

pub fn from_truth(is_true: Bool) -> Number {
  if is_true { 1 } else { 0 }
}

pub fn Formula.holds(self, history: History) -> Bool { @value(history) != 0 }

pub fn Formula.value(self, history: History) -> Number {
  match self {
    :constant(constant) => constant
    :today(slot) => history.today(slot)
    :earlier(slot, days, before) => history.earlier(slot, days) else before
    :choice(condition, yes, no) => if condition.holds(history) {
      yes.value(history)
    } else {
      no.value(history)
    }
    :call(function, arguments, at) => {
      var all = Aggregate {}
      for argument in arguments { all = all.plus(Aggregate.of(argument.value(history))) }
      function.apply(all) else fail too_large(at)
    }
    :over_span(function, slot, span, before, at) => {
      known = history.span(slot, span.oldest, span.newest)
      before_count = span.oldest - span.newest + 1 - known.count
      function.apply(known.plus(Aggregate.of(before, before_count))) else fail too_large(at)
    }
    :lookup(table, key, at) => look_up(table, key.value(history), at)
    :during(first, last, day) => from_truth(season.includes(first, last, history.today(day)))
    :arithmetic(first, instructions, at) =>
      calculate(first, instructions, history).rounded() else fail too_large(at)
    :logic(first, instructions) => {
      var left = first.value(history)
      for instruction in instructions { left = instruction.apply(left, history) }
      left
    }
    :ramp(ramp, amount) =>
      ramp.limit(amount.value(history), history.ramp_start) else fail too_large(ramp.at)
    :request(amount, at) => {
      flow = amount.value(history)
      if flow < 0 {
        fail Mistake { at, message: "a take can't be negative, but this is {number.show(flow)}" }
      }

      flow
    }
  }
}

// Arithmetic isn't rounded until it's used for something other than more arithmetic.
inline fn Formula.exact_value(self, history: History) -> Fraction {
  :arithmetic(first, instructions, _) = self else return Fraction.of(@value(history))
  calculate(first, instructions, history)
}

fn calculate(first: Formula, instructions: [Instruction], history: History) -> Fraction {
  var left = first.exact_value(history)
  for instruction in instructions {
    right = instruction.operand.exact_value(history)
    left = match instruction.operator {
      :plus => left.plus(right)
      :minus => left.minus(right)
      :times => left.times(right)
      :divided_by => left.divided_by(right)
        else fail Mistake { at: instruction.at, message: "division by zero" }
      else => panic("the other operators are logic")
    }
  }

  left
}

fn too_large(at: Size) -> Mistake { Mistake { at, message: "the result is too large" } }

fn look_up(table: Table, key: Number, at: Size) -> Number {
  if table.at(key) is some(value) { return value }

  edge = if key < table.first_key() {
    "below the table's first key, {number.show(table.first_key())}"
  } else {
    "above the table's last key, {number.show(table.last_key())}"
  }

  fail Mistake { at, message: "{number.show(key)} is {edge}" }
}

fn Instruction.apply(self, left: Number, history: History) -> Number {
  // The right side is left alone once the left settles it, so `a > 0 and b / a > 1` is safe.
  if (@operator == :either and left != 0) or (@operator == :both and left == 0) { return left }

  right = @operand.value(history)
  match @operator {
    :either | :both => right
    :equal => from_truth(left == right)
    :unequal => from_truth(left != right)
    :below => from_truth(left < right)
    :at_most => from_truth(left <= right)
    :above => from_truth(left > right)
    :at_least => from_truth(left >= right)
    :plus | :minus | :times | :divided_by => panic("these operators are arithmetic")
  }
}

// Returns none if the result is too large.
fn Function.apply(self, numbers: Aggregate) -> Number? {
  require numbers.count > 0

  match self {
    :min => numbers.least
    :max => numbers.most
    :sum => Number.units(try Int.of(numbers.total))
    :mean => number.quotient(numbers.total, numbers.count)
    :abs => Number.units(try Int.of(numbers.total.abs()))  // It takes just one number.
  }
}
