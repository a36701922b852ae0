// What each name means. It turns an expression into a formula, and refuses one that uses an unknown
// name or mixes numbers with conditions.
part befores

import ./builtin { Builtin }
import ./expression { Expression, Name, Operation, Operator }
import ./formula { Formula, Function, Instruction }
import ./history { Slot }
import ./lookup { Table }
import ./number { Number }
import ./priority { Step }
import ./ramp { Ramp }
import ./rulebook { Before, Bound, Rulebook, Withdrawal }
import ./tokens { Mistake }

pub table Type | words: Str {
  number       | "a number"
  condition    | "a condition"
}

pub data Value {
  slot: Slot,
  type: Type? = none,  // This is known from its `before`, or else once it has been defined.
  before: Number? = none,
}

pub data Scope {
  values: Map<Text, Value> = Map(),
  tables: Map<Text, Frozen<Table>> = Map(),
  release_step: Step? = none,
}

pub data Typed { formula: Formula, type: Type }

// Returns what an operator takes on each side, and what it gives.
table signature(operator: Operator) -> (Type, Type) {
  :either or :both                         => (:condition, :condition)
  :equal or :unequal or :below or :at_most or :above or :at_least => (:number, :condition)
  :plus or :minus or :times or :divided_by => (:number, :number)
}

// Returns a scope that has just the built-in values.
pub fn Scope.new(release_step: Step?) -> Scope {
  claim every builtin: Builtin { result.values.has(builtin.name) }

  var scope = Scope { release_step }
  for builtin in Builtin.all {
    scope.values[builtin.name] = Value { slot: builtin.slot(), type: :number }
  }

  scope
}

pub fn Scope.builtin(self, builtin: Builtin) -> Value { @values[builtin.name] }

pub fn Scope.declare(edit self, name: Name, type: Type?) {
  @check_unused(name)
  @values[name.text] = Value { slot: @values.size, type }
}

pub fn Scope.add_table(edit self, name: Name, table: Table) {
  @check_unused(name)
  if Function.from_name(name.text) is not none {
    fail Mistake { at: name.at, message: "'{name.text}' is a built-in function" }
  }

  @tables[name.text] = Frozen.of(table)
}

fn Scope.check_unused(self, name: Name) {
  if @values.has(name.text) or @tables.has(name.text) {
    fail Mistake { at: name.at, message: "'{name.text}' is already defined" }
  }
}

// Compiles a declared value's definition, which has to come after those of the values that it uses.
pub fn Scope.define(edit self, name: Name, expression: Expression) -> Formula {
  typed = @compile(expression)
  if @value(name).type is some(before) { check_type_of_before(name, typed.type, before) }
  @values[name.text].type = typed.type
  typed.formula
}

pub fn Scope.value(self, name: Name) -> Value {
  if @tables.has(name.text) {
    fail Mistake { at: name.at, message: "'{name.text}' is a table, so write {name.text}(key)" }
  }

  @values.get(name.text) else fail Mistake { at: name.at, message: "'{name.text}' isn't defined" }
}

pub fn Value.known_type(self) -> Type { @type else panic("a value is defined before it's used") }

pub fn Scope.compile_as(self, wanted: Type, expression: Expression) -> Formula {
  typed = @compile(expression)
  check_type(wanted, typed.type, expression.at)
  typed.formula
}

// Returns the flow that a bound stands for.
pub fn Scope.compile_bound(self, bound: Bound) -> Formula {
  amount = @compile_as(:number, bound.amount)
  if not bound.is_ramp { return amount }

  at = bound.amount.at
  before_release = @before(Name { text: Builtin.release.name, at })
  first_start = ramp.first_start(before_release, @builtin(:spill).before)
  compiled = Ramp { side: bound.side, first_start, step: @release_step, at }

  // Every amount is checked on each day that it's used, but a plain number needn't wait for that.
  if amount is :constant(plain) { compiled.check_amount(plain) }
  :ramp(compiled, amount)
}

// Returns the flow that a withdrawal asks for.
pub fn Scope.compile_request(self, withdrawal: Withdrawal) -> Formula {
  condition = withdrawal.condition.map(written => @compile_as(:condition, written))
  amount = @compile_as(:number, withdrawal.amount)
  flow = Formula.request(amount, withdrawal.amount.at)
  if condition is some(test) { :choice(test, flow, :constant(0)) } else { flow }
}

fn check_type(wanted: Type, found: Type, at: Size) {
  if found != wanted {
    fail Mistake { at, message: "expected {wanted.words}, but this is {found.words}" }
  }
}

pub fn Scope.compile(self, expression: Expression) -> Typed {
  match expression.form {
    :number(constant) => Typed { formula: :constant(constant), type: :number }
    :truth(is_true) => Typed { formula: :constant(formula.from_truth(is_true)), type: :condition }
    :name(name) => Typed { formula: :today(@value(name).slot), type: @value(name).known_type() }
    :earlier(name, days) => {
      before = @before(name)
      Typed { formula: :earlier(@value(name).slot, days, before), type: @value(name).known_type() }
    }
    :span(name, _) => fail Mistake {
      at: name.at,
      message: "a span of days goes by itself inside min(), max(), sum() or mean()",
    }
    :curve(table) => Typed {
      formula: :lookup(Frozen.of(table), :today(Builtin.season_day.slot()), expression.at),
      type: :number,
    }
    :during(first, last) => Typed {
      formula: :during(first, last, Builtin.season_day.slot()),
      type: :condition,
    }
    :negative(inner) => {
      operand = @compile_as(:number, inner)
      subtract = Instruction { operator: :minus, at: expression.at, operand }
      Typed { formula: :arithmetic(:constant(0), [subtract], expression.at), type: :number }
    }
    :opposite(inner) => {
      condition = @compile_as(:condition, inner)
      Typed { formula: :choice(condition, :constant(0), :constant(1)), type: :condition }
    }
    :choice(condition, yes, no) => {
      test = @compile_as(:condition, condition)
      first = @compile(yes)
      Typed { formula: :choice(test, first.formula, @compile_as(first.type, no)), type: first.type }
    }
    :call(name, arguments) => Typed { formula: @compile_call(name, arguments), type: :number }
    :chain(first, operations) => @compile_chain(first, operations)
  }
}

fn Scope.compile_chain(self, first: Expression, operations: [Operation]) -> Typed {
  start = @compile(first)
  var type_so_far = start.type, compiled = List<Instruction>()
  for operation in operations {
    (takes, gives) = signature(operation.operator)
    check_type(takes, type_so_far, first.at)
    operand = @compile_as(takes, operation.operand)
    compiled.push(Instruction { operator: operation.operator, at: operation.at, operand })
    type_so_far = gives
  }

  // No operator makes a number of a condition, so all of the arithmetic comes first.
  logic = compiled.split_off(compiled.count(one => signature(one.operator).1 == :number))
  var whole = start.formula
  if compiled.last()?.at is some(at) { whole = :arithmetic(whole, compiled, at) }
  if not logic.is_empty() { whole = :logic(whole, logic) }
  Typed { formula: whole, type: type_so_far }
}

fn Scope.compile_call(self, name: Name, arguments: [Expression]) -> Formula {
  if @tables.get(name.text) is some(table) {
    return :lookup(table, @compile_only_argument(name, arguments), name.at)
  }

  function = Function.from_name(name.text)
    else fail Mistake { at: name.at, message: "'{name.text}' isn't a table or a function" }
  if function == :abs {
    return :call(:abs, [@compile_only_argument(name, arguments)], name.at)
  }

  if arguments is [only] {
    // One number would be its own answer, so `mean(inflow[-7])` is surely a slip for a span.
    :span(value, span) = only.form else fail Mistake {
      at: name.at,
      message: "'{name.text}' needs a span, such as inflow[-7..-1], or two or more numbers",
    }

    before = @before(value)
    check_type(:number, @value(value).known_type(), value.at)
    return :over_span(function, @value(value).slot, span, before, name.at)
  }

  :call(function, arguments.map(argument => @compile_as(:number, argument)), name.at)
}

fn Scope.compile_only_argument(self, name: Name, arguments: [Expression]) -> Formula {
  [argument] = arguments
    else fail Mistake { at: name.at, message: "'{name.text}' takes one number" }
  @compile_as(:number, argument)
}
