// What values were before the first day, and every check of that.
part of scope

// Gives each declared value the `before` that's written for it. Each check goes through all of them
// before the next begins, which settles the mistake that's reported if there are several.
pub fn Scope.set_befores(edit self, book: Rulebook, capacity: Number) {
  for before in book.befores { @set_before(before) }

  var withdrawal_names = Set<Text>()
  for definition in book.definitions {
    if definition.body is :withdrawal(_) { withdrawal_names.add(definition.name.text) }
  }

  for before in book.befores { check_range(before, capacity, withdrawal_names) }
  @check_spill_is_within_release(book.befores)
}

fn Scope.set_before(edit self, before: Before) {
  name = before.name
  value = @value(name)
  if value.before is not none {
    fail Mistake { at: name.at, message: "'{name.text}' already has a 'before'" }
  }

  (type, number) = match before.value {
    :number(number) => (Type.number, number)
    :truth(is_true) => (Type.condition, formula.from_truth(is_true))
  }

  if value.type is some(known) { check_type_of_before(name, known, type) }
  @values[name.text] = Value { slot: value.slot, type, before: number }
}

// A `let` has no type until it's compiled, so `Scope.define` makes this check for those.
fn check_type_of_before(name: Name, type: Type, before: Type) {
  if type != before {
    message = "'{name.text}' is {type.words}, but its 'before' is {before.words}"
    fail Mistake { at: name.at, message }
  }
}

// The days before the run can't have had a storage or an outflow that no day of it could.
fn check_range(before: Before, capacity: Number, withdrawal_names: Set<Text>) {
  :number(amount) = before.value else return
  name = before.name
  builtin = Builtin.from_name(name.text)
  if builtin is some(:storage | :end_storage) and not 0 <= amount <= capacity {
    fail Mistake { at: name.at, message: "'before {name.text}' must be from 0 to the capacity" }
  }

  is_outflow = builtin is some(:release | :spill) or withdrawal_names.has(name.text)
  if is_outflow and amount < 0 {
    fail Mistake { at: name.at, message: "'before {name.text}' can't be negative" }
  }
}

// A spill is a part of the release, before the run as much as in it.
fn Scope.check_spill_is_within_release(self, befores: [Before]) {
  written = befores.first_where(before => before.name.text == Builtin.spill.name) else return
  :number(spill) = written.value else panic("its type has been checked")
  if @builtin(:release).before is some(release) and spill > release {
    fail Mistake { at: written.name.at, message: "'before spill' can't be above 'before release'" }
  }
}

// Any look back reaches past the first day on that day, so it always needs a `before`.
fn Scope.before(self, name: Name) -> Number {
  @value(name).before else fail Mistake {
    at: name.at,
    message: "say what '{name.text}' was before the first day, with 'before {name.text} = ...'",
  }
}
