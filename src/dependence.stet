// What a circle is, and what it means for values to be in order. Only claims use this, and it
// shares no code with the search in order.stet.
import ./rulebook { Definition, Rulebook }

// Whether a name's value is worked out in the course of a day, and isn't given at its start.
pub spec fn is_worked_out(book: Rulebook, name: Str) -> Bool {
  name == "release"
    or name == "end_storage"
    or name == "spill"
    or any definition in book.definitions { definition.name.text == name }
}

// Whether no two of the worked-out values share a name.
pub spec fn has_distinct_names(definitions: [Definition]) -> Bool {
  every i, definition in definitions {
    definition.name.text != "release"
      and definition.name.text != "end_storage"
      and definition.name.text != "spill"
      and every j in 0..i { definitions[j].name.text != definition.name.text }
  }
}

// Whether the preferred flow or any rule uses today's value of a name.
pub spec fn decides_with(book: Rulebook, name: Str) -> Bool {
  (book.preferred is some(flow) and flow.uses_today(name))
    or any rule in book.rules { rule.uses_today(name) }
}

pub spec fn is_loss(book: Rulebook, name: Str) -> Bool {
  any definition in book.definitions {
    definition.name.text == name and definition.body is :loss(_)
  }
}

// Whether any loss uses today's value of a name.
pub spec fn loses_with(book: Rulebook, name: Str) -> Bool {
  any definition in book.definitions { definition.body is :loss(flow) and flow.uses_today(name) }
}

pub spec fn is_withdrawal(book: Rulebook, name: Str) -> Bool {
  any definition in book.definitions {
    definition.name.text == name and definition.body is :withdrawal(_)
  }
}

// Whether any withdrawal uses today's value of a name.
pub spec fn asks_with(book: Rulebook, name: Str) -> Bool {
  any definition in book.definitions {
    definition.body is :withdrawal(written) and written.uses_today(name)
  }
}

// What the withdrawals get also depends on the rules.
pub spec fn withdraws_with(book: Rulebook, name: Str) -> Bool {
  asks_with(book, name) or any rule in book.rules { rule.uses_today(name) }
}

// Whether one value needs another's from the same day.
pub spec fn depends_on(book: Rulebook, user: Str, used: Str) -> Bool {
  (user == "end_storage" and used == "release")
    or (user == "spill" and used == "release")
    or (user == "release" and decides_with(book, used))
    or (user == "release" and (is_loss(book, used) or is_withdrawal(book, used)))
    or (is_withdrawal(book, user) and (withdraws_with(book, used) or is_loss(book, used)))
    or (is_loss(book, user) and loses_with(book, used))
    or any definition in book.definitions {
      definition.name.text == user and definition.body is :value(value) and value.uses_today(used)
    }
}

// Whether each of these depends on the next, and the last is the first again.
pub spec fn is_circle(book: Rulebook, names: [Text]) -> Bool {
  names.size > 1
    and names[0] == names[names.size - 1]
    and every i in 1..names.size { depends_on(book, names[i - 1], names[i]) }
}

// Whether each of these comes after all of the worked-out values that it depends on.
pub spec fn follow_what_they_use(book: Rulebook, names: [Text]) -> Bool {
  every i in 0..names.size {
    every used: Text {
      if depends_on(book, names[i], used) and is_worked_out(book, used) { names[..i].has(used) }
    }
  }
}

// Whether these are the values to be worked out, in an order that they can be.
pub spec fn is_in_order(book: Rulebook, names: [Text]) -> Bool {
  follow_what_they_use(book, names)
    and every name: Text { names.has(name) == is_worked_out(book, name) }
}

// Values that can be put in order have no circle.
pub proof fn order_rules_out_circles(book: Rulebook, order: [Text], names: [Text]) {
  require is_in_order(book, order)
  claim not is_circle(book, names)

  if is_circle(book, names) {
    prove every i in 0..names.size { is_worked_out(book, names[i]) }
    prove every i in 1..names.size {
      (order.find(names[i]) else 0) < (order.find(names[i - 1]) else 0)
    }

    prove every i in 1..names.size {
      (order.find(names[i]) else 0) < (order.find(names[0]) else 0)
    }
  }
}
