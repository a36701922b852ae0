// The order in which a day's values are worked out. The release is one of them: it depends on every
// rule and on the preference, so a rule can't use anything that needs today's release.
import graph
import ./expression { Expression }
import ./rulebook { Definition, Rulebook }
import ./tokens { Mistake }

// A value, a rule or the preference. `at` is none for a value that's built in.
data Node { label: Text, at: Size?, needs: List<Text> }

// Whether a name's value is worked out in the course of a day, and isn't given at its start.
pub spec fn is_worked_out(book: Rulebook, name: Str) -> Bool {
  name == "release"
    or name == "end_storage"
    or any definition in book.definitions { definition.name.text == name }
}

pub spec fn has_distinct_names(definitions: [Definition]) -> Bool {
  every i, definition in definitions {
    definition.name.text != "release"
      and definition.name.text != "end_storage"
      and every j in 0..i { definitions[j].name.text != definition.name.text }
  }
}

// Whether the preferred flow or any rule uses today's value of a name.
pub spec fn decides_with(book: Rulebook, name: Str) -> Bool {
  (book.preferred is some(flow) and flow.uses_today(name))
    or any rule in book.rules { rule.uses_today(name) }
}

// Whether one value needs another's from the same day.
pub spec fn depends_on(book: Rulebook, user: Str, used: Str) -> Bool {
  (user == "end_storage" and used == "release")
    or (user == "release" and decides_with(book, used))
    or any definition in book.definitions {
      definition.name.text == user and definition.expression.uses_today(used)
    }
}

// Whether each of these depends on the next, and the last is the first again.
pub spec fn is_circle(book: Rulebook, names: [Text]) -> Bool {
  names.size > 1
    and names[0] == names[names.size - 1]
    and every i in 1..names.size { depends_on(book, names[i - 1], names[i]) }
}

// Whether each of these comes after all of the worked-out values that it depends on.
pub spec fn follow_what_they_use(book: Rulebook, names: [Text]) -> Bool {
  every i in 0..names.size {
    every used: Text {
      if depends_on(book, names[i], used) and is_worked_out(book, used) { names[..i].has(used) }
    }
  }
}

// Whether these are the values to be worked out, in an order that they can be.
pub spec fn is_in_order(book: Rulebook, names: [Text]) -> Bool {
  follow_what_they_use(book, names)
    and every name: Text { names.has(name) == is_worked_out(book, name) }
}

// Values that can be put in order have no circle.
pub proof fn order_rules_out_circles(book: Rulebook, order: [Text], names: [Text]) {
  require is_in_order(book, order)
  claim not is_circle(book, names)

  if is_circle(book, names) {
    prove every i in 0..names.size { is_worked_out(book, names[i]) }
    prove every i in 1..names.size {
      (order.find(names[i]) else 0) < (order.find(names[i - 1]) else 0)
    }

    prove every i in 1..names.size {
      (order.find(names[i]) else 0) < (order.find(names[0]) else 0)
    }
  }
}

// Returns the names of the defined values, `release` and `end_storage`, each after all that it uses
// on the same day. It fails if there's a circle.
pub fn of_values(book: Rulebook) -> List<Text> {
  proved require has_distinct_names(book.definitions)
  claim if succeeds { is_in_order(book, result) }

  values = value_nodes(book)
  nodes = values + decider_nodes(book)
  spec deciders = nodes[values.size..]
  links = links_among(nodes, values.size)
  order = sorted(nodes, links)

  // Whatever a value depends on is linked to it, directly or through a decider, so it comes first.
  prove every at in 0..order.size {
    every used in 0..values.size {
      if order[at] < values.size and depends_on(book, values[order[at]].label, values[used].label) {
        order[..at].has(used)
      }
    }
  } by {
    spec user = order[at]
    if user < values.size and depends_on(book, values[user].label, values[used].label) {
      if values[user].needs.has(values[used].label) {
        prove links.has((user, used))
      } else {
        prove values[user].label == "release" and decides_with(book, values[used].label)
        if deciders.find_where(decider => decider.needs.has(values[used].label)) is some(d) {
          prove nodes[values.size + d] == deciders[d]
          prove links.has((user, values.size + d)) and links.has((values.size + d, used))
          prove order[..at].has(values.size + d)
        }
      }
    }
  }

  // The values come first, so a number below their count is a value's.
  var names = List<Text>()
  for at, number in order {
    invariant every name in names { is_worked_out(book, name) }
    invariant every value in 0..values.size {
      if order[..at].has(value) { names.has(values[value].label) }
    }

    invariant follow_what_they_use(book, names)

    if values.get(number) is some(value) {
      prove every used: Text {
        if depends_on(book, value.label, used) and is_worked_out(book, used) { names.has(used) }
      } by {
        if values.find_where(other => other.label == used) is some(position) {
          prove order[..at].has(position)
        }
      }

      names.push(value.label)
    }
  }

  names
}

// The release needs no names of its own, since its deciders have them.
fn value_nodes(book: Rulebook) -> List<Node> {
  proved require has_distinct_names(book.definitions)
  claim have_distinct_labels(result)
  claim every name: Text {
    is_worked_out(book, name) == any value in result { value.label == name }
  }

  claim every value in result {
    every used: Text {
      if depends_on(book, value.label, used) {
        value.needs.has(used) or (value.label == "release" and decides_with(book, used))
      }
    }
  }

  var values =
    book.definitions.map(value => node(value.name.text, value.name.at, [value.expression]))
  values.push(Node { label: "release", at: none, needs: [] })
  values.push(Node { label: "end_storage", at: none, needs: ["release"] })
  values
}

fn decider_nodes(book: Rulebook) -> List<Node> {
  claim every used: Text {
    decides_with(book, used) == any decider in result { decider.needs.has(used) }
  }

  var deciders =
    book.rules.map(rule => node("rule {rule.name.text}", rule.name.at, rule.expressions()))
  if book.preferred is some(flow) { deciders.push(node("prefer", flow.at, [flow])) }
  deciders
}

fn node(label: Str, at: Size, expressions: [Expression]) -> Node {
  claim result.label == label
  claim every name: Text {
    result.needs.has(name) == any expression in expressions { expression.uses_today(name) }
  }

  var needs = List<Text>()
  for expression in expressions { expression.add_names_used_today(edit needs) }
  Node { label, at, needs }
}

spec fn have_distinct_labels(nodes: [Node]) -> Bool {
  every i in 0..nodes.size {
    every j in 0..i { nodes[i].label != nodes[j].label }
  }
}

// Links each node's number to those of the values that it needs, and the release to each decider.
// A name that isn't a value's is given before the day starts, or else is refused later as unknown.
fn links_among(nodes: [Node], value_count: Size) -> List<(Int, Int)> {
  proved require value_count <= nodes.size and have_distinct_labels(nodes[..value_count])
  claim every user in 0..nodes.size {
    every used in 0..value_count {
      if nodes[user].needs.has(nodes[used].label) { result.has((user, used)) }
    }
  }

  claim every user in 0..value_count {
    every decider in value_count..nodes.size {
      if nodes[user].label == "release" { result.has((user, decider)) }
    }
  }

  var numbers = Map<Text, Int>()
  for number in 0..value_count {
    invariant every done in 0..number { numbers.get(nodes[done].label) == done }

    numbers[nodes[number].label] = number
  }

  var links = List<(Int, Int)>()
  for user, node in nodes {
    invariant every done in 0..user {
      every used in 0..value_count {
        if nodes[done].needs.has(nodes[used].label) { links.has((done, used)) }
      }
    }

    spec earlier = links
    for at, name in node.needs {
      invariant every link in earlier { links.has(link) }
      invariant every used in 0..value_count {
        if node.needs[..at].has(nodes[used].label) { links.has((user, used)) }
      }

      if numbers.get(name) is some(used) { links.push((user, used)) }
    }
  }

  spec by_name = links
  release = numbers["release"]
  for decider in value_count..nodes.size {
    invariant every link in by_name { links.has(link) }
    invariant every done in value_count..decider { links.has((release, done)) }

    links.push((release, decider))
  }

  links
}

// Returns the nodes' numbers, each after those that it's linked to.
fn sorted(nodes: [Node], links: [(Int, Int)]) -> List<Int> {
  claim if succeeds {
    every number in result { number >= 0 }
  }

  claim if succeeds {
    every number in 0..nodes.size { result.has(number) }
  }

  claim if succeeds {
    every i in 0..result.size {
      every link in links {
        if link.0 == result[i] { result[..i].has(link.1) }
      }
    }
  }

  needs = graph.Graph.from_edges(nodes.size, links) else panic("a link joins two of the nodes")
  order = needs.reverse_toposort() catch cycle { fail circle(cycle.nodes.map(n => nodes[n])) }
  order.map(number => Int(number))
}

// Describes a circle, starting from its first member in the file.
fn circle(members: [Node]) -> Mistake {
  at = members.filter_map(member => member.at).min()
    else panic("the built-in values have no circle")
  start = members.find_where(member => member.at == at) else panic("it was just found")
  labels = (members[start..] + members[..start + 1]).map(member => member.label)
  advice = "use an earlier day somewhere in it, as in name[-1]"
  Mistake { at, message: "these depend on each other in a circle: {labels.join(" -> ")}; {advice}" }
}
