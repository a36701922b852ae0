// The order in which a day's values are worked out. The release is one of them: it depends on every
// rule and on the preference, so a rule can't use anything that needs today's release.
import graph
import ./dependence { decides_with, depends_on, has_distinct_names, is_in_order, is_worked_out }
import ./expression { Expression }
import ./rulebook { Rulebook }
import ./tokens { Mistake }

// A value, a rule or the preference. `at` is none for a value that's built in.
data Node { label: Text, at: Size?, needs: List<Text> }

// Returns the names of the defined values, `release`, `end_storage` and `spill`, each after all
// that it uses on the same day. It fails if there's a circle.
pub fn of_values(book: Rulebook) -> List<Text> {
  proved require has_distinct_names(book.definitions)
  claim if succeeds { is_in_order(book, result) }

  values = value_nodes(book)
  nodes = values + decider_nodes(book)
  spec deciders = nodes[values.size..]
  links = links_among(nodes, values.size)
  order = sorted(nodes, links)

  // Whatever a value depends on is linked to it, directly or through a decider, so it comes first.
  prove every at in 0..order.size {
    every used in 0..values.size {
      if order[at] < values.size and depends_on(book, values[order[at]].label, values[used].label) {
        order[..at].has(used)
      }
    }
  } by {
    if deciders.find_where(decider => decider.needs.has(values[used].label)) is some(position) {
      spec decider = values.size + position
      prove links.has((decider, used))
      prove if values.get(order[at])?.label == "release" { order[..at].has(decider) }
    }
  }

  // The values come first, so a number below their count is a value's.
  var names = List<Text>()
  for at, number in order {
    invariant every value in 0..values.size {
      if order[..at].has(value) { names.has(values[value].label) }
    }

    if values.get(number) is some(value) { names.push(value.label) }
  }

  names
}

// The release needs no names of its own, since its deciders have them.
fn value_nodes(book: Rulebook) -> List<Node> {
  proved require has_distinct_names(book.definitions)
  claim have_distinct_labels(result)
  claim every name: Text {
    is_worked_out(book, name) == any value in result { value.label == name }
  }

  claim every value in result {
    every used: Text {
      if depends_on(book, value.label, used) {
        value.needs.has(used) or (value.label == "release" and decides_with(book, used))
      }
    }
  }

  var values =
    book.definitions.map(value => node(value.name.text, value.name.at, [value.expression]))
  values.push(Node { label: "release", at: none, needs: [] })
  values.push(Node { label: "end_storage", at: none, needs: ["release"] })
  values.push(Node { label: "spill", at: none, needs: ["release"] })
  values
}

fn decider_nodes(book: Rulebook) -> List<Node> {
  claim every used: Text {
    decides_with(book, used) == any decider in result { decider.needs.has(used) }
  }

  var deciders =
    book.rules.map(rule => node("rule {rule.name.text}", rule.name.at, rule.expressions()))
  if book.preferred is some(flow) { deciders.push(node("prefer", flow.at, [flow])) }
  deciders
}

fn node(label: Str, at: Size, expressions: [Expression]) -> Node {
  claim result.label == label
  claim every name: Text {
    result.needs.has(name) == any expression in expressions { expression.uses_today(name) }
  }

  var needs = List<Text>()
  for expression in expressions { expression.add_names_used_today(edit needs) }
  Node { label, at, needs }
}

spec fn have_distinct_labels(nodes: [Node]) -> Bool {
  every i in 0..nodes.size {
    every j in 0..i { nodes[i].label != nodes[j].label }
  }
}

// Links each node's number to those of the values that it needs, and the release to each decider.
// A name that isn't a value's is given before the day starts, or else is refused later as unknown.
fn links_among(nodes: [Node], value_count: Size) -> List<(Int, Int)> {
  proved require value_count <= nodes.size and have_distinct_labels(nodes[..value_count])
  claim every user in 0..nodes.size {
    every used in 0..value_count {
      if nodes[user].needs.has(nodes[used].label) { result.has((user, used)) }
    }
  }

  claim every user in 0..value_count {
    every decider in value_count..nodes.size {
      if nodes[user].label == "release" { result.has((user, decider)) }
    }
  }

  var numbers = Map<Text, Int>()
  for number in 0..value_count {
    invariant every done in 0..number { numbers.get(nodes[done].label) == done }

    numbers[nodes[number].label] = number
  }

  var links = List<(Int, Int)>()
  for user, node in nodes {
    invariant every done in 0..user {
      every used in 0..value_count {
        if nodes[done].needs.has(nodes[used].label) { links.has((done, used)) }
      }
    }

    for at, name in node.needs {
      invariant every used in 0..value_count {
        if node.needs[..at].has(nodes[used].label) { links.has((user, used)) }
      }

      if numbers.get(name) is some(used) { links.push((user, used)) }
    }
  }

  release = numbers["release"]
  for decider in value_count..nodes.size {
    invariant every done in value_count..decider { links.has((release, done)) }

    links.push((release, decider))
  }

  links
}

// Returns the nodes' numbers, each after those that it's linked to.
fn sorted(nodes: [Node], links: [(Int, Int)]) -> List<Int> {
  claim if succeeds {
    every number in result { number >= 0 }
  }

  claim if succeeds {
    every number in 0..nodes.size { result.has(number) }
  }

  claim if succeeds {
    every i in 0..result.size {
      every link in links {
        if link.0 == result[i] { result[..i].has(link.1) }
      }
    }
  }

  needs = graph.Graph.from_edges(nodes.size, links) else panic("a link joins two of the nodes")
  order = needs.reverse_toposort() catch cycle { fail circle(cycle.nodes.map(n => nodes[n])) }
  order.map(number => Int(number))
}

// Describes a circle, starting from its first member in the file.
fn circle(members: [Node]) -> Mistake {
  at = members.filter_map(member => member.at).min()
    else panic("the built-in values have no circle")
  start = members.find_where(member => member.at == at) else panic("it was just found")
  labels = (members[start..] + members[..start + 1]).map(member => member.label)
  advice = "use an earlier day somewhere in it, as in name[-1]"
  Mistake { at, message: "these depend on each other in a circle: {labels.join(" -> ")}; {advice}" }
}
