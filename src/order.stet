// The order in which a day's values are worked out. The release is one of them: it depends on every
// rule and on the preference, so a rule can't use anything that needs today's release. The losses
// are settled together, so each depends on all that any of them uses. So are the withdrawals, which
// come between the losses and the release, and also depend on every rule.
import graph
import ./dependence { has_distinct_names, is_in_order }
import ./expression { Expression }
import ./rulebook { Definition, Rulebook }
import ./tokens { Mistake }

// What a node is to those that need it. To need a role is to need every node that has it.
type Role =
  | value(Text)
  | loss         // What one loss would take.
  | losses       // Settling them all. It saves linking each loss to every other.
  | withdrawal   // What one withdrawal asks for.
  | withdrawals  // Settling them all.
  | rule
  | preference

// `at` is none for a node that isn't written in the file.
data Node { role: Role, label: Text, at: Size? = none, needs: List<Role> }

// Returns the names of the defined values, `release`, `end_storage` and `spill`, each after all
// that it uses on the same day. It fails if there's a circle.
pub fn of_values(book: Rulebook) -> List<Text> {
  proved require has_distinct_names(book.definitions)
  claim if succeeds { is_in_order(book, result) }

  nodes = value_nodes(book) + decider_nodes(book) + draw_nodes(book) + stage_nodes(book)
  var names = List<Text>()
  for number in sorted(nodes, links_among(nodes)) {
    if nodes[number].role is :value(name) { names.push(name) }
  }

  names
}

fn value_nodes(book: Rulebook) -> List<Node> {
  draws = book.definitions
    .filter(definition => definition.body is not :value(_))
    .map(definition => Role.value(definition.name.text))
  var values = book.definitions.map(value_node)
  values.push(outcome("release", [Role.rule, Role.preference] + draws))
  values.push(outcome("end_storage", [:value("release")]))
  values.push(outcome("spill", [:value("release")]))
  values
}

fn value_node(definition: Definition) -> Node {
  name = definition.name
  match definition.body {
    :value(expression) => node(:value(name.text), name.text, name.at, [expression])
    :loss(_) => outcome(name.text, [:losses])
    :withdrawal(_) => outcome(name.text, [:withdrawals])
  }
}

fn decider_nodes(book: Rulebook) -> List<Node> {
  var deciders =
    book.rules.map(rule => node(:rule, "rule {rule.name.text}", rule.name.at, rule.expressions()))
  if book.preferred is some(flow) { deciders.push(node(:preference, "prefer", flow.at, [flow])) }
  deciders
}

fn draw_nodes(book: Rulebook) -> List<Node> { book.definitions.filter_map(draw_node) }

fn draw_node(definition: Definition) -> Node? {
  name = definition.name
  match definition.body {
    :value(_) => none
    :loss(flow) => node(:loss, "loss {name.text}", name.at, [flow])
    :withdrawal(written) =>
      node(:withdrawal, "withdrawal {name.text}", name.at, written.expressions())
  }
}

fn stage_nodes(book: Rulebook) -> List<Node> {
  lost = book.definitions
    .filter(definition => definition.body is :loss(_))
    .map(definition => Role.value(definition.name.text))
  [
    Node { role: :losses, label: "(losses)", needs: [:loss] },
    Node { role: :withdrawals, label: "(withdrawals)", needs: [Role.withdrawal, Role.rule] + lost },
  ]
}

// A value that the run settles, and that has no expression of its own.
fn outcome(name: Str, take needs: List<Role>) -> Node {
  Node { role: :value(name), label: name, needs }
}

fn node(role: Role, label: Str, at: Size, expressions: [Expression]) -> Node {
  claim result.role == role
  claim every name: Text {
    result.needs.has(:value(name)) == any expression in expressions { expression.uses_today(name) }
  }

  var names = List<Text>()
  for expression in expressions { expression.add_names_used_today(edit names) }
  Node { role, label, at, needs: names.map(name => Role.value(name)) }
}

// Links each node's number to those of the nodes that it needs. A name that no node has is given
// before the day starts, or else is refused later as unknown.
fn links_among(nodes: [Node]) -> List<(Int, Int)> {
  claim every user in 0..nodes.size {
    every used in 0..nodes.size {
      if nodes[user].needs.has(nodes[used].role) { result.has((user, used)) }
    }
  }

  var numbers = Map<Role, List<Int>>()
  for number, node in nodes { numbers.get_or_insert(node.role, []).push(number) }

  var links = List<(Int, Int)>()
  for user, node in nodes {
    for role in node.needs {
      all_used = numbers.get(role) else continue
      for used in all_used { links.push((user, used)) }
    }
  }

  links
}

// Returns the nodes' numbers, each after those that it's linked to.
fn sorted(nodes: [Node], links: [(Int, Int)]) -> List<Int> {
  claim if succeeds {
    every number in result { number >= 0 }
  }

  claim if succeeds {
    every number in 0..nodes.size { result.has(number) }
  }

  claim if succeeds {
    every i in 0..result.size {
      every link in links {
        if link.0 == result[i] { result[..i].has(link.1) }
      }
    }
  }

  needs = graph.Graph.from_edges(nodes.size, links) else panic("a link joins two of the nodes")
  order = needs.reverse_toposort() catch cycle { fail circle(cycle.nodes.map(n => nodes[n])) }
  order.map(number => Int(number))
}

// Describes a circle, starting from its first member in the file.
fn circle(members: [Node]) -> Mistake {
  at = members.filter_map(member => member.at).min()
    else panic("the built-in values have no circle")
  start = members.find_where(member => member.at == at) else panic("it was just found")
  labels = (members[start..] + members[..start + 1]).map(member => member.label)
  advice = "use an earlier day somewhere in it, as in name[-1]"
  Mistake { at, message: "these depend on each other in a circle: {labels.join(" -> ")}; {advice}" }
}
