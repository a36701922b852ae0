// The order in which a day's values are worked out. The release is one of them: it depends on every
// rule and on the preference, so a rule can't use anything that needs today's release. The losses
// are settled together, so each depends on all that any of them uses. So are the withdrawals, which
// come between the losses and the release, and also depend on every rule.
import graph
import ./builtin { Builtin }
import ./dependence { depends_on, has_distinct_names, is_in_order, is_worked_out }
import ./expression { Expression }
import ./rulebook { Definition, Rulebook }
import ./tokens { Mistake }

// What a node is to those that need it. To need a role is to need every node that has it.
type Role =
  | value(Text)
  | loss         // What one loss would take.
  | losses       // Settling them all. It saves linking each loss to every other.
  | withdrawal   // What one withdrawal asks for.
  | withdrawals  // Settling them all.
  | rule
  | preference

// `at` is none for a node that isn't written in the file.
data Node { role: Role, label: Text, at: Size? = none, needs: List<Role> }

// Returns the names of the defined values, `release`, `end_storage` and `spill`, each after all
// that it uses on the same day. It fails if there's a circle.
pub fn of_values(book: Rulebook) -> List<Text> {
  proved require has_distinct_names(book.definitions)
  claim if succeeds { is_in_order(book, result) }

  nodes = nodes_of(book)
  order = sorted(nodes, links_among(nodes))

  // Whatever a node leads to comes before it, one link at a time.
  prove every at in 0..order.size {
    every used in 0..nodes.size {
      if nodes[order[at]].needs.has(nodes[used].role) { order[..at].has(used) }
    }
  }

  prove every at in 0..order.size {
    every used in 0..nodes.size {
      if nodes[order[at]].leads_to(nodes[used].role, nodes) { order[..at].has(used) }
    }
  } by {
    what_is_led_to_comes_first(nodes, order, at, used)
  }

  var names = List<Text>()
  for at, number in order {
    invariant dependence.follow_what_they_use(book, names)
    invariant every name in names { is_worked_out(book, name) }
    invariant every done in 0..nodes.size {
      if order[..at].has(done) and nodes[done].role is :value(name) { names.has(name) }
    }

    if nodes[number].role is :value(name) { names.push(name) }
  }

  names
}

// Whether some node of one role needs another.
spec fn has_need(nodes: [Node], user: Role, used: Role) -> Bool {
  any node in nodes { node.role == user and node.needs.has(used) }
}

// Whether a node needs a role, directly or through one or two other nodes.
spec fn Node.leads_to(self, used: Role, nodes: [Node]) -> Bool {
  @needs.has(used) or any next in nodes {
    @needs.has(next.role)
      and (next.needs.has(used)
        or any last in nodes { next.needs.has(last.role) and last.needs.has(used) })
  }
}

proof fn what_is_led_to_comes_first(nodes: [Node], order: [Int], at: Int, used: Int) {
  require 0 <= at < order.size, 0 <= used < nodes.size
  require every number in order { 0 <= number < nodes.size }
  require every i in 0..order.size {
    every other in 0..nodes.size {
      if nodes[order[i]].needs.has(nodes[other].role) { order[..i].has(other) }
    }
  }

  claim if nodes[order[at]].leads_to(nodes[used].role, nodes) { order[..at].has(used) }
}

fn nodes_of(book: Rulebook) -> List<Node> {
  proved require has_distinct_names(book.definitions)
  claim every name: Text {
    is_worked_out(book, name) == any node in result { node.role == :value(name) }
  }

  claim every node in result {
    every used: Text {
      if node.role is :value(user) and depends_on(book, user, used) {
        node.leads_to(:value(used), result)
      }
    }
  }

  value_nodes(book) + decider_nodes(book) + draw_nodes(book) + stage_nodes(book)
}

// Whether a value's node needs the stage that settles it, or else all that it depends on.
spec fn Node.stands_for(self, user: Str, book: Rulebook) -> Bool {
  if dependence.is_loss(book, user) { return @needs.has(:losses) }
  if dependence.is_withdrawal(book, user) { return @needs.has(:withdrawals) }

  (user != "release" or (@needs.has(:rule) and @needs.has(:preference))) and every used: Text {
    if depends_on(book, user, used) {
      @needs.has(:value(used)) or (user == "release" and dependence.decides_with(book, used))
    }
  }
}

fn value_nodes(book: Rulebook) -> List<Node> {
  proved require has_distinct_names(book.definitions)
  claim every name: Text {
    is_worked_out(book, name) == any value in result { value.role == :value(name) }
  }

  claim every value in result { value.role is :value(name) and value.stands_for(name, book) }

  draws = book.definitions
    .filter(definition => definition.body is not :value(_))
    .map(definition => Role.value(definition.name.text))
  prove every name: Text {
    if dependence.is_loss(book, name) or dependence.is_withdrawal(book, name) {
      draws.has(:value(name))
    }
  }

  var values = book.definitions.map(value_node)
  prove every value in values { value.role is :value(name) and value.stands_for(name, book) }
  values.push(outcome(Builtin.release.name, [Role.rule, Role.preference] + draws))
  values.push(outcome(Builtin.end_storage.name, [:value(Builtin.release.name)]))
  values.push(outcome(Builtin.spill.name, [:value(Builtin.release.name)]))
  values
}

fn value_node(definition: Definition) -> Node {
  name = definition.name
  match definition.body {
    :value(expression) => node(:value(name.text), name.text, name.at, [expression])
    :loss(_) => outcome(name.text, [:losses])
    :withdrawal(_) => outcome(name.text, [:withdrawals])
  }
}

fn decider_nodes(book: Rulebook) -> List<Node> {
  claim every decider in result { decider.role is :rule | :preference }
  claim every used: Text {
    has_need(result, :rule, :value(used)) == any rule in book.rules { rule.uses_today(used) }
  }

  claim every used: Text {
    has_need(result, :preference, :value(used))
      == (book.preferred is some(flow) and flow.uses_today(used))
  }

  var deciders =
    book.rules.map(rule => node(:rule, "rule {rule.name.text}", rule.name.at, rule.expressions()))
  if book.preferred is some(flow) { deciders.push(node(:preference, "prefer", flow.at, [flow])) }
  deciders
}

fn draw_nodes(book: Rulebook) -> List<Node> {
  claim every draw in result { draw.role is :loss | :withdrawal }
  claim every used: Text {
    if dependence.loses_with(book, used) { has_need(result, :loss, :value(used)) }
  }

  claim every used: Text {
    if dependence.asks_with(book, used) { has_need(result, :withdrawal, :value(used)) }
  }

  book.definitions.filter_map(draw_node)
}

fn draw_node(definition: Definition) -> Node? {
  name = definition.name
  match definition.body {
    :value(_) => none
    :loss(flow) => node(:loss, "loss {name.text}", name.at, [flow])
    :withdrawal(written) =>
      node(:withdrawal, "withdrawal {name.text}", name.at, written.expressions())
  }
}

fn stage_nodes(book: Rulebook) -> List<Node> {
  claim result.size == 2 and result[0].role == :losses and result[0].needs.has(:loss)
  claim result[1].role == :withdrawals
    and result[1].needs.has(:withdrawal)
    and result[1].needs.has(:rule)
  claim every name: Text {
    if dependence.is_loss(book, name) { result[1].needs.has(:value(name)) }
  }

  lost = book.definitions
    .filter(definition => definition.body is :loss(_))
    .map(definition => Role.value(definition.name.text))
  [
    Node { role: :losses, label: "(losses)", needs: [:loss] },
    Node { role: :withdrawals, label: "(withdrawals)", needs: [Role.withdrawal, Role.rule] + lost },
  ]
}

// A value that the run settles, and that has no expression of its own.
fn outcome(name: Str, take needs: List<Role>) -> Node {
  Node { role: :value(name), label: name, needs }
}

fn node(role: Role, label: Str, at: Size, expressions: [Expression]) -> Node {
  claim result.role == role
  claim every name: Text {
    result.needs.has(:value(name)) == any expression in expressions { expression.uses_today(name) }
  }

  var names = List<Text>()
  for expression in expressions { expression.add_names_used_today(edit names) }
  Node { role, label, at, needs: names.map(name => Role.value(name)) }
}

// Links each node's number to those of the nodes that it needs. A name that no node has is given
// before the day starts, or else is refused later as unknown.
fn links_among(nodes: [Node]) -> List<(Int, Int)> {
  claim every user in 0..nodes.size {
    every used in 0..nodes.size {
      if nodes[user].needs.has(nodes[used].role) { result.has((user, used)) }
    }
  }

  var numbers = Map<Role, List<Int>>()
  for number, node in nodes {
    invariant every done in 0..number {
      numbers.get(nodes[done].role) is some(all) and all.has(done)
    }

    numbers.get_or_insert(node.role, []).push(number)
  }

  var links = List<(Int, Int)>()
  for user, node in nodes {
    // Each node so far is linked to all that it needs.
    invariant every done in 0..user {
      every used in 0..nodes.size {
        if nodes[done].needs.has(nodes[used].role) { links.has((done, used)) }
      }
    }

    for at, role in node.needs {
      invariant every used in 0..nodes.size {
        if node.needs[..at].has(nodes[used].role) { links.has((user, used)) }
      }

      all_used = numbers.get(role) else continue
      for used in all_used { links.push((user, used)) }
    }
  }

  links
}

// Returns the nodes' numbers, each after those that it's linked to.
fn sorted(nodes: [Node], links: [(Int, Int)]) -> List<Int> {
  claim if succeeds {
    every number in result { number >= 0 }
  }

  claim if succeeds {
    every number in 0..nodes.size { result.has(number) }
  }

  claim if succeeds {
    every i in 0..result.size {
      every link in links {
        if link.0 == result[i] { result[..i].has(link.1) }
      }
    }
  }

  needs = graph.Graph.from_edges(nodes.size, links) else panic("a link joins two of the nodes")
  order = needs.reverse_toposort() catch cycle { fail circle(cycle.nodes.map(n => nodes[n])) }
  order.map(number => Int(number))
}

// Describes a circle, starting from its first member in the file.
fn circle(members: [Node]) -> Mistake {
  at = members.filter_map(member => member.at).min()
    else panic("the built-in values have no circle")
  start = members.find_where(member => member.at == at) else panic("it was just found")
  labels = (members[start..] + members[..start + 1]).map(member => member.label)
  advice = "use an earlier day somewhere in it, as in name[-1]"
  Mistake { at, message: "these depend on each other in a circle: {labels.join(" -> ")}; {advice}" }
}
