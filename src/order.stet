// The order in which a day's values are worked out. The release is one of them: it depends on every
// rule and on the preference, so a rule can't use anything that needs today's release.
import graph
import ./expression { Expression }
import ./rulebook { Rulebook }
import ./tokens { Mistake }

// A value, a rule or the preference. `at` is none for a value that's built in.
data Node { label: Text, at: Size?, needs: List<Text> }

// Returns the names of the defined values, `release` and `end_storage`, each after all that it uses
// on the same day. It fails if there's a circle.
pub fn of_values(book: Rulebook) -> List<Text> {
  var deciders =
    book.rules.map(rule => node("rule {rule.name.text}", rule.name.at, rule.expressions()))
  if book.preferred is some(flow) { deciders.push(node("prefer", flow.at, [flow])) }

  var values =
    book.definitions.map(value => node(value.name.text, value.name.at, [value.expression]))
  values.push(Node { label: "release", at: none, needs: deciders.map(decider => decider.label) })
  values.push(Node { label: "end_storage", at: none, needs: ["release"] })

  // The values come first, so a number below their count is a value's.
  sorted(values + deciders).filter_map(number => values.get(number)?.label)
}

fn node(label: Str, at: Size, expressions: [Expression]) -> Node {
  var needs = List<Text>()
  for expression in expressions { expression.add_names_used_today(edit needs) }
  Node { label, at, needs }
}

// A name that isn't a node's is given before the day starts, or else is refused later as unknown.
fn sorted(nodes: [Node]) -> List<Int> {
  var numbers = Map<Text, Int>()
  for number, node in nodes { numbers[node.label] = number }

  needs = graph.Graph.of_lists(nodes.map(node => node.needs.filter_map(name => numbers.get(name))))
  order = needs.reverse_toposort() catch cycle { fail circle(cycle.nodes.map(n => nodes[n])) }
  order.map(number => Int(number))
}

// Describes a circle, starting from its first member in the file.
fn circle(members: [Node]) -> Mistake {
  at = members.filter_map(member => member.at).min()
    else panic("the built-in values have no circle")
  start = members.find_where(member => member.at == at) else panic("it was just found")
  labels = (members[start..] + members[..start + 1]).map(member => member.label)
  advice = "use an earlier day somewhere in it, as in name[-1]"
  Mistake { at, message: "these depend on each other in a circle: {labels.join(" -> ")}; {advice}" }
}
