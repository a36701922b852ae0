// A rules file that has passed every check, ready to run.
import ./formula { Formula }
import ./history { Slot }
import ./priority { Side }
import ./rulebook { Rulebook, Site }
import ./scope { Scope, Value }
import ./tokens { Mistake }

// The values that every rules file can use. They take the first slots.
pub type Builtin = inflow | storage | capacity | volume_per_flow | year | month | day | weekday

pub fn Builtin.slot(self) -> Slot { Int(self) }

pub data Rule { name: Text, priority: Int, condition: Formula?, bounds: List<Bound> }
pub data Bound { side: Side, amount: Formula }

pub data Plan {
  site: Site,
  scope: Scope,
  rules: List<Rule>,  // The highest priority comes first.
  preferred: Formula,
}

pub fn compile(text: Str) -> Plan {
  book = rulebook.parse(text)
  site = book.site else fail Mistake { at: 0, message: "there's no 'reservoir' statement" }

  var scope = Scope {}
  for builtin in Builtin.all {
    scope.values[builtin.name] = Value { slot: builtin.slot(), type: :number }
  }

  Plan {
    site,
    rules: ranked(book.rules).map(rule => compile_rule(scope, rule)),
    // Unless it's told otherwise, the reservoir keeps all the water that it may.
    preferred: book.preferred.map(flow => scope.compile_as(:number, flow)) else :constant(0),
    scope,
  }
}

// Puts the rules in order of priority. Each needs a name and a priority of its own.
fn ranked(rules: [rulebook.Rule]) -> List<rulebook.Rule> {
  claim if succeeds { is_permutation(result, rules) }
  claim if succeeds {
    every i in 1..result.size { result[i - 1].priority < result[i].priority }
  }

  sorted = rules.sorted_by(rule => rule.priority)
  var names = Set<Text>()
  for i, rule in sorted {
    name = rule.name
    if names.has(name.text) {
      fail Mistake { at: name.at, message: "there's another rule named '{name.text}'" }
    }

    if i > 0 and sorted[i - 1].priority == rule.priority {
      message = "rule '{sorted[i - 1].name.text}' already has priority {rule.priority}"
      fail Mistake { at: name.at, message }
    }

    names.add(name.text)
  }

  sorted
}

fn compile_rule(scope: Scope, rule: rulebook.Rule) -> Rule {
  Rule {
    name: rule.name.text,
    priority: rule.priority,
    condition: rule.condition.map(condition => scope.compile_as(:condition, condition)),
    bounds: rule.bounds.map(bound => {
      Bound { side: bound.side, amount: scope.compile_as(:number, bound.amount) }
    }),
  }
}
