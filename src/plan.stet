// A rules file that has passed every check, ready to run.
import ./builtin { Builtin }
import ./dependence
import ./expression { Expression }
import ./formula { Formula }
import ./history { Slot }
import ./number { Number }
import ./order
import ./priority { Side }
import ./ranking { NamedWithdrawal, Ranking }
import ./rulebook { Rulebook, Site }
import ./scope { Scope, Type }
import ./tokens { Mistake }

pub data Rule { name: Text, priority: Int, condition: Formula?, bounds: List<Bound> }
pub data Bound { side: Side, flow: Formula }

// A value that's read from the column of the same name in the file of inflows.
pub data Input { name: Text, slot: Slot }

pub data Definition { slot: Slot, formula: Formula }

// A loss or a withdrawal. Its slot has the flow that it really took.
pub data Draw { name: Text, slot: Slot, wanted: Formula }

pub data Withdrawal {
  draw: Draw,
  priority: Int,
  above: Number,
  higher_rules: Size,  // How many of the rules outrank it.
}

// The lets and curves, by when in a day they're worked out. Each comes after all that it uses.
pub data Schedule {
  at_start: List<Definition> = [],
  after_losses: List<Definition> = [],
  after_withdrawals: List<Definition> = [],
  after_release: List<Definition> = [],
}

pub data Plan {
  site: Site,
  scope: Scope,
  inputs: List<Input>,
  schedule: Schedule,
  losses: List<Draw>,             // These are in written order.
  rules: List<Rule>,              // The highest priority comes first.
  withdrawals: List<Withdrawal>,  // It does here too.
  preferred: Formula,
} where every withdrawal in withdrawals { 0 <= withdrawal.above <= site.reservoir.capacity }

// Returns the draws in the order that a day's account has them.
pub fn Plan.draws(self) -> List<Draw> { @losses + @withdrawals.map(withdrawal => withdrawal.draw) }

// Whether a rule is just the one that was written, with its condition and each limit in order.
pub spec fn Rule.is_compiled_from(self, written: rulebook.Rule, scope: Scope) -> Bool {
  @name == written.name.text
    and @priority == written.priority
    and is_formula_for(@condition, written.condition, :condition, scope)
    and @bounds.size == written.bounds.size
    and every i, bound in written.bounds {
      @bounds[i].side == bound.side
        and scope.compile_bound(bound) returns flow
        and @bounds[i].flow == flow
    }
}

pub spec fn is_formula_for(
  formula: Formula?,
  written: Expression?,
  type: Type,
  scope: Scope,
) -> Bool {
  expression = written else return formula is none
  scope.compile_as(type, expression) returns compiled and formula == compiled
}

// Whether a plan has a file's reservoir, its preferred flow and all of its rules, and no others.
pub spec fn Plan.is_compiled_from(self, book: Rulebook) -> Bool {
  book.site == @site
    and (if book.preferred is none {
      @preferred == :constant(0)
    } else {
      is_formula_for(@preferred, book.preferred, :number, @scope)
    })
    and (every written in book.rules {
      any rule in @rules { rule.is_compiled_from(written, @scope) }
    })
    and every rule in @rules {
      any written in book.rules { rule.is_compiled_from(written, @scope) }
    }
}

pub fn compile(text: Str) -> Plan {
  claim if succeeds and rulebook.parse(text) returns book { result.is_compiled_from(book) }

  // A file with a circle is never accepted.
  claim if succeeds and rulebook.parse(text) returns book {
    every names: List<Text> { not dependence.is_circle(book, names) }
  }

  claim if succeeds {
    every i in 1..result.rules.size { result.rules[i - 1].priority < result.rules[i].priority }
  }

  claim if succeeds {
    every withdrawal in result.withdrawals {
      every position, rule in result.rules {
        (position < withdrawal.higher_rules) == (rule.priority < withdrawal.priority)
      }
    }
  }

  claim if succeeds {
    every i in 1..result.withdrawals.size {
      result.withdrawals[i - 1].priority <= result.withdrawals[i].priority
    }
  }

  book = rulebook.parse(text)
  site = book.site else fail Mistake { at: 0, message: "there's no 'reservoir' statement" }
  Ranking { rules, withdrawals } = ranking.of(book, site.reservoir.capacity)
  var scope = declarations(book, site.reservoir.capacity)

  names = order.of_values(book)
  prove every circle: List<Text> { not dependence.is_circle(book, circle) } by {
    dependence.order_rules_out_circles(book, names, circle)
  }

  schedule = compile_definitions(edit scope, book, names)
  Plan {
    site,
    inputs: book.inputs.map(name => Input { name: name.text, slot: scope.value(name).slot }),
    schedule,
    losses: compile_losses(scope, book),
    rules: compile_rules(scope, rules),
    withdrawals: compile_withdrawals(scope, withdrawals, rules),
    // Unless it's told otherwise, the reservoir keeps all the water that it may.
    preferred: book.preferred.map(flow => scope.compile_as(:number, flow)) else :constant(0),
    scope,
  }
}

fn declarations(book: Rulebook, capacity: Number) -> Scope {
  claim if succeeds { dependence.has_distinct_names(book.definitions) }

  var scope = Scope.new(book.site?.release_step)
  for name in book.inputs { scope.declare(name, :number) }
  for at, definition in book.definitions {
    invariant every builtin: Builtin { scope.values.has(builtin.name) }
    invariant every done in book.definitions[..at] { scope.values.has(done.name.text) }
    invariant dependence.has_distinct_names(book.definitions[..at])

    scope.declare(definition.name, if definition.body is :value(_) { none } else { :number })
  }

  for (name, table) in book.tables { scope.add_table(name, table) }
  scope.set_befores(book, capacity)
  scope
}

type Stage = start | losses | withdrawals | release

// Compiles the lets and curves in the order of `names`, and schedules each after the last stage
// that's ahead of it there.
//
// That's right because each name comes after all that it depends on, and a stage is settled as a
// whole (see order.stet). So even the first loss comes after all that any loss uses. The first
// withdrawal comes after every loss, and after all that any withdrawal or rule uses. The release
// comes after all of those, and after what the rules and the `prefer` use. So a value is ready for
// any stage that uses it, and waits for any stage that it uses.
fn compile_definitions(edit scope: Scope, book: Rulebook, names: [Text]) -> Schedule {
  by_name = Map.of(book.definitions, definition => (definition.name.text, definition))
  var schedule = Schedule {}, last_stage = Stage.start
  for name in names {
    if name == Builtin.release.name { last_stage = :release }
    definition = by_name.get(name) else continue
    match definition.body {
      :loss(_) => last_stage = :losses
      :withdrawal(_) => last_stage = :withdrawals
      :value(expression) => {
        formula = scope.define(definition.name, expression)
        schedule.add(last_stage, Definition { slot: scope.value(definition.name).slot, formula })
      }
    }
  }

  schedule
}

fn Schedule.add(edit self, after: Stage, take definition: Definition) {
  match after {
    :start => @at_start.push(definition)
    :losses => @after_losses.push(definition)
    :withdrawals => @after_withdrawals.push(definition)
    :release => @after_release.push(definition)
  }
}

fn compile_losses(scope: Scope, book: Rulebook) -> List<Draw> {
  var compiled = List<Draw>()
  for definition in book.definitions {
    :loss(flow) = definition.body else continue
    name = definition.name
    wanted = scope.compile_as(:number, flow)
    compiled.push(Draw { name: name.text, slot: scope.value(name).slot, wanted })
  }

  compiled
}

fn compile_rules(scope: Scope, rules: [rulebook.Rule]) -> List<Rule> {
  claim if succeeds {
    result.size == rules.size
      and every i in 0..rules.size { result[i].is_compiled_from(rules[i], scope) }
  }

  var compiled = List<Rule>()
  for rule in rules { compiled.push(compile_rule(scope, rule)) }
  compiled
}

fn compile_rule(scope: Scope, rule: rulebook.Rule) -> Rule {
  claim if succeeds { result.is_compiled_from(rule, scope) }

  Rule {
    name: rule.name.text,
    priority: rule.priority,
    condition: rule.condition.map(condition => scope.compile_as(:condition, condition)),
    bounds: rule.bounds.map(bound => Bound { side: bound.side, flow: scope.compile_bound(bound) }),
  }
}

fn compile_withdrawals(
  scope: Scope,
  withdrawals: [NamedWithdrawal],
  ranked_rules: [rulebook.Rule],
) -> List<Withdrawal> {
  proved require every i in 1..ranked_rules.size {
    ranked_rules[i - 1].priority < ranked_rules[i].priority
  }

  claim if succeeds {
    result.size == withdrawals.size and every i, withdrawal in result {
      withdrawal.priority == withdrawals[i].written.priority
        and every position, rule in ranked_rules {
          (position < withdrawal.higher_rules) == (rule.priority < withdrawal.priority)
        }
    }
  }

  var compiled = List<Withdrawal>()
  for NamedWithdrawal { name, written } in withdrawals {
    wanted = scope.compile_request(written)
    compiled.push(Withdrawal {
      draw: Draw { name: name.text, slot: scope.value(name).slot, wanted },
      priority: written.priority,
      above: written.above,
      higher_rules: ranked_rules.partition_point(rule => rule.priority < written.priority),
    })
  }

  compiled
}
