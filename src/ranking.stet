// Puts the rules and the withdrawals in order of priority, and refuses any that clash.
import ./expression { Name }
import ./number { Number }
import ./rulebook { Rule, Rulebook, Withdrawal }
import ./tokens { Mistake }

// Each list has the highest priority first.
pub data Ranking { rules: List<Rule>, withdrawals: List<NamedWithdrawal> }
pub data NamedWithdrawal { name: Name, written: Withdrawal }

pub fn of(book: Rulebook, capacity: Number) -> Ranking {
  claim if succeeds { is_permutation(result.rules, book.rules) }
  claim if succeeds {
    every i in 1..result.rules.size { result.rules[i - 1].priority < result.rules[i].priority }
  }

  claim if succeeds {
    every i in 1..result.withdrawals.size {
      result.withdrawals[i - 1].written.priority <= result.withdrawals[i].written.priority
    }
  }

  var withdrawals = List<NamedWithdrawal>()
  for definition in book.definitions {
    :withdrawal(written) = definition.body else continue
    withdrawals.push(NamedWithdrawal { name: definition.name, written })
  }

  withdrawals.sort_by(withdrawal => withdrawal.written.priority)
  ranking = Ranking { rules: book.rules.sorted_by(rule => rule.priority), withdrawals }
  ranking.check(capacity)
  ranking
}

// Of several mistakes, this reports the highest rule's, or else the highest withdrawal's.
fn Ranking.check(self, capacity: Number) {
  claim if succeeds {
    every i in 1..@rules.size { @rules[i - 1].priority != @rules[i].priority }
  }

  var roster = Roster {}
  for rule in @rules { roster.add(:rule, rule.name, rule.priority) }
  for NamedWithdrawal { name, written } in @withdrawals {
    roster.add(:withdrawal, name, written.priority)
    if not 0 <= written.above <= capacity {
      fail Mistake { at: written.above_at, message: "'above' must be from 0 to the capacity" }
    }
  }
}

type Kind = rule | withdrawal

// The names and priorities that are taken so far. A withdrawal's name is that of a value, so it's
// the scope that refuses a second one.
data Roster { rule_names: Set<Text> = Set(), holders: Map<Int, (Kind, Text)> = Map() }

fn Roster.add(edit self, kind: Kind, name: Name, priority: Int) {
  if @rule_names.has(name.text) {
    other = if kind == :rule { "another rule" } else { "a rule" }
    fail Mistake { at: name.at, message: "there's {other} named '{name.text}'" }
  }

  if @holders.get(priority) is some((holder_kind, holder)) {
    message = "{holder_kind.name} '{holder}' already has priority {priority}"
    fail Mistake { at: name.at, message }
  }

  if kind == :rule { @rule_names.add(name.text) }
  @holders[priority] = (kind, name.text)
}
