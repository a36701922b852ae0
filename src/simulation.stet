// Runs a plan against the inflows, a day at a time.
import time { Date }
import ./history { History }
import ./inflows { Row }
import ./losses
import ./number { Number }
import ./plan { Bound, Builtin, Definition, Plan, Rule }
import ./priority { Decision, Demand, Range }
import ./reservoir { Account, Reservoir, total }
import ./season
import ./tokens
import ./withdrawals { Request, Supply }

pub data Day {
  date: Date,
  inflow: Number,
  draws: List<Number>,     // The flows that were really taken, in the order of the plan's draws.
  supplies: List<Supply>,  // There's one for each withdrawal.
  decision: Decision,
  spill: Number,
  account: Account,
  basis: ProofOnly<Basis>,
}

// What a day's release was decided from: the values that were known by then, and what they came to.
pub data Basis { known: History, asked: Question }

// The history's "today" is the last day.
pub data Run { days: List<Day>, history: History }

// Why a day couldn't be worked out. `at` is the place in the rules file, if it's to do with one.
pub data Stop { date: Date, at: Size?, message: Text }

// Whether a day's account balances, and is of that row's inflow and the release that was decided.
pub spec fn Day.is_accounted_for(self, row: Row, reservoir: Reservoir) -> Bool {
  @date == row.date
    and @inflow == row.inflow
    and reservoir.balances(@account)
    and reservoir.is_day_of(@account.inflow, row.inflow)
    and reservoir.is_day_of(@account.release, @decision.release)
    and @names_the_reservoir_rightly(reservoir)
}

// Whether the reservoir is as the day says it is, if the day was put down to it and not to a rule.
pub spec fn Day.names_the_reservoir_rightly(self, reservoir: Reservoir) -> Bool {
  match @decision.decided_by {
    some(:full) => @account.end == reservoir.capacity
    some(:empty) => @account.end == 0
    some(:zero) => @decision.release == 0
    some(:rule(_)) | none => true
  }
}

pub spec fn storage_after(plan: Plan, days: [Day]) -> Number {
  if days.size == 0 { plan.site.start_storage } else { days[days.size - 1].account.end }
}

pub spec fn is_accounted_for(plan: Plan, rows: [Row], days: [Day]) -> Bool {
  days.size == rows.size and every i in 0..days.size {
    days[i].is_accounted_for(rows[i], plan.site.reservoir)
      and days[i].account.start == storage_after(plan, days[..i])
  }
}

// What was there and what came in is what went out and what's left.
pub spec fn adds_up(plan: Plan, days: [Day]) -> Bool {
  plan.site.start_storage.units + days.sum(day => day.account.inflow.units)
    == days.sum(day => day.account.release.units + total(day.account.draws))
      + storage_after(plan, days).units
}

// Whether a day's decision is what `decide` makes of all that the reservoir could release, every
// limit of every rule that applied, and the preferred flow, and its spill comes from the same ones.
pub spec fn Day.follows(self, plan: Plan) -> Bool {
  known = @basis.known
  asked = @basis.asked
  plan.site.reservoir.offers(@account.start, @inflow.units - total(@draws), asked.possible)
    and are_demands_of(plan.rules, known, asked.demands)
    and plan.preferred.value(known) returns preferred
    and @decision == priority.decide(asked.possible, asked.demands, preferred)
    and priority.is_spill_of(@spill, @decision.release, asked.possible, asked.demands, preferred)
}

// Whether a day's spill is a part of its release, and is nothing unless the reservoir was full.
pub spec fn Day.spills_only_overflow(self) -> Bool {
  0 <= @spill <= @decision.release and (@spill == 0 or @decision.decided_by == :full)
}

// Whether the rules saw the values that a history has for this day and those before it, and the
// flows and volumes there are the day's own.
pub spec fn Day.is_recorded(self, index: Int, history: History) -> Bool {
  @basis.known.day == index
    and history.extends(@basis.known)
    and history.has(Builtin.inflow.slot(), index, @inflow)
    and history.has(Builtin.storage.slot(), index, @account.start)
    and history.has(Builtin.release.slot(), index, @decision.release)
    and history.has(Builtin.end_storage.slot(), index, @account.end)
    and history.has(Builtin.spill.slot(), index, @spill)
}

pub fn run(plan: Plan, rows: [Row]) -> Run {
  claim if succeeds {
    is_accounted_for(plan, rows, result.days) and adds_up(plan, result.days)
  }

  claim if succeeds {
    every index, day in result.days { day.follows(plan) and day.is_recorded(index, result.history) }
  }

  claim if succeeds {
    every day in result.days { day.spills_only_overflow() }
  }

  var history = History.new(plan.scope.values.size), days = List<Day>()
  var storage = plan.site.start_storage
  for index, row in rows {
    // The days so far are a run of their own, whose account already adds up.
    invariant is_accounted_for(plan, rows[..index], days) and adds_up(plan, days)
    invariant storage == storage_after(plan, days)
    invariant history.day == max(index - 1, 0)
    invariant every i, day in days { day.follows(plan) and day.is_recorded(i, history) }

    if index > 0 { history.next_day() }
    day = run_day(plan, row, storage, edit history) catch e {
      fail match e {
        tokens.Mistake(mistake) => Stop { date: row.date, at: mistake.at, message: mistake.message }
        reservoir.Problem(problem) => Stop { date: row.date, at: none, message: problem.message }
      }
    }

    storage = day.account.end
    days.push(day)
  }

  Run { days, history }
}

fn run_day(plan: Plan, row: Row, storage: Number, edit history: History) -> Day {
  claim if succeeds {
    result.account.start == storage and result.is_accounted_for(row, plan.site.reservoir)
  }

  claim if succeeds {
    result.follows(plan)
      and result.is_recorded(history.day, history)
      and result.spills_only_overflow()
  }

  claim history.day == old history.day and history.extends(old history)

  record_givens(plan, row, storage, edit history)
  work_out(plan.before_losses, edit history)

  wanted = plan.losses.map(loss => loss.wanted.value(history))
  gained = reservoir.with_gains(row.inflow, wanted)
  var possible = plan.site.reservoir.possible_releases(storage, gained)
  var water = possible.high.flow
  var draws = losses.take_from(edit water, wanted)
  for i, loss in plan.losses { history.record(loss.slot, draws[i]) }

  work_out(plan.before_withdrawals, edit history)
  limits = demands(plan, history)
  supplies = withdrawals.take_from(edit water, limits, requests(plan, history))
  for i, withdrawal in plan.withdrawals {
    history.record(withdrawal.draw.slot, supplies[i].got)
    draws.push(supplies[i].got)
  }

  net = reservoir.net_inflow(row.inflow, draws)
  if net != gained {
    possible = plan.site.reservoir.possible_releases(storage, net)
  }

  work_out(plan.before_release, edit history)
  asked = Question { possible, demands: limits, preferred: plan.preferred.value(history) }
  basis: ProofOnly<Basis> = proof_only(Basis { known: history, asked })
  decision = priority.decide(asked.possible, asked.demands, asked.preferred)
  spill = decision.spill(asked.possible, asked.demands, asked.preferred)
  account = plan.site.reservoir.settle(storage, row.inflow, decision.release, draws)
  history.record(Builtin.release.slot(), decision.release)
  history.record(Builtin.end_storage.slot(), account.end)
  history.record(Builtin.spill.slot(), spill)

  work_out(plan.after_release, edit history)
  Day { date: row.date, inflow: row.inflow, draws, supplies, decision, spill, account, basis }
}

fn record_givens(plan: Plan, row: Row, storage: Number, edit history: History) {
  claim history.day == old history.day and history.extends(old history)
  claim history.has(Builtin.inflow.slot(), history.day, row.inflow)
  claim history.has(Builtin.storage.slot(), history.day, storage)

  for builtin in Builtin.all {
    value = match builtin {
      :inflow => row.inflow
      :storage => storage
      :capacity => plan.site.reservoir.capacity
      :volume_per_flow => plan.site.reservoir.volume_per_flow
      :year => Number(row.date.year)
      :month => Number(row.date.month)
      :day => Number(row.date.day)
      :weekday => Number(row.date.weekday())
      :season_day => season.day_of(row.date)
      :release | :end_storage | :spill => continue
    }

    history.record(builtin.slot(), value)
  }

  for i, input in plan.inputs { history.record(input.slot, row.inputs[i]) }
}

fn work_out(definitions: [Definition], edit history: History) {
  claim history.day == old history.day and history.extends(old history)

  for definition in definitions {
    history.record(definition.slot, definition.formula.value(history))
  }
}

fn requests(plan: Plan, history: History) -> List<Request> {
  plan.withdrawals.map(withdrawal => Request {
    flow: withdrawal.draw.wanted.value(history),
    below_intake: plan.site.reservoir.flow_of(withdrawal.above),
    higher_rules: withdrawal.higher_rules,
  })
}

// All that a day's release is decided from.
pub data Question { possible: Range, demands: List<Demand>, preferred: Number }

pub fn question(plan: Plan, storage: Number, inflow: Number, history: History) -> Question {
  Question {
    possible: plan.site.reservoir.possible_releases(storage, inflow),
    demands: demands(plan, history),
    preferred: plan.preferred.value(history),
  }
}

pub spec fn is_demand_of(bound: Bound, history: History, demand: Demand) -> Bool {
  demand.side == bound.side and bound.flow.value(history) returns flow and flow == demand.flow
}

// Whether these are a rule's demands: each of its limits in order if it applies, and else none.
pub spec fn are_limits_of(rule: Rule, history: History, demands: [Demand]) -> Bool {
  if rule.condition is some(condition) {
    if not (condition.value(history) returns _) { return false }
    if condition.value(history) returns 0 { return demands.size == 0 }
  }

  demands.size == rule.bounds.size
    and every i, bound in rule.bounds { is_demand_of(bound, history, demands[i]) }
}

// Whether these are the demands of all of the rules and of nothing else, highest priority first.
pub spec fn are_demands_of(rules: [Rule], history: History, demands: [Demand]) -> Bool {
  (every demand in demands { demand.rule < rules.size })
    and (every i in 1..demands.size { demands[i - 1].rule <= demands[i].rule })
    and every position, rule in rules {
      are_limits_of(rule, history, demands.filter(demand => demand.rule == position))
    }
}

// Returns what the rules that apply today ask for, highest priority first.
fn demands(plan: Plan, history: History) -> List<Demand> {
  claim if succeeds { are_demands_of(plan.rules, history, result) }

  var all = List<Demand>()
  for position, rule in plan.rules {
    invariant are_demands_of(plan.rules[..position], history, all)

    prove all.filter(demand => demand.rule == position).size == 0
    if rule.condition is some(condition) and not condition.holds(history) { continue }

    spec higher = all
    for at, bound in rule.bounds {
      invariant all.size == higher.size + at and all[..higher.size] == higher
      invariant every i in 0..at {
        all[higher.size + i].rule == position
          and is_demand_of(rule.bounds[i], history, all[higher.size + i])
      }

      all.push(Demand { rule: position, side: bound.side, flow: bound.flow.value(history) })
    }

    spec own = all[higher.size..]
    prove all == higher + own
    prove every demand in own { demand.rule == position }
    prove all.filter(demand => demand.rule == position) == own
    prove are_limits_of(rule, history, own)
    prove every above in 0..position {
      all.filter(demand => demand.rule == above) == higher.filter(demand => demand.rule == above)
    }
  }

  all
}
