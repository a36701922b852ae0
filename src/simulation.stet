// Runs a plan against the inflows, a day at a time. `run_day` goes through a day's stages, which
// follow it in the same order. What's promised of the result is in promises.stet.
part promises

import time { Date }
import ./builtin { Builtin }
import ./history { History }
import ./inflows { Row }
import ./losses
import ./number { Number }
import ./plan { Bound, Definition, Plan, Rule }
import ./priority { Decision, Demand }
import ./question { Answer, Question }
import ./reservoir { Account, Reservoir, total }
import ./season
import ./tokens
import ./withdrawals { Request, Supply }

pub data Day {
  date: Date,
  inflow: Number,
  draws: List<Number>,     // The flows that were really taken, in the order of the plan's draws.
  supplies: List<Supply>,  // There's one for each withdrawal.
  decision: Decision,
  spill: Number,
  next_ramp_start: Number,
  account: Account,
  basis: ProofOnly<Basis>,
}

// The history's "today" is the last day.
pub data Run { days: List<Day>, history: History }

// Why a day couldn't be worked out. `at` is the place in the rules file, if it's to do with one.
pub data Stop { date: Date, at: Size?, message: Text }

pub fn run(plan: Plan, rows: [Row]) -> Run {
  claim if succeeds { result.is_as_promised(plan, rows) }

  var history = History.new(plan.scope.values.size), days = List<Day>()
  var storage = plan.site.start_storage
  for index, row in rows {
    // The days so far are a run of their own, whose account already adds up.
    invariant is_accounted_for(plan, rows[..index], days) and adds_up(plan, days)
    invariant storage == storage_after(plan, days)
    invariant history.day == max(index - 1, 0) and (index > 0 or history.ramp_start is none)
    invariant every i, day in days { day.is_as_promised(plan, i, history) }

    if days.last() is some(yesterday) { history.next_day(yesterday.next_ramp_start) }
    day = run_day(plan, row, storage, edit history) catch e {
      fail match e {
        tokens.Mistake(mistake) => Stop { date: row.date, at: mistake.at, message: mistake.message }
        reservoir.Problem(problem) => Stop { date: row.date, at: none, message: problem.message }
      }
    }

    storage = day.account.end
    days.push(day)
  }

  Run { days, history }
}

// Each stage records what it settled, and then the values that were waiting for it are worked out.
fn run_day(plan: Plan, row: Row, storage: Number, edit history: History) -> Day {
  claim if succeeds {
    result.account.start == storage and result.is_accounted_for(row, plan.site.reservoir)
  }

  claim if succeeds { result.is_as_promised(plan, history.day, history) }
  claim if succeeds {
    result.basis.withdrawals.known.ramp_start == old history.ramp_start
  }

  claim history.adds_to_today(old history)

  record_givens(plan, row, storage, edit history)
  work_out(plan.schedule.at_start, edit history)

  lost = lose(plan, storage, row.inflow, edit history)
  work_out(plan.schedule.after_losses, edit history)

  limits = demands(plan, history)
  withdrawn = withdraw(plan, lost.water_left, limits, edit history)
  work_out(plan.schedule.after_withdrawals, edit history)

  day = release(plan, row, storage, lost, withdrawn, limits, history)
  prove day.draws_by(plan)
  prove day.has_draws_recorded(plan, history.day, history)
  record_outcome(day, edit history)
  prove day.is_recorded(history.day, history)
  work_out(plan.schedule.after_release, edit history)
  day
}

fn record_givens(plan: Plan, row: Row, storage: Number, edit history: History) {
  claim history.adds_to_today(old history)
  claim history.has(Builtin.inflow.slot(), history.day, row.inflow)
  claim history.has(Builtin.storage.slot(), history.day, storage)

  for builtin in Builtin.all {
    value = match builtin {
      :inflow => row.inflow
      :storage => storage
      :capacity => plan.site.reservoir.capacity
      :volume_per_flow => plan.site.reservoir.volume_per_flow
      :year => Number(row.date.year)
      :month => Number(row.date.month)
      :day => Number(row.date.day)
      :weekday => Number(row.date.weekday())
      :season_day => season.day_of(row.date)
      :release | :end_storage | :spill => continue
    }

    history.record(builtin.slot(), value)
  }

  for i, input in plan.inputs { history.record(input.slot, row.inputs[i]) }
}

fn work_out(definitions: [Definition], edit history: History) {
  claim history.adds_to_today(old history)

  for definition in definitions {
    history.record(definition.slot, definition.formula.value(history))
  }
}

data Lost { flows: List<Number>, water_left: Number, basis: ProofOnly<LossBasis> }

// Takes the losses from the storage, the inflow and the gains.
fn lose(plan: Plan, storage: Number, inflow: Number, edit history: History) -> Lost {
  claim history.adds_to_today(old history)
  claim if succeeds {
    identical(result.basis.known, old history) and result.basis.lost == result.flows
  }

  claim if succeeds {
    result.basis.follows(plan, storage, inflow, result.water_left)
  }

  claim if succeeds {
    are_losses_recorded(plan, result.flows, history.day, history)
  }

  wanted = plan.losses.map(loss => loss.wanted.value(history))
  var water = plan.site.reservoir.water(storage, reservoir.with_gains(inflow, wanted))
  lost = losses.take_from(edit water, wanted)
  basis: ProofOnly<LossBasis> = proof_only(LossBasis { known: history, wanted, lost })
  for i, loss in plan.losses { history.record(loss.slot, lost[i]) }

  Lost { flows: lost, water_left: water, basis }
}

// Returns what the rules that apply today ask for, highest priority first.
fn demands(plan: Plan, history: History) -> List<Demand> {
  claim if succeeds { are_demands_of(plan.rules, history, result) }

  var all = List<Demand>()
  for position, rule in plan.rules {
    invariant are_demands_of(plan.rules[..position], history, all)

    prove all.filter(demand => demand.rule == position).size == 0
    if rule.condition is some(condition) and not condition.holds(history) { continue }

    spec higher = all
    for at, bound in rule.bounds {
      invariant all.size == higher.size + at and all[..higher.size] == higher
      invariant every i in 0..at {
        all[higher.size + i].rule == position
          and is_demand_of(rule.bounds[i], history, all[higher.size + i])
      }

      all.push(Demand { rule: position, side: bound.side, flow: bound.flow.value(history) })
    }

    spec own = all[higher.size..]
    prove all == higher + own
    prove every demand in own { demand.rule == position }
    prove all.filter(demand => demand.rule == position) == own
    prove are_limits_of(rule, history, own)
    prove every above in 0..position {
      all.filter(demand => demand.rule == above) == higher.filter(demand => demand.rule == above)
    }
  }

  all
}

data Withdrawn { supplies: List<Supply>, basis: ProofOnly<WithdrawalBasis> }

// Shares out the water that the losses left, around what the rules' limits keep for the release.
fn withdraw(plan: Plan, water: Number, limits: [Demand], edit history: History) -> Withdrawn {
  claim history.adds_to_today(old history)
  claim if succeeds {
    identical(result.basis.known, old history) and result.basis.water == water
  }

  claim if succeeds { are_requests_of(plan, old history, result.basis.requests) }
  claim if succeeds {
    result.basis.gives(result.supplies, plan.site.reservoir, limits)
  }

  claim if succeeds {
    are_supplies_recorded(plan, result.supplies, history.day, history)
  }

  asks = requests(plan, history)
  var left = water
  supplies = withdrawals.take_from(edit left, limits, asks)
  basis: ProofOnly<WithdrawalBasis> =
    proof_only(WithdrawalBasis { known: history, water, requests: asks })
  for i, withdrawal in plan.withdrawals {
    // Recording one withdrawal leaves those before it as they were.
    invariant every done in 0..i {
      history.has(plan.withdrawals[done].draw.slot, history.day, supplies[done].got)
    }

    history.record(withdrawal.draw.slot, supplies[i].got)
  }

  Withdrawn { supplies, basis }
}

fn requests(plan: Plan, history: History) -> List<Request> {
  claim if succeeds { are_requests_of(plan, history, result) }
  spec lake = plan.site.reservoir
  claim if succeeds {
    every request in result {
      request.below_intake.units <= lake.as_flow(lake.capacity.units)
    }
  }

  plan.withdrawals.map(withdrawal => Request {
    flow: withdrawal.draw.wanted.value(history),
    below_intake: plan.site.reservoir.flow_of(withdrawal.above),
    higher_rules: withdrawal.higher_rules,
  })
}

// Decides the release from the water that the draws have left, and moves all of the day's water.
fn release(
  plan: Plan,
  row: Row,
  storage: Number,
  take lost: Lost,
  take withdrawn: Withdrawn,
  take limits: List<Demand>,
  history: History,
) -> Day {
  spec lake = plan.site.reservoir
  spec of_losses = (old lost).basis
  spec of_withdrawals = (old withdrawn).basis
  proved require of_withdrawals.water.units
    == lake.as_flow(storage.units) + row.inflow.units - total(lost.flows)
  proved require of_withdrawals.gives(withdrawn.supplies, lake, limits)
  claim if succeeds {
    result.account.start == storage and result.is_accounted_for(row, lake)
  }

  claim if succeeds { result.spills_only_overflow() and result.wrongs_nobody() }
  claim if succeeds and are_demands_of(plan.rules, of_withdrawals.known, old limits) {
    result.follows(plan)
  }

  // The day keeps what the earlier stages found.
  claim if succeeds {
    identical(result.basis.losses, of_losses)
      and identical(result.basis.withdrawals, of_withdrawals)
      and identical(result.basis.release.known, history)
      and result.basis.release.asked.demands == old limits
      and result.supplies == (old withdrawn).supplies
      and result.draws == (old lost).flows + result.supplies.map(supply => supply.got)
  }

  draws = lost.flows + withdrawn.supplies.map(supply => supply.got)
  asked = question(plan, storage, reservoir.net_inflow(row.inflow, draws), limits, history)
  basis: ProofOnly<Basis> = proof_only(
    Basis {
      losses: of_losses,
      withdrawals: of_withdrawals,
      release: ReleaseBasis { known: history, asked },
    }
  )
  Answer { decision, spill, next_ramp_start } = asked.answer()
  account = plan.site.reservoir.settle(storage, row.inflow, decision.release, draws)
  Day {
    date: row.date,
    inflow: row.inflow,
    draws,
    supplies: withdrawn.supplies,
    decision,
    spill,
    next_ramp_start,
    account,
    basis,
  }
}

// Gathers all that the release is decided from. `net_inflow` is the inflow less the draws.
fn question(
  plan: Plan,
  storage: Number,
  net_inflow: Number,
  take limits: List<Demand>,
  history: History,
) -> Question {
  Question {
    possible: plan.site.reservoir.possible_releases(storage, net_inflow),
    demands: limits,
    preferred: plan.preferred.value(history),
    step: plan.site.release_step,
  }
}

fn record_outcome(day: Day, edit history: History) {
  claim history.adds_to_today(old history)
  claim history.has(Builtin.release.slot(), history.day, day.decision.release)
  claim history.has(Builtin.end_storage.slot(), history.day, day.account.end)
  claim history.has(Builtin.spill.slot(), history.day, day.spill)

  history.record(Builtin.release.slot(), day.decision.release)
  history.record(Builtin.end_storage.slot(), day.account.end)
  history.record(Builtin.spill.slot(), day.spill)
}

// Returns what the last day's release was decided from. A day doesn't keep that, to save memory.
pub fn Run.last_question(self, plan: Plan) -> Question {
  day = @days[@days.size - 1]
  net_inflow = reservoir.net_inflow(day.inflow, day.draws)
  question(plan, day.account.start, net_inflow, demands(plan, @history), @history) catch _ {
    panic("this day has already been worked out")
  }
}
