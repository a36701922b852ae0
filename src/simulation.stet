// Runs a plan against the inflows, a day at a time.
import time { Date }
import ./history { History }
import ./inflows { Row }
import ./losses
import ./number { Number }
import ./plan { Bound, Builtin, Definition, Plan, Rule }
import ./priority { Decision, Demand }
import ./question { Answer, Question }
import ./reservoir { Account, Reservoir, total }
import ./season
import ./tokens
import ./withdrawals { Request, Supply }

pub data Day {
  date: Date,
  inflow: Number,
  draws: List<Number>,     // The flows that were really taken, in the order of the plan's draws.
  supplies: List<Supply>,  // There's one for each withdrawal.
  decision: Decision,
  spill: Number,
  next_ramp_start: Number,
  account: Account,
  basis: ProofOnly<Basis>,
}

// What each stage of a day was decided from: the values that were known by then, and what they came
// to.
pub data Basis { losses: LossBasis, withdrawals: WithdrawalBasis, release: ReleaseBasis }
pub data LossBasis { known: History, wanted: List<Number>, lost: List<Number> }
pub data WithdrawalBasis { known: History, water: Number, requests: List<Request> }
pub data ReleaseBasis { known: History, asked: Question }

// The history's "today" is the last day.
pub data Run { days: List<Day>, history: History }

// Why a day couldn't be worked out. `at` is the place in the rules file, if it's to do with one.
pub data Stop { date: Date, at: Size?, message: Text }

// Whether a day's account balances, and is of that row's inflow and the flows that were decided.
pub spec fn Day.is_accounted_for(self, row: Row, reservoir: Reservoir) -> Bool {
  @date == row.date
    and @inflow == row.inflow
    and reservoir.balances(@account)
    and reservoir.is_day_of(@account.inflow, row.inflow)
    and reservoir.is_day_of(@account.release, @decision.release)
    and reservoir.are_days_of(@account.draws, @draws)
    and @names_the_reservoir_rightly(reservoir)
}

// Whether the reservoir is as the day says it is, if the day was put down to it and not to a rule.
// If rounding moved the release, it's as the day would have left it otherwise.
pub spec fn Day.names_the_reservoir_rightly(self, reservoir: Reservoir) -> Bool {
  left = reservoir.left_after(@account.start, @inflow.units - total(@draws), @decision.unrounded)
  match @decision.decided_by {
    some(:full) if @decision.release > @decision.unrounded =>
      left >= reservoir.capacity.units * number.scale
    some(:empty) if @decision.release < @decision.unrounded => left <= 0
    some(:full) => @account.end == reservoir.capacity
    some(:empty) => @account.end == 0
    some(:zero) => @decision.release == 0
    some(:rule(_)) | none => true
  }
}

pub spec fn storage_after(plan: Plan, days: [Day]) -> Number {
  if days.size == 0 { plan.site.start_storage } else { days[days.size - 1].account.end }
}

pub spec fn ramp_start_after(days: [Day]) -> Number? { days.last()?.next_ramp_start }

// Whether each day's ramps started from where the day before said that they would.
pub spec fn hands_on_ramp_starts(days: [Day]) -> Bool {
  every i, day in days {
    day.basis.withdrawals.known.ramp_start == ramp_start_after(days[..i])
  }
}

pub spec fn is_accounted_for(plan: Plan, rows: [Row], days: [Day]) -> Bool {
  days.size == rows.size and every i in 0..days.size {
    days[i].is_accounted_for(rows[i], plan.site.reservoir)
      and days[i].account.start == storage_after(plan, days[..i])
  }
}

// What was there and what came in is what went out and what's left.
pub spec fn adds_up(plan: Plan, days: [Day]) -> Bool {
  plan.site.start_storage.units + days.sum(day => day.account.inflow.units)
    == days.sum(day => day.account.release.units + total(day.account.draws))
      + storage_after(plan, days).units
}

// Whether each loss took what it came to, or else what was left of the storage, the inflow and the
// gains, and `left` is what they all left.
pub spec fn LossBasis.follows(
  self,
  plan: Plan,
  storage: Number,
  inflow: Number,
  left: Number,
) -> Bool {
  water = plan.site.reservoir.as_flow(storage.units) + inflow.units
  @wanted.size == plan.losses.size
    and (every i, loss in plan.losses {
      loss.wanted.value(@known) returns flow and flow == @wanted[i]
    })
    and losses.are_cut_in_order(@lost, water + reservoir.gains(@wanted), @wanted)
    and left.units == water - total(@lost)
}

// Whether these are what all of the withdrawals ask for.
pub spec fn are_requests_of(plan: Plan, history: History, requests: [Request]) -> Bool {
  requests.size == plan.withdrawals.size and every i, withdrawal in plan.withdrawals {
    withdrawal.draw.wanted.value(history) returns flow
      and requests[i].flow == flow
      and requests[i].below_intake.units == plan.site.reservoir.as_flow(withdrawal.above.units)
      and requests[i].higher_rules == withdrawal.higher_rules
  }
}

// Whether a day's draws are its losses, and then its withdrawals' shares of what those left.
pub spec fn Day.draws_by(self, plan: Plan) -> Bool {
  sharing = @basis.withdrawals
  @basis.losses.follows(plan, @account.start, @inflow, sharing.water)
    and are_requests_of(plan, sharing.known, sharing.requests)
    and withdrawals.are_shared(
      @supplies, sharing.water.units, @basis.release.asked.demands, sharing.requests,
    )
    and @draws == @basis.losses.lost + @supplies.map(supply => supply.got)
}

// Whether no withdrawal took what a higher rule or withdrawal could have had, and none was short if
// water spilled.
pub spec fn Day.wrongs_nobody(self) -> Bool {
  sharing = @basis.withdrawals
  chosen = @decision.release.units - @spill.units
  withdrawals.are_harmless(
    @supplies, sharing.water.units, @basis.release.asked.demands, sharing.requests, chosen,
  )
    and if @spill > 0 {
      every supply in @supplies { supply.got == supply.asked }
    }
}

// Whether a day's decision is what `decide` makes of all that the reservoir could release after the
// draws, every limit of every rule that applied, the preferred flow and the step, and its spill
// comes from the same ones.
pub spec fn Day.follows(self, plan: Plan) -> Bool {
  asked = @basis.release.asked
  plan.site.reservoir.offers(@account.start, @inflow.units - total(@draws), asked.possible)
    and are_demands_of(plan.rules, @basis.withdrawals.known, asked.demands)
    and plan.preferred.value(@basis.release.known) returns preferred
    and @decision
      == priority.decide(asked.possible, asked.demands, preferred, plan.site.release_step)
    and priority.is_spill_of(@spill, @decision.unrounded, asked.possible, asked.demands, preferred)
}

// Whether a day's spill is a part of its release, and is nothing unless the reservoir was full.
pub spec fn Day.spills_only_overflow(self) -> Bool {
  0 <= @spill <= @decision.release and (@spill == 0 or @decision.decided_by == :full)
}

// Whether the rules saw the values that a history has for this day and those before it, and the
// flows and volumes there are the day's own.
pub spec fn Day.is_recorded(self, index: Int, history: History) -> Bool {
  @basis.losses.known.day == @basis.withdrawals.known.day == @basis.release.known.day == index
    and history.extends(@basis.losses.known)
    and history.extends(@basis.withdrawals.known)
    and history.extends(@basis.release.known)
    and history.has(Builtin.inflow.slot(), index, @inflow)
    and history.has(Builtin.storage.slot(), index, @account.start)
    and history.has(Builtin.release.slot(), index, @decision.release)
    and history.has(Builtin.end_storage.slot(), index, @account.end)
    and history.has(Builtin.spill.slot(), index, @spill)
}

// Whether the name of each loss and withdrawal has the flow that it really took on this day.
pub spec fn Day.has_draws_recorded(self, plan: Plan, index: Int, history: History) -> Bool {
  are_losses_recorded(plan, @basis.losses.lost, index, history)
    and are_supplies_recorded(plan, @supplies, index, history)
}

spec fn are_losses_recorded(plan: Plan, lost: [Number], index: Int, history: History) -> Bool {
  lost.size == plan.losses.size
    and every i, loss in plan.losses { history.has(loss.slot, index, lost[i]) }
}

spec fn are_supplies_recorded(
  plan: Plan,
  supplies: [Supply],
  index: Int,
  history: History,
) -> Bool {
  supplies.size == plan.withdrawals.size and every i, withdrawal in plan.withdrawals {
    history.has(withdrawal.draw.slot, index, supplies[i].got)
  }
}

pub fn run(plan: Plan, rows: [Row]) -> Run {
  claim if succeeds {
    is_accounted_for(plan, rows, result.days) and adds_up(plan, result.days)
  }

  claim if succeeds {
    every index, day in result.days { day.follows(plan) and day.is_recorded(index, result.history) }
  }

  claim if succeeds {
    every day in result.days { day.spills_only_overflow() and day.wrongs_nobody() }
  }

  claim if succeeds {
    every index, day in result.days {
      day.draws_by(plan) and day.has_draws_recorded(plan, index, result.history)
    }
  }

  claim if succeeds { hands_on_ramp_starts(result.days) }

  var history = History.new(plan.scope.values.size), days = List<Day>()
  var storage = plan.site.start_storage
  for index, row in rows {
    // The days so far are a run of their own, whose account already adds up.
    invariant is_accounted_for(plan, rows[..index], days) and adds_up(plan, days)
    invariant storage == storage_after(plan, days)
    invariant history.day == max(index - 1, 0) and (index > 0 or history.ramp_start is none)
    invariant hands_on_ramp_starts(days)
    invariant every i, day in days { day.follows(plan) and day.is_recorded(i, history) }
    invariant every i, day in days {
      day.draws_by(plan) and day.has_draws_recorded(plan, i, history)
    }

    if days.last() is some(yesterday) { history.next_day(yesterday.next_ramp_start) }
    day = run_day(plan, row, storage, edit history) catch e {
      fail match e {
        tokens.Mistake(mistake) => Stop { date: row.date, at: mistake.at, message: mistake.message }
        reservoir.Problem(problem) => Stop { date: row.date, at: none, message: problem.message }
      }
    }

    storage = day.account.end
    days.push(day)
  }

  Run { days, history }
}

fn run_day(plan: Plan, row: Row, storage: Number, edit history: History) -> Day {
  claim if succeeds {
    result.account.start == storage and result.is_accounted_for(row, plan.site.reservoir)
  }

  claim if succeeds {
    result.follows(plan)
      and result.is_recorded(history.day, history)
      and result.spills_only_overflow()
  }

  claim if succeeds {
    result.draws_by(plan)
      and result.has_draws_recorded(plan, history.day, history)
      and result.wrongs_nobody()
  }

  claim if succeeds {
    result.basis.withdrawals.known.ramp_start == old history.ramp_start
  }

  claim history.adds_to_today(old history)

  record_givens(plan, row, storage, edit history)
  work_out(plan.before_losses, edit history)
  (lost, water, of_losses) = lose(plan, storage, row.inflow, edit history)

  work_out(plan.before_withdrawals, edit history)
  limits = demands(plan, history)
  (supplies, of_withdrawals) = withdraw(plan, water, limits, edit history)
  draws = lost + supplies.map(supply => supply.got)

  work_out(plan.before_release, edit history)
  prove history.extends(of_losses.known) and history.extends(of_withdrawals.known)
  prove history.has(Builtin.inflow.slot(), history.day, row.inflow)
  prove history.has(Builtin.storage.slot(), history.day, storage)
  prove are_losses_recorded(plan, of_losses.lost, history.day, history)
  prove are_supplies_recorded(plan, supplies, history.day, history)
  asked = Question {
    possible: plan.site.reservoir.possible_releases(
      storage,
      reservoir.net_inflow(row.inflow, draws),
    ),
    demands: limits,
    preferred: plan.preferred.value(history),
    step: plan.site.release_step,
  }

  basis: ProofOnly<Basis> = proof_only(
    Basis {
      losses: of_losses,
      withdrawals: of_withdrawals,
      release: ReleaseBasis { known: history, asked },
    }
  )
  day = release(plan.site.reservoir, row, storage, draws, supplies, asked, basis)
  prove day.draws_by(plan)
  prove day.has_draws_recorded(plan, history.day, history)
  prove day.follows(plan)
  record_outcome(day, edit history)
  prove day.is_recorded(history.day, history)

  work_out(plan.after_release, edit history)
  day
}

// Returns the flows lost, and the water that's left.
fn lose(
  plan: Plan,
  storage: Number,
  inflow: Number,
  edit history: History,
) -> (List<Number>, Number, ProofOnly<LossBasis>) {
  claim history.adds_to_today(old history)
  claim if succeeds {
    identical(result.2.known, old history) and result.2.lost == result.0
  }

  claim if succeeds { result.2.follows(plan, storage, inflow, result.1) }
  claim if succeeds { are_losses_recorded(plan, result.0, history.day, history) }

  wanted = plan.losses.map(loss => loss.wanted.value(history))
  var water = plan.site.reservoir.water(storage, reservoir.with_gains(inflow, wanted))
  lost = losses.take_from(edit water, wanted)
  basis: ProofOnly<LossBasis> = proof_only(LossBasis { known: history, wanted, lost })
  for i, loss in plan.losses { history.record(loss.slot, lost[i]) }

  (lost, water, basis)
}

fn withdraw(
  plan: Plan,
  water: Number,
  limits: [Demand],
  edit history: History,
) -> (List<Supply>, ProofOnly<WithdrawalBasis>) {
  claim history.adds_to_today(old history)
  claim if succeeds {
    identical(result.1.known, old history) and result.1.water == water
  }

  claim if succeeds { are_requests_of(plan, old history, result.1.requests) }
  claim if succeeds { result.1.gives(result.0, plan.site.reservoir, limits) }
  claim if succeeds { are_supplies_recorded(plan, result.0, history.day, history) }

  asks = requests(plan, history)
  var left = water
  supplies = withdrawals.take_from(edit left, limits, asks)
  basis: ProofOnly<WithdrawalBasis> =
    proof_only(WithdrawalBasis { known: history, water, requests: asks })
  for i, withdrawal in plan.withdrawals {
    // Recording one withdrawal leaves those before it as they were.
    invariant every done in 0..i {
      history.has(plan.withdrawals[done].draw.slot, history.day, supplies[done].got)
    }

    history.record(withdrawal.draw.slot, supplies[i].got)
  }

  (supplies, basis)
}

// All that's known of some supplies before the release is decided.
spec fn WithdrawalBasis.gives(
  self,
  supplies: [Supply],
  lake: Reservoir,
  demands: [Demand],
) -> Bool {
  kept = priority.settled(withdrawals.left_after(@water.units, supplies), demands)
  withdrawals.are_shared(supplies, @water.units, demands, @requests)
    and withdrawals.are_harmless(supplies, @water.units, demands, @requests, kept)
    and every request in @requests {
      request.below_intake.units <= lake.as_flow(lake.capacity.units)
    }
}

// Decides the release from the water that the draws have left, and moves all of the day's water.
fn release(
  lake: Reservoir,
  row: Row,
  storage: Number,
  take draws: List<Number>,
  take supplies: List<Supply>,
  asked: Question,
  basis: ProofOnly<Basis>,
) -> Day {
  proved require lake.offers(storage, row.inflow.units - total(draws), asked.possible)
  proved require basis.withdrawals.gives(supplies, lake, asked.demands)
    and basis.release.asked == asked
  proved require lake.spans(
    withdrawals.left_after(basis.withdrawals.water.units, supplies),
    asked.possible,
  )
  claim if succeeds {
    result.account.start == storage and result.is_accounted_for(row, lake)
  }

  claim if succeeds { result.spills_only_overflow() and result.wrongs_nobody() }

  Answer { decision, spill, next_ramp_start } = asked.answer()
  account = lake.settle(storage, row.inflow, decision.release, draws)
  Day {
    date: row.date,
    inflow: row.inflow,
    draws,
    supplies,
    decision,
    spill,
    next_ramp_start,
    account,
    basis,
  }
}

fn record_givens(plan: Plan, row: Row, storage: Number, edit history: History) {
  claim history.adds_to_today(old history)
  claim history.has(Builtin.inflow.slot(), history.day, row.inflow)
  claim history.has(Builtin.storage.slot(), history.day, storage)

  for builtin in Builtin.all {
    value = match builtin {
      :inflow => row.inflow
      :storage => storage
      :capacity => plan.site.reservoir.capacity
      :volume_per_flow => plan.site.reservoir.volume_per_flow
      :year => Number(row.date.year)
      :month => Number(row.date.month)
      :day => Number(row.date.day)
      :weekday => Number(row.date.weekday())
      :season_day => season.day_of(row.date)
      :release | :end_storage | :spill => continue
    }

    history.record(builtin.slot(), value)
  }

  for i, input in plan.inputs { history.record(input.slot, row.inputs[i]) }
}

fn record_outcome(day: Day, edit history: History) {
  claim history.adds_to_today(old history)
  claim history.has(Builtin.release.slot(), history.day, day.decision.release)
  claim history.has(Builtin.end_storage.slot(), history.day, day.account.end)
  claim history.has(Builtin.spill.slot(), history.day, day.spill)

  history.record(Builtin.release.slot(), day.decision.release)
  history.record(Builtin.end_storage.slot(), day.account.end)
  history.record(Builtin.spill.slot(), day.spill)
}

fn work_out(definitions: [Definition], edit history: History) {
  claim history.adds_to_today(old history)

  for definition in definitions {
    history.record(definition.slot, definition.formula.value(history))
  }
}

fn requests(plan: Plan, history: History) -> List<Request> {
  claim if succeeds { are_requests_of(plan, history, result) }
  spec lake = plan.site.reservoir
  claim if succeeds {
    every request in result {
      request.below_intake.units <= lake.as_flow(lake.capacity.units)
    }
  }

  plan.withdrawals.map(withdrawal => Request {
    flow: withdrawal.draw.wanted.value(history),
    below_intake: plan.site.reservoir.flow_of(withdrawal.above),
    higher_rules: withdrawal.higher_rules,
  })
}

pub fn question(plan: Plan, storage: Number, inflow: Number, history: History) -> Question {
  Question {
    possible: plan.site.reservoir.possible_releases(storage, inflow),
    demands: demands(plan, history),
    preferred: plan.preferred.value(history),
    step: plan.site.release_step,
  }
}

pub spec fn is_demand_of(bound: Bound, history: History, demand: Demand) -> Bool {
  demand.side == bound.side and bound.flow.value(history) returns flow and flow == demand.flow
}

// Whether these are a rule's demands: each of its limits in order if it applies, and else none.
pub spec fn are_limits_of(rule: Rule, history: History, demands: [Demand]) -> Bool {
  if rule.condition is some(condition) {
    if not (condition.value(history) returns _) { return false }
    if condition.value(history) returns 0 { return demands.size == 0 }
  }

  demands.size == rule.bounds.size
    and every i, bound in rule.bounds { is_demand_of(bound, history, demands[i]) }
}

// Whether these are the demands of all of the rules and of nothing else, highest priority first.
pub spec fn are_demands_of(rules: [Rule], history: History, demands: [Demand]) -> Bool {
  (every demand in demands { demand.rule < rules.size })
    and (every i in 1..demands.size { demands[i - 1].rule <= demands[i].rule })
    and every position, rule in rules {
      are_limits_of(rule, history, demands.filter(demand => demand.rule == position))
    }
}

// Returns what the rules that apply today ask for, highest priority first.
fn demands(plan: Plan, history: History) -> List<Demand> {
  claim if succeeds { are_demands_of(plan.rules, history, result) }

  var all = List<Demand>()
  for position, rule in plan.rules {
    invariant are_demands_of(plan.rules[..position], history, all)

    prove all.filter(demand => demand.rule == position).size == 0
    if rule.condition is some(condition) and not condition.holds(history) { continue }

    spec higher = all
    for at, bound in rule.bounds {
      invariant all.size == higher.size + at and all[..higher.size] == higher
      invariant every i in 0..at {
        all[higher.size + i].rule == position
          and is_demand_of(rule.bounds[i], history, all[higher.size + i])
      }

      all.push(Demand { rule: position, side: bound.side, flow: bound.flow.value(history) })
    }

    spec own = all[higher.size..]
    prove all == higher + own
    prove every demand in own { demand.rule == position }
    prove all.filter(demand => demand.rule == position) == own
    prove are_limits_of(rule, history, own)
    prove every above in 0..position {
      all.filter(demand => demand.rule == above) == higher.filter(demand => demand.rule == above)
    }
  }

  all
}
