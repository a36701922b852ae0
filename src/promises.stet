// What's promised of a run and of each of its days. Only claims use this, and it never runs.
part of simulation

// The water is all accounted for, from each day to the next, and each day is as promised.
pub spec fn Run.is_as_promised(self, plan: Plan, rows: [Row]) -> Bool {
  is_accounted_for(plan, rows, @days)
    and adds_up(plan, @days)
    and hands_on_ramp_starts(@days)
    and every index, day in @days { day.is_as_promised(plan, index, @history) }
}

// The draws and the release follow from the plan, they wrong nobody, and the history has them.
pub spec fn Day.is_as_promised(self, plan: Plan, index: Int, history: History) -> Bool {
  @draws_by(plan)
    and @wrongs_nobody()
    and @follows(plan)
    and @spills_only_overflow()
    and @is_recorded(index, history)
    and @has_draws_recorded(plan, index, history)
}

// What each stage of a day was decided from: the values that were known by then, and what they came
// to.
pub data Basis { losses: LossBasis, withdrawals: WithdrawalBasis, release: ReleaseBasis }
pub data LossBasis { known: History, wanted: List<Number>, lost: List<Number> }
pub data WithdrawalBasis { known: History, water: Number, requests: List<Request> }
pub data ReleaseBasis { known: History, asked: Question }

pub spec fn storage_after(plan: Plan, days: [Day]) -> Number {
  if days.size == 0 { plan.site.start_storage } else { days[days.size - 1].account.end }
}

pub spec fn ramp_start_after(days: [Day]) -> Number? { days.last()?.next_ramp_start }

// Whether each day's ramps started from where the day before said that they would.
pub spec fn hands_on_ramp_starts(days: [Day]) -> Bool {
  every i, day in days {
    day.basis.withdrawals.known.ramp_start == ramp_start_after(days[..i])
  }
}

pub spec fn is_accounted_for(plan: Plan, rows: [Row], days: [Day]) -> Bool {
  days.size == rows.size and every i in 0..days.size {
    days[i].is_accounted_for(rows[i], plan.site.reservoir)
      and days[i].account.start == storage_after(plan, days[..i])
  }
}

// What was there and what came in is what went out and what's left.
pub spec fn adds_up(plan: Plan, days: [Day]) -> Bool {
  plan.site.start_storage.units + days.sum(day => day.account.inflow.units)
    == days.sum(day => day.account.release.units + total(day.account.draws))
      + storage_after(plan, days).units
}

// Whether a day's account balances, and is of that row's inflow and the flows that were decided.
pub spec fn Day.is_accounted_for(self, row: Row, reservoir: Reservoir) -> Bool {
  @date == row.date
    and @inflow == row.inflow
    and reservoir.balances(@account)
    and reservoir.is_day_of(@account.inflow, row.inflow)
    and reservoir.is_day_of(@account.release, @decision.release)
    and reservoir.are_days_of(@account.draws, @draws)
    and @names_the_reservoir_rightly(reservoir)
}

// Whether the reservoir is as the day says it is, if the day was put down to it and not to a rule.
// If rounding moved the release, it's as the day would have left it otherwise.
pub spec fn Day.names_the_reservoir_rightly(self, reservoir: Reservoir) -> Bool {
  left = reservoir.unrounded_end(@account.start, @inflow.units - total(@draws), @decision.unrounded)
  match @decision.decided_by {
    some(:full) if @decision.release > @decision.unrounded =>
      left >= reservoir.capacity.units * number.scale
    some(:empty) if @decision.release < @decision.unrounded => left <= 0
    some(:full) => @account.end == reservoir.capacity
    some(:empty) => @account.end == 0
    some(:zero) => @decision.release == 0
    some(:rule(_)) | none => true
  }
}

// Whether each loss took what it came to, or else what was left of the storage, the inflow and the
// gains, and `left` is what they all left.
pub spec fn LossBasis.follows(
  self,
  plan: Plan,
  storage: Number,
  inflow: Number,
  left: Number,
) -> Bool {
  water = plan.site.reservoir.as_flow(storage.units) + inflow.units
  @wanted.size == plan.losses.size
    and (every i, loss in plan.losses {
      loss.wanted.value(@known) returns flow and flow == @wanted[i]
    })
    and losses.are_cut_in_order(@lost, water + reservoir.gains(@wanted), @wanted)
    and left.units == water - total(@lost)
}

// Whether these are what all of the withdrawals ask for.
pub spec fn are_requests_of(plan: Plan, history: History, requests: [Request]) -> Bool {
  requests.size == plan.withdrawals.size and every i, withdrawal in plan.withdrawals {
    withdrawal.draw.wanted.value(history) returns flow
      and requests[i].flow == flow
      and requests[i].below_intake.units == plan.site.reservoir.as_flow(withdrawal.above.units)
      and requests[i].higher_rules == withdrawal.higher_rules
  }
}

// Whether a day's draws are its losses, and then its withdrawals' shares of what those left.
pub spec fn Day.draws_by(self, plan: Plan) -> Bool {
  sharing = @basis.withdrawals
  @basis.losses.follows(plan, @account.start, @inflow, sharing.water)
    and are_requests_of(plan, sharing.known, sharing.requests)
    and withdrawals.are_shared(
      @supplies, sharing.water.units, @basis.release.asked.demands, sharing.requests,
    )
    and @draws == @basis.losses.lost + @supplies.map(supply => supply.got)
}

// Whether no withdrawal took what a higher rule or withdrawal could have had, and none was short if
// water spilled.
pub spec fn Day.wrongs_nobody(self) -> Bool {
  sharing = @basis.withdrawals
  chosen = @decision.release.units - @spill.units
  withdrawals.are_harmless(
    @supplies, sharing.water.units, @basis.release.asked.demands, sharing.requests, chosen,
  )
    and if @spill > 0 {
      every supply in @supplies { supply.got == supply.asked }
    }
}

// All that's known of some supplies before the release is decided.
spec fn WithdrawalBasis.gives(
  self,
  supplies: [Supply],
  lake: Reservoir,
  demands: [Demand],
) -> Bool {
  kept = priority.settled(withdrawals.water_after_supplies(@water.units, supplies), demands)
  withdrawals.are_shared(supplies, @water.units, demands, @requests)
    and withdrawals.are_harmless(supplies, @water.units, demands, @requests, kept)
    and every request in @requests {
      request.below_intake.units <= lake.as_flow(lake.capacity.units)
    }
}

pub spec fn is_demand_of(bound: Bound, history: History, demand: Demand) -> Bool {
  demand.side == bound.side and bound.flow.value(history) returns flow and flow == demand.flow
}

// Whether these are a rule's demands: each of its limits in order if it applies, and else none.
pub spec fn are_limits_of(rule: Rule, history: History, demands: [Demand]) -> Bool {
  if rule.condition is some(condition) {
    if not (condition.value(history) returns _) { return false }
    if condition.value(history) returns 0 { return demands.size == 0 }
  }

  demands.size == rule.bounds.size
    and every i, bound in rule.bounds { is_demand_of(bound, history, demands[i]) }
}

// Whether these are the demands of all of the rules and of nothing else, highest priority first.
pub spec fn are_demands_of(rules: [Rule], history: History, demands: [Demand]) -> Bool {
  (every demand in demands { demand.rule < rules.size })
    and (every i in 1..demands.size { demands[i - 1].rule <= demands[i].rule })
    and every position, rule in rules {
      are_limits_of(rule, history, demands.filter(demand => demand.rule == position))
    }
}

// Whether a day's decision is what `decide` makes of all that the reservoir could release after the
// draws, every limit of every rule that applied, the preferred flow and the step, and its spill
// comes from the same ones.
pub spec fn Day.follows(self, plan: Plan) -> Bool {
  asked = @basis.release.asked
  plan.site.reservoir.offers(@account.start, @inflow.units - total(@draws), asked.possible)
    and are_demands_of(plan.rules, @basis.withdrawals.known, asked.demands)
    and plan.preferred.value(@basis.release.known) returns preferred
    and @decision
      == priority.decide(asked.possible, asked.demands, preferred, plan.site.release_step)
    and priority.is_spill_of(@spill, @decision.unrounded, asked.possible, asked.demands, preferred)
}

// Whether a day's spill is a part of its release, and is nothing unless the reservoir was full.
pub spec fn Day.spills_only_overflow(self) -> Bool {
  0 <= @spill <= @decision.release and (@spill == 0 or @decision.decided_by == :full)
}

// Whether the rules saw the values that a history has for this day and those before it, and the
// flows and volumes there are the day's own.
pub spec fn Day.is_recorded(self, index: Int, history: History) -> Bool {
  @basis.losses.known.day == @basis.withdrawals.known.day == @basis.release.known.day == index
    and history.extends(@basis.losses.known)
    and history.extends(@basis.withdrawals.known)
    and history.extends(@basis.release.known)
    and history.has(Builtin.inflow.slot(), index, @inflow)
    and history.has(Builtin.storage.slot(), index, @account.start)
    and history.has(Builtin.release.slot(), index, @decision.release)
    and history.has(Builtin.end_storage.slot(), index, @account.end)
    and history.has(Builtin.spill.slot(), index, @spill)
}

// Whether the name of each loss and withdrawal has the flow that it really took on this day.
pub spec fn Day.has_draws_recorded(self, plan: Plan, index: Int, history: History) -> Bool {
  are_losses_recorded(plan, @basis.losses.lost, index, history)
    and are_supplies_recorded(plan, @supplies, index, history)
}

spec fn are_losses_recorded(plan: Plan, lost: [Number], index: Int, history: History) -> Bool {
  lost.size == plan.losses.size
    and every i, loss in plan.losses { history.has(loss.slot, index, lost[i]) }
}

spec fn are_supplies_recorded(
  plan: Plan,
  supplies: [Supply],
  index: Int,
  history: History,
) -> Bool {
  supplies.size == plan.withdrawals.size and every i, withdrawal in plan.withdrawals {
    history.has(withdrawal.draw.slot, index, supplies[i].got)
  }
}
