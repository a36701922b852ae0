// The water account. Rules speak of flows, but the account is kept in volumes: each day's flows are
// turned into volumes once, and from there on nothing is rounded. A draw is a flow that leaves the
// lake without going down the river: a loss or a withdrawal. A negative one is a gain.
import ./number { Number, scale }
import ./priority { Limit, Range }

pub data Reservoir {
  capacity: Number,
  volume_per_flow: Number,  // The volume that one unit of flow carries in a day.
} where capacity > 0 and volume_per_flow > 0

pub table Problem | message: Str {
  overdrawn       | "the negative inflow takes more water than the reservoir holds"
  too_large       | "the water is too much to count, so use larger units"
}

// One day's volumes.
pub data Account {
  start: Number,
  inflow: Number,
  release: Number,
  draws: List<Number> = [],
  end: Number,
}

pub spec fn Reservoir.can_hold(self, storage: Number) -> Bool { 0 <= storage <= @capacity }

// Whether a volume is a day of a flow, to within the last decimal place of each.
pub spec fn Reservoir.is_day_of(self, volume: Number, flow: Number) -> Bool {
  (volume.units * scale - flow.units * @volume_per_flow.units).abs()
    <= scale + @volume_per_flow.units
}

// Whether each volume is a day of its flow, and is 0 or else goes the same way.
pub spec fn Reservoir.are_days_of(self, volumes: [Number], flows: [Number]) -> Bool {
  volumes.size == flows.size and every i, flow in flows {
    @is_day_of(volumes[i], flow) and (flow > 0 or volumes[i] <= 0) and (flow < 0 or volumes[i] >= 0)
  }
}

// The storage plus a day of a flow, to the nearest smallest unit.
spec fn Reservoir.rounded_storage_with(self, storage: Number, flow: Int) -> Int {
  exact = flow * @volume_per_flow.units
  storage.units + (exact + (if exact < 0 { -scale } else { scale }) / 2) / scale
}

// The least flow that carries a volume in a day. Both are in smallest units.
pub spec fn Reservoir.as_flow(self, volume: Int) -> Int {
  (volume * scale).ceil_div(@volume_per_flow.units)
}

// Whether a range ends at all of some water, and begins above 0 only if that water would still fill
// the reservoir.
pub spec fn Reservoir.spans(self, water: Int, range: Range) -> Bool {
  range.high.flow.units == water
    and (range.low.flow == 0 or water - range.low.flow.units >= @as_flow(@capacity.units))
}

pub spec fn total(amounts: [Number]) -> Int { amounts.sum(amount => amount.units) }

// What the negative ones among some draws add, in smallest units.
pub spec fn gains(draws: [Number]) -> Int { draws.sum(draw => max(-draw.units, 0)) }

// What a day would leave in the reservoir if nothing were rounded, in millionths of a smallest
// unit. `net` is the inflow less the draws, in smallest units.
pub spec fn Reservoir.unrounded_end(self, storage: Number, net: Int, release: Number) -> Int {
  storage.units * scale + (net - release.units) * @volume_per_flow.units
}

// Whether a release would leave the reservoir between empty and full, or outside that by less than
// the flow's last decimal place.
pub spec fn Reservoir.can_release(self, storage: Number, net: Int, release: Number) -> Bool {
  left = @unrounded_end(storage, net, release)
  release >= 0 and -@volume_per_flow.units < left < @capacity.units * scale + @volume_per_flow.units
}

// Whether a range is just the flows that can be released, with each end named for what sets it.
pub spec fn Reservoir.offers(self, storage: Number, net: Int, range: Range) -> Bool {
  range.high.source == :empty
    and range.low.source == (if range.low.flow == 0 { :zero } else { :full })
    and @unrounded_end(storage, net, range.high.flow) <= 0
    and (range.low.flow == 0
      or @unrounded_end(storage, net, range.low.flow) >= @capacity.units * scale)
    and range.low.flow >= 0
    and every release: Number {
      range.permits(release) == @can_release(storage, net, release)
    }
}

pub spec fn Reservoir.balances(self, account: Account) -> Bool {
  account.end.units
      == account.start.units + account.inflow.units - account.release.units - total(account.draws)
    and account.release >= 0
    and @can_hold(account.end)
}

fn Reservoir.volume_of(self, flow: Number) -> Number {
  Number.units(
    flow.units.mul_div(@volume_per_flow.units, scale, :half_up) else fail Problem.too_large
  )
}

// Returns the least flow that carries at least this volume in a day.
pub fn Reservoir.flow_of(self, volume: Number) -> Number {
  claim if succeeds { result.units == @as_flow(volume.units) }

  Number.units(
    volume.units.mul_div(scale, @volume_per_flow.units, :ceiling) else fail Problem.too_large
  )
}

// Returns all the water that a day has, as a flow.
pub fn Reservoir.water(self, storage: Number, inflow: Number) -> Number {
  claim if succeeds {
    result >= 0 and result.units == @as_flow(storage.units) + inflow.units
  }

  all = inflow.checked_add(@flow_of(storage)) else fail Problem.too_large
  if all < 0 { fail Problem.overdrawn }
  all
}

// Returns the releases that neither overfill the reservoir nor take more than it has. They're
// worked out from the inflow, and not its rounded volume, so that passing the inflow straight
// through is always possible.
pub fn Reservoir.possible_releases(self, storage: Number, inflow: Number) -> Range {
  require 0 <= storage <= @capacity
  claim if succeeds { @offers(storage, inflow.units, result) }
  claim if succeeds { @spans(@as_flow(storage.units) + inflow.units, result) }
  claim if fails :overdrawn { @unrounded_end(storage, inflow.units, 0) < 0 }

  most = @water(storage, inflow)
  room = @flow_of(@capacity - storage)
  low = if inflow > room {
    Limit { flow: inflow - room, source: :full }
  } else {
    Limit { flow: 0, source: :zero }
  }

  Range { low, high: Limit { flow: most, source: :empty } }
}

// Returns an inflow with the gains among some draws added to it.
pub fn with_gains(inflow: Number, draws: [Number]) -> Number {
  claim if succeeds { result.units == inflow.units + gains(draws) }
  claim never fails :overdrawn

  var gained = inflow
  for draw in draws {
    gained = gained.checked_sub(min(draw, 0)) else fail Problem.too_large
  }

  gained
}

// Returns the storage plus a day of a flow, which may be below 0 or above the capacity.
fn Reservoir.storage_with(self, storage: Number, flow: Number) -> Number {
  claim if succeeds { result.units == @rounded_storage_with(storage, flow.units) }

  storage.checked_add(@volume_of(flow)) else fail Problem.too_large
}

// Returns the difference that each draw makes to the storage, with the gains going first. It's the
// storage that's rounded, and not each draw, so however many there are, they leave the same water
// as a smaller inflow would.
fn Reservoir.volumes_drawn(self, storage: Number, inflow: Number, draws: [Number]) -> List<Number> {
  proved require @unrounded_end(storage, inflow.units - total(draws), 0) > -@volume_per_flow.units
  claim never fails :overdrawn
  claim if succeeds { @are_days_of(result, draws) }
  spec top = @rounded_storage_with(storage, inflow.units + gains(draws))
  claim if succeeds and top >= 0 {
    total(result)
      == @rounded_storage_with(storage, inflow.units)
        - max(@rounded_storage_with(storage, inflow.units - total(draws)), 0)
  }

  var rising = inflow, falling = with_gains(inflow, draws), volumes = List<Number>()
  for at, draw in draws {
    invariant rising.units == inflow.units + gains(draws[..at])
    invariant falling.units == inflow.units + gains(draws) - gains(draws[..at]) - total(draws[..at])
    invariant @are_days_of(volumes, draws[..at])
    invariant total(volumes)
      == @rounded_storage_with(storage, inflow.units)
        - @rounded_storage_with(storage, rising.units)
        + max(top, 0)
        - max(@rounded_storage_with(storage, falling.units), 0)

    if draw < 0 {
      before = @storage_with(storage, rising)
      rising -= draw
      volumes.push(before.checked_sub(@storage_with(storage, rising)) else fail Problem.too_large)
    } else {
      // The storage was rounded up to make a flow, so the last of it can go a trace below 0.
      before = max(@storage_with(storage, falling), 0)
      falling -= draw
      volumes.push(before - max(@storage_with(storage, falling), 0))
    }
  }

  volumes
}

// Returns the inflow less the draws, which together mustn't take more than there is.
pub fn net_inflow(inflow: Number, draws: [Number]) -> Number {
  claim result.units == inflow.units - total(draws)

  Number.units(Int(inflow.units - draws.sum(draw => i128(draw.units))))
}

// Moves a day's water.
pub fn Reservoir.settle(
  self,
  storage: Number,
  inflow: Number,
  release: Number,
  draws: [Number] = [],
) -> Account {
  require 0 <= storage <= @capacity
  proved require @can_release(storage, inflow.units - total(draws), release)
  claim if succeeds { result.start == storage and @balances(result) }
  claim if succeeds {
    @is_day_of(result.inflow, inflow)
      and @is_day_of(result.release, release)
      and @are_days_of(result.draws, draws)
  }

  claim if fails :overdrawn { @unrounded_end(storage, inflow.units + gains(draws), 0) < 0 }

  // The most that can be released leaves it exactly empty, and the least, unless that's nothing,
  // exactly full.
  spec left = @unrounded_end(storage, inflow.units - total(draws), release)
  claim if succeeds and left <= 0 { result.end == 0 }
  claim if succeeds and release > 0 and left >= @capacity.units * scale { result.end == @capacity }

  gained = with_gains(inflow, draws)
  if gained < 0 and @storage_with(storage, gained) < 0 { fail Problem.overdrawn }

  // The ends of the possible range are rounded outward, by less than a flow's last decimal place.
  // Taking that back here leaves a reservoir that fills exactly full, and one that drains at 0.
  available = max(@storage_with(storage, net_inflow(inflow, draws)), 0)
  release_volume = @volume_of(release).clamp(available - @capacity, available)
  Account {
    start: storage,
    inflow: @volume_of(inflow),
    release: release_volume,
    draws: @volumes_drawn(storage, inflow, draws),
    end: available - release_volume,
  }
}
