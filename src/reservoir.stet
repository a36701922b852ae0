// The water account. Rules speak of flows, but the account is kept in volumes: each day's flows are
// turned into volumes once, and from there on nothing is rounded.
import ./number { Number, scale }
import ./priority { Limit, Range }

pub data Reservoir {
  capacity: Number,
  volume_per_flow: Number,  // The volume that one unit of flow carries in a day.
} where capacity > 0 and volume_per_flow > 0

pub table Problem | message: Str {
  overdrawn       | "the negative inflow takes more water than the reservoir holds"
  too_large       | "the water is too much to count, so use larger units"
}

// One day's volumes.
pub data Account { start: Number, inflow: Number, release: Number, end: Number }

pub spec fn Reservoir.can_hold(self, storage: Number) -> Bool { 0 <= storage <= @capacity }

// Whether a volume is a day of a flow, to within the last decimal place of each.
pub spec fn Reservoir.is_day_of(self, volume: Number, flow: Number) -> Bool {
  (volume.units * scale - flow.units * @volume_per_flow.units).abs()
    <= scale + @volume_per_flow.units
}

// What a day would leave in the reservoir if nothing were rounded, in millionths of a smallest
// unit.
pub spec fn Reservoir.left_after(self, storage: Number, inflow: Number, release: Number) -> Int {
  storage.units * scale + (inflow.units - release.units) * @volume_per_flow.units
}

// Whether a release would leave the reservoir between empty and full, or outside that by less than
// the flow's last decimal place.
pub spec fn Reservoir.can_release(self, storage: Number, inflow: Number, release: Number) -> Bool {
  left = @left_after(storage, inflow, release)
  release >= 0 and -@volume_per_flow.units < left < @capacity.units * scale + @volume_per_flow.units
}

// Whether a range is just the flows that can be released, with each end named for what sets it.
pub spec fn Reservoir.offers(self, storage: Number, inflow: Number, range: Range) -> Bool {
  range.high.source == :empty
    and range.low.source == (if range.low.flow == 0 { :zero } else { :full })
    and every release: Number {
      range.permits(release) == @can_release(storage, inflow, release)
    }
}

pub spec fn Reservoir.balances(self, account: Account) -> Bool {
  account.end.units == account.start.units + account.inflow.units - account.release.units
    and account.release >= 0
    and @can_hold(account.end)
}

fn Reservoir.volume_of(self, flow: Number) -> Number {
  Number.units(
    flow.units.mul_div(@volume_per_flow.units, scale, :half_up) else fail Problem.too_large
  )
}

// Returns the least flow that carries at least this volume in a day.
fn Reservoir.flow_of(self, volume: Number) -> Number {
  Number.units(
    volume.units.mul_div(scale, @volume_per_flow.units, :ceiling) else fail Problem.too_large
  )
}

// Returns the releases that neither overfill the reservoir nor take more than it has. They're
// worked out from the inflow, and not its rounded volume, so that passing the inflow straight
// through is always possible.
pub fn Reservoir.possible_releases(self, storage: Number, inflow: Number) -> Range {
  require 0 <= storage <= @capacity
  claim if succeeds { @offers(storage, inflow, result) }
  claim if fails :overdrawn { @left_after(storage, inflow, 0) < 0 }

  most = inflow.checked_add(@flow_of(storage)) else fail Problem.too_large
  if most < 0 { fail Problem.overdrawn }

  room = @flow_of(@capacity - storage)
  low = if inflow > room {
    Limit { flow: inflow - room, source: :full }
  } else {
    Limit { flow: 0, source: :zero }
  }

  Range { low, high: Limit { flow: most, source: :empty } }
}

// Moves a day's water.
pub fn Reservoir.settle(self, storage: Number, inflow: Number, release: Number) -> Account {
  require 0 <= storage <= @capacity
  proved require @can_release(storage, inflow, release)
  claim if succeeds { result.start == storage and @balances(result) }
  claim if succeeds {
    @is_day_of(result.inflow, inflow) and @is_day_of(result.release, release)
  }

  claim if fails :overdrawn { @left_after(storage, inflow, 0) < 0 }

  // The most that can be released leaves it exactly empty, and the least, unless that's nothing,
  // exactly full.
  claim if succeeds and @left_after(storage, inflow, release) <= 0 { result.end == 0 }
  claim if succeeds
      and release > 0
      and @left_after(storage, inflow, release) >= @capacity.units * scale {
    result.end == @capacity
  }

  inflow_volume = @volume_of(inflow)
  available = storage.checked_add(inflow_volume) else fail Problem.too_large
  if available < 0 { fail Problem.overdrawn }

  // The ends of the possible range are rounded outward, by less than a flow's last decimal place.
  // Taking that back here leaves a reservoir that fills exactly full, and one that drains at 0.
  release_volume = @volume_of(release).clamp(available - @capacity, available)
  Account {
    start: storage,
    inflow: inflow_volume,
    release: release_volume,
    end: available - release_volume,
  }
}
