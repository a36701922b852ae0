const plain = Reservoir { capacity: 1000, volume_per_flow: 2 }

test "the possible releases run from what doesn't fit to all that there is" {
  expect plain.possible_releases(900, 80)
    == Range { low: Limit { flow: 30, source: :full }, high: Limit { flow: 530, source: :empty } }
  expect plain.possible_releases(900, 50).low == Limit { flow: 0, source: :zero }
}

test "a day's flows are entered as volumes" {
  expect plain.settle(900, 80, 100) == Account { start: 900, inflow: 160, release: 200, end: 860 }
}

test "a volume is rounded to the nearest number, and a tie goes away from 0" {
  tenth = Reservoir { capacity: 1000, volume_per_flow: 0.1 }
  expect tenth.settle(1, 0.000005, 0.000004)
    == Account { start: 1, inflow: 0.000001, release: 0, end: 1.000001 }
  expect tenth.settle(1, -0.000005, 0).inflow == -0.000001
}

test "an overflow of less than a flow's last place has a volume, although the release is 0" {
  lake = Reservoir { capacity: 1_000_000, volume_per_flow: 86_400 }
  expect lake.possible_releases(136_000.05, 10).low == Limit { flow: 0, source: :zero }
  expect lake.settle(136_000.05, 10, 0)
    == Account { start: 136_000.05, inflow: 864_000, release: 0.05, end: 1_000_000 }
}

test "a negative inflow is a loss, but can't take more than there is" {
  expect plain.settle(10, -5, 0) == Account { start: 10, inflow: -10, release: 0, end: 0 }
  expect plain.possible_releases(10, -5.000001) fails :overdrawn

  // This is over by less than a flow's last place, so only its volume shows it.
  expect plain.settle(10.000001, -5.000001, 0) fails :overdrawn
}

test "water that's too much to count is refused" {
  expect plain.settle(0, 9_000_000_000_000, 9_000_000_000_000) fails :too_large

  vast = Reservoir { capacity: 9_000_000_000_000, volume_per_flow: 1 }
  expect vast.possible_releases(vast.capacity, vast.capacity) fails :too_large
  expect vast.settle(vast.capacity, vast.capacity, vast.capacity) fails :too_large
  expect Reservoir { ..vast, volume_per_flow: 0.5 }.possible_releases(0, 0) fails :too_large
}

type Millionths = Int where 1 <= it <= 1_000_000_000_000

test "whatever the units, the reservoir fills and drains exactly" (
  storage: Millionths,
  room: Millionths,
  inflow: Millionths,
) {
  lake = Reservoir {
    capacity: Number.units(storage + room),
    volume_per_flow: each(0.0864, 1, 1.983471, 86_400),
  }

  start = Number.units(storage)
  flow = Number.units(inflow)
  possible = lake.possible_releases(start, flow)
  expect lake.settle(start, flow, possible.high.flow).end == 0
  if possible.low.source == :full {
    expect lake.settle(start, flow, possible.low.flow).end == lake.capacity
  }

  expect lake.possible_releases(lake.capacity, flow).low.flow == flow
  expect lake.possible_releases(0, flow).high.flow == flow
  expect lake.settle(start, flow, flow).end == start
}

test "draws are entered as volumes, and a gain is there for those written before it" {
  expect plain.settle(900, 80, 100, [5, -1, 0, 30])
    == Account { start: 900, inflow: 160, release: 200, draws: [10, -2, 0, 60], end: 792 }
  expect plain.settle(0, -2, 0, [3, -1, -4])
    == Account { start: 0, inflow: -4, release: 0, draws: [6, -2, -8], end: 0 }
}

test "a draw that empties the reservoir has just the volume that was left" {
  lake = Reservoir { capacity: 100, volume_per_flow: 3 }
  expect lake.possible_releases(10, 0).high.flow == 3.333334
  expect lake.settle(10, 0, 0, [1, 2.333334, 0])
    == Account { start: 10, inflow: 0, release: 0, draws: [3, 7, 0], end: 0 }
}

test "the roundings of many small draws don't pile up" {
  tenth = Reservoir { capacity: 1000, volume_per_flow: 0.1 }
  expect tenth.settle(1, 0, 0, List.filled(100, Number.units(4))).end == 0.99996
}

test "gains that are too much to count are refused" {
  expect with_gains(1, [-9_000_000_000_000, -9_000_000_000_000]) fails :too_large
  expect plain.settle(0, -4_000_000_000_000, 4_000_000_000_000, [
    -8_000_000_000_000,
  ]) fails :too_large
}

test "whatever the units, draws leave the same water as a smaller inflow" (
  storage: Millionths,
  room: Millionths,
  net: Millionths,
  amounts: List<(Bool, Millionths)>,
) {
  lake = Reservoir {
    capacity: Number.units(storage + room),
    volume_per_flow: each(0.0864, 1, 1.983471, 86_400),
  }

  draws = amounts.first_items(20)
    .map(((is_gain, units)) => Number.units(if is_gain { -units } else { units }))
  start = Number.units(storage)
  inflow = Number.units(net + draws.sum(draw => draw.units))
  possible = lake.possible_releases(start, Number.units(net))
  for release in [possible.low.flow, Number.units(net), possible.high.flow] {
    account = lake.settle(start, inflow, release, draws)
    without = lake.settle(start, Number.units(net), release)
    expect account.end == without.end and account.release == without.release
    expect account.inflow.units - account.draws.sum(volume => volume.units) == without.inflow.units
  }
}
