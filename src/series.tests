import random

test "any run of days is summed up as if each were visited" (drawn: List<Number>, seed: u64) {
  var series = Series.new(), rng = random.new(seed)
  for day in 0..600 {
    series.push(drawn.get(day) else Number(rng.below(2001) - 1000))
  }

  for _ in 0..50 {
    start = rng.below(600)
    days = series.values[start..start + 1 + rng.below(600 - start)]
    aggregate = series.aggregate(start, start + days.size)
    expect aggregate.count == days.size and aggregate.total == days.sum(value => i128(value.units))
    expect aggregate.least == days.min() and aggregate.most == days.max()
  }
}
