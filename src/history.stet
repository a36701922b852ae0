// All that a formula can look at: each named value on each day so far, and where ramps start.
import ./number { Number }
import ./series { Series, Aggregate }

// A named value's position among all of them.
pub type Slot = Size

pub type History {
  series: List<Series>,
  pub readonly day: Size = 0,
  pub readonly ramp_start: Number? = none,  // Where today's ramps start, unless it's the first day.
}

// Whether this was recorded as a value on a day.
pub spec fn History.has(self, slot: Slot, day: Int, value: Number) -> Bool {
  slot < @series.size
    and 0 <= day < @series[slot].values.size
    and @series[slot].values[day] == value
}

// Whether all that an earlier history held is still here, unchanged.
pub spec fn History.extends(self, earlier: History) -> Bool {
  @series.size == earlier.series.size and every slot in 0..@series.size {
    earlier.series[slot].values.is_prefix_of(@series[slot].values)
  }
}

// Whether this is on the same day as an earlier history, and has only recorded more values.
pub spec fn History.adds_to_today(self, earlier: History) -> Bool {
  @day == earlier.day and @ramp_start == earlier.ramp_start and @extends(earlier)
}

pub fn History.new(slot_count: Size) -> History {
  History { series: List.filled(slot_count, Series.new()) }
}

pub fn History.record(edit self, slot: Slot, value: Number) {
  require @series[slot].values.size == @day
  claim @has(slot, @day, value) and @extends(old self)

  @series[slot].push(value)
}

// Asking for a value that hasn't been recorded yet is a bug, and panics. It never gives a stale
// one.
pub fn History.today(self, slot: Slot) -> Number { @series[slot].values[@day] }

// Returns none for a day before the first.
pub fn History.earlier(self, slot: Slot, days: Size) -> Number? {
  if days > @day { none } else { @series[slot].values[@day - days] }
}

// Sums up the values from `oldest` to `newest` days ago, leaving out any days before the first.
pub fn History.span(self, slot: Slot, oldest: Size, newest: Size) -> Aggregate {
  @series[slot].aggregate(max(@day - oldest, 0), max(@day - newest + 1, 0))
}

// The first day is day 0.
pub fn History.on_day(self, slot: Slot, day: Size) -> Number { @series[slot].values[day] }

pub fn History.next_day(edit self, ramp_start: Number) {
  @day += 1
  @ramp_start = ramp_start
}
