// One value's numbers, day by day. It can sum up any run of days without visiting each of them.
import ./number { Number }

// All that the built-in functions need to know about some numbers. The default is that of none.
pub data Aggregate {
  count: Size = 0,
  total: i128 = 0,  // This is in smallest units, since it may not fit in a Number.
  least: Number = highest,
  most: Number = lowest,
}

const highest = Number.units(Int.max_value())
const lowest = Number.units(Int.min_value())

pub spec fn Aggregate.is_of(self, numbers: [Number]) -> Bool {
  @count == numbers.size
    and @total == numbers.sum(value => value.units)
    and (every value in numbers { @least <= value <= @most })
    and (numbers.has(@least) or @least == highest)
    and (numbers.has(@most) or @most == lowest)
}

pub fn Aggregate.of(value: Number, copies: Size = 1) -> Aggregate {
  if copies == 0 { return Aggregate {} }
  Aggregate { count: copies, total: i128(value.units) * copies, least: value, most: value }
}

pub fn Aggregate.plus(self, other: Aggregate) -> Aggregate {
  Aggregate {
    count: @count + other.count,
    total: @total + other.total,
    least: min(@least, other.least),
    most: max(@most, other.most),
  }
}

// How many days there are from the end of one stretch to the end of the next. It has to be a
// power of two, so that each stretch begins where another ends.
const stride = 16

// Each stretch sums up the days that lead up to a multiple of the stride.
pub type Series { pub readonly values: List<Number> = [], stretches: List<Aggregate> = [] }
  claim every i, stretch in @stretches {
    1 <= stretch.count <= (i + 1) * stride <= @values.size
      and stretch.is_of(@values[(i + 1) * stride - stretch.count..(i + 1) * stride])
  }

pub fn Series.new() -> Series { Series {} }

pub fn Series.push(edit self, value: Number) {
  claim @values == old @values + [value]

  @values.push(value)
  end = @values.size
  if end == (@stretches.size + 1) * stride {
    // As in a Fenwick tree, a stretch's length is the largest power of two that divides its end.
    @stretches.push(@aggregate(end & (end - 1), end))
  }
}

// Sums up the days from `start` to just before `end`.
pub fn Series.aggregate(self, start: Size, end: Size) -> Aggregate {
  require start <= end <= @values.size
  claim result.is_of(@values[start..end])

  var all = Aggregate {}, at = end
  while at > start {
    // It works back from the end, and has summed up all the days that it has passed.
    invariant start <= at <= end and all.is_of(@values[at..end])

    part = @last_part(start, at)
    all = part.plus(all)
    at -= part.count
  }

  all
}

// Returns the stretch that ends where these days do, if it's within them, or else their last day.
fn Series.last_part(self, start: Size, end: Size) -> Aggregate {
  require start < end <= @values.size
  claim 1 <= result.count <= end - start and result.is_of(@values[end - result.count..end])

  if end % stride == 0 and @stretches.get(end / stride - 1) is some(stretch) {
    if stretch.count <= end - start { return stretch }
  }

  Aggregate.of(@values[end - 1])
}
