// A lookup table, which gives a value for any key within its range.
import ./number { Number }

pub data Point { key: Number, value: Number }

pub type Style =
  | linear  // Values lie on straight lines between the points.
  | step    // Each point's value holds until the next point, and the last one's from then on.

pub data Table { style: Style, points: List<Point> }
  where not points.is_empty() and every i in 1..points.size { points[i - 1].key < points[i].key }

pub fn Table.first_key(self) -> Number { @points[0].key }
pub fn Table.last_key(self) -> Number { @points[@points.size - 1].key }

// Returns none for a key that the table says nothing about. It never extrapolates.
pub fn Table.at(self, key: Number) -> Number? {
  claim (result is none) == (key < @first_key() or (@style == :linear and key > @last_key()))
  claim every point in @points {
    if point.key == key { result == point.value }
  }

  claim every i in 1..@points.size {
    if @points[i - 1].key <= key < @points[i].key and result is some(value) {
      if @style == :step {
        value == @points[i - 1].value
      } else {
        is_on_line(@points[i - 1], @points[i], key, value)
      }
    }
  }

  claim if @style == :step and key > @last_key() { result == @points[@points.size - 1].value }

  next = @points.partition_point(point => point.key <= key)
  if next == 0 { return none }

  left = @points[next - 1]
  if @style == :step or left.key == key { return left.value }

  interpolate(left, try @points.get(next), key)
}

// Whether a value is the nearest number to the line between two points, and is between their
// values.
pub spec fn is_on_line(left: Point, right: Point, key: Number, value: Number) -> Bool {
  run = right.key.units - left.key.units
  rise = right.value.units - left.value.units
  error = (value.units - left.value.units) * run - (key.units - left.key.units) * rise
  2 * error.abs() <= run and min(left.value, right.value) <= value <= max(left.value, right.value)
}

// A weighted mean, which fits in 128 bits however far apart the points are.
fn interpolate(left: Point, right: Point, key: Number) -> Number {
  require left.key < key < right.key
  claim is_on_line(left, right, key, result)

  left_weight = i128(right.key.units) - key.units
  right_weight = i128(key.units) - left.key.units
  total = left_weight * left.value.units + right_weight * right.value.units
  number.quotient(total, left_weight + right_weight)
}
