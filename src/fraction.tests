// The slow model in formula.tests says what's right. These try the edges of a small fraction.
fn small(top: i128, bottom: i128) -> Fraction { :small(Small { top, bottom }) }

fn are_equal(a: Fraction, b: Fraction) -> Bool {
  (x, y) = (a.enlarged(), b.enlarged())
  x.top.mul(y.bottom) == y.top.mul(x.bottom) and a.rounded() == b.rounded()
}

fn compare_with_large(a: Fraction, b: Fraction) {
  (x, y) = (Fraction.large(a.enlarged()), Fraction.large(b.enlarged()))
  expect are_equal(a, x) and are_equal(a.times(b), x.times(y))
  expect are_equal(a.plus(b), x.plus(y)) and are_equal(a.minus(b), x.minus(y))
  match (a.divided_by(b), x.divided_by(y)) {
    (some(quick), some(slow)) => expect are_equal(quick, slow)
    (quick, slow) => expect quick is none and slow is none and b.enlarged().top.is_zero()
  }
}

type Bottom = Int where it > 0

test "small fractions give what large ones do" (a: (Int, Bottom), b: (Int, Bottom)) {
  compare_with_large(small(a.0, a.1), small(b.0, b.1))
}

test "they do at the very ends of their range too" {
  tops: List<i128> = [i128.min_value(), -i128.max_value(), -1, 0, 1, i128.max_value()]
  bottoms: List<i128> = [1, 2, i128.max_value()]
  all = tops.flat_map(top => bottoms.map(bottom => small(top, bottom)))
  for a in all {
    for b in all { compare_with_large(a, b) }
  }
}
