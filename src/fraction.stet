// What arithmetic has come to before it's rounded. It's exact, and can be of any size.
import big { Integer }
import ./number { Number, scale }

// It counts a Number's smallest units, and needn't be in its lowest terms. It stays small for as
// long as it fits, which is much quicker.
pub type Fraction = small(Small) | large(Large)
pub type Small { top: i128, bottom: i128 } where bottom > 0
pub type Large { top: Integer, bottom: Integer } where bottom.sign() > 0

pub fn Fraction.of(value: Number) -> Fraction { :small(Small { top: value.units, bottom: 1 }) }

pub inline fn Fraction.plus(self, other: Fraction) -> Fraction {
  if self is :small(a) and other is :small(b) and a.plus(b) is some(sum) { return :small(sum) }
  :large(@enlarged().plus(other.enlarged()))
}

pub inline fn Fraction.minus(self, other: Fraction) -> Fraction {
  if self is :small(a) and other is :small(b) and a.minus(b) is some(rest) { return :small(rest) }
  :large(@enlarged().minus(other.enlarged()))
}

pub inline fn Fraction.times(self, other: Fraction) -> Fraction {
  if self is :small(a) and other is :small(b) and a.times(b) is some(product) {
    return :small(product)
  }

  :large(@enlarged().times(other.enlarged()))
}

// Returns none if the divisor is 0.
pub inline fn Fraction.divided_by(self, other: Fraction) -> Fraction? {
  if self is :small(a) and other is :small(b) and a.divided_by(b) is some(quotient) {
    return :small(quotient)
  }

  :large(try @enlarged().divided_by(other.enlarged()))
}

// Returns the nearest number, or none if that's too large. A tie goes away from 0.
pub inline fn Fraction.rounded(self) -> Number? {
  units = match self {
    :small(a) if a.bottom == 1 => Int.of(a.top)
    :small(a) => Int.of(try a.top.div_round(a.bottom, :half_up))
    :large(a) => (try a.top.div_rounded(a.bottom, :half_up)).to_int()
  }

  Number.units(try units)
}

fn Fraction.enlarged(self) -> Large {
  match self {
    :small(a) => Large { top: Integer.from_i128(a.top), bottom: Integer.from_i128(a.bottom) }
    :large(a) => a
  }
}

// Each of these four returns none if its result doesn't fit, or there's none.
inline fn Small.plus(self, other: Small) -> Small? {
  if @bottom == other.bottom {
    return Small { ..self, top: try @top.checked_add(other.top) }
  }

  left = try @top.checked_mul(other.bottom)
  right = try other.top.checked_mul(@bottom)
  Small { top: try left.checked_add(right), bottom: try @bottom.checked_mul(other.bottom) }
}

inline fn Small.minus(self, other: Small) -> Small? {
  @plus(Small { ..other, top: try i128(0).checked_sub(other.top) })
}

fn Small.times(self, other: Small) -> Small? {
  bottom = try @bottom.checked_mul(other.bottom)
  Small { top: try @top.checked_mul(other.top), bottom: try bottom.checked_mul(scale) }
}

fn Small.divided_by(self, other: Small) -> Small? {
  if other.top == 0 { return none }

  sign = other.top.sign()
  top = try @top.checked_mul(other.bottom)
  Small {
    top: try top.checked_mul(sign * scale),
    bottom: try other.top.checked_mul(sign * @bottom),
  }
}

fn Large.plus(self, other: Large) -> Large {
  // Keeping a bottom that serves both stops a long sum from growing with each term.
  if @bottom.div_rem_truncated(other.bottom) is some(ratio) and ratio.remainder.is_zero() {
    return Large { top: @top.add(other.top.mul(ratio.quotient)), bottom: @bottom }
  }

  top = @top.mul(other.bottom).add(other.top.mul(@bottom))
  Large { top, bottom: @bottom.mul(other.bottom) }
}

fn Large.minus(self, other: Large) -> Large { @plus(Large { ..other, top: other.top.neg() }) }

fn Large.times(self, other: Large) -> Large {
  Large { top: @top.mul(other.top), bottom: @bottom.mul(other.bottom.mul_int(scale)) }
}

fn Large.divided_by(self, other: Large) -> Large? {
  if other.top.is_zero() { return none }

  top = @top.mul(other.bottom.mul_int(other.top.sign() * scale))
  Large { top, bottom: @bottom.mul(other.top.abs()) }
}
