// What arithmetic has come to before it's rounded. It's exact, and can be of any size.
import big { Integer }
import ./number { Number, scale }

// It needn't be in its lowest terms.
pub type Fraction { top: Integer, bottom: Integer } where bottom.sign() > 0

pub fn Fraction.of(value: Number) -> Fraction {
  Fraction { top: Integer.from_int(value.units), bottom: Integer.from_int(scale) }
}

pub fn Fraction.negated(self) -> Fraction { Fraction { top: @top.neg(), bottom: @bottom } }

// Returns none for 0.
pub fn Fraction.inverse(self) -> Fraction? {
  if @top.is_zero() { return none }
  Fraction { top: @bottom.mul_int(@top.sign()), bottom: @top.abs() }
}

pub fn Fraction.times(self, other: Fraction) -> Fraction {
  Fraction { top: @top.mul(other.top), bottom: @bottom.mul(other.bottom) }
}

pub fn Fraction.plus(self, other: Fraction) -> Fraction {
  // Keeping a bottom that serves both stops a long sum from growing with each term.
  if @bottom.div_rem_truncated(other.bottom) is some(ratio) and ratio.remainder.is_zero() {
    return Fraction { top: @top.add(other.top.mul(ratio.quotient)), bottom: @bottom }
  }

  top = @top.mul(other.bottom).add(other.top.mul(@bottom))
  Fraction { top, bottom: @bottom.mul(other.bottom) }
}

// Returns the nearest number, or none if that's too large. A tie goes away from 0.
pub fn Fraction.rounded(self) -> Number? {
  units = @top.mul_int(scale).div_rounded(@bottom, :half_up) else panic("the bottom is above 0")
  Number.units(try units.to_int())
}
