// Every flow, volume and level is an exact decimal, so that the water account adds up to the last
// digit, and a run gives the same answer on every machine.
import decimal

pub const places = 6
pub type Number = Decimal(6)

// How many of a Number's smallest units make 1.
pub const scale = 1_000_000

pub table Unreadable | message: Str {
  not_a_number       | "isn't a number"
  too_precise        | "has more than 6 decimal places"
  too_large          | "is too large"
}

// Reads a number exactly as it's written, or says why it can't.
pub fn read(text: Str) -> Number {
  if Number.read(text) is some(exact) { return exact }

  written = decimal.split(text) else fail Unreadable.not_a_number
  (digits, last_digit_power) = written.significant()
  if last_digit_power < -places { fail Unreadable.too_precise }

  // `Number.read` also turns down a long exponent, so only the shortest spelling shows the size.
  sign = if written.is_negative { "-" } else { "" }
  Number.read("{sign}0{digits}e{last_digit_power}") else fail Unreadable.too_large
}

// Reads a number to the nearest one that can be held. A tie goes away from 0.
pub fn read_rounded(text: Str) -> Number {
  written = decimal.split(text) else fail Unreadable.not_a_number
  (digits, last_digit_power) = written.significant()
  kept_count = digits.size + last_digit_power + places
  if kept_count >= digits.size { return read(text) }
  if kept_count < 0 { return 0 }

  kept = "0{digits[..kept_count]}".to_int() else fail Unreadable.too_large
  carry = if digits[kept_count] >= '5' { 1 } else { 0 }
  units = kept.checked_add(carry) else fail Unreadable.too_large
  Number.units(if written.is_negative { -units } else { units })
}

// Divides a count of smallest units, to the nearest one. A tie goes away from 0. It's for a mean,
// whose total may not fit in a Number although its result does.
pub fn quotient(total: i128, divisor: i128) -> Number {
  require divisor > 0
  claim 2 * (result.units * divisor - total).abs() <= divisor
  claim if 2 * (result.units * divisor - total).abs() == divisor {
    (result.units * divisor > total) == (total > 0)
  }

  half = if total < 0 { -(divisor / 2) } else { divisor / 2 }
  Number.units(Int((total + half) / divisor))
}

// Writes a number exactly, with no more places than it needs.
pub fn show(value: Number) -> Text { show_units(value.units) }

// Like `show`, for a count of smallest units, such as a total that may not fit in a Number.
pub fn show_units(units: i128) -> Text { decimal.text(units, places).without_trailing_zeros() }
