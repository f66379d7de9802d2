// Rounds an estimate to a number of decimal places, and writes the two numbers. It works in whole
// numbers, since a sum of floats could lose the last bit that the range needs. The floats have to
// be finite.

import big { Integer, Nat }

// An Int holds 10^15, and this is as many as the package's callers may ask for.
pub type Places = Int where 0 <= it <= 15

// Every F32 is a whole multiple of 2^-149.
const fraction_bits = 149

// Both are counts of the last place, so 1.25 is 125 to two places.
pub data Rounded { value: Integer, bound: Integer }

// Returns the nearest value, with a tie going away from zero, and the smallest bound around it that
// covers the range that was given.
pub fn round(value: F32, bound: F32, places: Places) -> Rounded {
  size = scaled_size(value, places)
  half = Integer.from_int(1).shl(fraction_bits - 1)
  nearest = size.add(half).shr(fraction_bits)

  // Rounding moved the value, so the bound has to reach that much further.
  moved = nearest.shl(fraction_bits).sub(size).abs()
  reach = scaled_size(bound, places).add(moved)
  Rounded {
    value: if value < 0.0 { nearest.neg() } else { nearest },
    bound: reach.neg().shr(fraction_bits).neg(),  // `shr` rounds down, so this rounds up.
  }
}

// Returns |x| × 10^places × 2^149.
fn scaled_size(x: F32, places: Places) -> Integer {
  magnitude = Int(x.bits() & 0x7fff_ffff)
  exponent = max(magnitude >> 23, 1) - 1
  significand = magnitude - (exponent << 23)
  Integer.from_int(significand).mul_int(10.pow(places)).shl(exponent)
}

// Writes a count of the last place as a decimal.
pub fn write(count: Integer, places: Places) -> Text {
  digits = write_digits(count.magnitude, places + 1)
  sign = if count.negative { "-" } else { "" }
  point = digits.size - places
  if places == 0 { "{sign}{digits}" } else { "{sign}{digits[..point]}.{digits[point..]}" }
}

// Pads the number with zeros, if it has fewer than `width` digits. Nat.decimal is recursive, which
// would stop a program that says `must not panic` from showing an estimate.
fn write_digits(n: Nat, width: Int) -> Text {
  ten = Nat.from_u64(10)
  var rest = n, digits = ""
  while digits.size < width or not rest.is_zero() {
    division = rest.long_div_rem(ten) else panic("ten isn't zero")
    digit = division.remainder.to_u64() else panic("the remainder is under ten")
    digits = "{digit}{digits}"
    rest = division.quotient
  }

  digits
}
