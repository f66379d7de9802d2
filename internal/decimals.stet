// Rounds an estimate to a number of decimal places, and writes the two numbers. It works in whole
// numbers, since a sum of floats could lose the last bit that the range needs. The floats have to
// be finite.

import big { Integer, Nat }
import ../proofs/reading

// How many digits a caller may ask for after the point.
pub type Places = Int where 0 <= it <= 15

// Every F32 is a whole multiple of 2^-149.
const fraction_bits = 149

// Both are counts of the last place, so 1.25 is 125 to two places.
pub data Rounded { value: Integer, bound: Integer }

// Returns the nearest value, with a tie going away from zero, and the smallest bound around it that
// covers the range that was given.
pub fn round(value: F32, bound: F32, places: Places) -> Rounded {
  require value.is_finite(), bound.is_finite(), bound >= 0.0

  claim never panics
  claim reading.is_nearest(result.value.value(), value, places)
  claim reading.covers(result.value.value(), result.bound.value(), value, bound, places)
  claim not reading.covers(result.value.value(), result.bound.value() - 1, value, bound, places)
  claim result.bound.value() >= 0

  proof powers_agree(fraction_bits)
  size = scaled_size(value, places)
  half = Integer.from_int(1).shl(fraction_bits - 1)
  nearest = size.add(half).shr(fraction_bits)

  // Rounding moved the value, so the bound has to reach that much further.
  moved = nearest.shl(fraction_bits).sub(size).abs()
  reach = scaled_size(bound, places).add(moved)
  Rounded {
    value: if value < 0.0 { nearest.neg() } else { nearest },
    bound: reach.neg().shr(fraction_bits).neg(),  // `shr` rounds down, so this rounds up.
  }
}

// Returns |x| × 10^places × 2^149.
fn scaled_size(x: F32, places: Places) -> Integer {
  require x.is_finite()

  claim never panics
  claim result.value() >= 0
  claim reading.of_float(x, places) == if x < 0.0 { -result.value() } else { result.value() }

  magnitude = Int(x.bits() & 0x7fff_ffff)
  exponent = max(magnitude >> 23, 1) - 1
  significand = magnitude - (exponent << 23)
  proof powers_agree(exponent)
  Integer.from_int(significand).mul_int(10.pow(places)).shl(exponent)
}

// Writes a count of the last place as a decimal.
pub fn write(count: Integer, places: Places) -> Text {
  claim never panics
  claim reading.spells(result, count.value(), places)

  unsigned = write_unsigned(count.magnitude, places)
  if count.sign() >= 0 { return unsigned }

  text = "-{unsigned}"
  prove text[0] == '-' and text.bytes[1..] == unsigned
  text
}

fn write_unsigned(count: Nat, places: Places) -> Text {
  claim never panics
  claim reading.spells_unsigned(result, count.value(), places)

  digits = write_digits(count, places + 1)
  if places == 0 { return digits }

  point = digits.size - places
  "{digits[..point]}.{digits[point..]}"
}

// Pads the number with zeros, if it has fewer than `width` digits. Nat.decimal is recursive, which
// would stop a program that says `must not panic` from showing an estimate. Run
// slow/must_not_panic.sh if you change this.
fn write_digits(n: Nat, width: Int) -> Text {
  claim never panics
  claim result.size >= width and reading.are_digits(result)
  claim value_of_digits(result, 10) == n.value()

  ten = Nat.from_u64(10)
  var rest = n, digits = ""
  while digits.size < width or not rest.is_zero() {
    invariant reading.are_digits(digits)
    invariant rest.value() * 10.power(digits.size) + value_of_digits(digits, 10) == n.value()
    decreases rest.value() + max(width - digits.size, 0)

    division = rest.long_div_rem(ten) else panic("ten isn't zero")
    digit = division.remainder.to_u64() else panic("the remainder is under ten")
    proof digit_goes_in_front(u8(digit + '0'), digits)
    digits = "{digit}{digits}"
    rest = division.quotient
  }

  digits
}

proof fn digit_goes_in_front(digit: u8, digits: [u8]) {
  claim value_of_digits([digit] + digits, 10)
    == digit_of(digit) * 10.power(digits.size) + value_of_digits(digits, 10)

  if digits.size > 0 { digit_goes_in_front(digit, digits[..digits.size - 1]) }
}

proof fn powers_agree(n: Int) {
  claim big.power(2, n) == 2.power(n)

  if n > 0 { powers_agree(n - 1) }
}
