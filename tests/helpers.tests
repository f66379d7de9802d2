// Helpers that several files of tests share. Random vectors come from internal/samples.stet.

import big { Integer }
import half { F16 }

pub fn halves(xs: [F32]) -> List<F16> { xs.map(F16.from_f32) }

// Returns two vectors for whose dot product every rounding goes the same way. One lane's
// compensation keeps rounding up, which takes the sum from just under halfway between two F32s to
// the upper one. Its shortest decimal, 64.00597, is almost half a place higher still.
pub fn vectors_that_round_up() -> (List<F16>, List<F16>) {
  var a = List.filled(4096, F16.from_bits(0)), b = copy a
  (a[0], b[0]) = (F16.from_f32(8.0), F16.from_f32(8.0))
  (a[1], b[1]) = (F16.from_f32(654.0), F16.from_f32(F32(1).ldexp(-17)))
  for row in 1..256 {
    skew = if row <= 64 { 0.0 } else { 1.0 }
    a[16 * row] = F16.from_f64((512.0 - skew).ldexp(-18))
    b[16 * row] = F16.from_f64((512.0 + skew).ldexp(-18))
  }

  (a, b)
}

// Reads a decimal exactly, as a count of 10^-places. It may have an exponent.
pub fn read_decimal(number: Str, places: Int) -> Integer {
  (digits, exponent) = number.cut('e')
  (whole, fraction) = digits.cut('.')
  count = Integer.parse_decimal("{whole}{fraction else ""}") else panic("can't read {number}")
  power = (exponent else "0").to_int() else panic("can't read {number}")
  times_ten_to(count, places + power - (fraction else "").size)
}

// Returns x × 10^places × 2^149, without looking at its bits as the package does.
pub fn scaled(x: F32, places: Int) -> Integer {
  times_ten_to(Integer.from_float(F64(x).ldexp(149)) else panic("{x} isn't finite"), places)
}

pub fn times_ten_to(n: Integer, power: Int) -> Integer { n.mul(Integer.from_int(10).pow(power)) }
