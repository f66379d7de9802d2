// The plain version that claims and tests judge the package by. It works in integers, from the
// entries' bits, and shares no code with the kernel.

import big { Integer }
import half { F16 }

// Each sum is exact until it's rounded, once, to an F64. That's 2^29 times finer than an F32.
pub data Sums { total: F64, magnitude: F64 }

pub fn is_finite(x: F16) -> Bool { (x.bits() & 0x7c00) != 0x7c00 }

pub fn is_zero(x: F16) -> Bool { (x.bits() & 0x7fff) == 0 }

// Returns a finite half float as a multiple of the smallest one, which is 2^-24.
pub fn units(x: F16) -> Int {
  exponent = Int((x.bits() >> 10) & 31)
  fraction = Int(x.bits() & 0x3ff)
  size = if exponent == 0 { fraction } else { (1024 + fraction) << (exponent - 1) }
  if x.bits() >= 0x8000 { -size } else { size }
}

// Returns the sum of the products, and the sum of their absolute values.
pub fn sums(a: [F16], b: [F16]) -> Sums {
  require a.size == b.size

  var total = i128(0), magnitude = i128(0)
  for i in 0..a.size {
    product = i128(units(a[i])) * units(b[i])
    total += product
    magnitude += product.abs()
  }

  Sums { total: F64(total).ldexp(-48), magnitude: F64(magnitude).ldexp(-48) }
}

// Returns the sum of the products, as a multiple of 2^-48.
pub fn dot(a: [F16], b: [F16]) -> i128 {
  require a.size == b.size

  var total = i128(0)
  for i in 0..a.size { total += i128(units(a[i])) * units(b[i]) }
  total
}

// Returns -1, 0 or 1, as the cosine of `a` and the query is less than that of `b`, equal or
// greater.
pub fn compare_cosines(a: [F16], b: [F16], query: [F16]) -> Int {
  require a.size == query.size, b.size == query.size

  (left, right) = (Integer.from_i128(dot(a, query)), Integer.from_i128(dot(b, query)))
  (a_squares, b_squares) = (Integer.from_i128(dot(a, a)), Integer.from_i128(dot(b, b)))
  left.mul(left.abs()).mul(b_squares).compare(right.mul(right.abs()).mul(a_squares))
}

// This is within a few parts in 10^16, if neither vector is all zeros.
pub fn cosine(a: [F16], b: [F16]) -> F64 {
  require a.size == b.size

  sums(a, b).total / (sums(a, a).total.sqrt() * sums(b, b).total.sqrt())
}

// Returns the sum of the squared differences, as a multiple of 2^-48.
pub fn squared_distance(a: [F16], b: [F16]) -> i128 {
  require a.size == b.size

  var total = i128(0)
  for i in 0..a.size {
    difference = i128(units(a[i]) - units(b[i]))
    total += difference * difference
  }

  total
}

pub fn distance(a: [F16], b: [F16]) -> F64 {
  require a.size == b.size

  F64(squared_distance(a, b)).ldexp(-48).sqrt()
}
