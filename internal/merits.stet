// Ranks rows without rounding. A row's merit is a whole number that's larger than another row's
// just when its exact score against the same query is better. The entries have to be finite.

import big { Integer, Nat }
import half { F16 }
import ../proofs/tally
import ../proofs/true_order
import ./exact

// Each part that `sum_block` adds is under 2^53, so an Int holds the sum of this many.
const block_size = 1024

// A row has at most 2^56 entries, so the sum of their squares is under 2^138 units of 2^-48.
const squares_bits = 138

pub fn by_dot_product(row: [F16], query: [F16]) -> Integer {
  require row.size == query.size

  claim never panics
  claim result.value() == true_order.dot(row, query)

  sum_products(row, query)
}

// This is minus the squared distance, without the query's own squares, which every row shares.
pub fn by_distance(row: [F16], query: [F16]) -> Integer {
  require row.size == query.size

  claim never panics
  claim result.value() == true_order.distance_merit(row, query)

  sum_products(row, query).mul_int(2).sub(sum_products(row, row))
}

// The query's norm is the same for every row, so cosines are in the order of dot × |dot| / squares.
// Two such fractions that differ do so by more than 2^-276, so this keeps that many binary places.
pub fn by_cosine(row: [F16], query: [F16]) -> Integer {
  require row.size == query.size

  claim never panics
  claim result.value() == true_order.cosine_merit(row, query)

  proof true_order.dot_is_in_range(row, query)
  dot = sum_products(row, query)
  if dot.is_zero() { return dot }

  scaled = square(dot.magnitude).shl(2 * squares_bits)
  division = scaled.long_div_rem(sum_products(row, row).magnitude) else panic("the row isn't zero")
  Integer.from_sign_and_magnitude(dot.negative, division.quotient)
}

// Such a row has a merit of 0 by every measure.
pub simd fn is_all_zeros(row: [F16]) -> Bool {
  claim result == row.all(exact.is_zero)

  row.all(x => (x.bits() & 0x7fff) == 0)
}

// Nat.mul is recursive, which would stop a program that says `must not panic` from searching. Run
// slow/must_not_panic.sh if you change this. The square is always under this modulus.
fn square(n: Nat) -> Nat {
  proved require n.value() < true_order.dot_limit()

  claim never panics
  claim result.value() == n.value() * n.value()

  proof big.bit_size_at_most(n.value(), squares_bits)
  big.mul_mod(n, n, Nat.from_u64(1).shl(2 * squares_bits)) else panic("the modulus isn't zero")
}

// Returns the exact dot product, in units of 2^-48.
fn sum_products(a: [F16], b: [F16]) -> Integer {
  require a.size == b.size

  claim never panics
  claim result.value() == true_order.dot(a, b)

  var total = Integer.from_int(0)
  for start in 0..a.size by block_size {
    end = min(start + block_size, a.size)
    proof tally.block_follows(a, b, start, end, end - start)
    total = total.add(Integer.from_i128(sum_block(a[start..end], b[start..end])))
  }

  total
}

// A product can take 80 bits, but only 22 are significant. So it fits in one of two Ints, which
// unlike an i128 can be added by vector instructions. They can't wrap, but a guard would keep the
// loop from being vectorized.
simd fn sum_block(a: [F16], b: [F16]) -> i128 {
  require a.size == b.size, a.size <= block_size

  claim never panics
  claim result == true_order.dot(a, b)

  var high = 0, low = 0
  for i in 0..a.size {
    invariant high * (1 << 32) + low == tally.of_first(a, b, i).total
    invariant high.abs() <= i * ((1 << 53) - 1) and low.abs() <= i * ((1 << 53) - 1)

    size = Int(significand(a[i]) * significand(b[i]))
    product = if (a[i].bits() ^ b[i].bits()) >= 0x8000 { -size } else { size }
    shift = Int(exponent(a[i]) + exponent(b[i]))
    part = product << (shift & 31)
    proof part_is_product(a[i], b[i], product, shift)
    high = high +% if shift >= 32 { part } else { 0 }
    low = low +% if shift >= 32 { 0 } else { part }
  }

  i128(high) * (1 << 32) + low
}

// A half float's size is its significand × 2^exponent, in units of 2^-24.
inline fn significand(x: F16) -> u32 { u32((x.bits() & 0x7fff) - 1024 * exponent(x)) }

inline fn exponent(x: F16) -> u16 { max((x.bits() >> 10) & 31, 1) - 1 }

proof fn part_is_product(x: F16, y: F16, product: Int, shift: Int) {
  spec size = significand(x) * significand(y)

  require product == if (x.bits() ^ y.bits()) >= 0x8000 { -size } else { size }
  require shift == exponent(x) + exponent(y)

  spec part = product << (shift & 31)
  claim part.abs() < 1 << 53
  claim tally.product(x, y).total == if shift >= 32 { part * (1 << 32) } else { part }

  parts_make_units(x)
  parts_make_units(y)
  prove ((x.bits() ^ y.bits()) >= 0x8000) == ((x.bits() >= 0x8000) != (y.bits() >= 0x8000)) by bits
  shifts_add(significand(x), exponent(x), significand(y), exponent(y))
  prove tally.product(x, y).total == product << shift
  shift_splits(product, shift)
}

proof fn parts_make_units(x: F16) {
  spec size = Int(significand(x)) << exponent(x)
  claim exact.units(x) == if x.bits() >= 0x8000 { -size } else { size }
  claim significand(x) < 2048, exponent(x) <= 30
}

proof fn shifts_add(m: Int, e: Int, n: Int, f: Int) {
  require 0 <= e <= 30, 0 <= f <= 30

  claim (m << e) * (n << f) == (m * n) << (e + f)
}

proof fn shift_splits(product: Int, shift: Int) {
  require product.abs() < 1 << 22, 0 <= shift <= 60

  spec part = product << (shift & 31)
  claim part.abs() < 1 << 53
  claim product << shift == if shift >= 32 { part * (1 << 32) } else { part }
}
