// Proves that products of three whole numbers are in almost the same order as those of their
// floats. The prover can only relate the two kinds of number by addition, so this builds each
// product up from sums, in a float that's wide enough for it.

import ./tally { size_to_float, units_in_one }

// The sums of 2^29 products are no larger than this, in multiples of 2^-48.
pub const factor_limit: i128 = 1 << 111

pub spec fn is_factor(n: Int) -> Bool { 1 <= n <= factor_limit }

pub spec fn is_float_factor(x: F64) -> Bool { 3e-15 <= x <= 1e19 }

pub proof fn factor_is_in_range(n: Int) {
  require is_factor(n)

  claim is_float_factor(size_to_float(n))
}

pub spec fn product_of(x: Int, y: Int, z: Int) -> F64 {
  size_to_float(x) * (size_to_float(y) * size_to_float(z))
}

pub spec fn is_within(x: F64, y: F64, ratio: F64) -> Bool { x <= y * ratio and y <= x * ratio }

pub proof fn keep_order(x: Int, y: Int, z: Int, p: Int, q: Int, r: Int) {
  require is_factor(x), is_factor(y), is_factor(z), is_factor(p), is_factor(q), is_factor(r)
  require x * y * z <= p * q * r

  claim product_of(x, y, z) <= product_of(p, q, r) * 1.000000002

  product_is_near(x, y, z)
  product_is_near(p, q, r)
  wides_keep_order(x * y * z, p * q * r)
  order_carries_over(wide(x * y * z), wide(p * q * r), product_of(x, y, z), product_of(p, q, r))
}

const unit = 1.0 / (units_in_one * units_in_one * units_in_one)

// This is near n × 2^-144.
spec fn wide(n: Int) -> F64 {
  decreases n

  claim if n <= 0 { result == 0.0 } else { result >= unit }

  if n <= 0 { 0.0 } else if n == 1 { unit } else { wide(n / 2) + wide(n - n / 2) }
}

spec fn is_wide(x: F64) -> Bool { 2e-44 <= x <= 1e58 }

spec fn is_part(x: F64) -> Bool { x == 0.0 or 2e-44 <= x <= 3e58 }

proof fn wides_keep_order(less: Int, more: Int) {
  require 0 <= less <= more, wide(more) <= 1e58
  decreases more

  claim wide(less) <= wide(more)

  if more >= 2 {
    parts_are_smaller(wide(more / 2), wide(more - more / 2))
    wides_keep_order(less / 2, more / 2)
    wides_keep_order(less - less / 2, more - more / 2)
  }
}

proof fn parts_are_smaller(x: F64, y: F64) {
  require x >= 0.0, y >= 0.0, x + y <= 1e58

  claim x <= 1e58, y <= 1e58
}

// The ratio that some steps can lose.
spec fn drift(steps: Int, loss: F64) -> F64 {
  if 0 <= steps <= 400 { 1.0 + F64(steps) * loss } else { F64.nan() }
}

// The halves of a sum are each the smaller half of one term and the larger half of the other.
proof fn wides_add_up(m: Int, n: Int, bits: Int) {
  require 0 <= bits <= 333, 0 <= m, 0 <= n, m + n <= 1 << bits, wide(m) <= 1e58, wide(n) <= 1e58
  decreases bits

  claim is_part(wide(m + n)), is_within(wide(m + n), wide(m) + wide(n), drift(bits + 1, 5e-15))

  if m == 0 or n == 0 {
    zero_adds_nothing(wide(m), wide(n), bits)
  } else {
    (a, b, c, d) = (m / 2, m - m / 2, n / 2, n - n / 2)
    halves_add_up(n)
    wides_add_up(a, d, bits - 1)
    wides_add_up(b, c, bits - 1)
    halves_regroup(wide(a), wide(b), wide(c), wide(d), wide(m), wide(n))
    sum_is_within(
      wide(a + d),
      wide(b + c),
      wide(m + n),
      wide(a) + wide(d),
      wide(b) + wide(c),
      wide(m) + wide(n),
      drift(bits, 5e-15),
      drift(bits + 1, 5e-15),
    )
  }
}

proof fn zero_adds_nothing(x: F64, y: F64, bits: Int) {
  require 0 <= bits <= 333, is_part(x), is_part(y)

  claim if y == 0.0 { is_within(x, x + y, drift(bits + 1, 5e-15)) }
  claim if x == 0.0 { is_within(y, x + y, drift(bits + 1, 5e-15)) }
}

spec fn are_halves(x: F64, y: F64, whole: F64) -> Bool {
  (x == 0.0 or is_wide(x)) and is_wide(y) and is_wide(whole) and whole == x + y
}

proof fn halves_add_up(n: Int) {
  require n >= 1, wide(n) <= 1e58

  claim are_halves(wide(n / 2), wide(n - n / 2), wide(n))
}

proof fn halves_regroup(a: F64, b: F64, c: F64, d: F64, x: F64, y: F64) {
  require are_halves(a, b, x), are_halves(c, d, y)

  claim is_term(a + d), is_term(b + c), is_term(x + y)
  claim is_within(x + y, (a + d) + (b + c), 1.000000000000001)
}

spec fn is_term(x: F64) -> Bool { 2e-44 <= x <= 2.1e58 }

proof fn sum_is_within(
  x: F64,
  y: F64,
  sum: F64,
  a: F64,
  b: F64,
  wanted: F64,
  before: F64,
  after: F64,
) {
  require is_part(x),
    is_part(y),
    is_term(a),
    is_term(b),
    is_term(wanted),
    1.0 <= before,
    before + 4e-15 <= after <= 1.001
  require is_within(x, a, before), is_within(y, b, before), sum == x + y or sum == y + x
  require is_within(wanted, a + b, 1.000000000000001)

  claim is_within(sum, wanted, after), is_part(sum)
}

// What multiplying a wide float by this factor should give.
spec fn times(factor: F64, x: F64) -> F64 { factor * (x * units_in_one) }

spec fn is_close(x: F64, y: F64, bits: Int) -> Bool {
  is_wide(x) and is_wide(y) and is_within(x, y, drift(bits + 1, 2e-12))
}

// A product is the sum of two that are half as large.
proof fn wides_multiply(x: Int, y: Int, bits: Int) {
  require 0 <= bits <= 111, 1 <= x <= 1 << bits, 1 <= y <= 1 << 222, wide(y) <= 1e24
  decreases bits

  claim is_close(wide(x * y), times(size_to_float(x), wide(y)), bits)

  prove x * y <= 1 << 333

  if x == 1 {
    one_is_close(wide(y), bits)
  } else {
    (m, n) = (x / 2, x - x / 2)
    wides_multiply(m, y, bits - 1)
    wides_multiply(n, y, bits - 1)
    prove x * y == m * y + n * y and m * y >= 1 and n * y >= 1
    wides_add_up(m * y, n * y, 333)
    tally.sizes_add_up(m, n)
    factor_is_in_range(m)
    factor_is_in_range(n)
    factor_is_in_range(x)
    (a, b, c) = (size_to_float(m), size_to_float(n), size_to_float(x))
    multiples_add_up(a, b, c, wide(y) * units_in_one)
    sum_is_close(
      wide(m * y),
      wide(n * y),
      wide(x * y),
      times(a, wide(y)),
      times(b, wide(y)),
      times(c, wide(y)),
      drift(bits, 2e-12),
      drift(bits + 1, 2e-12),
    )
  }
}

proof fn one_is_close(x: F64, bits: Int) {
  require 4e-44 <= x <= 1e24, 0 <= bits <= 111

  claim is_close(x, times(size_to_float(1), x), bits)
}

proof fn multiples_add_up(a: F64, b: F64, sum: F64, x: F64) {
  require is_float_factor(a),
    is_float_factor(b),
    is_float_factor(sum),
    tally.is_sum(a, b, sum),
    1e-29 <= x <= 3e38

  claim 2e-44 <= sum * x <= 9e57, is_within(sum * x, a * x + b * x, 1.000000000000005)

  prove is_within(sum, a + b, 1.000000000000002)
}

proof fn sum_is_close(
  x: F64,
  y: F64,
  sum: F64,
  a: F64,
  b: F64,
  wanted: F64,
  before: F64,
  after: F64,
) {
  require is_wide(x),
    is_wide(y),
    is_wide(a),
    is_wide(b),
    2e-44 <= sum <= 3e58,
    2e-44 <= wanted <= 9e57
  require 1.0 <= before,
    before + 1.9e-12 <= after <= 1.001,
    is_within(x, a, before),
    is_within(y, b, before)
  require is_within(sum, x + y, drift(334, 5e-15)), is_within(wanted, a + b, 1.000000000000005)

  claim is_within(sum, wanted, after), is_wide(sum)

  prove is_within(sum, x + y, 1.0000000000017)
}

proof fn product_is_near(x: Int, y: Int, z: Int) {
  require is_factor(x), is_factor(y), is_factor(z)

  claim x * y * z >= 1, is_wide(wide(x * y * z)), is_wide(product_of(x, y, z))
  claim is_within(wide(x * y * z), product_of(x, y, z), 1.0000000008)

  (a, b, c) = (size_to_float(x), size_to_float(y), size_to_float(z))
  wides_multiply(z, 1, 111)
  first_is_near(c, wide(1), wide(z))
  wides_multiply(y, z, 111)
  second_is_near(b, c, wide(z), wide(y * z))
  wides_multiply(x, y * z, 111)
  third_is_near(a, b * c, wide(y * z), wide(x * (y * z)))
}

proof fn first_is_near(z: F64, start: F64, one: F64) {
  require is_float_factor(z),
    4e-44 <= start <= 5e-44,
    is_within(start * units_in_one * units_in_one * units_in_one, 1.0, 1.000000000000001)
  require is_close(one, times(z, start), 111)

  claim is_within(one * units_in_one * units_in_one, z, 1.00000000024), one <= 2e-10
}

proof fn second_is_near(y: F64, z: F64, one: F64, two: F64) {
  require is_float_factor(y), is_float_factor(z), 2e-44 <= one <= 2e-10
  require is_within(one * units_in_one * units_in_one, z, 1.00000000024),
    is_close(two, times(y, one), 111)

  claim is_within(two * units_in_one, y * z, 1.00000000048), two <= 1e24, 8e-30 <= y * z <= 2e38

  prove is_within(two, times(y, one), 1.00000000023)
}

proof fn third_is_near(x: F64, rest: F64, two: F64, three: F64) {
  require is_float_factor(x), 8e-30 <= rest <= 2e38, 2e-44 <= two <= 1e24
  require is_within(two * units_in_one, rest, 1.00000000048), is_close(three, times(x, two), 111)

  claim is_within(three, x * rest, 1.0000000008), is_wide(x * rest)

  prove is_within(three, times(x, two), 1.00000000023)
}

proof fn order_carries_over(less: F64, more: F64, x: F64, y: F64) {
  require is_wide(less), is_wide(more), is_wide(x), is_wide(y), less <= more
  require is_within(less, x, 1.0000000008), is_within(more, y, 1.0000000008)

  claim x <= y * 1.000000002
}
