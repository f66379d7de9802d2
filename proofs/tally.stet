// The true sums that the proofs judge the package by. They're whole multiples of 2^-48 with no
// limit on their size, so nothing rounds until a claim compares one with a float.

import half { F16 }
import ../internal/exact { Sums }
import ./every_half
import ./rounding { Terms, is_near, is_scale, is_true_sum }

// No product is larger than this, in multiples of 2^-48.
pub const product_limit: i128 = 1 << 82

// The sum of some products, and the sum of their absolute values.
pub spec data Tally { total: Int, magnitude: Int }

pub spec fn Tally.plus(self, other: Tally) -> Tally {
  Tally { total: @total + other.total, magnitude: @magnitude + other.magnitude }
}

pub spec fn product(x: F16, y: F16) -> Tally {
  claim result.magnitude == size_of(result.total) <= product_limit by {
    prove size_of(exact.units(x)) <= 1 << 41 and size_of(exact.units(y)) <= 1 << 41
  }

  total = exact.units(x) * exact.units(y)
  Tally { total, magnitude: size_of(total) }
}

// The sums of the first `count` products.
pub spec fn of_first(a: [F16], b: [F16], count: Int) -> Tally {
  claim -result.magnitude <= result.total <= result.magnitude <= max(count, 0) * product_limit

  if count <= 0 { return Tally { total: 0, magnitude: 0 } }
  before = of_first(a, b, count - 1)
  if count > min(a.size, b.size) {
    before
  } else {
    before.plus(product(a[count - 1], b[count - 1]))
  }
}

// The first `count` products of a block add to those that come before it.
pub proof fn block_follows(a: [F16], b: [F16], start: Int, end: Int, count: Int) {
  require a.size == b.size, 0 <= start <= end <= a.size, 0 <= count <= end - start

  spec block = of_first(a[start..end], b[start..end], count)
  claim of_first(a, b, start + count) == of_first(a, b, start).plus(block)

  if count > 0 { block_follows(a, b, start, end, count - 1) }
}

// A sum of squares is zero just when its entries are, and then so are their products with any
// others.
pub proof fn squares_are_positive(a: [F16], b: [F16], count: Int) {
  require a.size == b.size, 0 <= count <= a.size

  spec squares = of_first(a, a, count)
  claim squares.total == squares.magnitude
  claim (squares.total == 0) == every i in 0..count { exact.is_zero(a[i]) }
  claim if squares.total == 0 { of_first(a, b, count).total == 0 }

  if count > 0 { squares_are_positive(a, b, count - 1) }
}

pub spec fn Tally.sums(self) -> Sums {
  Sums { total: to_float(@total), magnitude: to_float(@magnitude) }
}

const limb = 1 << 60
pub const units_in_one = 281_474_976_710_656.0  // 2^48

// This is within a few parts in 10^16 of n × 2^-48. The prover only converts 64 bits at a time.
pub spec fn to_float(n: Int) -> F64 {
  if n < 0 { -size_to_float(-n) } else { size_to_float(n) }
}

pub spec fn size_to_float(n: Int) -> F64 {
  opaque

  if not (0 <= n < limb * limb) { return F64.nan() }
  join_limbs(n / limb, n % limb)
}

spec fn join_limbs(high: Int, low: Int) -> F64 {
  require are_limbs(high, low)

  F64(high) * 4096.0 + F64(low) / units_in_one
}

spec fn are_limbs(high: Int, low: Int) -> Bool { 0 <= high < limb and 0 <= low < limb }

// The rest of this file proves that the floats from `sums` add and multiply almost as tallies do.

pub spec fn Tally.is_valid(self) -> Bool { -@magnitude <= @total <= @magnitude < limb * limb }

pub spec fn is_in_range(sums: Sums) -> Bool {
  is_size(sums.magnitude) and sums.total.abs() <= sums.magnitude * 1.000000001
}

pub spec fn add_up(left: Sums, right: Sums, both: Sums) -> Bool {
  is_in_range(left)
    and is_in_range(right)
    and is_in_range(both)
    and is_near(both.total, left.total + right.total, 1.1e-15 * both.magnitude)
    and is_near(both.magnitude, left.magnitude + right.magnitude, 1.1e-15 * both.magnitude)
}

pub spec fn is_product(sums: Sums, x: F32, y: F32) -> Bool {
  is_in_range(sums)
    and x.abs() <= 65_504.0
    and y.abs() <= 65_504.0
    and sums.magnitude == sums.total.abs()
    and is_near(sums.total, F64(x) * F64(y), 3e-15 * sums.magnitude)
}

pub proof fn sums_are_in_range(tally: Tally) {
  require tally.is_valid()

  claim is_in_range(tally.sums()), (tally.sums().magnitude == 0.0) == (tally.magnitude == 0)

  size = size_of(tally.total)
  size_is_in_range(tally.magnitude)
  sizes_add_up(size, tally.magnitude - size)
}

pub proof fn sums_add_up(left: Tally, right: Tally) {
  require left.is_valid(), right.is_valid(), left.plus(right).is_valid()

  claim add_up(left.sums(), right.sums(), left.plus(right).sums())

  both = left.plus(right)
  sums_are_in_range(left)
  floats_add_up(left.total, right.total, both.magnitude)
  floats_add_up(left.magnitude, right.magnitude, both.magnitude)
}

pub spec fn totals(left: Sums, right: Sums, both: Sums) -> Terms {
  Terms { a: left.total, b: right.total, sum: both.total }
}

pub spec fn magnitudes(left: Sums, right: Sums, both: Sums) -> Terms {
  Terms { a: left.magnitude, b: right.magnitude, sum: both.magnitude }
}

pub proof fn parts_fit(left: Sums, right: Sums, both: Sums) {
  spec scale = both.magnitude

  require add_up(left, right, both), is_scale(scale)

  claim left.magnitude + right.magnitude <= scale * 1.00000000000001
  claim is_true_sum(left.total, scale),
    is_true_sum(right.total, scale),
    is_true_sum(both.total, scale)
  claim totals(left, right, both).fit(scale), magnitudes(left, right, both).fit(scale)
}

pub proof fn product_is_near(x: F16, y: F16) {
  require exact.is_finite(x), exact.is_finite(y)

  claim is_product(product(x, y).sums(), x.to_f32(), y.to_f32())

  every_half.value_of(x)
  every_half.value_of(y)
  (m, n) = (exact.units(x), exact.units(y))
  size = size_of(m) * size_of(n)
  prove product(x, y).magnitude == size < 1 << 80
  sums_are_in_range(product(x, y))
  if m != 0 and n != 0 {
    sizes_multiply(size_of(m), size_of(n))
    units_have_sign(x.to_f32(), m)
    units_have_sign(y.to_f32(), n)
    units_multiply(x.to_f32(), y.to_f32(), F64(size_of(m)), F64(size_of(n)), size_to_float(size))
  }
}

spec fn size_of(n: Int) -> Int { max(n, -n) }

pub spec fn is_size(x: F64) -> Bool { x == 0.0 or is_scale(x) }

pub spec fn is_sum(x: F64, y: F64, sum: F64) -> Bool {
  is_size(x) and is_size(y) and is_size(sum) and is_near(sum, x + y, 8e-16 * sum)
}

proof fn floats_add_up(m: Int, n: Int, scale: Int) {
  require size_of(m) + size_of(n) <= scale < limb * limb

  claim is_near(to_float(m + n), to_float(m) + to_float(n), 1.1e-15 * to_float(scale))

  // Whatever their signs, the largest of the three sizes is the sum of the other two.
  (x, y, z) = (size_of(m), size_of(n), size_of(m + n))
  (part, rest) = if z == x + y { (x, y) } else if x >= y { (y, z) } else { (x, z) }
  sums_are_in_range(Tally { total: part + rest, magnitude: scale })
  sizes_add_up(part, rest)
  size_is_in_range(0)
  (a, b, c, limit) = (to_float(m), to_float(n), to_float(m + n), to_float(scale))
  (small, other, large) = (size_to_float(part), size_to_float(rest), size_to_float(part + rest))
  if z == x + y {
    same_signs_add_up(a, b, c, small, other, large, limit)
  } else {
    mixed_signs_add_up(
      if x >= y { a } else { b },
      if x >= y { b } else { a },
      c,
      small,
      other,
      large,
      limit,
    )
  }
}

proof fn same_signs_add_up(a: F64, b: F64, c: F64, x: F64, y: F64, sum: F64, scale: F64) {
  require is_sum(x, y, sum), is_size(scale), sum <= scale * 1.000000001
  require (a == x and b == y and c == sum) or (a == -x and b == -y and c == -sum)

  claim is_near(c, a + b, 1.1e-15 * scale) by {
    cases scale >= 1.0
    cases c >= 0.0
  }
}

proof fn mixed_signs_add_up(a: F64, b: F64, c: F64, x: F64, y: F64, sum: F64, scale: F64) {
  require is_sum(x, y, sum), is_size(scale), sum <= scale * 1.000000001
  require (a == sum and b == -x and c == y) or (a == -sum and b == x and c == -y)

  claim is_near(c, a + b, 1.1e-15 * scale) by {
    cases scale >= 1.0
    cases a >= 0.0
    cases a + b >= 0.0
  }
}

pub proof fn sizes_add_up(m: Int, n: Int) {
  require 0 <= m, 0 <= n, m + n < limb * limb

  claim is_sum(size_to_float(m), size_to_float(n), size_to_float(m + n))

  size_is_in_range(m)
  size_is_in_range(n)
}

pub proof fn size_is_in_range(n: Int) {
  require 0 <= n < limb * limb

  claim if n == 0 { size_to_float(n) == 0.0 } else { is_scale(size_to_float(n)) }

  limbs_are_in_range(n / limb, n % limb)
}

proof fn limbs_are_in_range(high: Int, low: Int) {
  require are_limbs(high, low)

  claim if high + low == 0 { join_limbs(high, low) == 0.0 } else { is_scale(join_limbs(high, low)) }
}

pub proof fn sizes_multiply(m: Int, n: Int) {
  require 0 <= m < 1 << 41, 0 <= n < 1 << 41

  claim is_near(size_to_float(m * n), F64(m) * F64(n) / units_in_one, 1e-15 * size_to_float(m * n))
}

proof fn units_multiply(x: F32, y: F32, m: F64, n: F64, size: F64) {
  require 5e-8 <= x.abs() <= 65_504.0,
    5e-8 <= y.abs() <= 65_504.0,
    1.0 <= m <= 2e12,
    1.0 <= n <= 2e12
  require F64(x) * 16_777_216.0 == if x > 0.0 { m } else { -m }
  require F64(y) * 16_777_216.0 == if y > 0.0 { n } else { -n }
  require is_scale(size), is_near(size, m * n / units_in_one, 1e-15 * size)

  spec signed = if (x > 0.0) == (y > 0.0) { size } else { -size }
  claim is_near(signed, F64(x) * F64(y), 3e-15 * size) by {
    cases x > 0.0
    cases y > 0.0
  }
}

proof fn units_have_sign(x: F32, m: Int) {
  require 0 < size_of(m) < 1 << 40, x.abs() <= 65_504.0, F64(x) * 16_777_216.0 == F64(m)

  claim (x > 0.0) == (m > 0) and 5e-8 <= x.abs() and 1.0 <= F64(size_of(m)) <= 2e12

  claim F64(m) == if m > 0 { F64(size_of(m)) } else { -F64(size_of(m)) }
}
