// Proves how far each addition can take a lane from the true sums of its products.

import half { F16 }
import ../internal/exact { Sums }
import ./givens
import ./model { Lane }
import ./rounding { Terms, is_near, is_scale, is_small }
import ./tally

// Says that a lane is no further from the true sums than this many additions can take it.
pub spec fn is_accurate(lane: Lane, sums: Sums, steps: Int) -> Bool {
  opaque

  is_within(lane, sums, drift(steps, sums.magnitude))
}

// An addition in F32 loses under 6e-8 of the magnitude.
spec fn drift(steps: Int, magnitude: F64) -> F64 {
  if 0 <= steps <= 266 { F64(steps) * 6e-8 * magnitude } else { F64.nan() }
}

// The lane's plain sums are within `off` of the true ones, and its compensation is far nearer than
// that to what its sum lacks.
spec fn is_within(lane: Lane, sums: Sums, off: F64) -> Bool {
  tally.is_in_range(sums)
    and is_small(off, sums.magnitude)
    and lane.sum.abs() <= 1e23
    and lane.compensation.abs() <= 1e23
    and lane.magnitude.abs() <= 1e23
    and is_near(F64(lane.sum), sums.total, off)
    and is_near(F64(lane.magnitude), sums.magnitude, off)
    and is_near(F64(lane.compensation), sums.total - F64(lane.sum), compensated(off))
}

spec fn compensated(off: F64) -> F64 { off / 60_000.0 }

spec fn is_zero(lane: Lane) -> Bool {
  lane.sum == 0.0 and lane.compensation == 0.0 and lane.magnitude == 0.0
}

// A product is added as if it were a lane of its own.
spec fn lane_of(product: F32) -> Lane {
  Lane { sum: product, compensation: 0.0, magnitude: product.abs() }
}

// Adding a product costs one step. Joining two lanes costs two, since it adds two compensations.
spec fn added(left: Lane, right: Lane, cost: Int) -> Lane {
  compensation = carried(left, right, cost) + two_sum_error(left.sum, right.sum)
  Lane { sum: left.sum + right.sum, compensation, magnitude: left.magnitude + right.magnitude }
}

spec fn carried(left: Lane, right: Lane, cost: Int) -> F32 {
  if cost == 1 { left.compensation } else { left.compensation + right.compensation }
}

spec fn two_sum_error(a: F32, b: F32) -> F32 {
  sum = a + b
  part = sum - a
  (a - (sum - part)) + (b - part)
}

pub proof fn zero_is_accurate(lane: Lane, sums: Sums, steps: Int) {
  require 0 <= steps <= 266, tally.is_in_range(sums), sums.magnitude == 0.0

  claim is_accurate(lane, sums, steps) == is_zero(lane)

  unfold is_accurate(lane, sums, steps)
  prove drift(steps, sums.magnitude) == 0.0 and sums.total == 0.0
}

pub proof fn product_is_accurate(
  lane: Lane,
  x: F16,
  y: F16,
  before: Sums,
  after: Sums,
  steps: Int,
) {
  spec product = tally.product(x, y).sums()

  require givens.hold(),
    exact.is_finite(x),
    exact.is_finite(y),
    tally.add_up(before, product, after)
  require 1 <= steps <= 264, is_accurate(lane, before, steps)

  claim is_accurate(lane.with_product(x.to_f32(), y.to_f32()), after, steps + 1)

  tally.product_is_near(x, y)
  fusing_changes_nothing(lane, x, y)
  lone_product_is_accurate(x.to_f32() * y.to_f32(), product, steps)
  sum_is_accurate(lane, lane_of(x.to_f32() * y.to_f32()), before, product, after, steps, 1)
}

pub proof fn join_is_accurate(left: Lane, right: Lane, x: Sums, y: Sums, both: Sums, steps: Int) {
  require givens.hold(), tally.add_up(x, y, both), 0 <= steps <= 264
  require is_accurate(left, x, steps), is_accurate(right, y, steps)

  claim is_accurate(left.joined_to(right), both, steps + 2)

  sum_is_accurate(left, right, x, y, both, steps, 2)
}

// A whole block's total is within 0.0046u of the magnitude, and its magnitude is within 0.0016%.
pub spec fn is_block_near(lane: Lane, sums: Sums) -> Bool {
  lane.total().abs() <= 1e23
    and F64(lane.magnitude).abs() <= 1e23
    and is_near(lane.total(), sums.total, 2.7e-10 * sums.magnitude)
    and is_near(F64(lane.magnitude), sums.magnitude, 1.595e-5 * sums.magnitude)
}

pub proof fn accurate_is_near(lane: Lane, sums: Sums, steps: Int) {
  require 0 <= steps <= 265, is_accurate(lane, sums, steps)

  claim is_block_near(lane, sums)

  unfold is_accurate(lane, sums, steps)
  if sums.magnitude == 0.0 {
    zero_is_accurate(lane, sums, steps)
    prove lane.total() == 0.0 and sums.total == 0.0
  } else {
    off = drift(steps, sums.magnitude)
    prove off <= 1.591e-5 * sums.magnitude
    prove compensated(off) <= 2.66e-10 * sums.magnitude
    rounding.add_lack(F64(lane.sum), F64(lane.compensation), sums.total, sums.magnitude)
  }
}

proof fn fusing_changes_nothing(lane: Lane, x: F16, y: F16) {
  require givens.hold()

  spec product = x.to_f32() * y.to_f32()
  claim identical(lane.with_product(x.to_f32(), y.to_f32()), added(lane, lane_of(product), 1))
  claim identical(F64(product), F64(x.to_f32()) * F64(y.to_f32()))

  part = (lane.sum + product) - lane.sum

  // The given fact about products is used once for each fused multiply-add.
  prove givens.is_product_exact(x, y, lane.sum) and givens.is_product_exact(x, y, -part)
  prove identical(product + -part, product - part)
}

proof fn lone_product_is_accurate(product: F32, sums: Sums, steps: Int) {
  require tally.is_in_range(sums), sums.magnitude == sums.total.abs(), 1 <= steps <= 266
  require product.abs() <= 1e10, is_near(sums.total, F64(product), 3e-15 * sums.magnitude)

  claim is_accurate(lane_of(product), sums, steps)

  if sums.magnitude == 0.0 {
    zero_is_accurate(lane_of(product), sums, steps)
  } else {
    unfold is_accurate(lane_of(product), sums, steps)
    prove 5e-8 * sums.magnitude <= drift(steps, sums.magnitude) <= 1.6e-5 * sums.magnitude
  }
}

proof fn sum_is_accurate(
  left: Lane,
  right: Lane,
  x: Sums,
  y: Sums,
  both: Sums,
  steps: Int,
  cost: Int,
) {
  require givens.hold(), tally.add_up(x, y, both), 0 <= steps <= 264
  require is_accurate(left, x, steps), is_accurate(right, y, steps)
  require cost == 2 or (cost == 1 and right.compensation == 0.0)

  claim is_accurate(added(left, right, cost), both, steps + cost)

  scale = both.magnitude
  if scale == 0.0 {
    prove x.magnitude == 0.0 and y.magnitude == 0.0
    zero_is_accurate(left, x, steps)
    zero_is_accurate(right, y, steps)
    zeros_add_up(left, right, cost)
    zero_is_accurate(added(left, right, cost), both, steps + cost)
  } else {
    unfold is_accurate(left, x, steps)
    unfold is_accurate(right, y, steps)
    unfold is_accurate(added(left, right, cost), both, steps + cost)
    off = drifts(steps, cost, x.magnitude, y.magnitude, scale)
    tally.parts_fit(x, y, both)
    drifts_have_room(steps, cost, x.magnitude, y.magnitude, scale)
    sum_is_within(left, right, x, y, both, off, cost)
  }
}

proof fn zeros_add_up(left: Lane, right: Lane, cost: Int) {
  require is_zero(left), is_zero(right)

  claim is_zero(added(left, right, cost))
}

spec fn drifts(steps: Int, cost: Int, x: F64, y: F64, scale: F64) -> Terms {
  Terms { a: drift(steps, x), b: drift(steps, y), sum: drift(steps + cost, scale) }
}

spec fn has_room(off: Terms, cost: Int, scale: F64) -> Bool {
  0.0 <= off.a <= 1e22
    and 0.0 <= off.b <= 1e22
    and off.sum <= 1.6e-5 * scale
    and off.a + off.b + (if cost == 1 { 5.99e-8 } else { 11.98e-8 }) * scale <= off.sum
}

proof fn drifts_have_room(steps: Int, cost: Int, x: F64, y: F64, scale: F64) {
  require is_scale(scale), 0.0 <= x <= 1e22, 0.0 <= y <= 1e22, x + y <= scale * 1.00000000000001
  require 0 <= steps <= 264, 1 <= cost <= 2

  claim has_room(drifts(steps, cost, x, y, scale), cost, scale)
}

// How far the two compensations may be off, and then their sum.
spec fn carried_off(off: Terms, cost: Int, scale: F64) -> Terms {
  (a, b) = (compensated(off.a), compensated(off.b))
  Terms { a, b, sum: a + b + if cost == 1 { 2e-14 * scale } else { 9.7e-13 * scale } }
}

// How far that sum and TwoSum's error may be off, and then the new compensation.
spec fn error_off(off: Terms, cost: Int, scale: F64) -> Terms {
  Terms { a: carried_off(off, cost, scale).sum, b: 0.0, sum: compensated(off.sum) }
}

proof fn room_is_enough(off: Terms, cost: Int, scale: F64) {
  require is_scale(scale), has_room(off, cost, scale)

  spec carry_cost = if cost == 1 { 2e-14 } else { 9.7e-13 }
  claim off.cover(5.97e-8, scale) by { cases cost == 1 }
  claim off.cover(1.5e-15, scale) by { cases cost == 1 }
  claim carried_off(off, cost, scale).cover_finely(carry_cost, scale) by { cases cost == 1 }
  claim error_off(off, cost, scale).cover_finely(9.7e-13, scale) by { cases cost == 1 }
}

proof fn sum_is_within(
  left: Lane,
  right: Lane,
  x: Sums,
  y: Sums,
  both: Sums,
  off: Terms,
  cost: Int,
) {
  spec scale = both.magnitude

  require givens.hold(), tally.add_up(x, y, both), is_scale(scale), has_room(off, cost, scale)
  require is_within(left, x, off.a), is_within(right, y, off.b)
  require cost == 2 or (cost == 1 and right.compensation == 0.0)

  claim is_within(added(left, right, cost), both, off.sum)

  tally.parts_fit(x, y, both)
  room_is_enough(off, cost, scale)

  // The sums and the magnitudes are added plainly.
  totals = tally.totals(x, y, both)
  rounding.add_f32(left.sum, right.sum, totals, off, scale)
  rounding.add_f32(left.magnitude, right.magnitude, tally.magnitudes(x, y, both), off, scale)

  // The two compensations make up for what the sum would lack if it weren't rounded.
  (a, b) = (F64(left.sum), F64(right.sum))
  lacks = Terms { a: x.total - a, b: y.total - b, sum: both.total - (a + b) }
  rounding.add_f64(a, b, totals, off, scale)
  rounding.lack_is_slight(a + b, both.total, off.sum, scale)
  rounding.lacks_add_up(a, b, totals, scale)
  (first, second) = (left.compensation, right.compensation)
  if cost == 1 {
    rounding.skip_zero(first, second, lacks, carried_off(off, cost, scale), scale)
  } else {
    rounding.add_slight_f32(first, second, lacks, carried_off(off, cost, scale), scale)
  }

  // TwoSum's error makes up for the rounding.
  (sum, error) = (F64(left.sum + right.sum), two_sum_error(left.sum, right.sum))
  rest = Terms { a: lacks.sum, b: F64(error), sum: both.total - sum }
  two_sum_is_exact(left.sum, right.sum)  // This is where the bound rests on Knuth's theorem.
  rounding.lack_is_slight(sum, both.total, off.sum, scale)
  rounding.error_adds_to_lack(sum, error, a + b, both.total, scale)
  rounding.add_slight_f32(
    carried(left, right, cost),
    error,
    rest,
    error_off(off, cost, scale),
    scale,
  )
}

proof fn two_sum_is_exact(a: F32, b: F32) {
  require givens.hold(), a.abs() <= 1e23, b.abs() <= 1e23

  claim two_sum_error(a, b).abs() <= 1e25
  claim F64(a + b) + F64(two_sum_error(a, b)) == F64(a) + F64(b)

  // This is the only use of the given fact about TwoSum.
  prove givens.is_two_sum_exact(a, b)
}
