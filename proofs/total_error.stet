// Proves how near a whole vector's sums are to the true ones.

import half { F16 }
import ../internal/exact { Sums }
import ./block_error
import ./entries { are_finite }
import ./givens
import ./lane_error
import ./model { Lane, Totals }
import ./rounding { Terms, is_near, is_scale }
import ./tally

// The most entries that these proofs cover, which take 128 GiB. They give up a little at each
// block, since they don't know that the TwoSum of F64s is exact.
pub const size_limit = 1 << 36

// Up to this many, they give up under 0.005u.
pub const sharp_size_limit = 1 << 29

pub spec fn are_near(totals: Totals, sums: Sums, fraction: F64) -> Bool {
  tally.is_in_range(sums)
    and totals.total().abs() <= 1e23
    and totals.magnitude.abs() <= 1e23
    and is_near(totals.total(), sums.total, fraction * sums.magnitude)
    and is_near(totals.magnitude, sums.magnitude, 1.61e-5 * sums.magnitude)
}

pub proof fn totals_are_near(a: [F16], b: [F16]) {
  require givens.hold(), are_finite(a, b), a.size <= size_limit

  spec whole = tally.of_first(a, b, a.size)
  claim are_near(model.totals(a, b), whole.sums(), 4e-8)
  claim if a.size <= sharp_size_limit { are_near(model.totals(a, b), whole.sums(), 5.8e-10) }

  count = (a.size + 4095) / 4096
  blocks_are_accurate(a, b, count)
  accurate_is_near(model.totals(a, b), whole.sums(), count)
}

// What this many blocks can lose, besides what each loses by itself.
spec fn drift(count: Int, magnitude: F64) -> F64 {
  if 0 <= count <= 1 << 24 { F64(count) * 1.52e-15 * magnitude } else { F64.nan() }
}

spec fn is_accurate(totals: Totals, sums: Sums, count: Int) -> Bool {
  opaque

  is_within(totals, sums, drift(count, sums.magnitude))
}

spec fn is_within(totals: Totals, sums: Sums, off: F64) -> Bool {
  tally.is_in_range(sums)
    and totals.sum.abs() <= 1e23
    and totals.magnitude.abs() <= 1e23
    and 0.0 <= off <= 2.6e-8 * sums.magnitude
    and is_near(totals.sum, sums.total, 2.7e-10 * sums.magnitude + off)
    and is_near(totals.magnitude, sums.magnitude, 1.595e-5 * sums.magnitude + off)
    and totals.compensation.abs() <= 0.5 * off
}

spec fn is_zero(totals: Totals) -> Bool {
  totals.sum == 0.0 and totals.compensation == 0.0 and totals.magnitude == 0.0
}

proof fn blocks_are_accurate(a: [F16], b: [F16], count: Int) {
  require givens.hold(),
    are_finite(a, b),
    a.size <= size_limit,
    0 <= count <= (a.size + 4095) / 4096

  spec after = tally.of_first(a, b, min(4096 * count, a.size))
  claim is_accurate(model.blocks(a, b, count), after.sums(), count)

  if count > 0 {
    (xs, ys) = (model.block(a, count - 1), model.block(b, count - 1))
    (before, block) = (tally.of_first(a, b, 4096 * (count - 1)), tally.of_first(xs, ys, xs.size))
    blocks_are_accurate(a, b, count - 1)
    block_error.block_is_near(xs, ys)
    start = 4096 * (count - 1)
    tally.block_follows(a, b, start, start + xs.size, xs.size)
    tally.sums_add_up(before, block)
    sum_is_accurate(
      model.blocks(a, b, count - 1),
      model.joined(xs, ys, 0, 1),
      before.sums(),
      block.sums(),
      after.sums(),
      count - 1,
    )
  }
}

proof fn zero_is_accurate(totals: Totals, sums: Sums, count: Int) {
  require 0 <= count <= 1 << 24, tally.is_in_range(sums), sums.magnitude == 0.0

  claim is_accurate(totals, sums, count) == is_zero(totals)

  unfold is_accurate(totals, sums, count)
  prove drift(count, sums.magnitude) == 0.0 and sums.total == 0.0
}

proof fn sum_is_accurate(totals: Totals, block: Lane, x: Sums, y: Sums, both: Sums, count: Int) {
  require tally.add_up(x, y, both), 0 <= count < 1 << 24
  require is_accurate(totals, x, count), lane_error.is_block_near(block, y)

  claim is_accurate(totals.with_block(block), both, count + 1)

  scale = both.magnitude
  if scale == 0.0 {
    prove x.magnitude == 0.0 and y.magnitude == 0.0
    zero_is_accurate(totals, x, count)
    zeros_add_up(totals, block, y)
    zero_is_accurate(totals.with_block(block), both, count + 1)
  } else {
    unfold is_accurate(totals, x, count)
    unfold is_accurate(totals.with_block(block), both, count + 1)
    tally.parts_fit(x, y, both)
    drift_has_room(count, x.magnitude, scale)
    sum_is_within(totals, block, x, y, both, drift(count, x.magnitude), drift(count + 1, scale))
  }
}

proof fn zeros_add_up(totals: Totals, block: Lane, sums: Sums) {
  require is_zero(totals),
    tally.is_in_range(sums),
    sums.magnitude == 0.0,
    lane_error.is_block_near(block, sums)

  claim is_zero(totals.with_block(block))

  prove sums.total == 0.0
  prove block.total() == 0.0 and F64(block.magnitude) == 0.0
}

spec fn has_room(before: F64, after: F64, scale: F64) -> Bool {
  0.0 <= before <= 1e22 and before + 1.51e-15 * scale <= after <= 2.6e-8 * scale
}

proof fn drift_has_room(count: Int, x: F64, scale: F64) {
  require is_scale(scale), 0.0 <= x <= scale * 1.00000000000001, 0 <= count < 1 << 24

  claim has_room(drift(count, x), drift(count + 1, scale), scale)
}

// How far the totals, the block and their sum may be off, if a block is off by this fraction.
spec fn offs(fraction: F64, magnitudes: Terms, before: F64, after: F64) -> Terms {
  Terms {
    a: fraction * magnitudes.a + before,
    b: fraction * magnitudes.b,
    sum: fraction * magnitudes.sum + after,
  }
}

proof fn room_is_enough(magnitudes: Terms, before: F64, after: F64) {
  spec scale = magnitudes.sum

  require is_scale(scale),
    has_room(before, after, scale),
    0.0 <= magnitudes.a <= 1e22,
    0.0 <= magnitudes.b <= 1e22
  require magnitudes.a + magnitudes.b <= scale * 1.00000000000001

  claim offs(2.7e-10, magnitudes, before, after).cover(1.5e-15, scale)
  claim offs(1.595e-5, magnitudes, before, after).cover(1.5e-15, scale)
}

proof fn sum_is_within(
  totals: Totals,
  block: Lane,
  x: Sums,
  y: Sums,
  both: Sums,
  before: F64,
  after: F64,
) {
  spec scale = both.magnitude

  require tally.add_up(x, y, both), is_scale(scale), has_room(before, after, scale)
  require is_within(totals, x, before), lane_error.is_block_near(block, y)

  claim is_within(totals.with_block(block), both, after)

  magnitudes = tally.magnitudes(x, y, both)
  off = offs(2.7e-10, magnitudes, before, after)
  tally.parts_fit(x, y, both)
  room_is_enough(magnitudes, before, after)
  rounding.add_f64(totals.sum, block.total(), tally.totals(x, y, both), off, scale)
  rounding.add_f64(
    totals.magnitude,
    F64(block.magnitude),
    magnitudes,
    offs(1.595e-5, magnitudes, before, after),
    scale,
  )
  rounding.lack_is_slight(totals.sum, x.total, off.a, scale)
  rounding.lack_is_slight(block.total(), y.total, off.b, scale)
  rounding.lack_is_slight(totals.sum + block.total(), both.total, off.sum, scale)
  compensation_is_slight(totals, block, before, after, scale)
}

proof fn compensation_is_slight(totals: Totals, block: Lane, before: F64, after: F64, scale: F64) {
  require is_scale(scale), has_room(before, after, scale), totals.compensation.abs() <= 0.5 * before
  require rounding.fits(totals.sum, scale),
    rounding.fits(block.total(), scale),
    rounding.fits(totals.sum + block.total(), scale)

  claim totals.with_block(block).compensation.abs() <= 0.5 * after

  (a, b) = (totals.sum, block.total())
  part = (a + b) - a
  rounding.two_sum_error_is_slight(a, b, scale)
  add_slight(totals.compensation, a - ((a + b) - part), b - part, before, after, scale)
}

proof fn add_slight(compensation: F64, x: F64, y: F64, before: F64, after: F64, scale: F64) {
  require is_scale(scale), has_room(before, after, scale), compensation.abs() <= 0.5 * before
  require x.abs() <= 3e-16 * scale, y.abs() <= 3e-16 * scale

  claim (compensation + (x + y)).abs() <= 0.5 * after
}

proof fn accurate_is_near(totals: Totals, sums: Sums, count: Int) {
  require 0 <= count <= 1 << 24, is_accurate(totals, sums, count)

  claim are_near(totals, sums, 4e-8)
  claim if count <= 1 << 17 { are_near(totals, sums, 5.8e-10) }

  off = drift(count, sums.magnitude)
  if sums.magnitude == 0.0 {
    zero_is_accurate(totals, sums, count)
  } else {
    prove if count <= 1 << 17 { off <= 2e-10 * sums.magnitude }
    within_is_near(totals, sums, off)
  }
}

proof fn within_is_near(totals: Totals, sums: Sums, off: F64) {
  require is_scale(sums.magnitude), is_within(totals, sums, off)

  claim are_near(totals, sums, 4e-8) by { cases totals.total() >= 0.0 }
  claim if off <= 2e-10 * sums.magnitude { are_near(totals, sums, 5.8e-10) } by {
    cases totals.total() >= 0.0
  }
}
