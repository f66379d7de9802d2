// Proves how near a block's sums are to the true ones.

import half { F16 }
import ./entries { are_finite }
import ./givens
import ./lane_error { is_accurate }
import ./model
import ./tally { Tally }

pub proof fn block_is_near(a: [F16], b: [F16]) {
  require givens.hold(), are_finite(a, b), a.size <= 4096

  claim lane_error.is_block_near(model.joined(a, b, 0, 1), tally.of_first(a, b, a.size).sums())

  joined_is_accurate(a, b, 0, 1)
  one_lane_has_all(a, b, 16 * rows_in(a))
  lane_error.accurate_is_near(
    model.joined(a, b, 0, 1),
    tally.of_first(a, b, a.size).sums(),
    steps_to(a, 1),
  )
}

spec fn rows_in(xs: [F16]) -> Int { (xs.size + 15) / 16 }

// The true sums for lane `k` of `width` lanes, from the first `count` entries.
spec fn share(a: [F16], b: [F16], k: Int, width: Int, count: Int) -> Tally {
  claim -result.magnitude <= result.total <= result.magnitude <= max(count, 0) * tally.product_limit

  if count <= 0 or width <= 0 { return Tally { total: 0, magnitude: 0 } }
  (at, before) = (count - 1, share(a, b, k, width, count - 1))
  if at % width == k {
    before.plus(tally.product(model.entry(a, at), model.entry(b, at)))
  } else {
    before
  }
}

spec fn steps_to(xs: [F16], width: Int) -> Int {
  rows_in(xs)
    + 1
    + 2 * match width {
      1 => 4
      2 => 3
      4 => 2
      8 => 1
      else => 0
    }
}

proof fn joined_is_accurate(a: [F16], b: [F16], k: Int, width: Int) {
  require givens.hold(),
    are_finite(a, b),
    a.size <= 4096,
    width is 1 | 2 | 4 | 8 | 16,
    0 <= k < width
  decreases 32 - width

  spec count = 16 * rows_in(a)
  claim is_accurate(
    model.joined(a, b, k, width),
    share(a, b, k, width, count).sums(),
    steps_to(a, width),
  )

  if width == 16 {
    lane_is_accurate(a, b, k, rows_in(a))
  } else {
    (wider, other) = (2 * width, k + width)
    (left, right) = (share(a, b, k, wider, count), share(a, b, other, wider, count))
    joined_is_accurate(a, b, k, wider)
    joined_is_accurate(a, b, other, wider)
    shares_add_up(a, b, k, width, count)
    tally.sums_add_up(left, right)
    lane_error.join_is_accurate(
      model.joined(a, b, k, wider),
      model.joined(a, b, other, wider),
      left.sums(),
      right.sums(),
      left.plus(right).sums(),
      steps_to(a, wider),
    )
  }
}

proof fn lane_is_accurate(a: [F16], b: [F16], k: Int, rows: Int) {
  require givens.hold(), are_finite(a, b), 0 <= k < 16, 0 <= rows <= 256

  spec after = share(a, b, k, 16, 16 * rows)
  claim is_accurate(model.lane(a, b, k, rows), after.sums(), rows + 1)

  if rows > 0 {
    start = 16 * (rows - 1)
    (x, y) = (model.entry(a, start + k), model.entry(b, start + k))
    before = share(a, b, k, 16, start)
    lane_is_accurate(a, b, k, rows - 1)
    row_has_one_product(a, b, k, rows - 1, 16)
    tally.sums_add_up(before, tally.product(x, y))
    lane_error.product_is_accurate(
      model.lane(a, b, k, rows - 1),
      x,
      y,
      before.sums(),
      after.sums(),
      rows,
    )
  }
}

proof fn row_has_one_product(a: [F16], b: [F16], k: Int, row: Int, count: Int) {
  require 0 <= k < 16, 0 <= row, 0 <= count <= 16

  spec before = share(a, b, k, 16, 16 * row)
  spec product = tally.product(model.entry(a, 16 * row + k), model.entry(b, 16 * row + k))
  claim share(a, b, k, 16, 16 * row + count)
    == if k < count { before.plus(product) } else { before }

  if count > 0 { row_has_one_product(a, b, k, row, count - 1) }
}

proof fn shares_add_up(a: [F16], b: [F16], k: Int, width: Int, count: Int) {
  require width is 1 | 2 | 4 | 8, 0 <= k < width

  claim share(a, b, k, width, count)
    == share(a, b, k, 2 * width, count).plus(share(a, b, k + width, 2 * width, count))

  if count > 0 {
    shares_add_up(a, b, k, width, count - 1)
    prove ((count - 1) % width == k)
      == ((count - 1) % (2 * width) == k or (count - 1) % (2 * width) == k + width)
  }
}

proof fn one_lane_has_all(a: [F16], b: [F16], count: Int) {
  require a.size == b.size

  claim share(a, b, 0, 1, count) == tally.of_first(a, b, min(count, a.size))

  if count > 0 { one_lane_has_all(a, b, count - 1) }
}
