// Proves how near a sum of squared differences is to the true one. No term is negative, so each
// rounding just adds a step to the relative error.

import half { F16 }
import ../internal/exact
import ./difference_model as model { block_size }
import ./entries { are_finite, is_bad }
import ./every_half
import ./model as kernel_model { entry }
import ./rounding { is_near }
import ./tally { is_size, size_to_float, units_in_one }
import ./total_error { size_limit }

// The true sum of the first `count` squared differences, in multiples of 2^-48.
pub spec fn of_first(a: [F16], b: [F16], count: Int) -> Int {
  claim 0 <= result <= max(count, 0) * square_limit

  if count <= 0 {
    0
  } else {
    of_first(a, b, count - 1) + square(entry(a, count - 1), entry(b, count - 1))
  }
}

pub spec fn true_total(a: [F16], b: [F16]) -> F64 { size_to_float(of_first(a, b, a.size)) }

pub proof fn total_is_near(a: [F16], b: [F16]) {
  require are_finite(a, b), a.size <= size_limit

  spec wanted = true_total(a, b)
  claim is_size(wanted), (wanted == 0.0) == (of_first(a, b, a.size) == 0)
  claim model.total(a, b).abs() <= 1e23, is_near(model.total(a, b), wanted, 5.8e-10 * wanted)

  count = model.count_blocks(a.size)
  blocks_are_close(a, b, count)
  close_is_near(model.total(a, b), of_first(a, b, a.size), block_steps + count)
}

// An infinity or a NaN in either vector shows in the total.
pub proof fn bad_entry_spoils_total(a: [F16], b: [F16]) {
  require a.size == b.size

  claim if model.total(a, b).is_finite() { are_finite(a, b) }

  prove every at in 0..a.size { not (is_bad(a, b, at) and model.total(a, b).is_finite()) } by {
    spoils_blocks(a, b, at, model.count_blocks(a.size))
  }
}

// No two finite entries are further apart than the limit here.
pub spec fn square(x: F16, y: F16) -> Int {
  claim 0 <= result <= square_limit

  size = (exact.units(x) - exact.units(y)).abs()
  if size <= 1 << 41 { size * size } else { 0 }
}

const square_limit: i128 = 1 << 82
const size_to_float_limit: i128 = 1 << 120
const step_limit = 1 << 18
const square_steps = 2000
const block_steps = square_steps + block_size / 16 + 16

spec fn off(steps: Int, wanted: F64) -> F64 {
  if 0 <= steps <= step_limit { F64(steps) * 2e-15 * wanted } else { F64.nan() }
}

spec fn is_close(found: F64, total: Int, steps: Int) -> Bool {
  opaque

  0 <= total < size_to_float_limit
    and 0 <= steps <= step_limit
    and 0.0 <= found <= 1e23
    and is_near(found, size_to_float(total), off(steps, size_to_float(total)))
}

// The true sum for lane `k`, after some rows of 16 entries.
spec fn true_lane(a: [F16], b: [F16], k: Int, rows: Int) -> Int {
  claim 0 <= result <= max(rows, 0) * square_limit

  if rows <= 0 { return 0 }
  at = 16 * (rows - 1) + k
  true_lane(a, b, k, rows - 1) + square(entry(a, at), entry(b, at))
}

spec fn true_lanes(a: [F16], b: [F16], count: Int, rows: Int) -> Int {
  claim result >= 0

  if count <= 0 {
    0
  } else {
    true_lanes(a, b, count - 1, rows) + true_lane(a, b, count - 1, rows)
  }
}

proof fn blocks_are_close(a: [F16], b: [F16], count: Int) {
  require are_finite(a, b), a.size <= size_limit, 0 <= count <= model.count_blocks(a.size)

  claim is_close(
    model.blocks(a, b, count),
    of_first(a, b, min(block_size * count, a.size)),
    block_steps + count,
  )

  if count > 0 {
    (xs, ys) = (model.block(a, count - 1), model.block(b, count - 1))
    rows = (xs.size + 15) / 16
    blocks_are_close(a, b, count - 1)
    lanes_are_close(xs, ys, 16)
    lanes_have_all(xs, ys, rows)
    padding_adds_nothing(xs, ys, 16 * rows)
    block_follows(a, b, count - 1, xs.size)
    sum_is_close(
      model.blocks(a, b, count - 1),
      of_first(a, b, block_size * (count - 1)),
      block_steps + count - 1,
      model.lanes(xs, ys, 16),
      of_first(xs, ys, xs.size),
      square_steps + rows + 16,
    )
  }
}

proof fn lanes_are_close(a: [F16], b: [F16], count: Int) {
  require are_finite(a, b), a.size <= block_size, 0 <= count <= 16

  spec rows = (a.size + 15) / 16
  claim is_close(
    model.lanes(a, b, count),
    true_lanes(a, b, count, rows),
    square_steps + rows + count,
  )
  claim true_lanes(a, b, count, rows) <= count * block_size * square_limit

  if count > 0 {
    lanes_are_close(a, b, count - 1)
    lane_is_close(a, b, count - 1, rows)
    sum_is_close(
      model.lanes(a, b, count - 1),
      true_lanes(a, b, count - 1, rows),
      square_steps + rows + count - 1,
      model.lane(a, b, count - 1, rows),
      true_lane(a, b, count - 1, rows),
      square_steps + rows,
    )
  }
}

proof fn lane_is_close(a: [F16], b: [F16], k: Int, rows: Int) {
  require are_finite(a, b), 0 <= rows <= block_size / 16

  claim is_close(model.lane(a, b, k, rows), true_lane(a, b, k, rows), square_steps + rows)

  if rows > 0 {
    (x, y) = (entry(a, 16 * (rows - 1) + k), entry(b, 16 * (rows - 1) + k))
    lane_is_close(a, b, k, rows - 1)
    square_is_close(x, y)
    sum_is_close(
      model.lane(a, b, k, rows - 1),
      true_lane(a, b, k, rows - 1),
      square_steps + rows - 1,
      model.square(x.to_f32(), y.to_f32()),
      square(x, y),
      square_steps,
    )
  }
}

proof fn lanes_have_all(a: [F16], b: [F16], rows: Int) {
  require rows >= 0

  claim true_lanes(a, b, 16, rows) == of_first(a, b, 16 * rows)

  if rows > 0 {
    lanes_have_all(a, b, rows - 1)
    row_follows(a, b, rows - 1, 16)
  }
}

proof fn row_follows(a: [F16], b: [F16], row: Int, count: Int) {
  require 0 <= row, 0 <= count

  claim true_lanes(a, b, count, row + 1) - true_lanes(a, b, count, row)
    == of_first(a, b, 16 * row + count) - of_first(a, b, 16 * row)

  if count > 0 { row_follows(a, b, row, count - 1) }
}

proof fn padding_adds_nothing(a: [F16], b: [F16], count: Int) {
  require a.size == b.size, count >= a.size

  claim of_first(a, b, count) == of_first(a, b, a.size)

  if count > a.size { padding_adds_nothing(a, b, count - 1) }
}

proof fn block_follows(a: [F16], b: [F16], n: Int, count: Int) {
  require a.size == b.size, 0 <= n, 0 <= count <= model.block(a, n).size

  spec block = of_first(model.block(a, n), model.block(b, n), count)
  claim of_first(a, b, block_size * n + count) == of_first(a, b, block_size * n) + block

  if count > 0 { block_follows(a, b, n, count - 1) }
}

proof fn zero_is_close(steps: Int) {
  require 0 <= steps <= step_limit

  claim is_close(0.0, 0, steps)
}

proof fn close_is_near(found: F64, total: Int, steps: Int) {
  require is_close(found, total, steps)

  spec wanted = size_to_float(total)
  claim is_size(wanted), (wanted == 0.0) == (total == 0)
  claim found.abs() <= 1e23, is_near(found, wanted, 5.8e-10 * wanted)

  tally.size_is_in_range(total)
}

proof fn sum_is_close(x: F64, m: Int, steps: Int, y: F64, n: Int, fewer: Int) {
  require is_close(x, m, steps),
    is_close(y, n, fewer),
    fewer <= steps < step_limit,
    m + n < size_to_float_limit

  claim is_close(x + y, m + n, steps + 1)

  (a, b, sum) = (size_to_float(m), size_to_float(n), size_to_float(m + n))
  tally.sizes_add_up(m, n)
  offs_add_up(a, b, sum, steps, fewer)
  add_sizes(x, y, a, b, sum, off(steps, a), off(fewer, b), off(steps + 1, sum))
}

spec fn covers(off_a: F64, off_b: F64, off_sum: F64, sum: F64) -> Bool {
  0.0 <= off_a <= 1e22
    and 0.0 <= off_b <= 1e22
    and off_a + off_b + 1.5e-15 * sum <= off_sum <= 1e-9 * sum
}

proof fn offs_add_up(a: F64, b: F64, sum: F64, steps: Int, fewer: Int) {
  require tally.is_sum(a, b, sum), 0 <= fewer <= steps < step_limit

  claim covers(off(steps, a), off(fewer, b), off(steps + 1, sum), sum)
}

proof fn add_sizes(x: F64, y: F64, a: F64, b: F64, sum: F64, off_a: F64, off_b: F64, off_sum: F64) {
  require tally.is_sum(a, b, sum), covers(off_a, off_b, off_sum, sum)
  require 0.0 <= x <= 1e23, 0.0 <= y <= 1e23, is_near(x, a, off_a), is_near(y, b, off_b)

  claim is_near(x + y, sum, off_sum), 0.0 <= x + y <= 1e23
}

proof fn square_is_close(x: F16, y: F16) {
  require exact.is_finite(x), exact.is_finite(y)

  claim is_close(model.square(x.to_f32(), y.to_f32()), square(x, y), square_steps)

  every_half.value_of(x)
  every_half.value_of(y)
  halves_are_apart(x, y)
  (m, n) = (exact.units(x), exact.units(y))
  (difference, size) = (F64(x.to_f32()) - F64(y.to_f32()), (m - n).abs())
  if m == n {
    prove identical(difference * difference, 0.0)
    zero_is_close(square_steps)
  } else {
    units_subtract(F64(x.to_f32()), F64(y.to_f32()), m, n)
    tally.sizes_multiply(size, size)
    tally.size_is_in_range(size * size)
    units_square(difference, F64(size), size_to_float(size * size))
  }
}

// The prover can't tell that a difference is exact, but this limits how much of it can cancel.
proof fn halves_are_apart(x: F16, y: F16) {
  spec m = exact.units(x)
  spec n = exact.units(y)
  claim m == n or 4096 * (m - n).abs() >= m.abs() + n.abs()
  claim if m == n {
    x.bits() == y.bits() or (exact.is_zero(x) and exact.is_zero(y))
  }
}

proof fn units_subtract(x: F64, y: F64, m: Int, n: Int) {
  require x.abs() <= 65_504.0, y.abs() <= 65_504.0, m.abs() < 1 << 40, n.abs() < 1 << 40
  require x * 16_777_216.0 == F64(m), y * 16_777_216.0 == F64(n)
  require m != n, 4096 * (m - n).abs() >= m.abs() + n.abs()

  spec size = F64((m - n).abs())
  claim is_near((x - y).abs() * 16_777_216.0, size, 1e-12 * size) by {
    cases m > n
    cases x >= 0.0
    cases y >= 0.0
  }

  claim (x - y).abs() <= 2e5, 1.0 <= size <= 3e12
}

proof fn units_square(difference: F64, size: F64, wanted: F64) {
  require 1.0 <= size <= 3e12, difference.abs() <= 2e5, rounding.is_scale(wanted)
  require is_near(difference.abs() * 16_777_216.0, size, 1e-12 * size)
  require is_near(wanted, size * size / units_in_one, 1e-15 * wanted)

  claim is_near(difference * difference, wanted, off(square_steps, wanted))

  claim 0.0 <= difference * difference <= 1e23
}

proof fn spoils_blocks(a: [F16], b: [F16], at: Int, count: Int) {
  require a.size == b.size, 0 <= at < min(a.size, block_size * count), is_bad(a, b, at)

  claim not model.blocks(a, b, count).is_finite()

  start = block_size * (count - 1)
  if at < start {
    spoils_blocks(a, b, at, count - 1)
  } else {
    spoils_lanes(model.block(a, count - 1), model.block(b, count - 1), at - start, 16)
  }
}

proof fn spoils_lanes(a: [F16], b: [F16], at: Int, count: Int) {
  require 0 <= at < a.size, is_bad(a, b, at), at % 16 < count

  claim not model.lanes(a, b, count).is_finite()

  if at % 16 < count - 1 {
    spoils_lanes(a, b, at, count - 1)
  } else {
    spoils_lane(a, b, at, (a.size + 15) / 16)
  }
}

proof fn spoils_lane(a: [F16], b: [F16], at: Int, rows: Int) {
  require 0 <= at < 16 * rows, is_bad(a, b, at)

  claim not model.lane(a, b, at % 16, rows).is_finite()

  last = 16 * (rows - 1) + at % 16
  if at < last { spoils_lane(a, b, at, rows - 1) }
  every_half.value_of(entry(a, last))
  every_half.value_of(entry(b, last))
  spoils_sum(entry(a, last).to_f32(), entry(b, last).to_f32(), model.lane(a, b, at % 16, rows - 1))
}

proof fn spoils_sum(x: F32, y: F32, sum: F64) {
  claim if (sum + model.square(x, y)).is_finite() {
    x.is_finite() and y.is_finite() and sum.is_finite()
  }
}
