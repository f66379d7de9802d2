// Proves that an infinity or a NaN anywhere in a vector shows in the total.

import half { F16 }
import ../internal/exact
import ./entries { is_bad }
import ./every_half
import ./givens
import ./model

pub proof fn spoils_total(a: [F16], b: [F16]) {
  require a.size == b.size

  claim if givens.hold() and model.totals(a, b).total().is_finite() {
    a.all(exact.is_finite) and b.all(exact.is_finite)
  }

  if givens.hold() {
    prove every at in 0..a.size {
      not (is_bad(a, b, at) and model.totals(a, b).sum.is_finite())
    } by {
      spoils_blocks(a, b, at, (a.size + 4095) / 4096)
    }
  }
}

proof fn spoils_blocks(a: [F16], b: [F16], at: Int, count: Int) {
  require givens.hold(), a.size == b.size, 0 <= at < min(a.size, 4096 * count), is_bad(a, b, at)

  claim not model.blocks(a, b, count).sum.is_finite()

  start = 4096 * (count - 1)
  if at < start {
    spoils_blocks(a, b, at, count - 1)
  } else {
    spoils_joined(model.block(a, count - 1), model.block(b, count - 1), at - start, 0, 1)
  }
}

proof fn spoils_joined(a: [F16], b: [F16], at: Int, k: Int, width: Int) {
  require givens.hold(),
    0 <= at < a.size,
    is_bad(a, b, at),
    width is 1 | 2 | 4 | 8 | 16,
    at % width == k
  decreases 32 - width

  claim not model.joined(a, b, k, width).sum.is_finite()

  if width < 16 {
    spoils_joined(a, b, at, at % (2 * width), 2 * width)
  } else {
    spoils_lane(a, b, at, (a.size + 15) / 16)
  }
}

proof fn spoils_lane(a: [F16], b: [F16], at: Int, rows: Int) {
  require givens.hold(), 0 <= at < 16 * rows, is_bad(a, b, at)

  claim not model.lane(a, b, at % 16, rows).sum.is_finite()

  last = 16 * (rows - 1) + at % 16
  if at < last { spoils_lane(a, b, at, rows - 1) }
  spoils_sum(model.entry(a, last), model.entry(b, last), model.lane(a, b, at % 16, rows - 1).sum)
}

proof fn spoils_sum(x: F16, y: F16, sum: F32) {
  require givens.hold()

  claim if x.to_f32().mul_add(y.to_f32(), sum).is_finite() {
    exact.is_finite(x) and exact.is_finite(y) and sum.is_finite()
  }

  prove givens.is_product_exact(x, y, sum)

  every_half.value_of(x)
  every_half.value_of(y)
  spoils_unfused(x.to_f32(), y.to_f32(), sum)
}

proof fn spoils_unfused(x: F32, y: F32, sum: F32) {
  claim if (x * y + sum).is_finite() { x.is_finite() and y.is_finite() and sum.is_finite() }
}
