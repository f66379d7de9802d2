// The kernel's sums, one number at a time, with no vectors, loads or prefetching. The kernel is
// proved to give the same bits, so the other proofs only have to reason about this.

import half { F16 }

pub spec data Lane { sum: F32, compensation: F32, magnitude: F32 }

pub spec data Totals { sum: F64, compensation: F64, magnitude: F64 }

// A vector is followed by zeros.
pub spec fn entry(xs: [F16], i: Int) -> F16 {
  if 0 <= i < xs.size { xs[i] } else { F16.from_bits(0) }
}

pub spec fn Lane.with_product(self, x: F32, y: F32) -> Lane {
  sum = x.mul_add(y, @sum)
  added = sum - @sum
  error = (@sum - (sum - added)) + x.mul_add(y, -added)
  Lane { sum, compensation: @compensation + error, magnitude: @magnitude + (x * y).abs() }
}

pub spec fn Lane.joined_to(self, other: Lane) -> Lane {
  sum = @sum + other.sum
  added = sum - @sum
  error = (@sum - (sum - added)) + (other.sum - added)
  compensation = (@compensation + other.compensation) + error
  Lane { sum, compensation, magnitude: @magnitude + other.magnitude }
}

pub spec fn Lane.total(self) -> F64 { F64(@sum) + F64(@compensation) }

pub spec fn Totals.with_block(self, block: Lane) -> Totals {
  sum = @sum + block.total()
  added = sum - @sum
  error = (@sum - (sum - added)) + (block.total() - added)
  Totals { sum, compensation: @compensation + error, magnitude: @magnitude + F64(block.magnitude) }
}

pub spec fn Totals.total(self) -> F64 { @sum + @compensation }

// Lane `k` of a block, after some rows of 16 entries.
pub spec fn lane(a: [F16], b: [F16], k: Int, rows: Int) -> Lane {
  if rows <= 0 { return Lane { sum: 0.0, compensation: 0.0, magnitude: 0.0 } }
  at = 16 * (rows - 1) + k
  lane(a, b, k, rows - 1).with_product(entry(a, at).to_f32(), entry(b, at).to_f32())
}

// Lane `k` of a block, once its 16 lanes have been halved until `width` are left.
pub spec fn joined(a: [F16], b: [F16], k: Int, width: Int) -> Lane {
  decreases 32 - width

  if not (1 <= width < 16) { return lane(a, b, k, (a.size + 15) / 16) }
  joined(a, b, k, 2 * width).joined_to(joined(a, b, k + width, 2 * width))
}

// The entries of block number `n`.
pub spec fn block(xs: [F16], n: Int) -> [F16] {
  if 0 <= 4096 * n <= xs.size { xs[4096 * n..min(4096 * (n + 1), xs.size)] } else { [] }
}

// The totals of the first `count` blocks.
pub spec fn blocks(a: [F16], b: [F16], count: Int) -> Totals {
  if count <= 0 {
    return Totals { sum: 0.0, compensation: 0.0, magnitude: 0.0 }
  }

  blocks(a, b, count - 1).with_block(joined(block(a, count - 1), block(b, count - 1), 0, 1))
}

pub spec fn totals(a: [F16], b: [F16]) -> Totals { blocks(a, b, (a.size + 4095) / 4096) }
