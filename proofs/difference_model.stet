// The sum of squared differences, one number at a time. internal/differences.stet is proved to give
// the same bits, so the other proofs only have to reason about this.

import half { F16 }
import ./model { entry }

pub const block_size = 1 << 20

pub spec fn square(x: F32, y: F32) -> F64 { (F64(x) - F64(y)) * (F64(x) - F64(y)) }

// Lane `k` of a block, after some rows of 16 entries.
pub spec fn lane(a: [F16], b: [F16], k: Int, rows: Int) -> F64 {
  if rows <= 0 { return 0.0 }
  at = 16 * (rows - 1) + k
  lane(a, b, k, rows - 1) + square(entry(a, at).to_f32(), entry(b, at).to_f32())
}

// The total of a block's first `count` lanes.
pub spec fn lanes(a: [F16], b: [F16], count: Int) -> F64 {
  if count <= 0 { return 0.0 }
  lanes(a, b, count - 1) + lane(a, b, count - 1, (a.size + 15) / 16)
}

// The entries of block number `n`.
pub spec fn block(xs: [F16], n: Int) -> [F16] {
  start = block_size * n
  if 0 <= start <= xs.size { xs[start..min(start + block_size, xs.size)] } else { [] }
}

// The total of the first `count` blocks.
pub spec fn blocks(a: [F16], b: [F16], count: Int) -> F64 {
  if count <= 0 { return 0.0 }
  blocks(a, b, count - 1) + lanes(block(a, count - 1), block(b, count - 1), 16)
}

pub spec fn count_blocks(size: Int) -> Int { (size + block_size - 1) / block_size }

pub spec fn total(a: [F16], b: [F16]) -> F64 { blocks(a, b, count_blocks(a.size)) }
