// Adds up the squared differences of half floats. Three dot products would cancel when the vectors
// are near, and an F32 can't hold a difference, so this has its own loop, in F64.
//
// Why the total is accurate. Let u be 2^-24.
// - A difference is a multiple of 2^-24 that's under 2^17, so an F64 holds it exactly.
// - No square is negative, so each rounding loses at most 2^-53 of the total.
// - A square goes through at most 2^16 + 17 roundings in its block, and one more for each block.
// So the total is within u/4000 of the exact one for up to 2^36 entries, and about u/2 for 2^48.
// Taking its root halves that.
//
// The claims here tie this code to proofs/difference_model.stet bit for bit, so a change to the
// arithmetic has to be made in both.

import half { F16 }
import ../proofs/difference_model as model
import ./kernel { Row, lane_count }

const block_size = 1 << 20

type Lanes = [F64; lane_count]

// Returns the sum of the first `size` squared differences, which isn't finite if an entry isn't. As
// in the kernel, any entries after those are only prefetched.
pub simd fn sum_squares(a: [F16], b: [F16], size: Size) -> F64 {
  require size <= a.size, size <= b.size

  claim identical(result, model.total(a[..size], b[..size]))

  var total = 0.0
  spec var count = 0
  for start in 0..size by block_size {
    invariant identical(total, model.blocks(a[..size], b[..size], count))

    spec count += 1
    total += sum_block(a, b, start, min(start + block_size, size))
  }

  total
}

inline fn sum_block(a: [F16], b: [F16], start: Size, end: Size) -> F64 {
  require start <= end, end <= a.size, end <= b.size

  spec xs = a[start..end]
  spec ys = b[start..end]
  claim identical(result, model.lanes(xs, ys, lane_count))

  var lanes = [0.0; lane_count], at: Size = start
  while at + lane_count <= end {
    invariant start <= at <= end and (at - start) % lane_count == 0
    invariant every k in 0..lane_count {
      identical(lanes[k], model.lane(xs, ys, k, (at - start) / lane_count))
    }

    kernel.prefetch_after(a, at)
    kernel.prefetch_after(b, at)
    add_squares(edit lanes, kernel.load_row(a, at), kernel.load_row(b, at))
    at += lane_count
  }

  if at < end {
    add_squares(edit lanes, kernel.load_last_row(a, at, end), kernel.load_last_row(b, at, end))
  }

  var total = 0.0
  for k in 0..lane_count {
    invariant identical(total, model.lanes(xs, ys, k))

    total += lanes[k]
  }

  total
}

inline fn add_squares(edit lanes: Lanes, a: Row, b: Row) {
  claim every k in 0..lane_count {
    identical(lanes[k], (old lanes)[k] + model.square(a[k], b[k]))
  }

  (x, y) = (widen(a), widen(b))
  for k in 0..lane_count {
    difference = x[k] - y[k]
    lanes[k] += difference * difference
  }
}

// Unless this has a loop of its own, the version for AVX-512 converts one entry at a time.
inline fn widen(row: Row) -> Lanes {
  claim every k in 0..lane_count { identical(result[k], F64(row[k])) }

  var wide = [0.0; lane_count]
  for k in 0..lane_count { wide[k] = F64(row[k]) }
  wide
}
