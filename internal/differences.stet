// Adds up the squared differences of half floats. Three dot products would cancel when the vectors
// are near, and an F32 can't hold a difference, so this has its own loop, in F64.
//
// Why the total is accurate. Let u be 2^-24.
// - A difference is a multiple of 2^-24 that's under 2^17, so an F64 holds it exactly.
// - No square is negative, so each rounding loses at most 2^-53 of the total.
// - A square goes through at most 2^16 + 17 roundings in its block, and one more for each block.
// So the total is within u/4000 of the exact one for up to 2^36 entries, and about u/2 for 2^48.
// Taking its root halves that.

import half { F16 }
import ./kernel { Row, lane_count }

const block_size = 1 << 20

type Lanes = [F64; lane_count]

// Returns the sum of the first `size` squared differences, which isn't finite if an entry isn't. As
// in the kernel, any entries after those are only prefetched.
pub simd fn sum_squares(a: [F16], b: [F16], size: Size) -> F64 {
  require size <= a.size, size <= b.size

  var total = 0.0
  for start in 0..size by block_size {
    total += sum_block(a, b, start, min(start + block_size, size))
  }

  total
}

inline fn sum_block(a: [F16], b: [F16], start: Size, end: Size) -> F64 {
  require start <= end, end <= a.size, end <= b.size

  var lanes = [0.0; lane_count], at: Size = start
  while at + lane_count <= end {
    kernel.prefetch_after(a, at)
    kernel.prefetch_after(b, at)
    add_squares(edit lanes, kernel.load_row(a, at), kernel.load_row(b, at))
    at += lane_count
  }

  if at < end {
    add_squares(edit lanes, kernel.load_last_row(a, at, end), kernel.load_last_row(b, at, end))
  }

  var total = 0.0
  for k in 0..lane_count { total += lanes[k] }
  total
}

inline fn add_squares(edit lanes: Lanes, a: Row, b: Row) {
  (x, y) = (widen(a), widen(b))
  for k in 0..lane_count {
    difference = x[k] - y[k]
    lanes[k] += difference * difference
  }
}

// Unless this has a loop of its own, the version for AVX-512 converts one entry at a time.
inline fn widen(row: Row) -> Lanes {
  var wide = [0.0; lane_count]
  for k in 0..lane_count { wide[k] = F64(row[k]) }
  wide
}
