// Adds up the products of half floats, and keeps the rounding error of each addition.
//
// Why the total is accurate. Let u be 2^-24, and M the sum of the absolute products.
// - A product has at most 22 significant bits, and is zero or between 2^-48 and 2^32, so an F32
//   holds it exactly. Every sum of them is a multiple of 2^-48, so nothing underflows, and a
//   block's sums are at most 2^44, so nothing overflows.
// - Within a block, a product goes through at most 256 + 4 additions. Their rounding errors are
//   found exactly, by Knuth's TwoSum, and come to at most about 260 u M.
// - Adding up those errors takes each through at most 256 + 8 additions, which do round. That
//   loses at most about 264 u * 260 u M, which is under u M / 240.
// - Blocks are added in the same way in F64. Even for 2^48 entries, that loses about u M / 1000.
// So the total is within u M / 100 of the exact one. M itself is a plain sum of terms that aren't
// negative, and is off by at most about 260 u + 2^-17 of itself, which is under 0.003%.
//
// That argument is proved of proofs/model.stet, within the limits that README.md gives. The claims
// here tie this code to the model bit for bit, so a change to the arithmetic has to be made in
// both.

import half { F16, F16Pair }
import ../proofs/model { Lane }

// Entry i always goes to lane i % 16, so the result is the same on every processor, and appending
// zeros can't change it.
pub const lane_count = 16

// The error in a block grows with the square of this size. See above before you raise it.
const block_size = 256 * lane_count

// In entries. The processor's own prefetcher doesn't keep up with this loop.
const prefetch_distance = 2048

pub type Row = [F32; lane_count]

// If any entry is an infinity or a NaN, the total isn't finite.
pub data Sums { total: F64, magnitude: F64 }

// Several sums that run side by side. Each lane stands for its sum plus its compensation.
type Lanes<n> { sums: [F32; n], compensations: [F32; n], magnitudes: [F32; n] }

// Returns the sum of the first `size` products, and the sum of their absolute values. Any entries
// after those are only prefetched, so pass a matrix's later rows along with the one to be summed.
pub simd fn sum_products(a: [F16], b: [F16], size: Size) -> Sums {
  require size <= a.size, size <= b.size

  claim is_modeled(result, a[..size], b[..size])

  sum_blocks(a, b, size)
}

// This gets its own copy of the loop, which loads each entry once and skips the magnitudes.
pub simd fn sum_squares(xs: [F16], size: Size) -> F64 {
  require size <= xs.size

  claim identical(result, model.totals(xs[..size], xs[..size]).total())

  sum_blocks(xs, xs, size).total
}

inline fn sum_blocks(a: [F16], b: [F16], size: Size) -> Sums {
  require size <= a.size, size <= b.size

  claim is_modeled(result, a[..size], b[..size])

  var total = 0.0, compensation = 0.0, magnitude = 0.0
  spec var count = 0
  for start in 0..size by block_size {
    invariant start == count * block_size
    invariant identical(
      model.Totals { sum: total, compensation, magnitude },
      model.blocks(a[..size], b[..size], count),
    )

    prove model.block(a[..size], count) == a[start..min(start + block_size, size)]
    prove model.block(b[..size], count) == b[start..min(start + block_size, size)]
    spec count += 1
    block = sum_block(a, b, start, min(start + block_size, size))
    sum = total + block.total
    added = sum - total
    compensation += (total - (sum - added)) + (block.total - added)
    total = sum
    magnitude += block.magnitude
  }

  Sums { total: total + compensation, magnitude }
}

inline fn sum_block(a: [F16], b: [F16], start: Size, end: Size) -> Sums {
  require start <= end, end <= a.size, end <= b.size

  spec xs = a[start..end]
  spec ys = b[start..end]
  claim identical(result.total, model.joined(xs, ys, 0, 1).total())
  claim identical(result.magnitude, F64(model.joined(xs, ys, 0, 1).magnitude))

  var lanes = Lanes<lane_count>.zero(), at: Size = start
  while at + lane_count <= end {
    invariant start <= at <= end and (at - start) % lane_count == 0
    invariant every k in 0..lane_count {
      identical(lanes.lane(k), model.lane(xs, ys, k, (at - start) / lane_count))
    }

    prefetch_after(a, at)
    prefetch_after(b, at)
    lanes.add_products(load_row(a, at), load_row(b, at))
    at += lane_count
  }

  if at < end {
    lanes.add_products(load_last_row(a, at, end), load_last_row(b, at, end))
  }

  prove every k in 0..lane_count { identical(lanes.lane(k), model.joined(xs, ys, k, 16)) }

  one = halve<2, 1>(halve<4, 2>(halve<8, 4>(halve<16, 8>(lanes))))
  Sums { total: F64(one.sums[0]) + F64(one.compensations[0]), magnitude: F64(one.magnitudes[0]) }
}

// Each pair goes to two neighboring lanes, which lets one instruction load and widen the whole row.
pub inline fn load_row(xs: [F16], at: Size) -> Row {
  require at + lane_count <= xs.size

  claim every k in 0..lane_count { identical(result[k], xs[at + k].to_f32()) }

  var row = [F32(0); lane_count]
  for k in 0..lane_count / 2 {
    pair = F16Pair.load(xs, at + 2 * k)
    row[2 * k] = pair.first().to_f32()
    row[2 * k + 1] = pair.second().to_f32()
  }

  row
}

// Loads the entries that are too few for a row, followed by zeros.
pub inline fn load_last_row(xs: [F16], at: Size, end: Size) -> Row {
  require at < end < at + lane_count, end <= xs.size

  claim every k in 0..lane_count {
    identical(result[k], model.entry(xs[..end], at + k).to_f32())
  }

  if end < lane_count {
    var padded = [F16.from_bits(0); lane_count]
    padded[..end - at].copy_from(xs[at..end])
    return load_row(padded, 0)
  }

  // It's much faster to load a whole row that overlaps the one before, and shift it down.
  prove identical(F16.from_bits(0).to_f32(), 0.0)
  overlapping = load_row(xs, end - lane_count)
  overlap = u32(at + lane_count - end)
  var row = [F32(0); lane_count]
  for k in 0..lane_count {
    from = u32(k) + overlap
    entry = overlapping[from % lane_count]
    row[k] = if from < lane_count { entry } else { 0.0 }
  }

  row
}

// This stops at the end, so that a short vector doesn't drag its neighbors into the cache.
pub inline fn prefetch_after(xs: [F16], at: Size) {
  if at + prefetch_distance < xs.size { xs.prefetch(at + prefetch_distance) }
}

inline fn Lanes.zero() -> Lanes<n> {
  Lanes { sums: [0.0; n], compensations: [0.0; n], magnitudes: [0.0; n] }
}

// This is TwoSum, with each use of the product fused into its addition. F16Pair's own mul_add
// would round to half precision.
inline fn Lanes.add_products(edit self, a: [F32; n], b: [F32; n]) {
  claim every k in 0..n {
    identical(@lane(k), (old self).lane(k).with_product(a[k], b[k]))
  }

  for k in 0..n {
    sum = a[k].mul_add(b[k], @sums[k])
    added = sum - @sums[k]
    @compensations[k] += (@sums[k] - (sum - added)) + a[k].mul_add(b[k], -added)
    @sums[k] = sum
    @magnitudes[k] += (a[k] * b[k]).abs()
  }
}

// Adds the upper half of the lanes to the lower half.
inline fn halve<wide, narrow>(lanes: Lanes<wide>) -> Lanes<narrow> {
  require wide == 2 * narrow

  claim every k in 0..narrow {
    identical(result.lane(k), lanes.lane(k).joined_to(lanes.lane(k + narrow)))
  }

  var halved = Lanes<narrow>.zero()
  for k in 0..narrow {
    (low, high) = (lanes.sums[k], lanes.sums[k + narrow])
    sum = low + high
    added = sum - low
    error = (low - (sum - added)) + (high - added)
    halved.sums[k] = sum
    halved.compensations[k] = (lanes.compensations[k] + lanes.compensations[k + narrow]) + error
    halved.magnitudes[k] = lanes.magnitudes[k] + lanes.magnitudes[k + narrow]
  }

  halved
}

spec fn Lanes.lane(self, k: Int) -> Lane {
  require 0 <= k < n

  Lane { sum: @sums[k], compensation: @compensations[k], magnitude: @magnitudes[k] }
}

pub spec fn is_modeled(sums: Sums, a: [F16], b: [F16]) -> Bool {
  totals = model.totals(a, b)
  identical(sums.total, totals.total()) and identical(sums.magnitude, totals.magnitude)
}
