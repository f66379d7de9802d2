// Rules about two calls, or about vectors that are related. This file is only here for its proofs,
// and can't be imported.

import half { F16 }
import json
import ./half_dot { Estimate, Match, cosine, distance, dot, norm }
import ./internal/exact
import ./proofs/cosine_error { have_cosine }
import ./proofs/difference_model
import ./proofs/givens
import ./proofs/model
import ./proofs/reading
import ./proofs/tally
import ./proofs/total_error { sharp_size_limit }
import ./proofs/true_order

spec fn with_zero(xs: [F16]) -> [F16] { xs + [F16.from_bits(0)] }

pub proof fn odd_dot_is_as_if_padded(a: [F16], b: [F16]) {
  require a.size == b.size, a.size % 2 == 1

  claim (dot(with_zero(a), with_zero(b)) succeeds) == (dot(a, b) succeeds)
  claim if dot(a, b) returns found { identical(dot(with_zero(a), with_zero(b)), found) }

  blocks_ignore_zero(a, b, (a.size + 4095) / 4096)
}

pub proof fn odd_norm_is_as_if_padded(xs: [F16]) {
  require xs.size % 2 == 1

  claim (norm(with_zero(xs)) succeeds) == (norm(xs) succeeds)
  claim if norm(xs) returns found { identical(norm(with_zero(xs)), found) }

  blocks_ignore_zero(xs, xs, (xs.size + 4095) / 4096)
}

pub proof fn odd_cosine_is_as_if_padded(a: [F16], b: [F16]) {
  require a.size == b.size, a.size % 2 == 1

  claim (cosine(with_zero(a), with_zero(b)) succeeds) == (cosine(a, b) succeeds)
  claim if cosine(a, b) returns found { identical(cosine(with_zero(a), with_zero(b)), found) }

  count = (a.size + 4095) / 4096
  blocks_ignore_zero(a, b, count)
  blocks_ignore_zero(a, a, count)
  blocks_ignore_zero(b, b, count)
}

pub proof fn odd_distance_is_as_if_padded(a: [F16], b: [F16]) {
  require a.size == b.size, a.size % 2 == 1

  claim (distance(with_zero(a), with_zero(b)) succeeds) == (distance(a, b) succeeds)
  claim if distance(a, b) returns found { identical(distance(with_zero(a), with_zero(b)), found) }

  difference_blocks_ignore_zero(a, b, difference_model.count_blocks(a.size))
}

// `other` is any number with that many places, as a count of the last one.
pub proof fn no_number_is_nearer_than_shown(estimate: Estimate, places: Int, other: Int) {
  claim if estimate.to_fixed(places) returns text {
    value = reading.of_float(estimate.value, places)
    shown = reading.of_count(reading.value_in(text, places))
    (shown - value).abs() <= (reading.of_count(other) - value).abs()
  }
}

// Neither a hand-made estimate nor bad JSON can crash a program.
pub fn write_and_read_json(estimate: Estimate, found: [Match], text: [u8]) {
  claim never panics

  _ = json.encode(estimate)
  _ = json.encode(found)
  _ = json.decode<Estimate>(text) catch _ {}
  _ = json.decode<List<Match>>(text) catch _ {}
}

// Says that `b` is `a` times the fraction p / q.
spec fn is_multiple(a: [F16], b: [F16], p: Int, q: Int) -> Bool {
  a.size == b.size
    and q > 0
    and every i in 0..a.size { q * exact.units(b[i]) == p * exact.units(a[i]) }
}

pub proof fn multiples_have_unit_cosine(a: [F16], b: [F16], p: Int, q: Int) {
  require givens.hold(), a.size <= sharp_size_limit, have_cosine(a, b), is_multiple(a, b, p, q)

  claim cosine(a, b).value == if p > 0 { 1.0 } else { -1.0 }

  sums_are_multiples(a, b, p, q, a.size)
  true_order.dot_is_in_range(a, b)
  true_order.dot_is_in_range(b, a)
  multiples_are_parallel(true_order.dot(a, b), true_order.dot(a, a), true_order.dot(b, b), p, q)
}

proof fn sums_are_multiples(a: [F16], b: [F16], p: Int, q: Int, count: Int) {
  require is_multiple(a, b, p, q), 0 <= count <= a.size

  spec both = tally.of_first(a, b, count).total
  claim q * both == p * tally.of_first(a, a, count).total
  claim q * tally.of_first(b, b, count).total == p * both

  if count > 0 {
    sums_are_multiples(a, b, p, q, count - 1)
    (x, y) = (exact.units(a[count - 1]), exact.units(b[count - 1]))
    prove q * (x * y) == p * (x * x) and q * (y * y) == p * (x * y)
  }
}

proof fn multiples_are_parallel(both: Int, left: Int, right: Int, p: Int, q: Int) {
  require q > 0, left > 0, right > 0, q * both == p * left, q * right == p * both

  claim both * both == left * right, (both > 0) == (p > 0)
}

proof fn blocks_ignore_zero(a: [F16], b: [F16], count: Int) {
  require a.size == b.size, a.size % 2 == 1

  claim identical(model.blocks(with_zero(a), with_zero(b), count), model.blocks(a, b, count))

  if count > 0 {
    blocks_ignore_zero(a, b, count - 1)
    if 4096 * (count - 1) <= a.size < 4096 * count {
      prove model.block(with_zero(a), count - 1) == with_zero(model.block(a, count - 1))
      prove model.block(with_zero(b), count - 1) == with_zero(model.block(b, count - 1))
      joined_ignores_zero(model.block(a, count - 1), model.block(b, count - 1), 0, 1)
    } else {
      // The zero is in another block.
      prove model.block(with_zero(a), count - 1) == model.block(a, count - 1)
    }
  }
}

proof fn joined_ignores_zero(a: [F16], b: [F16], k: Int, width: Int) {
  require a.size % 2 == 1
  decreases 32 - width

  claim identical(model.joined(with_zero(a), with_zero(b), k, width), model.joined(a, b, k, width))

  if 1 <= width < 16 {
    joined_ignores_zero(a, b, k, 2 * width)
    joined_ignores_zero(a, b, k + width, 2 * width)
  } else {
    lane_ignores_zero(a, b, k, (a.size + 15) / 16)
  }
}

proof fn lane_ignores_zero(a: [F16], b: [F16], k: Int, rows: Int) {
  claim identical(model.lane(with_zero(a), with_zero(b), k, rows), model.lane(a, b, k, rows))
}

proof fn difference_blocks_ignore_zero(a: [F16], b: [F16], count: Int) {
  require a.size == b.size, a.size % 2 == 1

  claim identical(
    difference_model.blocks(with_zero(a), with_zero(b), count),
    difference_model.blocks(a, b, count),
  )

  if count > 0 {
    (xs, ys) = (difference_model.block(a, count - 1), difference_model.block(b, count - 1))
    difference_blocks_ignore_zero(a, b, count - 1)
    if a.size / difference_model.block_size == count - 1 {
      prove difference_model.block(with_zero(a), count - 1) == with_zero(xs)
      prove difference_model.block(with_zero(b), count - 1) == with_zero(ys)
      difference_lanes_ignore_zero(xs, ys, 16)
    } else {
      // The zero is in another block.
      prove difference_model.block(with_zero(a), count - 1) == xs
    }
  }
}

proof fn difference_lanes_ignore_zero(a: [F16], b: [F16], count: Int) {
  require a.size % 2 == 1

  claim identical(
    difference_model.lanes(with_zero(a), with_zero(b), count),
    difference_model.lanes(a, b, count),
  )

  if count > 0 {
    difference_lanes_ignore_zero(a, b, count - 1)
    difference_lane_ignores_zero(a, b, count - 1, (a.size + 15) / 16)
  }
}

proof fn difference_lane_ignores_zero(a: [F16], b: [F16], k: Int, rows: Int) {
  claim identical(
    difference_model.lane(with_zero(a), with_zero(b), k, rows),
    difference_model.lane(a, b, k, rows),
  )
}
