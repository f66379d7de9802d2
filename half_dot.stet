// Dot products, norms, cosines and distances of half-float vectors, in single precision, each with
// an error bound. The public names are in this file and four of its parts.
// - Here are the calls on vectors: `dot`, `norm`, `cosine` and `distance`.
// - matrix.stet has `Matrix`, with `new`, `row`, `dots` and `norms`.
// - search.stet has `Matrix.search`, with its `Measure` and `Match`.
// - estimate.stet has `Estimate`, with its text, `to_fixed` and its JSON.
// - failures.stet has what the calls fail with.

pub module

import big { Integer }
import format
import half { F16 }
import json { Json }
import parallel
import ./internal/decimals { Places }
import ./internal/differences
import ./internal/exact
import ./internal/kernel
import ./internal/merits
import ./proofs/block_error { are_finite }
import ./proofs/cosine_error { have_cosine, true_cosine }
import ./proofs/difference_error
import ./proofs/difference_model
import ./proofs/every_half
import ./proofs/givens
import ./proofs/model
import ./proofs/not_finite
import ./proofs/reading
import ./proofs/rounding { is_near }
import ./proofs/tally
import ./proofs/total_error { sharp_size_limit, size_limit }
import ./proofs/true_order

part estimate, failures, matrix, search
part proofs/estimates, proofs/ranges, proofs/selection

// The largest relative error of rounding a number to an F32, which is 2^-24.
pub const unit_roundoff: F32 = 1.0 / 16_777_216.0

// Every bound is this multiple of unit roundoff. Rounding the answer to an F32 takes up to 1, and
// the summation under 0.01 (see the kernel).
pub const bound_multiple: F32 = 2.0

// Returns the dot product. Its bound is 2 × unit roundoff × the sum of the absolute products.
pub fn dot(a: [F16], b: [F16]) -> Estimate fails SizeMismatch | NotFinite {
  claim never panics
  claim (fails SizeMismatch) == (a.size != b.size)
  claim if fails SizeMismatch { left, right } { left == a.size and right == b.size }
  claim succeeds == (a.size == b.size and modeled_dot(a, b).value.is_finite())
  claim if succeeds { identical(result, modeled_dot(a, b)) }
  claim if succeeds and givens.hold() { a.all(exact.is_finite) and b.all(exact.is_finite) }
  claim if is_covered(a.size) and are_finite(a, b) {
    sums = true_sums(a, b)
    succeeds
      and is_bounded(result, sums.total, sums.magnitude)
      and (a.size > sharp_size_limit or is_sharp(result, sums.total, sums.magnitude))
  }

  claim if is_covered(a.size) and fails NotFinite { index } { is_first_bad(index, a, b) }
  tested claim succeeds == (a.size == b.size and a.all(exact.is_finite) and b.all(exact.is_finite))
  tested claim if fails NotFinite { index } { is_first_bad(index, a, b) }
  tested claim if succeeds { is_dot_of(result, a, b) }

  if a.size != b.size { fail SizeMismatch { left: a.size, right: b.size } }

  proof dot_is_right(a, b)
  estimate = dot_from(kernel.sum_products(a, b, a.size))
  if estimate.value.is_finite() { return estimate }
  fail NotFinite { index: min(count_leading_finite(a), count_leading_finite(b)) }
}

// Returns the Euclidean norm. Its bound is 2 × unit roundoff × the norm.
pub fn norm(xs: [F16]) -> Estimate fails NotFinite {
  claim never panics
  claim succeeds == modeled_norm(xs).value.is_finite()
  claim if succeeds { identical(result, modeled_norm(xs)) }
  claim if succeeds { result.value >= 0.0 }
  claim if succeeds and givens.hold() { xs.all(exact.is_finite) }
  claim if is_covered(xs.size) and xs.all(exact.is_finite) {
    length = true_sums(xs, xs).total.sqrt()
    succeeds
      and is_bounded(result, length, length)
      and (xs.size > sharp_size_limit or is_sharp(result, length, length))
      and (result.value == 0.0) == xs.all(exact.is_zero)
  }

  claim if is_covered(xs.size) and fails NotFinite { index } { is_first_bad(index, xs, xs) }
  tested claim succeeds == xs.all(exact.is_finite)
  tested claim if fails NotFinite { index } { is_first_bad(index, xs, xs) }
  tested claim if succeeds { is_norm_of(result, xs) }
  tested claim if succeeds { (result.value == 0.0) == xs.all(exact.is_zero) }

  proof norm_is_right(xs)
  estimate = norm_from(kernel.sum_squares(xs, xs.size))
  if estimate.value.is_finite() { return estimate }
  fail NotFinite { index: count_leading_finite(xs) }
}

// Returns the cosine of the angle between two vectors. Its bound is always 2 × unit roundoff.
pub fn cosine(a: [F16], b: [F16]) -> Estimate fails SizeMismatch | NotFinite | ZeroVector {
  claim never panics
  claim (fails SizeMismatch) == (a.size != b.size)
  claim if fails SizeMismatch { left, right } { left == a.size and right == b.size }
  claim succeeds == (a.size == b.size and modeled_cosine(a, b).value.is_finite())
  claim if succeeds { identical(result, modeled_cosine(a, b)) }
  claim if succeeds and givens.hold() { are_finite(a, b) }
  claim if is_sharply_covered(a.size) { succeeds == have_cosine(a, b) }
  claim if is_sharply_covered(a.size) and succeeds { is_true_cosine(result, a, b) }
  claim if fails NotFinite { index } { is_first_bad(index, a, b) }
  claim if is_sharply_covered(a.size) and fails ZeroVector { which } { is_first_zero(which, a, b) }
  tested claim succeeds == have_cosine(a, b)
  tested claim if fails ZeroVector { which } { is_first_zero(which, a, b) }
  tested claim if succeeds { is_cosine_of(result, a, b) }

  if a.size != b.size { fail SizeMismatch { left: a.size, right: b.size } }

  proof cosine_is_right(a, b)
  (a_squares, b_squares) = (kernel.sum_squares(a, a.size), kernel.sum_squares(b, b.size))
  estimate = cosine_from(kernel.sum_products(a, b, a.size).total, a_squares, b_squares)
  if estimate.value.is_finite() { return estimate }

  index = min(count_leading_finite(a), count_leading_finite(b))
  if index < a.size { fail NotFinite { index } }
  fail ZeroVector { which: if a_squares == 0.0 { :first } else { :second } }
}

// Returns the Euclidean distance between two vectors. Its bound is 2 × unit roundoff × the
// distance.
pub fn distance(a: [F16], b: [F16]) -> Estimate fails SizeMismatch | NotFinite {
  claim never panics
  claim (fails SizeMismatch) == (a.size != b.size)
  claim if fails SizeMismatch { left, right } { left == a.size and right == b.size }
  claim succeeds == (a.size == b.size and modeled_distance(a, b).value.is_finite())
  claim if succeeds { identical(result, modeled_distance(a, b)) }
  claim if succeeds { result.value >= 0.0 }
  claim if succeeds { are_finite(a, b) }
  claim if a.size <= size_limit and are_finite(a, b) {
    length = true_distance(a, b)
    succeeds and is_estimate_of(result, length, length) and (result.value == 0.0) == are_equal(a, b)
  }

  claim if a.size <= size_limit and fails NotFinite { index } { is_first_bad(index, a, b) }
  tested claim succeeds == are_finite(a, b)
  tested claim if fails NotFinite { index } { is_first_bad(index, a, b) }
  tested claim if succeeds { is_distance_of(result, a, b) }
  tested claim if succeeds { (result.value == 0.0) == are_equal(a, b) }

  if a.size != b.size { fail SizeMismatch { left: a.size, right: b.size } }

  proof distance_is_right(a, b)
  estimate = norm_from(differences.sum_squares(a, b, a.size))
  if estimate.value.is_finite() { return estimate }
  fail NotFinite { index: min(count_leading_finite(a), count_leading_finite(b)) }
}

// If an entry wasn't finite, the value isn't either, so good input is read only once.
fn dot_from(sums: kernel.Sums) -> Estimate {
  Estimate { value: F32(sums.total), bound: bound_for(F32(sums.magnitude)) }
}

fn norm_from(sum_of_squares: F64) -> Estimate {
  // The root is taken in F64, so that the only rounding that matters is the last one.
  value = F32(sum_of_squares.sqrt())
  Estimate { value, bound: bound_for(value) }
}

// The absolute products add up to no more than the product of the norms, so the quotient is within
// u/50 of the true cosine. Anything within u/2 of 1 or -1 rounds to it, so there's no need to
// clamp.
fn cosine_from(products: F64, a_squares: F64, b_squares: F64) -> Estimate {
  Estimate { value: F32(products / (a_squares.sqrt() * b_squares.sqrt())), bound: bound_for(1.0) }
}

// This multiplies by a power of two, so it doesn't round.
fn bound_for(scale: F32) -> F32 { bound_multiple * unit_roundoff * scale }

fn count_leading_finite(xs: [F16]) -> Size {
  claim result <= xs.size and every i in 0..result { exact.is_finite(xs[i]) }
  claim result == xs.size or not exact.is_finite(xs[result])

  prove every x in xs { x.to_f32().is_finite() == exact.is_finite(x) } by { every_half.value_of(x) }
  xs.find_where(x => not x.to_f32().is_finite()) else xs.size
}

// Says that `index` is the first place where either vector has an infinity or a NaN.
spec fn is_first_bad(index: Int, a: [F16], b: [F16]) -> Bool {
  0 <= index < min(a.size, b.size)
    and not (exact.is_finite(a[index]) and exact.is_finite(b[index]))
    and every i in 0..index { exact.is_finite(a[i]) and exact.is_finite(b[i]) }
}

spec fn Matrix.is_first_bad(self, row: Int, column: Int) -> Bool {
  0 <= column < @columns and is_first_bad(row * @columns + column, @entries, @entries)
}

// Says that both vectors are finite, and that `which` is the first of them to be all zeros.
spec fn is_first_zero(which: Operand, a: [F16], b: [F16]) -> Bool {
  are_finite(a, b)
    and if a.all(exact.is_zero) {
      which == :first
    } else {
      which == :second and b.all(exact.is_zero)
    }
}

spec fn is_dot_of(estimate: Estimate, a: [F16], b: [F16]) -> Bool {
  sums = exact.sums(a, b)
  is_estimate_of(estimate, sums.total, sums.magnitude)
}

spec fn is_norm_of(estimate: Estimate, xs: [F16]) -> Bool {
  length = exact.sums(xs, xs).total.sqrt()
  is_estimate_of(estimate, length, length)
}

spec fn is_distance_of(estimate: Estimate, a: [F16], b: [F16]) -> Bool {
  length = exact.distance(a, b)
  is_estimate_of(estimate, length, length)
}

// Says that two vectors are equal entry by entry, where -0 equals +0.
spec fn are_equal(a: [F16], b: [F16]) -> Bool {
  a.size == b.size and every i in 0..a.size { exact.units(a[i]) == exact.units(b[i]) }
}

spec fn is_cosine_of(estimate: Estimate, a: [F16], b: [F16]) -> Bool {
  is_cosine(estimate, exact.cosine(a, b))
}

// Says that the bound is 2^-23, and that the value is in range and well within it of the answer.
spec fn is_cosine(estimate: Estimate, answer: F64) -> Bool {
  F64(estimate.bound) == 1.0 / 8_388_608.0
    and -1.0 <= estimate.value <= 1.0
    and (F64(estimate.value) - answer).abs() <= 1.05 / 16_777_216.0
}

spec fn is_estimate_of(estimate: Estimate, answer: F64, scale: F64) -> Bool {
  is_bounded(estimate, answer, scale) and is_sharp(estimate, answer, scale)
}

// Says that the bound holds, and that it's 2^-23 of the scale, to within 0.003%. A tenth of it is
// kept spare, since `answer` has itself been rounded to an F64.
spec fn is_bounded(estimate: Estimate, answer: F64, scale: F64) -> Bool {
  bound = F64(estimate.bound)
  stated = scale / 8_388_608.0
  (F64(estimate.value) - answer).abs() <= 0.9 * bound and (bound - stated).abs() <= stated * 0.00003
}

// Says that the error is only the last rounding, and a hundredth of a unit roundoff for the rest.
spec fn is_sharp(estimate: Estimate, answer: F64, scale: F64) -> Bool {
  (F64(estimate.value) - answer).abs() <= (answer.abs() + scale / 100.0) / 16_777_216.0
}

// What the proofs about accuracy need. The tested claims say the same without it.
spec fn is_covered(size: Int) -> Bool { givens.hold() and size <= size_limit }

spec fn is_sharply_covered(size: Int) -> Bool { givens.hold() and size <= sharp_size_limit }

spec fn true_sums(a: [F16], b: [F16]) -> exact.Sums { tally.of_first(a, b, a.size).sums() }

spec fn true_distance(a: [F16], b: [F16]) -> F64 { difference_error.true_total(a, b).sqrt() }

spec fn is_true_cosine(estimate: Estimate, a: [F16], b: [F16]) -> Bool {
  is_cosine(estimate, true_cosine(a, b))
    and (not cosine_error.are_parallel(a, b)
      or estimate.value == if true_order.dot(a, b) > 0 { 1.0 } else { -1.0 })
}

// These let a proof compare two calls, and reason about one without the kernel's code.
spec fn modeled_dot(a: [F16], b: [F16]) -> Estimate {
  totals = model.totals(a, b)
  dot_from(kernel.Sums { total: totals.total(), magnitude: totals.magnitude })
}

spec fn modeled_norm(xs: [F16]) -> Estimate { norm_from(model.totals(xs, xs).total()) }

spec fn modeled_cosine(a: [F16], b: [F16]) -> Estimate {
  cosine_from(model.totals(a, b).total(), model.totals(a, a).total(), model.totals(b, b).total())
}

spec fn modeled_distance(a: [F16], b: [F16]) -> Estimate { norm_from(difference_model.total(a, b)) }
