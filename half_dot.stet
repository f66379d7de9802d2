// Dot products, norms, cosines and distances of half-float vectors, in single precision, each with
// an error bound. The public names are in this file and four of its parts.
// - Here are the calls on vectors: `dot`, `norm`, `cosine` and `distance`.
// - matrix.stet has `Matrix`, with `new`, `row`, `dots` and `norms`.
// - search.stet has `Matrix.search`, with its `Measure` and `Match`.
// - estimate.stet has `Estimate`, with its text, `to_fixed` and its JSON.
// - failures.stet has what the calls fail with.
// terms.stet defines the words that their claims use.

pub module

import big { Integer }
import format
import half { F16 }
import json { Json }
import parallel
import ./internal/decimals { Places }
import ./internal/differences
import ./internal/exact
import ./internal/kernel
import ./internal/merits
import ./proofs/cosine_error { have_cosine, true_cosine }
import ./proofs/difference_error
import ./proofs/difference_model
import ./proofs/entries { are_finite }
import ./proofs/every_half
import ./proofs/givens
import ./proofs/model
import ./proofs/not_finite
import ./proofs/reading
import ./proofs/rounding { is_near }
import ./proofs/tally
import ./proofs/total_error { sharp_size_limit, size_limit }
import ./proofs/true_order

part estimate, failures, matrix, search, terms
part proofs/estimates, proofs/ranges, proofs/selection

// The largest relative error of rounding a number to an F32, which is 2^-24.
pub const unit_roundoff: F32 = 1.0 / 16_777_216.0

// Every bound is this multiple of unit roundoff. Rounding the answer to an F32 takes up to 1, and
// the summation under 0.01 (see the kernel).
pub const bound_multiple: F32 = 2.0

// Returns the dot product. Its bound is 2 × unit roundoff × the sum of the absolute products.
pub fn dot(a: [F16], b: [F16]) -> Estimate fails SizeMismatch | NotFinite {
  claim never panics
  claim (fails SizeMismatch) == (a.size != b.size)
  claim if fails SizeMismatch { left, right } { left == a.size and right == b.size }
  claim succeeds == (a.size == b.size and modeled_dot(a, b).value.is_finite())
  claim if succeeds { identical(result, modeled_dot(a, b)) }
  claim if succeeds and givens.hold() { a.all(exact.is_finite) and b.all(exact.is_finite) }
  claim if is_covered(a.size) and are_finite(a, b) {
    sums = true_sums(a, b)
    succeeds
      and is_bounded(result, sums.total, sums.magnitude)
      and (a.size > sharp_size_limit or is_sharp(result, sums.total, sums.magnitude))
  }

  claim if is_covered(a.size) and fails NotFinite { index } { is_first_bad(index, a, b) }
  tested claim succeeds == (a.size == b.size and a.all(exact.is_finite) and b.all(exact.is_finite))
  tested claim if fails NotFinite { index } { is_first_bad(index, a, b) }
  tested claim if succeeds { matches_exact_dot(result, a, b) }

  if a.size != b.size { fail SizeMismatch { left: a.size, right: b.size } }

  proof dot_is_right(a, b)
  estimate = dot_from(kernel.sum_products(a, b, a.size))
  if estimate.value.is_finite() { return estimate }
  fail NotFinite { index: min(count_leading_finite(a), count_leading_finite(b)) }
}

// Returns the Euclidean norm. Its bound is 2 × unit roundoff × the norm.
pub fn norm(xs: [F16]) -> Estimate fails NotFinite {
  claim never panics
  claim succeeds == modeled_norm(xs).value.is_finite()
  claim if succeeds { identical(result, modeled_norm(xs)) }
  claim if succeeds { result.value >= 0.0 }
  claim if succeeds and givens.hold() { xs.all(exact.is_finite) }
  claim if is_covered(xs.size) and xs.all(exact.is_finite) {
    length = true_sums(xs, xs).total.sqrt()
    succeeds
      and is_bounded(result, length, length)
      and (xs.size > sharp_size_limit or is_sharp(result, length, length))
      and (result.value == 0.0) == xs.all(exact.is_zero)
  }

  claim if is_covered(xs.size) and fails NotFinite { index } { is_first_bad(index, xs, xs) }
  tested claim succeeds == xs.all(exact.is_finite)
  tested claim if fails NotFinite { index } { is_first_bad(index, xs, xs) }
  tested claim if succeeds { matches_exact_norm(result, xs) }
  tested claim if succeeds { (result.value == 0.0) == xs.all(exact.is_zero) }

  proof norm_is_right(xs)
  estimate = norm_from(kernel.sum_squares(xs, xs.size))
  if estimate.value.is_finite() { return estimate }
  fail NotFinite { index: count_leading_finite(xs) }
}

// Returns the cosine of the angle between two vectors. Its bound is always 2 × unit roundoff.
pub fn cosine(a: [F16], b: [F16]) -> Estimate fails SizeMismatch | NotFinite | ZeroVector {
  claim never panics
  claim (fails SizeMismatch) == (a.size != b.size)
  claim if fails SizeMismatch { left, right } { left == a.size and right == b.size }
  claim succeeds == (a.size == b.size and modeled_cosine(a, b).value.is_finite())
  claim if succeeds { identical(result, modeled_cosine(a, b)) }
  claim if succeeds and givens.hold() { are_finite(a, b) }
  claim if is_sharply_covered(a.size) { succeeds == have_cosine(a, b) }
  claim if is_sharply_covered(a.size) and succeeds { is_true_cosine(result, a, b) }
  claim if fails NotFinite { index } { is_first_bad(index, a, b) }
  claim if is_sharply_covered(a.size) and fails ZeroVector { which } { is_first_zero(which, a, b) }
  tested claim succeeds == have_cosine(a, b)
  tested claim if fails ZeroVector { which } { is_first_zero(which, a, b) }
  tested claim if succeeds { matches_exact_cosine(result, a, b) }

  if a.size != b.size { fail SizeMismatch { left: a.size, right: b.size } }

  proof cosine_is_right(a, b)
  (a_squares, b_squares) = (kernel.sum_squares(a, a.size), kernel.sum_squares(b, b.size))
  estimate = cosine_from(kernel.sum_products(a, b, a.size).total, a_squares, b_squares)
  if estimate.value.is_finite() { return estimate }

  index = min(count_leading_finite(a), count_leading_finite(b))
  if index < a.size { fail NotFinite { index } }
  fail ZeroVector { which: if a_squares == 0.0 { :first } else { :second } }
}

// Returns the Euclidean distance between two vectors. Its bound is 2 × unit roundoff × the
// distance.
pub fn distance(a: [F16], b: [F16]) -> Estimate fails SizeMismatch | NotFinite {
  claim never panics
  claim (fails SizeMismatch) == (a.size != b.size)
  claim if fails SizeMismatch { left, right } { left == a.size and right == b.size }
  claim succeeds == (a.size == b.size and modeled_distance(a, b).value.is_finite())
  claim if succeeds { identical(result, modeled_distance(a, b)) }
  claim if succeeds { result.value >= 0.0 }
  claim if succeeds { are_finite(a, b) }
  claim if a.size <= size_limit and are_finite(a, b) {
    length = true_distance(a, b)
    succeeds and is_estimate_of(result, length, length) and (result.value == 0.0) == are_equal(a, b)
  }

  claim if a.size <= size_limit and fails NotFinite { index } { is_first_bad(index, a, b) }
  tested claim succeeds == are_finite(a, b)
  tested claim if fails NotFinite { index } { is_first_bad(index, a, b) }
  tested claim if succeeds { matches_exact_distance(result, a, b) }
  tested claim if succeeds { (result.value == 0.0) == are_equal(a, b) }

  if a.size != b.size { fail SizeMismatch { left: a.size, right: b.size } }

  proof distance_is_right(a, b)
  estimate = norm_from(differences.sum_squares(a, b, a.size))
  if estimate.value.is_finite() { return estimate }
  fail NotFinite { index: min(count_leading_finite(a), count_leading_finite(b)) }
}

// If an entry wasn't finite, the value isn't either, so good input is read only once.
fn dot_from(sums: kernel.Sums) -> Estimate {
  Estimate { value: F32(sums.total), bound: bound_for(F32(sums.magnitude)) }
}

fn norm_from(sum_of_squares: F64) -> Estimate {
  // The root is taken in F64, so that the only rounding that matters is the last one.
  value = F32(sum_of_squares.sqrt())
  Estimate { value, bound: bound_for(value) }
}

// The absolute products add up to no more than the product of the norms, so the quotient is within
// u/50 of the true cosine. Anything within u/2 of 1 or -1 rounds to it, so there's no need to
// clamp.
fn cosine_from(products: F64, a_squares: F64, b_squares: F64) -> Estimate {
  Estimate { value: F32(products / (a_squares.sqrt() * b_squares.sqrt())), bound: bound_for(1.0) }
}

// This multiplies by a power of two, so it doesn't round.
fn bound_for(scale: F32) -> F32 { bound_multiple * unit_roundoff * scale }

fn count_leading_finite(xs: [F16]) -> Size {
  claim result <= xs.size and every i in 0..result { exact.is_finite(xs[i]) }
  claim result == xs.size or not exact.is_finite(xs[result])

  prove every x in xs { x.to_f32().is_finite() == exact.is_finite(x) } by { every_half.value_of(x) }
  xs.find_where(x => not x.to_f32().is_finite()) else xs.size
}
