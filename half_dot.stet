// Dot products and norms of half-float vectors, in single precision, each with an error bound.

pub module

import half { F16 }
import ./internal/exact
import ./internal/kernel

// The largest relative error of rounding a number to an F32, which is 2^-24.
pub const unit_roundoff: F32 = 1.0 / 16_777_216.0

// Every bound is this multiple of unit roundoff. Rounding the answer to an F32 takes up to 1, and
// the summation under 0.01 (see the kernel).
pub const bound_multiple: F32 = 2.0

// The exact real answer differs from `value` by no more than `bound`.
pub data Estimate { value: F32, bound: F32 }

Estimate is Shown {
  fn text(self) -> Text { "{@value} ± {@bound}" }
}

// Two vectors that have to be the same length aren't.
pub data SizeMismatch { left: Size, right: Size }

SizeMismatch is Shown {
  fn text(self) -> Text { "one vector has {@left} entries, and the other has {@right}" }
}

// The first place where a vector has an infinity or a NaN.
pub data NotFinite { index: Size }

NotFinite is Shown {
  fn text(self) -> Text { "entry {@index} is an infinity or a NaN" }
}

// Returns the dot product. Its bound is 2 × unit roundoff × the sum of the absolute products.
pub fn dot(a: [F16], b: [F16]) -> Estimate fails SizeMismatch | NotFinite {
  claim (fails SizeMismatch) == (a.size != b.size)
  tested claim succeeds == (a.size == b.size and a.all(exact.is_finite) and b.all(exact.is_finite))
  tested claim if succeeds { is_dot_of(result, a, b) }

  if a.size != b.size { fail SizeMismatch { left: a.size, right: b.size } }

  sums = kernel.sum_products(a, b)
  if not sums.total.is_finite() {
    fail NotFinite { index: min(count_leading_finite(a), count_leading_finite(b)) }
  }

  Estimate { value: F32(sums.total), bound: bound_for(F32(sums.magnitude)) }
}

// Returns the Euclidean norm. Its bound is 2 × unit roundoff × the norm.
pub fn norm(xs: [F16]) -> Estimate fails NotFinite {
  claim if succeeds { not (result.value < 0.0) }
  tested claim succeeds == xs.all(exact.is_finite)
  tested claim if succeeds { is_norm_of(result, xs) }
  tested claim if succeeds { (result.value == 0.0) == xs.all(exact.is_zero) }

  squares = kernel.sum_squares(xs)
  if not squares.is_finite() { fail NotFinite { index: count_leading_finite(xs) } }

  // The root is taken in F64, so that the only rounding that matters is the last one.
  value = F32(squares.sqrt())
  Estimate { value, bound: bound_for(value) }
}

// This multiplies by a power of two, so it doesn't round.
fn bound_for(scale: F32) -> F32 { bound_multiple * unit_roundoff * scale }

fn count_leading_finite(xs: [F16]) -> Size {
  xs.find_where(x => not x.to_f32().is_finite()) else xs.size
}

spec fn is_dot_of(estimate: Estimate, a: [F16], b: [F16]) -> Bool {
  sums = exact.sums(a, b)
  is_estimate_of(estimate, sums.total, sums.magnitude)
}

spec fn is_norm_of(estimate: Estimate, xs: [F16]) -> Bool {
  length = exact.sums(xs, xs).total.sqrt()
  is_estimate_of(estimate, length, length)
}

// Says that the bound holds, and that it's 2^-23 of the scale, to within 0.003%.
spec fn is_estimate_of(estimate: Estimate, answer: F64, scale: F64) -> Bool {
  bound = F64(estimate.bound)
  stated = scale / 8_388_608.0
  (F64(estimate.value) - answer).abs() <= bound and (bound - stated).abs() <= stated * 0.00003
}
