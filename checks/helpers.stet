// What several of the checks share: judging an estimate, and input that's hard to search.

import half { F16 }
import half_dot { Estimate, Match, Measure }
import random { Rng }
import ../internal/exact
import ../internal/samples { Kind }

pub fn check_dot(found: Estimate, a: [F16], b: [F16]) {
  sums = exact.sums(a, b)
  check_estimate("dot product", found, sums.total, sums.magnitude, slack: sums.magnitude / 100.0)
}

pub fn check_norm(found: Estimate, xs: [F16]) {
  length = exact.sums(xs, xs).total.sqrt()
  check_estimate("norm", found, length, length, slack: length / 100.0)
}

pub fn check_cosine(found: Estimate, a: [F16], b: [F16]) {
  check_estimate("cosine", found, exact.cosine(a, b), 1.0, slack: 1.0 / 50.0)
}

pub fn check_distance(found: Estimate, a: [F16], b: [F16]) {
  length = exact.distance(a, b)
  check_estimate("distance", found, length, length, slack: length / 50.0)
}

// The bound has to be 2u × scale. This asks for more than that it holds: the error may only be the
// last rounding, and u × slack for all the rest.
fn check_estimate(what: Str, found: Estimate, answer: F64, scale: F64, slack: F64) {
  is_accurate = (F64(found.value) - answer).abs() <= (answer.abs() + slack).ldexp(-24)
  is_stated_bound = (F64(found.bound).ldexp(23) - scale).abs() <= scale * 0.00003
  if not (is_accurate and is_stated_bound) {
    panic("got {found} for a {what} of {answer}, at scale {scale}")
  }
}

// Returns a random query that every measure accepts. Cosine would refuse a sparse one that came out
// as zeros.
pub fn nonzero_query(edit rng: Rng, kind: Kind, size: Size) -> List<F16> {
  var query = samples.vector(edit rng, kind, size)
  if query.all(exact.is_zero) { query[0] = F16.from_f32(1.0) }
  query
}

// Returns rows of three, and a query. They're all equal but the last, which is just the best by
// every measure.
pub fn store_of_ties(rows: Size) -> (List<F16>, List<F16>) {
  var entries = List.filled(3 * rows, F16.from_f32(1.0))
  entries[entries.size - 1] = F16.from_f32(1.0 + F32(1).ldexp(-10))
  (entries, [F32(1), 1.0, 2.0].map(F16.from_f32))
}

// Checks the best three of a `store_of_ties` with that many rows.
pub fn check_best_of_ties(found: [Match], rows: Size, measure: Measure) {
  best = found.map(hit => Int(hit.row))
  if best != [rows - 1, 0, 1] { panic("got {best} among ties, by {measure}") }
}
