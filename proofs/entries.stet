// The proofs' words for vectors that have an infinity or a NaN, and those that don't.

import half { F16 }
import ../internal/exact
import ./model { entry }

// Says that the vectors are the same length, and that all their entries are finite.
pub spec fn are_finite(a: [F16], b: [F16]) -> Bool {
  a.size == b.size and a.all(exact.is_finite) and b.all(exact.is_finite)
}

// Says that either vector has an infinity or a NaN at that place.
pub spec fn is_bad(a: [F16], b: [F16], at: Int) -> Bool {
  not (exact.is_finite(entry(a, at)) and exact.is_finite(entry(b, at)))
}
