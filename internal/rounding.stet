// Lemmas about a few float operations at a time, which know nothing of vectors.
//
// Each has a `scale` that no operand is much larger than, and its tolerances are fractions of that.
// The prover only finds a relative error if it knows the sign of each result, and does better if it
// knows which side of 1 the scale is on. That's all that the `cases` steps are for.

pub spec fn is_near(x: F64, y: F64, tolerance: F64) -> Bool { (x - y).abs() <= tolerance }

// The smallest product that isn't zero is 3.6e-15, and no vector in the proofs adds up to 1e22.
pub spec fn is_scale(scale: F64) -> Bool { 3e-15 <= scale <= 1e22 }
