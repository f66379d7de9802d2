// Two facts about floating point that the prover can't derive, since it takes the worst case of
// every rounding. A claim that rests on them says `if givens.hold()`. They don't mention the
// package's code, so no change to it can make them false. givens.tests tries them.

import half { F16 }

pub spec fn hold() -> Bool {
  opaque

  (every x: F16 {
    every y: F16 {
      every addend: F32 { is_product_exact(x, y, addend) }
    }
  })
    and every a: F32 {
      every b: F32 { is_two_sum_exact(a, b) }
    }
}

// An F32 holds the product of two half floats, so fusing it with an addition changes nothing.
pub fn is_product_exact(x: F16, y: F16, addend: F32) -> Bool {
  product = x.to_f32() * y.to_f32()
  F64(product).bits() == (F64(x.to_f32()) * F64(y.to_f32())).bits()
    and x.to_f32().mul_add(y.to_f32(), addend).bits() == (product + addend).bits()
}

// Knuth's TwoSum finds the exact error of an addition (The Art of Computer Programming, volume 2,
// 4.2.2, Theorem B). Both sides here are then one real number, rounded to an F64.
pub fn is_two_sum_exact(a: F32, b: F32) -> Bool {
  if not (a.abs() <= 1e30 and b.abs() <= 1e30) { return true }
  sum = a + b
  added = sum - a
  error = (a - (sum - added)) + (b - added)
  F64(sum) + F64(error) == F64(a) + F64(b)
}
