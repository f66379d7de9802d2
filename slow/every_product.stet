// Checks that the product of every two finite half floats is exact. There are four billion, so
// this takes a minute or two once it's built.

import half { F16 }
import half_dot
import parallel
import ../internal/exact
import ../proofs/givens

fn main() {
  finite = List.filled_by(1 << 16, bits => F16.from_bits(u16(bits))).filter(exact.is_finite)
  parallel.each_index(finite.size, i => {
    x = finite[i]
    for y in finite {
      // An F64 has room for the product of any two F32s.
      found = half_dot.dot([x], [y])
      if F64(found.value) != F64(x.to_f32()) * F64(y.to_f32()) {
        panic("got {found} for {x} × {y}")
      }

      // Any rounding of the product would show in what's left when it's subtracted.
      if not givens.is_product_exact(x, y, -found.value) { panic("{x} × {y} was rounded") }
    }
  })

  Console.print("all {(finite.size * finite.size).with_commas()} products are exact")
}
