// Finds the stored vectors that best match a query, by each measure. Then shows how far a plain sum
// drifts.

import half { F16 }
import half_dot { Matrix, Measure }
import random

const rows = 10_000
const columns = 384

fn main() {
  var rng = random.new(7)
  entries = List.filled_by(rows * columns, _ => F16.from_f64(rng.normal()))
  stored = Matrix.new(entries, columns)

  // The query is a noisy copy of one row.
  query = stored.row(1234).map(x => F16.from_f64(F64(x.to_f32()) + rng.normal()))
  for measure in Measure.all {
    Console.print("The best rows by {measure}:")
    for hit in stored.search(query, measure, 3) {
      Console.print("  {hit.row}: {hit.estimate.to_fixed(4)}")
    }
  }

  show_drift()
}

fn show_drift() {
  tenths = List.filled(1_000_000, F16.from_f32(0.1))
  tenth = tenths[0].to_f32()
  var plain = F32(0)
  for _ in tenths { plain += tenth * tenth }

  Console.print("\nA million products of {tenth} with itself add up to:")
  Console.print("  exactly      {F64(tenth * tenth) * F64(tenths.size)}")
  Console.print("  half_dot     {half_dot.dot(tenths, tenths)}")
  Console.print("  a plain sum  {plain}")
}
