// Finds the stored vector that best matches a query, and uses the bounds to tell whether rounding
// could have picked the wrong one. Then shows how far a plain sum drifts.

import half { F16 }
import half_dot { Estimate, Matrix }
import random

const rows = 10_000
const columns = 384

fn main() {
  var rng = random.new(7)
  entries = List.filled_by(rows * columns, _ => F16.from_f64(rng.normal()))
  stored = Matrix.new(entries, columns)

  // The query is a noisy copy of one row.
  query = stored.row(1234).map(x => F16.from_f64(F64(x.to_f32()) + rng.normal()))
  scores = stored.dots(query)
  best = scores.find_max_by(score => score.value) else panic("the matrix has rows")
  rivals = scores.count(score => highest(score) >= lowest(scores[best])) - 1
  cosine = scores[best].value / (half_dot.norm(stored.row(best)).value * half_dot.norm(query).value)
  Console.print("Row {best} scores {scores[best]}, with a cosine of {cosine.to_fixed(3)}.")
  Console.print("{rivals} other rows could really be as good.")

  show_drift()
}

fn lowest(score: Estimate) -> F64 { F64(score.value) - F64(score.bound) }

fn highest(score: Estimate) -> F64 { F64(score.value) + F64(score.bound) }

fn show_drift() {
  tenths = List.filled(1_000_000, F16.from_f32(0.1))
  tenth = tenths[0].to_f32()
  var plain = F32(0)
  for _ in tenths { plain += tenth * tenth }

  Console.print("\nA million products of {tenth} with itself add up to:")
  Console.print("  exactly      {F64(tenth * tenth) * F64(tenths.size)}")
  Console.print("  half_dot     {half_dot.dot(tenths, tenths)}")
  Console.print("  a plain sum  {plain}")
}
