// Checks that a search takes little memory beyond its store. A process's peak never falls, so the
// smaller stores come first.

import half { F16 }
import half_dot { Estimate, Match, Matrix, Measure, RowNotFinite }
import random { Rng }
import unix { Process }
import ../internal/samples

const bytes_per_row = 25

fn main() {
  var rng = random.new(1)
  check_equal_rows(20_000_000)
  check_query_of_zeros(edit rng, 20_000_000, 32)
}

fn check_equal_rows(rows: Size) {
  var entries = List.filled(3 * rows, F16.from_f32(1.0))
  query = [F32(1), 1.0, 2.0].map(F16.from_f32)
  for measure in Measure.all {
    entries[entries.size - 1] = F16.from_f32(1.0 + F32(1).ldexp(-10))
    found = search(Matrix.new(entries, 3), query, measure, 3).map(hit => Int(hit.row))
    if found != [rows - 1, 0, 1] { panic("got {found} among ties, by {measure}") }

    entries[entries.size - 1] = F16.from_f32(F32.nan())
    _ = search(Matrix.new(entries, 3), query, measure, 3) catch RowNotFinite(bad) {
      if bad == (RowNotFinite { row: rows - 1, column: 2 }) { continue }
      panic("{bad}, by {measure}")
    }

    panic("a NaN wasn't refused, by {measure}")
  }
}

fn check_query_of_zeros(edit rng: Rng, rows: Size, columns: Size) {
  pool = samples.vector(edit rng, :embedding, 1 << 16)
  entries = List.filled_by(rows * columns, _ => pool[rng.below(pool.size)])
  query = List.filled(columns, F16.from_bits(0))
  found = search(Matrix.new(entries, columns), query, :dot_product, 10)
  zero = Estimate { value: 0.0, bound: 0.0 }
  if found != List.filled_by(10, row => Match { row, estimate: zero }) {
    panic("got {found} for a query of zeros")
  }
}

// Searches, and panics if the process has ever held too much beyond this store.
fn search(matrix: Matrix, query: [F16], measure: Measure, count: Int) -> List<Match> {
  found = matrix.search(query, measure, count)
  :ok(_, _, peak) = Process.resource_usage() else panic("can't read the peak memory")
  per_row = (peak - 2 * matrix.rows * matrix.columns) / matrix.rows
  Console.print("best {count} of {matrix.rows} by {measure}: {per_row} bytes a row so far")
  if per_row >= bytes_per_row { panic("the search took too much memory") }
  found
}
