// Checks that a search takes little memory beyond its store. A process's peak never falls, so the
// searches that may take less come first.

import half { F16 }
import half_dot { Estimate, Match, Matrix, Measure, RowNotFinite }
import random { Rng }
import unix { Process }
import ../internal/samples { Kind }
import ./helpers

// A search may take this much for each row of the store, and for each row that's asked for.
const bytes_per_row = 25
const bytes_per_match = 500

fn main() {
  var rng = random.new(1)
  var store = List.filled(8 * 1_000_000, F16.from_bits(0))
  for count in [10, 100_000] {
    for kind in Kind.all { check_rivals(edit rng, edit store, kind, count) }
    check_shared_offset(edit rng, edit store, count)
  }

  check_ties(20_000_000)
  check_query_of_zeros(edit rng, 20_000_000, 32)
}

// Every row is one of a few that are hard to rank, so many tie or nearly tie for each place.
fn check_rivals(edit rng: Rng, edit store: [F16], kind: Kind, count: Int) {
  query = helpers.nonzero_query(edit rng, kind, 8)
  rivals = samples.rivals(edit rng, kind, query, rng.between(1, 4))
  for i, edit entry in store { entry = rivals[i % rivals.size] }
  for measure in Measure.all { _ = search(Matrix.new(store, 8), query, measure, count) }
}

// The rows differ by far less than the bounds can tell, and each is better than the one before.
fn check_shared_offset(edit rng: Rng, edit store: [F16], count: Int) {
  for i, edit entry in store {
    entry = match i % 8 {
      0 => F16.from_bits(u16(i / 8 / 1024))
      1 => F16.from_bits(u16(i / 8 % 1024))
      else => F16.from_f32(1000.0)
    }
  }

  query = [F32(1), F32(1).ldexp(-10)] + List.filled_by(6, _ => F32(rng.between(1, 9)))
  for measure in Measure.all {
    _ = search(Matrix.new(store, 8), query.map(F16.from_f32), measure, count)
  }
}

fn check_ties(rows: Size) {
  var (entries, query) = helpers.store_of_ties(rows)
  for measure in Measure.all {
    helpers.check_best_of_ties(search(Matrix.new(entries, 3), query, measure, 3), rows, measure)
  }

  entries[entries.size - 1] = F16.from_f32(F32.nan())
  for measure in Measure.all {
    _ = search(Matrix.new(entries, 3), query, measure, 3) catch RowNotFinite(bad) {
      if bad == (RowNotFinite { row: rows - 1, column: 2 }) { continue }
      panic("{bad}, by {measure}")
    }

    panic("a NaN wasn't refused, by {measure}")
  }
}

fn check_query_of_zeros(edit rng: Rng, rows: Size, columns: Size) {
  pool = samples.vector(edit rng, :embedding, 1 << 16)
  entries = List.filled_by(rows * columns, _ => pool[rng.below(pool.size)])
  query = List.filled(columns, F16.from_bits(0))
  found = search(Matrix.new(entries, columns), query, :dot_product, 10)
  zero = Estimate { value: 0.0, bound: 0.0 }
  if found != List.filled_by(10, row => Match { row, estimate: zero }) {
    panic("got {found} for a query of zeros")
  }
}

// Searches, and panics if the process has ever held too much beyond this store.
fn search(matrix: Matrix, query: [F16], measure: Measure, count: Int) -> List<Match> {
  found = matrix.search(query, measure, count)
  :ok(_, _, peak) = Process.resource_usage() else panic("can't read the peak memory")
  taken = peak - 2 * matrix.rows * matrix.columns
  Console.print("best {count} of {matrix.rows} by {measure}: {taken / 1_000_000} MB so far")
  if taken > bytes_per_row * matrix.rows + bytes_per_match * count {
    panic("the search took too much memory")
  }

  found
}
