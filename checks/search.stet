// Checks the optimized cosine, distance and search against exact arithmetic, on a million rows and
// on very long vectors.

import half { F16 }
import half_dot { Match, Matrix, Measure }
import random { Rng }
import ../internal/plain_search
import ../internal/samples { Kind }
import ./helpers { check_cosine, check_distance, check_dot }

fn main() {
  var rng = random.new(1)
  check_ties(1_000_000)
  check_long_vectors(edit rng, :positive, 10_000_001)
  check_large_store(edit rng, 1_000_000, 24)
  check_large_store(edit rng, 10_000, 768)
  for kind in Kind.all {
    for columns in 1..=70 { check_rivals(edit rng, kind, 60, columns) }
    check_rivals(edit rng, kind, 100, 4099)
    check_rivals(edit rng, kind, 50_000, 2)  // So many tie that they take several batches.
  }
}

fn check_ties(rows: Size) {
  (entries, query) = helpers.store_of_ties(rows)
  for measure in Measure.all {
    helpers.check_best_of_ties(Matrix.new(entries, 3).search(query, measure, 3), rows, measure)
  }
}

fn check_long_vectors(edit rng: Rng, kind: Kind, size: Size) {
  (a, b) = (samples.vector(edit rng, kind, size), samples.vector(edit rng, kind, size))
  check_cosine(half_dot.cosine(a, b), a, b)
  check_distance(half_dot.distance(a, b), a, b)
  if half_dot.cosine(a, a).value != 1.0 { panic("a vector's cosine with itself isn't 1") }
}

// Sorting so many rows exactly is slow, so this compares each with the last one that was returned.
fn check_large_store(edit rng: Rng, rows: Size, columns: Size) {
  entries = samples.vector(edit rng, :embedding, rows * columns)
  query = samples.vector(edit rng, :embedding, columns)
  matrix = Matrix.new(entries, columns)
  for measure in Measure.all {
    found = matrix.search(query, measure, 10)
    last = matrix.row(found[9].row)
    var ahead = List.filled_by(rows, row => row)
    ahead.retain(row => not plain_search.is_better(last, matrix.row(row), query, measure))
    ahead.sort_with((a, b) => plain_search.is_better(matrix.row(a), matrix.row(b), query, measure))
    check_matches(found, ahead.first_items(10), matrix, query, measure)
  }
}

fn check_rivals(edit rng: Rng, kind: Kind, rows: Size, columns: Size) {
  query = helpers.nonzero_query(edit rng, kind, columns)
  entries = samples.rivals(edit rng, kind, query, rows)
  matrix = Matrix.new(entries, columns)
  for measure in Measure.all {
    wanted = plain_search.best_rows(matrix, query, measure, rows)
    for count in [1, 7, rows / 3, rows] {
      check_matches(
        matrix.search(query, measure, count),
        wanted.first_items(count),
        matrix,
        query,
        measure,
      )
    }
  }
}

fn check_matches(found: [Match], wanted: [Int], matrix: Matrix, query: [F16], measure: Measure) {
  rows = found.map(hit => Int(hit.row))
  if rows != wanted { panic("got {rows} and not {wanted}, by {measure}") }

  for hit in found {
    row = matrix.row(hit.row)
    match measure {
      :dot_product => check_dot(hit.estimate, row, query)
      :cosine => check_cosine(hit.estimate, row, query)
      :distance => check_distance(hit.estimate, row, query)
    }

    if hit.estimate != plain_search.estimate_alone(row, query, measure) {
      panic("row {hit.row} gives another {measure} alone")
    }
  }
}
