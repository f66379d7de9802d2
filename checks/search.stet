// Checks the optimized cosine, distance and search against exact arithmetic, on a million rows and
// on very long vectors.

import half { F16 }
import half_dot { Estimate, Match, Matrix, Measure }
import random { Rng }
import ../internal/exact
import ../internal/plain_search
import ../internal/samples { Kind }

fn main() {
  var rng = random.new(1)
  check_million_ties()
  check_long_vectors(edit rng, :positive, 10_000_001)
  check_large_store(edit rng, 1_000_000, 24)
  check_large_store(edit rng, 10_000, 768)
  for kind in Kind.all {
    for columns in 1..=70 { check_rivals(edit rng, kind, 60, columns) }
    check_rivals(edit rng, kind, 100, 4099)
    check_rivals(edit rng, kind, 50_000, 2)  // So many tie that they take several batches.
  }
}

fn check_million_ties() {
  var entries = List.filled(3_000_000, F16.from_f32(1.0))
  entries[entries.size - 1] = F16.from_f32(1.0 + F32(1).ldexp(-10))
  query = [F32(1), 1.0, 2.0].map(F16.from_f32)
  for measure in Measure.all {
    rows = Matrix.new(entries, 3).search(query, measure, 3).map(hit => hit.row)
    if rows != [999_999, 0, 1] { panic("got {rows} among ties, by {measure}") }
  }
}

fn check_long_vectors(edit rng: Rng, kind: Kind, size: Size) {
  (a, b) = (samples.vector(edit rng, kind, size), samples.vector(edit rng, kind, size))
  for measure in [Measure.cosine, :distance] {
    check_estimate(plain_search.estimate_alone(a, b, measure), a, b, measure)
  }

  if half_dot.cosine(a, a).value != 1.0 { panic("a vector's cosine with itself isn't 1") }
}

// Sorting so many rows exactly is slow, so this compares each with the last one that was returned.
fn check_large_store(edit rng: Rng, rows: Size, columns: Size) {
  entries = samples.vector(edit rng, :embedding, rows * columns)
  query = samples.vector(edit rng, :embedding, columns)
  matrix = Matrix.new(entries, columns)
  for measure in Measure.all {
    found = matrix.search(query, measure, 10)
    last = matrix.row(found[9].row)
    var ahead = List.filled_by(rows, row => row)
    ahead.retain(row => not plain_search.is_better(last, matrix.row(row), query, measure))
    ahead.sort_with((a, b) => plain_search.is_better(matrix.row(a), matrix.row(b), query, measure))
    check_matches(found, ahead.first_items(10), matrix, query, measure)
  }
}

fn check_rivals(edit rng: Rng, kind: Kind, rows: Size, columns: Size) {
  var query = samples.vector(edit rng, kind, columns)
  if query.all(exact.is_zero) { query[0] = F16.from_f32(1.0) }

  entries = samples.rivals(edit rng, kind, query, rows)
  matrix = Matrix.new(entries, columns)
  for measure in Measure.all {
    wanted = plain_search.best_rows(matrix, query, measure, rows)
    for count in [1, 7, rows / 3, rows] {
      check_matches(
        matrix.search(query, measure, count),
        wanted.first_items(count),
        matrix,
        query,
        measure,
      )
    }
  }
}

fn check_matches(found: [Match], wanted: [Int], matrix: Matrix, query: [F16], measure: Measure) {
  rows = found.map(hit => Int(hit.row))
  if rows != wanted { panic("got {rows} and not {wanted}, by {measure}") }

  for hit in found {
    row = matrix.row(hit.row)
    check_estimate(hit.estimate, row, query, measure)
    if hit.estimate != plain_search.estimate_alone(row, query, measure) {
      panic("row {hit.row} gives another {measure} alone")
    }
  }
}

// As large.stet does for dot products, this allows little more than the last rounding.
fn check_estimate(found: Estimate, a: [F16], b: [F16], measure: Measure) {
  (answer, scale) = match measure {
    :dot_product => return
    :cosine => (exact.cosine(a, b), 1.0)
    :distance => (exact.distance(a, b), exact.distance(a, b))
  }

  is_accurate = (F64(found.value) - answer).abs() <= (answer.abs() + scale / 50.0).ldexp(-24)
  is_stated_bound = (F64(found.bound).ldexp(23) - scale).abs() <= scale * 0.00003
  if not (is_accurate and is_stated_bound) { panic("got {found} for a {measure} of {answer}") }
}
