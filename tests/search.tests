import half { F16 }
import half_dot {
  Estimate, Matrix, Measure, NegativeCount, NotFinite, RowNotFinite, SizeMismatch, ZeroVector,
}
import random
import ../internal/exact
import ../internal/plain_search
import ../internal/samples { Kind }
import ./helpers { halves }

// The smallest positive half float.
const t: F32 = 1.0 / 16_777_216.0

// Searches rows of two entries, and returns their numbers.
fn best(entries: [F32], query: [F32], measure: Measure, count: Int) -> List<Int> {
  Matrix.new(halves(entries), 2).search(halves(query), measure, count).map(found => Int(found.row))
}

test "each measure returns its best rows first, and cosine passes over zeros" {
  rows = [F32(1), 0.0, 0.0, 0.0, 10.0, 10.0, 2.0, 0.0, -1.0, 0.0]
  count = each(9, 2, 0, Int.max_value())
  expect best(rows, [1.0, 0.0], :dot_product, count) == [2, 3, 0, 1, 4].first_items(count)
  expect best(rows, [1.0, 0.0], :cosine, count) == [0, 3, 2, 4].first_items(count)
  expect best(rows, [1.0, 0.0], :distance, count) == [0, 1, 3, 4, 2].first_items(count)
}

test "exact dot products decide between equal estimates" {
  (rows, query) = ([F32(2048), 0.0, 2048.0, t], [F32(2048), t])
  expect best(rows, query, :dot_product, 1) == [1]
  expect best(rows, query, :dot_product, 2) == [1, 0]

  found = Matrix.new(halves(rows), 2).search(halves(query), :dot_product, 2)
  expect found.all(hit => hit.estimate.value == 4_194_304.0)
}

test "exact cosines decide between equal estimates" {
  rows = [2048.0, 2.0 * t, 2048.0, t, 3.0, 0.0, 1.0, 0.0]
  expect best(rows, [1.0, 0.0], :cosine, 4) == [2, 3, 1, 0]
  expect best(rows, [-1.0, 0.0], :cosine, 4) == [0, 1, 2, 3]
}

test "exact distances decide between equal estimates" {
  expect best([2048.0, t, 2048.0, 0.0, 0.0, -2048.0], [0.0, 0.0], :distance, 3) == [1, 2, 0]
}

test "a row wins even if its estimate is lower than another's" {
  // These meet in one lane, whose compensation drops the first row's 2^-48 products beside its 1.
  var entries = List.filled(2 * 80, F16.from_bits(0)), query = List.filled(80, F16.from_bits(0))
  for place, (x, y) in [
    (F32(65504), F32(65504)),
    (1.0, 1.0),
    (t, 2.0 * t),
    (-1.0, 1.0),
    (-65504.0, 65504.0),
  ] {
    (entries[16 * place], query[16 * place]) = (F16.from_f32(x), F16.from_f32(y))
  }

  (entries[81], query[1]) = (F16.from_f32(t), F16.from_f32(t))
  matrix = Matrix.new(entries, 80)
  expect matrix.dots(query)[0].value < matrix.dots(query)[1].value
  expect matrix.search(query, :dot_product, 1)[0].row == 0
}

test "ties go to the lower row number, even when a better row comes last" {
  var entries = List.filled(3 * 2000, F16.from_f32(1.0))
  entries[entries.size - 1] = F16.from_f32(1.0 + F32(1).ldexp(-10))
  found = Matrix.new(entries, 3).search(halves([1.0, 1.0, 2.0]), each(Measure.all), 3)
  expect found.map(hit => hit.row) == [1999, 0, 1]
}

test "the best rows are kept from one batch of ties to the next" {
  set_time_limit(120s)

  // No estimate tells these distances apart, and the nearest rows are far from each other.
  var rows = List.filled_by(2 * 17_000, i => if i % 2 == 0 { 2048.0 } else { 2.0 * t })
  (rows[2 * 5 + 1], rows[2 * 16_998 + 1], rows[2 * 16_999 + 1]) = (t, 0.0, t)
  expect best(rows, [0.0, 0.0], :distance, 4) == [16_998, 5, 16_999, 0]
}

test "rows of zeros are ranked like any other, except by cosine" {
  rows = [F32(0), 0.0, 2.0, 0.0, -0.0, 0.0, 1.0, 0.0, 0.0, 0.0, -1.0, 0.0, 1.0, 1.0]
  count = each(0..=9)
  expect best(rows, [1.0, 0.0], :distance, count) == [3, 0, 1, 2, 4, 6, 5].first_items(count)
  expect best(rows, [1.0, 0.0], :dot_product, count) == [1, 3, 6, 0, 2, 4, 5].first_items(count)
  expect best(rows, [1.0, 0.0], :cosine, count) == [1, 3, 6, 5].first_items(count)
}

// Returns 40,000 rows, which take three batches. All but two of them are zeros.
fn mostly_deleted() -> List<F32> {
  var rows = List.filled(2 * 40_000, F32(0))
  (rows[2 * 16_390], rows[2 * 39_999]) = (3.0, 1.0)
  rows
}

test "so they are when they fill several batches" {
  set_time_limit(120s)

  rows = mostly_deleted()
  expect best(rows, [1.0, 0.0], :distance, 4) == [39_999, 0, 1, 2]
  expect best(rows, [1.0, 0.0], :dot_product, 4) == [16_390, 39_999, 0, 1]
  expect best(rows, [1.0, 0.0], :cosine, 4) == [16_390, 39_999]
}

test "the largest count returns every row, even if there are more than a batch" {
  set_time_limit(120s)

  zeros = List.filled_by(39_999, row => row).filter(row => row != 16_390)
  expect best(mostly_deleted(), [1.0, 0.0], :distance, Int.max_value())
    == [39_999] + zeros + [16_390]
}

test "a row of zeros of either sign is exactly +0 from a query of zeros" {
  entries = halves([3.0, 4.0, 0.0, 0.0, -0.0, 0.0, 0.0, 1.0])
  found = Matrix.new(entries, 2).search(halves([0.0, 0.0]), :distance, 3)
  expect found.map(hit => hit.row) == [1, 2, 3]
  expect found[..2].all(hit => hit.estimate.value.bits() == 0 and hit.estimate.bound.bits() == 0)
  expect found[2].estimate == Estimate { value: 1.0, bound: F32(1).ldexp(-23) }
}

test "a row of zeros doesn't take the place of a negative cosine" {
  expect best([0.0, -0.0, -1.0, 0.0, 0.0, 0.0, -1.0, 1.0], [1.0, 0.0], :cosine, 1) == [3]
  expect best([0.0, -0.0], [1.0, 0.0], :cosine, 1).is_empty()
}

test "a matrix with no rows has no best ones" {
  expect best([], [1.0, 0.0], each(Measure.all), 3).is_empty()
}

test "only cosine refuses a query of zeros" {
  rows = [2048.0, t, 2048.0, 0.0, 0.0, -2048.0]
  expect best(rows, [0.0, 0.0], :cosine, 3) fails ZeroVector { which: :query }
  expect best(rows, [0.0, 0.0], :dot_product, 3) == [0, 1, 2]
}

test "a bad row is refused, even if it wouldn't be returned" {
  rows = [1.0, 0.0, 0.0, each(F32.infinity(), -F32.infinity(), F32.nan()), F32.nan(), 0.0]
  expect best(rows, [1.0, 0.0], each(Measure.all), each(0, 1)) fails RowNotFinite {
    row: 1,
    column: 1,
  }
}

test "refusals come in order, even for a count of 0 or no rows" {
  rows: List<F32> = if each(true, false) { [0.0, F32.infinity()] } else { [] }
  (measure, count, negative) = (each(Measure.all), each(0, 1), each(-1, Int.min_value()))
  expect best(rows, [1.0, 0.0], measure, negative) fails NegativeCount { count: negative }
  expect best(rows, [F32.nan()], measure, negative) fails NegativeCount { count: negative }
  expect best(rows, [F32.nan()], measure, count) fails SizeMismatch { left: 2, right: 1 }
  expect best(rows, [], measure, count) fails SizeMismatch { left: 2, right: 0 }
  expect best(rows, [0.0, F32.nan()], measure, count) fails NotFinite { index: 1 }
  expect best(rows, [0.0, -0.0], :cosine, count) fails ZeroVector { which: :query }
}

test "a search agrees with a plain one" (seed: u64, kind: Kind, rows: u8, columns: u8, count: u8) {
  var rng = random.new(seed)
  query = samples.vector(edit rng, kind, Int(columns) % 40 + 1)
  entries = samples.rivals(edit rng, kind, query, rows % 24)
  matrix = Matrix.new(entries, query.size)
  for measure in Measure.all {
    if measure == :cosine and query.all(exact.is_zero) { continue }

    found = matrix.search(query, measure, count % 26)
    expect found.map(hit => Int(hit.row))
      == plain_search.best_rows(matrix, query, measure, count % 26)
    for hit in found {
      expect hit.estimate == plain_search.estimate_alone(matrix.row(hit.row), query, measure)
    }
  }
}
