// The package's tested claims also check the calls here against exact arithmetic, though in a very
// long loop Stet checks only some of them.

import random
import ./internal/samples { Kind }
import ./tests/helpers { halves }

fn not_finite_values() -> List<F32> { [F32.infinity(), -F32.infinity(), F32.nan()] }

test "a dot product comes with its bound" {
  found = dot(halves([1.0, 2.0, 3.0]), halves([4.0, -5.0, 6.0]))
  expect found == Estimate { value: 12.0, bound: 2.0 * unit_roundoff * 32.0 }
  expect "{found}" == "12 ± 0.0000038146973"
}

test "a dot product of nothing, or of zeros, is exactly +0" {
  size = each(0, 1, 16, 17)
  found = dot(List.filled(size, F16.from_f32(-0.0)), List.filled(size, F16.from_f32(1.0)))
  expect found.value.bits() == 0 and found.bound.bits() == 0
}

test "products that cancel give +0, in either order and in a matrix" {
  // The two meet in the first round of joining the lanes, in one lane, and in separate blocks.
  (step, sign) = (each(8, 16, 4096), each(F32(1), -1.0))
  var xs = List.filled(step + 1, F16.from_f32(-0.0))
  (xs[0], xs[step]) = (F16.from_f32(sign), F16.from_f32(-sign))
  ones = List.filled(xs.size, F16.from_f32(1.0))
  expect dot(xs, ones).value.bits() == 0
  expect Matrix.new(xs, xs.size).dots(ones)[0].value.bits() == 0
}

test "a dot product's bound holds" (seed: u64, left: Kind, right: Kind, size: u16) {
  var rng = random.new(seed)
  a = samples.vector(edit rng, left, size % 10_000)
  b = samples.vector(edit rng, right, a.size)
  found = dot(a, b)
  expect (F64(found.value) - exact.sums(a, b).total).abs() <= F64(found.bound)
}

test "the bound holds when rounding the answer costs the most" {
  // 1 + 2^-24 is halfway between two F32s.
  xs = halves([1.0, F32(1).ldexp(-12)])
  expect dot(xs, xs) == Estimate { value: 1.0, bound: 2.0 * unit_roundoff }
}

test "products that cancel leave far less error than the bound" {
  var rng = random.new(5)
  kind = each(Kind.all)
  xs = samples.vector(edit rng, kind, 5000)
  ys = samples.vector(edit rng, kind, 5000)
  found = dot(xs + xs.reversed(), ys + ys.reversed().map(y => F16.from_f32(-y.to_f32())))
  expect found.value.abs() <= found.bound / 200.0
}

test "a long dot product doesn't drift" {
  tenths = List.filled(100_000, F16.from_f32(0.1))
  tenth = F64(tenths[0].to_f32())
  expect dot(tenths, tenths).value == F32(100_000.0 * tenth * tenth)
}

test "a product is exact" {
  // These have the most significant bits, or are at the ends of the range.
  edges = [u16(0x0001), 0x03ff, 0x0400, 0x07ff, 0x3bff, 0x3c01, 0x7bff, 0x8001, 0xfbff]
  for left in edges {
    for right in edges {
      (a, b) = ([F16.from_bits(left)], [F16.from_bits(right)])
      expect F64(dot(a, b).value) == exact.sums(a, b).total
    }
  }
}

test "appending a zero doesn't change a dot product" {
  var rng = random.new(2)
  kind = each(Kind.all)
  zero = halves([each(0.0, -0.0)])
  for size in List.filled_by(66, i => i) + [4095, 4096, 4097] {
    a = samples.vector(edit rng, kind, size)
    b = samples.vector(edit rng, kind, size)
    expect dot(a + zero, b + zero) == dot(a, b)
  }
}

test "vectors of different lengths are refused" {
  three = halves([1.0, 2.0, 3.0])
  four = halves([1.0, 2.0, 3.0, 0.0])
  expect dot(three, four) fails SizeMismatch { left: 3, right: 4 }
  expect dot(four, []) fails SizeMismatch { left: 4, right: 0 }
}

test "a dot product refuses an infinity or a NaN, even one that meets a zero" {
  others = List.filled(4100, F16.from_f32(each(0.0, 1.0)))
  at = each(0, 17, 4095, 4099)
  var xs = copy others
  xs[at] = F16.from_f32(each(not_finite_values()))
  expect dot(xs, others) fails NotFinite { index: at }
  expect dot(others, xs) fails NotFinite { index: at }
}

test "the first bad entry in either vector is the one reported" {
  early = halves([1.0, F32.nan(), 1.0, F32.nan()])
  late = halves([1.0, 1.0, F32.infinity(), 1.0])
  expect dot(early, late) fails NotFinite { index: 1 }
  expect dot(late, early) fails NotFinite { index: 1 }
}

test "a norm comes with its bound" {
  expect norm(halves([3.0, -4.0, 12.0])) == Estimate { value: 13.0, bound: 26.0 * unit_roundoff }
}

test "a norm's bound holds" (seed: u64, kind: Kind, size: u16) {
  var rng = random.new(seed)
  xs = samples.vector(edit rng, kind, size % 10_000)
  found = norm(xs)
  expect (F64(found.value) - exact.sums(xs, xs).total.sqrt()).abs() <= F64(found.bound)
}

test "a norm is rounded only once" {
  // Rounding the sum of squares first would give the F32 below, which is off by almost 1.5u.
  found = norm([F16.from_f32(1.0), F16.from_bits(0x114a)])
  expect found.value == 1.0 + 4.0 * unit_roundoff
}

test "the norm of nothing, or of zeros, is exactly +0" {
  found = norm(List.filled(each(0, 1, 16, 17), F16.from_f32(each(0.0, -0.0))))
  expect found.value.bits() == 0 and found.bound.bits() == 0
}

test "the smallest half float gives a norm above zero, wherever it is" {
  for at in 0..35 {
    var xs = List.filled(35, F16.from_bits(0))
    xs[at] = F16.from_bits(0x8001)
    expect norm(xs).value == F32(1).ldexp(-24)
  }
}

test "the norm of one entry is its absolute value, for every half float" {
  for bits in 0..=0xffff {
    x = F16.from_bits(u16(bits))
    if exact.is_finite(x) {
      expect norm([x]).value == x.to_f32().abs()
    } else {
      expect norm([x]) fails NotFinite { index: 0 }
    }
  }
}

test "a norm far beyond the largest half float doesn't overflow" {
  expect norm(List.filled(10_000, F16.from_f32(-65504.0))).value == 6_550_400.0
}

test "appending a zero doesn't change a norm" {
  var rng = random.new(3)
  kind = each(Kind.all)
  zero = halves([each(0.0, -0.0)])
  for size in List.filled_by(66, i => i) + [4095, 4096, 4097] {
    xs = samples.vector(edit rng, kind, size)
    expect norm(xs + zero) == norm(xs)
  }
}

test "a norm refuses an infinity or a NaN" {
  var xs = List.filled(4100, F16.from_f32(1.0))
  at = each(0, 17, 4095, 4099)
  xs[at] = F16.from_f32(each(not_finite_values()))
  expect norm(xs) fails NotFinite { index: at }
}

test "a cosine comes with a bound of 2u" {
  found = cosine(halves([3.0, 4.0]), halves([4.0, 3.0]))
  expect (F64(found.value) - 0.96).abs() <= F64(1).ldexp(-23) and found.bound == F32(1).ldexp(-23)
  expect cosine(halves([1.0, 1.0, 1.0]), halves([1.0, 1.0, 1.0])).value == 1.0
  expect cosine(halves([1.0, 1.0, 1.0]), halves([-2.0, -2.0, -2.0])).value == -1.0
  expect cosine(halves([1.0, 0.0]), halves([0.0, -5.0])).value.bits() == 0
}

test "a cosine's bound holds" (seed: u64, left: Kind, right: Kind, size: u16) {
  var rng = random.new(seed)
  a = samples.vector(edit rng, left, size % 10_000)
  b = samples.vector(edit rng, right, a.size)
  if a.all(exact.is_zero) or b.all(exact.is_zero) {
    expect cosine(a, b) fails ZeroVector { .. }
  } else {
    found = cosine(a, b)
    expect (F64(found.value) - exact.cosine(a, b)).abs() <= F64(found.bound)
  }
}

test "the cosine of multiples is exactly 1 or -1" (seed: u64, size: u16, m: u8, n: u8) {
  // Each entry has 5 bits and each factor 6, so the multiples are exact, at any exponent.
  var rng = random.new(seed)
  xs = List.filled_by(size % 5000, _ => F32(rng.between(-31, 31)).ldexp(rng.between(-24, 5)))
    + [1.0]
  (left, right) = (F32(m % 63 + 1), F32(n % 63 + 1))
  a = halves(xs.map(x => left * x))
  expect cosine(a, halves(xs.map(x => right * x))).value == 1.0
  expect cosine(a, halves(xs.map(x => -right * x))).value == -1.0
}

test "the cosine of near copies is never outside -1 to 1" {
  var rng = random.new(6)
  kind = each(Kind.all)
  for _ in 0..10 {
    a = samples.vector(edit rng, kind, 768)
    var b = copy a
    at = rng.below(768)
    b[at] = F16.from_bits(b[at].bits() ^ 1)
    expect cosine(a, a).value == 1.0 and cosine(a, b).value <= 1.0
    expect cosine(a, b.map(x => F16.from_f32(-x.to_f32()))).value >= -1.0
  }
}

test "the smallest and the largest vectors have a cosine" {
  (tiny, huge) = (F32(1).ldexp(-24), F32(65504))
  expect cosine(halves([tiny]), halves([each(tiny, huge)])).value == 1.0
  found = cosine(halves([huge, 0.0, tiny]), halves([0.0, huge, -tiny]))
  expect found.value == F32(-F64(1).ldexp(-48) / (65504.0 * 65504.0))
}

test "appending a zero doesn't change a cosine" {
  var rng = random.new(7)
  zero = halves([each(0.0, -0.0)])
  for size in List.filled_by(66, i => i + 1) + [4095, 4096, 4097] {
    a = samples.vector(edit rng, :any_finite, size)
    b = samples.vector(edit rng, :any_finite, size)
    expect cosine(a + zero, b + zero) == cosine(a, b)
  }
}

test "a vector of zeros has no cosine, and the first one is named" {
  (zeros, other) = (halves([0.0, -0.0]), halves([1.0, 2.0]))
  expect cosine(other, zeros) fails ZeroVector { which: :second }
  expect cosine(zeros, other) fails ZeroVector { which: :first }
  expect cosine(zeros, zeros) fails ZeroVector { which: :first }
  expect cosine([], []) fails ZeroVector { which: :first }
}

test "a cosine refuses different lengths, and then an infinity or a NaN, before zeros" {
  (zeros, bad) = (halves([0.0, 0.0]), halves([1.0, each(not_finite_values())]))
  expect cosine([], bad) fails SizeMismatch { left: 0, right: 2 }
  expect cosine(zeros, bad) fails NotFinite { index: 1 }
  expect cosine(bad, zeros) fails NotFinite { index: 1 }
  expect cosine(bad, bad.reversed()) fails NotFinite { index: 0 }
}

test "a distance comes with a bound of 2u times itself" {
  expect distance(halves([1.0, 2.0, 3.0]), halves([4.0, 6.0, 3.0]))
    == Estimate { value: 5.0, bound: F32(5).ldexp(-23) }

  step = F32(1).ldexp(-10)
  expect distance(halves([2048.0, 1.0, 0.0]), halves([2048.0, 1.0 + step, -0.0]))
    == Estimate { value: step, bound: F32(1).ldexp(-33) }
}

test "the distance between equal vectors, or empty ones, is exactly +0" {
  for found in [distance(halves([65504.0, 0.0]), halves([65504.0, -0.0])), distance([], [])] {
    expect found.value.bits() == 0 and found.bound.bits() == 0
  }
}

test "a distance's bound holds" (seed: u64, left: Kind, right: Kind, size: u16) {
  var rng = random.new(seed)
  a = samples.vector(edit rng, left, size % 10_000)
  b = samples.vector(edit rng, right, a.size)
  found = distance(a, b)
  expect (F64(found.value) - exact.distance(a, b)).abs() <= F64(found.bound)
}

test "the smallest difference between huge vectors is their distance, wherever it is" {
  for at in 0..35 {
    var a = List.filled(35, F16.from_f32(65504.0)), b = copy a
    (a[at], b[at]) = (F16.from_bits(0x3ff), F16.from_bits(0x400))
    expect distance(a, b).value == F32(1).ldexp(-24)
  }
}

test "a distance far beyond the largest half float doesn't overflow" {
  a = List.filled(10_000, F16.from_f32(65504.0))
  expect distance(a, List.filled(a.size, F16.from_f32(-65504.0))).value == 13_100_800.0
}

test "appending a zero doesn't change a distance" {
  var rng = random.new(8)
  kind = each(Kind.all)
  zero = halves([each(0.0, -0.0)])
  for size in 0..66 {
    a = samples.vector(edit rng, kind, size)
    b = samples.vector(edit rng, kind, size)
    expect distance(a + zero, b + zero) == distance(a, b)
  }
}

test "a distance refuses different lengths, and then an infinity or a NaN, even in both vectors" {
  (good, bad) = (halves([0.0, 1.0]), halves([1.0, each(not_finite_values())]))
  expect distance(bad, []) fails SizeMismatch { left: 2, right: 0 }
  expect distance(good, bad) fails NotFinite { index: 1 }
  expect distance(bad, good) fails NotFinite { index: 1 }
  expect distance(bad, bad) fails NotFinite { index: 1 }
  expect distance(bad, bad.reversed()) fails NotFinite { index: 0 }
}

test "a matrix gives a result for each row, in order" {
  entries = halves([3.0, 4.0, 0.0, 0.0, -5.0, 12.0])
  matrix = Matrix.new(entries, 2)
  expect matrix.rows == 3 and matrix.columns == 2
  expect matrix.row(2) == halves([-5.0, 12.0])
  expect matrix.dots(halves([2.0, 1.0])).map(found => found.value) == [10.0, 0.0, 2.0]
  expect matrix.norms().map(found => found.value) == [5.0, 0.0, 13.0]
}

fn expect_rows_match_vectors(seed: u64, kind: Kind, rows: Size, columns: Size) {
  var rng = random.new(seed)
  vectors = List.filled_by(rows, _ => samples.vector(edit rng, kind, columns))
  query = samples.vector(edit rng, kind, columns)
  entries = vectors.flatten()
  matrix = Matrix.new(entries, columns)
  expect matrix.dots(query) == vectors.map(vector => dot(vector, query))
  expect matrix.norms() == vectors.map(vector => norm(vector))
}

test "a row gives the same result as it does alone" (seed: u64, kind: Kind, rows: u8, columns: u8) {
  expect_rows_match_vectors(seed, kind, rows % 8, Int(columns) + 1)
}

test "so do rows that take several blocks, and matrices that take several jobs" {
  set_max_claim_steps(1_000_000_000)
  (rows, columns) = each((3, 4099), (2, entries_per_job + 1), (700, 201))
  expect_rows_match_vectors(4, :any_finite, rows, columns)
}

test "a matrix may have no rows" {
  matrix = Matrix.new([], 2)
  expect matrix.dots(halves([1.0, 2.0])).is_empty() and matrix.norms().is_empty()
}

test "a matrix has to have whole rows" {
  entries = halves([1.0, 2.0, 3.0])
  columns = each(2, 4, 0, -1, Int.min_value(), Int.max_value())
  expect Matrix.new(entries, columns) fails BadShape { entries: 3, columns }
}

test "an empty matrix needs a possible number of columns too" {
  columns = each(0, -1, (1 << 56) + 1, Int.max_value())
  expect Matrix.new([], columns) fails BadShape { entries: 0, columns }
}

test "a bad query is refused, even if there are no rows" {
  entries = List.filled(each(0, 4), F16.from_f32(1.0))
  matrix = Matrix.new(entries, 2)
  expect matrix.dots(halves([1.0])) fails SizeMismatch { left: 2, right: 1 }
  expect matrix.dots(halves([1.0, each(not_finite_values())])) fails NotFinite { index: 1 }
}

test "the first bad entry of a matrix is the one reported" {
  var entries = List.filled(700 * 201, F16.from_f32(1.0))
  (row, column) = each((0, 0), (1, 0), (660, 200), (699, 200))
  entries[entries.size - 1] = F16.from_f32(F32.nan())
  entries[row * 201 + column] = F16.from_f32(each(not_finite_values()))
  matrix = Matrix.new(entries, 201)
  expect matrix.dots(List.filled(201, F16.from_bits(0))) fails RowNotFinite { row, column }
  expect matrix.norms() fails RowNotFinite { row, column }
}

test "a bad query is reported before a bad row" {
  bad = halves([1.0, F32.nan(), F32.infinity()])
  expect Matrix.new(bad, 3).dots(bad) fails NotFinite { index: 1 }
}

test "a bad entry is found in every lane of every kind of row" {
  // These are shorter than the lanes, as long, and longer with and without entries left over.
  columns = each(1, 15, 16, 17, 32, 47)
  bad = F16.from_bits(each(0x7c00, 0xfc00, 0x7c01, 0xffff))
  zeros = List.filled(columns, F16.from_bits(0))
  for column in 0..columns {
    var xs = copy zeros
    xs[column] = bad
    entries = zeros + xs + xs
    expect dot(xs, zeros) fails NotFinite { index: column }
    expect dot(zeros, xs) fails NotFinite { index: column }
    expect norm(xs) fails NotFinite { index: column }
    expect Matrix.new(entries, columns).dots(zeros) fails RowNotFinite { row: 1, column }
    expect Matrix.new(entries, columns).norms() fails RowNotFinite { row: 1, column }
  }
}

test "so it is by a cosine and by a distance" {
  zeros = List.filled(each(1, 15, 16, 17, 32, 47), F16.from_bits(0))
  bad = F16.from_bits(each(0x7c00, 0xfc00, 0x7c01, 0xffff))
  for column in 0..zeros.size {
    var xs = copy zeros
    xs[column] = bad
    expect cosine(zeros, xs) fails NotFinite { index: column }
    expect distance(zeros, xs) fails NotFinite { index: column }
  }
}

// Reads the text as a person would, and not back into F32s.
fn read_printed(estimate: Estimate) -> (F64, F64) {
  text = "{estimate}"
  [value, bound] = text.split_text(" ± ").filter_map(number => number.to_float()) else {
    panic("can't read {text}")
  }

  (value, bound)
}

test "the printed range holds the exact answer, when every rounding goes the same way" {
  (a, b) = helpers.vectors_that_round_up()
  (value, bound) = read_printed(dot(a, b))
  expect (value - exact.sums(a, b).total).abs() <= bound
}

test "the printed range holds any answer that the claims allow" (seed: u64, kind: Kind, size: u8) {
  var rng = random.new(seed)
  a = samples.vector(edit rng, kind, size)
  b = samples.vector(edit rng, kind, size)
  for found in [dot(a, b), norm(a)] { expect_printed_range_holds(found) }
}

test "so does that of a cosine or a distance" (seed: u64, kind: Kind, size: u8) {
  var rng = random.new(seed)
  one = halves([1.0])  // This gives even a vector of zeros a cosine.
  a = samples.vector(edit rng, kind, size) + one
  b = samples.vector(edit rng, kind, size) + one
  for found in [cosine(a, b), distance(a, b)] { expect_printed_range_holds(found) }
}

fn expect_printed_range_holds(found: Estimate) {
  // `is_bounded` lets the exact answer be this far to either side of the value.
  reach = 0.9 * F64(found.bound)
  (value, bound) = read_printed(found)
  expect (value - F64(found.value)).abs() + reach <= bound

  // Nor may the text get there by overstating the bound.
  expect F32(bound) == found.bound
}

test "each failure says what's wrong" {
  expect "{SizeMismatch { left: 3, right: 4 }}" == "one vector has 3 entries, and the other has 4"
  expect "{NotFinite { index: 7 }}" == "entry 7 is an infinity or a NaN"
  expect "{RowNotFinite { row: 2, column: 7 }}" == "entry 7 of row 2 is an infinity or a NaN"
  expect "{BadShape { entries: 3, columns: 2 }}" == "3 entries can't be divided into rows of 2"
  expect "{ZeroVector { which: :second }}"
    == "the second vector has no cosine, since it's all zeros"
  expect "{NegativeCount { count: -1 }}" == "can't search for -1 rows"
  expect "{BadPlaces { places: 16 }}" == "an estimate can be shown to 0 to 15 places, and not 16"
  expect "{BadEstimate {}}" == "the estimate has an infinity, a NaN or a negative bound"
}
