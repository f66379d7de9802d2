// Says which of two rows is truly better, in whole numbers of any size, and proves that their
// merits agree with that.

import half { F16 }
import ../internal/exact
import ./difference_error
import ./entries { are_finite }
import ./every_half
import ./tally

// The true dot product, in multiples of 2^-48.
pub spec fn dot(a: [F16], b: [F16]) -> Int { tally.of_first(a, b, a.size).total }

pub spec fn is_nearer(a: [F16], b: [F16], query: [F16]) -> Bool {
  difference_error.of_first(a, query, a.size) < difference_error.of_first(b, query, b.size)
}

pub spec fn has_larger_cosine(a: [F16], b: [F16], query: [F16]) -> Bool {
  exceeds(dot(a, query), dot(a, a), dot(b, query), dot(b, b))
}

// Says that x / √m > y / √n, by squaring each side without losing its sign.
pub spec fn exceeds(x: Int, m: Int, y: Int, n: Int) -> Bool { x * x.abs() * n > y * y.abs() * m }

pub spec fn distance_merit(row: [F16], query: [F16]) -> Int { 2 * dot(row, query) - dot(row, row) }

pub spec fn cosine_merit(row: [F16], query: [F16]) -> Int { ratio(dot(row, query), dot(row, row)) }

// No dot product is this large.
pub spec fn dot_limit() -> Int { 1 << 138 }

pub spec fn ratio(dot: Int, squares: Int) -> Int {
  if dot == 0 or squares <= 0 { return 0 }
  size = dot * dot * (1 << 276) / squares
  if dot < 0 { -size } else { size }
}

pub proof fn dot_is_in_range(a: [F16], b: [F16]) {
  require a.size == b.size, a.size <= 1 << 48

  claim dot(a, b).abs() < dot_limit(), 0 <= dot(a, a) < dot_limit()
  claim (dot(a, a) == 0) == a.all(exact.is_zero), if dot(a, a) == 0 { dot(a, b) == 0 }

  tally.squares_are_positive(a, b, a.size)
}

pub proof fn distance_merits_agree(a: [F16], b: [F16], query: [F16]) {
  require are_finite(a, query), are_finite(b, query)

  claim (distance_merit(a, query) > distance_merit(b, query)) == is_nearer(a, b, query)

  // Each squared distance is the query's squares less the row's merit.
  squares_expand(a, query, a.size)
  squares_expand(b, query, b.size)
}

proof fn squares_expand(a: [F16], b: [F16], count: Int) {
  require are_finite(a, b), 0 <= count <= a.size

  claim difference_error.of_first(a, b, count)
    == tally.of_first(a, a, count).total
      - 2 * tally.of_first(a, b, count).total
      + tally.of_first(b, b, count).total

  if count > 0 {
    squares_expand(a, b, count - 1)
    square_expands(a[count - 1], b[count - 1])
  }
}

proof fn square_expands(x: F16, y: F16) {
  require exact.is_finite(x), exact.is_finite(y)

  claim difference_error.square(x, y)
    == tally.product(x, x).total - 2 * tally.product(x, y).total + tally.product(y, y).total

  every_half.value_of(x)
  every_half.value_of(y)
}

pub proof fn cosine_merits_agree(a: [F16], b: [F16], query: [F16]) {
  require a.size == query.size, b.size == query.size, query.size <= 1 << 48
  require not a.all(exact.is_zero), not b.all(exact.is_zero)

  claim (cosine_merit(a, query) > cosine_merit(b, query)) == has_larger_cosine(a, b, query)

  dot_is_in_range(a, query)
  dot_is_in_range(b, query)
  ratios_agree(dot(a, query), dot(a, a), dot(b, query), dot(b, b))
}

proof fn ratios_agree(x: Int, m: Int, y: Int, n: Int) {
  require 0 < m < dot_limit(), 0 < n < dot_limit()

  claim (ratio(x, m) > ratio(y, n)) == exceeds(x, m, y, n)

  quotients_agree(x * x, m, y * y, n, 1 << 276)
  quotients_agree(y * y, n, x * x, m, 1 << 276)
}

// Fractions that differ do so by at least 1 / (m × n), so rounding them down keeps them apart.
proof fn quotients_agree(p: Int, m: Int, q: Int, n: Int, scale: Int) {
  require p >= 0, q >= 0, m > 0, n > 0, m * n <= scale

  claim (p * scale / m > q * scale / n) == (p * n > q * m)

  (left, right) = (p * scale / m, q * scale / n)
  prove left * m <= p * scale < (left + 1) * m
}
