// Proves how near a quotient of the kernel's sums is to the true cosine, and that true cosines are
// in the same order as floats as they are exactly.

import half { F16 }
import ../internal/exact
import ./entries { are_finite }
import ./givens
import ./model
import ./products { is_factor, is_float_factor, is_within }
import ./rounding { is_near }
import ./tally { size_to_float }
import ./total_error { sharp_size_limit }
import ./true_order { dot }

pub spec fn have_cosine(a: [F16], b: [F16]) -> Bool {
  are_finite(a, b) and not a.all(exact.is_zero) and not b.all(exact.is_zero)
}

// This is within a few parts in 10^15 of the real one.
pub spec fn true_cosine(a: [F16], b: [F16]) -> F64 { cosine_of(dot(a, b), dot(a, a), dot(b, b)) }

pub spec fn found_cosine(a: [F16], b: [F16]) -> F64 {
  quotient(model.totals(a, b).total(), model.totals(a, a).total(), model.totals(b, b).total())
}

// Two vectors are multiples of each other just when this holds.
pub spec fn are_parallel(a: [F16], b: [F16]) -> Bool {
  dot(a, b) * dot(a, b) == dot(a, a) * dot(b, b)
}

pub spec fn is_unit(cosine: F64) -> Bool { cosine.abs() <= 1.000000005 }

pub proof fn cosine_is_near(a: [F16], b: [F16]) {
  require givens.hold(), have_cosine(a, b), a.size <= sharp_size_limit

  spec wanted = true_cosine(a, b)
  claim is_unit(wanted), found_cosine(a, b).abs() <= 2.0, is_near(found_cosine(a, b), wanted, 2e-9)
  claim if are_parallel(a, b) {
    if dot(a, b) > 0 { wanted >= 0.999999995 } else { wanted <= -0.999999995 }
  }

  (both, left, right) = (tally.of_first(a, b, a.size), dot(a, a), dot(b, b))
  sums_are_factors(a, b)
  total_error.totals_are_near(a, b)
  squares_are_near(a)
  squares_are_near(b)
  products.factor_is_in_range(left)
  size_is_under_norms(both.magnitude, left, right)
  (x, y) = (size_to_float(left), size_to_float(right))
  (found_x, found_y) = (model.totals(a, a).total(), model.totals(b, b).total())
  norms_are_near(found_x, found_y, x, y)
  quotient_is_near(
    model.totals(a, b).total(),
    norms(found_x, found_y),
    both.sums().total,
    both.sums().magnitude,
    norms(x, y),
  )
  tally.size_is_in_range(both.total.abs())
  if both.total < 0 {
    sign_moves_out(found_cosine(a, b), size_to_float(-both.total), norms(x, y))
  }

  if are_parallel(a, b) { parallel_is_unit(both.total, left, right) }
}

pub proof fn cosines_keep_order(a: [F16], b: [F16], query: [F16]) {
  require have_cosine(a, query), have_cosine(b, query), query.size <= sharp_size_limit
  require is_unit(true_cosine(a, query)), is_unit(true_cosine(b, query))
  require not true_order.has_larger_cosine(a, b, query)

  claim true_cosine(a, query) <= true_cosine(b, query) + 1e-8

  sums_are_factors(a, query)
  sums_are_factors(b, query)
  (x, m, y, n, q) = (dot(a, query), dot(a, a), dot(b, query), dot(b, b), dot(query, query))
  cosine_has_sign(x, m, q)

  // If the signs are the same, the squares decide, in opposite ways for the two signs.
  if x > 0 {
    prove y > 0 and x * x * n <= y * y * m
    sizes_keep_order(x, m, y, n, q)
  } else if y < 0 {
    prove x < 0 and (-y) * (-y) * m <= (-x) * (-x) * n
    sizes_keep_order(-y, n, -x, m, q)
  }

  order_has_slack(
    cosine_of(x, m, q),
    cosine_of(y, n, q),
    size_cosine(x.abs(), m, q),
    size_cosine(y.abs(), n, q),
  )
}

// The kernel's sum of squares is zero just when the entries are.
pub proof fn squares_are_near(xs: [F16]) {
  require givens.hold(), xs.all(exact.is_finite), xs.size <= sharp_size_limit

  spec found = model.totals(xs, xs).total()
  spec wanted = size_to_float(dot(xs, xs))
  claim found.abs() <= 1e23,
    is_near(found, wanted, 5.8e-10 * wanted),
    (found == 0.0) == xs.all(exact.is_zero)

  total_error.totals_are_near(xs, xs)
  cauchy_schwarz(xs, xs, xs.size)
  true_order.dot_is_in_range(xs, xs)
  zero_stays_zero(found, wanted)
}

proof fn zero_stays_zero(found: F64, wanted: F64) {
  require tally.is_size(wanted), found.abs() <= 1e23, is_near(found, wanted, 5.8e-10 * wanted)

  claim (found == 0.0) == (wanted == 0.0)
}

spec fn norms(x: F64, y: F64) -> F64 { x.sqrt() * y.sqrt() }

spec fn quotient(total: F64, x: F64, y: F64) -> F64 { total / norms(x, y) }

spec fn cosine_of(total: Int, left: Int, right: Int) -> F64 {
  size = size_cosine(total.abs(), left, right)
  if total < 0 { -size } else { size }
}

spec fn size_cosine(size: Int, left: Int, right: Int) -> F64 {
  quotient(size_to_float(size), size_to_float(left), size_to_float(right))
}

spec fn is_norms(x: F64) -> Bool { 2e-15 <= x <= 2e19 }

proof fn sums_are_factors(a: [F16], b: [F16]) {
  require have_cosine(a, b), a.size <= sharp_size_limit

  spec magnitude = tally.of_first(a, b, a.size).magnitude
  claim is_factor(dot(a, a)),
    is_factor(dot(b, b)),
    dot(a, b).abs() <= magnitude <= products.factor_limit
  claim magnitude * magnitude <= dot(a, a) * dot(b, b)

  true_order.dot_is_in_range(a, b)
  true_order.dot_is_in_range(b, a)
  cauchy_schwarz(a, b, a.size)
}

proof fn cauchy_schwarz(a: [F16], b: [F16], count: Int) {
  require a.size == b.size, 0 <= count <= a.size

  spec magnitude = tally.of_first(a, b, count).magnitude
  spec left = tally.of_first(a, a, count)
  spec right = tally.of_first(b, b, count)
  claim left.total == left.magnitude, right.total == right.magnitude
  claim magnitude * magnitude <= left.total * right.total

  if count > 0 {
    (x, y) = (a[count - 1], b[count - 1])
    cauchy_schwarz(a, b, count - 1)
    product_squares(x, y)
    one_more_product(
      tally.of_first(a, b, count - 1).magnitude,
      tally.of_first(a, a, count - 1).total,
      tally.of_first(b, b, count - 1).total,
      tally.product(x, y).magnitude,
      tally.product(x, x).total,
      tally.product(y, y).total,
    )
  }
}

proof fn product_squares(x: F16, y: F16) {
  spec size = tally.product(x, y).magnitude
  claim tally.product(x, x).total >= 0, tally.product(y, y).total >= 0
  claim size * size == tally.product(x, x).total * tally.product(y, y).total
}

proof fn one_more_product(m: Int, a: Int, b: Int, p: Int, x: Int, y: Int) {
  require m >= 0, a >= 0, b >= 0, p >= 0, x >= 0, y >= 0, m * m <= a * b, p * p == x * y

  claim (m + p) * (m + p) <= (a + x) * (b + y)

  mean_is_larger(m * p, a * y, b * x)
}

proof fn mean_is_larger(root: Int, x: Int, y: Int) {
  require root >= 0, x >= 0, y >= 0, root * root <= x * y

  claim 2 * root <= x + y
}

proof fn size_is_under_norms(size: Int, left: Int, right: Int) {
  require 0 <= size <= products.factor_limit,
    is_factor(left),
    is_factor(right),
    size * size <= left * right

  spec both = norms(size_to_float(left), size_to_float(right))
  claim is_norms(both), size_to_float(size) <= both * 1.000000002

  if size > 0 {
    products.keep_order(1, size, size, 1, left, right)
    factor_cancels(
      size_to_float(1),
      size_to_float(size),
      size_to_float(size),
      size_to_float(left),
      size_to_float(right),
    )
    root_is_under(size_to_float(size), size_to_float(left), size_to_float(right))
  }
}

proof fn factor_cancels(one: F64, a: F64, b: F64, c: F64, d: F64) {
  require is_float_factor(one),
    is_float_factor(a),
    is_float_factor(b),
    is_float_factor(c),
    is_float_factor(d)
  require one * (a * b) <= one * (c * d) * 1.000000002

  claim a * b <= c * d * 1.0000000021

  product_cancels(one, a * b, c * d)
}

proof fn product_cancels(one: F64, x: F64, y: F64) {
  require is_float_factor(one),
    8e-30 <= x <= 2e38,
    8e-30 <= y <= 2e38,
    one * x <= one * y * 1.000000002

  claim x <= y * 1.0000000021

  if x > y * 1.0000000021 { prove one * x >= one * y * 1.00000000205 }
}

proof fn root_is_under(size: F64, x: F64, y: F64) {
  require is_float_factor(size),
    is_float_factor(x),
    is_float_factor(y),
    size * size <= x * y * 1.0000000021

  claim size <= norms(x, y) * 1.000000002
}

proof fn root_is_over(size: F64, x: F64, y: F64) {
  require is_float_factor(size),
    is_float_factor(x),
    is_float_factor(y),
    x * y <= size * size * 1.0000000021

  claim quotient(size, x, y) >= 0.999999995
}

proof fn parallel_is_unit(total: Int, left: Int, right: Int) {
  require total.abs() <= products.factor_limit,
    is_factor(left),
    is_factor(right),
    total * total == left * right

  spec cosine = cosine_of(total, left, right)
  claim if total > 0 { cosine >= 0.999999995 } else { cosine <= -0.999999995 }

  size = total.abs()
  products.keep_order(1, left, right, 1, size, size)
  factor_cancels(
    size_to_float(1),
    size_to_float(left),
    size_to_float(right),
    size_to_float(size),
    size_to_float(size),
  )
  root_is_over(size_to_float(size), size_to_float(left), size_to_float(right))
}

proof fn norms_are_near(found_x: F64, found_y: F64, x: F64, y: F64) {
  require is_float_factor(x), found_x.abs() <= 1e23, is_near(found_x, x, 5.8e-10 * x)
  require is_float_factor(y), found_y.abs() <= 1e23, is_near(found_y, y, 5.8e-10 * y)

  claim is_norms(norms(found_x, found_y)),
    is_within(norms(found_x, found_y), norms(x, y), 1.0000000009)

  root_is_near(found_x, x)
  root_is_near(found_y, y)
}

spec fn is_root(x: F64) -> Bool { 5e-8 <= x <= 4e9 }

proof fn root_is_near(found: F64, x: F64) {
  require is_float_factor(x), found.abs() <= 1e23, is_near(found, x, 5.8e-10 * x)

  claim is_root(found.sqrt()), is_root(x.sqrt()), is_within(found.sqrt(), x.sqrt(), 1.0000000004)
}

proof fn quotient_is_near(found: F64, found_norms: F64, total: F64, magnitude: F64, both: F64) {
  require is_norms(found_norms), is_norms(both), is_within(found_norms, both, 1.0000000009)
  require tally.is_size(magnitude),
    magnitude <= both * 1.000000002,
    total.abs() <= magnitude * 1.000000001
  require found.abs() <= 1e23, is_near(found, total, 5.8e-10 * magnitude)

  claim total.abs() <= both * 1.000000004,
    is_unit(total / both),
    (found / found_norms).abs() <= 2.0,
    is_near(found / found_norms, total / both, 1.8e-9)

  numerator_is_near(found, total, both)
  divisor_is_near(found, found_norms, both)
  errors_add_up(found / found_norms, found / both, total / both)
}

proof fn numerator_is_near(found: F64, total: F64, both: F64) {
  require is_norms(both),
    total.abs() <= both * 1.000000004,
    found.abs() <= 1e23,
    is_near(found, total, 6e-10 * both)

  claim is_unit(total / both), found.abs() <= both * 1.00000001
  claim is_near(found / both, total / both, 7e-10)
}

proof fn divisor_is_near(found: F64, found_norms: F64, both: F64) {
  require is_norms(found_norms),
    is_norms(both),
    is_within(found_norms, both, 1.0000000009),
    found.abs() <= both * 1.00000001

  claim (found / both).abs() <= 2.0, (found / found_norms).abs() <= 2.0
  claim is_near(found / found_norms, found / both, 1e-9)
}

proof fn errors_add_up(x: F64, y: F64, z: F64) {
  require x.abs() <= 2.0, y.abs() <= 2.0, z.abs() <= 2.0, is_near(x, y, 1e-9), is_near(y, z, 7e-10)

  claim is_near(x, z, 1.8e-9)
}

proof fn sign_moves_out(found: F64, size: F64, both: F64) {
  require rounding.is_scale(size), is_norms(both), size <= both * 1.000000004
  require found.abs() <= 2.0, is_near(found, -size / both, 1.8e-9)

  claim is_unit(-(size / both)), is_near(found, -(size / both), 2e-9)
}

proof fn cosine_has_sign(total: Int, left: Int, right: Int) {
  require total.abs() <= products.factor_limit, is_factor(left), is_factor(right)

  spec size = size_cosine(total.abs(), left, right)
  claim size >= 0.0, (size == 0.0) == (total == 0)

  products.factor_is_in_range(left)
}

proof fn sizes_keep_order(x: Int, m: Int, y: Int, n: Int, q: Int) {
  require is_factor(x),
    is_factor(m),
    is_factor(y),
    is_factor(n),
    is_factor(q),
    x * x * n <= y * y * m

  claim size_cosine(x, m, q) <= size_cosine(y, n, q) * 1.000000003

  products.keep_order(n, x, x, m, y, y)
  (a, b, c, d) = (size_to_float(x), size_to_float(m), size_to_float(y), size_to_float(n))
  roots_keep_order(a, b, c, d)
  quotients_keep_order(a, b.sqrt(), c, d.sqrt(), size_to_float(q).sqrt())
}

proof fn roots_keep_order(x: F64, m: F64, y: F64, n: F64) {
  require is_float_factor(x), is_float_factor(m), is_float_factor(y), is_float_factor(n)
  require n * (x * x) <= m * (y * y) * 1.000000002

  claim x * n.sqrt() <= y * m.sqrt() * 1.000000002
}

proof fn quotients_keep_order(x: F64, m: F64, y: F64, n: F64, q: F64) {
  require is_float_factor(x),
    is_float_factor(y),
    is_root(m),
    is_root(n),
    is_root(q),
    x * n <= y * m * 1.000000002

  claim x / (m * q) <= y / (n * q) * 1.000000003
}

proof fn order_has_slack(a: F64, b: F64, x: F64, y: F64) {
  require is_unit(a), is_unit(b), x == a.abs(), y == b.abs()
  require (a <= 0.0 and b >= 0.0)
    or (a >= 0.0 and b >= 0.0 and x <= y * 1.000000003)
    or (a <= 0.0 and b <= 0.0 and y <= x * 1.000000003)

  claim a <= b + 1e-8
}
