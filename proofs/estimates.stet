// Proves that the estimates made from the kernel's sums keep the package's rules, for a vector and
// for the rows of a matrix.

part of half_dot

proof fn dot_is_right(a: [F16], b: [F16]) {
  require a.size == b.size

  spec estimate = modeled_dot(a, b)
  spec sums = true_sums(a, b)
  claim if givens.hold() and estimate.value.is_finite() { are_finite(a, b) }
  claim if is_covered(a.size) and are_finite(a, b) {
    estimate.value.is_finite()
      and is_bounded(estimate, sums.total, sums.magnitude)
      and (a.size > sharp_size_limit or is_sharp(estimate, sums.total, sums.magnitude))
  }

  totals = model.totals(a, b)
  not_finite.spoils_total(a, b)
  if is_covered(a.size) and are_finite(a, b) {
    total_error.totals_are_near(a, b)
    dot_is_rounded(kernel.Sums { total: totals.total(), magnitude: totals.magnitude }, sums)
  }
}

proof fn dot_is_rounded(found: kernel.Sums, sums: exact.Sums) {
  spec scale = sums.magnitude

  require tally.is_in_range(sums), found.total.abs() <= 1e23, found.magnitude.abs() <= 1e23
  require is_near(found.total, sums.total, 4e-8 * scale),
    is_near(found.magnitude, scale, 1.61e-5 * scale)

  claim dot_from(found).value.is_finite()
  claim is_bounded(dot_from(found), sums.total, scale)
  claim if is_near(found.total, sums.total, 5.8e-10 * scale) {
    is_sharp(dot_from(found), sums.total, scale)
  }

  if scale != 0.0 {
    value_is_near(found.total, sums.total, scale)
    bound_is_near(found.magnitude, scale)
  }
}

proof fn value_is_near(found: F64, total: F64, scale: F64) {
  require rounding.is_scale(scale), rounding.is_true_sum(total, scale)
  require found.abs() <= 1e23, is_near(found, total, 4e-8 * scale)

  spec error = (F64(F32(found)) - total).abs()
  claim error <= 1e-7 * scale by { cases found >= 0.0 }
  claim if is_near(found, total, 5.8e-10 * scale) {
    error <= (total.abs() + scale / 100.0) / 16_777_216.0
  } by {
    cases found >= 0.0
    cases total >= 0.0
  }
}

proof fn bound_is_near(found: F64, scale: F64) {
  require rounding.is_scale(scale), found.abs() <= 1e23, is_near(found, scale, 1.61e-5 * scale)

  spec bound = F64(bound_for(F32(found)))
  spec stated = scale / 8_388_608.0
  claim (bound - stated).abs() <= stated * 0.00003, 1e-7 * scale <= 0.9 * bound

  prove 2e-15 <= found <= 2e22
}

proof fn norm_is_right(xs: [F16]) {
  spec estimate = modeled_norm(xs)
  spec length = true_sums(xs, xs).total.sqrt()
  claim if givens.hold() and estimate.value.is_finite() { xs.all(exact.is_finite) }
  claim if is_covered(xs.size) and xs.all(exact.is_finite) {
    estimate.value.is_finite()
      and is_bounded(estimate, length, length)
      and (xs.size > sharp_size_limit or is_sharp(estimate, length, length))
      and (estimate.value == 0.0) == xs.all(exact.is_zero)
  }

  not_finite.spoils_total(xs, xs)
  if is_covered(xs.size) and xs.all(exact.is_finite) {
    total_error.totals_are_near(xs, xs)
    tally.squares_are_positive(xs, xs, xs.size)
    tally.sums_are_in_range(tally.of_first(xs, xs, xs.size))
    norm_is_rounded(model.totals(xs, xs).total(), true_sums(xs, xs).total)
  }
}

proof fn norm_is_rounded(found: F64, squares: F64) {
  require squares == 0.0 or rounding.is_scale(squares)
  require found.abs() <= 1e23, is_near(found, squares, 4e-8 * squares)

  spec length = squares.sqrt()
  claim norm_from(found).value.is_finite(), (norm_from(found).value == 0.0) == (squares == 0.0)
  claim is_bounded(norm_from(found), length, length)
  claim if is_near(found, squares, 5.8e-10 * squares) { is_sharp(norm_from(found), length, length) }

  if squares == 0.0 {
    prove found == 0.0
    prove found.sqrt() == 0.0 and length == 0.0
  } else {
    roots_are_near(found, squares)
  }
}

proof fn roots_are_near(found: F64, squares: F64) {
  require rounding.is_scale(squares), found.abs() <= 1e23, is_near(found, squares, 4e-8 * squares)

  spec length = squares.sqrt()
  claim 5e-8 <= length <= 2e11, 5e-8 <= found.sqrt() <= 2e11
  claim is_near(found.sqrt(), length, 4e-8 * length)
  claim if is_near(found, squares, 5.8e-10 * squares) {
    is_near(found.sqrt(), length, 5.8e-10 * length)
  }
}

proof fn cosine_is_right(a: [F16], b: [F16]) {
  require a.size == b.size

  spec estimate = modeled_cosine(a, b)
  claim if givens.hold() and estimate.value.is_finite() { are_finite(a, b) }
  claim if is_sharply_covered(a.size) and are_finite(a, b) {
    estimate.value.is_finite() == have_cosine(a, b)
      and (model.totals(a, a).total() == 0.0) == a.all(exact.is_zero)
  }

  claim if is_sharply_covered(a.size) and have_cosine(a, b) {
    is_true_cosine(estimate, a, b) and cosine_error.is_unit(true_cosine(a, b))
  }

  not_finite.spoils_total(a, b)
  cosine_needs_numbers(
    model.totals(a, b).total(),
    model.totals(a, a).total(),
    model.totals(b, b).total(),
  )
  if is_sharply_covered(a.size) and are_finite(a, b) {
    cosine_error.squares_are_near(a)
    cosine_error.squares_are_near(b)
    if have_cosine(a, b) {
      cosine_error.cosine_is_near(a, b)
      cosine_is_rounded(cosine_error.found_cosine(a, b), true_cosine(a, b))
    }
  }
}

proof fn cosine_needs_numbers(products: F64, a_squares: F64, b_squares: F64) {
  claim if cosine_from(products, a_squares, b_squares).value.is_finite() {
    products.is_finite() and a_squares != 0.0 and b_squares != 0.0
  }
}

proof fn cosine_is_rounded(found: F64, cosine: F64) {
  require cosine_error.is_unit(cosine), found.abs() <= 2.0, is_near(found, cosine, 2e-9)

  claim is_near_cosine(Estimate { value: F32(found), bound: bound_for(1.0) }, cosine)
  claim if cosine >= 0.999999995 { F32(found) == 1.0 }
  claim if cosine <= -0.999999995 { F32(found) == -1.0 }
}

proof fn distance_is_right(a: [F16], b: [F16]) {
  require a.size == b.size

  spec estimate = modeled_distance(a, b)
  spec length = true_distance(a, b)
  claim if estimate.value.is_finite() { are_finite(a, b) }
  claim if a.size <= size_limit and are_finite(a, b) {
    estimate.value.is_finite()
      and is_estimate_of(estimate, length, length)
      and (estimate.value == 0.0) == are_equal(a, b)
  }

  difference_error.bad_entry_spoils_total(a, b)
  if a.size <= size_limit and are_finite(a, b) {
    difference_error.total_is_near(a, b)
    differences_are_positive(a, b, a.size)
    norm_is_rounded(difference_model.total(a, b), difference_error.true_total(a, b))
  }
}

proof fn differences_are_positive(a: [F16], b: [F16], count: Int) {
  require are_finite(a, b), 0 <= count <= a.size

  claim (difference_error.of_first(a, b, count) == 0)
    == every i in 0..count { exact.units(a[i]) == exact.units(b[i]) }

  if count > 0 { differences_are_positive(a, b, count - 1) }
}

// Says that the estimates that aren't finite are just those of the rows that aren't.
spec fn shows_bad_rows(matrix: Matrix, estimates: [Estimate]) -> Bool {
  estimates.size == matrix.rows and every i in 0..matrix.rows {
    estimates[i].value.is_finite() == matrix.row(i).all(exact.is_finite)
  }
}

proof fn bad_dots_show(matrix: Matrix, query: [F16], estimates: [Estimate]) {
  require query.size == matrix.columns, query.all(exact.is_finite), estimates.size == matrix.rows
  require every i in 0..matrix.rows { identical(estimates[i], modeled_dot(matrix.row(i), query)) }

  claim if is_covered(matrix.columns) { shows_bad_rows(matrix, estimates) }

  if is_covered(matrix.columns) {
    prove every i in 0..matrix.rows {
      estimates[i].value.is_finite() == matrix.row(i).all(exact.is_finite)
    } by {
      dot_is_right(matrix.row(i), query)
    }
  }
}

proof fn bad_norms_show(matrix: Matrix, estimates: [Estimate]) {
  require estimates.size == matrix.rows
  require every i in 0..matrix.rows { identical(estimates[i], modeled_norm(matrix.row(i))) }

  claim if is_covered(matrix.columns) { shows_bad_rows(matrix, estimates) }

  if is_covered(matrix.columns) {
    prove every i in 0..matrix.rows {
      estimates[i].value.is_finite() == matrix.row(i).all(exact.is_finite)
    } by {
      norm_is_right(matrix.row(i))
    }
  }
}

proof fn first_rows_are_finite(matrix: Matrix, count: Int) {
  require 0 <= count <= matrix.rows

  claim count * matrix.columns <= matrix.entries.size
  claim (every i in 0..count { matrix.row(i).all(exact.is_finite) })
    == every at in 0..count * matrix.columns { exact.is_finite(matrix.entries[at]) }

  if count > 0 { first_rows_are_finite(matrix, count - 1) }
}
