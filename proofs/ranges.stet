// Proves that the ranges of a search's estimates never put two rows in the wrong order, and so that
// the rows that it chooses by their merits are truly the best.

part of half_dot

spec fn Measure.modeled(self, row: [F16], query: [F16]) -> Estimate {
  match self {
    :dot_product => modeled_dot(row, query)
    :cosine => if model.totals(row, row).total() == 0.0 {
      no_cosine
    } else {
      modeled_cosine(row, query)
    }
    :distance => modeled_distance(row, query)
  }
}

spec fn Matrix.are_modeled(self, estimates: [Estimate], query: [F16], measure: Measure) -> Bool {
  estimates.size == @rows
    and query.size == @columns
    and every i in 0..@rows { identical(estimates[i], measure.modeled(@row(i), query)) }
}

spec fn Measure.accepts(self, query: [F16]) -> Bool {
  is_sharply_covered(query.size)
    and query.all(exact.is_finite)
    and not (self == :cosine and query.all(exact.is_zero))
}

spec fn Measure.scores(self, row: [F16], query: [F16]) -> Bool {
  are_finite(row, query) and not (self == :cosine and row.all(exact.is_zero))
}

proof fn bad_estimates_show(matrix: Matrix, query: [F16], measure: Measure, estimates: [Estimate]) {
  require matrix.are_modeled(estimates, query, measure)

  claim if measure.accepts(query) { shows_bad_rows(matrix, estimates) }

  if measure.accepts(query) {
    prove every i in 0..matrix.rows {
      estimates[i].value.is_finite() == matrix.row(i).all(exact.is_finite)
    } by {
      bad_estimate_shows(measure, matrix.row(i), query)
    }
  }
}

proof fn bad_estimate_shows(measure: Measure, row: [F16], query: [F16]) {
  require measure.accepts(query), row.size == query.size

  claim measure.modeled(row, query).value.is_finite() == row.all(exact.is_finite)

  match measure {
    :dot_product => dot_is_right(row, query)
    :cosine => {
      not_finite.spoils_total(row, row)
      cosine_is_right(row, query)
    }
    :distance => distance_is_right(row, query)
  }
}

// The true score as a float, for which higher is better.
spec fn Measure.true_score(self, row: [F16], query: [F16]) -> F64 {
  match self {
    :dot_product => true_sums(row, query).total
    :cosine => true_cosine(row, query)
    :distance => -true_distance(row, query)
  }
}

// This is far more than the true score lost in becoming a float.
spec fn Measure.margin(self, score: F64) -> F64 {
  if self == :cosine { 1e-8 } else { 1e-9 * score.abs() }
}

spec fn Measure.encloses(self, estimate: Estimate, score: F64) -> Bool {
  @has_range(estimate)
    and @at_worst(estimate) <= score - @margin(score)
    and score + @margin(score) <= @at_best(estimate)
}

spec fn Measure.may_be_in_order(self, low: F64, high: F64) -> Bool {
  low - @margin(low) <= high + @margin(high)
}

proof fn estimate_encloses(measure: Measure, row: [F16], query: [F16]) {
  require measure.accepts(query), are_finite(row, query)

  spec estimate = measure.modeled(row, query)
  spec score = measure.true_score(row, query)
  claim measure.has_range(estimate), measure.has_score(estimate) == measure.scores(row, query)
  claim if measure.has_score(estimate) { measure.encloses(estimate, score) }

  match measure {
    :dot_product => {
      dot_is_right(row, query)
      tally.sums_are_in_range(tally.of_first(row, query, row.size))
      dot_encloses(estimate, true_sums(row, query))
    }
    :cosine => {
      cosine_is_right(row, query)
      if not row.all(exact.is_zero) { cosine_encloses(estimate, score) }
    }
    :distance => {
      distance_is_right(row, query)
      distance_encloses(estimate, true_distance(row, query))
    }
  }
}

proof fn dot_encloses(estimate: Estimate, sums: exact.Sums) {
  require tally.is_in_range(sums),
    estimate.value.is_finite(),
    is_bounded(estimate, sums.total, sums.magnitude)

  claim Measure.dot_product.encloses(estimate, sums.total)

  range_encloses(F64(estimate.value), F64(estimate.bound), sums.total, sums.magnitude)
}

proof fn distance_encloses(estimate: Estimate, length: F64) {
  require tally.is_size(length), estimate.value.is_finite(), is_bounded(estimate, length, length)

  claim Measure.distance.encloses(estimate, -length)

  negated_range_encloses(F64(estimate.value), F64(estimate.bound), length)
}

proof fn range_encloses(value: F64, bound: F64, score: F64, scale: F64) {
  spec stated = scale / 8_388_608.0

  require tally.is_size(scale), score.abs() <= scale * 1.000000001, value.abs() <= 1e39
  require (value - score).abs() <= 0.9 * bound, (bound - stated).abs() <= stated * 0.00003

  claim -1e40 <= value - bound <= value + bound <= 1e40
  claim value - bound <= score - 1e-9 * score.abs() and score + 1e-9 * score.abs() <= value + bound

  if scale == 0.0 {
    prove bound == 0.0 and score == 0.0 and value == 0.0
  } else {
    prove 1e-7 * scale <= bound <= 2e-7 * scale
  }
}

proof fn negated_range_encloses(value: F64, bound: F64, length: F64) {
  spec stated = length / 8_388_608.0

  require tally.is_size(length), value.abs() <= 1e39
  require (value - length).abs() <= 0.9 * bound, (bound - stated).abs() <= stated * 0.00003

  spec margin = 1e-9 * (-length).abs()
  claim -1e40 <= -value - bound <= -value + bound <= 1e40
  claim -value - bound <= -length - margin and -length + margin <= -value + bound

  if length == 0.0 {
    prove bound == 0.0 and value == 0.0
  } else {
    prove 1e-7 * length <= bound <= 2e-7 * length
  }
}

proof fn cosine_encloses(estimate: Estimate, cosine: F64) {
  require cosine_error.is_unit(cosine), is_near_cosine(estimate, cosine)

  claim Measure.cosine.encloses(estimate, cosine), Measure.cosine.has_score(estimate)
}

proof fn merits_agree(measure: Measure, a: [F16], b: [F16], query: [F16]) {
  require measure.accepts(query), measure.scores(a, query), measure.scores(b, query)

  claim (measure.true_merit(a, query) > measure.true_merit(b, query))
    == measure.prefers(a, b, query)

  true_order.distance_merits_agree(a, b, query)
  if measure == :cosine { true_order.cosine_merits_agree(a, b, query) }
}

proof fn scores_keep_order(measure: Measure, a: [F16], b: [F16], query: [F16]) {
  require measure.accepts(query),
    measure.scores(a, query),
    measure.scores(b, query),
    not measure.prefers(a, b, query)

  spec low = measure.true_score(a, query)
  spec high = measure.true_score(b, query)
  claim measure.may_be_in_order(low, high)

  match measure {
    :dot_product => dots_keep_order(true_order.dot(a, query), true_order.dot(b, query))
    :cosine => {
      cosine_is_right(a, query)
      cosine_is_right(b, query)
      cosine_error.cosines_keep_order(a, b, query)
      cosines_have_margin(low, high)
    }
    :distance => {
      (far, near) =
        (difference_error.of_first(a, query, a.size), difference_error.of_first(b, query, b.size))
      tally.sizes_add_up(near, far - near)
      roots_have_margin(
        tally.size_to_float(near),
        tally.size_to_float(far - near),
        tally.size_to_float(far),
      )
    }
  }
}

proof fn dots_keep_order(low: Int, high: Int) {
  require -(1 << 119) < low <= high < 1 << 119

  claim Measure.dot_product.may_be_in_order(tally.to_float(low), tally.to_float(high))

  (less, more) = (min(low.abs(), high.abs()), max(low.abs(), high.abs()))
  tally.sizes_add_up(less, more - less)
  sizes_have_margin(
    tally.size_to_float(less),
    tally.size_to_float(more - less),
    tally.size_to_float(more),
  )
}

proof fn sizes_have_margin(less: F64, rest: F64, more: F64) {
  require tally.is_sum(less, rest, more)

  spec measure = Measure.dot_product
  claim measure.may_be_in_order(less, more), measure.may_be_in_order(-more, -less)
  claim measure.may_be_in_order(-less, more), measure.may_be_in_order(-more, less)
}

proof fn roots_have_margin(near: F64, rest: F64, far: F64) {
  require tally.is_sum(near, rest, far)

  claim Measure.distance.may_be_in_order(-far.sqrt(), -near.sqrt())

  prove near.sqrt() <= far.sqrt() * 1.00000000001
}

proof fn cosines_have_margin(low: F64, high: F64) {
  require cosine_error.is_unit(low), cosine_error.is_unit(high), low <= high + 1e-8

  claim Measure.cosine.may_be_in_order(low, high)
}

proof fn estimates_keep_order(measure: Measure, a: [F16], b: [F16], query: [F16]) {
  require measure.accepts(query), are_finite(a, query), are_finite(b, query)

  spec worse = measure.modeled(a, query)
  spec better = measure.modeled(b, query)
  claim if measure.has_score(worse)
      and measure.has_score(better)
      and measure.at_best(worse) < measure.at_worst(better) {
    measure.true_merit(a, query) < measure.true_merit(b, query)
  }

  estimate_encloses(measure, a, query)
  estimate_encloses(measure, b, query)
  if measure.scores(a, query) and measure.scores(b, query) {
    merits_agree(measure, b, a, query)
    if not measure.prefers(b, a, query) { scores_keep_order(measure, b, a, query) }
  }
}

proof fn estimates_are_sound(
  matrix: Matrix,
  query: [F16],
  measure: Measure,
  estimates: [Estimate],
) {
  require measure.accepts(query), matrix.are_modeled(estimates, query, measure)
  require every estimate in estimates { estimate.value.is_finite() }

  spec merit_of = matrix.true_merits(query, measure)
  claim are_sound(estimates, measure, merit_of)
  claim every i in 0..matrix.rows {
    are_finite(matrix.row(i), query)
      and measure.has_score(estimates[i]) == matrix.competes(i, measure)
  }

  bad_estimates_show(matrix, query, measure, estimates)
  prove every i in 0..matrix.rows {
    measure.has_range(estimates[i])
      and measure.has_score(estimates[i]) == matrix.competes(i, measure)
  } by {
    estimate_encloses(measure, matrix.row(i), query)
  }

  prove every i in 0..matrix.rows {
    every j in 0..matrix.rows {
      if measure.has_score(estimates[i])
          and measure.has_score(estimates[j])
          and measure.at_best(estimates[i]) < measure.at_worst(estimates[j]) {
        merit_of[i] < merit_of[j]
      }
    }
  } by {
    estimates_keep_order(measure, matrix.row(i), matrix.row(j), query)
  }
}

proof fn matches_are_best(
  matrix: Matrix,
  query: [F16],
  measure: Measure,
  estimates: [Estimate],
  rows: [Size],
  found: [Match],
  count: Int,
) {
  spec merit_of = matrix.true_merits(query, measure)

  require measure.accepts(query), estimates.size == matrix.rows, found.size == rows.size <= count
  require every i in 0..matrix.rows {
    are_finite(matrix.row(i), query)
      and measure.has_score(estimates[i]) == matrix.competes(i, measure)
  }

  require every i in 0..rows.size {
    found[i].row == rows[i] < matrix.rows and measure.has_score(estimates[rows[i]])
  }

  require is_in_order(merit_of, rows), leaves_out_worse(rows, estimates, measure, merit_of, count)

  claim matrix.are_best(found, query, measure, count)

  prove every a in 0..matrix.rows {
    every b in 0..matrix.rows {
      if matrix.competes(a, measure)
          and matrix.competes(b, measure)
          and is_ahead_by_merit(merit_of, a, b) {
        matrix.is_ahead(a, b, query, measure)
      }
    }
  } by {
    merits_agree(measure, matrix.row(a), matrix.row(b), query)
  }
}
