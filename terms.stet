// The terms that the public calls' claims are written in.
//
// A rule about accuracy is claimed twice, against two versions of the real answer.
// - A proved claim uses the `true_` terms. They're worked out in proofs/, in whole numbers of any
//   size. The claim holds up to a size limit and, except for a distance, rests on the given facts.
// - A tested claim uses the `matches_exact_` terms. They run internal/exact.stet on the calls that
//   the tests make, with no limits and without the given facts.
// So `is_true_cosine` is what's proved of a cosine, and `matches_exact_cosine` is what's tested.
// Each passes its own answer to `is_near_cosine`, which says how near the estimate has to be.

part of half_dot

// Both kinds of claim use this first group.

// Says that `index` is the first place where either vector has an infinity or a NaN.
spec fn is_first_bad(index: Int, a: [F16], b: [F16]) -> Bool {
  0 <= index < min(a.size, b.size)
    and not (exact.is_finite(a[index]) and exact.is_finite(b[index]))
    and every i in 0..index { exact.is_finite(a[i]) and exact.is_finite(b[i]) }
}

// Says that this is the matrix's first infinity or NaN, going row by row.
spec fn Matrix.is_first_bad(self, row: Int, column: Int) -> Bool {
  0 <= column < @columns and is_first_bad(row * @columns + column, @entries, @entries)
}

// Says that both vectors are finite, and that `which` is the first of them to be all zeros.
spec fn is_first_zero(which: Operand, a: [F16], b: [F16]) -> Bool {
  are_finite(a, b)
    and if a.all(exact.is_zero) {
      which == :first
    } else {
      which == :second and b.all(exact.is_zero)
    }
}

// Says that two vectors are equal entry by entry, where -0 equals +0.
spec fn are_equal(a: [F16], b: [F16]) -> Bool {
  a.size == b.size and every i in 0..a.size { exact.units(a[i]) == exact.units(b[i]) }
}

// The scale is what the bound is a multiple of: the sum of the absolute products for a dot product,
// and the answer itself for a norm or a distance.
spec fn is_estimate_of(estimate: Estimate, answer: F64, scale: F64) -> Bool {
  is_bounded(estimate, answer, scale) and is_sharp(estimate, answer, scale)
}

// Says that the bound holds, and that it's 2^-23 of the scale, to within 0.003%. A tenth of it is
// kept spare, since `answer` has itself been rounded to an F64.
spec fn is_bounded(estimate: Estimate, answer: F64, scale: F64) -> Bool {
  bound = F64(estimate.bound)
  stated = scale / 8_388_608.0
  (F64(estimate.value) - answer).abs() <= 0.9 * bound and (bound - stated).abs() <= stated * 0.00003
}

// Says that the error is only the last rounding, and a hundredth of a unit roundoff for the rest.
spec fn is_sharp(estimate: Estimate, answer: F64, scale: F64) -> Bool {
  (F64(estimate.value) - answer).abs() <= (answer.abs() + scale / 100.0) / 16_777_216.0
}

// Says that the bound is 2^-23, and that the value is in range and well within it of the answer.
spec fn is_near_cosine(estimate: Estimate, answer: F64) -> Bool {
  F64(estimate.bound) == 1.0 / 8_388_608.0
    and -1.0 <= estimate.value <= 1.0
    and (F64(estimate.value) - answer).abs() <= 1.05 / 16_777_216.0
}

// Only the tested claims use the next four.

spec fn matches_exact_dot(estimate: Estimate, a: [F16], b: [F16]) -> Bool {
  sums = exact.sums(a, b)
  is_estimate_of(estimate, sums.total, sums.magnitude)
}

spec fn matches_exact_norm(estimate: Estimate, xs: [F16]) -> Bool {
  length = exact.sums(xs, xs).total.sqrt()
  is_estimate_of(estimate, length, length)
}

spec fn matches_exact_distance(estimate: Estimate, a: [F16], b: [F16]) -> Bool {
  length = exact.distance(a, b)
  is_estimate_of(estimate, length, length)
}

spec fn matches_exact_cosine(estimate: Estimate, a: [F16], b: [F16]) -> Bool {
  is_near_cosine(estimate, exact.cosine(a, b))
}

// Only the proved claims use the rest.

// Says that the given facts hold, and that there are few enough entries to prove the bound.
spec fn is_covered(size: Int) -> Bool { givens.hold() and size <= size_limit }

// The same, with the lower limit that's needed for a cosine and for a search's order.
spec fn is_sharply_covered(size: Int) -> Bool { givens.hold() and size <= sharp_size_limit }

spec fn true_sums(a: [F16], b: [F16]) -> exact.Sums { tally.of_first(a, b, a.size).sums() }

spec fn true_distance(a: [F16], b: [F16]) -> F64 { difference_error.true_total(a, b).sqrt() }

// Says that the estimate is near the true cosine, and is exactly 1 or -1 for parallel vectors.
spec fn is_true_cosine(estimate: Estimate, a: [F16], b: [F16]) -> Bool {
  is_near_cosine(estimate, true_cosine(a, b))
    and (not cosine_error.are_parallel(a, b)
      or estimate.value == if true_order.dot(a, b) > 0 { 1.0 } else { -1.0 })
}

// These are the very bits that each call returns, and not the real answer. They let a proof compare
// two calls, and reason about one without the kernel's code.
spec fn modeled_dot(a: [F16], b: [F16]) -> Estimate {
  totals = model.totals(a, b)
  dot_from(kernel.Sums { total: totals.total(), magnitude: totals.magnitude })
}

spec fn modeled_norm(xs: [F16]) -> Estimate { norm_from(model.totals(xs, xs).total()) }

spec fn modeled_cosine(a: [F16], b: [F16]) -> Estimate {
  cosine_from(model.totals(a, b).total(), model.totals(a, a).total(), model.totals(b, b).total())
}

spec fn modeled_distance(a: [F16], b: [F16]) -> Estimate { norm_from(difference_model.total(a, b)) }

// Says that the call for one vector gives just this estimate.
spec fn Measure.gives(self, estimate: Estimate, row: [F16], query: [F16]) -> Bool {
  match self {
    :dot_product => dot(row, query) returns alone and identical(estimate, alone)
    :cosine => cosine(row, query) returns alone and identical(estimate, alone)
    :distance => distance(row, query) returns alone and identical(estimate, alone)
  }
}

// Says that each match is ahead of the next ones. Any other row is one that cosine passes over, or
// there's no room for it and all the matches are ahead of it.
spec fn Matrix.are_best(self, found: [Match], query: [F16], measure: Measure, count: Int) -> Bool {
  found.size <= count
    and (every hit in found { @competes(hit.row, measure) })
    and (every i in 0..found.size {
      every j in 0..i { @is_ahead(found[j].row, found[i].row, query, measure) }
    })
    and every row in 0..@rows {
      if @competes(row, measure) and not any hit in found { hit.row == row } {
        found.size == count and every hit in found { @is_ahead(hit.row, row, query, measure) }
      }
    }
}

spec fn Matrix.competes(self, row: Int, measure: Measure) -> Bool {
  0 <= row < @rows and not (measure == :cosine and @row(row).all(exact.is_zero))
}

spec fn Matrix.is_ahead(self, a: Int, b: Int, query: [F16], measure: Measure) -> Bool {
  0 <= a < @rows
    and 0 <= b < @rows
    and (measure.prefers(@row(a), @row(b), query)
      or (a < b and not measure.prefers(@row(b), @row(a), query)))
}

// Says that the exact real score of `a` is better than that of `b`.
spec fn Measure.prefers(self, a: [F16], b: [F16], query: [F16]) -> Bool {
  match self {
    :dot_product => true_order.dot(a, query) > true_order.dot(b, query)
    :cosine => true_order.has_larger_cosine(a, b, query)
    :distance => true_order.is_nearer(a, b, query)
  }
}
