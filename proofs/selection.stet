// Proves that a search returns the best rows, so long as an estimate is only below another's whole
// range if its row is truly worse.

part of half_dot

spec fn Measure.true_merit(self, row: [F16], query: [F16]) -> Int {
  match self {
    :dot_product => true_order.dot(row, query)
    :cosine => true_order.cosine_merit(row, query)
    :distance => true_order.distance_merit(row, query)
  }
}

// The merit of each of a matrix's rows.
spec fn Matrix.true_merits(self, query: [F16], measure: Measure) -> [Int] {
  claim result.size == @rows
  claim every i in 0..@rows { result[i] == measure.true_merit(@row(i), query) }

  range_list(0, @rows).map(i => measure.true_merit(@row(i), query))
}

spec fn is_ahead_by_merit(merit_of: [Int], a: Int, b: Int) -> Bool {
  0 <= a < merit_of.size
    and 0 <= b < merit_of.size
    and (merit_of[a] > merit_of[b] or (merit_of[a] == merit_of[b] and a < b))
}

spec fn is_in_order(merit_of: [Int], rows: [Size]) -> Bool {
  every i in 0..rows.size {
    every j in 0..i { is_ahead_by_merit(merit_of, rows[j], rows[i]) }
  }
}

spec fn is_rising(rows: [Size]) -> Bool {
  every i in 0..rows.size {
    every j in 0..i { rows[j] < rows[i] }
  }
}

spec fn are_rising_between(rows: [Size], start: Int, end: Int) -> Bool {
  is_rising(rows) and every row in rows { start <= row < end }
}

spec fn Measure.is_sure_of(self, estimate: Estimate, score: F64) -> Bool {
  @has_score(estimate) and @at_worst(estimate) >= score
}

spec fn Measure.may_reach(self, estimate: Estimate, score: F64) -> Bool {
  @has_score(estimate) and @at_best(estimate) >= score
}

spec fn Measure.has_range(self, estimate: Estimate) -> Bool {
  -1e40 <= @at_worst(estimate) <= @at_best(estimate) <= 1e40
}

spec fn have_ranges(estimates: [Estimate], measure: Measure) -> Bool {
  every estimate in estimates { measure.has_range(estimate) }
}

spec fn is_cutoff(score: F64, estimates: [Estimate], measure: Measure, count: Int) -> Bool {
  score < -1e40
    or (not score.is_nan()
      and estimates.count(estimate => measure.is_sure_of(estimate, score)) >= count)
}

// The rows before `end` that may reach the cutoff, in order.
spec fn contenders(estimates: [Estimate], measure: Measure, cutoff: F64, end: Size) -> [Size] {
  claim every row in result {
    row < min(end, estimates.size) and measure.may_reach(estimates[row], cutoff)
  }

  if not (0 < end <= estimates.size) { return [] }
  earlier = contenders(estimates, measure, cutoff, end - 1)
  if measure.may_reach(estimates[end - 1], cutoff) { earlier + [end - 1] } else { earlier }
}

// Says that `rows` are those that may reach the score, in order.
spec fn are_contenders(rows: [Size], estimates: [Estimate], measure: Measure, score: F64) -> Bool {
  is_rising(rows)
    and (every row in rows {
      row < estimates.size and measure.may_reach(estimates[row], score)
    })
    and every row in 0..estimates.size {
      not measure.may_reach(estimates[row], score) or any found in rows { found == row }
    }
}

spec fn count_sure(rows: [Size], estimates: [Estimate], measure: Measure, score: F64) -> Int {
  rows.count(row => row < estimates.size and measure.is_sure_of(estimates[row], score))
}

// Says that the estimates never put two rows in the wrong order.
spec fn are_sound(estimates: [Estimate], measure: Measure, merit_of: [Int]) -> Bool {
  estimates.size == merit_of.size
    and have_ranges(estimates, measure)
    and every i in 0..estimates.size {
      every j in 0..estimates.size {
        if measure.has_score(estimates[i])
            and measure.has_score(estimates[j])
            and measure.at_best(estimates[i]) < measure.at_worst(estimates[j]) {
          merit_of[i] < merit_of[j]
        }
      }
    }
}

// Says that a row is only left out if there's no room, and all of `best` are ahead of it.
spec fn leaves_out_worse(
  best: [Size],
  estimates: [Estimate],
  measure: Measure,
  merit_of: [Int],
  count: Int,
) -> Bool {
  every row in 0..estimates.size {
    if measure.has_score(estimates[row]) and not any found in best { found == row } {
      best.size == count and every found in best { is_ahead_by_merit(merit_of, found, row) }
    }
  }
}

spec fn rows_of(rated: [RowMerit]) -> [Size] { rated.map(each => each.row) }

spec fn have_merits(rated: [RowMerit], merit_of: [Int]) -> Bool {
  every each in rated {
    each.row < merit_of.size and each.merit.value() == merit_of[each.row]
  }
}

spec fn is_shortlist(best: [RowMerit], merit_of: [Int], count: Int) -> Bool {
  best.size <= count and have_merits(best, merit_of) and is_in_order(merit_of, rows_of(best))
}

spec fn are_distinct(rated: [RowMerit]) -> Bool {
  every i in 0..rated.size {
    every j in 0..i { rated[j].row != rated[i].row }
  }
}

// Says that `rows` rise, from after all the earlier ones to before `end`.
spec fn follow(rows: [Size], earlier: [Size], end: Int) -> Bool {
  is_rising(rows) and every row in rows {
    row < end and every other in earlier { other < row }
  }
}

spec fn count_ahead(rows: [Size], row: Int, merit_of: [Int]) -> Int {
  rows.count(other => is_ahead_by_merit(merit_of, other, row))
}

spec fn are_among(kept: [Size], all: [Size]) -> Bool {
  every row in kept {
    any other in all { other == row }
  }
}

// Says that a search for `count` rows loses nothing by going on with just those that are kept. A
// row is only dropped if that many stay ahead of it, and dropping it moves no other row into the
// best.
spec fn stand_in_for(kept: [Size], all: [Size], merit_of: [Int], count: Int) -> Bool {
  opaque

  are_among(kept, all)
    and (every row in all {
      count_ahead(kept, row, merit_of) >= count or any other in kept { other == row }
    })
    and every row in 0..merit_of.size {
      count_ahead(kept, row, merit_of) >= min(count, count_ahead(all, row, merit_of))
    }
}

proof fn stand_ins_join(
  left: [Size],
  all_left: [Size],
  right: [Size],
  all_right: [Size],
  merit_of: [Int],
  count: Int,
) {
  require stand_in_for(left, all_left, merit_of, count),
    stand_in_for(right, all_right, merit_of, count)

  claim stand_in_for(left + right, all_left + all_right, merit_of, count)
}

proof fn stand_ins_chain(
  after: [Size],
  before: [Size],
  ranked: [Size],
  batch: [Size],
  merit_of: [Int],
  count: Int,
) {
  require stand_in_for(before, ranked, merit_of, count),
    stand_in_for(after, before + batch, merit_of, count)

  claim stand_in_for(after, ranked + batch, merit_of, count)
}

spec fn Matrix.is_deleted(self, row: Int) -> Bool {
  0 <= row < @rows and @row(row).all(exact.is_zero)
}

// These are the rows, without any row of zeros that comes after `count` others.
spec fn Matrix.early_rows(self, rows: [Size], count: Int) -> [Size] {
  last = rows.last() else return []
  earlier = rows[..rows.size - 1]
  is_late = @is_deleted(last) and earlier.count(row => @is_deleted(row)) >= count
  @early_rows(earlier, count) + if is_late { [] } else { [last] }
}

spec fn Matrix.zeros_have_no_merit(self, merit_of: [Int]) -> Bool {
  merit_of.size == @rows and every row in 0..@rows { not @is_deleted(row) or merit_of[row] == 0 }
}

proof fn zeros_tie(matrix: Matrix, query: [F16], measure: Measure) {
  require query.size == matrix.columns

  claim matrix.zeros_have_no_merit(matrix.true_merits(query, measure))

  prove every row in 0..matrix.rows {
    not matrix.is_deleted(row) or measure.true_merit(matrix.row(row), query) == 0
  } by {
    true_order.dot_is_in_range(matrix.row(row), query)
  }
}

proof fn early_rows_stand_in(matrix: Matrix, rows: [Size], merit_of: [Int], count: Int) {
  require count >= 0, is_rising(rows), matrix.zeros_have_no_merit(merit_of)
  decreases rows.size

  spec kept = matrix.early_rows(rows, count)
  claim is_rising(kept), stand_in_for(kept, rows, merit_of, count)
  claim kept.count(row => matrix.is_deleted(row))
    == min(count, rows.count(row => matrix.is_deleted(row)))

  if rows.last() is some(last) {
    earlier = rows[..rows.size - 1]
    before = matrix.early_rows(earlier, count)
    early_rows_stand_in(matrix, earlier, merit_of, count)
    prove rows == earlier + [last]
    prove every row in before { row < last }
    if matrix.is_deleted(last) and earlier.count(row => matrix.is_deleted(row)) >= count {
      prove kept == before
      prove count_ahead(before, last, merit_of) >= before.count(row => matrix.is_deleted(row))
      beaten_row_can_go(before, last, merit_of, count)
      stand_ins_chain(before, before, earlier, [last], merit_of, count)
    } else {
      prove kept == before + [last]
      stand_ins_join(before, earlier, [last], [last], merit_of, count)
    }
  }
}

proof fn beaten_row_can_go(kept: [Size], beaten: Size, merit_of: [Int], count: Int) {
  require count_ahead(kept, beaten, merit_of) >= count

  claim stand_in_for(kept, kept + [beaten], merit_of, count)
}

proof fn sorting_finds_best(
  sorted: [RowMerit],
  best: [RowMerit],
  newcomers: [RowMerit],
  rows: [Size],
  merit_of: [Int],
  count: Int,
) {
  require count >= 0, is_shortlist(best, merit_of, count), have_merits(newcomers, merit_of)
  require follow(rows, rows_of(best), merit_of.size), is_rising(rows_of(newcomers))
  require stand_in_for(rows_of(newcomers), rows, merit_of, count)
  require is_permutation(sorted, best + newcomers), sorted.sorted(comes_before)

  spec first = sorted[..min(count, sorted.size)]
  claim is_shortlist(first, merit_of, count),
    stand_in_for(rows_of(first), rows_of(best) + rows, merit_of, count)

  joined = best + newcomers
  newcomers_join(best, newcomers, rows, merit_of, count)
  sorting_ranks(sorted, joined, merit_of, count)
  first_stand_in(first, sorted, merit_of, count)
}

proof fn newcomers_join(
  best: [RowMerit],
  newcomers: [RowMerit],
  rows: [Size],
  merit_of: [Int],
  count: Int,
) {
  require is_shortlist(best, merit_of, count), have_merits(newcomers, merit_of)
  require follow(rows, rows_of(best), merit_of.size), is_rising(rows_of(newcomers))
  require stand_in_for(rows_of(newcomers), rows, merit_of, count)

  claim have_merits(best + newcomers, merit_of), are_distinct(best + newcomers)
  claim stand_in_for(rows_of(best + newcomers), rows_of(best) + rows, merit_of, count)

  prove rows_of(best + newcomers) == rows_of(best) + rows_of(newcomers)
}

proof fn sorting_ranks(sorted: [RowMerit], before: [RowMerit], merit_of: [Int], count: Int) {
  require have_merits(before, merit_of), are_distinct(before), is_permutation(sorted, before)
  require sorted.sorted(comes_before)

  claim have_merits(sorted, merit_of), is_in_order(merit_of, rows_of(sorted))
  claim stand_in_for(rows_of(sorted), rows_of(before), merit_of, count)

  permutation_map(sorted, before, each => each.row)
}

proof fn first_stand_in(best: [RowMerit], sorted: [RowMerit], merit_of: [Int], count: Int) {
  require count >= 0, have_merits(sorted, merit_of), is_in_order(merit_of, rows_of(sorted))
  require identical(best, sorted[..min(count, sorted.size)])

  claim is_shortlist(best, merit_of, count),
    stand_in_for(rows_of(best), rows_of(sorted), merit_of, count)

  first_rows_stand_in(rows_of(sorted), merit_of, count)
}

proof fn first_rows_stand_in(rows: [Size], merit_of: [Int], count: Int) {
  require count >= 0, is_in_order(merit_of, rows)
  decreases rows.size

  claim stand_in_for(rows[..min(count, rows.size)], rows, merit_of, count)

  if rows.size > count {
    (earlier, last) = (rows[..rows.size - 1], rows[rows.size - 1])
    first_rows_stand_in(earlier, merit_of, count)
  }
}

proof fn contenders_are_complete(estimates: [Estimate], measure: Measure, cutoff: F64, end: Size) {
  require end <= estimates.size, have_ranges(estimates, measure)

  spec rows = contenders(estimates, measure, cutoff, end)
  claim are_contenders(rows, estimates[..end], measure, cutoff)
  claim count_sure(rows, estimates, measure, cutoff)
    == estimates[..end].count(estimate => measure.is_sure_of(estimate, cutoff))

  if end > 0 { contenders_are_complete(estimates, measure, cutoff, end - 1) }
}

proof fn best_contenders_are_best(
  best: [Size],
  estimates: [Estimate],
  measure: Measure,
  merit_of: [Int],
  cutoff: F64,
  count: Int,
) {
  require estimates.size <= 1 << 56, best.size <= count
  require stand_in_for(
    best,
    contenders(estimates, measure, cutoff, estimates.size),
    merit_of,
    count,
  )
  require if have_ranges(estimates, measure) { is_cutoff(cutoff, estimates, measure, count) }

  claim if are_sound(estimates, measure, merit_of) {
    leaves_out_worse(best, estimates, measure, merit_of, count)
  }

  if are_sound(estimates, measure, merit_of) {
    rows = contenders(estimates, measure, cutoff, estimates.size)
    contenders_are_complete(estimates, measure, cutoff, estimates.size)
    stand_ins_are_best(best, rows, estimates, measure, merit_of, cutoff, count)
  }
}

proof fn stand_ins_are_best(
  best: [Size],
  rows: [Size],
  estimates: [Estimate],
  measure: Measure,
  merit_of: [Int],
  cutoff: F64,
  count: Int,
) {
  require best.size <= count, stand_in_for(best, rows, merit_of, count)
  require are_sound(estimates, measure, merit_of), is_cutoff(cutoff, estimates, measure, count)
  require are_contenders(rows, estimates, measure, cutoff)
  require count_sure(rows, estimates, measure, cutoff)
    == estimates.count(estimate => measure.is_sure_of(estimate, cutoff))

  claim leaves_out_worse(best, estimates, measure, merit_of, count)

  prove every row in 0..estimates.size {
    if measure.has_score(estimates[row]) and not any found in best { found == row } {
      best.size == count and every found in best { is_ahead_by_merit(merit_of, found, row) }
    }
  } by {
    if not measure.may_reach(estimates[row], cutoff) {
      prove cutoff >= -1e40
      sure_rows_beat(rows, estimates, measure, merit_of, cutoff, row)
    }
  }
}

// Each row that's sure to reach the cutoff is ahead of one that can't.
proof fn sure_rows_beat(
  rows: [Size],
  estimates: [Estimate],
  measure: Measure,
  merit_of: [Int],
  cutoff: F64,
  row: Int,
) {
  require are_sound(estimates, measure, merit_of)
  require 0 <= row < estimates.size,
    measure.has_score(estimates[row]),
    measure.at_best(estimates[row]) < cutoff
  decreases rows.size

  claim count_ahead(rows, row, merit_of) >= count_sure(rows, estimates, measure, cutoff)

  if rows.size > 0 {
    sure_rows_beat(rows[..rows.size - 1], estimates, measure, merit_of, cutoff, row)
  }
}
