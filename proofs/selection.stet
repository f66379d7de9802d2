// Proves that a search returns the best rows, so long as an estimate is only below another's whole
// range if its row is truly worse.

part of half_dot

spec fn Measure.true_merit(self, row: [F16], query: [F16]) -> Int {
  match self {
    :dot_product => true_order.dot(row, query)
    :cosine => true_order.cosine_merit(row, query)
    :distance => true_order.distance_merit(row, query)
  }
}

// The merit of each of a matrix's rows.
spec fn Matrix.true_merits(self, query: [F16], measure: Measure) -> [Int] {
  claim result.size == @rows
  claim every i in 0..@rows { result[i] == measure.true_merit(@row(i), query) }

  range_list(0, @rows).map(i => measure.true_merit(@row(i), query))
}

spec fn is_ahead(merit_of: [Int], a: Int, b: Int) -> Bool {
  0 <= a < merit_of.size
    and 0 <= b < merit_of.size
    and (merit_of[a] > merit_of[b] or (merit_of[a] == merit_of[b] and a < b))
}

spec fn is_in_order(merit_of: [Int], rows: [Size]) -> Bool {
  every i in 0..rows.size {
    every j in 0..i { is_ahead(merit_of, rows[j], rows[i]) }
  }
}

spec fn is_rising(rows: [Size]) -> Bool {
  every i in 0..rows.size {
    every j in 0..i { rows[j] < rows[i] }
  }
}

spec fn Measure.is_sure_of(self, estimate: Estimate, score: F64) -> Bool {
  @ranks(estimate) and @at_worst(estimate) >= score
}

spec fn Measure.may_reach(self, estimate: Estimate, score: F64) -> Bool {
  @ranks(estimate) and @at_best(estimate) >= score
}

spec fn Measure.has_range(self, estimate: Estimate) -> Bool {
  -1e40 <= @at_worst(estimate) <= @at_best(estimate) <= 1e40
}

spec fn have_ranges(estimates: [Estimate], measure: Measure) -> Bool {
  every estimate in estimates { measure.has_range(estimate) }
}

spec fn is_cutoff(score: F64, estimates: [Estimate], measure: Measure, count: Int) -> Bool {
  score < -1e40
    or (not score.is_nan()
      and estimates.count(estimate => measure.is_sure_of(estimate, score)) >= count)
}

// Says that `rows` are those that may reach the score, in order.
spec fn are_contenders(rows: [Size], estimates: [Estimate], measure: Measure, score: F64) -> Bool {
  is_rising(rows)
    and (every row in rows {
      row < estimates.size and measure.may_reach(estimates[row], score)
    })
    and every row in 0..estimates.size {
      not measure.may_reach(estimates[row], score) or any found in rows { found == row }
    }
}

spec fn count_sure(rows: [Size], estimates: [Estimate], measure: Measure, score: F64) -> Int {
  rows.count(row => row < estimates.size and measure.is_sure_of(estimates[row], score))
}

// Says that the estimates never put two rows in the wrong order.
spec fn are_sound(estimates: [Estimate], measure: Measure, merit_of: [Int]) -> Bool {
  estimates.size == merit_of.size
    and have_ranges(estimates, measure)
    and every i in 0..estimates.size {
      every j in 0..estimates.size {
        if measure.ranks(estimates[i])
            and measure.ranks(estimates[j])
            and measure.at_best(estimates[i]) < measure.at_worst(estimates[j]) {
          merit_of[i] < merit_of[j]
        }
      }
    }
}

// Says that a row is only left out if there's no room, and all of `best` are ahead of it.
spec fn leaves_out_worse(
  best: [Size],
  estimates: [Estimate],
  measure: Measure,
  merit_of: [Int],
  count: Int,
) -> Bool {
  every row in 0..estimates.size {
    if measure.ranks(estimates[row]) and not any found in best { found == row } {
      best.size == count and every found in best { is_ahead(merit_of, found, row) }
    }
  }
}

proof fn first_rows_are_best(
  rows: [Size],
  ranked: [Size],
  estimates: [Estimate],
  measure: Measure,
  merit_of: [Int],
  cutoff: F64,
  count: Int,
) {
  require count >= 0,
    are_sound(estimates, measure, merit_of),
    is_cutoff(cutoff, estimates, measure, count)
  require are_contenders(rows, estimates, measure, cutoff),
    is_permutation(ranked, rows),
    is_in_order(merit_of, ranked)
  require count_sure(rows, estimates, measure, cutoff)
    == estimates.count(estimate => measure.is_sure_of(estimate, cutoff))

  spec best = ranked[..min(count, ranked.size)]
  claim leaves_out_worse(best, estimates, measure, merit_of, count)

  prove every row in 0..estimates.size {
    if measure.ranks(estimates[row]) and not any found in best { found == row } {
      best.size == count and every found in best { is_ahead(merit_of, found, row) }
    }
  } by {
    // A contender that's left out was sorted after all of the best.
    if not measure.may_reach(estimates[row], cutoff) {
      sure_rows_beat(ranked, estimates, measure, merit_of, cutoff, count, row)
    }
  }
}

// Enough rows are sure to reach the cutoff that one of them is no earlier than any of the best.
proof fn sure_rows_beat(
  ranked: [Size],
  estimates: [Estimate],
  measure: Measure,
  merit_of: [Int],
  cutoff: F64,
  count: Int,
  row: Int,
) {
  require are_sound(estimates, measure, merit_of), is_in_order(merit_of, ranked)
  require 0 <= count <= count_sure(ranked, estimates, measure, cutoff)
  require 0 <= row < estimates.size,
    measure.ranks(estimates[row]),
    measure.at_best(estimates[row]) < cutoff
  decreases ranked.size

  claim count <= ranked.size, every i in 0..count { is_ahead(merit_of, ranked[i], row) }

  if count > 0 {
    last = ranked[ranked.size - 1]
    if last < estimates.size and measure.is_sure_of(estimates[last], cutoff) {
      // The last row beats this one, and all the others are ahead of the last.
      prove merit_of[row] < merit_of[last]
    } else {
      sure_rows_beat(ranked[..ranked.size - 1], estimates, measure, merit_of, cutoff, count, row)
    }
  }
}
