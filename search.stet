// Finds a matrix's best rows for a query, in three steps.
// 1. Every row gets an estimate. By cosine a row of zeros has none, and is passed over.
// 2. The estimates' bounds give a cutoff, which usually rules out all but a few rows. Those that
//    may reach it are the contenders.
// 3. The contenders are ranked by their merits, which are exact, but slow to work out and large.
//    Every row may be a contender, if they all tie. So they're ranked a batch at a time, and only
//    the best so far are kept. Rows of zeros are common, since stores use them for deleted slots,
//    so a batch drops all but its first few before it works out any merits.
//
// The order is proved in proofs/selection.stet and proofs/ranges.stet, which also define the terms
// that the helpers' claims use. To see the code alone, run `stet doc search.stet --code`.

part of half_dot

// The best rows have the largest dot product or cosine, or the smallest distance.
pub type Measure = dot_product | cosine | distance

// A row that a search found, with the estimate that it and the query give alone.
pub data Match is Json { row: Size, estimate: Estimate }

// A row of zeros has no cosine, so it gets this placeholder. No real cosine has a bound of 0.
const no_cosine = Estimate { value: 0.0, bound: 0.0 }

// A batch has this many more rows than the search was asked for. The best so far are sorted again
// with each batch, so one that was much smaller than them would waste time.
const batch_surplus = 1 << 14

// A merit is a whole number that's larger just when the row's exact score is better.
type RowMerit { row: Size, merit: Integer }

// Returns the `count` best rows, best first, or all of them if there are fewer. Their exact scores
// decide, and then the lower row number. A search by cosine passes over rows of zeros. NotFinite
// and ZeroVector are about the query. However many rows tie, it takes 8 bytes for each row, up to
// about 500 for each match, and some 10 MB more.
pub fn Matrix.search(self, query: [F16], measure: Measure, count: Int) -> List<Match>
    fails NegativeCount | SizeMismatch | NotFinite | ZeroVector | RowNotFinite {
  spec is_sized = count >= 0 and query.size == @columns
  spec is_finite = is_sized and query.all(exact.is_finite)
  spec is_directionless = measure == :cosine and query.all(exact.is_zero)
  claim never panics
  claim (fails NegativeCount) == (count < 0)
  claim if fails NegativeCount(refused) { refused.count == count }
  claim (fails SizeMismatch) == (count >= 0 and not is_sized)
  claim if fails SizeMismatch { left, right } { left == @columns and right == query.size }
  claim (fails NotFinite) == (is_sized and not is_finite)
  claim if fails NotFinite { index } { is_first_bad(index, query, query) }
  claim if fails ZeroVector { which } { which == :query }
  claim if is_sharply_covered(@columns) {
    (fails ZeroVector) == (is_finite and is_directionless)
      and succeeds == (is_finite and not is_directionless and @entries.all(exact.is_finite))
  }

  claim if is_sharply_covered(@columns) and fails RowNotFinite { row, column } {
    @is_first_bad(row, column)
  }

  claim if succeeds {
    every hit in result {
      hit.row < @rows and measure.gives(hit.estimate, @row(hit.row), query)
    }
  }

  claim if is_sharply_covered(@columns) and succeeds { @are_best(result, query, measure, count) }

  if count < 0 { fail NegativeCount { count } }

  estimates = match measure {
    :dot_product => @dots(query)
    :cosine => @cosines(query)
    :distance => @distances(query)
  }

  rows = @best_rows(estimates, query, measure, count)
  found = rows.map(row => Match { row, estimate: estimates[row] })
  prove if is_sharply_covered(@columns) { @are_best(found, query, measure, count) } by {
    estimates_are_sound(self, query, measure, estimates)
    matches_are_best(self, query, measure, estimates, rows, found, count)
  }

  found
}

// Returns each row's cosine with the query, exactly as `cosine` would, or else `no_cosine`.
fn Matrix.cosines(self, query: [F16]) -> List<Estimate>
    fails SizeMismatch | NotFinite | ZeroVector | RowNotFinite {
  claim never panics
  claim if succeeds { @are_modeled(result, query, :cosine) }

  @refuse_bad_query(query)
  query_squares = kernel.sum_squares(query, @columns)
  prove if is_sharply_covered(@columns) { (query_squares == 0.0) == query.all(exact.is_zero) } by {
    cosine_error.squares_are_near(query)
  }

  if query_squares == 0.0 { fail ZeroVector { which: :query } }

  estimates = @map_rows(rest => {
    products = kernel.sum_products(rest, query, @columns).total
    squares = kernel.sum_squares(rest, @columns)
    if squares == 0.0 { no_cosine } else { cosine_from(products, squares, query_squares) }
  })

  proof bad_estimates_show(self, query, :cosine, estimates)
  @refuse_bad_rows(estimates)
  estimates
}

// Returns each row's distance from the query, exactly as `distance` would.
fn Matrix.distances(self, query: [F16]) -> List<Estimate>
    fails SizeMismatch | NotFinite | RowNotFinite {
  claim never panics
  claim if succeeds { @are_modeled(result, query, :distance) }

  @refuse_bad_query(query)
  estimates = @map_rows(rest => norm_from(differences.sum_squares(rest, query, @columns)))
  proof bad_estimates_show(self, query, :distance, estimates)
  @refuse_bad_rows(estimates)
  estimates
}

// Returns the numbers of the `count` best rows, best first.
fn Matrix.best_rows(
  self,
  estimates: [Estimate],
  query: [F16],
  measure: Measure,
  count: Int,
) -> List<Size> {
  require estimates.size == @rows, query.size == @columns, count >= 0

  spec merit_of = @true_merits(query, measure)
  claim result.size <= count, is_in_order(merit_of, result)
  claim every row in result { row < @rows and measure.has_score(estimates[row]) }
  claim if are_sound(estimates, measure, merit_of) {
    leaves_out_worse(result, estimates, measure, merit_of, count)
  }

  cutoff = find_cutoff(estimates, measure, count)
  batch_size = min(count, @rows) + batch_surplus  // The count itself may be the largest Int.
  var best = List<RowMerit>(), batch = List<Size>(), next_row: Size = 0
  while next_row < @rows {
    invariant next_row <= @rows,
      is_shortlist(best, merit_of, count),
      stand_in_for(rows_of(best), contenders(estimates, measure, cutoff, next_row), merit_of, count)
    decreases @rows - next_row

    next_row = fill_batch(edit batch, batch_size, next_row, estimates, measure, cutoff)
    @keep_best(edit best, batch, query, measure, count)
  }

  proof best_contenders_are_best(rows_of(best), estimates, measure, merit_of, cutoff, count)
  best.map(each => each.row)
}

// Returns the highest score that `count` rows are sure to reach. A row that can't reach it is worse
// than all of those.
fn find_cutoff(estimates: [Estimate], measure: Measure, count: Int) -> F64 {
  claim if have_ranges(estimates, measure) { is_cutoff(result, estimates, measure, count) }

  var highest = Heap<F64>()
  for row, estimate in estimates {
    invariant highest.size <= row
    invariant if have_ranges(estimates, measure) {
      is_heap(highest.items(), is_lower) and every x in highest.items() { not x.is_nan() }
    }

    invariant every x: F64 {
      highest.items().count(y => y >= x)
        <= estimates[..row].count(each => measure.is_sure_of(each, x))
    }

    if not measure.has_score(estimate) { continue }

    score = measure.at_worst(estimate)
    if highest.size < count {
      highest.push(score, is_lower)
    } else if highest.peek() is some(lowest) and lowest < score {
      highest.replace_first(score, is_lower)
    }
  }

  if highest.size < count { return -F64.infinity() }
  highest.peek() else F64.infinity()
}

fn is_lower(a: F64, b: F64) -> Bool { a < b }

// Replaces the batch with the next `size` contenders from row `start` on, or all that are left.
// Returns the first row that it didn't look at.
fn fill_batch(
  edit batch: List<Size>,
  size: Int,
  start: Size,
  estimates: [Estimate],
  measure: Measure,
  cutoff: F64,
) -> Size {
  require start < estimates.size

  spec earlier = contenders(estimates, measure, cutoff, start)
  claim start < result <= estimates.size
  claim are_rising_between(batch, start, result)
  claim contenders(estimates, measure, cutoff, result) == earlier + batch

  batch.clear()
  for row in start..estimates.size {
    invariant contenders(estimates, measure, cutoff, row) == earlier + batch

    estimate = estimates[row]
    if measure.has_score(estimate) and measure.at_best(estimate) >= cutoff { batch.push(row) }
    if batch.size == size { return row + 1 }
  }

  estimates.size
}

// Ranks some more rows among the best so far, by their exact scores, and keeps the first `count`.
fn Matrix.keep_best(
  self,
  edit best: List<RowMerit>,
  rows: [Size],
  query: [F16],
  measure: Measure,
  count: Int,
) {
  spec merit_of = @true_merits(query, measure)

  require query.size == @columns, count >= 0
  proved require every row in rows { row < @rows }

  // As a `proved require`, this would stop a program that says `must not panic` from searching.
  // Run slow/must_not_panic.sh if you change it.
  spec is_ready = is_shortlist(old best, merit_of, count) and follow(rows, rows_of(old best), @rows)
  claim if is_ready {
    is_shortlist(best, merit_of, count)
      and stand_in_for(rows_of(best), rows_of(old best) + rows, merit_of, count)
  }

  newcomers = @with_merits(@without_late_zeros(rows, count), query, measure)
  spec added = newcomers
  best.append(newcomers)
  best.sort_with(comes_before)
  spec first = best[..min(count, best.size)]
  prove if is_ready {
    is_shortlist(first, merit_of, count)
      and stand_in_for(rows_of(first), rows_of(old best) + rows, merit_of, count)
  } by {
    zeros_tie(self, query, measure)
    early_rows_stand_in(self, rows, merit_of, count)
    sorting_finds_best(best, old best, added, rows, merit_of, count)
  }

  best.truncate(count)
}

fn Matrix.with_merits(self, rows: [Size], query: [F16], measure: Measure) -> List<RowMerit> {
  require query.size == @columns
  proved require every row in rows { row < @rows }

  claim rows_of(result) == rows, have_merits(result, @true_merits(query, measure))

  // With `parallel.map`, this claim's proof is too long for a program that says `must not panic`.
  // Run slow/must_not_panic.sh if you change it.
  parallel.filled_by(rows.size, i => RowMerit {
    row: rows[i],
    merit: measure.merit(@row(rows[i]), query),
  })
}

// Rows of zeros all tie, so only the first `count` of them can be among the best. It's much faster
// to see that a row is zeros than to work out its exact score.
fn Matrix.without_late_zeros(self, rows: [Size], count: Int) -> List<Size> {
  proved require every row in rows { row < @rows }

  claim result == @early_rows(rows, count), every row in result { row < @rows }

  // None of so few rows can come after `count` rows of zeros, so there's no need to read them.
  if rows.size <= count { return copy rows }

  are_zeros = parallel.map(rows, row => merits.is_all_zeros(@row(row)))
  var kept = List<Size>(), zeros = 0
  for i, row in rows {
    invariant kept == @early_rows(rows[..i], count)
    invariant zeros == rows[..i].count(each => @is_deleted(each))

    if are_zeros[i] { zeros += 1 }
    if not are_zeros[i] or zeros <= count { kept.push(row) }
  }

  kept
}

fn comes_before(a: RowMerit, b: RowMerit) -> Bool {
  order = a.merit.compare(b.merit)
  order > 0 or (order == 0 and a.row < b.row)
}

// Returns false for `no_cosine`, which it knows by its bound. Every other estimate has a score.
fn Measure.has_score(self, estimate: Estimate) -> Bool {
  self != :cosine or estimate.bound != no_cosine.bound
}

// These are the ends of an estimate's range, as scores for which higher is better.
fn Measure.at_worst(self, estimate: Estimate) -> F64 { @score(estimate) - F64(estimate.bound) }

fn Measure.at_best(self, estimate: Estimate) -> F64 { @score(estimate) + F64(estimate.bound) }

fn Measure.score(self, estimate: Estimate) -> F64 {
  match self {
    :dot_product | :cosine => F64(estimate.value)
    :distance => -F64(estimate.value)
  }
}

fn Measure.merit(self, row: [F16], query: [F16]) -> Integer {
  require row.size == query.size

  claim result.value() == @true_merit(row, query)

  match self {
    :dot_product => merits.by_dot_product(row, query)
    :cosine => merits.by_cosine(row, query)
    :distance => merits.by_distance(row, query)
  }
}
