// Finds a matrix's best rows for a query. Every row gets an estimate, whose bound usually shows
// that it can't be among the best. Only the rest are ranked by exact arithmetic, which is slower.

part of half_dot

// The best rows have the largest dot product or cosine, or the smallest distance.
pub type Measure = dot_product | cosine | distance

// A row that a search found, with the estimate that it and the query give alone.
pub data Match { row: Size, estimate: Estimate }

// A search was asked for fewer than no rows.
pub data NegativeCount { count: Int }

NegativeCount is Shown {
  fn text(self) -> Text { "can't search for {@count} rows" }
}

// This stands in for the cosine of a row of zeros. No real cosine has a bound of 0.
const no_cosine = Estimate { value: 0.0, bound: 0.0 }

type Contender { row: Size, merit: Integer }

// Returns the `count` best rows, best first, or all of them if there are fewer. Their exact scores
// decide, and then the lower row number. A search by cosine passes over rows of zeros. NotFinite
// and ZeroVector are about the query.
pub fn Matrix.search(self, query: [F16], measure: Measure, count: Int) -> List<Match>
    fails NegativeCount | SizeMismatch | NotFinite | ZeroVector | RowNotFinite {
  if count < 0 { fail NegativeCount { count } }

  estimates = match measure {
    :dot_product => @dots(query)
    :cosine => @cosines(query)
    :distance => @distances(query)
  }

  rows = @rank(find_contenders(estimates, measure, count), query, measure)
  rows.first_items(count).map(row => Match { row, estimate: estimates[row] })
}

fn Matrix.cosines(self, query: [F16]) -> List<Estimate>
    fails SizeMismatch | NotFinite | ZeroVector | RowNotFinite {
  @refuse_bad_query(query)
  query_squares = kernel.sum_squares(query, @columns)
  if query_squares == 0.0 { fail ZeroVector { which: :query } }

  estimates = @map_rows(rest => {
    products = kernel.sum_products(rest, query, @columns).total
    squares = kernel.sum_squares(rest, @columns)
    if squares == 0.0 { no_cosine } else { cosine_from(products, squares, query_squares) }
  })

  @refuse_bad_rows(estimates)
  estimates
}

fn Matrix.distances(self, query: [F16]) -> List<Estimate>
    fails SizeMismatch | NotFinite | RowNotFinite {
  @refuse_bad_query(query)
  estimates = @map_rows(rest => norm_from(differences.sum_squares(rest, query, @columns)))
  @refuse_bad_rows(estimates)
  estimates
}

// Returns the rows that may be among the `count` best. Any other is surely worse than that many.
fn find_contenders(estimates: [Estimate], measure: Measure, count: Int) -> List<Size> {
  cutoff = find_cutoff(estimates, measure, count)
  var rows = List<Size>()
  for row, estimate in estimates {
    if measure.ranks(estimate) and measure.at_best(estimate) >= cutoff { rows.push(row) }
  }

  rows
}

// Returns the highest score that `count` rows are sure to reach, or that all are if there are
// fewer.
fn find_cutoff(estimates: [Estimate], measure: Measure, count: Int) -> F64 {
  var highest = Heap<F64>()
  for estimate in estimates {
    if not measure.ranks(estimate) { continue }

    score = measure.at_worst(estimate)
    if highest.size < count {
      highest.push(score, is_lower)
    } else if highest.peek() is some(lowest) and lowest < score {
      highest.replace_first(score, is_lower)
    }
  }

  highest.peek() else F64.infinity()
}

fn is_lower(a: F64, b: F64) -> Bool { a < b }

// Sorts some rows by their exact scores, best first.
fn Matrix.rank(self, rows: [Size], query: [F16], measure: Measure) -> List<Size> {
  require query.size == @columns

  var contenders =
    parallel.map(rows, row => Contender { row, merit: measure.merit(@row(row), query) })
  contenders.sort_with(comes_before)
  contenders.map(contender => contender.row)
}

fn comes_before(a: Contender, b: Contender) -> Bool {
  order = a.merit.compare(b.merit)
  order > 0 or (order == 0 and a.row < b.row)
}

fn Measure.ranks(self, estimate: Estimate) -> Bool {
  self != :cosine or estimate.bound != no_cosine.bound
}

// These are the ends of an estimate's range, as scores for which higher is better.
fn Measure.at_worst(self, estimate: Estimate) -> F64 { @score(estimate) - F64(estimate.bound) }

fn Measure.at_best(self, estimate: Estimate) -> F64 { @score(estimate) + F64(estimate.bound) }

fn Measure.score(self, estimate: Estimate) -> F64 {
  match self {
    :dot_product | :cosine => F64(estimate.value)
    :distance => -F64(estimate.value)
  }
}

fn Measure.merit(self, row: [F16], query: [F16]) -> Integer {
  require row.size == query.size

  match self {
    :dot_product => merits.by_dot_product(row, query)
    :cosine => merits.by_cosine(row, query)
    :distance => merits.by_distance(row, query)
  }
}
