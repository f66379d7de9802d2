// The slow, obvious search that tests judge the real one by. It works from the entries' bits.

import half { F16 }
import ../half_dot { Matrix, Measure }
import ./exact

// Returns the numbers of the best rows, best first. The entries have to be finite.
pub fn best_rows(matrix: Matrix, query: [F16], measure: Measure, count: Int) -> List<Int> {
  var rows = List.filled_by(matrix.rows, row => row)
  if measure == :cosine { rows.retain(row => not matrix.row(row).all(exact.is_zero)) }

  // The sort is stable, so rows that tie stay in order.
  rows.sort_with((a, b) => is_better(matrix.row(a), matrix.row(b), query, measure))
  copy rows.first_items(count)
}

pub fn is_better(a: [F16], b: [F16], query: [F16], measure: Measure) -> Bool {
  match measure {
    :dot_product => exact.dot(a, query) > exact.dot(b, query)
    :cosine => exact.compare_cosines(a, b, query) > 0
    :distance => exact.squared_distance(a, query) < exact.squared_distance(b, query)
  }
}

pub fn estimate_alone(row: [F16], query: [F16], measure: Measure) -> half_dot.Estimate {
  match measure {
    :dot_product => half_dot.dot(row, query)
    :cosine => half_dot.cosine(row, query)
    :distance => half_dot.distance(row, query)
  }
}
