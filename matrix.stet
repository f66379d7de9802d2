// A view of stored vectors, and the dot product or norm of each one. search.stet finds the best.

part of half_dot

// Vectors of one length, stored one after another. It borrows the entries, and doesn't copy them.
pub type Matrix { entries: [F16], pub readonly rows: Size, pub readonly columns: Size }
  where columns >= 1 and entries.size == rows * columns

// A matrix's rows are shared among the cores in jobs of about this size. A smaller matrix stays on
// the caller's thread.
const entries_per_job = 1 << 17

pub fn Matrix.new(entries: [F16], columns: Int) -> Matrix fails BadShape {
  claim never panics
  claim succeeds == (1 <= columns <= 1 << 56 and entries.size % columns == 0)
  claim if succeeds { result.columns == columns and result.entries == entries }
  claim if fails BadShape(shape) { shape.entries == entries.size and shape.columns == columns }

  if Size.of(columns) is some(width) and width >= 1 and entries.size % width == 0 {
    return Matrix { entries, rows: entries.size / width, columns: width }
  }

  fail BadShape { entries: entries.size, columns }
}

pub fn Matrix.row(self, index: Int) -> [F16] {
  require 0 <= index < @rows

  claim never panics
  claim result.size == @columns
  claim every column, entry in result { entry == @entries[index * @columns + column] }

  @entries[index * @columns..(index + 1) * @columns]
}

// Returns each row's dot product with the query, exactly as `dot` would. NotFinite is about the
// query.
pub fn Matrix.dots(self, query: [F16]) -> List<Estimate>
    fails SizeMismatch | NotFinite | RowNotFinite {
  claim never panics
  claim (fails SizeMismatch) == (query.size != @columns)
  claim if fails SizeMismatch { left, right } { left == @columns and right == query.size }
  claim if succeeds { result.size == @rows }
  claim if query.size == @columns and count_leading_finite(query) == query.size {
    succeeds == every i in 0..@rows { dot(@row(i), query) succeeds }
  }

  claim if succeeds {
    every i in 0..@rows { identical(result[i], dot(@row(i), query)) }
  }

  claim (fails NotFinite) == (query.size == @columns and not query.all(exact.is_finite))
  claim if fails NotFinite { index } { is_first_bad(index, query, query) }
  claim if is_covered(@columns) {
    succeeds
      == (query.size == @columns and query.all(exact.is_finite) and @entries.all(exact.is_finite))
  }

  claim if is_covered(@columns) and fails RowNotFinite { row, column } {
    query.all(exact.is_finite) and @is_first_bad(row, column)
  }

  tested claim succeeds
    == (query.size == @columns and query.all(exact.is_finite) and @entries.all(exact.is_finite))
  tested claim if fails RowNotFinite { row, column } {
    query.all(exact.is_finite) and @is_first_bad(row, column)
  }

  tested claim if succeeds {
    every i in 0..@rows { matches_exact_dot(result[i], @row(i), query) }
  }

  @refuse_bad_query(query)
  estimates = @map_rows(rest => dot_from(kernel.sum_products(rest, query, @columns)))
  proof bad_dots_show(self, query, estimates)
  @refuse_bad_rows(estimates)
  estimates
}

// Returns each row's norm, exactly as `norm` would.
pub fn Matrix.norms(self) -> List<Estimate> fails RowNotFinite {
  claim never panics
  claim if succeeds { result.size == @rows }
  claim succeeds == every i in 0..@rows { norm(@row(i)) succeeds }
  claim if succeeds {
    every i in 0..@rows { identical(result[i], norm(@row(i))) }
  }

  claim if succeeds {
    every estimate in result { estimate.value >= 0.0 }
  }

  claim if is_covered(@columns) { succeeds == @entries.all(exact.is_finite) }
  claim if is_covered(@columns) and fails RowNotFinite { row, column } {
    @is_first_bad(row, column)
  }

  tested claim succeeds == @entries.all(exact.is_finite)
  tested claim if fails RowNotFinite { row, column } { @is_first_bad(row, column) }
  tested claim if succeeds {
    every i in 0..@rows { matches_exact_norm(result[i], @row(i)) }
  }

  estimates = @map_rows(rest => norm_from(kernel.sum_squares(rest, @columns)))
  proof bad_norms_show(self, estimates)
  @refuse_bad_rows(estimates)
  estimates
}

// `estimate_row` gets all the entries from the start of its row on, for the kernel to prefetch.
inline fn Matrix.map_rows(self, estimate_row: pure fn([F16]) -> Estimate) -> List<Estimate> {
  claim result.size == @rows
  claim every i in 0..@rows { identical(result[i], estimate_row(@entries_from(i))) }

  var estimates = List.filled(@rows, Estimate { value: 0.0, bound: 0.0 })
  estimates.parallel_chunks(entries_per_job.ceil_div(@columns), (first_row, edit chunk) => {
    invariant every i in 0..min(first_row, @rows) {
      identical(estimates[i], estimate_row(@entries_from(i)))
    }

    for offset, edit estimate in chunk {
      invariant every i in 0..offset {
        identical(chunk[i], estimate_row(@entries_from(first_row + i)))
      }

      estimate = estimate_row(@entries_from(first_row + offset))
    }
  })

  estimates
}

fn Matrix.entries_from(self, row: Int) -> [F16] {
  require 0 <= row < @rows

  claim result.size >= @columns and result[..@columns] == @row(row)

  @entries[row * @columns..]
}

fn Matrix.refuse_bad_query(self, query: [F16]) fails SizeMismatch | NotFinite {
  if query.size != @columns { fail SizeMismatch { left: @columns, right: query.size } }

  index = count_leading_finite(query)
  if index < query.size { fail NotFinite { index } }
}

// This comes after the parallel loop, since the prover can't follow one that fails.
fn Matrix.refuse_bad_rows(self, estimates: [Estimate]) fails RowNotFinite {
  require estimates.size == @rows

  claim succeeds == every estimate in estimates { estimate.value.is_finite() }
  claim if shows_bad_rows(self, estimates) { succeeds == @entries.all(exact.is_finite) }
  claim if shows_bad_rows(self, estimates) and fails RowNotFinite { row, column } {
    @is_first_bad(row, column)
  }

  proof first_rows_are_finite(
    self,
    estimates.find_where(estimate => not estimate.value.is_finite()) else @rows,
  )
  row = estimates.find_where(estimate => not estimate.value.is_finite()) else return
  fail RowNotFinite { row, column: count_leading_finite(@row(row)) }
}
