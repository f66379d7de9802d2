// Dot products, norms, cosines and distances of half-float vectors, in single precision, each with
// an error bound. search.stet finds a matrix's best rows by them.

pub module

import big { Integer }
import format
import half { F16 }
import json { Json }
import parallel
import ./internal/decimals { Places }
import ./internal/differences
import ./internal/exact
import ./internal/kernel
import ./internal/merits
import ./proofs/block_error { are_finite }
import ./proofs/cosine_error { have_cosine, true_cosine }
import ./proofs/difference_error
import ./proofs/difference_model
import ./proofs/every_half
import ./proofs/givens
import ./proofs/model
import ./proofs/not_finite
import ./proofs/reading
import ./proofs/rounding { is_near }
import ./proofs/tally
import ./proofs/total_error { sharp_size_limit, size_limit }
import ./proofs/true_order

part search, proofs/estimates, proofs/ranges, proofs/selection

// The largest relative error of rounding a number to an F32, which is 2^-24.
pub const unit_roundoff: F32 = 1.0 / 16_777_216.0

// Every bound is this multiple of unit roundoff. Rounding the answer to an F32 takes up to 1, and
// the summation under 0.01 (see the kernel).
pub const bound_multiple: F32 = 2.0

// A matrix's rows are shared among the cores in jobs of about this size. A smaller matrix stays on
// the caller's thread.
const entries_per_job = 1 << 17

// The exact real answer differs from `value` by no more than `bound`.
pub data Estimate { value: F32, bound: F32 }

Estimate is Shown {
  // An F32 prints as a short decimal that may be a unit roundoff away, which the bound has no room
  // for. So the value is printed as an F64.
  fn text(self) -> Text { "{F64(@value)} ± {@bound}" }
}

// An estimate's numbers in JSON are written as F64s, for the same reason. They're read as F32s,
// since reading an F64 and narrowing it would round twice.
data WrittenEstimate is Json { value: F64, bound: F64 }
data ReadEstimate is Json { value: F32, bound: F32 }

pub Estimate is Json {
  fn put_to(self, edit out: json.Out, depth: format.Levels) {
    WrittenEstimate { value: @value, bound: @bound }.put_to(edit out, depth)
  }

  fn get_from<I: format.Reader of json.In>(edit input: I, depth: format.Levels) -> Estimate? {
    numbers = try ReadEstimate.get_from(edit input, depth)
    Estimate { value: numbers.value, bound: numbers.bound }
  }
}

// Two vectors that have to be the same length aren't.
pub data SizeMismatch { left: Size, right: Size }

SizeMismatch is Shown {
  fn text(self) -> Text { "one vector has {@left} entries, and the other has {@right}" }
}

// The first place where a vector has an infinity or a NaN.
pub data NotFinite { index: Size }

NotFinite is Shown {
  fn text(self) -> Text { "entry {@index} is an infinity or a NaN" }
}

// The first place where a matrix has an infinity or a NaN.
pub data RowNotFinite { row: Size, column: Size }

RowNotFinite is Shown {
  fn text(self) -> Text { "entry {@column} of row {@row} is an infinity or a NaN" }
}

// Which of a call's vectors a failure is about.
pub type Operand = first | second | query

// A vector of zeros, or an empty one, has no direction, and so no cosine.
pub data ZeroVector { which: Operand }

ZeroVector is Shown {
  fn text(self) -> Text {
    "the {@which.name} vector has no cosine, since it's all zeros"
  }
}

// The entries don't divide into whole rows, or no row could have that many columns.
pub data BadShape { entries: Size, columns: Int }

BadShape is Shown {
  fn text(self) -> Text {
    "{@entries} entries can't be divided into rows of {@columns}"
  }
}

// An estimate can't be shown to that many decimal places.
pub data BadPlaces { places: Int }

BadPlaces is Shown {
  fn text(self) -> Text {
    "an estimate can be shown to 0 to 15 places, and not {@places}"
  }
}

// An estimate that was made by hand has an infinity, a NaN or a negative bound. No call returns
// one.
pub data BadEstimate {}

BadEstimate is Shown {
  fn text(self) -> Text { "the estimate has an infinity, a NaN or a negative bound" }
}

// Vectors of one length, stored one after another. It borrows the entries, and doesn't copy them.
pub type Matrix { entries: [F16], pub readonly rows: Size, pub readonly columns: Size }
  where columns >= 1 and entries.size == rows * columns

// Returns the dot product. Its bound is 2 × unit roundoff × the sum of the absolute products.
pub fn dot(a: [F16], b: [F16]) -> Estimate fails SizeMismatch | NotFinite {
  claim never panics
  claim (fails SizeMismatch) == (a.size != b.size)
  claim if fails SizeMismatch { left, right } { left == a.size and right == b.size }
  claim succeeds == (a.size == b.size and modeled_dot(a, b).value.is_finite())
  claim if succeeds { identical(result, modeled_dot(a, b)) }
  claim if succeeds and givens.hold() { a.all(exact.is_finite) and b.all(exact.is_finite) }
  claim if is_covered(a.size) and are_finite(a, b) {
    sums = true_sums(a, b)
    succeeds
      and is_bounded(result, sums.total, sums.magnitude)
      and (a.size > sharp_size_limit or is_sharp(result, sums.total, sums.magnitude))
  }

  claim if is_covered(a.size) and fails NotFinite { index } { is_first_bad(index, a, b) }
  tested claim succeeds == (a.size == b.size and a.all(exact.is_finite) and b.all(exact.is_finite))
  tested claim if fails NotFinite { index } { is_first_bad(index, a, b) }
  tested claim if succeeds { is_dot_of(result, a, b) }

  if a.size != b.size { fail SizeMismatch { left: a.size, right: b.size } }

  proof dot_is_right(a, b)
  estimate = dot_from(kernel.sum_products(a, b, a.size))
  if estimate.value.is_finite() { return estimate }
  fail NotFinite { index: min(count_leading_finite(a), count_leading_finite(b)) }
}

// Returns the Euclidean norm. Its bound is 2 × unit roundoff × the norm.
pub fn norm(xs: [F16]) -> Estimate fails NotFinite {
  claim never panics
  claim succeeds == modeled_norm(xs).value.is_finite()
  claim if succeeds { identical(result, modeled_norm(xs)) }
  claim if succeeds { result.value >= 0.0 }
  claim if succeeds and givens.hold() { xs.all(exact.is_finite) }
  claim if is_covered(xs.size) and xs.all(exact.is_finite) {
    length = true_sums(xs, xs).total.sqrt()
    succeeds
      and is_bounded(result, length, length)
      and (xs.size > sharp_size_limit or is_sharp(result, length, length))
      and (result.value == 0.0) == xs.all(exact.is_zero)
  }

  claim if is_covered(xs.size) and fails NotFinite { index } { is_first_bad(index, xs, xs) }
  tested claim succeeds == xs.all(exact.is_finite)
  tested claim if fails NotFinite { index } { is_first_bad(index, xs, xs) }
  tested claim if succeeds { is_norm_of(result, xs) }
  tested claim if succeeds { (result.value == 0.0) == xs.all(exact.is_zero) }

  proof norm_is_right(xs)
  estimate = norm_from(kernel.sum_squares(xs, xs.size))
  if estimate.value.is_finite() { return estimate }
  fail NotFinite { index: count_leading_finite(xs) }
}

// Returns the cosine of the angle between two vectors. Its bound is always 2 × unit roundoff.
pub fn cosine(a: [F16], b: [F16]) -> Estimate fails SizeMismatch | NotFinite | ZeroVector {
  claim never panics
  claim (fails SizeMismatch) == (a.size != b.size)
  claim if fails SizeMismatch { left, right } { left == a.size and right == b.size }
  claim succeeds == (a.size == b.size and modeled_cosine(a, b).value.is_finite())
  claim if succeeds { identical(result, modeled_cosine(a, b)) }
  claim if succeeds and givens.hold() { are_finite(a, b) }
  claim if is_sharply_covered(a.size) { succeeds == have_cosine(a, b) }
  claim if is_sharply_covered(a.size) and succeeds { is_true_cosine(result, a, b) }
  claim if fails NotFinite { index } { is_first_bad(index, a, b) }
  claim if is_sharply_covered(a.size) and fails ZeroVector { which } { is_first_zero(which, a, b) }
  tested claim succeeds == have_cosine(a, b)
  tested claim if fails ZeroVector { which } { is_first_zero(which, a, b) }
  tested claim if succeeds { is_cosine_of(result, a, b) }

  if a.size != b.size { fail SizeMismatch { left: a.size, right: b.size } }

  proof cosine_is_right(a, b)
  (a_squares, b_squares) = (kernel.sum_squares(a, a.size), kernel.sum_squares(b, b.size))
  estimate = cosine_from(kernel.sum_products(a, b, a.size).total, a_squares, b_squares)
  if estimate.value.is_finite() { return estimate }

  index = min(count_leading_finite(a), count_leading_finite(b))
  if index < a.size { fail NotFinite { index } }
  fail ZeroVector { which: if a_squares == 0.0 { :first } else { :second } }
}

// Returns the Euclidean distance between two vectors. Its bound is 2 × unit roundoff × the
// distance.
pub fn distance(a: [F16], b: [F16]) -> Estimate fails SizeMismatch | NotFinite {
  claim never panics
  claim (fails SizeMismatch) == (a.size != b.size)
  claim if fails SizeMismatch { left, right } { left == a.size and right == b.size }
  claim succeeds == (a.size == b.size and modeled_distance(a, b).value.is_finite())
  claim if succeeds { identical(result, modeled_distance(a, b)) }
  claim if succeeds { result.value >= 0.0 }
  claim if succeeds { are_finite(a, b) }
  claim if a.size <= size_limit and are_finite(a, b) {
    length = true_distance(a, b)
    succeeds and is_estimate_of(result, length, length) and (result.value == 0.0) == are_equal(a, b)
  }

  claim if a.size <= size_limit and fails NotFinite { index } { is_first_bad(index, a, b) }
  tested claim succeeds == are_finite(a, b)
  tested claim if fails NotFinite { index } { is_first_bad(index, a, b) }
  tested claim if succeeds { is_distance_of(result, a, b) }
  tested claim if succeeds { (result.value == 0.0) == are_equal(a, b) }

  if a.size != b.size { fail SizeMismatch { left: a.size, right: b.size } }

  proof distance_is_right(a, b)
  estimate = norm_from(differences.sum_squares(a, b, a.size))
  if estimate.value.is_finite() { return estimate }
  fail NotFinite { index: min(count_leading_finite(a), count_leading_finite(b)) }
}

// Returns the estimate as text, with 0 to 15 digits after each point. The value is rounded to the
// nearest, and a tie goes away from zero. The bound grows by as much as that moves the value, and
// is then rounded up, so the range that's shown still holds the exact answer.
pub fn Estimate.to_fixed(self, places: Int) -> Text fails BadPlaces | BadEstimate {
  spec has_range = @value.is_finite() and 0.0 <= @bound <= F32.max_value()
  claim never panics
  claim terminates
  claim (fails BadPlaces) == not (0 <= places <= 15)
  claim if fails BadPlaces(refused) { refused.places == places }
  claim succeeds == (0 <= places <= 15 and has_range)
  claim if succeeds { reading.is_laid_out(result, places) }
  claim if succeeds {
    reading.is_nearest(reading.value_in(result, places), @value, places)
  }

  claim if succeeds {
    (middle, reach) = (reading.value_in(result, places), reading.bound_in(result, places))
    reading.covers(middle, reach, @value, @bound, places)
      and not reading.covers(middle, reach - 1, @value, @bound, places)
  }

  wanted = Places.of(places) else fail BadPlaces { places }
  if not (@value.is_finite() and @bound.is_finite() and @bound >= 0.0) { fail BadEstimate {} }

  rounded = decimals.round(@value, @bound, wanted)
  (value, bound) = (decimals.write(rounded.value, wanted), decimals.write(rounded.bound, wanted))
  proof reading.pair_reads_back(value, bound, rounded.value.value(), rounded.bound.value(), places)
  "{value} ± {bound}"
}

pub fn Matrix.new(entries: [F16], columns: Int) -> Matrix fails BadShape {
  claim never panics
  claim succeeds == (1 <= columns <= 1 << 56 and entries.size % columns == 0)
  claim if succeeds { result.columns == columns and result.entries == entries }
  claim if fails BadShape(shape) { shape.entries == entries.size and shape.columns == columns }

  if Size.of(columns) is some(width) and width >= 1 and entries.size % width == 0 {
    return Matrix { entries, rows: entries.size / width, columns: width }
  }

  fail BadShape { entries: entries.size, columns }
}

pub fn Matrix.row(self, index: Int) -> [F16] {
  require 0 <= index < @rows

  claim never panics
  claim result.size == @columns
  claim every column, entry in result { entry == @entries[index * @columns + column] }

  @entries[index * @columns..(index + 1) * @columns]
}

// Returns each row's dot product with the query, exactly as `dot` would. NotFinite is about the
// query.
pub fn Matrix.dots(self, query: [F16]) -> List<Estimate>
    fails SizeMismatch | NotFinite | RowNotFinite {
  claim never panics
  claim (fails SizeMismatch) == (query.size != @columns)
  claim if fails SizeMismatch { left, right } { left == @columns and right == query.size }
  claim if succeeds { result.size == @rows }
  claim if query.size == @columns and count_leading_finite(query) == query.size {
    succeeds == every i in 0..@rows { dot(@row(i), query) succeeds }
  }

  claim if succeeds {
    every i in 0..@rows { identical(result[i], dot(@row(i), query)) }
  }

  claim (fails NotFinite) == (query.size == @columns and not query.all(exact.is_finite))
  claim if fails NotFinite { index } { is_first_bad(index, query, query) }
  claim if is_covered(@columns) {
    succeeds
      == (query.size == @columns and query.all(exact.is_finite) and @entries.all(exact.is_finite))
  }

  claim if is_covered(@columns) and fails RowNotFinite { row, column } {
    query.all(exact.is_finite) and @is_first_bad(row, column)
  }

  tested claim succeeds
    == (query.size == @columns and query.all(exact.is_finite) and @entries.all(exact.is_finite))
  tested claim if fails RowNotFinite { row, column } {
    query.all(exact.is_finite) and @is_first_bad(row, column)
  }

  tested claim if succeeds {
    every i in 0..@rows { is_dot_of(result[i], @row(i), query) }
  }

  @refuse_bad_query(query)
  estimates = @map_rows(rest => dot_from(kernel.sum_products(rest, query, @columns)))
  proof bad_dots_show(self, query, estimates)
  @refuse_bad_rows(estimates)
  estimates
}

// Returns each row's norm, exactly as `norm` would.
pub fn Matrix.norms(self) -> List<Estimate> fails RowNotFinite {
  claim never panics
  claim if succeeds { result.size == @rows }
  claim succeeds == every i in 0..@rows { norm(@row(i)) succeeds }
  claim if succeeds {
    every i in 0..@rows { identical(result[i], norm(@row(i))) }
  }

  claim if succeeds {
    every estimate in result { estimate.value >= 0.0 }
  }

  claim if is_covered(@columns) { succeeds == @entries.all(exact.is_finite) }
  claim if is_covered(@columns) and fails RowNotFinite { row, column } {
    @is_first_bad(row, column)
  }

  tested claim succeeds == @entries.all(exact.is_finite)
  tested claim if fails RowNotFinite { row, column } { @is_first_bad(row, column) }
  tested claim if succeeds {
    every i in 0..@rows { is_norm_of(result[i], @row(i)) }
  }

  estimates = @map_rows(rest => norm_from(kernel.sum_squares(rest, @columns)))
  proof bad_norms_show(self, estimates)
  @refuse_bad_rows(estimates)
  estimates
}

// `estimate_row` gets all the entries from the start of its row on, for the kernel to prefetch.
inline fn Matrix.map_rows(self, estimate_row: pure fn([F16]) -> Estimate) -> List<Estimate> {
  claim result.size == @rows
  claim every i in 0..@rows { identical(result[i], estimate_row(@entries_from(i))) }

  var estimates = List.filled(@rows, Estimate { value: 0.0, bound: 0.0 })
  estimates.parallel_chunks(entries_per_job.ceil_div(@columns), (first_row, edit chunk) => {
    invariant every i in 0..min(first_row, @rows) {
      identical(estimates[i], estimate_row(@entries_from(i)))
    }

    for offset, edit estimate in chunk {
      invariant every i in 0..offset {
        identical(chunk[i], estimate_row(@entries_from(first_row + i)))
      }

      estimate = estimate_row(@entries_from(first_row + offset))
    }
  })

  estimates
}

fn Matrix.entries_from(self, row: Int) -> [F16] {
  require 0 <= row < @rows

  claim result.size >= @columns and result[..@columns] == @row(row)

  @entries[row * @columns..]
}

fn Matrix.refuse_bad_query(self, query: [F16]) fails SizeMismatch | NotFinite {
  if query.size != @columns { fail SizeMismatch { left: @columns, right: query.size } }

  index = count_leading_finite(query)
  if index < query.size { fail NotFinite { index } }
}

// This comes after the parallel loop, since the prover can't follow one that fails.
fn Matrix.refuse_bad_rows(self, estimates: [Estimate]) fails RowNotFinite {
  require estimates.size == @rows

  claim succeeds == every estimate in estimates { estimate.value.is_finite() }
  claim if shows_bad_rows(self, estimates) { succeeds == @entries.all(exact.is_finite) }
  claim if shows_bad_rows(self, estimates) and fails RowNotFinite { row, column } {
    @is_first_bad(row, column)
  }

  proof first_rows_are_finite(
    self,
    estimates.find_where(estimate => not estimate.value.is_finite()) else @rows,
  )
  row = estimates.find_where(estimate => not estimate.value.is_finite()) else return
  fail RowNotFinite { row, column: count_leading_finite(@row(row)) }
}

// If an entry wasn't finite, the value isn't either, so good input is read only once.
fn dot_from(sums: kernel.Sums) -> Estimate {
  Estimate { value: F32(sums.total), bound: bound_for(F32(sums.magnitude)) }
}

fn norm_from(sum_of_squares: F64) -> Estimate {
  // The root is taken in F64, so that the only rounding that matters is the last one.
  value = F32(sum_of_squares.sqrt())
  Estimate { value, bound: bound_for(value) }
}

// The absolute products add up to no more than the product of the norms, so the quotient is within
// u/50 of the true cosine. Anything within u/2 of 1 or -1 rounds to it, so there's no need to
// clamp.
fn cosine_from(products: F64, a_squares: F64, b_squares: F64) -> Estimate {
  Estimate { value: F32(products / (a_squares.sqrt() * b_squares.sqrt())), bound: bound_for(1.0) }
}

// This multiplies by a power of two, so it doesn't round.
fn bound_for(scale: F32) -> F32 { bound_multiple * unit_roundoff * scale }

fn count_leading_finite(xs: [F16]) -> Size {
  claim result <= xs.size and every i in 0..result { exact.is_finite(xs[i]) }
  claim result == xs.size or not exact.is_finite(xs[result])

  prove every x in xs { x.to_f32().is_finite() == exact.is_finite(x) } by { every_half.value_of(x) }
  xs.find_where(x => not x.to_f32().is_finite()) else xs.size
}

// Says that `index` is the first place where either vector has an infinity or a NaN.
spec fn is_first_bad(index: Int, a: [F16], b: [F16]) -> Bool {
  0 <= index < min(a.size, b.size)
    and not (exact.is_finite(a[index]) and exact.is_finite(b[index]))
    and every i in 0..index { exact.is_finite(a[i]) and exact.is_finite(b[i]) }
}

spec fn Matrix.is_first_bad(self, row: Int, column: Int) -> Bool {
  0 <= column < @columns and is_first_bad(row * @columns + column, @entries, @entries)
}

// Says that both vectors are finite, and that `which` is the first of them to be all zeros.
spec fn is_first_zero(which: Operand, a: [F16], b: [F16]) -> Bool {
  are_finite(a, b)
    and if a.all(exact.is_zero) {
      which == :first
    } else {
      which == :second and b.all(exact.is_zero)
    }
}

spec fn is_dot_of(estimate: Estimate, a: [F16], b: [F16]) -> Bool {
  sums = exact.sums(a, b)
  is_estimate_of(estimate, sums.total, sums.magnitude)
}

spec fn is_norm_of(estimate: Estimate, xs: [F16]) -> Bool {
  length = exact.sums(xs, xs).total.sqrt()
  is_estimate_of(estimate, length, length)
}

spec fn is_distance_of(estimate: Estimate, a: [F16], b: [F16]) -> Bool {
  length = exact.distance(a, b)
  is_estimate_of(estimate, length, length)
}

// Says that two vectors are equal entry by entry, where -0 equals +0.
spec fn are_equal(a: [F16], b: [F16]) -> Bool {
  a.size == b.size and every i in 0..a.size { exact.units(a[i]) == exact.units(b[i]) }
}

spec fn is_cosine_of(estimate: Estimate, a: [F16], b: [F16]) -> Bool {
  is_cosine(estimate, exact.cosine(a, b))
}

// Says that the bound is 2^-23, and that the value is in range and well within it of the answer.
spec fn is_cosine(estimate: Estimate, answer: F64) -> Bool {
  F64(estimate.bound) == 1.0 / 8_388_608.0
    and -1.0 <= estimate.value <= 1.0
    and (F64(estimate.value) - answer).abs() <= 1.05 / 16_777_216.0
}

spec fn is_estimate_of(estimate: Estimate, answer: F64, scale: F64) -> Bool {
  is_bounded(estimate, answer, scale) and is_sharp(estimate, answer, scale)
}

// Says that the bound holds, and that it's 2^-23 of the scale, to within 0.003%. A tenth of it is
// kept spare, since `answer` has itself been rounded to an F64.
spec fn is_bounded(estimate: Estimate, answer: F64, scale: F64) -> Bool {
  bound = F64(estimate.bound)
  stated = scale / 8_388_608.0
  (F64(estimate.value) - answer).abs() <= 0.9 * bound and (bound - stated).abs() <= stated * 0.00003
}

// Says that the error is only the last rounding, and a hundredth of a unit roundoff for the rest.
spec fn is_sharp(estimate: Estimate, answer: F64, scale: F64) -> Bool {
  (F64(estimate.value) - answer).abs() <= (answer.abs() + scale / 100.0) / 16_777_216.0
}

// What the proofs about accuracy need. The tested claims say the same without it.
spec fn is_covered(size: Int) -> Bool { givens.hold() and size <= size_limit }

spec fn is_sharply_covered(size: Int) -> Bool { givens.hold() and size <= sharp_size_limit }

spec fn true_sums(a: [F16], b: [F16]) -> exact.Sums { tally.of_first(a, b, a.size).sums() }

spec fn true_distance(a: [F16], b: [F16]) -> F64 { difference_error.true_total(a, b).sqrt() }

spec fn is_true_cosine(estimate: Estimate, a: [F16], b: [F16]) -> Bool {
  is_cosine(estimate, true_cosine(a, b))
    and (not cosine_error.are_parallel(a, b)
      or estimate.value == if true_order.dot(a, b) > 0 { 1.0 } else { -1.0 })
}

// These let a proof compare two calls, and reason about one without the kernel's code.
spec fn modeled_dot(a: [F16], b: [F16]) -> Estimate {
  totals = model.totals(a, b)
  dot_from(kernel.Sums { total: totals.total(), magnitude: totals.magnitude })
}

spec fn modeled_norm(xs: [F16]) -> Estimate { norm_from(model.totals(xs, xs).total()) }

spec fn modeled_cosine(a: [F16], b: [F16]) -> Estimate {
  cosine_from(model.totals(a, b).total(), model.totals(a, a).total(), model.totals(b, b).total())
}

spec fn modeled_distance(a: [F16], b: [F16]) -> Estimate { norm_from(difference_model.total(a, b)) }
