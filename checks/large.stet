// Checks the optimized package against exact arithmetic, on millions of rows and on very long
// vectors. Unlike the tests, this runs the processor's vector instructions, and several threads.

import half { F16 }
import half_dot { Matrix, RowNotFinite }
import random { Rng }
import ../internal/exact
import ../internal/samples { Kind }
import ./helpers { check_dot, check_norm }

fn main() {
  var rng = random.new(1)
  check_matrix(edit rng, :embedding, 2_000_000, 100)
  check_long_vectors(edit rng, :positive, 100_000_001)
  check_equal_entries(F16.from_bits(0x3bff), 100_000_000)
  for kind in Kind.all {
    for columns in 1..=70 { check_matrix(edit rng, kind, 100, columns) }
    check_matrix(edit rng, kind, 1000, 4099)
    check_long_vectors(edit rng, kind, 1_000_001)
  }

  check_products_are_exact()
  check_first_bad_row_is_reported()
}

fn check_matrix(edit rng: Rng, kind: Kind, rows: Size, columns: Size) {
  entries = samples.vector(edit rng, kind, rows * columns)
  query = samples.vector(edit rng, kind, columns)
  matrix = Matrix.new(entries, columns)
  dots = matrix.dots(query)
  norms = matrix.norms()
  for i in 0..rows {
    check_dot(dots[i], matrix.row(i), query)
    check_norm(norms[i], matrix.row(i))
    if dots[i] != half_dot.dot(matrix.row(i), query) or norms[i] != half_dot.norm(matrix.row(i)) {
      panic("row {i} of a {kind} matrix gives another result alone")
    }
  }
}

fn check_long_vectors(edit rng: Rng, kind: Kind, size: Size) {
  var a = samples.vector(edit rng, kind, size), b = samples.vector(edit rng, kind, size)
  dot = half_dot.dot(a, b)
  norm = half_dot.norm(a)
  check_dot(dot, a, b)
  check_norm(norm, a)

  a.push(F16.from_bits(0))
  b.push(F16.from_bits(0))
  if half_dot.dot(a, b) != dot or half_dot.norm(a) != norm { panic("a zero changed a result") }
}

// The roundings of random entries cancel out. These all go the same way, so any drift adds up.
fn check_equal_entries(entry: F16, size: Size) {
  xs = List.filled(size, entry)
  check_dot(half_dot.dot(xs, xs), xs, xs)
  check_norm(half_dot.norm(xs), xs)
}

// Multiplies every finite half float by each of the 1,024 fractions, at exponents that take turns.
fn check_products_are_exact() {
  finite = List.filled_by(1 << 16, bits => F16.from_bits(u16(bits))).filter(exact.is_finite)
  matrix = Matrix.new(finite, 1)
  for fraction in 0..1024 {
    y = F16.from_bits(u16((fraction % 31) * 1024 + fraction))
    for i, found in matrix.dots([y]) {
      if F64(found.value) != F64(finite[i].to_f32()) * F64(y.to_f32()) {
        panic("got {found} for {finite[i]} × {y}")
      }
    }
  }
}

// Every row from the middle on is bad, so the threads race to report one.
fn check_first_bad_row_is_reported() {
  entries =
    List.filled_by(10_000_000, i => F16.from_f32(if i < 5_000_007 { 1.0 } else { F32.nan() }))
  _ = Matrix.new(entries, 100).norms() catch RowNotFinite { row: 50_000, column: 7 } { return }
  panic("a NaN wasn't refused")
}
