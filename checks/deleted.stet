// Checks that deleted slots don't slow a search. It goes by CPU time, and takes the best of several
// rounds, since other scripts run beside it.

import half { F16 }
import half_dot { Matrix, Measure }
import random { Rng }
import unix { Process }
import ../internal/samples

// A search may take this many times as long as every row's dot product.
const max_ratio = 3

// The system only adds up a running thread's CPU time every few milliseconds. That can leave out a
// third of one call's time, and the best of the rounds would be the one that left out the most.
const calls_per_round = 5

fn main() {
  var rng = random.new(1)
  check_every_other_row(edit rng)
  for (rows, columns) in [(200_000, 768), (1_000_000, 100), (10_000, 16_387)] {
    // With only a few rows left, zeros are among the best by dot product too.
    for share in [0.1, 0.9, 1.0 - 5.0 / F64(rows), 1.0] {
      check_share(edit rng, rows, columns, share)
    }
  }
}

fn check_every_other_row(edit rng: Rng) {
  entries = store(edit rng, List.filled_by(1_000_000, row => row % 2 == 0), 768)
  (matrix, query) = (Matrix.new(entries, 768), samples.vector(edit rng, :embedding, 768))
  rows = matrix.search(query, :distance, 10).map(hit => Int(hit.row))
  if rows != List.filled_by(10, i => 2 * i) { panic("got {rows}, with the even rows deleted") }

  Console.print("a million rows of 768, with the even ones deleted")
  check_speed(matrix, query)
}

fn check_share(edit rng: Rng, rows: Size, columns: Size, share: F64) {
  is_deleted = List.filled_by(rows, _ => rng.chance(share))
  entries = store(edit rng, is_deleted, columns)
  Console.print("{rows} rows of {columns}, with {is_deleted.count(deleted => deleted)} deleted")
  check_speed(Matrix.new(entries, columns), samples.vector(edit rng, :embedding, columns))
}

// A deleted row has zeros of both signs.
fn store(edit rng: Rng, is_deleted: [Bool], columns: Size) -> List<F16> {
  live = samples.vector(edit rng, :embedding, 1 << 22)
  zeros = live.map(x => F16.from_bits(x.bits() & 0x8000))
  var entries = List<F16>()
  entries.reserve(is_deleted.size * columns)
  for deleted in is_deleted {
    start = rng.below(live.size - columns)
    entries.extend(
      if deleted { zeros[start..start + columns] } else { live[start..start + columns] }
    )
  }

  entries
}

fn check_speed(matrix: Matrix, query: [F16]) {
  for measure in Measure.all {
    var dots = Int.max_value(), search = Int.max_value()
    for round in 0..40 {
      if round >= 3 and search <= max_ratio * dots { break }  // A busy machine gets more rounds.

      start = cpu_micros()
      for _ in 0..calls_per_round { _ = matrix.dots(query) }
      middle = cpu_micros()
      for _ in 0..calls_per_round { _ = matrix.search(query, measure, 10) }
      (dots, search) = (min(dots, middle - start), min(search, cpu_micros() - middle))
    }

    ratio = (F64(search) / F64(dots)).to_fixed(1)
    Console.print("  by {measure}: {ratio} times as long as dots")
    if search > max_ratio * dots { panic("the search was too slow") }
  }
}

fn cpu_micros() -> Int {
  :ok(user, system, _) = Process.resource_usage() else panic("can't read the CPU time")
  user + system
}
