// Times the package against a plain single-precision loop, on 1.5 GB of entries.

import half { F16 }
import half_dot { Matrix, Measure }
import random
import extra/timing
import ../internal/samples

const entry_count = 768_000_000
const options = timing.Options { rounds: 3 }

fn main() {
  var rng = random.new(1)
  pool = samples.vector(edit rng, :embedding, 1 << 20)
  entries = List.filled_by(entry_count, _ => pool[rng.below(pool.size)])

  for columns in [100, 128, 768, 4096] {
    time_matrix(Matrix.new(entries, columns), samples.vector(edit rng, :embedding, columns))
  }

  time_long_vectors(entries)
  time_ties(entries[..768])
  for percent in [50, 100] { time_deleted(edit rng, entries, percent) }
}

fn time_matrix(matrix: Matrix, query: List<F16>) {
  queries = timing.inputs([query])
  report = timing.run(options, (edit bench) => {
    bench.time("plain", queries, q => List.filled_by(matrix.rows, i => plain_dot(matrix.row(i), q)))
    bench.time("dots", queries, q => matrix.dots(q))
    bench.time("norms", queries, _ => matrix.norms())
    for measure in Measure.all {
      bench.time("best 10 by {measure}", queries, q => matrix.search(q, measure, 10))
    }
  })

  Console.print("{matrix.rows.with_commas()} rows of {matrix.columns}")
  Console.print(report.text())
}

fn time_long_vectors(entries: [F16]) {
  sizes = timing.inputs([entries.size / 2])
  report = timing.run(options, (edit bench) => {
    bench.time("plain", sizes, size => plain_dot(entries[..size], entries[size..]))
    bench.time("dot", sizes, size => half_dot.dot(entries[..size], entries[size..]))
    bench.time("cosine", sizes, size => half_dot.cosine(entries[..size], entries[size..]))
    bench.time("distance", sizes, size => half_dot.distance(entries[..size], entries[size..]))
  })

  Console.print("two vectors of {(entries.size / 2).with_commas()}")
  Console.print(report.text())
}

fn time_ties(row: [F16]) {
  entries = List.filled_by(entry_count, i => row[i % row.size])
  matrix = Matrix.new(entries, row.size)
  queries = timing.inputs([row.reversed()])
  report = timing.run(options, (edit bench) => {
    for measure in Measure.all {
      bench.time("best 10 by {measure}", queries, q => matrix.search(q, measure, 10))
    }
  })

  Console.print("{matrix.rows.with_commas()} equal rows of {matrix.columns}")
  Console.print(report.text())
}

fn time_deleted(edit rng: random.Rng, live: [F16], percent: Int) {
  var entries = copy live
  for start in 0..entries.size by 768 {
    if rng.below(100) < percent { entries[start..start + 768].fill(F16.from_bits(0)) }
  }

  Console.print("With {percent}% deleted:")
  time_matrix(Matrix.new(entries, 768), samples.vector(edit rng, :embedding, 768))
}

fn plain_dot(a: [F16], b: [F16]) -> F32 {
  require a.size == b.size

  var sum = F32(0)
  for i in 0..a.size { sum += a[i].to_f32() * b[i].to_f32() }
  sum
}
