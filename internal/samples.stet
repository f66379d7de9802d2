// Random vectors for the tests and the benchmark.

import half { F16 }
import random { Rng }

pub type Kind =
  | embedding   // Normally distributed around zero.
  | positive    // Nothing cancels, so a plain sum drifts.
  | any_finite  // Every exponent is as likely as any other.
  | subnormal
  | huge
  | sparse

pub fn vector(edit rng: Rng, kind: Kind, size: Size) -> List<F16> {
  List.filled_by(size, _ => entry(edit rng, kind))
}

// Returns rows that are hard to rank: most are the query or an earlier row, as it is, negated,
// halved or with one entry moved by a step. Some are zeros.
pub fn rivals(edit rng: Rng, kind: Kind, query: [F16], rows: Size) -> List<F16> {
  var vectors: List<List<F16>> = [copy query]
  for _ in 0..rows {
    var row = copy vectors[rng.below(vectors.size)]
    match rng.below(8) {
      0 | 1 => row = vector(edit rng, kind, query.size)
      2 => row.fill(with_any_sign(edit rng, 0, 0))
      3 => row = row.map(x => F16.from_f32(-x.to_f32()))
      4 => row = row.map(x => F16.from_f32(x.to_f32() / 2.0))
      5 | 6 => {
        edit x = row[rng.below(query.size)]
        x = F16.from_bits(x.bits() ^ 1)
      }
      else => {}
    }

    vectors.push(row)
  }

  vectors[1..].flatten()
}

fn entry(edit rng: Rng, kind: Kind) -> F16 {
  match kind {
    :embedding => F16.from_f64(rng.normal() / 16.0)
    :positive => F16.from_f64(rng.float())
    :any_finite => with_any_sign(edit rng, 0, 0x7bff)
    :subnormal => with_any_sign(edit rng, 0, 0x3ff)
    :huge => with_any_sign(edit rng, 0x7800, 0x7bff)
    :sparse => with_any_sign(edit rng, 0, if rng.chance(0.05) { 0x7bff } else { 0 })
  }
}

fn with_any_sign(edit rng: Rng, lowest_bits: u16, highest_bits: u16) -> F16 {
  F16.from_bits(u16(rng.between(lowest_bits, highest_bits) + 0x8000 * rng.below(2)))
}
