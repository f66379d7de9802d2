import big { Integer }
import half { F16 }
import half_dot { Estimate, cosine, distance, dot, norm }
import json
import random
import ../internal/exact
import ../internal/samples { Kind }

// The only way to export an estimate is to copy its fields.
data Copied is json.Json { value: F32, bound: F32 }

fn written(estimate: Estimate) -> Text {
  json.encode(Copied { value: estimate.value, bound: estimate.bound })
}

// Numbers are compared as whole multiples of 10^-places, which is finer than any that's written.
const places = 200

// Reads a member of a JSON object as an exact decimal.
fn decimal_in(text: Str, name: Str) -> Integer {
  number = json.parse(text).at(name).json()
  (digits, exponent) = number.cut('e')
  (whole, fraction) = digits.cut('.')
  count = Integer.parse_decimal("{whole}{fraction else ""}") else panic("can't read {number}")
  power = (exponent else "0").to_int() else panic("can't read {number}")
  count.mul(Integer.from_int(10).pow(places + power - (fraction else "").size))
}

// Returns count × 2^-bits.
fn binary_fraction(count: Integer, bits: Size) -> Integer {
  count.mul(Integer.from_int(10).pow(places)).shr(bits)
}

fn expect_range_holds(text: Str, answer: Integer) {
  expect decimal_in(text, "value").sub(answer).abs().compare(decimal_in(text, "bound")) <= 0
}

test "the range in JSON holds the exact answer, when every rounding goes the same way" {
  var a = List.filled(4096, F16.from_bits(0)), b = copy a
  (a[0], b[0]) = (F16.from_f32(8.0), F16.from_f32(8.0))
  (a[1], b[1]) = (F16.from_f32(654.0), F16.from_f32(F32(1).ldexp(-17)))
  for k in 1..256 {
    skew = if k <= 64 { 0.0 } else { 1.0 }
    a[16 * k] = F16.from_f64((512.0 - skew).ldexp(-18))
    b[16 * k] = F16.from_f64((512.0 + skew).ldexp(-18))
  }

  answer = decimal_in(`{"exact":64.005962369046756066381931304931640625}`, "exact")
  expect answer == binary_fraction(Integer.from_i128(exact.dot(a, b)), 48)

  found = dot(a, b)
  expect "{found}" == "64.00596618652344 ± 0.000007629989"
  expect_range_holds(written(found), answer)
}

fn exactly(x: F32) -> Integer {
  binary_fraction(Integer.from_float(F64(x).ldexp(149)) else panic("{x} isn't finite"), 149)
}

fn expect_well_written(estimate: Estimate) {
  // The package's claims let the exact answer be nine tenths of the bound from the value.
  text = written(estimate)
  reach = exactly(estimate.bound).mul_int(9).div_rounded(Integer.from_int(10), :half_even) else {
    panic("ten isn't zero")
  }

  expect_range_holds(text, exactly(estimate.value).sub(reach))
  expect_range_holds(text, exactly(estimate.value).add(reach))

  // In double precision it's just the estimate's own range, and so no looser.
  doc = json.parse(text)
  expect doc.at("value").float() == F64(estimate.value)
  expect doc.at("bound").float() == F64(estimate.bound)
}

test "the range in JSON holds any answer that the claims allow" (seed: u64, kind: Kind, size: u8) {
  var rng = random.new(seed)
  a = samples.vector(edit rng, kind, size)
  b = samples.vector(edit rng, kind, size)
  for found in [dot(a, b), norm(a), distance(a, b)] { expect_well_written(found) }
  if not (a.all(exact.is_zero) or b.all(exact.is_zero)) { expect_well_written(cosine(a, b)) }
}

test "so it does at every exponent, with the tightest bound that a call gives" {
  var rng = random.new(10)
  for exponent in 24..255 {
    value = F32.from_bits(u32((rng.below(2) << 31) + (exponent << 23) + rng.below(1 << 23)))
    expect_well_written(Estimate { value, bound: value.abs().ldexp(-23) })
  }
}
