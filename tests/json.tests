import big { Integer }
import half_dot { BadEstimate, Estimate, Match, Matrix, cosine, distance, dot, norm }
import json { Json }
import random
import ../internal/exact
import ../internal/samples { Kind }
import ./helpers { halves }

// Numbers are compared as whole multiples of 10^-places, which is finer than any that's written.
const places = 200

// Reads a member of a JSON object as an exact decimal.
fn decimal_in(text: Str, name: Str) -> Integer {
  helpers.read_decimal(json.parse(text).at(name).json(), places)
}

fn exactly(x: F32) -> Integer { helpers.scaled(x, places).shr(149) }

fn expect_range_holds(text: Str, answer: Integer) {
  expect decimal_in(text, "value").sub(answer).abs().compare(decimal_in(text, "bound")) <= 0
}

test "the range in JSON holds the exact answer, when every rounding goes the same way" {
  (a, b) = helpers.vectors_that_round_up()
  answer = helpers.read_decimal("64.005962369046756066381931304931640625", places)
  expect answer == helpers.times_ten_to(Integer.from_i128(exact.dot(a, b)), places).shr(48)

  found = dot(a, b)
  expect "{found}" == "64.00596618652344 ± 0.000007629989"
  expect_range_holds(json.encode(found), answer)
  expect_well_written(found)
}

fn expect_well_written(estimate: Estimate) {
  // The package's claims let the exact answer be nine tenths of the bound from the value.
  text = json.encode(estimate)
  reach = exactly(estimate.bound).mul_int(9).div_rounded(Integer.from_int(10), :half_even) else {
    panic("ten isn't zero")
  }

  expect_range_holds(text, exactly(estimate.value).sub(reach))
  expect_range_holds(text, exactly(estimate.value).add(reach))

  // In double precision it's just the estimate's own range, and so no looser.
  doc = json.parse(text)
  expect doc.at("value").float() == F64(estimate.value)
  expect doc.at("bound").float() == F64(estimate.bound)

  back = json.decode_strict<Estimate>(text)
  expect back.value.bits() == estimate.value.bits() and back.bound.bits() == estimate.bound.bits()
}

test "the range in JSON holds any answer that the claims allow" (seed: u64, kind: Kind, size: u8) {
  var rng = random.new(seed)
  a = samples.vector(edit rng, kind, size)
  b = samples.vector(edit rng, kind, size)
  for found in [dot(a, b), norm(a), distance(a, b)] { expect_well_written(found) }
  if not (a.all(exact.is_zero) or b.all(exact.is_zero)) { expect_well_written(cosine(a, b)) }
}

test "so it does at every exponent, with the tightest bound that a call gives" {
  var rng = random.new(10)
  for exponent in 24..255 {
    value = F32.from_bits(u32((rng.below(2) << 31) + (exponent << 23) + rng.below(1 << 23)))
    expect_well_written(Estimate { value, bound: value.abs().ldexp(-23) })
  }
}

test "an estimate is an object of two numbers" {
  expect json.encode(norm(halves([3.0, 4.0]))) == `{"value":5,"bound":5.960464477539062e-7}`
  expect json.parse(json.encode(norm(halves([3.0, 4.0])))).at("bound").float() == F64(5).ldexp(-23)
  expect json.encode(dot([], [])) == `{"value":0,"bound":0}`
}

test "a search's matches are written as a list of objects, and read back" {
  entries = halves([1.0, 0.0, 0.0, 1.0, 1.0, 1.0])
  found = Matrix.new(entries, 2).search(halves([3.0, 4.0]), :dot_product, 2)
  text = json.encode(found)
  expect text
    == `[{"row":2,"estimate":{"value":7,"bound":8.344650268554688e-7}},`
      + `{"row":1,"estimate":{"value":4,"bound":4.76837158203125e-7}}]`
  expect json.decode<List<Match>>(text) == found
}

test "a search that finds nothing is written as an empty list, and read back" {
  entries = halves([0.0, 0.0, -0.0, 0.0])
  text = json.encode(Matrix.new(entries, 2).search(halves([1.0, 0.0]), :cosine, 3))
  expect text == "[]"
  expect json.decode<List<Match>>(text).is_empty()
}

test "a cosine that's been read back can be shown to a number of places" {
  text = json.encode(cosine(halves([3.0, 4.0]), halves([4.0, 3.0])))
  expect text == `{"value":0.9599999785423279,"bound":1.1920928955078125e-7}`

  back = json.decode<Estimate>(text)
  expect back.to_fixed(2) == "0.96 ± 0.01"
  expect back.to_fixed(8) == "0.95999998 ± 0.00000013"
}

data Measured is Json { name: Text, length: Estimate }

test "an estimate can be a field of a user's own record" {
  measured = Measured { name: "a", length: norm(halves([3.0, 4.0])) }
  text = json.encode(measured)
  expect text == `{"name":"a","length":{"value":5,"bound":5.960464477539062e-7}}`
  expect json.decode<Measured>(text) == measured
}

test "a match's members can be read in any order" {
  expect json.decode<Match>(`{"estimate":{"bound":0.5,"value":-0.25},"row":4}`)
    == Match { row: 4, estimate: Estimate { value: -0.25, bound: 0.5 } }
}

test "an estimate can be read from anyone's JSON" {
  expect json.decode<Estimate>(`{"value":2.5,"bound":0.5}`).to_fixed(0) == "3 ± 1"
  expect json.decode<Estimate>(` { "bound": 5E-1, "note": [], "value": 25e-1 } `)
    == Estimate { value: 2.5, bound: 0.5 }
}

test "a number is read as the nearest F32, even where the nearest F64 is halfway between two" {
  (number, bits) = each(
    ("0.1", u32(0x3dcc_cccd)),
    ("1.000000059604644775390625", 0x3f80_0000),
    ("1.000000059604644775390626", 0x3f80_0001),
    ("1.000000178813934326171874", 0x3f80_0001),
    ("7.038531e-26", 0x15ae_43fd),
    ("9007199791611905", 0x5a00_0001),
    ("3.4028235e38", 0x7f7f_ffff),
    ("1e-60", 0),
  )
  found = json.decode<Estimate>("\{\"value\":{number},\"bound\":{number}}")
  expect found.value.bits() == bits and found.bound.bits() == bits
}

test "bad JSON is refused, with the place that's wrong" {
  (text, path) = each(
    (`{"value":2.5}`, "bound"),
    (`{"bound":0.5}`, "value"),
    (`{"value":null,"bound":0.5}`, "value"),
    (`{"value":"2.5","bound":0.5}`, "value"),
    (`{"value":2.5,"bound":1e39}`, "bound"),
    (`{"value":-1e99999999999999999999,"bound":0}`, "value"),
    (`[2.5,0.5]`, ""),
    (`"2.5 ± 0.5"`, ""),
    (`{"value":2.5,"bound":`, ""),
    ("", ""),
  )
  expect json.decode<Estimate>(text) fails json.Error { path, .. }
}

test "so is a bad match" {
  (text, path) = each(
    (`{"row":-1,"estimate":{"value":1,"bound":0}}`, "row"),
    (`{"row":1.5,"estimate":{"value":1,"bound":0}}`, "row"),
    (`{"row":1,"estimate":{"value":1}}`, "estimate.bound"),
    (`{"row":1}`, "estimate"),
  )
  expect json.decode<Match>(text) fails json.Error { path, .. }
}

test "so is an estimate that repeats a member, or has more text after it" {
  text = each(`{"value":1,"value":2,"bound":1}`, `{"value":1,"bound":1} x`)
  expect json.decode<Estimate>(text) fails json.Error { .. }
}

test "any hand-made estimate is written, and reads back as it was" (value: F32, bound: F32) {
  estimate = Estimate { value, bound }
  back = json.decode<Estimate>(json.encode(estimate))
  expect back.value.bits() == value.bits() and back.bound.bits() == bound.bits()
}

test "one that has no range is still refused when it's shown" {
  estimate = each(
    Estimate { value: F32.nan(), bound: 1.0 },
    Estimate { value: -F32.infinity(), bound: 1.0 },
    Estimate { value: 1.0, bound: F32.infinity() },
    Estimate { value: 1.0, bound: -1.0 },
  )
  expect json.decode<Estimate>(json.encode(estimate)).to_fixed(2) fails BadEstimate {}
}

test "a reader can refuse an infinity or a NaN" {
  text = json.encode(Estimate { value: each(F32.nan(), F32.infinity()), bound: 1.0 })
  expect json.decode<Estimate>(text, accepts_non_finite: false) fails json.Error {
    path: "value",
    ..,
  }
}
