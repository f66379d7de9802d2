import big { Integer }
import half { F16 }
import half_dot { BadEstimate, BadPlaces, Estimate, cosine, distance, dot, norm }
import random
import ../internal/exact
import ../internal/samples { Kind }
import ./helpers { halves, scaled }

fn shown(value: F32, bound: F32, places: Int) -> Text { Estimate { value, bound }.to_fixed(places) }

test "a norm is shown to the places that were asked for, and prints as it did" {
  found = norm(halves([3.0, 4.0]))
  expect found.to_fixed(6) == "5.000000 ± 0.000001"
  expect found.to_fixed(7) == "5.0000000 ± 0.0000006"
  expect found.to_fixed(8) == "5.00000000 ± 0.00000060"
  expect "{found}" == "5 ± 5.9604645e-7"
}

test "so is a dot product, a distance or a cosine" {
  origin = halves([0.0, 0.0])
  expect dot(halves([2.0, -1.0]), halves([-3.0, -4.0])).to_fixed(7) == "-2.0000000 ± 0.0000012"
  expect distance(halves([1.0, 3.0]), origin).to_fixed(7) == "3.1622777 ± 0.0000004"
  expect distance(halves([2.0, 5.0]), origin).to_fixed(6) == "5.385165 ± 0.000001"
  expect cosine(halves([1.0]), halves([-2.0])).to_fixed(4) == "-1.0000 ± 0.0001"
}

test "an exact zero has a bound of zero" {
  expect dot([], []).to_fixed(0) == "0 ± 0"
  expect dot([], []).to_fixed(3) == "0.000 ± 0.000"
  expect dot([], []).to_fixed(15) == "0.000000000000000 ± 0.000000000000000"
}

test "a large number has no exponent and no separators" {
  found = dot(halves([32768.0]), halves([32768.0]))
  expect found.to_fixed(0) == "1073741824 ± 128"
  expect found.to_fixed(2) == "1073741824.00 ± 128.00"

  largest = "340282346638528859811704183484516925440.000000000000000"
  expect shown(-F32.max_value(), F32.max_value(), 15) == "-{largest} ± {largest}"
}

test "a tie goes away from zero, and rounding may add a digit" {
  expect shown(2.5, 0.5, 0) == "3 ± 1"
  expect shown(-2.5, 0.5, 0) == "-3 ± 1"
  expect shown(9.96875, 0.0625, 1) == "10.0 ± 0.1"
  expect shown(F32(2.5).nextafter(0.0), 0.0, 0) == "2 ± 1"
  expect shown(-F32(1).ldexp(-16), 0.0, 15) == "-0.000015258789063 ± 0.000000000000001"
}

test "a value that's shown as zero has no minus sign" {
  expect shown(-0.25, 0.75, 0) == "0 ± 1"
  expect shown(-0.25, 0.75, 2) == "-0.25 ± 0.75"
  expect shown(-0.004, 0.0, 2) == "0.00 ± 0.01"
  expect shown(-0.0, -0.0, 1) == "0.0 ± 0.0"
}

test "the bound takes in the rounding of the value" {
  // The exact answer may be 1.75, which is outside 3 ± 1.
  expect shown(2.5, 0.75, 0) == "3 ± 2"

  // The exact answer is 0.25, which is outside 0.3 ± 0.0.
  expect dot(halves([0.5]), halves([0.5])).to_fixed(1) == "0.3 ± 0.1"
}

test "the bound does so however small that rounding is" {
  smallest = F32.from_bits(1)
  expect shown(each(smallest, -smallest), 1.0, 0) == "0 ± 2"
  expect shown(1.0, smallest, 15) == "1.000000000000000 ± 0.000000000000001"
}

test "a norm that's too small to show isn't shown as exactly zero" {
  expect norm([F16.from_bits(1)]).to_fixed(2) == "0.00 ± 0.01"
}

test "any other number of places is refused, before the estimate is looked at" {
  places = each(-1, 16, Int.min_value(), Int.max_value())
  expect norm(halves([3.0, 4.0])).to_fixed(places) fails BadPlaces { places }
  expect shown(F32.nan(), -1.0, places) fails BadPlaces { places }
}

test "an estimate that has no range is refused" {
  bad = each(F32.infinity(), -F32.infinity(), F32.nan())
  expect shown(bad, 1.0, 2) fails BadEstimate {}
  expect shown(1.0, bad, 2) fails BadEstimate {}
  expect shown(1.0, -F32.from_bits(1), 2) fails BadEstimate {}
}

// Reads a number that has to have exactly that many places and no exponent, as a count of the last.
fn read_count(number: Str, places: Int) -> Integer {
  (_, fraction) = number.cut('.')
  expect fraction?.size == if places == 0 { none } else { some(places) }
  expect not number.has('e')
  helpers.read_decimal(number, places)
}

fn expect_well_shown(estimate: Estimate, places: Int) {
  text = estimate.to_fixed(places)
  [value, bound] = text.split_text(" ± ").list() else panic("can't read {text}")

  // Std rounds a float by the same rule, but keeps the sign of a zero.
  wanted = F64(estimate.value).to_fixed(places)
  expect value == if wanted.to_float() == 0.0 { wanted.trim_prefix("-") } else { wanted[..] }

  (middle, reach) = (read_count(value, places), read_count(bound, places))
  expect covers(middle, reach, estimate, places)
  expect not covers(middle, reach.sub_int(1), estimate, places)
}

fn covers(middle: Integer, reach: Integer, estimate: Estimate, places: Int) -> Bool {
  (value, bound) = (scaled(estimate.value, places), scaled(estimate.bound, places))
  middle.sub(reach).shl(149).compare(value.sub(bound)) <= 0
    and middle.add(reach).shl(149).compare(value.add(bound)) >= 0
}

test "the value is the nearest and the bound the smallest, at every exponent" {
  var rng = random.new(9)
  places = each(0..=15)
  for exponent in 0..255 {
    // Fewer significant bits make more ties.
    fraction = rng.below(1 << 23) & -(1 << rng.below(24))
    value = F32.from_bits(u32((rng.below(2) << 31) + (exponent << 23) + fraction))
    for bound in [0.0, value.abs().ldexp(-23), F32.from_bits(u32(rng.below(0x7f80_0000)))] {
      expect_well_shown(Estimate { value, bound }, places)
    }
  }
}

test "so they are for any estimate that isn't refused" (value: F32, bound: F32, number: u8) {
  (estimate, places) = (Estimate { value, bound }, Int(number % 16))
  if value.is_finite() and 0.0 <= bound < F32.infinity() {
    expect_well_shown(estimate, places)
  } else {
    expect estimate.to_fixed(places) fails BadEstimate {}
  }
}

test "the range that's shown holds the exact dot product" (seed: u64, kind: Kind, size: u8) {
  var rng = random.new(seed)
  a = samples.vector(edit rng, kind, size)
  b = samples.vector(edit rng, kind, size)
  found = dot(a, b)
  for places in 0..=15 {
    text = found.to_fixed(places)
    [value, bound] = text.split_text(" ± ").map(number => read_count(number, places).shl(48)) else {
      panic("can't read {text}")
    }

    answer = Integer.from_i128(exact.dot(a, b)).mul_int(10.pow(places))
    expect value.sub(answer).abs().compare(bound) <= 0
  }
}
