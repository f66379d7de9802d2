test "units agrees with the standard library on every half float" {
  for bits in 0..=0xffff {
    x = F16.from_bits(u16(bits))
    expect is_finite(x) == x.to_f32().is_finite()
    expect is_zero(x) == (x.to_f32() == 0.0)
    if is_finite(x) { expect F64(units(x)).ldexp(-24) == F64(x.to_f32()) }
  }
}

test "the smallest product survives beside the largest" {
  largest = F16.from_f32(65504.0)
  smallest = F16.from_bits(1)
  found = sums([largest, smallest, largest], [largest, smallest, F16.from_f32(-65504.0)])
  expect found == Sums { total: F64(1).ldexp(-48), magnitude: 2.0 * 65504.0 * 65504.0 }
}
