import random

test "a product is exact, whatever it's added to" (x: u16, y: u16, addend: F32) {
  expect is_product_exact(F16.from_bits(x), F16.from_bits(y), addend)
}

test "so is every half float's product with the extreme ones" {
  y = F16.from_bits(each(0x8000, 0x0001, 0x03ff, 0x3bff, 0xfbff, 0x7c00, 0x7e00))
  for bits in 0..=0xffff {
    x = F16.from_bits(u16(bits))
    for addend in [-(x.to_f32() * y.to_f32()), 1.0, F32.infinity(), F32.nan()] {
      expect is_product_exact(x, y, addend)
    }
  }
}

test "TwoSum is exact" (a: F32, b: F32) { expect is_two_sum_exact(a, b) }

test "so it is for numbers whose digits overlap, in either order" (seed: u64) {
  var rng = random.new(seed)
  a = F32(rng.normal()).ldexp(rng.between(-150, 90))
  for shift in -26..=26 {
    expect is_two_sum_exact(a, (a * F32(rng.normal())).ldexp(shift))
  }
}
