import random
import ./exact
import ./samples { Kind }

// This is the limit that the comment at the top of the module derives.
fn expect_accurate(a: [F16], b: [F16]) {
  wanted = F64(exact.squared_distance(a, b)).ldexp(-48)
  expect (sum_squares(a, b, a.size) - wanted).abs() <= wanted.ldexp(-24) / 4000.0
}

test "random differences are summed accurately" (seed: u64, left: Kind, right: Kind, size: u8) {
  var rng = random.new(seed)
  expect_accurate(samples.vector(edit rng, left, size), samples.vector(edit rng, right, size))
}

test "a difference that an F32 can't hold isn't rounded" {
  // In single precision, 1 + 2^-24 would round to 1.
  expect_accurate([F16.from_f32(1.0)], [F16.from_bits(0x8001)])
}

test "every difference is counted once, and those after the first `size` are left out" {
  for size in List.filled_by(66, i => i) + [block_size, block_size + 1] {
    a = List.filled(size, F16.from_f32(2.0)) + List.filled(lane_count, F16.from_f32(F32.nan()))
    b = List.filled(a.size, F16.from_f32(-1.0))
    expect sum_squares(a, b, size) == 9.0 * F64(size)
  }
}
