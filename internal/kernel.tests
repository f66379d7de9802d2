import random
import ./exact
import ./samples { Kind }

// These are the limits that the comment at the top of the kernel derives.
fn expect_accurate(a: [F16], b: [F16]) {
  found = sum_products(a, b, a.size)
  wanted = exact.sums(a, b)
  expect (found.total - wanted.total).abs() <= wanted.magnitude.ldexp(-24) / 100.0
  expect (found.magnitude - wanted.magnitude).abs() <= wanted.magnitude * 0.00003
  expect sum_squares(a, a.size) == sum_products(a, a, a.size).total
}

test "random vectors are summed accurately" (seed: u64, left: Kind, right: Kind, size: u8) {
  var rng = random.new(seed)
  expect_accurate(samples.vector(edit rng, left, size), samples.vector(edit rng, right, size))
}

test "so are those that end near the end of a block" {
  var rng = random.new(1)
  kind = each(Kind.all)
  size = each(1, 3) * block_size + each(-17, -1, 0, 1, 15, 16, 17)
  expect_accurate(samples.vector(edit rng, kind, size), samples.vector(edit rng, kind, size))
}

test "so are products that are each too small to change the running sum" {
  // Each lane starts at 1, and the products that follow are just under half of its last place.
  // They all land in the compensation, which then rounds in the same direction again and again.
  small = F16.from_bits(each(0x0bff, 0x0bfd, 0x0b55))
  xs = List.filled_by(40 * block_size, i => if i < lane_count { F16.from_f32(1.0) } else { small })
  expect_accurate(xs, xs)
}

test "so are magnitudes that are each too small to change the running one" {
  // Each lane loses all of its products but the first, which is as far off as a block can be.
  xs = List.filled_by(block_size, i => if i < lane_count {
    F16.from_f32(1.0)
  } else {
    F16.from_f32(F32(1).ldexp(-12))
  })

  expect_accurate(xs, xs)
}

test "a tiny product survives huge ones that cancel, wherever they are" {
  // The three meet in one lane, in each round of joining the lanes, and in separate blocks.
  step = each(lane_count, 1, 2, 4, 8, block_size)
  tiny_place = each(0..3)
  var a = List.filled(2 * step + 1, F16.from_bits(0)), b = copy a
  for place, x in [F32(1).ldexp(-24), 65504.0, -65504.0] {
    at = (tiny_place + place) % 3 * step
    a[at] = F16.from_f32(x)
    b[at] = F16.from_f32(x.abs())
  }

  expect sum_products(a, b, a.size).total == F64(1).ldexp(-48)
}

test "blocks are added up in double precision" {
  // In single precision, 1 would swallow the second block's 2^-48.
  var xs = List.filled(block_size + 1, F16.from_bits(0))
  xs[0] = F16.from_f32(1.0)
  xs[block_size] = F16.from_bits(1)
  both = 1.0 + F64(1).ldexp(-48)
  expect sum_products(xs, xs, xs.size) == Sums { total: both, magnitude: both }
}

test "every entry is counted once, at every length" {
  for size in 0..=4 * lane_count {
    counting = List.filled_by(size, i => F16.from_f64(F64(i + 1)))
    total = F64(size * (size + 1) / 2)
    found = sum_products(counting, List.filled(size, F16.from_f32(-1.0)), size)
    expect found == Sums { total: -total, magnitude: total }
  }
}

test "entries after the first `size` are left out" {
  for size in 0..=4 * lane_count {
    xs = List.filled_by(
      size + lane_count,
      i => F16.from_f32(if i < size { 1.0 } else { F32.nan() }),
    )
    expect sum_products(xs, xs, size) == Sums { total: F64(size), magnitude: F64(size) }
    expect sum_squares(xs, size) == F64(size)
  }
}
