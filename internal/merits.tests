import random
import ./exact
import ./samples { Kind }

fn expect_exact_order(a: [F16], b: [F16], query: [F16]) {
  expect by_dot_product(a, query).to_i128() == exact.dot(a, query)

  nearer = exact.squared_distance(b, query) - exact.squared_distance(a, query)
  expect by_distance(a, query).compare(by_distance(b, query)) == Int(nearer.sign())

  if not (a.all(exact.is_zero) or b.all(exact.is_zero)) {
    expect by_cosine(a, query).compare(by_cosine(b, query)) == exact.compare_cosines(a, b, query)
  }
}

test "merits are in the order of the exact scores" (seed: u64, kind: Kind, other: Kind, size: u8) {
  var rng = random.new(seed)
  a = samples.vector(edit rng, kind, Int(size) + 1)
  query = samples.vector(edit rng, other, a.size)
  expect_exact_order(a, samples.vector(edit rng, other, a.size), query)

  var near = copy a
  at = rng.below(a.size)
  near[at] = F16.from_bits(a[at].bits() ^ 1)
  expect_exact_order(a, near, query)
  expect_exact_order(a, near, a)
}

test "the largest products fit, at every exponent and across blocks" {
  size = each(block_size, 2 * block_size + 1)
  largest = List.filled(size, F16.from_bits(each(0x7bff, 0xfbff)))
  for exponent in 0..31 {
    xs = List.filled(size, F16.from_bits(u16(1024 * exponent + 1023)))
    expect_exact_order(xs, largest, largest)
  }
}

test "cosines that differ by 2^-103 are told apart, and those of multiples aren't" {
  (huge, tiny, zero) = (F16.from_f32(65504.0), F16.from_bits(1), F16.from_bits(0))
  query = [huge, tiny]
  expect by_cosine([F16.from_f32(65472.0), tiny], query).compare(by_cosine(query, query)) < 0
  expect by_cosine([huge, zero], query) == by_cosine([tiny, zero], query)
}
