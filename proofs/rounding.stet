// Lemmas about a few float operations at a time, which know nothing of vectors.
//
// Each has a `scale` that no operand is much larger than, and its tolerances are fractions of that.
// The prover only finds a relative error if it knows the sign of each result, and does better if it
// knows which side of 1 the scale is on. That's all that the `cases` steps are for.

pub spec fn is_near(x: F64, y: F64, tolerance: F64) -> Bool { (x - y).abs() <= tolerance }

// The smallest product that isn't zero is 3.6e-15, and no vector in the proofs adds up to 1e22.
pub spec fn is_scale(scale: F64) -> Bool { 3e-15 <= scale <= 1e22 }

pub spec fn is_true_sum(x: F64, scale: F64) -> Bool { x.abs() <= 1.00000001 * scale }

pub spec fn fits(x: F64, scale: F64) -> Bool { x.abs() <= 1.0001 * scale }

pub spec fn is_small(off: F64, scale: F64) -> Bool { 0.0 <= off <= 1.61e-5 * scale }

spec fn is_slight(x: F64, scale: F64) -> Bool { x.abs() <= 1.611e-5 * scale }

// A number for each term of an addition, and one for its sum. The lemmas take the values that are
// wanted in this form, and how far the computed ones may be off.
pub spec data Terms { a: F64, b: F64, sum: F64 }

pub spec fn Terms.fit(self, scale: F64) -> Bool {
  is_scale(scale) and fits(@a, scale) and fits(@b, scale) and fits(@sum, scale)
}

spec fn Terms.add_up(self, tolerance: F64) -> Bool { is_near(@sum, @a + @b, tolerance) }

// Says that the sum's error covers those of its terms, and what adding them costs.
pub spec fn Terms.cover(self, cost: F64, scale: F64) -> Bool {
  is_small(@a, scale)
    and is_small(@b, scale)
    and is_small(@sum, scale)
    and @a + @b + cost * scale <= @sum
}

pub spec fn Terms.cover_finely(self, cost: F64, scale: F64) -> Bool {
  0.0 <= @a <= 1e22 and 0.0 <= @b <= 1e22 and @a + @b + cost * scale <= @sum <= 1e-9 * scale
}

spec fn are_near(a: F64, b: F64, wanted: Terms, off: Terms) -> Bool {
  is_near(a, wanted.a, off.a) and is_near(b, wanted.b, off.b)
}

pub proof fn add_f32(a: F32, b: F32, wanted: Terms, off: Terms, scale: F64) {
  require wanted.fit(scale), wanted.add_up(1.1e-15 * scale), off.cover(5.97e-8, scale)
  require a.abs() <= 1e23, b.abs() <= 1e23, are_near(F64(a), F64(b), wanted, off)

  claim is_near(F64(a + b), wanted.sum, off.sum) by {
    cases scale >= 1.0
    cases a + b >= 0.0
    cases wanted.a + wanted.b >= 0.0
  }

  claim (a + b).abs() <= 1e23
}

pub proof fn add_f64(a: F64, b: F64, wanted: Terms, off: Terms, scale: F64) {
  require wanted.fit(scale), wanted.add_up(1.1e-15 * scale), off.cover(1.5e-15, scale)
  require a.abs() <= 1e23, b.abs() <= 1e23, are_near(a, b, wanted, off)

  claim is_near(a + b, wanted.sum, off.sum), (a + b).abs() <= 1e23

  add_f64_apart(a, b, wanted.a, wanted.b, wanted.sum, off.a, off.b, off.sum, scale)
}

// This is so close to the limit that the prover only finds it with each number on its own.
proof fn add_f64_apart(
  a: F64,
  b: F64,
  x: F64,
  y: F64,
  sum: F64,
  off_a: F64,
  off_b: F64,
  off: F64,
  scale: F64,
) {
  require is_scale(scale),
    fits(x, scale),
    fits(y, scale),
    fits(sum, scale),
    a.abs() <= 1e23,
    b.abs() <= 1e23
  require is_small(off_a, scale),
    is_small(off_b, scale),
    is_small(off, scale),
    off_a + off_b + 1.5e-15 * scale <= off
  require is_near(a, x, off_a), is_near(b, y, off_b), is_near(sum, x + y, 1.1e-15 * scale)

  claim is_near(a + b, sum, off) by {
    cases scale >= 1.0
    cases a + b >= 0.0
    cases x + y >= 0.0
  }
}

// An addition costs far less if its sum is slight, as a compensation is.
pub proof fn add_slight_f32(a: F32, b: F32, wanted: Terms, off: Terms, scale: F64) {
  require wanted.fit(scale), wanted.add_up(4e-15 * scale), is_slight(wanted.sum, scale)
  require a.abs() <= 1e23, b.abs() <= 1e25, are_near(F64(a), F64(b), wanted, off)
  require off.cover_finely(9.7e-13, scale)

  claim is_near(F64(a + b), wanted.sum, off.sum) by {
    cases scale >= 1.0
    cases a + b >= 0.0
    cases wanted.a + wanted.b >= 0.0
  }

  claim (a + b).abs() <= 1e23
}

pub proof fn skip_zero(a: F32, b: F32, wanted: Terms, off: Terms, scale: F64) {
  require wanted.fit(scale), wanted.add_up(4e-15 * scale), off.cover_finely(2e-14, scale)
  require a.abs() <= 1e23, b == 0.0, are_near(F64(a), F64(b), wanted, off)

  claim is_near(F64(a), wanted.sum, off.sum) by {
    cases scale >= 1.0
    cases wanted.a + wanted.b >= 0.0
  }
}

pub proof fn lack_is_slight(got: F64, wanted: F64, off: F64, scale: F64) {
  require is_scale(scale), is_true_sum(wanted, scale), is_small(off, scale)
  require got.abs() <= 1e23, is_near(got, wanted, off)

  claim is_slight(wanted - got, scale), fits(wanted - got, scale), fits(got, scale)
}

// What a sum lacks is what its two terms lack.
pub proof fn lacks_add_up(a: F64, b: F64, wanted: Terms, scale: F64) {
  require wanted.fit(scale), wanted.add_up(1.1e-15 * scale), fits(a, scale), fits(b, scale)

  claim is_near(wanted.sum - (a + b), (wanted.a - a) + (wanted.b - b), 4e-15 * scale) by {
    cases scale >= 1.0
    cases a + b >= 0.0
    cases wanted.a + wanted.b >= 0.0
    cases wanted.a - a >= 0.0
    cases wanted.b - b >= 0.0
  }
}

// Rounding `unrounded` to `sum` adds the error to what it lacks of `wanted`.
pub proof fn error_adds_to_lack(sum: F64, error: F32, unrounded: F64, wanted: F64, scale: F64) {
  require is_scale(scale), fits(wanted, scale), error.abs() <= 1e25, sum + F64(error) == unrounded
  require is_slight(wanted - sum, scale), is_slight(wanted - unrounded, scale)

  claim fits(F64(error), scale) by { cases sum + F64(error) >= 0.0 }
  claim is_near(F64(error), F64(error), 0.0)
  claim is_near(wanted - sum, (wanted - unrounded) + F64(error), 4e-15 * scale) by {
    cases scale >= 1.0
    cases sum + F64(error) >= 0.0
    cases wanted - sum >= 0.0
    cases wanted - unrounded >= 0.0
    cases (wanted - unrounded) + F64(error) >= 0.0
  }
}

pub proof fn add_lack(got: F64, lack: F64, wanted: F64, scale: F64) {
  require is_scale(scale), fits(wanted, scale), got.abs() <= 1e24, lack.abs() <= 1e24
  require is_near(got, wanted, 1.6e-5 * scale), is_near(lack, wanted - got, 2.66e-10 * scale)

  claim is_near(got + lack, wanted, 2.7e-10 * scale) by {
    cases scale >= 1.0
    cases got + lack >= 0.0
    cases wanted - got >= 0.0
  }

  claim (got + lack).abs() <= 1e23
}

pub proof fn two_sum_error_is_slight(a: F64, b: F64, scale: F64) {
  require is_scale(scale), fits(a, scale), fits(b, scale), fits(a + b, scale)

  spec sum = a + b
  spec part = sum - a
  claim (b - part).abs() <= 3e-16 * scale by {
    cases scale >= 1.0
    cases sum >= 0.0
    cases part >= 0.0
  }

  claim (a - (sum - part)).abs() <= 3e-16 * scale by {
    cases scale >= 1.0
    cases sum >= 0.0
    cases part >= 0.0
    cases sum - part >= 0.0
  }
}
