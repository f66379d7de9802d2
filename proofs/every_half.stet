// Ties each half float's bits to its value. The prover can't see inside `to_f32`, so the build
// tries all 65,536.

import half { F16 }
import ../internal/exact

pub proof fn value_of(x: F16) {
  claim x.to_f32().is_finite() == exact.is_finite(x)
  claim if exact.is_finite(x) {
    x.to_f32().abs() <= 65_504.0
      and F64(x.to_f32()) * 16_777_216.0 == F64(exact.units(x))
      and exact.units(x).abs() < 1 << 40
  }

  claim (x.to_f32() == 0.0) == exact.is_zero(x)
  claim (exact.units(x) == 0) == exact.is_zero(x)

  prove tried.count == 1 << 16
}

type Tried { count: Int }
  claim every x: F16 { x.bits() >= @count or agrees(x) }

const tried: Tried = try_all()

fn try_all() -> Tried {
  for bits in 0..1 << 16 {
    // This is why the count that's returned keeps its type's claim.
    invariant every x: F16 { x.bits() >= bits or agrees(x) }

    if not agrees(F16.from_bits(u16(bits))) { return Tried { count: bits } }
  }

  Tried { count: 1 << 16 }
}

fn agrees(x: F16) -> Bool {
  (value, units) = (x.to_f32(), exact.units(x))
  is_in_range = value.abs() <= 65_504.0 and units.abs() < 1 << 40
  value.is_finite() == exact.is_finite(x)
    and (not exact.is_finite(x) or (is_in_range and F64(value) * 16_777_216.0 == F64(units)))
    and (value == 0.0) == exact.is_zero(x)
    and (units == 0) == exact.is_zero(x)
}
