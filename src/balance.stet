// Turns a tolerance into the whole weights that a part may have.

// How far a part's weight may be from the mean, as a fraction of the mean. 0.05 allows 5% either
// way. It's an exact decimal, so a part that's right at the limit is never lost to rounding.
pub type Tolerance = Decimal(6)

// Both limits are allowed. If no whole weight is close enough to the mean, then lightest is greater
// than heaviest.
pub data WeightRange { lightest: Int, heaviest: Int }

pub fn WeightRange.has(self, weight: Int) -> Bool { @lightest <= weight <= @heaviest }

// This is |weight - mean| <= tolerance * mean, multiplied through so that it has no fractions.
pub spec fn is_within_tolerance(
  weight: Int,
  total: Int,
  part_count: Int,
  tolerance: Tolerance,
) -> Bool {
  gap = (weight * part_count - total) * 1_000_000
  -total * tolerance.units <= gap <= total * tolerance.units
}

pub fn allowed_weights(total: Int, part_count: Size, tolerance: Tolerance) -> WeightRange {
  require total >= 0, part_count >= 1, tolerance >= 0

  claim every weight in 0..=total {
    result.has(weight) == is_within_tolerance(weight, total, part_count, tolerance)
  }

  whole = i128(total)
  count = i128(part_count)
  slack = whole * i128(tolerance.units) / 1_000_000

  // However wide the tolerance is, a part weighs between nothing and the total.
  WeightRange {
    lightest: Int((max(whole - slack, 0) + count - 1) / count),
    heaviest: Int(min((whole + slack) / count, whole)),
  }
}

// If every place weighs a multiple of 100, so does every part. A search that counted on a part of
// 950 would make cuts that it couldn't finish.
pub fn reachable_weights(weights: [Int], allowed: WeightRange) -> WeightRange {
  claim is_within(result, allowed)

  var unit = 0
  for weight in weights { unit = unit.gcd(weight) }
  if unit == 0 { return allowed }

  WeightRange {
    lightest: allowed.lightest.round_up(unit),
    heaviest: allowed.heaviest.round_down(unit),
  }
}

pub spec fn is_within(inner: WeightRange, outer: WeightRange) -> Bool {
  outer.lightest <= inner.lightest and inner.heaviest <= outer.heaviest
}
