// Chooses where the search cuts a piece, and how much of its quota each side gets.

import random { Rng }
import ./balance { WeightRange }
import ./quotas { Totals, fits }
import ./region { Cut }

// A gap between two sides' loads hardly matters below this fraction of the allowed range.
const negligible_gap = 1.0 / 32.0

// How to choose among a tree's cuts that fit. The most even one leaves the most slack for later
// cuts, and a random one gets the search out of a dead end.
pub type Choice = most_even | at_random

// A cut, the quota of the side that it takes away, and the gap between the two sides' loads.
pub data Split { cut: Cut, quota: Int, unevenness: F64 }

// Returns none if no cut fits.
pub fn choose_split(
  cuts: [Cut],
  whole: Totals,
  quota: Int,
  allowed: WeightRange,
  choice: Choice,
  edit rng: Rng,
) -> Split? {
  claim if result is some(split) {
    cuts.has(split.cut) and split.suits(whole.weight, whole.home_count, quota, allowed)
  }

  splits = cuts.filter_map(cut => split_at(cut, whole, quota, allowed))
  match choice {
    :most_even => splits.min_by(split => split.cost(whole, quota, allowed))
    :at_random => rng.choice(splits)
  }
}

// The most even split is best, except that among those that are even enough, each side should have
// a quarter of the places. Otherwise places of equal weight would be peeled off a part at a time,
// at the cost of a whole tree for each.
fn Split.cost(self, whole: Totals, quota: Int, allowed: WeightRange) -> (F64, Int, F64) {
  // A small gap isn't enough, since the tolerance may leave no room for one place too many.
  excess = F64(@cut.weight) - whole.load(quota) * F64(@quota)
  is_even_enough = excess.abs() <= F64(whole.weight) / F64(whole.place_count) / 2.0
    and @unevenness <= F64(allowed.heaviest - allowed.lightest) * negligible_gap

  smaller_side = min(@cut.place_count, whole.place_count - @cut.place_count)
  lopsidedness = max(whole.place_count / 4 - smaller_side, 0)
  (if is_even_enough { 0.0 } else { @unevenness }, lopsidedness, @unevenness)
}

// Whether both sides of a piece with this weight and these homes can take their quotas.
pub spec fn Split.suits(
  self,
  weight: Int,
  home_count: Int,
  quota: Int,
  allowed: WeightRange,
) -> Bool {
  fits(@cut.weight, @quota, allowed)
    and fits(weight - @cut.weight, quota - @quota, allowed)
    and @cut.home_count <= @quota
    and home_count - @cut.home_count <= quota - @quota
}

// Divides a quota between a cut's sides by their weights, or returns none if no way suits both.
fn split_at(cut: Cut, whole: Totals, quota: Int, allowed: WeightRange) -> Split? {
  claim if result is some(split) {
    split.cut == cut and split.suits(whole.weight, whole.home_count, quota, allowed)
  }

  taken = Totals { weight: cut.weight, place_count: cut.place_count, home_count: cut.home_count }
  left = Totals {
    weight: whole.weight - cut.weight,
    place_count: whole.place_count - cut.place_count,
    home_count: whole.home_count - cut.home_count,
  }

  (taken_range, left_range) = (taken.possible_quotas(allowed), left.possible_quotas(allowed))
  fewest = max(taken_range.fewest, quota - left_range.most)
  most = min(taken_range.most, quota - left_range.fewest)
  if fewest > most { return none }

  // A piece with no weight has no proportion to follow, and any quota that fits will do.
  taken_quota =
    (quota.mul_div(taken.weight, whole.weight, :half_even) else fewest).clamp(fewest, most)
  Split {
    cut,
    quota: taken_quota,
    unevenness: (taken.load(taken_quota) - left.load(quota - taken_quota)).abs(),
  }
}
