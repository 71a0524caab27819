// A quota is the number of parts that a connected piece of the map is to become.

import random { Rng }
import ./balance { WeightRange }

// What a piece holds, whatever its shape.
pub data Totals { weight: Int, place_count: Int, home_count: Int }

// Both limits are allowed, and the range may be empty.
pub data QuotaRange { fewest: Int, most: Int }

pub fn QuotaRange.has(self, quota: Int) -> Bool { @fewest <= quota <= @most }

// This is -1 if one more part would bring the quota toward the range, 1 if it would take it beyond,
// and otherwise 0.
fn QuotaRange.drift(self, quota: Int) -> Int { Int(quota >= @most) - Int(quota < @fewest) }

// Whether this weight could make that many parts.
pub spec fn fits(weight: Int, quota: Int, allowed: WeightRange) -> Bool {
  quota >= 1 and quota * allowed.lightest <= weight <= quota * allowed.heaviest
}

// Goes by the piece's totals alone. Its shape may rule out more.
pub fn Totals.possible_quotas(self, allowed: WeightRange) -> QuotaRange {
  require @weight >= 0, allowed.lightest >= 0, allowed.heaviest >= 0

  claim every quota: Int {
    (result.fewest <= quota <= result.most)
      == (max(1, @home_count) <= quota <= @place_count
        and quota * allowed.lightest <= @weight <= quota * allowed.heaviest)
  }

  if @weight > 0 and allowed.heaviest == 0 { return QuotaRange { fewest: 1, most: 0 } }
  QuotaRange {
    fewest: max(@home_count, if @weight == 0 { 1 } else { @weight.ceil_div(allowed.heaviest) }),
    most: if allowed.lightest == 0 {
      @place_count
    } else {
      min(@place_count, @weight / allowed.lightest)
    },
  }
}

// The mean weight of the piece's parts.
pub fn Totals.load(self, quota: Int) -> F64 { F64(@weight) / F64(quota) }

// Whether the quotas add up, and each island's totals allow its own.
pub spec fn are_quotas(
  islands: [Totals],
  quotas: [Int],
  part_count: Int,
  allowed: WeightRange,
) -> Bool {
  quotas.size == islands.size
    and quotas.sum() == part_count
    and islands.size <= part_count
    and every at, island in islands {
      fits(island.weight, quotas[at], allowed)
        and island.home_count <= quotas[at] <= island.place_count
    }
}

pub fn can_take(islands: [Totals], quotas: [Int], part_count: Int, allowed: WeightRange) -> Bool {
  claim result == are_quotas(islands, quotas, part_count, allowed)

  if quotas.size != islands.size or islands.size > part_count { return false }
  for at, island in islands {
    if not island.possible_quotas(allowed).has(quotas[at]) { return false }
  }

  quotas.sum() == part_count
}

// How to choose among the quotas that fit the tolerance.
pub type Allotment =
  | most_even  // This leaves the most slack for the cuts.
  | at_random  // This gets the search out of a dead end.
  // The seed rounds each island's weight up or down to a number of parts. But first, as far as it
  // can, each island keeps to the range of quotas that it's likely to be able to take.
  | rounded(List<QuotaRange>)

// Returns a quota for each island, or none if their weights and homes can't make up that many
// parts.
pub fn allot(
  islands: [Totals],
  part_count: Int,
  allowed: WeightRange,
  allotment: Allotment,
  edit rng: Rng,
) -> List<Int>? {
  claim if result is some(allotted) { are_quotas(islands, allotted, part_count, allowed) }

  // Each island starts with its fewest parts. It bids for each further one with the quota that it
  // would have without it.
  var quotas = List<Int>(), bids = List<(Int, Int)>()
  spec var most = List<Int>()
  for at, island in islands {
    invariant quotas.size == at and most.size == at
    invariant every k in 0..at {
      suits(islands[k], quotas[k], allowed) and suits(islands[k], most[k], allowed)
    }

    range = island.possible_quotas(allowed)
    if range.fewest > range.most { return none }
    quotas.push(range.fewest)
    for quota in range.fewest..range.most {
      invariant every bid in bids { 0 <= bid.0 <= at }
      invariant every k in 0..at { quotas[k] + bids.count(bid => bid.0 == k) == most[k] }
      invariant range.fewest + bids.count(bid => bid.0 == at) == quota

      bids.push((at, quota))
    }

    spec most = most + [range.most]
  }

  spare = part_count - quotas.sum()
  if not 0 <= spare <= bids.size { return none }
  match allotment {
    :most_even => bids.sort_by(((at, quota)) => -islands[at].load(quota))
    :at_random => rng.shuffle(edit bids)
    :rounded(likely) => {
      rounding = Rounding.draw(islands, part_count, edit rng)
      rng.shuffle(edit bids)
      bids.sort_by(((at, quota)) => (likely[at].drift(quota), rounding.turn(at, quota)))
    }
  }

  spec fewest = quotas
  prove every k in 0..islands.size { fewest[k] + bids.count(bid => bid.0 == k) == most[k] }
  for done, (at, _) in bids[..spare] {
    invariant quotas.sum() == fewest.sum() + done
    invariant every k in 0..islands.size {
      quotas[k] == fewest[k] + bids[..done].count(bid => bid.0 == k)
    }

    quotas[at] += 1
  }

  quotas
}

// One island is rounded first, by a coin toss. So it can go either way even where another then has
// to be far from its worth.
type Rounding {
  worths: List<QuotaRange>,  // Each island's weight in mean parts, rounded down and up.
  first: Int,
  first_quota: Int,
}

fn Rounding.draw(islands: [Totals], part_count: Int, edit rng: Rng) -> Rounding {
  // On a map with no weight, no island is worth anything.
  total = islands.sum(island => island.weight)
  worths = islands.map(island => QuotaRange {
    fewest: part_count.mul_div(island.weight, total, :floor) else 0,
    most: part_count.mul_div(island.weight, total, :ceiling) else 0,
  })

  first = rng.below(islands.size)
  Rounding { first_quota: rng.between(worths[first].fewest, worths[first].most), worths, first }
}

// Bids with a lower turn are met sooner.
fn Rounding.turn(self, island: Int, quota: Int) -> Int {
  if island != @first { return @worths[island].drift(quota) }
  if quota < @first_quota { -2 } else { 2 }
}

spec fn suits(totals: Totals, quota: Int, allowed: WeightRange) -> Bool {
  allowed.lightest >= 0
    and allowed.heaviest >= 0
    and fits(totals.weight, quota, allowed)
    and totals.home_count <= quota <= totals.place_count
}
