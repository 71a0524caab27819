// A quota is the number of parts that a connected piece of the map is to become.

import random { Rng }
import ./balance { WeightRange }

pub data Piece { weight: Int, place_count: Int, home_count: Int }

// Both limits are allowed, and the range may be empty.
pub data QuotaRange { fewest: Int, most: Int }

// Whether this weight could be shared among that many parts.
pub spec fn fits(weight: Int, quota: Int, allowed: WeightRange) -> Bool {
  quota >= 1 and quota * allowed.lightest <= weight <= quota * allowed.heaviest
}

// Goes by the piece's totals alone. Its shape may rule out more.
pub fn Piece.possible_quotas(self, allowed: WeightRange) -> QuotaRange {
  require @weight >= 0, allowed.lightest >= 0, allowed.heaviest >= 0

  claim every quota: Int {
    (result.fewest <= quota <= result.most)
      == (max(1, @home_count) <= quota <= @place_count
        and quota * allowed.lightest <= @weight <= quota * allowed.heaviest)
  }

  if @weight > 0 and allowed.heaviest == 0 { return QuotaRange { fewest: 1, most: 0 } }
  QuotaRange {
    fewest: max(@home_count, if @weight == 0 { 1 } else { @weight.ceil_div(allowed.heaviest) }),
    most: if allowed.lightest == 0 {
      @place_count
    } else {
      min(@place_count, @weight / allowed.lightest)
    },
  }
}

// The mean weight of the piece's parts.
pub fn Piece.load(self, quota: Int) -> F64 { F64(@weight) / F64(quota) }

// How to choose among options that all fit the tolerance. The most even one leaves the most slack
// for later cuts, and a random one gets the search out of a dead end.
pub type Choice = most_even | at_random

// Returns a quota for each island, or none if their weights and homes can't make up that many
// parts.
pub fn share_among(
  islands: [Piece],
  part_count: Int,
  allowed: WeightRange,
  choice: Choice,
  edit rng: Rng,
) -> List<Int>? {
  claim if result is some(shares) {
    shares.size == islands.size
      and shares.sum() == part_count
      and islands.size <= part_count
      and every at, island in islands {
        fits(island.weight, shares[at], allowed)
          and island.home_count <= shares[at] <= island.place_count
      }
  }

  // Each island starts with its fewest parts. It bids for each further one with the load that it
  // would have without it.
  var quotas = List<Int>(), bids = List<(Int, F64)>()
  spec var most = List<Int>()
  for at, island in islands {
    invariant quotas.size == at and most.size == at
    invariant every k in 0..at {
      suits(islands[k], quotas[k], allowed) and suits(islands[k], most[k], allowed)
    }

    range = island.possible_quotas(allowed)
    if range.fewest > range.most { return none }
    quotas.push(range.fewest)
    for quota in range.fewest..range.most {
      invariant every bid in bids { 0 <= bid.0 <= at }
      invariant every k in 0..at { quotas[k] + bids.count(bid => bid.0 == k) == most[k] }
      invariant range.fewest + bids.count(bid => bid.0 == at) == quota

      bids.push((at, island.load(quota)))
    }

    spec most = most + [range.most]
  }

  spare = part_count - quotas.sum()
  if not 0 <= spare <= bids.size { return none }
  match choice {
    :most_even => bids.sort_by(((_, load)) => -load)
    :at_random => rng.shuffle(edit bids)
  }

  spec fewest = quotas
  prove every k in 0..islands.size { fewest[k] + bids.count(bid => bid.0 == k) == most[k] }
  for done, (at, _) in bids[..spare] {
    invariant quotas.sum() == fewest.sum() + done
    invariant every k in 0..islands.size {
      quotas[k] == fewest[k] + bids[..done].count(bid => bid.0 == k)
    }

    quotas[at] += 1
  }

  quotas
}

spec fn suits(piece: Piece, quota: Int, allowed: WeightRange) -> Bool {
  allowed.lightest >= 0
    and allowed.heaviest >= 0
    and fits(piece.weight, quota, allowed)
    and piece.home_count <= quota <= piece.place_count
}
