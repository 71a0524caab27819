// The quotas that the seed picks for the islands.
//
// The walk keeps each island's number of parts, so only the start can vary those.

import random { Rng }
import ./balance { WeightRange, reachable_weights }
import ./draft { Draft }
import ./effort { Effort }
import ./layout { Layout }
import ./quotas { QuotaRange, Totals, allot }
import ./recipes { Recipe }
import ./region { Region }
import ./roads { Road }

// Returns none if there's nothing to decide. The quotas that it returns may be the `usual` ones.
pub fn draw(
  islands: Layout,
  edit draft: Draft,
  usual: [Int],
  effort: Effort,
  edit rng: Rng,
) -> List<Int>? {
  proved require islands.is_drafted_in(draft)
  claim islands.is_drafted_in(draft)
  claim if result is some(quotas) { islands.can_have(quotas) }

  var likely = islands.totals.map(island => island.possible_quotas(islands.allowed))
  if likely.count(range => range.fewest < range.most) < 2 { return none }

  for island, edit range in likely {
    if range.fewest == range.most { continue }
    (region, whole) = (draft.region([island]), islands.totals[island])
    range = likely_quotas(region, whole, usual[island], islands.allowed, effort, edit rng)
  }

  allot(islands.totals, islands.problem.part_count, islands.allowed, :rounded(likely), edit rng)
}

// The numbers of parts that an island's groups and shape seem to allow. A wide tolerance allows its
// totals nearly any number, even if it can't be cut at all. This takes a few trees, or just one if
// that shows room for more than `quota`.
fn likely_quotas(
  island: Region,
  whole: Totals,
  quota: Int,
  allowed: WeightRange,
  effort: Effort,
  edit rng: Rng,
) -> QuotaRange {
  proved require island.is_sound()

  if Road.of(island, allowed) is some(road) { return road.quotas() }

  reachable = reachable_weights(island.weights, allowed)
  by_totals = whole.possible_quotas(reachable)
  var room = 1, budget = effort.sizing_budget(whole.place_count)
  while room < min(quota + 1, by_totals.most) and budget > 0 {
    drawn = Recipe.for_sizing_up(island, effort.attempt).draw(island, edit rng)
    budget -= drawn.visits

    // Every cut between two parts leaves at least a part's weight on each side.
    cut_count = island.cuts(drawn.tree)
      .count(cut => min(cut.weight, whole.weight - cut.weight) >= reachable.lightest)
    room = max(room, cut_count + 1)
  }

  QuotaRange { ..by_totals, most: min(by_totals.most, room) }
}
