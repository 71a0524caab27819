// Takes an island straight to its parts, where that can be done without trees.
//
// Nothing here is proved to keep the rules, so the search checks what it proposes.

import random { Rng }
import ./balance { WeightRange }
import ./draft { Draft }
import ./effort { Effort }
import ./layout { Layout }
import ./region { Region }
import ./roads { Road }
import ./trading

// Each piece is a finished part, whose quota is 1, or an island that's left for the trees.
pub data Proposal { layout: Layout, quotas: List<Int> }

// Returns none if no island was divided.
pub fn propose(
  islands: Layout,
  edit draft: Draft,
  quotas: [Int],
  effort: Effort,
  edit rng: Rng,
) -> Proposal? {
  proved require islands.is_drafted_in(draft) and quotas.size == islands.totals.size
  claim islands.is_drafted_in(draft)
  claim if result is some(proposal) { identical(proposal.layout.problem, islands.problem) }

  // Each place's part within its island, and the quota that each island's pieces will have.
  var zones = List.filled(islands.numbers.size, 0), quotas_left = copy quotas
  for island, quota in quotas {
    if quota < 2 { continue }
    region = draft.region([island])
    parts = divide_island(region, quota, islands.allowed, effort, edit rng) else continue
    for node, place in region.places { zones[place] = parts[node] }
    quotas_left[island] = 1
  }

  if quotas_left == quotas { return none }

  layout = islands.with_zones(zones)
  var piece_quotas = List.filled(layout.piece_count(), 0)
  for place, piece in layout.numbers { piece_quotas[piece] = quotas_left[islands.numbers[place]] }

  Proposal { layout, quotas: piece_quotas }
}

// Returns each node's part.
fn divide_island(
  island: Region,
  quota: Int,
  allowed: WeightRange,
  effort: Effort,
  edit rng: Rng,
) -> List<Int>? {
  if Road.of(island, allowed) is some(road) { return road.divide(quota, edit rng) }

  // If trees alone can do it at the first attempt, they're usually quicker than trading.
  if effort.attempt == 1 or island.homes.size < 2 { return none }

  // Trading has a budget of its own, so the trees lose nothing if it gives up.
  trading.divide(island, quota, allowed, effort.budget(island.places.size), edit rng)
}
