// Searches for a first division, by cutting the map into smaller and smaller pieces.
//
// Every piece is connected, holds its groups whole, and has a quota that its weight and its homes
// allow. The search ends when every quota is 1, and the pieces then take their homes' numbers.
//
// The first pieces are the islands. One that's a road goes straight to its parts. After the first
// attempt, so does one with several homes, if trading can find them.

import graph
import random { Rng }
import ./balance { WeightRange, is_within, reachable_weights }
import ./division { Division }
import ./draft { Draft }
import ./effort { Effort }
import ./layout { Layout }
import ./pieces {
  connected_part_hangs_together, division_is_its_parts, has_one_home_at_most, homes_are_counted,
  homes_in, is_part, is_piece, touching_pieces_merge, weight_in,
}
import ./problem { Problem }
import ./quotas { Totals, QuotaRange, Allotment, can_take, fits, allot }
import ./recipes { DrawnTree, Recipe }
import ./region { Region, cut_leaves_two_sides }
import ./roads { Road }
import ./splits { Choice, Split, choose_split }
import ./trading
import ./tree { Tree }

// The search gave up. This says nothing about whether a division exists.
pub data StartNotFound { attempts: Size }

StartNotFound is Shown {
  fn text(self) -> Text {
    "the search for a starting division gave up after {@attempts.with_noun("attempt", "attempts")}, "
      + "which doesn't rule one out: try more attempts, another seed or a wider tolerance"
  }
}

pub fn find(problem: Problem, seed: Int, attempts: Size) -> Division fails StartNotFound {
  claim if succeeds { identical(result.problem.value, problem) }
  claim Division.new never failed _

  // A stream of its own keeps the start independent of a walk that's given the same seed.
  var rng = random.stream(seed, 1)
  islands = Layout.of_islands(problem)
  for attempt in 1..=attempts {
    allotment: Allotment = if attempt == 1 { :most_even } else { :at_random }
    quotas =
      allot(islands.totals, problem.part_count, islands.allowed, allotment, edit rng) else continue
    var search = Search.new(islands, quotas, Effort.full(attempt)) else continue

    // The walk keeps each island's number of parts, so the seed has to vary those. The quotas that
    // it picks may not suit the islands' shapes, so they only get a brief try, ahead of the others.
    if search.rounded_quotas(islands.totals, edit rng) is some(rounded)
        and rounded != quotas
        and Search.new(islands, rounded, Effort.brief(attempt)) is some(tentative)
        and tentative.finish(islands, edit rng) is some(start) {
      return start
    }

    if search.finish(islands, edit rng) is some(start) { return start }
  }

  fail StartNotFound { attempts }
}

// The draft's parts are the pieces.
type Search {
  draft: Draft,
  allowed: WeightRange,  // The problem's range, without the ends that no part can reach.
  effort: Effort,
  budget: Int,        // How many more places the trees and corridors may visit.
  quotas: List<Int>,  // This is 0 for a number that no piece has.
  unused: List<Int>,  // Those numbers.
  // The pieces of the current island that may need cutting, and how to choose each one's cut.
  pending: List<(Int, Choice)> = [],
  waiting: Size,  // The pieces with lower numbers than this are yet to be begun.
}
  claim is_within(@allowed, @draft.problem.allowed)
  claim @quotas.size == @draft.members.size and @quotas.sum() == @quotas.size
  claim every piece, places in @draft.members {
    can_become(@draft.problem.value, places, @quotas[piece])
  }
  claim @unused.all_distinct(piece => piece) and every piece in @unused { @quotas.get(piece) == 0 }
  claim every method { identical(@draft.problem, old @draft.problem) }

// As far as the search can tell, these places could be cut into that many parts.
spec fn can_become(problem: Problem, places: [Int], quota: Int) -> Bool {
  if quota == 0 { return places.is_empty() }
  places.size > 0
    and is_piece(problem, places)
    and fits(weight_in(problem, places), quota, problem.allowed)
    and homes_in(problem, places) <= quota
}

// Whether each piece that still has to be cut is waiting or pending, apart from the one that's in
// hand.
spec fn Search.has_forgotten_none(self, in_hand: Int?) -> Bool {
  every piece, quota in @quotas {
    quota <= 1 or piece < @waiting or in_hand == piece or any entry in @pending { entry.0 == piece }
  }
}

// Whether each of the lowest numbers has a piece.
spec fn Search.has_first_pieces(self, count: Int) -> Bool {
  count <= @quotas.size and every piece in 0..count { @quotas[piece] > 0 }
}

// Begins from a layout's pieces. Returns none if they separate a group, or the quotas don't fit.
fn Search.new(layout: Layout, piece_quotas: [Int], effort: Effort) -> Search? {
  claim if result is some(search) {
    identical(search.draft.problem, layout.problem)
      and search.has_forgotten_none(none)
      and search.has_first_pieces(layout.totals.size)
  }

  (piece_count, part_count) = (layout.piece_count(), layout.problem.part_count)
  if not can_take(layout.totals, piece_quotas, part_count, layout.allowed) { return none }
  draft = try layout.draft()

  var quotas = copy piece_quotas
  quotas.grow_to(part_count, 0)
  prove quotas.sum() == part_count by { zeros_add_nothing(quotas, piece_quotas) }
  prove every piece, places in draft.members {
    can_become(layout.problem.value, places, quotas[piece])
  }

  Search {
    draft,
    allowed: layout.allowed,
    effort,
    budget: effort.budget(layout.problem.place_count()),
    quotas,
    unused: List.filled_by(part_count - piece_count, at => piece_count + at),
    waiting: piece_count,
  }
}

// The seed's quotas for the islands, which must still be the pieces. Returns none
// if there's nothing to decide.
fn Search.rounded_quotas(edit self, islands: [Totals], edit rng: Rng) -> List<Int>? {
  proved require @has_first_pieces(islands.size)
  claim @quotas == old @quotas and @pending == old @pending

  var likely = islands.map(island => island.possible_quotas(@allowed))
  if likely.count(range => range.fewest < range.most) < 2 { return none }

  for piece, edit range in likely {
    if range.fewest == range.most { continue }
    region = @draft.region([piece])
    range = @likely_quotas(region, islands[piece], @quotas[piece], edit rng)
  }

  allot(islands, @quotas.size, @allowed, :rounded(likely), edit rng)
}

// The numbers of parts that an island's groups and shape seem to allow. A wide tolerance allows its
// totals nearly any number, even if it can't be cut at all. This takes a few trees, or just one if
// that shows room for more than `quota`.
fn Search.likely_quotas(
  self,
  island: Region,
  whole: Totals,
  quota: Int,
  edit rng: Rng,
) -> QuotaRange {
  proved require island.is_sound()

  if Road.of(island, @allowed) is some(road) { return road.quotas() }

  allowed = reachable_weights(island.weights, @allowed)
  by_totals = whole.possible_quotas(allowed)
  var room = 1, visits = 0
  while room < min(quota + 1, by_totals.most)
      and visits < Effort.brief(@effort.attempt).sizing_budget(whole.place_count) {
    drawn = Recipe.for_sizing_up(island, @effort.attempt).draw(island, edit rng)
    visits += drawn.visits

    // Every cut between two parts leaves at least a part's weight on each side.
    cut_count = island.cuts(drawn.tree)
      .count(cut => min(cut.weight, whole.weight - cut.weight) >= allowed.lightest)
    room = max(room, cut_count + 1)
  }

  QuotaRange { ..by_totals, most: min(by_totals.most, room) }
}

// Returns none if the budget runs out.
fn Search.finish(take self, islands: Layout, edit rng: Rng) -> Division? {
  proved require @has_forgotten_none(none)
  claim if result is some(start) {
    identical(start.problem.value, (old self).draft.problem.value)
  }

  claim Division.new never failed _

  var search = @with_islands_divided(islands, edit rng)
  if not search.run(edit rng) { return none }

  var draft = take search.draft
  draft.number_by_homes()
  proof division_is_its_parts(draft.problem.value, draft.parts, draft.members)
  Division.new(draft.problem.value, draft.parts) catch flaw {
    panic("the search broke a rule: {flaw}")
  }
}

// Replaces each island with its parts, if those can be found without trees.
fn Search.with_islands_divided(take self, islands: Layout, edit rng: Rng) -> Search {
  proved require @has_forgotten_none(none)
  claim result.has_forgotten_none(none) and identical(result.draft.problem, old @draft.problem)

  // Each place's part within its island, and the quota of the piece that it will be in.
  var zones = List.filled(@draft.parts.size, 0), quotas = @draft.parts.map(piece => @quotas[piece])
  for piece in 0..@quotas.size {
    if @quotas[piece] < 2 { continue }
    region = @draft.region([piece])
    parts = @propose_parts(region, @quotas[piece], edit rng) else continue
    for node, place in region.places {
      zones[place] = parts[node]
      quotas[place] = 1
    }
  }

  if zones.all(zone => zone == 0) { return self }

  pieces = islands.with_zones(zones)
  var piece_quotas = List.filled(pieces.piece_count(), 0)
  for place, piece in pieces.numbers { piece_quotas[piece] = quotas[place] }

  Search.new(pieces, piece_quotas, @effort) else panic("an island's proposed parts broke a rule")
}

fn Search.propose_parts(self, island: Region, quota: Int, edit rng: Rng) -> List<Int>? {
  if Road.of(island, @allowed) is some(road) { return road.divide(quota, edit rng) }

  // If trees alone can do it at the first attempt, they're usually quicker than trading.
  if @effort.attempt == 1 or island.homes.size < 2 { return none }

  // Trading has a budget of its own, so the trees lose nothing if it gives up.
  budget = @effort.budget(island.places.size)
  trading.divide(island, quota, @allowed, budget, edit rng)
}

// Cuts up one island after another. Returns false if the budget runs out.
fn Search.run(edit self, edit rng: Rng) -> Bool {
  proved require @has_forgotten_none(none) and @pending.is_empty()
  claim if result { @draft.is_finished() }

  while @waiting > 0 {
    // So once nothing is waiting, no quota is above 1.
    invariant @has_forgotten_none(none) and @pending.is_empty()

    if not @cut_up_next_island(edit rng) { return false }
  }

  proof all_are_one(@quotas)
  prove every places in @draft.members { is_part(@draft.problem.value, places) }
  prove every places in @draft.members { has_one_home_at_most(@draft.problem.value, places) } by {
    homes_are_counted(@draft.problem.value, places)
  }

  true
}

// Cuts and merges until the island is in parts. Returns false if its budget runs out.
fn Search.cut_up_next_island(edit self, edit rng: Rng) -> Bool {
  proved require @has_forgotten_none(none) and @waiting > 0
  claim if result { @has_forgotten_none(none) and @pending.is_empty() }

  @waiting -= 1
  @pending.push((@waiting, :most_even))
  allowance = @effort.island_budget(@draft.members[@waiting].size) else @budget
  reserve = max(@budget - allowance, 0)
  while @pending.pop() is some((piece, choice)) {
    invariant @has_forgotten_none(none)

    if @quotas[piece] <= 1 { continue }
    if @budget <= reserve { return false }
    if not @cut(piece, choice, edit rng) { @merge_with_neighbor(piece, edit rng) }
  }

  true
}

// Cuts a piece in two, or returns false if its trees had no cut that fits, or the budget ran out.
fn Search.cut(edit self, piece: Int, choice: Choice, edit rng: Rng) -> Bool {
  proved require 0 <= piece < @quotas.size and @quotas[piece] > 1 and @has_forgotten_none(piece)
  claim if result {
    @has_forgotten_none(none)
  } else {
    @has_forgotten_none(piece) and @quotas == old @quotas
  }

  // The budget pays for each node that's visited to route a corridor, and no tree is begun on
  // credit.
  claim graph.Search.next.calls.size <= old @budget - @budget
  claim before Recipe.draw(_) { graph.Search.next.calls.size < old @budget }

  prove @draft.places_of([piece]) == @draft.members[piece]
  region = @draft.region([piece])
  (whole, quota) = (totals_in(region), @quotas[piece])
  for _ in 0..@effort.tree_count(whole, quota) {
    if @budget <= 0 { return false }
    recipe = Recipe.for_cutting(region, whole.weight / quota, @effort.attempt, edit rng)
    DrawnTree { tree, visits } = recipe.draw(region, edit rng)
    @budget -= visits
    split = choose_split(region.cuts(tree), whole, quota, @allowed, choice, edit rng) else continue
    @apply(piece, region, tree, split)
    return true
  }

  false
}

// Gives the side that a split takes away a number of its own.
fn Search.apply(edit self, piece: Int, region: Region, tree: Tree, split: Split) {
  proved require 0 <= piece < @quotas.size and @has_forgotten_none(piece)
  proved require region.places == @draft.members[piece] and region.lies_in(@draft.problem.value)
  proved require region.is_spanned_by(tree) and region.is_cut(tree, split.cut)
  proved require split.suits(totals_in(region), @quotas[piece], @allowed)
  claim @has_forgotten_none(none) and @budget == old @budget

  spec problem = @draft.problem.value
  proof fits_wider(split.cut.weight, split.quota, @allowed, problem.allowed)
  proof fits_wider(
    region.weights.sum() - split.cut.weight,
    @quotas[piece] - split.quota,
    @allowed,
    problem.allowed,
  )
  proof cut_leaves_two_sides(problem, region, tree, u32(split.cut.top))
  (taken, left) = region.sides(tree, split.cut)
  other = @unused.pop() else panic("the quotas add up to the number of parts")
  prove can_become(problem, taken, split.quota)
  prove can_become(problem, left, @quotas[piece] - split.quota)
  @draft.reassign(other, taken, piece, left)
  @quotas[other] = split.quota
  @quotas[piece] -= split.quota
  @pending.extend([(other, Choice.most_even), (piece, Choice.most_even)])
}

fn totals_in(region: Region) -> Totals {
  Totals {
    weight: region.weights.sum(),
    place_count: region.places.size,
    home_count: region.homes.size,
  }
}

// Undoes a little of the work around a piece that's stuck. Starting over would seldom get hundreds
// of parts right at once.
fn Search.merge_with_neighbor(edit self, piece: Int, edit rng: Rng) {
  proved require 0 <= piece < @quotas.size and @quotas[piece] > 1 and @has_forgotten_none(piece)
  claim @has_forgotten_none(none)

  other = rng.choice(@draft.parts_beside(piece)) else {
    @pending.push((piece, :at_random))  // It's a whole island, so all that's left is to try again.
    return
  }

  prove @draft.are_beside(piece, other) and @quotas[other] > 0
  proof touching_pieces_merge(@draft.problem.value, @draft.members[piece], @draft.members[other])
  prove can_become(
    @draft.problem.value,
    @draft.members[piece] + @draft.members[other],
    @quotas[piece] + @quotas[other],
  )
  @draft.reassign(piece, @draft.members[piece] + @draft.members[other], other, [])
  @quotas[piece] += @quotas[other]
  @quotas[other] = 0
  @unused.push(other)
  @pending.push((piece, :at_random))
}

proof fn fits_wider(weight: Int, quota: Int, inner: WeightRange, outer: WeightRange) {
  require fits(weight, quota, inner), is_within(inner, outer)
  claim fits(weight, quota, outer)
}

proof fn zeros_add_nothing(padded: [Int], numbers: [Int]) {
  require numbers.is_prefix_of(padded), every at in numbers.size..padded.size { padded[at] == 0 }
  claim padded.sum() == numbers.sum()
}

proof fn all_are_one(quotas: [Int]) {
  require every quota in quotas { quota <= 1 }
  claim quotas.sum() <= quotas.size
  claim if quotas.sum() == quotas.size {
    every quota in quotas { quota == 1 }
  }
}
