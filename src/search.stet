// Cuts the map into smaller and smaller pieces with random trees, and merges them when it's stuck.
//
// Every piece is connected, holds its groups whole, and has a quota that its weight and its homes
// allow. The search ends when every quota is 1, and the pieces then take their homes' numbers.

import graph
import random { Rng }
import ./balance { WeightRange, is_within }
import ./division { Division }
import ./draft { Draft }
import ./effort { Effort }
import ./layout { Layout }
import ./pieces {
  division_is_its_parts, has_one_home_at_most, homes_are_counted, homes_in, is_part, is_piece,
  touching_pieces_merge, weight_in,
}
import ./problem { Problem }
import ./quotas { Totals, can_take, fits }
import ./recipes { DrawnTree, Recipe }
import ./region { Region, cut_leaves_two_sides }
import ./splits { Choice, Split, choose_split }
import ./tree { Tree }

// The draft's parts are the pieces.
pub type Search {
  draft: Draft,
  allowed: WeightRange,  // The problem's range, without the ends that no part can reach.
  effort: Effort,
  budget: Int,        // How many more places the trees and corridors may visit.
  quotas: List<Int>,  // This is 0 for a number that no piece has.
  unused: List<Int>,  // Those numbers.
  // The pieces of the current island that may need cutting, and how to choose each one's cut.
  pending: List<(Int, Choice)> = [],
  waiting: Size,  // The pieces with lower numbers than this are yet to be begun.
}
  claim is_within(@allowed, @draft.problem.allowed)
  claim @quotas.size == @draft.members.size and @quotas.sum() == @quotas.size
  claim every piece, places in @draft.members {
    can_become(@draft.problem.value, places, @quotas[piece])
  }
  claim @unused.all_distinct(piece => piece) and every piece in @unused { @quotas.get(piece) == 0 }
  claim every method { identical(@draft.problem, old @draft.problem) }

// As far as the search can tell, these places could be cut into that many parts.
spec fn can_become(problem: Problem, places: [Int], quota: Int) -> Bool {
  if quota == 0 { return places.is_empty() }
  places.size > 0
    and is_piece(problem, places)
    and fits(weight_in(problem, places), quota, problem.allowed)
    and homes_in(problem, places) <= quota
}

// Whether each piece that still has to be cut is waiting or pending, apart from the one that's in
// hand.
spec fn Search.has_forgotten_none(self, in_hand: Int?) -> Bool {
  every piece, quota in @quotas {
    quota <= 1 or piece < @waiting or in_hand == piece or any entry in @pending { entry.0 == piece }
  }
}

pub spec fn Search.is_between_islands(self) -> Bool {
  @has_forgotten_none(none) and @pending.is_empty()
}

// Begins from a layout's pieces, each with its quota.
pub fn Search.new(
  layout: Layout,
  take draft: Draft,
  piece_quotas: [Int],
  effort: Effort,
) -> Search {
  proved require layout.is_drafted_in(draft) and layout.can_have(piece_quotas)
  claim identical(result.draft.problem, layout.problem) and result.is_between_islands()

  (piece_count, part_count) = (layout.piece_count(), layout.problem.part_count)
  var quotas = copy piece_quotas
  quotas.grow_to(part_count, 0)
  prove every piece, places in draft.members {
    can_become(layout.problem.value, places, quotas[piece])
  }

  Search {
    draft,
    allowed: layout.allowed,
    effort,
    budget: effort.budget(layout.problem.place_count()),
    quotas,
    unused: List.filled_by(part_count - piece_count, at => piece_count + at),
    waiting: piece_count,
  }
}

// The same, for pieces that nothing vouches for. Returns none if they separate a group, or the
// quotas don't fit.
pub fn Search.checked(layout: Layout, quotas: [Int], effort: Effort) -> Search? {
  claim if result is some(search) {
    identical(search.draft.problem, layout.problem) and search.is_between_islands()
  }

  if not can_take(layout.totals, quotas, layout.problem.part_count, layout.allowed) { return none }
  Search.new(layout, try layout.draft(), quotas, effort)
}

// Cuts up one island after another. Returns false if the budget runs out.
pub fn Search.run(edit self, edit rng: Rng) -> Bool {
  proved require @is_between_islands()
  claim if result { @draft.is_finished() }

  while @waiting > 0 {
    // So once nothing is waiting, no quota is above 1.
    invariant @is_between_islands()

    if not @cut_up_next_island(edit rng) { return false }
  }

  proof all_are_one(@quotas)
  prove every places in @draft.members { is_part(@draft.problem.value, places) }
  prove every places in @draft.members { has_one_home_at_most(@draft.problem.value, places) } by {
    homes_are_counted(@draft.problem.value, places)
  }

  true
}

// Numbers the parts of a finished search by their homes.
pub fn Search.into_division(take self) -> Division {
  proved require @draft.is_finished()
  claim identical(result.problem.value, (old self).draft.problem.value)
  claim Division.new never failed _

  var draft = take @draft
  draft.number_by_homes()
  proof division_is_its_parts(draft.problem.value, draft.parts, draft.members)
  Division.new(draft.problem.value, draft.parts) catch flaw {
    panic("the search broke a rule: {flaw}")
  }
}

// Cuts and merges until the island is in parts. Returns false if its budget runs out.
fn Search.cut_up_next_island(edit self, edit rng: Rng) -> Bool {
  proved require @has_forgotten_none(none) and @waiting > 0
  claim if result { @is_between_islands() }

  @waiting -= 1
  @pending.push((@waiting, :most_even))
  allowance = @effort.island_budget(@draft.members[@waiting].size) else @budget
  reserve = max(@budget - allowance, 0)
  while @pending.pop() is some((piece, choice)) {
    // So once nothing is pending, only the waiting islands can have a quota above 1.
    invariant @has_forgotten_none(none)

    if @quotas[piece] <= 1 { continue }
    if @budget <= reserve { return false }
    if not @cut(piece, choice, edit rng) { @merge_with_neighbor(piece, edit rng) }
  }

  true
}

// Cuts a piece in two, or returns false if its trees had no cut that fits, or the budget ran out.
fn Search.cut(edit self, piece: Int, choice: Choice, edit rng: Rng) -> Bool {
  proved require 0 <= piece < @quotas.size and @quotas[piece] > 1 and @has_forgotten_none(piece)
  claim if result {
    @has_forgotten_none(none)
  } else {
    @has_forgotten_none(piece) and @quotas == old @quotas
  }

  // The budget pays for each node that's visited to route a corridor, and no tree is begun on
  // credit.
  claim graph.Search.next.calls.size <= old @budget - @budget
  claim before Recipe.draw(_) { graph.Search.next.calls.size < old @budget }

  region = @draft.region([piece])
  quota = @quotas[piece]
  whole = Totals {
    weight: region.weights.sum(),
    place_count: region.places.size,
    home_count: region.homes.size,
  }

  for _ in 0..@effort.tree_count(whole, quota) {
    if @budget <= 0 { return false }
    recipe = Recipe.for_cutting(region, whole.weight / quota, @effort.attempt, edit rng)
    DrawnTree { tree, visits } = recipe.draw(region, edit rng)
    @budget -= visits
    split = choose_split(region.cuts(tree), whole, quota, @allowed, choice, edit rng) else continue
    @apply(piece, region, tree, split)
    return true
  }

  false
}

// Gives the side that a split takes away a number of its own.
fn Search.apply(edit self, piece: Int, region: Region, tree: Tree, split: Split) {
  proved require 0 <= piece < @quotas.size and @has_forgotten_none(piece)
  proved require region.places == @draft.members[piece] and region.lies_in(@draft.problem.value)
  proved require region.is_spanned_by(tree) and region.is_cut(tree, split.cut)
  proved require split.suits(region.weights.sum(), region.homes.size, @quotas[piece], @allowed)
  claim @has_forgotten_none(none) and @budget == old @budget

  spec problem = @draft.problem.value
  proof fits_wider(split.cut.weight, split.quota, @allowed, problem.allowed)

  // The same holds of the side that's left.
  proof fits_wider(
    region.weights.sum() - split.cut.weight,
    @quotas[piece] - split.quota,
    @allowed,
    problem.allowed,
  )
  proof cut_leaves_two_sides(problem, region, tree, u32(split.cut.top))
  (taken, left) = region.sides(tree, split.cut)
  other = @unused.pop() else panic("the quotas add up to the number of parts")
  @draft.reassign(other, taken, piece, left)
  @quotas[other] = split.quota
  @quotas[piece] -= split.quota
  @pending.extend([(other, Choice.most_even), (piece, Choice.most_even)])
}

// Undoes a little of the work around a piece that's stuck. Starting over would seldom get hundreds
// of parts right at once.
fn Search.merge_with_neighbor(edit self, piece: Int, edit rng: Rng) {
  proved require 0 <= piece < @quotas.size and @quotas[piece] > 1 and @has_forgotten_none(piece)
  claim @has_forgotten_none(none)

  other = rng.choice(@draft.parts_beside(piece)) else {
    @pending.push((piece, :at_random))  // It's a whole island, so all that's left is to try again.
    return
  }

  proof touching_pieces_merge(@draft.problem.value, @draft.members[piece], @draft.members[other])
  prove can_become(
    @draft.problem.value,
    @draft.members[piece] + @draft.members[other],
    @quotas[piece] + @quotas[other],
  )
  @draft.reassign(piece, @draft.members[piece] + @draft.members[other], other, [])
  @quotas[piece] += @quotas[other]
  @quotas[other] = 0
  @unused.push(other)
  @pending.push((piece, :at_random))
}

proof fn fits_wider(weight: Int, quota: Int, inner: WeightRange, outer: WeightRange) {
  require fits(weight, quota, inner), is_within(inner, outer)
  claim fits(weight, quota, outer)
}

proof fn all_are_one(quotas: [Int]) {
  require every quota in quotas { quota <= 1 }
  claim quotas.sum() <= quotas.size
  claim if quotas.sum() == quotas.size {
    every quota in quotas { quota == 1 }
  }
}
