// Searches for a first division, by cutting the map into smaller and smaller pieces.
//
// Every piece is connected, holds its groups whole, and has a quota that its weight allows. The
// search ends when every quota is 1.

import random { Rng }
import ./balance { WeightRange }
import ./division { Division }
import ./draft { Draft, members_of }
import ./islands { Islands }
import ./problem { Problem }
import ./quotas { Choice, Piece, share_among }
import ./region { Cut }

// An attempt's effort multiplies both of these.
const trees_per_piece = 4   // The most trees to try on a piece, before merging it with a neighbor.
const trees_per_place = 25  // How often the attempt's trees may cover each place, on average.

// The search gave up. This says nothing about whether a division exists.
pub data StartNotFound { attempts: Size }

StartNotFound is Shown {
  fn text(self) -> Text {
    "the search for a starting division gave up after {@attempts.with_noun("attempt", "attempts")}, "
      + "which doesn't rule one out: try more attempts, another seed or a wider tolerance"
  }
}

// Each attempt searches for longer than the last, so doubling the attempts takes up to eight times
// as long.
pub fn find(problem: Problem, seed: Int, attempts: Size) -> Division fails StartNotFound {
  claim if succeeds { identical(result.problem.value, problem) }

  // A stream of its own keeps the start independent of a walk that's given the same seed.
  var rng = random.stream(seed, 1)
  islands = Islands.of(problem)
  for attempt in 1..=attempts {
    choice: Choice = if attempt == 1 { :most_even } else { :at_random }
    var search = Search.new(problem, islands, attempt * attempt, choice, edit rng) else continue
    if search.run(edit rng) {
      return Division.new(problem, search.draft.parts) catch flaw {
        panic("the search broke a rule: {flaw}")
      }
    }
  }

  fail StartNotFound { attempts }
}

// The draft's parts are the pieces.
type Search {
  draft: Draft,
  allowed: WeightRange,
  effort: Int,
  budget: Int,                   // How many more places the trees may cover.
  quotas: List<Int>,             // This is 0 for a number that no piece has.
  unused: List<Int>,             // Those numbers.
  pending: List<(Int, Choice)>,  // Pieces that may need cutting, and how to choose each one's cut.
}

// Makes each island a piece. Returns none if that breaks a group, or no quotas fit.
fn Search.new(
  problem: Problem,
  islands: Islands,
  effort: Int,
  choice: Choice,
  edit rng: Rng,
) -> Search? {
  pieces = members_of(islands.numbers, islands.count).map(places => Piece {
    weight: places.sum(place => problem.weights[place]),
    place_count: places.size,
  })

  var shares = try share_among(pieces, problem.part_count, problem.allowed, choice, edit rng)
  shares.grow_to(problem.part_count, 0)

  draft = Draft.new(Frozen.of(problem), islands.numbers)
  if draft.separates_a_group() { return none }

  Search {
    draft,
    allowed: problem.allowed,
    effort,
    budget: effort * trees_per_place * problem.place_count(),
    quotas: shares,
    unused: List.filled_by(problem.part_count - islands.count, at => islands.count + at),
    pending: List.filled_by(islands.count, piece => (Int(piece), Choice.most_even)),
  }
}

// Returns false if the budget runs out.
fn Search.run(edit self, edit rng: Rng) -> Bool {
  while @pending.pop() is some((piece, choice)) {
    if @quotas[piece] <= 1 { continue }
    if @budget <= 0 { return false }
    if not @cut(piece, choice, edit rng) { @merge_with_neighbor(piece, edit rng) }
  }

  true
}

// Cuts a piece in two, or returns false if its trees had no cut that fits.
fn Search.cut(edit self, piece: Int, choice: Choice, edit rng: Rng) -> Bool {
  region = @draft.region([piece])
  whole = Piece { weight: region.weights.sum(), place_count: region.places.size }

  // Parts of a few places have few shapes, so more trees would only repeat them.
  for _ in 0..min(@effort * trees_per_piece, whole.place_count / @quotas[piece]) {
    @budget -= whole.place_count
    tree = region.draw_tree(edit rng)
    splits = region.cuts(tree).filter_map(cut => split_at(cut, whole, @quotas[piece], @allowed))
    chosen = match choice {
      :most_even => splits.min_by(split => split.unevenness)
      :at_random => rng.choice(splits)
    }

    split = chosen else continue
    (taken, left) = region.sides(tree, split.cut)
    other = @unused.pop() else panic("the quotas add up to the number of parts")
    @draft.reassign(other, taken, piece, left)
    @quotas[other] = split.quota
    @quotas[piece] -= split.quota
    @pending.extend([(other, Choice.most_even), (piece, Choice.most_even)])
    return true
  }

  false
}

// Undoes a little of the work around a piece that's stuck. Starting over would seldom get hundreds
// of parts right at once.
fn Search.merge_with_neighbor(edit self, piece: Int, edit rng: Rng) {
  other = rng.choice(@draft.parts_beside(piece)) else {
    @pending.push((piece, :at_random))  // It's a whole island, so all that's left is to try again.
    return
  }

  @draft.reassign(piece, @draft.members[piece] + @draft.members[other], other, [])
  @quotas[piece] += @quotas[other]
  @quotas[other] = 0
  @unused.push(other)
  @pending.push((piece, :at_random))
}

// A cut, the quota of the side that it takes away, and the gap between the two sides' loads.
data Split { cut: Cut, quota: Int, unevenness: F64 }

// Shares a quota between a cut's sides by their weights, or returns none if no share suits both.
fn split_at(cut: Cut, whole: Piece, quota: Int, allowed: WeightRange) -> Split? {
  taken = Piece { weight: cut.weight, place_count: cut.place_count }
  left = Piece {
    weight: whole.weight - cut.weight,
    place_count: whole.place_count - cut.place_count,
  }

  (taken_range, left_range) = (taken.possible_quotas(allowed), left.possible_quotas(allowed))
  fewest = max(taken_range.fewest, quota - left_range.most)
  most = min(taken_range.most, quota - left_range.fewest)
  if fewest > most { return none }

  // A piece with no weight has no proportion to follow, and any share that fits will do.
  share = (quota.mul_div(taken.weight, whole.weight, :half_even) else fewest).clamp(fewest, most)
  Split { cut, quota: share, unevenness: (taken.load(share) - left.load(quota - share)).abs() }
}
