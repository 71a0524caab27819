// The random walk from one division to the next, which is known as recombination, or ReCom.

import random { Rng }
import ./division { Division }
import ./draft { Draft }
import ./pieces {
  division_is_its_parts, has_one_home_at_most, homes_are_counted, homes_stay, is_allowed, is_part,
  touching_pieces_merge,
}
import ./problem { Problem }
import ./recipes { Recipe }
import ./region { Cut, Region, cut_leaves_two_sides, side_follows_anchor, side_is_first_part }
import ./rules { is_division }
import ./tree { Tree }

// What a step did. Only `changed` gives a different division.
pub type Step =
  | changed
  | same_split       // The cut gave back the two parts that were merged.
  | no_balanced_cut  // Every cut would break the tolerance, separate a group or join two homes.
  | no_neighboring_parts

pub type Sampler {
  start: Division,
  draft: Draft,
  // The borders of the parts that have a neighbor. These never change, since the two parts that a
  // step redraws are still neighbors after it.
  live_borders: List<(Int, Int)>,
  rng: Rng,
}
  // No step breaks a rule.
  claim is_division(@start.problem.value, @draft.parts)
  claim identical(@draft.problem, @start.problem)
  claim every border in @live_borders { @start.problem.borders.has(border) }
  claim @live_borders.is_empty() != has_cut_border(@start.problem.borders, @draft.parts)

// The same start and seed always give the same walk.
pub fn Sampler.new(start: Division, seed: Int) -> Sampler {
  claim result.parts() == start.parts and identical(result.start, start)

  Sampler {
    start,
    draft: Draft.new(start.problem, start.parts),
    live_borders: live_borders(start),
    rng: random.new(seed),
  }
}

// Leaves out the parts that are whole islands. If a step picked among their borders too, it could
// take many tries to hit one that's cut.
fn live_borders(start: Division) -> List<(Int, Int)> {
  claim every border in result { start.problem.borders.has(border) }
  claim every (a, b) in start.problem.borders {
    if start.parts[a] != start.parts[b] { result.has((a, b)) }
  }

  claim result.is_empty() != has_cut_border(start.problem.borders, start.parts)

  parts = start.parts
  cut = start.problem.borders.filter(((a, b)) => parts[a] != parts[b])
  have_neighbors = Set.of(cut.map(((a, _)) => parts[a]) + cut.map(((_, b)) => parts[b]))
  start.problem.borders.filter(((a, _)) => have_neighbors.has(parts[a]))
}

spec fn Sampler.parts(self) -> [Int] { @draft.parts }

spec fn has_cut_border(borders: [(Int, Int)], parts: [Int]) -> Bool {
  any (a, b) in borders { parts.get(a) != parts.get(b) }
}

// Whether cutting the edge above `top` would leave two parts that obey every rule.
spec fn is_balanced_cut(problem: Problem, region: Region, tree: Tree, top: Int) -> Bool {
  (taken, left) = (region.side(tree, top, true), region.side(tree, top, false))
  is_part(problem, taken)
    and is_part(problem, left)
    and has_one_home_at_most(problem, taken)
    and has_one_home_at_most(problem, left)
}

// Returns the division that the walk has reached. Like any other, it's checked as it's made, which
// takes time in proportion to the whole map.
pub fn Sampler.division(self) -> Division {
  claim result.parts == @parts() and identical(result.problem, @start.problem)
  claim Division.with_parts never failed _

  @start.with_parts(@draft.parts) catch flaw { panic("a step broke a rule: {flaw}") }
}

// Merges two neighboring parts, draws one spanning tree over them, and cuts it at an edge that's
// picked at random from the balanced ones. Apart from linking scattered groups, it takes
// time in proportion to those two parts.
pub fn Sampler.step(edit self) -> Step {
  claim (result is :changed) == (@parts() != (old self).parts())
  claim identical(@start, old @start)
  claim (result is :no_neighboring_parts)
    == not has_cut_border(@start.problem.borders, (old self).parts())

  // It draws one spanning tree, over two neighboring parts, and moves no other place.
  claim Recipe.draw.calls.size == if result is :no_neighboring_parts { 0 } else { 1 }
  claim every Recipe.draw(_, region) returned drawn {
    region.lies_in(@start.problem.value)
      and region.is_spanned_by(drawn.tree)
      and (old @draft).are_two_neighbors(region.places)
      and every place in 0..@parts().size {
        region.places.has(place) or @parts()[place] == (old self).parts()[place]
      }
  }

  // If that tree has a balanced cut, it takes one.
  claim every Recipe.draw(_, region) returned drawn {
    tree = drawn.tree
    if result is :no_balanced_cut {
      every top in tree.bottom_up { not is_balanced_cut(@start.problem.value, region, tree, top) }
    } else {
      any top in tree.bottom_up {
        @draft.members.has(region.side(tree, top, true))
          and @draft.members.has(region.side(tree, top, false))
      }
    }
  }

  if @live_borders.is_empty() { return :no_neighboring_parts }
  spec problem = @start.problem.value
  spec before = @draft
  proof division_is_its_parts(problem, @draft.parts, @draft.members)

  (first, second) = pick_neighboring_parts(@live_borders, @draft.parts, edit @rng)
  prove @draft.are_beside(first, second)
  prove @draft.places_of([first, second]) == @draft.members[first] + @draft.members[second]
  proof touching_pieces_merge(problem, @draft.members[first], @draft.members[second])
  region = @draft.region([first, second])
  prove before.are_two_neighbors(region.places)
  tree = Recipe.for_walk().draw(region, edit @rng).tree

  cut = @rng.choice(balanced_cuts(@start.problem.value, region, tree)) else return :no_balanced_cut
  proof cut_leaves_two_sides(problem, region, tree, u32(cut.top))

  // One place stays in its part, so that a split that hasn't moved keeps its numbers too. If that's
  // a home, any other home is on the other side, and so stays in its part as well.
  anchor = region.homes.first() else 0
  is_anchor_in_first = anchor < @draft.members[first].size
  is_kept_taken = tree.subtree_has(cut.top, anchor) == is_anchor_in_first
  (taken, left) = region.sides(tree, cut)
  (kept, rest) = if is_kept_taken { (taken, left) } else { (left, taken) }
  proof side_is_first_part(
    region,
    tree,
    cut.top,
    is_kept_taken,
    @draft.members[first],
    @draft.members[second],
  )
  if kept == @draft.members[first] { return :same_split }

  proof side_follows_anchor(
    region,
    tree,
    cut.top,
    anchor,
    @draft.members[first],
    @draft.members[second],
  )
  proof homes_stay(
    problem,
    @draft.parts,
    @draft.members,
    first,
    second,
    kept,
    rest,
    region.places[anchor],
  )
  @draft.reassign(first, kept, second, rest)
  prove every home in problem.homes { @draft.members[home.part].has(home.place) }
  prove every places in @draft.members { is_part(problem, places) }
  proof division_is_its_parts(problem, @draft.parts, @draft.members)
  prove is_division(problem, @draft.parts)
  prove has_cut_border(problem.borders, @draft.parts)
  prove @draft.parts != before.parts
  :changed
}

fn balanced_cuts(problem: Problem, region: Region, tree: Tree) -> List<Cut> {
  proved require region.lies_in(problem) and region.is_spanned_by(tree)
  claim every cut in result {
    region.is_cut(tree, cut) and is_balanced_cut(problem, region, tree, cut.top)
  }

  claim every top in tree.bottom_up {
    if is_balanced_cut(problem, region, tree, top) {
      any cut in result { cut.top == top }
    }
  }

  prove every top in tree.bottom_up {
    is_balanced_cut(problem, region, tree, top)
      == (region.keeps_ties(tree, top)
        and is_allowed(problem, region.weight_below(tree, top))
        and is_allowed(problem, region.weights.sum() - region.weight_below(tree, top))
        and region.homes_below(tree, top) <= 1
        and region.homes.size - region.homes_below(tree, top) <= 1)
  } by {
    cut_leaves_two_sides(problem, region, tree, top)
    homes_are_counted(problem, region.side(tree, top, true))
    homes_are_counted(problem, region.side(tree, top, false))
  }

  total = region.weights.sum()
  allowed = problem.allowed
  region.cuts(tree).filter(
    cut => allowed.has(cut.weight)
      and allowed.has(total - cut.weight)
      and cut.home_count <= 1
      and region.homes.size - cut.home_count <= 1
  )
}

// Takes some steps, and returns how many of them changed the division.
pub fn Sampler.advance(edit self, steps: Size) -> Int {
  claim Sampler.step.calls.size == steps
  claim result == Sampler.step.calls.count(call => call.result is :changed)
  claim if result == 0 { @parts() == (old self).parts() }
  claim identical(@start, old @start)

  var changes = 0
  for _ in 0..steps {
    if @step() is :changed { changes += 1 }
  }

  changes
}

// Returns the parts on either side of a random cut border, of which there must be at least one.
fn pick_neighboring_parts(borders: [(Int, Int)], parts: [Int], edit rng: Rng) -> (Int, Int) {
  claim result.0 != result.1
  claim any (a, b) in borders { parts.get(a) == result.0 and parts.get(b) == result.1 }

  loop {
    (a, b) = borders[rng.below(borders.size)]
    if parts[a] != parts[b] { return (parts[a], parts[b]) }
  }
}
