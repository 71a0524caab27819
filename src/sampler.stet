// The random walk from one division to the next, which is known as recombination, or ReCom.

import random { Rng }
import ./division { Division }
import ./draft { Draft }

// What a step did. Only `changed` gives a different division.
pub type Step =
  | changed
  | same_split       // The cut gave back the two parts that were merged.
  | no_balanced_cut  // Every cut of the tree would break the tolerance, or separate a group.
  | no_neighboring_parts

pub type Sampler { start: Division, draft: Draft, has_neighboring_parts: Bool, rng: Rng }

// The same start and seed always give the same walk.
pub fn Sampler.new(start: Division, seed: Int) -> Sampler {
  claim result.parts() == start.parts

  Sampler {
    start,
    draft: Draft.new(start.problem, start.parts),
    // This never changes, since the two parts that a step redraws are still neighbors after it.
    has_neighboring_parts: start.cut_border_count() > 0,
    rng: random.new(seed),
  }
}

spec fn Sampler.parts(self) -> [Int] { @draft.parts }

// Returns the division that the walk has reached. This checks every rule, so it takes time in
// proportion to the whole map.
pub fn Sampler.division(self) -> Division {
  claim result.parts == @parts() and identical(result.problem, @start.problem)

  @start.with_parts(@draft.parts) catch flaw { panic("a step broke a rule: {flaw}") }
}

// Merges two neighboring parts, draws one spanning tree over them, and cuts it at an edge that's
// picked at random from the balanced ones. It takes time in proportion to those two parts.
pub fn Sampler.step(edit self) -> Step {
  claim if result is not :changed { @parts() == (old self).parts() }
  claim identical(@start, old @start)

  if not @has_neighboring_parts { return :no_neighboring_parts }
  (first, second) = pick_neighboring_parts(@start.problem.borders, @draft.parts, edit @rng)
  region = @draft.region([first, second])
  tree = region.draw_tree(edit @rng)

  total = region.weights.sum()
  allowed = @start.problem.allowed
  balanced =
    region.cuts(tree).filter(cut => allowed.has(cut.weight) and allowed.has(total - cut.weight))
  cut = @rng.choice(balanced) else return :no_balanced_cut

  // The first part keeps its first place, so that a split that hasn't moved keeps its numbers too.
  (taken, left) = region.sides(tree, cut)
  (kept, rest) = if taken[0] == region.places[0] { (taken, left) } else { (left, taken) }
  if kept == @draft.members[first] { return :same_split }

  @draft.reassign(first, kept, second, rest)
  :changed
}

// Takes some steps, and returns how many of them changed the division.
pub fn Sampler.advance(edit self, steps: Size) -> Int {
  claim if result == 0 { @parts() == (old self).parts() }
  claim identical(@start, old @start)

  var changes = 0
  for _ in 0..steps {
    if @step() is :changed { changes += 1 }
  }

  changes
}

// Returns the parts on either side of a random cut border, of which there must be at least one.
fn pick_neighboring_parts(borders: [(Int, Int)], parts: [Int], edit rng: Rng) -> (Int, Int) {
  loop {
    (a, b) = borders[rng.below(borders.size)]
    if parts[a] != parts[b] { return (parts[a], parts[b]) }
  }
}
