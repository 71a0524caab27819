// The search on maps whose islands are each a single road.

import random
import ../balance { Tolerance }
import ../effort { Effort }
import ../layout { Layout }
import ../problem { Problem }
import ../search { Search }
import ../start { StartNotFound, find }
import ../testing/maps { archipelago, grid, weighted_road }
import ../testing/model { can_add_up, obeys_rules, run_counts, shape_of }
import ../testing/random_maps { random_road, shuffled }

test "a short road gets the one division that it has" {
  seed = each(1..=5)
  expect shape_of(find(weighted_road([4, 7, 4, 1, 4, 4, 4, 7], 4, 0.3), seed, 10).parts)
    == shape_of([0, 0, 1, 1, 1, 2, 2, 3])
  expect shape_of(find(grid(6, 1, 4, 1, [[0, 1, 2]]), seed, 10).parts)
    == shape_of([0, 0, 0, 1, 2, 3])
}

test "a start is found for a road of uneven weights" {
  weights = [7, 6, 5, 6, 9, 6, 8, 7, 4, 6, 5, 1, 9, 7, 5, 2, 6, 9, 4, 5, 3, 3, 3, 6]
  expect find(weighted_road(weights, 6, 0.1), each(1..=5), 10) succeeds
}

// About one of these roads in twelve has a division.
test "a long road of uneven weights gets a start whenever it has a division" {
  seed = each(0..1000)
  var rng = random.new(seed)
  road = weighted_road(List.filled_by(100, _ => rng.between(1, 9)), 10, 0.05)
  if run_counts(road, road.allowed).has(10) { expect obeys_rules(road, find(road, seed, 10).parts) }
}

// The places are numbered at random.
test "a map of roads gets a start just when it has a division, whatever its groups and homes" {
  seed = each(0..1500)
  var rng = random.new(seed)
  roads = List.filled_by(rng.between(1, 4), _ => random_road(edit rng))
  fewest = roads.sum(road => max(road.homes.size, 1))
  part_count = rng.between(fewest, max(fewest, roads.sum(road => road.place_count()) / 2))
  tolerances: List<Tolerance> = [0.1, 0.3, 0.5, 0.8, 1, 3]
  problem =
    shuffled(archipelago(roads, part_count, tolerances[rng.below(tolerances.size)]), edit rng)
  if can_add_up(roads.map(road => run_counts(road, problem.allowed)), part_count) {
    expect obeys_rules(problem, find(problem, seed, 1).parts)
  } else {
    expect find(problem, seed, 1) fails StartNotFound { attempts: 1 }
  }
}

// A road needs no trees, but any map's pieces can come to be roads, so this has them cut one
// anyway.
fn can_cut_at_first_attempt(road: Problem, seed: Int) -> Bool {
  var rng = random.stream(seed, 1)
  var search =
    Search.checked(Layout.of_islands(road), [road.part_count], Effort.full(1)) else return false
  search.run(edit rng)
}

test "a road of 10,000 equal places can be divided into pairs" {
  road = grid(10_000, 1, 5000, 0)
  expect find(road, 1, 1).part_weights().all(weight => weight == 2)
  expect can_cut_at_first_attempt(road, 1)
}

// The tolerance allows a weight of 3 or 5, but no part can have one.
test "a cut doesn't spend slack that the places are too heavy to use" {
  road = weighted_road(List.filled(334, 2), 167, 0.3)
  expect find(road, 435, 1).part_weights().all(weight => weight == 4)
  expect can_cut_at_first_attempt(road, 435)
}

// An even cut never leads to a dead end here, so only wasted work could use up the attempt.
test "any road of equal places is divided at the first attempt, if its total allows" (seed: Int) {
  var rng = random.new(seed)
  part_count = rng.between(1, 400)
  size = part_count * rng.between(1, 5) + each(0, 1, rng.below(part_count))
  weight = each(0, 1, 2, 100)
  tolerances: List<Tolerance> = [0, 0.05, 0.3, 0.6, 5]
  tolerance = tolerances[rng.below(tolerances.size)]
  road = weighted_road(List.filled(size, weight), part_count, tolerance)

  shortest = size / part_count
  longest = size.ceil_div(part_count)
  if road.allowed.has(shortest * weight) and road.allowed.has(longest * weight) {
    expect find(road, seed, 1) succeeds
    expect can_cut_at_first_attempt(road, seed)
  }
}
