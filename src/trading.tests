import ./helpers { county_problem, grid, obeys_rules, whole_region, with_homes }
import ./problem { Problem }

// The problem must be one island, whose homes are those of its first parts in the order of their
// places.
fn traded(problem: Problem, seed: Int, budget: Int = 1_000_000) -> List<Int>? {
  var rng = random.new(seed)
  divide(whole_region(problem), problem.part_count, problem.allowed, budget, edit rng)
}

test "trading divides a county" {
  seed = each(0..4)
  problem = county_problem(
    seed,
    each(:nothing, :dead_ends, :pairs_next_door, :pairs_apart, :narrow_tolerance),
  )
  expect traded(problem, seed) is some(parts) and obeys_rules(problem, parts)
}

test "parts with no home make room for those that have one" (seed: Int) {
  road = with_homes(grid(12, 1, 4, 0), [(0, 0), (1, 11)])
  expect traded(road, seed) is some(parts) and obeys_rules(road, parts)
}

test "trading gives up when its budget is spent" {
  expect traded(county_problem(1, :nothing), 1, budget: 1000) is none

  // No trade is possible here.
  expect traded(with_homes(grid(4, 1, 2, 0), [(0, 0), (1, 1)]), 1, budget: 1000) is none
}

test "trading gives up if the groups leave too few blocks for the parts" {
  expect traded(with_homes(grid(4, 1, 3, 5, [[1, 3]]), [(0, 0), (1, 1)]), 1) is none
}

test "weights of nothing, and the largest weights, can be traded" (seed: Int) {
  plain = with_homes(grid(4, 4, 4, 0), [(0, 5), (1, 6), (2, 9), (3, 10)])
  weights = List.filled(16, each(0, Int.max_value() / 16))
  problem = Problem.new(weights, plain.borders, 4, 0, [], plain.homes)
  expect traded(problem, seed) is some(parts) and obeys_rules(problem, parts)
}
