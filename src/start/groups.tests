// The search on maps with places that must stay together.

import random
import ../start { find }
import ../testing/maps { grid, square_in }
import ../testing/model { obeys_rules }
import ../testing/random_maps { cluster_problem, with_homes_from }

test "a start is found when every part has many scattered places that must stay together" {
  // Each group is drawn from its own 10 by 10 square.
  var rng = random.new(each(0..3))
  together = List.filled_by(9, square => {
    corner = square / 3 * 300 + square % 3 * 10
    List.filled_by(20, _ => corner + rng.below(10) * 30 + rng.below(10))
  })

  start = find(grid(30, 30, 9, 0.1, together), 1, 3)
  expect together.all(group => group.all(place => start.parts[place] == start.parts[group[0]]))
}

test "a start is found for clusters that are most or all of a part" {
  problem = each(
    grid(30, 30, 9, 0.05, [square_in(30, 10, 10, 10)]),
    grid(100, 100, 10, 0.05, [square_in(100, 35, 35, 30)]),
    grid(48, 48, 16, 0.05, [square_in(48, 13, 13, 11), square_in(48, 25, 25, 11)]),
  )
  expect find(problem, each(1..=5), 10) succeeds
}

test "a start is found for clusters of any size and weight, with or without homes" {
  seed = each(0..40)
  (plain, parts) = cluster_problem(seed)
  problem = with_homes_from(plain, parts, each(0.0, 0.1, 1.0), seed)
  expect obeys_rules(problem, parts)
  expect obeys_rules(problem, find(problem, seed, 10).parts)
}
