// The search on maps with a hub.

import ../start { find }
import ../testing/maps { grid_with_hub, rim_of, wheel, with_weights }
import ../testing/model { obeys_rules }
import ../testing/random_maps { hub_problem }

test "a start is found for a wheel" {
  problem = wheel(199, 4, 0.05)
  expect obeys_rules(problem, find(problem, each(1..=5), 10).parts)
}

test "a start is found for a grid with a sea around it" {
  expect find(grid_with_hub(50, rim_of(50), 10), each(1..=5), 10) succeeds
}

test "a start is found for a grid with a depot that borders every place" {
  problem = grid_with_hub(20, List.filled_by(400, place => Int(place)), 4)
  expect obeys_rules(problem, find(problem, each(1..=5), 10).parts)
}

test "a start is found whichever hubs are added to a grid" (seed: Int) {
  (problem, _) = hub_problem(seed)
  expect obeys_rules(problem, find(problem, seed, 10).parts)
}

// Every other rim place is a part by itself, so the light ones between them can only meet at the
// hub.
test "a start is found when a hub's borders are all that connects its part" {
  heavy_count = each(10, 30, 100)
  weights = [0] + List.filled_by(2 * heavy_count, at => if at % 2 == 0 { heavy_count } else { 1 })
  problem = with_weights(wheel(2 * heavy_count, heavy_count + 1, 0), weights)
  expect obeys_rules(problem, find(problem, each(1..=3), 10).parts)
}
