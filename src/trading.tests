import ./layout { Layout }
import ./problem { Problem }
import ./testing/maps { grid, whole_region, with_homes, with_weights }
import ./testing/model { obeys_rules }
import ./testing/random_maps {
  county_problem, hub_problem, planted_problem, small_problem_with_homes, with_homes_from,
}

// The map must be one island. The parts are renumbered to suit their homes.
fn traded(problem: Problem, seed: Int, budget: Int = 1_000_000) -> List<Int>? {
  var rng = random.new(seed)
  var parts =
    try divide(whole_region(problem), problem.part_count, problem.allowed, budget, edit rng)
  for home in problem.homes {
    holder = parts[home.place]
    parts = parts.map(part => if part == holder {
      home.part
    } else if part == home.part {
      holder
    } else {
      part
    })
  }

  parts
}

test "trading divides a county" {
  seed = each(0..4)
  problem = county_problem(
    seed,
    each(:nothing, :dead_ends, :pairs_next_door, :pairs_apart, :narrow_tolerance),
  )
  expect traded(problem, seed) is some(parts) and obeys_rules(problem, parts)
}

test "parts with no home make room for those that have one" (seed: Int) {
  road = with_homes(grid(12, 1, 4, 0), [(0, 0), (1, 11)])
  expect traded(road, seed) is some(parts) and obeys_rules(road, parts)
}

test "trading gives up when its budget is spent" {
  expect traded(county_problem(1, :nothing), 1, budget: 1000) is none

  // No trade is possible here.
  expect traded(with_homes(grid(4, 1, 2, 0), [(0, 0), (1, 1)]), 1, budget: 1000) is none
}

test "trading gives up if the groups leave too few blocks for the parts" {
  expect traded(with_homes(grid(4, 1, 3, 5, [[1, 3]]), [(0, 0), (1, 1)]), 1) is none
}

test "weights of nothing, and the largest weights, can be traded" (seed: Int) {
  plain = with_homes(grid(4, 4, 4, 0), [(0, 5), (1, 6), (2, 9), (3, 10)])
  problem = with_weights(plain, List.filled(16, each(0, Int.max_value() / 16)))
  expect traded(problem, seed) is some(parts) and obeys_rules(problem, parts)
}

fn with_any_homes(planted: (Problem, List<Int>), seed: Int) -> Problem {
  with_homes_from(planted.0, planted.1, 0.8, seed)
}

test "on a map of any shape, whatever trading finds obeys the rules" {
  kind = each(0..3)
  var found_count = 0
  for seed in 0..150 {
    problem = match kind {
      0 => small_problem_with_homes(seed)
      1 => with_any_homes(planted_problem(seed), seed)
      else => with_any_homes(hub_problem(seed), seed)
    }

    if problem.homes.size < 2 or Layout.of_islands(problem).piece_count() > 1 { continue }
    parts = traded(problem, seed, budget: 10_000) else continue
    expect obeys_rules(problem, parts)
    found_count += 1
  }

  expect found_count >= 10
}
