// The search on plain maps. The tests for each special kind of map are in src/start/.

import ./testing/maps { grid, with_weights }
import ./testing/model { all_assignments, obeys_rules }
import ./testing/random_maps { planted_problem, small_problem }

test "on small problems, a start is found whenever trying everything finds one" {
  seed = each(0..600)
  problem = small_problem(seed)
  if all_assignments(problem).any(parts => obeys_rules(problem, parts)) {
    expect obeys_rules(problem, find(problem, seed, 10).parts)
  } else {
    expect find(problem, seed, 3) fails StartNotFound { attempts: 3 }
  }
}

test "on larger problems that have a division, a start is found" {
  seed = each(0..200)
  (problem, _) = planted_problem(seed)
  expect obeys_rules(problem, find(problem, seed, 10).parts)
}

test "hundreds of parts are found with no tolerance at all" {
  problem = grid(30, 30, each(100, 225, 450, 900), 0)
  expect find(problem, 1, 10).part_weights().all(weight => weight * problem.part_count == 900)
}

test "uneven weights are balanced within a narrow tolerance" {
  var rng = random.new(each(0..5))
  problem =
    with_weights(grid(20, 20, 20, 0.005), List.filled_by(400, _ => rng.between(1, 30).pow(2)))
  expect obeys_rules(problem, find(problem, 1, 10).parts)
}

test "weights of nothing, and the largest weights, can be divided" {
  weight = each(0, Int.max_value() / 4)
  problem = with_weights(grid(2, 2, each(1, 2, 4), 0), List.filled(4, weight))
  expect find(problem, 1, 10).part_weights().all(total => total == 4 / problem.part_count * weight)
}

fn start_parts(problem: Problem, seed: Int) -> List<Int>? {
  start = find(problem, seed, 10) catch _ { return none }
  start.parts
}

// The factor is a power of 2, so that the loads round in the same way.
test "weighing the places in a smaller unit doesn't change the start" (seed: Int) {
  (problem, _) = planted_problem(seed)
  scaled = with_weights(problem, problem.weights.map(weight => weight * 64))
  expect start_parts(scaled, seed) == start_parts(problem, seed)
}

test "giving up reads the same whether or not a division exists" {
  star = Problem.new([1, 1, 1, 1], [(0, 1), (0, 2), (0, 3)], 2, 0)
  expect find(each(star, grid(2, 2, 2, 0)), 1, 0) fails StartNotFound { attempts: 0 }
  expect "{StartNotFound { attempts: 10 }}".contains(
    "gave up after 10 attempts, which doesn't rule one out"
  )
}

fn failure_text(problem: Problem, attempts: Size) -> Text? {
  _ = find(problem, 1, attempts) catch e { return "{e}" }
  none
}

test "the search gives up as usual on a group that spans two islands" {
  problem = Problem.new([1, 1, 1, 1], [(0, 1), (2, 3)], 2, 1, [[1, 2]])
  (attempts, words) = each((1, "1 attempt"), (10, "10 attempts"))
  expect failure_text(problem, attempts)
    == "the search for a starting division gave up after {words}, which doesn't rule one out: "
      + "try more attempts, another seed or a wider tolerance"
}
