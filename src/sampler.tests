import ./ensemble { Ensemble }
import ./problem { Problem }
import ./start { find }
import ./testing/maps { grid, strip, wheel, with_homes, with_weights }
import ./testing/model { all_assignments, all_shapes, obeys_rules, shape_of }
import ./testing/random_maps {
  hub_problem, planted_problem, small_problem, small_problem_with_homes, with_homes_from,
}

fn stripes(problem: Problem) -> Division {
  size = problem.place_count()
  Division.new(problem, List.filled_by(size, place => place * problem.part_count / size))
}

fn shapes_reached(start: Division, steps: Int) -> Set<List<Int>> {
  var sampler = Sampler.new(start, 1), shapes = Set<List<Int>>()
  for _ in 0..steps {
    _ = sampler.step()
    shapes.add(shape_of(sampler.division().parts))
  }

  shapes
}

// Expects each step to obey the rules, touch at most two parts, say whether it changed anything,
// and leave every cut border for the next step to pick.
fn check_walk(start: Division, seed: Int) {
  var sampler = Sampler.new(start, seed), before = start.parts
  for _ in 0..30 {
    step = sampler.step()
    after = sampler.division().parts
    expect obeys_rules(start.problem.value, after)
    expect if step is :changed { shape_of(after) != shape_of(before) } else { after == before }

    var touched = Set<Int>()
    for place, part in after {
      if part != before[place] { touched.extend([part, before[place]]) }
    }

    expect touched.size <= 2
    expect start.problem.borders.all(
      ((a, b)) => after[a] == after[b] or sampler.live_borders.has((a, b))
    )
    before = after
  }
}

test "every step obeys the rules, touches at most two parts, and says whether it changed anything" {
  seed = each(0..300)
  problem = small_problem(seed)
  parts = all_assignments(problem).first_where(parts => obeys_rules(problem, parts)) else return
  check_walk(Division.new(problem, parts), seed)
}

test "every step obeys the rules on a larger problem" (seed: Int) {
  (problem, parts) = planted_problem(seed)
  check_walk(Division.new(problem, parts), seed)
}

test "every step obeys the rules on a map with hubs" (seed: Int) {
  (problem, parts) = hub_problem(seed)
  check_walk(Division.new(problem, parts), seed)
}

test "every step obeys the rules with weights of nothing, or the largest weights" (seed: Int) {
  weights = List.filled(16, each(0, Int.max_value() / 16))
  check_walk(stripes(with_weights(grid(4, 4, each(2, 4), 0.25, [[0, 3]]), weights)), seed)
}

test "every step keeps each home in its own part, along with the other rules" {
  seed = each(0..300)
  problem = small_problem_with_homes(seed)
  parts = all_assignments(problem).first_where(parts => obeys_rules(problem, parts)) else return
  check_walk(Division.new(problem, parts), seed)
}

test "every step obeys the rules on a larger problem with homes, which may have hubs" (seed: Int) {
  (problem, parts) = if each(false, true) { hub_problem(seed) } else { planted_problem(seed) }
  check_walk(Division.new(with_homes_from(problem, parts, each(0.5, 1.0), seed), parts), seed)
}

test "a step with no balanced cut leaves the division unchanged, and isn't tried again" {
  var sampler = Sampler.new(stripes(grid(4, 4, 2, 0)), 1), refusals = 0
  for _ in 0..200 {
    before = sampler.division().parts
    if sampler.step() is :no_balanced_cut {
      expect sampler.division().parts == before
      refusals += 1
    }
  }

  expect 50 < refusals < 150
}

test "each balanced edge of a tree is as likely to be cut" {
  var sampler = Sampler.new(stripes(grid(6, 1, 2, 0.4)), 1), counts = Map<List<Int>, Int>()
  for _ in 0..3000 {
    expect sampler.step() is not :no_balanced_cut
    counts.increment(shape_of(sampler.division().parts))
  }

  expect counts.size == 3 and counts.all((_, count) => 900 < count < 1100)
}

test "a seed repeats its walk, and another seed doesn't" {
  ends = [7, 7, 8].map(seed => {
    var sampler = Sampler.new(stripes(grid(6, 6, 3, 0.1)), seed)
    _ = sampler.advance(50)
    sampler.division().parts
  })

  expect ends[0] == ends[1] and ends[0] != ends[2]
}

// The rarest tilings come up about once in 3,400 steps, so a short walk would miss some.
test "the walk reaches all 117 ways to tile a 4 by 4 square with tetrominoes" {
  expect shapes_reached(stripes(grid(4, 4, 4, 0)), 40_000).size == 117
}

// These chances were worked out apart from this package, from the exact chance of each move between
// two tilings.
test "the walk visits compact and ragged tilings as often as it should" {
  var sampler = Sampler.new(stripes(grid(4, 4, 4, 0)), 2), cuts = List<Int>()
  for _ in 0..40_000 {
    _ = sampler.step()
    cuts.push(sampler.division().cut_border_count())
  }

  for (cut, chance) in [(8, 0.383), (10, 0.346), (11, 0.151), (12, 0.120)] {
    expect (F64(cuts.count(seen => seen == cut)) / F64(cuts.size) - chance).abs() < 0.025
  }
}

test "groups rule out only the divisions that separate them" {
  choices: List<List<List<Int>>> = [[[0, 1]], [[0, 5]], [[0, 3], [3, 5], [6, 11]]]
  problem = grid(3, 4, 2, 0.2, together: choices[each(0..3)])
  expect shapes_reached(stripes(problem), 4000) == all_shapes(problem)
}

test "each place on a wheel's rim shares the hub's part about a quarter of the time" {
  rates = Ensemble.draw(stripes(wheel(199, 4, 0.05)), 1000, each(1..=3)).sharing_rates(0)
  expect rates[1..].count(rate => 0.1 < rate < 0.5) == 199
}

test "whichever hubs are added to a grid, no place is stuck in a hub's part" (seed: Int) {
  (problem, parts) = hub_problem(seed)
  drawn = Ensemble.draw(Division.new(problem, parts), 100, seed, warm_up_rounds: 10)
  last_hub = parts.size - 1
  expect drawn.sharing_rates(last_hub)[..last_hub].count(rate => rate > 0.9) == 0
}

test "a star is only ever cut at one of its points, and each of those is drawn" {
  star = Problem.new(List.filled(20, 1), List.filled_by(19, at => (0, at + 1)), 2, 0.9)
  found = find(star, 1, 10)
  drawn = Ensemble.draw(found, 1000, 1)
  for division in [found] + drawn.divisions {
    expect division.members().any(places => places.size == 1 and places[0] != 0)
  }

  expect drawn.distinct().size == 19
}

// The other two parts are arcs of four places. Of the 22 ways to lay those on the rim, 11 leave the
// hub's three places in two arcs, which only the hub connects.
test "the walk reaches the divisions in which a hub is all that connects its part" {
  expect shapes_reached(stripes(wheel(11, 3, 0)), 5000).size == 22
}

test "parts that have no neighbors stay as they are" {
  islands = Problem.new([1, 1, 1, 1], [(0, 1), (2, 3)], 2, 1)
  var sampler = Sampler.new(stripes(each(islands, grid(2, 2, 1, 0), grid(1, 1, 1, 0))), 1)
  expect sampler.step() == :no_neighboring_parts
  expect sampler.advance(10) == 0
}

// Adds a copy of each part as an island, which keeps the mean weight as it was.
fn with_idle_copies(start: Division) -> Division {
  problem = start.problem.value
  size = problem.place_count()
  inner = problem.borders.filter(((a, b)) => start.parts[a] == start.parts[b])
  doubled = Problem.new(
    problem.weights + problem.weights,
    inner.map(((a, b)) => (size + a, size + b)) + problem.borders,
    2 * problem.part_count,
    problem.tolerance,
    problem.together,
  )

  Division.new(doubled, start.parts + start.parts.map(part => problem.part_count + part))
}

// If a step spent even one random number on them, the two walks would part ways.
test "parts that have no neighbors have no effect on the walk of the rest" (seed: Int) {
  (problem, parts) = planted_problem(seed)
  start = Division.new(problem, parts)
  var plain = Sampler.new(start, seed), padded = Sampler.new(with_idle_copies(start), seed)
  for _ in 0..30 { expect padded.step() == plain.step() }

  expect padded.division().parts[..parts.size] == plain.division().parts
}

fn parts_drawn(problem: Problem, take start: List<Int>) -> List<List<Int>> {
  drawn = Ensemble.draw(Division.new(problem, start), 1000, 1).divisions
  Set.of(drawn.map(division => division.parts)).keys().sorted()
}

test "the draws are just the divisions that have each home in its own part" {
  last: List<Int> = [1, 1, 1, 0, 1, 0, 0, 0]
  expect parts_drawn(strip(), last) == [[1, 0, 0, 0, 1, 1, 1, 0], [1, 1, 0, 0, 1, 1, 0, 0], last]
  expect parts_drawn(strip([[0, 2]]), last) == [last]
}

test "a part with no home takes the side that has none" {
  problem = with_homes(grid(3, 2, 3, 0), [(2, 0), (0, 5)])
  expect parts_drawn(problem, [2, 1, 0, 2, 1, 0])
    == [[2, 1, 0, 2, 1, 0], [2, 1, 1, 2, 0, 0], [2, 2, 0, 1, 1, 0]]
}

test "each balanced edge between two homes is as likely to be cut" {
  row = with_homes(grid(5, 1, 2, 0.6), [(1, 0), (0, 3)])
  rates = Ensemble.draw(Division.new(row, [1, 0, 0, 0, 0]), 3000, each(1..=3)).sharing_rates(0)
  expect (rates[1] - 2.0 / 3.0).abs() < 0.05 and (rates[2] - 1.0 / 3.0).abs() < 0.05
  expect rates[3] == 0.0 and rates[4] == 0.0
}

// A ring's tree leaves out one border. Of the six trees, two have a balanced cut that parts the
// homes.
test "a step whose balanced cuts all leave the homes on one side changes nothing" {
  ring = Problem.new(List.filled(6, 1), List.filled_by(6, at => (Int(at), (at + 1) % 6)), 2, 0)
  start = Division.new(with_homes(ring, [(0, 0), (1, 1)]), [0, 1, 1, 1, 0, 0])
  var sampler = Sampler.new(start, 1)
  steps = List.filled_by(3000, _ => sampler.step())
  expect not steps.has(:changed) and sampler.division().parts == start.parts
  expect 1900 < steps.count(step => step is :no_balanced_cut) < 2100
}
