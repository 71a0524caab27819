import ./balance { Tolerance }
import ./testing/grids { grid_borders }
import ./testing/maps {
  Town, archipelago, awkward_ring, grid, grid_with_hub, rim_of, spread_homes, square_in, strip,
  town_weights, weighted_road, wheel, with_homes, with_weights,
}
import ./testing/model { all_assignments, obeys_rules, run_counts }
import ./testing/random_maps {
  Feature, cluster_problem, county_problem, hub_problem, planted_problem, random_road, shuffled,
  small_problem, small_problem_with_homes, with_homes_from,
}

test "on small problems, a start is found whenever trying everything finds one" {
  seed = each(0..600)
  problem = small_problem(seed)
  if all_assignments(problem).any(parts => obeys_rules(problem, parts)) {
    expect obeys_rules(problem, find(problem, seed, 10).parts)
  } else {
    expect find(problem, seed, 3) fails StartNotFound { attempts: 3 }
  }
}

test "on larger problems that have a division, a start is found" {
  seed = each(0..200)
  (problem, _) = planted_problem(seed)
  expect obeys_rules(problem, find(problem, seed, 10).parts)
}

test "giving up reads the same whether or not a division exists" {
  star = Problem.new([1, 1, 1, 1], [(0, 1), (0, 2), (0, 3)], 2, 0)
  expect find(each(star, grid(2, 2, 2, 0)), 1, 0) fails StartNotFound { attempts: 0 }
  expect "{StartNotFound { attempts: 10 }}".contains(
    "gave up after 10 attempts, which doesn't rule one out"
  )
}

fn failure_text(problem: Problem, attempts: Size) -> Text? {
  _ = find(problem, 1, attempts) catch e { return "{e}" }
  none
}

test "the search gives up as usual on a group that spans two islands" {
  problem = Problem.new([1, 1, 1, 1], [(0, 1), (2, 3)], 2, 1, [[1, 2]])
  (attempts, words) = each((1, "1 attempt"), (10, "10 attempts"))
  expect failure_text(problem, attempts)
    == "the search for a starting division gave up after {words}, which doesn't rule one out: "
      + "try more attempts, another seed or a wider tolerance"
}

test "hundreds of parts are found with no tolerance at all" {
  problem = grid(30, 30, each(100, 225, 450, 900), 0)
  expect find(problem, 1, 10).part_weights().all(weight => weight * problem.part_count == 900)
}

test "uneven weights are balanced within a narrow tolerance" {
  var rng = random.new(each(0..5))
  problem =
    with_weights(grid(20, 20, 20, 0.005), List.filled_by(400, _ => rng.between(1, 30).pow(2)))
  expect obeys_rules(problem, find(problem, 1, 10).parts)
}

test "an island that can't take its fair number of parts is given another" {
  // The star weighs more, but any cut of it leaves a side that's too light.
  problem = Problem.new([6, 1, 1, 3, 3], [(0, 1), (0, 2), (3, 4)], 3, 0.75)
  expect find(problem, 1, each(1, 10)).part_weights().sorted() == [3, 3, 8]
}

test "weights of nothing, and the largest weights, can be divided" {
  weight = each(0, Int.max_value() / 4)
  problem = with_weights(grid(2, 2, each(1, 2, 4), 0), List.filled(4, weight))
  expect find(problem, 1, 10).part_weights().all(total => total == 4 / problem.part_count * weight)
}

test "a start is found when every part has many scattered places that must stay together" {
  // Each group is drawn from its own 10 by 10 square.
  var rng = random.new(each(0..3))
  together = List.filled_by(9, square => {
    corner = square / 3 * 300 + square % 3 * 10
    List.filled_by(20, _ => corner + rng.below(10) * 30 + rng.below(10))
  })

  start = find(grid(30, 30, 9, 0.1, together), 1, 3)
  expect together.all(group => group.all(place => start.parts[place] == start.parts[group[0]]))
}

// A road needs no trees, but any map's pieces can come to be roads, so this has them cut one
// anyway.
fn can_cut_at_first_attempt(road: Problem, seed: Int) -> Bool {
  var rng = random.stream(seed, 1)
  var search =
    Search.checked(Layout.of_islands(road), [road.part_count], Effort.full(1)) else return false
  search.run(edit rng)
}

test "a road of 10,000 equal places can be divided into pairs" {
  road = grid(10_000, 1, 5000, 0)
  expect find(road, 1, 1).part_weights().all(weight => weight == 2)
  expect can_cut_at_first_attempt(road, 1)
}

// The tolerance allows a weight of 3 or 5, but no part can have one.
test "a cut doesn't spend slack that the places are too heavy to use" {
  road = weighted_road(List.filled(334, 2), 167, 0.3)
  expect find(road, 435, 1).part_weights().all(weight => weight == 4)
  expect can_cut_at_first_attempt(road, 435)
}

// An even cut never leads to a dead end here, so only wasted work could use up the attempt.
test "any road of equal places is divided at the first attempt, if its total allows" (seed: Int) {
  var rng = random.new(seed)
  part_count = rng.between(1, 400)
  size = part_count * rng.between(1, 5) + each(0, 1, rng.below(part_count))
  weight = each(0, 1, 2, 100)
  tolerances: List<Tolerance> = [0, 0.05, 0.3, 0.6, 5]
  tolerance = tolerances[rng.below(tolerances.size)]
  road = weighted_road(List.filled(size, weight), part_count, tolerance)

  shortest = size / part_count
  longest = size.ceil_div(part_count)
  if road.allowed.has(shortest * weight) and road.allowed.has(longest * weight) {
    expect find(road, seed, 1) succeeds
    expect can_cut_at_first_attempt(road, seed)
  }
}

fn start_parts(problem: Problem, seed: Int) -> List<Int>? {
  start = find(problem, seed, 10) catch _ { return none }
  start.parts
}

// The factor is a power of 2, so that the loads round in the same way.
test "weighing the places in a smaller unit doesn't change the start" (seed: Int) {
  (problem, _) = planted_problem(seed)
  scaled = with_weights(problem, problem.weights.map(weight => weight * 64))
  expect start_parts(scaled, seed) == start_parts(problem, seed)
}

// Every other rim place is a part by itself, so the light ones between them can only meet at the
// hub.
test "a start is found when a hub's borders are all that connects its part" {
  heavy_count = each(10, 30, 100)
  weights = [0] + List.filled_by(2 * heavy_count, at => if at % 2 == 0 { heavy_count } else { 1 })
  problem = with_weights(wheel(2 * heavy_count, heavy_count + 1, 0), weights)
  expect obeys_rules(problem, find(problem, each(1..=3), 10).parts)
}

test "a start is found for a grid with a sea around it" {
  expect find(grid_with_hub(50, rim_of(50), 10), each(1..=5), 10) succeeds
}

test "a start is found for a grid with a depot that borders every place" {
  problem = grid_with_hub(20, List.filled_by(400, place => Int(place)), 4)
  expect obeys_rules(problem, find(problem, each(1..=5), 10).parts)
}

test "a start is found for a wheel" {
  problem = wheel(199, 4, 0.05)
  expect obeys_rules(problem, find(problem, each(1..=5), 10).parts)
}

test "a start is found whichever hubs are added to a grid" (seed: Int) {
  (problem, _) = hub_problem(seed)
  expect obeys_rules(problem, find(problem, seed, 10).parts)
}

test "on small problems with homes, a start is found whenever trying everything finds one" {
  seed = each(0..600)
  problem = small_problem_with_homes(seed)
  if all_assignments(problem).any(parts => obeys_rules(problem, parts)) {
    expect obeys_rules(problem, find(problem, seed, 10).parts)
  } else {
    expect find(problem, seed, 3) fails StartNotFound { attempts: 3 }
  }
}

test "the strip's start has each home in its own part" {
  seed = each(1..=5)
  expect obeys_rules(strip(), find(strip(), seed, 10).parts)
  expect find(strip([[0, 2]]), seed, 10).parts == [1, 1, 1, 0, 1, 0, 0, 0]
}

fn two_rows(homes: [(Int, Int)]) -> Problem {
  with_homes(Problem.new(List.filled(6, 1), [(0, 1), (1, 2), (3, 4), (4, 5)], 3, 0.5), homes)
}

test "an island gets as many parts as it has homes" {
  parts = find(two_rows([(0, 3), (1, 5)]), each(1..=5), 10).parts
  expect parts == [2, 2, 2, 0, 0, 1] or parts == [2, 2, 2, 0, 1, 1]
}

test "the search gives up as usual if the homes leave no part for another island" {
  expect find(two_rows([(0, 3), (1, 5), (2, 4)]), 1, 10) fails StartNotFound { attempts: 10 }
}

test "a start is found for four homes that are next door to each other" {
  problem = with_homes(grid(20, 20, 4, 0.05), [(0, 189), (1, 190), (2, 209), (3, 210)])
  expect obeys_rules(problem, find(problem, each(1..=5), 10).parts)
}

test "a start is found for homes that lie anywhere in the parts of another start" {
  seed = each(1..=5)
  plain = grid(50, 50, 40, 0.05)
  problem = with_homes_from(plain, find(plain, seed, 10).parts, 1.0, seed)
  start = find(problem, seed, 10)
  expect problem.homes.size == 40
    and problem.homes.all(home => start.parts[home.place] == home.part)
}

test "a start is found for a wheel whose hub is a home" {
  problem = with_homes(wheel(199, 4, 0.05), [(0, 0), (1, 75), (2, 125), (3, 175)])
  expect obeys_rules(problem, find(problem, each(1..=5), 10).parts)
}

// Numbers the homes from 0, row by row.
fn block_of_homes(width: Int, rows: Int, columns: Int, corner: Int) -> List<(Int, Int)> {
  List.filled_by(
    rows * columns,
    part => (Int(part), corner + part / columns * width + part % columns),
  )
}

test "a start is found for a few homes that are next door to each other, wherever they are" {
  (width, rows, columns, corner) = each(
    (20, 2, 2, 3 * 20 + 3),
    (30, 2, 3, 14 * 30 + 14),
    (40, 1, 4, 2),
    (60, 2, 2, 10 * 60 + 14),
    (30, 1, 2, 0),
  )
  plain = grid(width, width, rows * columns * each(1, 3), 0.05)
  homes = block_of_homes(width, rows, columns, corner)
  expect find(with_homes(plain, homes), each(1..=5), 10) succeeds
}

test "a start is found for ten homes in a row from a corner" {
  problem = with_homes(grid(40, 40, 10, 0.05), block_of_homes(40, 1, 10, 0))
  expect find(problem, each(1..=5), 10) succeeds
}

test "a start is found for a wheel with two homes side by side on its rim" {
  problem = with_homes(wheel(199, 4, 0.05), [(0, 0), (1, 75), (2, 76)])
  expect obeys_rules(problem, find(problem, each(1..=10), 10).parts)
}

test "on larger problems, a start is found for homes that lie anywhere in a division" {
  seed = each(0..200)
  (plain, parts) = planted_problem(seed)
  problem = with_homes_from(plain, parts, each(0.5, 1.0), seed)
  expect obeys_rules(problem, find(problem, seed, 10).parts)
}

test "so is one on a grid with hubs" {
  seed = each(0..100)
  (plain, parts) = hub_problem(seed)
  problem = with_homes_from(plain, parts, 1.0, seed)
  expect obeys_rules(problem, find(problem, seed, 10).parts)
}

// Each of these has a division, as the start that's found shows.
test "a start is found for spread depots, wherever the towns are and whatever else a county has" {
  seed = each(0..12)
  problem = county_problem(seed, each(Feature.all))
  expect obeys_rules(problem, find(problem, seed, 10).parts)
}

test "a county is divided along with an island that has no homes" {
  county = county_problem(1, :nothing)
  size = county.place_count()

  // Each half of the island weighs about as much as one of the county's parts.
  weights = county.weights + List.filled(4, county.weights.sum() / county.part_count / 2)
  borders = county.borders + grid_borders(2, 2).map(((a, b)) => (size + a, size + b))
  problem = Problem.new(weights, borders, county.part_count + 2, 0.05, [], county.homes)
  expect obeys_rules(problem, find(problem, each(1..=3), 10).parts)
}

// Each town's weight makes a whole number of parts, so none has to reach both.
test "a start is found when all the weight is in two towns, so every part has to reach one" {
  towns = [
    Town { row: 0, column: 0, width: 16, weight: 2 },
    Town { row: 25, column: 20, width: 10, weight: 3 },
  ]
  weights = town_weights(40, towns).map(weight => weight - 1)
  problem = Problem.new(weights, grid_borders(40, 40), 16, 0.1, [], spread_homes(40, 4))
  expect find(problem, each(1..=5), 10) succeeds
}

test "a start is found for clusters of any size and weight, with or without homes" {
  seed = each(0..40)
  (plain, parts) = cluster_problem(seed)
  problem = with_homes_from(plain, parts, each(0.0, 0.1, 1.0), seed)
  expect obeys_rules(problem, parts)
  expect obeys_rules(problem, find(problem, seed, 10).parts)
}

// A grid of equal places, which may have a home at each end of a path that snakes through it.
fn plain_island(edit rng: Rng) -> Problem {
  (width, height) = (rng.between(4, 8), 2 * rng.below(3) + 1)
  size = width * height
  island = with_weights(grid(width, height, 2, 0), List.filled(size, rng.between(1, 3)))
  if rng.chance(0.3) { with_homes(island, [(0, 0), (1, size - 1)]) } else { island }
}

// Whether one number from each list can add up to the total.
fn can_add_up(choices: [Set<Int>], total: Int) -> Bool {
  first = choices.first() else return total == 0
  first.any(number => can_add_up(choices[1..], total - number))
}

test "an island that's worth between two numbers of parts gets each, if divisions have both" {
  var rng = random.new(each(0..60))
  islands = List.filled_by(rng.between(2, 4), _ => plain_island(edit rng))
  tolerances: List<Tolerance> = [0.2, 0.3, 0.5, 1, 2]
  part_count = min(rng.between(8, 12), islands.sum(island => island.place_count()))
  problem = archipelago(islands, part_count, tolerances[rng.below(tolerances.size)])
  counts = islands.map(island => run_counts(island, problem.allowed))
  if not can_add_up(counts, problem.part_count) { return }

  starts = List.filled_by(60, seed => find(problem, seed, 10).parts)
  var first_place = 0
  for at, island in islands {
    end = first_place + island.place_count()
    given = starts.map(parts => Set.of(parts[first_place..end]).size)
    first_place = end

    worth = island.weights.sum() * problem.part_count
    either = [worth / problem.weights.sum(), worth.ceil_div(problem.weights.sum())]
    others = counts[..at] + counts[at + 1..]
    if either.all(
      count => counts[at].has(count) and can_add_up(others, problem.part_count - count)
    ) {
      expect either.all(count => given.has(count))
    }
  }
}

test "each of many equal islands gets either number of parts, whatever its neighbor gets" {
  problem = archipelago(List.filled(20, grid(6, 2, 1, 0)), 50, 0.3)
  starts = List.filled_by(60, seed => find(problem, seed, 10).parts)
  counts = starts.map(parts => parts.chunks(12).map(island => Set.of(island).size))
  for at in 0..19 {
    expect Set.of(counts.map(each_start => copy each_start[at..at + 2])).size == 4
  }
}

test "islands whose shapes only allow the most even quotas get those at the first attempt" {
  islands = List.filled(15, awkward_ring()) + List.filled(15, grid(13, 2, 1, 0))
  expect find(archipelago(islands, 75, 0.3), each(1..=5), 1) succeeds
}

// About one of these roads in twelve has a division.
test "a long road of uneven weights gets a start whenever it has a division" {
  seed = each(0..1000)
  var rng = random.new(seed)
  road = weighted_road(List.filled_by(100, _ => rng.between(1, 9)), 10, 0.05)
  if run_counts(road, road.allowed).has(10) { expect obeys_rules(road, find(road, seed, 10).parts) }
}

test "so does any map of roads, whatever their groups, homes and numbering" {
  seed = each(0..1500)
  var rng = random.new(seed)
  roads = List.filled_by(rng.between(1, 4), _ => random_road(edit rng))
  fewest = roads.sum(road => max(road.homes.size, 1))
  part_count = rng.between(fewest, max(fewest, roads.sum(road => road.place_count()) / 2))
  tolerances: List<Tolerance> = [0.1, 0.3, 0.5, 0.8, 1, 3]
  problem =
    shuffled(archipelago(roads, part_count, tolerances[rng.below(tolerances.size)]), edit rng)
  if can_add_up(roads.map(road => run_counts(road, problem.allowed)), part_count) {
    expect obeys_rules(problem, find(problem, seed, 1).parts)
  } else {
    expect find(problem, seed, 1) fails StartNotFound { attempts: 1 }
  }
}

// Why an island is hard to cut, however many places it has.
type Knot =
  | one_group
  | overlapping_groups
  | woven_groups
  | tied_dead_ends
  | light_dead_ends
  | two_groups

// An island of 36 places, along with a way to make it one part or two.
fn knotted_island(knot: Knot, weight: Int) -> (Problem, List<Int>) {
  places = square_in(6, 0, 0, 6)
  star = places.map(place => (0, place))
  (borders, together) = match knot {
    :one_group => (grid_borders(6, 6), List.filled(1, places))
    :overlapping_groups => (grid_borders(6, 6), List.filled_by(35, at => copy places[at..at + 2]))
    :woven_groups => (
      grid_borders(6, 6),
      List.filled_by(2, color => places.filter(place => (place / 6 + place) % 2 == color)),
    )
    :tied_dead_ends => (star, List.filled(1, copy places[1..]))
    :light_dead_ends => (star, List<List<Int>>())
    :two_groups => (grid_borders(6, 6), List.filled_by(2, at => copy places[18 * at..][..18]))
  }

  parts = places.map(place => if knot is :two_groups { place / 18 } else { 0 })
  (Problem.new(List.filled(36, weight), borders, 1, 0, together), parts)
}

test "islands that can hardly be cut get a start at every tolerance that allows a known division" {
  (island, island_parts) = knotted_island(each(Knot.all), each(4, 6, 12))
  var maps: List<Problem> = [with_weights(grid(10, 10, 1, 0), List.filled(100, 24))]
  var parts = List.filled_by(100, place => place / 5)
  for _ in 0..each(1, 8) {
    maps.push(island)
    first = Set.of(parts).size
    parts += island_parts.map(part => first + part)
  }

  tolerances: List<Tolerance> = [0.3, 0.5, 0.7, 0.9, 0.95, 1, 2, 5]
  for seed, tolerance in tolerances {
    problem = archipelago(maps, Set.of(parts).size, tolerance)
    if obeys_rules(problem, parts) { expect obeys_rules(problem, find(problem, seed, 10).parts) }
  }
}
