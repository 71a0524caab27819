// What a caller relies on for seeds, defaults and depots.

import ./src/testing/grids { grid_borders }
import ./src/testing/maps {
  Town, archipelago, diagonal_grid_borders, grid, spread_homes, square_in, strip, town_weights,
  weighted_road, wheel, wheel_borders, with_homes, with_weights,
}
import ./src/testing/model { obeys_rules, shape_of }

// Long, thin parts, which cut every border between two rows.
fn stripes() -> Division {
  Division.new(grid(12, 12, 12, 0.1), List.filled_by(144, place => place / 12))
}

fn drawn_parts(ensemble: Ensemble) -> List<List<Int>> {
  ensemble.divisions.map(division => division.parts)
}

test "a seed repeats its start, and each other seed gives another" {
  problem = grid(12, 12, 6, 0.1)
  seeds = [Int.min_value(), -1, 0, 1, 2, 1 << 32, Int.max_value()]
  starts = seeds.map(seed => find_start(problem, seed).parts)
  expect seeds.map(seed => find_start(problem, seed).parts) == starts
  expect Set.of(starts.map(parts => shape_of(parts))).size == seeds.size
}

test "a seed repeats its ensemble, and another seed doesn't" {
  drawn = [7, 7, 8].map(seed => drawn_parts(Ensemble.draw(stripes(), 2, seed, warm_up_rounds: 1)))
  expect drawn[0] == drawn[1] and drawn[0] != drawn[2]
}

// Boils down the starts and draws of a few seeds to one number.
fn fingerprint(problem: Problem, given_start: Division? = none) -> Int {
  var number = 0
  for seed in 1..=3 {
    start = given_start else find_start(problem, seed)
    drawn = drawn_parts(Ensemble.draw(start, 5, seed, warm_up_rounds: 5))
    for part in start.parts + drawn.join([]) { number = (number * 31 + part) % 1_000_000_007 }
  }

  number
}

// Users keep their seeds, so these numbers mustn't change.
test "where no place has more than eight neighbors, a seed gives what it always has" {
  // Eight is far above the mean here, since a long road leads away from the wheel.
  road = List.filled_by(40, at => (8 + at, 9 + at))
  problems: List<Problem> = [
    grid(12, 12, 6, 0.1, together: [[0, 27], [100, 101]]),
    grid(12, 12, 36, 0),
    Problem.new(List.filled(144, 1), diagonal_grid_borders(12), 6, 0.05),
    Problem.new(List.filled(9, 10) + List.filled(40, 1), wheel_borders(8) + road, 3, 0.3),
  ]

  expect problems.map(problem => fingerprint(problem))
    == [637927158, 453791005, 279835288, 159725896]
}

test "from a given start, so do the draws of a map with clusters" {
  clusters = [square_in(12, 1, 1, 3), square_in(12, 8, 4, 4), [60, 61]]
  problem = grid(12, 12, 3, 0.1, clusters)
  expect fingerprint(problem, Division.new(copy problem, List.filled_by(144, place => place / 48)))
    == 309545726
}

// The start of seed 1, the first draw from it with seed 2, and the counts of that walk.
data Outcome { start: List<Int>, draw: List<Int>, change_count: Int, step_count: Int }

fn outcome_of(problem: Problem) -> Outcome {
  start = find_start(problem, 1)
  drawn = Ensemble.draw(start, 1, 2)
  Outcome {
    start: start.parts,
    draw: drawn.divisions[0].parts,
    change_count: drawn.change_count,
    step_count: drawn.step_count,
  }
}

test "a wheel has its recorded start and draw" {
  expect outcome_of(wheel(12, 3, 0.25)) == Outcome {
    start: [2, 1, 2, 2, 2, 0, 0, 0, 0, 0, 1, 1, 1],
    draw: [2, 2, 2, 0, 0, 0, 0, 0, 1, 1, 1, 1, 2],
    change_count: 78,
    step_count: 309,
  }
}

test "a grid with groups has its recorded start and draw" {
  expect outcome_of(grid(5, 5, 3, 0.1, [[6, 7, 11, 12], [19, 23]])) == Outcome {
    start: [2, 2, 1, 1, 1, 2, 1, 1, 1, 1, 2, 1, 1, 0, 0, 2, 2, 0, 0, 0, 2, 2, 0, 0, 0],
    draw: [0, 0, 0, 0, 2, 0, 2, 2, 2, 2, 0, 2, 2, 2, 2, 0, 1, 1, 1, 1, 0, 1, 1, 1, 1],
    change_count: 69,
    step_count: 309,
  }
}

test "a grid with homes and a town needs a second attempt, and has its recorded start and draw" {
  weights = town_weights(6, [Town { row: 0, column: 0, width: 2, weight: 5 }])
  problem =
    with_homes(with_weights(grid(6, 6, 4, 0.1), weights), [(0, 7), (1, 10), (2, 25), (3, 28)])
  expect find_start(problem, 1, attempts: 1) fails StartNotFound { attempts: 1 }
  expect outcome_of(problem) == Outcome {
    start: [
      1, 1, 1, 1, 1, 3, 0, 0, 0, 0, 1, 3, 2, 2, 2, 2, 3, 3,
      2, 2, 2, 3, 3, 3, 2, 2, 2, 3, 3, 3, 2, 2, 2, 3, 3, 3,
    ],
    draw: [
      1, 1, 1, 1, 3, 3, 0, 0, 0, 1, 1, 3, 2, 2, 0, 3, 3, 3,
      2, 2, 2, 2, 3, 3, 2, 2, 2, 3, 3, 3, 2, 2, 2, 2, 3, 3,
    ],
    change_count: 130,
    step_count: 412,
  }
}

test "a grid and a road have their recorded starts, whichever gets the odd part" {
  problem = archipelago([grid(4, 3, 1, 0), grid(12, 1, 1, 0)], 5, 0.3)
  expect find_start(problem, 1).parts
    == [4, 4, 3, 3, 4, 0, 3, 3, 4, 0, 0, 0, 1, 1, 1, 1, 1, 1, 2, 2, 2, 2, 2, 2]
  expect find_start(problem, 3).parts
    == [4, 4, 0, 0, 4, 4, 0, 0, 4, 4, 0, 0, 1, 1, 1, 1, 2, 2, 2, 2, 3, 3, 3, 3]
}

test "a caller can compare two problems without a division" {
  expect strip().mismatch(grid(4, 2, 4, 0)) == Mismatch.part_count
  expect strip().mismatch(with_homes(strip(), [(0, 0)])) is none
}

test "by default, the search makes 10 attempts" {
  star = Problem.new([1, 1, 1, 1], [(0, 1), (0, 2), (0, 3)], 2, 0)
  expect find_start(star, 1) fails StartNotFound { attempts: 10 }
}

test "by default, an ensemble warms up for 100 rounds, and leaves 3 between draws" {
  ensemble = Ensemble.draw(stripes(), 2, 1)
  expect ensemble.step_count == (100 + 2 * 3) * 12
  expect drawn_parts(ensemble)
    == drawn_parts(Ensemble.draw(stripes(), 2, 1, warm_up_rounds: 100, rounds_between: 3))
}

// Otherwise an odd division would look more usual when the walk began from it.
test "by default, even the first draw has nothing left of an odd start" {
  first = Ensemble.draw(stripes(), 1, each(0..5)).divisions[0]
  expect first.members().all(places => not stripes().members().has(places))
  expect stripes().cut_border_count() == 132 and first.cut_border_count() < 105
}

test "the order and repeats of the homes have no effect on a seed's starts and draws" {
  plain = grid(12, 12, 6, 0.1)
  expect fingerprint(with_homes(plain, [(0, 13), (2, 130), (5, 22)]))
    == fingerprint(with_homes(plain, [(5, 22), (0, 13), (5, 22), (2, 130)]))
  expect fingerprint(with_homes(strip(), [(0, 3), (0, 3), (1, 0)])) == fingerprint(strip())
}

test "with depots that are spread out, nearly all of the draws are distinct" {
  depots = [155, 165, 175, 455, 465, 475, 755, 765, 775]
  spacing = each(1, 4)
  homes = List.filled_by(8 / spacing + 1, at => (at * spacing, depots[at * spacing]))
  seed = each(1..=5)
  drawn = Ensemble.draw(find_start(with_homes(grid(30, 30, 9, 0.05), homes), seed), 1000, seed)
  expect drawn.distinct().size >= 900
  expect drawn.divisions.all(
    division => homes.all(((part, place)) => division.parts[place] == part)
  )
}

// A square grid with a part for each of its evenly spread depots.
fn county(width: Int, depots_across: Int, towns: [Town]) -> Problem {
  homes = spread_homes(width, depots_across)
  Problem.new(town_weights(width, towns), grid_borders(width, width), homes.size, 0.05, [], homes)
}

// The depots are in rows and columns 2, 7, 12 and 17.
fn small_county() -> Problem {
  county(20, 4, [Town { row: 0, column: 0, width: 8, weight: 5 }])
}

test "a division whose parts reach into a town is accepted" {
  rows = """
    aaabbccccccccddddddd
    aaabbccccccccddddddd
    aiaebbbbhhhccddddddd
    iieeehhhhhhhhddddddd
    miejffghhggghddddddd
    miejffgggggghhhddddd
    miejjffgggggghhhdhll
    miejkkffggggghhhhhll
    mijjkkkkkkggglllllll
    mijjjkkkkkkkklllllll
    mijjjjkkkkkkklllllll
    miijjjjkkkkkklllllll
    mmijjjjjkkkkklllllll
    mmmnnnnnkooopppppppp
    mmmnnnnnoooooopppppp
    mmmnnnnnoooooopppppp
    mmmnnnnnoooooopppppp
    mmmnnnnnoooooooppppp
    nnnnnnnnoooooooppppp
    nnnnnnnnoooooooppppp
    """
  parts = rows.replace("\n", "").bytes.map(letter => Int(letter - 'a'))
  expect small_county().allowed == WeightRange { lightest: 39, heaviest: 43 }
  expect Division.new(small_county(), parts) succeeds
}

test "with a town in a corner, a start is found, and nearly all of its draws are distinct" {
  seed = each(1..=5)
  start = find_start(small_county(), seed)
  expect obeys_rules(small_county(), start.parts)
  expect Ensemble.draw(start, 1000, seed).distinct().size >= 900
}

test "a start is found for larger counties, with one town or two" {
  problem = each(
    county(48, 6, [Town { row: 0, column: 0, width: 24, weight: 2 }]),
    county(48, 6, [
      Town { row: 4, column: 4, width: 12, weight: 5 },
      Town { row: 8, column: 28, width: 12, weight: 5 },
    ]),
    county(100, 5, [Town { row: 0, column: 0, width: 40, weight: 4 }]),
  )
  expect find_start(problem, each(1..=5)) succeeds
}

test "a start is found for a county with places that must stay together" {
  plain = small_county()
  problem = Problem.new(plain.weights, plain.borders, 16, 0.05, [[0, 1], [398, 399]], plain.homes)
  expect obeys_rules(problem, find_start(problem, each(1..=5)).parts)
}

test "a start is found for a county with a part that has no depot" {
  plain = small_county()
  problem = Problem.new(plain.weights, plain.borders, 16, 0.05, [], plain.homes[..15])
  expect obeys_rules(problem, find_start(problem, each(1..=5)).parts)
}

test "the search gives up as usual on a county with a place that's too heavy for any part" {
  plain = small_county()
  problem = with_weights(plain, [100] + plain.weights[1..])
  expect find_start(problem, 1) fails StartNotFound { attempts: 10 }
}

test "a seed repeats its start for a county, and each other seed gives another" {
  starts = [1, 2, 3].map(seed => find_start(small_county(), seed).parts)
  expect [1, 2, 3].map(seed => find_start(small_county(), seed).parts) == starts
  expect Set.of(starts).size == 3
}

test "a start is found for clusters that are most or all of a part" {
  problem = each(
    grid(30, 30, 9, 0.05, [square_in(30, 10, 10, 10)]),
    grid(100, 100, 10, 0.05, [square_in(100, 35, 35, 30)]),
    grid(48, 48, 16, 0.05, [square_in(48, 13, 13, 11), square_in(48, 25, 25, 11)]),
  )
  expect find_start(problem, each(1..=5)) succeeds
}

test "two equal roads get three parts and two, either way round" {
  problem = archipelago([grid(6, 1, 1, 0), grid(6, 1, 1, 0)], 5, 0.3)
  shapes = List.filled_by(100, at => shape_of(find_start(problem, at + 1).parts))
  wanted =
    shape_of(each([0, 0, 1, 1, 2, 2, 3, 3, 3, 4, 4, 4], [0, 0, 0, 1, 1, 1, 2, 2, 3, 3, 4, 4]))
  expect shapes.count(shape => shape == wanted) >= 20
}

test "an island that's slightly heavier than another doesn't always get the odd part" {
  square = grid(10, 10, 1, 0)
  problem = archipelago([with_weights(square, [2] + square.weights[1..]), square], 5, 0.3)
  counts = List.filled_by(100, at => Set.of(find_start(problem, at + 1).parts[..100]).size)
  expect counts.count(count => count == 2) >= 20 and counts.count(count => count == 3) >= 20
}

test "a short road gets the one division that it has" {
  seed = each(1..=5)
  expect shape_of(find_start(weighted_road([4, 7, 4, 1, 4, 4, 4, 7], 4, 0.3), seed).parts)
    == shape_of([0, 0, 1, 1, 1, 2, 2, 3])
  expect shape_of(find_start(grid(6, 1, 4, 1, [[0, 1, 2]]), seed).parts)
    == shape_of([0, 0, 0, 1, 2, 3])
}

test "a start is found for a road of uneven weights" {
  weights = [7, 6, 5, 6, 9, 6, 8, 7, 4, 6, 5, 1, 9, 7, 5, 2, 6, 9, 4, 5, 3, 3, 3, 6]
  expect find_start(weighted_road(weights, 6, 0.1), each(1..=5)) succeeds
}

// The second island is one group, whose places each have this weight.
fn with_whole_island(weight: Int, tolerance: Tolerance) -> Problem {
  whole = grid(10, 10, 1, 0, [square_in(10, 0, 0, 10)])
  mainland = with_weights(grid(10, 10, 1, 0), List.filled(100, 23))
  archipelago([mainland, with_weights(whole, List.filled(100, weight))], 20, tolerance)
}

test "a wider tolerance doesn't lose the start when an island must stay whole" {
  problem = each(
    with_whole_island(2, 0.7),
    with_whole_island(2, 0.9),
    with_whole_island(2, 1),
    with_whole_island(2, 2),
    with_whole_island(3, 2),
  )
  expect find_start(problem, each(1..=5)) succeeds
}
