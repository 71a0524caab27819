// What a caller relies on: that seeds repeat, what they give, and the defaults.

import ./src/testing/maps {
  Town, archipelago, diagonal_grid_borders, grid, square_in, strip, town_weights, wheel,
  wheel_borders, with_homes, with_weights,
}
import ./src/testing/model { shape_of }

// Long, thin parts, which cut every border between two rows.
fn stripes() -> Division {
  Division.new(grid(12, 12, 12, 0.1), List.filled_by(144, place => place / 12))
}

fn drawn_parts(ensemble: Ensemble) -> List<List<Int>> {
  ensemble.divisions.map(division => division.parts)
}

test "a seed repeats its start, and each other seed gives another" {
  problem = grid(12, 12, 6, 0.1)
  seeds = [Int.min_value(), -1, 0, 1, 2, 1 << 32, Int.max_value()]
  starts = seeds.map(seed => find_start(problem, seed).parts)
  expect seeds.map(seed => find_start(problem, seed).parts) == starts
  expect Set.of(starts.map(parts => shape_of(parts))).size == seeds.size
}

test "a seed repeats its ensemble, and another seed doesn't" {
  drawn = [7, 7, 8].map(seed => drawn_parts(Ensemble.draw(stripes(), 2, seed, warm_up_rounds: 1)))
  expect drawn[0] == drawn[1] and drawn[0] != drawn[2]
}

// Boils down the starts and draws of a few seeds to one number.
fn fingerprint(problem: Problem, given_start: Division? = none) -> Int {
  var number = 0
  for seed in 1..=3 {
    start = given_start else find_start(problem, seed)
    drawn = drawn_parts(Ensemble.draw(start, 5, seed, warm_up_rounds: 5))
    for part in start.parts + drawn.join([]) { number = (number * 31 + part) % 1_000_000_007 }
  }

  number
}

test "the order and repeats of the homes have no effect on a seed's starts and draws" {
  plain = grid(12, 12, 6, 0.1)
  expect fingerprint(with_homes(plain, [(0, 13), (2, 130), (5, 22)]))
    == fingerprint(with_homes(plain, [(5, 22), (0, 13), (5, 22), (2, 130)]))
  expect fingerprint(with_homes(strip(), [(0, 3), (0, 3), (1, 0)])) == fingerprint(strip())
}

// Users keep their seeds, so a change to any recorded answer in this file is one that they'd
// notice.
test "maps with no hub have their recorded starts and draws" {
  // Eight is far above the mean here, since a long road leads away from the wheel.
  road = List.filled_by(40, at => (8 + at, 9 + at))
  problems: List<Problem> = [
    grid(12, 12, 6, 0.1, together: [[0, 27], [100, 101]]),
    grid(12, 12, 36, 0),
    Problem.new(List.filled(144, 1), diagonal_grid_borders(12), 6, 0.05),
    Problem.new(List.filled(9, 10) + List.filled(40, 1), wheel_borders(8) + road, 3, 0.3),
  ]

  expect problems.map(problem => fingerprint(problem))
    == [637927158, 453791005, 279835288, 159725896]
}

test "a map with clusters has its recorded draws from a given start" {
  clusters = [square_in(12, 1, 1, 3), square_in(12, 8, 4, 4), [60, 61]]
  problem = grid(12, 12, 3, 0.1, clusters)
  expect fingerprint(problem, Division.new(copy problem, List.filled_by(144, place => place / 48)))
    == 309545726
}

// The start of seed 1, the first draw from it with seed 2, and the counts of that walk.
data Outcome { start: List<Int>, draw: List<Int>, change_count: Int, step_count: Int }

fn outcome_of(problem: Problem) -> Outcome {
  start = find_start(problem, 1)
  drawn = Ensemble.draw(start, 1, 2)
  Outcome {
    start: start.parts,
    draw: drawn.divisions[0].parts,
    change_count: drawn.change_count,
    step_count: drawn.step_count,
  }
}

test "a wheel has its recorded start and draw" {
  expect outcome_of(wheel(12, 3, 0.25)) == Outcome {
    start: [2, 1, 2, 2, 2, 0, 0, 0, 0, 0, 1, 1, 1],
    draw: [2, 2, 2, 0, 0, 0, 0, 0, 1, 1, 1, 1, 2],
    change_count: 78,
    step_count: 309,
  }
}

test "a grid with groups has its recorded start and draw" {
  expect outcome_of(grid(5, 5, 3, 0.1, [[6, 7, 11, 12], [19, 23]])) == Outcome {
    start: [2, 2, 1, 1, 1, 2, 1, 1, 1, 1, 2, 1, 1, 0, 0, 2, 2, 0, 0, 0, 2, 2, 0, 0, 0],
    draw: [0, 0, 0, 0, 2, 0, 2, 2, 2, 2, 0, 2, 2, 2, 2, 0, 1, 1, 1, 1, 0, 1, 1, 1, 1],
    change_count: 69,
    step_count: 309,
  }
}

test "a grid with homes and a town needs a second attempt, and has its recorded start and draw" {
  weights = town_weights(6, [Town { row: 0, column: 0, width: 2, weight: 5 }])
  problem =
    with_homes(with_weights(grid(6, 6, 4, 0.1), weights), [(0, 7), (1, 10), (2, 25), (3, 28)])
  expect find_start(problem, 1, attempts: 1) fails StartNotFound { attempts: 1 }
  expect outcome_of(problem) == Outcome {
    start: [
      1, 1, 1, 1, 1, 3, 0, 0, 0, 0, 1, 3, 2, 2, 2, 2, 3, 3,
      2, 2, 2, 3, 3, 3, 2, 2, 2, 3, 3, 3, 2, 2, 2, 3, 3, 3,
    ],
    draw: [
      1, 1, 1, 1, 3, 3, 0, 0, 0, 1, 1, 3, 2, 2, 0, 3, 3, 3,
      2, 2, 2, 2, 3, 3, 2, 2, 2, 3, 3, 3, 2, 2, 2, 2, 3, 3,
    ],
    change_count: 130,
    step_count: 412,
  }
}

test "a grid and a road have their recorded starts, whichever gets the odd part" {
  problem = archipelago([grid(4, 3, 1, 0), grid(12, 1, 1, 0)], 5, 0.3)
  expect find_start(problem, 1).parts
    == [4, 4, 3, 3, 4, 0, 3, 3, 4, 0, 0, 0, 1, 1, 1, 1, 1, 1, 2, 2, 2, 2, 2, 2]
  expect find_start(problem, 3).parts
    == [4, 4, 0, 0, 4, 4, 0, 0, 4, 4, 0, 0, 1, 1, 1, 1, 2, 2, 2, 2, 3, 3, 3, 3]
}

test "by default, the search makes 10 attempts" {
  star = Problem.new([1, 1, 1, 1], [(0, 1), (0, 2), (0, 3)], 2, 0)
  expect find_start(star, 1) fails StartNotFound { attempts: 10 }
}

test "by default, an ensemble warms up for 100 rounds, and leaves 3 between draws" {
  ensemble = Ensemble.draw(stripes(), 2, 1)
  expect ensemble.step_count == (100 + 2 * 3) * 12
  expect drawn_parts(ensemble)
    == drawn_parts(Ensemble.draw(stripes(), 2, 1, warm_up_rounds: 100, rounds_between: 3))
}

// Otherwise an odd division would look more usual when the walk began from it.
test "by default, even the first draw has nothing left of an odd start" {
  first = Ensemble.draw(stripes(), 1, each(0..5)).divisions[0]
  expect first.members().all(places => not stripes().members().has(places))
  expect stripes().cut_border_count() == 132 and first.cut_border_count() < 105
}

test "a caller can compare two problems without a division" {
  expect strip().mismatch(grid(4, 2, 4, 0)) == Mismatch.part_count
  expect strip().mismatch(with_homes(strip(), [(0, 0)])) is none
}
