// What a caller relies on for seeds and defaults. None of it depends on which numbers a seed gives.

import ./src/helpers { grid, shape_of }

// Long, thin parts, which cut every border between two rows.
fn stripes() -> Division {
  Division.new(grid(12, 12, 12, 0.1), List.filled_by(144, place => place / 12))
}

fn drawn_parts(ensemble: Ensemble) -> List<List<Int>> {
  ensemble.divisions.map(division => division.parts)
}

test "a seed repeats its start, and each other seed gives another" {
  problem = grid(12, 12, 6, 0.1)
  seeds = [Int.min_value(), -1, 0, 1, 2, 1 << 32, Int.max_value()]
  starts = seeds.map(seed => find_start(problem, seed).parts)
  expect seeds.map(seed => find_start(problem, seed).parts) == starts
  expect Set.of(starts.map(parts => shape_of(parts))).size == seeds.size
}

test "a seed repeats its ensemble, and another seed doesn't" {
  drawn = [7, 7, 8].map(seed => drawn_parts(Ensemble.draw(stripes(), 2, seed, warm_up_rounds: 1)))
  expect drawn[0] == drawn[1] and drawn[0] != drawn[2]
}

test "by default, the search makes 10 attempts" {
  star = Problem.new([1, 1, 1, 1], [(0, 1), (0, 2), (0, 3)], 2, 0)
  expect find_start(star, 1) fails StartNotFound { attempts: 10 }
}

test "by default, an ensemble warms up for 100 rounds, and leaves 3 between draws" {
  ensemble = Ensemble.draw(stripes(), 2, 1)
  expect ensemble.step_count == (100 + 2 * 3) * 12
  expect drawn_parts(ensemble)
    == drawn_parts(Ensemble.draw(stripes(), 2, 1, warm_up_rounds: 100, rounds_between: 3))
}

// Otherwise an odd division would look more usual when the walk began from it.
test "by default, even the first draw has nothing left of an odd start" {
  first = Ensemble.draw(stripes(), 1, each(0..5)).divisions[0]
  expect first.members().all(places => not stripes().members().has(places))
  expect stripes().cut_border_count() == 132 and first.cut_border_count() < 105
}
