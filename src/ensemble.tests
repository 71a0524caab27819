import random
import ./problem { Problem }
import ./testing/maps { grid, strip, weighted_road, with_homes }
import ./testing/model

// The three ways to cut a row of four, with the middle one drawn twice under different numbers.
fn by_hand() -> Ensemble {
  drawn: List<List<Int>> = [[0, 1, 1, 1], [0, 0, 1, 1], [1, 1, 0, 0], [0, 0, 0, 1]]
  divisions = drawn.map(parts => Division.new(grid(4, 1, 2, 0.5), parts))
  Ensemble { divisions, step_count: 4, change_count: 2 }
}

fn rows() -> Division { Division.new(grid(3, 3, 3, 0), [0, 0, 0, 1, 1, 1, 2, 2, 2]) }

test "sharing rates count every division, including repeats" {
  ensemble = by_hand()
  expect ensemble.sharing_count(1, 2) == 2
  expect ensemble.sharing_rate(2, 3) == 0.75 and ensemble.sharing_rate(3, 2) == 0.75
  expect ensemble.sharing_rates(0) == [1.0, 0.75, 0.25, 0.0]
}

test "a rank counts every division, including repeats" {
  ensemble = by_hand()
  rank = ensemble.rank(
    ensemble.divisions[0],
    division => F64(division.part_weights().sum(weight => weight * weight)),
  )
  expect (rank.score, rank.below, rank.tied, rank.above) == (10.0, 2, 2, 0)
}

test "a rank is of the given division's score, even if that division wasn't drawn" {
  drawn = by_hand().divisions
  ensemble = Ensemble { divisions: drawn[1..], step_count: 3, change_count: 1 }
  rank = ensemble.rank(
    drawn[0],
    division => F64(division.parts.count(part => part == division.parts[0])),
  )
  expect (rank.score, rank.below, rank.tied, rank.above) == (1.0, 0, 0, 3)
}

test "a division with its parts renumbered is a repeat" {
  expect by_hand().distinct().map(division => division.parts)
    == [[0, 1, 1, 1], [0, 0, 1, 1], [0, 0, 0, 1]]
}

test "an ensemble is the sampler's walk, sampled at even intervals after the warm-up" (seed: Int) {
  ensemble = Ensemble.draw(rows(), 4, seed, warm_up_rounds: 5, rounds_between: 2)
  var sampler = Sampler.new(rows(), seed)
  var changes = sampler.advance(15)
  for division in ensemble.divisions {
    changes += sampler.advance(6)
    expect division.parts == sampler.division().parts
  }

  expect (ensemble.divisions.size, ensemble.step_count, ensemble.change_count) == (4, 39, changes)
}

test "the draws include all 10 ways to tile a 3 by 3 square with trominoes" {
  expect Ensemble.draw(rows(), 200, 1).distinct().size == 10
}

test "a walk that can't move says so, and doesn't make its start look unusual" {
  only = Division.new(grid(4, 1, 2, 0), [0, 0, 1, 1])
  ensemble = Ensemble.draw(only, 20, 1)
  expect ensemble.change_count == 0 and ensemble.distinct().size == 1

  rank = ensemble.rank(only, division => F64(division.cut_border_count()))
  expect rank.fraction_as_low() == 1.0 and rank.fraction_as_high() == 1.0
}

// The variance of the parts' shares of the work. Its last digit depends on the order of the sum.
fn spread(division: Division) -> F64 {
  total = F64(division.problem.weights.sum())
  fair_share = 1.0 / F64(division.problem.part_count)
  var sum = 0.0
  for weight in division.part_weights() { sum += (F64(weight) / total - fair_share).powi(2) }

  sum
}

test "the only division there is doesn't look unusual beside itself under other part numbers" {
  road = weighted_road([98, 101, 102, 104, 100, 103, 100, 103], 4, 0.1)
  mine = Division.new(road, [0, 0, 1, 1, 2, 2, 3, 3])
  renumbered = Division.new(road, [1, 1, 2, 2, 3, 3, 0, 0])
  expect spread(mine) < spread(renumbered)

  rank = Ensemble.draw(renumbered, 20, 1).rank(mine, spread)
  expect (rank.score, rank.below, rank.tied, rank.above) == (spread(mine), 0, 20, 0)
}

// A score that's different for every numbering of every division.
fn as_number(division: Division) -> F64 {
  var number = 0
  for part in division.parts { number = number * division.problem.part_count + part }

  F64(number)
}

test "whatever the score, the draws that are the given division tie with it" (seed: Int) {
  var rng = random.new(seed), numbers = [0, 1, 2]
  rng.shuffle(edit numbers)
  given = rows().with_parts(rows().parts.map(part => numbers[part]))
  ensemble = Ensemble.draw(rows(), 40, seed, warm_up_rounds: 0)
  others =
    ensemble.divisions.filter(drawn => model.shape_of(drawn.parts) != model.shape_of(given.parts))

  rank = ensemble.rank(given, as_number)
  expect rank.tied == 40 - others.size
  expect rank.below == others.count(drawn => as_number(drawn) < as_number(given))
}

fn cut_borders(division: Division) -> F64 { F64(division.cut_border_count()) }

const ring_borders: List<(Int, Int)> = [(0, 1), (1, 2), (2, 3), (3, 0)]

fn ring_draws() -> Ensemble {
  Ensemble.draw(Division.new(Problem.new([1, 1, 1, 1], ring_borders, 2, 0), [0, 0, 1, 1]), 100, 1)
}

// Returns what the refusal says, or none if the division is ranked.
fn refusal(ensemble: Ensemble, given: Division, score: fn(Division) -> F64) -> Text? {
  _ = ensemble.rank(given, score) catch e { return "{e}" }
  none
}

test "a division into another number of parts is refused" {
  quarters = Division.new(grid(4, 4, 4, 0), List.filled_by(16, place => place / 4))
  halves = Division.new(grid(4, 4, 2, 0), List.filled_by(16, place => place / 8))
  expect refusal(Ensemble.draw(quarters, 100, 1), halves, cut_borders)
    == "the number of parts differs between the division's problem and the draws'"
}

test "a division of another number of places is refused" {
  row = Division.new(grid(3, 1, 1, 0), [0, 0, 0])
  expect refusal(ring_draws(), row, cut_borders)
    == "the number of places differs between the division's problem and the draws'"
}

test "a division with other weights is refused for that, even if the score isn't a number" {
  heavier = Division.new(Problem.new([1, 2, 2, 1], ring_borders, 2, 0), [0, 0, 1, 1])
  score = each(2.0, 0.0 / 0.0)
  expect refusal(ring_draws(), heavier, _ => score)
    == "the weights differ between the division's problem and the draws'"
}

test "a division with other borders is refused" {
  twisted = Problem.new([1, 1, 1, 1], [(0, 1), (1, 3), (3, 2), (2, 0)], 2, 0)
  expect refusal(ring_draws(), Division.new(twisted, [0, 0, 1, 1]), cut_borders)
    == "the borders differ between the division's problem and the draws'"
}

test "the same map is ranked however it's stated, and with any tolerance and groups" {
  borders: List<(Int, Int)> = [(0, 3), (3, 2), (2, 1), (1, 0), (0, 1), (2, 2)]
  restated = Problem.new([1, 1, 1, 1], borders, 2, 0.5, together: [[1, 2]])
  rank = ring_draws().rank(Division.new(restated, [0, 1, 1, 1]), cut_borders)
  expect (rank.below, rank.tied, rank.above) == (0, 100, 0)
}

test "a refusal can be caught, and names the first thing that differs" {
  (has_extra_place, is_heavier) = (each(false, true), each(false, true))
  (has_chord, is_whole) = (each(false, true), each(false, true))
  var weights: List<Int> = [1, 1, 1, if is_heavier { 2 } else { 1 }], borders = copy ring_borders
  if has_chord { borders.push((0, 2)) }
  if has_extra_place {
    weights.push(1)
    borders.push((3, 4))
  }

  problem = Problem.new(weights, borders, if is_whole { 1 } else { 2 }, 1)
  given =
    Division.new(problem, List.filled_by(weights.size, place => min(place, 1) % problem.part_count))
  draws = ring_draws()
  if has_extra_place {
    expect draws.rank(given, _ => 0.0 / 0.0) fails Mismatch.place_count
  } else if is_heavier {
    expect draws.rank(given, _ => 0.0 / 0.0) fails Mismatch.weights
  } else if has_chord {
    expect draws.rank(given, _ => 0.0 / 0.0) fails Mismatch.borders
  } else if is_whole {
    expect draws.rank(given, _ => 0.0 / 0.0) fails Mismatch.part_count
  } else {
    expect draws.rank(given, _ => 0.0 / 0.0) fails Unrankable.not_a_number
  }
}

fn strip_draws() -> Ensemble {
  Ensemble.draw(Division.new(strip(), [1, 1, 1, 0, 1, 0, 0, 0]), 1000, 1)
}

test "a division that keeps the draws' homes is ranked, whatever homes its own problem states" {
  restated = each(grid(4, 2, 2, 0), strip(), with_homes(strip(), [(0, 6), (1, 5)]))
  given = Division.new(restated, [1, 1, 0, 0, 1, 1, 0, 0])
  draws = strip_draws()
  equal_count = draws.divisions.count(drawn => drawn.parts == given.parts)
  rank = draws.rank(given, cut_borders)
  expect 0 < equal_count < 1000
  expect (rank.below, rank.tied, rank.above) == (0, equal_count, 1000 - equal_count)
}

test "a division with one of the draws' homes in another part is refused, whatever the score" {
  choices: List<List<Int>> = [[0, 0, 1, 1, 0, 0, 1, 1], [1, 1, 1, 1, 0, 0, 0, 0]]
  given = Division.new(grid(4, 2, 2, 0), choices[each(0, 1)])
  score = each(2.0, 0.0 / 0.0)
  expect strip_draws().rank(given, _ => score) fails Mismatch.homes
  expect refusal(strip_draws(), given, cut_borders)
    == "a home of the draws' problem isn't in its own part in the division"
}

test "a difference between the problems comes before a home" {
  columns = Division.new(grid(4, 2, 4, 0), [0, 1, 2, 3, 0, 1, 2, 3])
  expect strip_draws().rank(columns, cut_borders) fails Mismatch.part_count
}

test "a division with homes can be ranked among draws that have none" {
  given = Division.new(strip(), [1, 1, 0, 0, 1, 1, 0, 0])
  draws = Ensemble.draw(Division.new(grid(4, 2, 2, 0), [0, 0, 1, 1, 0, 0, 1, 1]), 100, 1)
  expect draws.rank(given, cut_borders).below == 0
}
