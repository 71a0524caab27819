// The search on maps with islands, and the quotas that it gives them.

import random { Rng }
import ../balance { Tolerance }
import ../problem { Problem }
import ../start { find }
import ../testing/grids { grid_borders }
import ../testing/maps { archipelago, awkward_ring, grid, square_in, with_homes, with_weights }
import ../testing/model { can_add_up, obeys_rules, run_counts, shape_of }

test "two equal roads get three parts and two, either way round" {
  problem = archipelago([grid(6, 1, 1, 0), grid(6, 1, 1, 0)], 5, 0.3)
  shapes = List.filled_by(100, at => shape_of(find(problem, at + 1, 10).parts))
  wanted =
    shape_of(each([0, 0, 1, 1, 2, 2, 3, 3, 3, 4, 4, 4], [0, 0, 0, 1, 1, 1, 2, 2, 3, 3, 4, 4]))
  expect shapes.count(shape => shape == wanted) >= 20
}

test "an island that's slightly heavier than another doesn't always get the odd part" {
  square = grid(10, 10, 1, 0)
  problem = archipelago([with_weights(square, [2] + square.weights[1..]), square], 5, 0.3)
  counts = List.filled_by(100, at => Set.of(find(problem, at + 1, 10).parts[..100]).size)
  expect counts.count(count => count == 2) >= 20 and counts.count(count => count == 3) >= 20
}

test "each of many equal islands gets either number of parts, whatever its neighbor gets" {
  problem = archipelago(List.filled(20, grid(6, 2, 1, 0)), 50, 0.3)
  starts = List.filled_by(60, seed => find(problem, seed, 10).parts)
  counts = starts.map(parts => parts.chunks(12).map(island => Set.of(island).size))
  for at in 0..19 {
    expect Set.of(counts.map(each_start => copy each_start[at..at + 2])).size == 4
  }
}

// A grid of equal places, which may have a home at each end of a path that snakes through it.
fn plain_island(edit rng: Rng) -> Problem {
  (width, height) = (rng.between(4, 8), 2 * rng.below(3) + 1)
  size = width * height
  island = with_weights(grid(width, height, 2, 0), List.filled(size, rng.between(1, 3)))
  if rng.chance(0.3) { with_homes(island, [(0, 0), (1, size - 1)]) } else { island }
}

test "an island that's worth between two numbers of parts gets each, if divisions have both" {
  var rng = random.new(each(0..60))
  islands = List.filled_by(rng.between(2, 4), _ => plain_island(edit rng))
  tolerances: List<Tolerance> = [0.2, 0.3, 0.5, 1, 2]
  part_count = min(rng.between(8, 12), islands.sum(island => island.place_count()))
  problem = archipelago(islands, part_count, tolerances[rng.below(tolerances.size)])
  counts = islands.map(island => run_counts(island, problem.allowed))
  if not can_add_up(counts, problem.part_count) { return }

  starts = List.filled_by(60, seed => find(problem, seed, 10).parts)
  var first_place = 0
  for at, island in islands {
    end = first_place + island.place_count()
    given = starts.map(parts => Set.of(parts[first_place..end]).size)
    first_place = end

    worth = island.weights.sum() * problem.part_count
    either = [worth / problem.weights.sum(), worth.ceil_div(problem.weights.sum())]
    others = counts[..at] + counts[at + 1..]
    if either.all(
      count => counts[at].has(count) and can_add_up(others, problem.part_count - count)
    ) {
      expect either.all(count => given.has(count))
    }
  }
}

test "an island that can't take its fair number of parts is given another" {
  // The star weighs more, but any cut of it leaves a side that's too light.
  problem = Problem.new([6, 1, 1, 3, 3], [(0, 1), (0, 2), (3, 4)], 3, 0.75)
  expect find(problem, 1, each(1, 10)).part_weights().sorted() == [3, 3, 8]
}

test "islands whose shapes only allow the most even quotas get those at the first attempt" {
  islands = List.filled(15, awkward_ring()) + List.filled(15, grid(13, 2, 1, 0))
  expect find(archipelago(islands, 75, 0.3), each(1..=5), 1) succeeds
}

// The second island is one group, whose places each have this weight.
fn with_whole_island(weight: Int, tolerance: Tolerance) -> Problem {
  whole = grid(10, 10, 1, 0, [square_in(10, 0, 0, 10)])
  mainland = with_weights(grid(10, 10, 1, 0), List.filled(100, 23))
  archipelago([mainland, with_weights(whole, List.filled(100, weight))], 20, tolerance)
}

test "a wider tolerance doesn't lose the start when an island must stay whole" {
  problem = each(
    with_whole_island(2, 0.7),
    with_whole_island(2, 0.9),
    with_whole_island(2, 1),
    with_whole_island(2, 2),
    with_whole_island(3, 2),
  )
  expect find(problem, each(1..=5), 10) succeeds
}

// Why an island is hard to cut, however many places it has.
type Knot =
  | one_group
  | overlapping_groups
  | woven_groups
  | tied_dead_ends
  | light_dead_ends
  | two_groups

// An island of 36 places, along with a way to make it one part or two.
fn knotted_island(knot: Knot, weight: Int) -> (Problem, List<Int>) {
  places = square_in(6, 0, 0, 6)
  star = places.map(place => (0, place))
  (borders, together) = match knot {
    :one_group => (grid_borders(6, 6), List.filled(1, places))
    :overlapping_groups => (grid_borders(6, 6), List.filled_by(35, at => copy places[at..at + 2]))
    :woven_groups => (
      grid_borders(6, 6),
      List.filled_by(2, color => places.filter(place => (place / 6 + place) % 2 == color)),
    )
    :tied_dead_ends => (star, List.filled(1, copy places[1..]))
    :light_dead_ends => (star, List<List<Int>>())
    :two_groups => (grid_borders(6, 6), List.filled_by(2, at => copy places[18 * at..][..18]))
  }

  parts = places.map(place => if knot is :two_groups { place / 18 } else { 0 })
  (Problem.new(List.filled(36, weight), borders, 1, 0, together), parts)
}

test "islands that can hardly be cut get a start at every tolerance that allows a known division" {
  (island, island_parts) = knotted_island(each(Knot.all), each(4, 6, 12))
  var maps: List<Problem> = [with_weights(grid(10, 10, 1, 0), List.filled(100, 24))]
  var parts = List.filled_by(100, place => place / 5)
  for _ in 0..each(1, 8) {
    maps.push(island)
    first = Set.of(parts).size
    parts += island_parts.map(part => first + part)
  }

  tolerances: List<Tolerance> = [0.3, 0.5, 0.7, 0.9, 0.95, 1, 2, 5]
  for seed, tolerance in tolerances {
    problem = archipelago(maps, Set.of(parts).size, tolerance)
    if obeys_rules(problem, parts) { expect obeys_rules(problem, find(problem, seed, 10).parts) }
  }
}
