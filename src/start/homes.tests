// The search on maps with homes. Those that also have a town are in towns.tests.

import ../ensemble { Ensemble }
import ../problem { Problem }
import ../start { StartNotFound, find }
import ../testing/maps { grid, strip, wheel, with_homes }
import ../testing/model { all_assignments, obeys_rules }
import ../testing/random_maps {
  hub_problem, planted_problem, small_problem_with_homes, with_homes_from,
}

test "on small problems with homes, a start is found whenever trying everything finds one" {
  seed = each(0..600)
  problem = small_problem_with_homes(seed)
  if all_assignments(problem).any(parts => obeys_rules(problem, parts)) {
    expect obeys_rules(problem, find(problem, seed, 10).parts)
  } else {
    expect find(problem, seed, 3) fails StartNotFound { attempts: 3 }
  }
}

test "the strip's start has each home in its own part" {
  seed = each(1..=5)
  expect obeys_rules(strip(), find(strip(), seed, 10).parts)
  expect find(strip([[0, 2]]), seed, 10).parts == [1, 1, 1, 0, 1, 0, 0, 0]
}

test "on larger problems, a start is found for homes that lie anywhere in a division" {
  seed = each(0..200)
  (plain, parts) = planted_problem(seed)
  problem = with_homes_from(plain, parts, each(0.5, 1.0), seed)
  expect obeys_rules(problem, find(problem, seed, 10).parts)
}

test "a start is found for homes that lie anywhere in the parts of another start" {
  seed = each(1..=5)
  plain = grid(50, 50, 40, 0.05)
  problem = with_homes_from(plain, find(plain, seed, 10).parts, 1.0, seed)
  start = find(problem, seed, 10)
  expect problem.homes.size == 40
    and problem.homes.all(home => start.parts[home.place] == home.part)
}

test "with depots that are spread out, nearly all of the draws are distinct" {
  depots = [155, 165, 175, 455, 465, 475, 755, 765, 775]
  spacing = each(1, 4)
  homes = List.filled_by(8 / spacing + 1, at => (at * spacing, depots[at * spacing]))
  seed = each(1..=5)
  drawn = Ensemble.draw(find(with_homes(grid(30, 30, 9, 0.05), homes), seed, 10), 1000, seed)
  expect drawn.distinct().size >= 900
  expect drawn.divisions.all(
    division => homes.all(((part, place)) => division.parts[place] == part)
  )
}

test "a start is found for four homes that are next door to each other" {
  problem = with_homes(grid(20, 20, 4, 0.05), [(0, 189), (1, 190), (2, 209), (3, 210)])
  expect obeys_rules(problem, find(problem, each(1..=5), 10).parts)
}

// Numbers the homes from 0, row by row.
fn block_of_homes(width: Int, rows: Int, columns: Int, corner: Int) -> List<(Int, Int)> {
  List.filled_by(
    rows * columns,
    part => (Int(part), corner + part / columns * width + part % columns),
  )
}

test "a start is found for a few homes that are next door to each other, wherever they are" {
  (width, rows, columns, corner) = each(
    (20, 2, 2, 3 * 20 + 3),
    (30, 2, 3, 14 * 30 + 14),
    (40, 1, 4, 2),
    (60, 2, 2, 10 * 60 + 14),
    (30, 1, 2, 0),
  )
  plain = grid(width, width, rows * columns * each(1, 3), 0.05)
  homes = block_of_homes(width, rows, columns, corner)
  expect find(with_homes(plain, homes), each(1..=5), 10) succeeds
}

test "a start is found for ten homes in a row from a corner" {
  problem = with_homes(grid(40, 40, 10, 0.05), block_of_homes(40, 1, 10, 0))
  expect find(problem, each(1..=5), 10) succeeds
}

test "on a grid with hubs, a start is found for homes that lie anywhere in a division" {
  seed = each(0..100)
  (plain, parts) = hub_problem(seed)
  problem = with_homes_from(plain, parts, 1.0, seed)
  expect obeys_rules(problem, find(problem, seed, 10).parts)
}

test "a start is found for a wheel whose hub is a home" {
  problem = with_homes(wheel(199, 4, 0.05), [(0, 0), (1, 75), (2, 125), (3, 175)])
  expect obeys_rules(problem, find(problem, each(1..=5), 10).parts)
}

test "a start is found for a wheel with two homes side by side on its rim" {
  problem = with_homes(wheel(199, 4, 0.05), [(0, 0), (1, 75), (2, 76)])
  expect obeys_rules(problem, find(problem, each(1..=10), 10).parts)
}

fn two_rows(homes: [(Int, Int)]) -> Problem {
  with_homes(Problem.new(List.filled(6, 1), [(0, 1), (1, 2), (3, 4), (4, 5)], 3, 0.5), homes)
}

test "an island gets as many parts as it has homes" {
  parts = find(two_rows([(0, 3), (1, 5)]), each(1..=5), 10).parts
  expect parts == [2, 2, 2, 0, 0, 1] or parts == [2, 2, 2, 0, 1, 1]
}

test "the search gives up as usual if the homes leave no part for another island" {
  expect find(two_rows([(0, 3), (1, 5), (2, 4)]), 1, 10) fails StartNotFound { attempts: 10 }
}
