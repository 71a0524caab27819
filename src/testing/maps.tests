// Maps of a given shape, and ways to vary them.

import ../balance { Tolerance }
import ../draft { Draft }
import ../homes { Home }
import ../problem { Problem }
import ../region { Region }
import ../tree { Edge }
import ./grids { grid_borders }

// A grid whose places each weigh 1.
pub fn grid(
  width: Int,
  height: Int,
  part_count: Int,
  tolerance: Tolerance,
  take together: List<List<Int>> = [],
) -> Problem {
  Problem.new(
    List.filled(width * height, 1),
    grid_borders(width, height),
    part_count,
    tolerance,
    together,
  )
}

// A grid of one row.
pub fn weighted_road(take weights: List<Int>, part_count: Int, tolerance: Tolerance) -> Problem {
  with_weights(grid(weights.size, 1, part_count, tolerance), weights)
}

// 0 - 1 - 2 - 3    Part 0's home is place 3, and part 1's is place 0.
// |   |   |   |
// 4 - 5 - 6 - 7
pub fn strip(take together: List<List<Int>> = []) -> Problem {
  with_homes(grid(4, 2, 2, 0, together), [(0, 3), (1, 0)])
}

// Each place borders those at its corners too, so most have eight neighbors.
pub fn diagonal_grid_borders(width: Int) -> List<(Int, Int)> {
  var borders = grid_borders(width, width)
  for place in width..width * width {
    if place % width > 0 {
      borders.extend([(place - width - 1, place), (place - width, place - 1)])
    }
  }

  borders
}

// Place 0 borders all the others, which form a ring.
pub fn wheel_borders(rim_size: Int) -> List<(Int, Int)> {
  var borders = List<(Int, Int)>()
  for place in 1..=rim_size { borders.extend([(0, place), (place, place % rim_size + 1)]) }

  borders
}

// A wheel whose places each weigh 1.
pub fn wheel(rim_size: Int, part_count: Int, tolerance: Tolerance) -> Problem {
  Problem.new(List.filled(rim_size + 1, 1), wheel_borders(rim_size), part_count, tolerance)
}

// If parts weigh from 7 to 13, its total allows two or three. But three would leave its light
// places with a part of their own.
pub fn awkward_ring() -> Problem {
  Problem.new([8, 1, 1, 1, 13], [(0, 1), (1, 2), (2, 3), (3, 4), (4, 0)], 1, 0)
}

// A square grid and one more place, which borders those that are given. Each place weighs 1.
pub fn grid_with_hub(width: Int, neighbors: [Int], part_count: Int) -> Problem {
  hub = width * width
  borders = grid_borders(width, width) + neighbors.map(place => (hub, place))
  Problem.new(List.filled(hub + 1, 1), borders, part_count, 0.05)
}

// Puts maps side by side, with no border between them. Each one's places, groups and homes are
// numbered after those of the maps before it.
pub fn archipelago(maps: [Problem], part_count: Int, tolerance: Tolerance) -> Problem {
  var weights = List<Int>(), borders = List<(Int, Int)>(), together = List<List<Int>>()
  var homes = List<Home>()
  for map in maps {
    first = weights.size
    weights.extend(map.weights)
    borders += map.borders.map(((a, b)) => (first + a, first + b))
    together += map.together.map(group => group.map(place => first + place))
    for home in map.homes {
      homes.push(Home { part: homes.size, place: first + home.place })
    }
  }

  Problem.new(weights, borders, part_count, tolerance, together, homes)
}

// The same problem with these weights in place of its own.
pub fn with_weights(problem: Problem, take weights: List<Int>) -> Problem {
  Problem.new(
    weights, problem.borders, problem.part_count, problem.tolerance, problem.together,
    problem.homes,
  )
}

// The same problem with these homes in place of its own. Each is a part and then a place.
pub fn with_homes(problem: Problem, homes: [(Int, Int)]) -> Problem {
  Problem.new(
    problem.weights,
    problem.borders,
    problem.part_count,
    problem.tolerance,
    problem.together,
    homes.map(((part, place)) => Home { part, place }),
  )
}

// The places at the edge of a square grid.
pub fn rim_of(width: Int) -> List<Int> {
  List
    .filled_by(width * width, place => Int(place))
    .filter(place => [place / width, place % width].any(at => at == 0 or at == width - 1))
}

// The places of a square within a grid that's `grid_width` wide.
pub fn square_in(grid_width: Int, row: Int, column: Int, width: Int) -> List<Int> {
  List.filled_by(width * width, at => (row + at / width) * grid_width + column + at % width)
}

// A heavy area, which is a square of places that each have this weight.
pub data Town { row: Int, column: Int, width: Int, weight: Int }

// The weights of a square grid, whose places outside the towns weigh 1.
pub fn town_weights(width: Int, towns: [Town]) -> List<Int> {
  var weights = List.filled(width * width, 1)
  for town in towns {
    for row in town.row..town.row + town.width {
      for column in town.column..town.column + town.width {
        weights[row * width + column] = town.weight
      }
    }
  }

  weights
}

// Puts a home in the middle of each cell of a square grid that's `across` cells wide.
pub fn spread_homes(width: Int, across: Int) -> List<Home> {
  lines = List.filled_by(across, at => (2 * at + 1) * width / (2 * across))
  List.filled_by(across * across, part => Home {
    part,
    place: lines[part / across] * width + lines[part % across],
  })
}

// The map must be one island. Its nodes have the numbers of their places.
pub fn whole_region(problem: Problem) -> Region {
  var draft = Draft.new(Frozen.of(problem), List.filled(problem.place_count(), 0))
  draft.region([0])
}

pub fn edges_of(borders: [(Int, Int)]) -> List<Edge> { borders.map(((a, b)) => (u32(a), u32(b))) }

pub fn grid_edges(width: Int, height: Int) -> List<Edge> { edges_of(grid_borders(width, height)) }
