// Maps that are drawn at random, some with a division that they're known to have.

import random { Rng }
import ../balance { Tolerance }
import ../homes { Home }
import ../problem { Problem }
import ./grids { grid_borders }
import ./maps {
  diagonal_grid_borders, grid, rim_of, spread_homes, square_in, with_homes, with_weights,
}

// A problem that's small enough to solve by trying everything. It may have islands, weightless
// places, and groups that overlap or are scattered, and it may have no division.
pub fn small_problem(seed: Int) -> Problem {
  var rng = random.new(seed)
  size = rng.between(1, 7)
  var weights = List<Int>(), borders = List<(Int, Int)>(), together = List<List<Int>>()
  for _ in 0..size { weights.push(rng.below(4)) }
  for _ in 0..rng.between(size / 2, 3 * size) { borders.push((rng.below(size), rng.below(size))) }
  for _ in 0..rng.below(3) { together.push([rng.below(size), rng.below(size)]) }

  tolerances: List<Tolerance> = [0, 0.2, 0.5, 1, 3]
  part_count = rng.between(min(size, 2), min(size, 3))
  Problem.new(weights, borders, part_count, tolerances[rng.below(tolerances.size)], together)
}

// A small problem with up to three homes, which may leave it no division.
pub fn small_problem_with_homes(seed: Int) -> Problem {
  var rng = random.stream(seed, 1), problem = small_problem(seed), homes = List<(Int, Int)>()
  for _ in 0..3 {
    home = (rng.below(problem.part_count), rng.below(problem.place_count()))
    problem = with_homes(problem, homes + [home]) catch _ { continue }
    homes.push(home)
  }

  problem
}

// A problem of up to 20 parts and 160 places, along with a division that it was built around. Each
// part is a random tree of about the same weight. More borders are added at random, so there may be
// islands, and each group is drawn from one part.
pub fn planted_problem(seed: Int) -> (Problem, List<Int>) {
  var rng = random.new(seed), parts = List<Int>()
  part_count = rng.between(4, 20)
  for part in 0..part_count { parts.grow_by(rng.between(1, 8), part) }
  rng.shuffle(edit parts)

  var members = List.filled(part_count, List<Int>()), borders = List<(Int, Int)>()
  for place, part in parts {
    if rng.choice(members[part]) is some(earlier) { borders.push((place, earlier)) }
    members[part].push(place)
  }

  size = parts.size
  for _ in 0..rng.below(2 * size) { borders.push((rng.below(size), rng.below(size))) }

  var weights = List.filled(size, 0), together = List<List<Int>>()
  for places in members {
    for _ in 0..rng.between(20, 21) { weights[places[rng.below(places.size)]] += 1 }
    for _ in 0..rng.between(-2, 2) { together.push(rng.sample(places, rng.between(2, 3))) }
  }

  tolerances: List<Tolerance> = [0.05, 0.2, 0.5, 2]
  tolerance = tolerances[rng.below(tolerances.size)]
  (Problem.new(weights, borders, part_count, tolerance, together), parts)
}

// A grid with up to three hubs after its last place, along with a division into strips. Each hub
// borders the rim, every place or a random half, and perhaps the other hubs.
pub fn hub_problem(seed: Int) -> (Problem, List<Int>) {
  var rng = random.new(seed)
  (part_count, hub_count) = (rng.between(3, 6), rng.between(1, 3))
  width = part_count * 12.ceil_div(part_count)
  size = width * width
  places = List.filled_by(size, place => Int(place))
  var borders = if rng.chance(0.5) {
    diagonal_grid_borders(width)
  } else {
    grid_borders(width, width)
  }

  for hub in size..size + hub_count {
    choices = [rim_of(width), places, [0] + rng.sample(places, size / 2)]
    for place in choices[rng.below(3)] { borders.push((hub, place)) }
    if rng.chance(0.5) { borders.push((hub, size)) }
  }

  parts = places.map(place => place * part_count / size) + List.filled(hub_count, 0)
  together = List.filled_by(
    rng.below(3),
    part => rng.sample(places.filter(place => parts[place] == part), 2),
  )
  (Problem.new(List.filled(parts.size, 1), borders, part_count, 0.15, together), parts)
}

// A grid of square cells, along with the division that makes each cell a part. Some cells have a
// square or round cluster. Its weight is up to all of its cell's, whatever its size,
// and no two clusters touch.
pub fn cluster_problem(seed: Int) -> (Problem, List<Int>) {
  var rng = random.new(seed)
  (across, cell_width) = (rng.between(3, 4), rng.between(7, 11))
  width = across * cell_width
  var weights = List.filled(width * width, 1000), together = List<List<Int>>()
  for cell in rng.sample([0, 2, 2 * across, 2 * across + 2], rng.between(1, 4)) {
    (row, column) = (cell / across * cell_width, cell % across * cell_width)
    margin = rng.below(3)
    var cluster = square_in(width, row + margin, column + margin, cell_width - 2 * margin)
    if margin > 0 and rng.chance(0.5) {
      cluster.retain(place => {
        (down, along) = (place / width - row, place % width - column)
        (2 * down + 1 - cell_width).pow(2) + (2 * along + 1 - cell_width).pow(2)
          <= (cell_width - 2 * margin).pow(2)
      })
    }

    total = 1000 * cell_width * cell_width
    percent = if margin == 0 { 100 } else { [10, 60, 80, 90, 95, 100][rng.below(6)] }
    for place in square_in(width, row, column, cell_width) {
      weights[place] = if cluster.has(place) {
        total * percent / 100 / cluster.size
      } else {
        total * (100 - percent) / 100 / (cell_width * cell_width - cluster.size)
      }
    }

    together.push(cluster)
  }

  borders = if rng.chance(0.25) { diagonal_grid_borders(width) } else { grid_borders(width, width) }
  parts = List.filled_by(
    width * width,
    place => place / width / cell_width * across + place % width / cell_width,
  )
  (Problem.new(weights, borders, across * across, 0.05, together), parts)
}

// What a county has besides its towns and depots.
pub type Feature =
  | nothing
  | diagonal_borders
  | dead_ends
  | sea
  | second_county
  | parts_without_homes
  | pairs_next_door
  | pairs_apart
  | narrow_tolerance

// A grid of uneven weights, which rise toward three towns. Its depots are spread evenly, so some
// parts have to reach a long way for their share.
pub fn county_problem(seed: Int, feature: Feature) -> Problem {
  var rng = random.new(seed)
  across = rng.between(4, 5)
  width = across * rng.between(6, 8)
  size = width * width
  var weights = county_weights(width, edit rng), borders = grid_borders(width, width)
  var homes = spread_homes(width, across), part_count = across * across
  var together = List<List<Int>>(), tolerance: Tolerance = 0.05

  match feature {
    :nothing => {}
    :diagonal_borders => borders = diagonal_grid_borders(width)
    :dead_ends => {
      for place in 0..size by 7 {
        borders.push((place, weights.size))
        weights.push(weights[place])
      }
    }
    :sea => {
      borders += rim_of(width).map(place => (size, place))
      weights.push(0)
    }
    :second_county => {
      borders += borders.map(((a, b)) => (size + a, size + b))
      weights += weights.reversed()
      homes += homes.map(home => Home { part: part_count + home.part, place: size + home.place })
      part_count *= 2
    }
    :parts_without_homes => homes = rng.sample(homes, part_count - 2)
    :pairs_next_door => together = rng.sample(borders, 30).map(((a, b)) => [a, b])
    :pairs_apart => together = rng.sample(
      borders.filter(((a, b)) => b == a + 1 and b + 2 * width < size),
      6,
    ).map(((a, b)) => [a, b + 2 * width])
    :narrow_tolerance => tolerance = 0.005
  }

  Problem.new(weights, borders, part_count, tolerance, together, homes)
}

// The middle of a town is five to eight times as heavy as the countryside.
fn county_weights(width: Int, edit rng: Rng) -> List<Int> {
  var densities = List.filled(width * width, 1.0)
  for _ in 0..3 {
    (row, column, peak) = (rng.below(width), rng.below(width), F64(rng.between(4, 7)))
    for place, edit density in densities {
      distance_squared = (place / width - row).pow(2) + (place % width - column).pow(2)
      density += peak * (-50.0 * F64(distance_squared) / F64(width * width)).exp()
    }
  }

  densities.map(density => (density * F64(rng.between(5, 15))).to_int() else panic("it's small"))
}

// A road of uneven weights, which may have weightless places, groups and homes. Its part count and
// tolerance are only there to make it a problem.
pub fn random_road(edit rng: Rng) -> Problem {
  size = rng.between(1, 30)
  together: List<List<Int>> = List.filled_by(rng.below(3), _ => {
    first = rng.below(size)
    [first, min(first + rng.between(1, 3), size - 1)]
  })

  lightest = rng.below(2)
  plain = grid(size, 1, size, 0, together)
  var road = with_weights(plain, List.filled_by(size, _ => rng.between(lightest, 9)))
  var homes = List<(Int, Int)>()
  for _ in 0..rng.between(-2, 3) {
    home = (Int(homes.size), rng.below(size))
    road = with_homes(road, homes + [home]) catch _ { continue }
    homes.push(home)
  }

  road
}

// Gives each part a home with this chance, at a random place that it has in this division.
pub fn with_homes_from(problem: Problem, parts: [Int], chance: F64, seed: Int) -> Problem {
  var rng = random.new(seed), homes = List<(Int, Int)>()
  places = List.filled_by(parts.size, place => Int(place))
  for part, members in places.group_by(place => parts[place]) {
    if rng.chance(chance) { homes.push((part, members[rng.below(members.size)])) }
  }

  with_homes(problem, homes)
}

// The same problem with its places numbered at random.
pub fn shuffled(problem: Problem, edit rng: Rng) -> Problem {
  var numbers = List.filled_by(problem.place_count(), place => Int(place))
  rng.shuffle(edit numbers)
  var weights = copy problem.weights
  for place, number in numbers { weights[number] = problem.weights[place] }

  Problem.new(
    weights,
    problem.borders.map(((a, b)) => (numbers[a], numbers[b])),
    problem.part_count,
    problem.tolerance,
    problem.together.map(group => group.map(place => numbers[place])),
    problem.homes.map(home => Home { part: home.part, place: numbers[home.place] }),
  )
}
