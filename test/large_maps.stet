// Runs maps of real size and awkward shape through the whole package, and prints how long each
// took.

import random
import territories { Ensemble, Home, Problem, find_start }
import /src/testing/grids { grid_borders }

fn grid(width: Int, height: Int, part_count: Int) -> Problem {
  var rng = random.new(1)
  weights = List.filled_by(width * height, _ => rng.between(1, 30).pow(2))
  Problem.new(weights, grid_borders(width, height), part_count, 0.02)
}

// So many cuts are equally even here that the search could peel off one part at a time.
fn equal_weights(width: Int, weight: Int, part_count: Int) -> Problem {
  Problem.new(List.filled(width * width, weight), grid_borders(width, width), part_count, 0.05)
}

// Each island is a ring of four places, and has to become two parts.
fn islands(count: Int) -> Problem {
  borders = List.filled_by(4 * count, place => (Int(place), place / 4 * 4 + (place + 1) % 4))
  Problem.new(List.filled(4 * count, 1), borders, 2 * count, 0)
}

// Every ninth place in the top third of a square has to stay in one part.
fn scattered_group() -> Problem {
  square = grid(300, 300, 2)
  group = List.filled_by(3300, at => at / 100 * 900 + at % 100 * 3)
  Problem.new(square.weights, square.borders, 2, 1, together: [group])
}

// The middle of a square is one group, which is 90% of a part.
fn large_cluster() -> Problem {
  cluster = List.filled_by(90 * 90, at => (105 + at / 90) * 300 + 105 + at % 90)
  Problem.new(List.filled(90_000, 1), grid_borders(300, 300), 10, 0.05, together: [cluster])
}

// Each island is a road of twelve places, and can become two parts or three.
fn roads(count: Int) -> Problem {
  borders = grid_borders(12 * count, 1).filter(((_, next)) => next % 12 != 0)
  Problem.new(List.filled(12 * count, 1), borders, 5 * count / 2, 0.5)
}

// One more place borders every place of a square.
fn depot() -> Problem {
  square = grid(300, 300, 100)
  hub = square.place_count()
  spokes = List.filled_by(hub, place => (Int(hub), Int(place)))
  Problem.new(square.weights + [1], square.borders + spokes, 100, 0.02)
}

// Part 0's home is the first of these places, and so on.
fn with_homes(problem: Problem, places: [Int]) -> Problem {
  homes = List.filled_by(places.size, part => Home { part, place: places[part] })
  Problem.new(problem.weights, problem.borders, problem.part_count, problem.tolerance, homes: homes)
}

// Each home is a random place of one part of a division.
fn homes_anywhere() -> Problem {
  var rng = random.new(1)
  square = grid(300, 300, 100)
  with_homes(square, find_start(square, 2).members().map(places => places[rng.below(places.size)]))
}

// The depots are 60 places apart, and a town in one corner has over 40% of the weight.
fn county() -> Problem {
  weights =
    List.filled_by(90_000, place => if place / 300 < 120 and place % 300 < 120 { 4 } else { 1 })
  depots = List.filled_by(25, at => (at / 5 * 60 + 30) * 300 + at % 5 * 60 + 30)
  with_homes(Problem.new(weights, grid_borders(300, 300), 25, 0.05), depots)
}

fn run(name: Str, problem: Problem) {
  began = Clock.monotonic()
  start = find_start(problem, 1)
  ensemble = Ensemble.draw(start, 3, 1, warm_up_rounds: 0, rounds_between: 1)
  rank = ensemble.rank(start, division => F64(division.cut_border_count()))

  if ensemble.distinct().size != 3 { panic("{name}: the walk repeated a division") }
  if ensemble.sharing_rates(0)[0] != 1.0 { panic("{name}: a place was apart from itself") }
  if rank.total() != 3 { panic("{name}: the rank missed a division") }
  Console.print("{name}: {Clock.monotonic() - began}")
}

fn main() {
  run("a square of 90,000 places", grid(300, 300, 100))
  run("a road of 100,000 places", grid(100_000, 1, 100))
  run("9,000 parts of places that weigh 1", equal_weights(300, 1, 9000))
  run("9,000 parts of places that weigh 100", equal_weights(300, 100, 9000))
  run("10,000 islands", islands(10_000))
  run("8,000 roads with a choice of parts", roads(8000))
  run("a cluster of 8,100 places", large_cluster())
  run("a group of 3,300 scattered places", scattered_group())
  run("a depot that borders 90,000 places", depot())
  run("100 homes anywhere in their parts", homes_anywhere())
  run("25 depots and a town", county())

  // The walk seldom moves between homes this close, so a few steps would show nothing.
  began = Clock.monotonic()
  _ = find_start(with_homes(grid(300, 300, 4), [30_100, 30_101, 30_400, 30_401]), 1)
  Console.print("a start for 4 homes side by side: {Clock.monotonic() - began}")
}
