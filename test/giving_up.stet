// A search that finds nothing should give up about as soon with many groups, or with homes, as
// with neither.

import random
import territories { Home, Problem, find_start }
import /src/testing/grids { grid_borders }

const width = 30
const place_count = width * width

// Any cut of a star leaves a single place.
fn star() -> Problem {
  borders = List.filled_by(place_count, place => (0, Int(place)))
  Problem.new(List.filled(place_count, 1), borders, 4, 0.05)
}

// The pairs are spread over a whole square, so the paths between them have to cross.
fn tangled_pairs() -> Problem {
  var rng = random.new(1)
  pairs = List.filled_by(200, _ => List.filled_by(2, _ => rng.below(place_count)))
  Problem.new(List.filled(place_count, 1), grid_borders(width, width), 4, 0.05, together: pairs)
}

// The homes are the first place and the last.
fn with_homes(problem: Problem) -> Problem {
  homes = [Home { part: 0, place: 0 }, Home { part: 1, place: place_count - 1 }]
  Problem.new(problem.weights, problem.borders, 4, 0.05, problem.together, homes)
}

fn time_to_give_up(problem: Problem) -> Duration {
  began = Clock.monotonic()
  _ = find_start(problem, 1) catch _ { return Clock.monotonic() - began }
  panic("the search found a division")
}

fn main() {
  (plain, tangled) = (time_to_give_up(star()), time_to_give_up(tangled_pairs()))
  Console.print("It gave up after {plain} with no groups, and {tangled} with 200.")
  if tangled > plain * 20 { panic("the groups held the search up") }

  with_hub = time_to_give_up(with_homes(star()))
  with_groups = time_to_give_up(with_homes(tangled_pairs()))
  Console.print("With two homes, those took {with_hub} and {with_groups}.")
  if with_hub > plain * 8 or with_groups > tangled * 8 { panic("the homes held the search up") }
}
