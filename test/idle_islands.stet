// A step should take about as long however many of the other parts are islands of their own.

import territories { Division, Problem, Sampler }

// Every part is a road of ten places, and only the first two are joined.
fn roads(part_count: Int) -> Division {
  size = 10 * part_count
  borders = List
    .filled_by(size - 1, place => (Int(place), place + 1))
    .filter(((_, next)) => next == 10 or next % 10 != 0)
  problem = Problem.new(List.filled(size, 1), borders, part_count, 0.1)
  Division.new(problem, List.filled_by(size, place => place / 10))
}

fn time_to_walk(start: Division) -> Duration {
  var sampler = Sampler.new(start, 1)
  began = Clock.monotonic()
  if sampler.advance(50_000) == 0 { panic("the walk didn't move") }
  Clock.monotonic() - began
}

fn main() {
  (alone, among_islands) = (time_to_walk(roads(2)), time_to_walk(roads(10_000)))
  Console.print("The walk took {alone} alone, and {among_islands} among 10,000 islands.")
  if among_islands > alone * 20 { panic("the islands held the walk up") }
}
