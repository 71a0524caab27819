// Renumbering should take time about in proportion to the map, however many parts it has.

import territories { Division, Problem }
import /src/testing/grids { grid_borders }

// A square grid, whose tolerance allows parts of any size.
fn square(width: Int, part_count: Int, part_of: fn(Int) -> Int) -> Division {
  size = width * width
  problem = Problem.new(List.filled(size, 1), grid_borders(width, width), part_count, 1_000_000)
  Division.new(problem, List.filled_by(size, place => part_of(place)))
}

fn run(name: Str, given: Division, map: Division, expected: fn(Int) -> Int) {
  began = Clock.monotonic()
  parts = given.renumbered_after(map).parts
  took = Clock.monotonic() - began

  Console.print("{name}: {took}")
  if parts != List.filled_by(parts.size, place => expected(place)) {
    panic("{name}: wrong numbers")
  }

  if took > 10s { panic("{name}: too slow") }
}

fn main() {
  run(
    "40,000 parts in reverse",
    square(200, 40_000, place => place),
    square(200, 40_000, place => 39_999 - place),
    place => 39_999 - place,
  )

  // Every pair shares one place, so they all tie.
  run(
    "1,000 rows after 1,000 columns",
    square(1000, 1000, place => 999 - place / 1000),
    square(1000, 1000, place => place % 1000),
    place => place / 1000,
  )

  // Each has a part for every place of one half, and one part for the other. Only the first place
  // and the large part get a number that they share.
  run(
    "125,000 parts that get what's left",
    square(500, 125_001, place => min(place, 125_000)),
    square(500, 125_001, place => max(place - 124_999, 0)),
    place => if place == 0 { 0 } else if place < 125_000 { place + 1 } else { 1 },
  )
}
