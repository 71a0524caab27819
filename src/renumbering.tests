import ./division { Division }
import ./ensemble { Ensemble }
import ./helpers { grid, grid_borders, strip, with_homes }

// A division of a row of places with these weights.
fn row(weights: [Int], parts: [Int]) -> Division {
  Division.new(Problem.new(weights, grid_borders(weights.size, 1), Set.of(parts).size, 1), parts)
}

fn even_row(parts: [Int]) -> Division { row(List.filled(parts.size, 1), parts) }

// A division of a grid that's 4 wide and 2 high.
fn halves(parts: [Int]) -> Division { Division.new(grid(4, 2, 2, 1), parts) }

test "a renumbered division cuts the same borders, and can be drawn from and ranked" {
  map = halves([1, 1, 0, 0, 1, 1, 0, 0])
  given = halves([0, 0, 0, 1, 0, 1, 1, 1])
  renumbered = given.renumbered_after(map)
  expect renumbered.parts == [1, 1, 1, 0, 1, 0, 0, 0]
  expect given.cut_border_count() == 4 and renumbered.cut_border_count() == 4

  draws = Ensemble.draw(renumbered, 20, 1)
  expect draws.change_count > 0
  expect draws.rank(renumbered, division => F64(division.cut_border_count())).total() == 20
  expect given.parts == [0, 0, 0, 1, 0, 1, 1, 1] and map.parts == [1, 1, 0, 0, 1, 1, 0, 0]
}

test "when every pair ties, the lowest number goes to the part with the lowest place" {
  map = halves([1, 1, 0, 0, 1, 1, 0, 0])
  renumbered = halves([1, 1, 1, 1, 0, 0, 0, 0]).renumbered_after(map)
  expect renumbered.parts == [0, 0, 0, 0, 1, 1, 1, 1]
  expect renumbered.renumbered_after(map).parts == renumbered.parts
}

test "shared weight comes first, and goes by the division's weights" {
  weights = [1, 1, 1, 9, 1, 1]
  map = row(weights, [0, 0, 0, 0, 1, 1])
  expect row(weights, [0, 0, 0, 1, 1, 1]).renumbered_after(map).parts == [1, 1, 1, 0, 0, 0]
  expect even_row([0, 0, 0, 1, 1, 1]).renumbered_after(map).parts == [0, 0, 0, 1, 1, 1]
}

test "shared places break a tie, even if they weigh nothing" {
  weights = [2, 1, 1, 1]
  expect row(weights, [0, 1, 1, 1]).renumbered_after(row(weights, [0, 0, 0, 1])).parts
    == [1, 0, 0, 0]
  expect row([0, 0, 0], [0, 1, 2]).renumbered_after(row([0, 0, 0], [2, 0, 1])).parts == [2, 0, 1]
}

test "a part gets the number that's left, though they share nothing" {
  map = even_row([1, 1, 1, 1, 2, 2, 0])
  expect even_row([2, 1, 1, 1, 0, 0, 0]).renumbered_after(map).parts == [0, 1, 1, 1, 2, 2, 2]
}

test "the best pair is taken even if another matching would share more in total" {
  weights = [4, 5, 4]
  expect row(weights, [0, 1, 1]).renumbered_after(row(weights, [0, 0, 1])).parts == [1, 0, 0]
}

test "a part can share the largest weight that there is" {
  weights = [Int.max_value(), 0]
  expect row(weights, [0, 1]).renumbered_after(row(weights, [1, 0])).parts == [1, 0]
}

test "a map is refused only for its number of places, or else of parts" {
  given = even_row([0, 0, 1, 1])
  expect given.renumbered_after(even_row([0, 0, 1, 1, 2])) fails MapMismatch.place_count
  expect given.renumbered_after(even_row([0, 0, 1, 2])) fails MapMismatch.part_count
  expect "{MapMismatch.place_count}"
    == "the number of places differs between the division and the map"
  expect "{MapMismatch.part_count}"
    == "the number of parts differs between the division and the map"

  ring = Problem.new([1, 1, 1, 1], [(0, 1), (1, 2), (2, 3), (3, 0)], 2, 1)
  expect given.renumbered_after(Division.new(ring, [1, 0, 0, 1])).parts == [0, 0, 1, 1]
}

test "a part with a home keeps its number, and the rest are paired with those that are left" {
  given = Division.new(with_homes(grid(6, 1, 3, 1), [(0, 0)]), [0, 0, 1, 1, 2, 2])
  expect given.renumbered_after(even_row([1, 1, 2, 2, 0, 0])).parts == [0, 0, 2, 2, 1, 1]
}

test "the map's homes count for nothing, and don't come with its numbers" {
  map = Division.new(strip(), [1, 1, 0, 0, 1, 1, 0, 0])
  renumbered = halves([0, 0, 0, 0, 0, 0, 1, 1]).renumbered_after(map)
  expect renumbered.parts == [1, 1, 1, 1, 1, 1, 0, 0] and renumbered.problem.homes.is_empty()
}
