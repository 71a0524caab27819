import ./testing/maps { grid, strip, with_homes }

test "a problem works out the weights that a part may have" {
  problem = Problem.new([30, 0, 70, 100], [(0, 1), (1, 2), (2, 3)], 2, 0.1)
  expect problem.place_count() == 4
  expect problem.allowed == WeightRange { lightest: 90, heaviest: 110 }
}

test "repeated and reversed borders count once, and a place doesn't border itself" {
  problem = Problem.new([1, 1, 1], [(1, 0), (0, 1), (2, 2), (1, 2), (1, 0)], 1, 0)
  expect problem.borders == [(0, 1), (1, 2)]
}

test "numbers that are out of range are refused" {
  count = each(-1, 0, 3)
  expect Problem.new([1, 1], [], count, 0) fails :bad_part_count(_)
  expect Problem.new([], [], 1, 0) fails :bad_part_count(1)
  expect Problem.new([1, 1], [], 1, -0.01) fails :negative_tolerance
  expect Problem.new([1, -1], [], 1, 0) fails :negative_weight(1)
  expect Problem.new([Int.max_value(), 1], [], 1, 0) fails :total_too_large
}

test "a place that doesn't exist is refused" {
  expect Problem.new([1, 1], [(0, 2)], 1, 0) fails :unknown_place(2)
  expect Problem.new([1, 1], [(-1, 0)], 1, 0) fails :unknown_place(-1)
  expect Problem.new([1, 1], [], 1, 0, together: [[0], [1, 7]]) fails :unknown_place(7)
}

fn reason(
  take weights: List<Int>,
  borders: [(Int, Int)],
  part_count: Int,
  tolerance: Tolerance,
  take together: List<List<Int>>,
) -> Text? {
  _ = Problem.new(weights, borders, part_count, tolerance, together) catch e { return "{e}" }
  none
}

test "a problem with several faults is refused for the first" {
  expect reason([1, -1], [(0, 5)], 3, -0.1, [[7]])
    == "the number of parts is 3, but must be from 1 to the number of places"
  expect reason([1, -1], [(0, 5)], 2, -0.1, [[7]]) == "the tolerance is negative"
  expect reason([1, -1], [(0, 5)], 2, 0, [[7]])
    == "a border or a group names place 5, which doesn't exist"
  expect reason([1, -1], [], 2, 0, [[7]])
    == "a border or a group names place 7, which doesn't exist"
  expect reason([1, -1], [], 2, 0, []) == "place 1 has a negative weight"
  expect reason([Int.max_value(), 1], [], 2, 0, []) == "the total weight doesn't fit in an Int"
}

test "a sound problem is accepted, however large its numbers are" {
  size = 100_000
  places = List.filled_by(size, place => Int(place))
  borders = places[1..].map(place => (0, place))
  weights = List.filled(size, Int.max_value() / size)
  problem = Problem.new(weights, borders, size, Tolerance.units(Int.max_value()), [places])
  expect problem.part_count == size and problem.borders == borders
}

test "homes are read back once each, in the order of their parts" {
  expect with_homes(grid(3, 2, 3, 0), [(2, 0), (0, 5), (2, 0)]).homes
    == [Home { part: 0, place: 5 }, Home { part: 2, place: 0 }]
  expect with_homes(strip(), [(0, 3), (1, 0), (0, 3)]).homes == strip().homes
  expect grid(3, 2, 3, 0).homes.is_empty()
}

fn refusal(problem: Problem, homes: [(Int, Int)]) -> Text? {
  _ = with_homes(problem, homes) catch e { return "{e}" }
  none
}

test "a home is refused with the part or the place that's at fault" {
  expect refusal(strip(), [(2, 3)]) == "a home names part 2, which doesn't exist"
  expect refusal(strip(), [(-1, 3)]) == "a home names part -1, which doesn't exist"
  expect refusal(strip(), [(0, 8)]) == "a home names place 8, which doesn't exist"
  expect refusal(strip(), [(0, -1)]) == "a home names place -1, which doesn't exist"
  expect refusal(strip(), [(0, 3), (0, 7)]) == "part 0 has two different homes"
  expect refusal(strip(), [(0, 3), (1, 3)]) == "place 3 is the home of two parts"
  expect refusal(grid(4, 2, 2, 0, [[3, 0]]), [(0, 3), (1, 0)])
    == "places 3 and 0 are the homes of different parts, but must stay together"
}

test "two homes are refused if a chain of groups ties them, and not for being in groups" {
  expect strip([[0, 5], [5, 3]]) fails :homes_together(3, 0)
  expect strip([[0, 4], [7, 3], [], [5, 6], [4, 5], [6, 7]]) fails :homes_together(3, 0)
  expect strip([[0, 4], [7, 3], [], [5, 6], [4, 5]]) succeeds
}

test "homes are checked last, and for one kind of fault at a time" {
  stray = [Home { part: 5, place: 0 }]
  expect Problem.new([1, -1], [], 1, 0, homes: stray) fails :negative_weight(1)
  expect Problem.new([Int.max_value(), 1], [], 1, 0, homes: stray) fails :total_too_large

  tied = grid(4, 2, 4, 0, [[0, 1]])
  faults: List<(Int, Int)> = [(0, 0), (1, 1), (2, 1), (2, 5), (3, 8)]
  expect with_homes(tied, faults) fails :unknown_home_place(8)
  expect with_homes(tied, faults[..4]) fails :part_has_two_homes(2)
  expect with_homes(tied, faults[..3]) fails :home_of_two_parts(1)
  expect with_homes(tied, faults[..2]) fails :homes_together(0, 1)
}

test "homes that no division fits are accepted" {
  expect with_homes(grid(4, 1, 2, 0), [(0, 0), (1, 1)]) succeeds
}
