test "a problem works out the weights that a part may have" {
  problem = Problem.new([30, 0, 70, 100], [(0, 1), (1, 2), (2, 3)], 2, 0.1)
  expect problem.place_count() == 4
  expect problem.allowed == WeightRange { lightest: 90, heaviest: 110 }
}

test "repeated and reversed borders count once, and a place doesn't border itself" {
  problem = Problem.new([1, 1, 1], [(1, 0), (0, 1), (2, 2), (1, 2), (1, 0)], 1, 0)
  expect problem.borders == [(0, 1), (1, 2)]
}

test "numbers that are out of range are refused" {
  count = each(-1, 0, 3)
  expect Problem.new([1, 1], [], count, 0) fails :bad_part_count(_)
  expect Problem.new([], [], 1, 0) fails :bad_part_count(1)
  expect Problem.new([1, 1], [], 1, -0.01) fails :negative_tolerance
  expect Problem.new([1, -1], [], 1, 0) fails :negative_weight(1)
  expect Problem.new([Int.max_value(), 1], [], 1, 0) fails :total_too_large
}

test "a place that doesn't exist is refused" {
  expect Problem.new([1, 1], [(0, 2)], 1, 0) fails :unknown_place(2)
  expect Problem.new([1, 1], [(-1, 0)], 1, 0) fails :unknown_place(-1)
  expect Problem.new([1, 1], [], 1, 0, together: [[0], [1, 7]]) fails :unknown_place(7)
}

test "a sound problem is accepted, however large its numbers are" {
  size = 100_000
  places = List.filled_by(size, place => Int(place))
  borders = places[1..].map(place => (0, place))
  weights = List.filled(size, Int.max_value() / size)
  problem = Problem.new(weights, borders, size, Tolerance.units(Int.max_value()), [places])
  expect problem.part_count == size and problem.borders == borders
}
