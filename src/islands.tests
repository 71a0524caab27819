test "islands are numbered by their lowest places" {
  problem = Problem.new([1, 1, 1, 1, 1, 1], [(5, 1), (4, 3), (0, 3)], 1, 0)
  expect Islands.of(problem) == Islands { count: 3, numbers: [0, 1, 2, 0, 0, 1] }
}

test "an island falls into the connected pieces of its zones" {
  road = Problem.new([1, 1, 1, 1, 1], [(0, 1), (1, 2), (2, 3), (3, 4)], 1, 0)
  expect Islands.within(road, [7, 7, 2, 7, 7]) == Islands { count: 3, numbers: [0, 0, 1, 2, 2] }
}
