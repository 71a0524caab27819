import ./testing/maps { grid, with_homes }

test "islands are numbered by their lowest places" {
  islands = Layout.of_islands(Problem.new([1, 1, 1, 1, 1, 1], [(5, 1), (4, 3), (0, 3)], 1, 0))
  expect islands.piece_count() == 3 and islands.numbers == [0, 1, 2, 0, 0, 1]
}

test "an island falls into the connected pieces of its zones" {
  pieces = Layout.of_islands(with_homes(grid(5, 1, 1, 0), [(0, 3)])).with_zones([7, 7, 2, 7, 7])
  expect pieces.numbers == [0, 0, 1, 2, 2]
  expect pieces.totals.map(totals => (totals.weight, totals.place_count, totals.home_count))
    == [(2, 2, 0), (1, 1, 0), (2, 2, 1)]
}

test "a layout that separates a group has no draft" {
  road = Layout.of_islands(grid(3, 1, 2, 1, [[0, 1]]))
  expect road.with_zones([0, 0, 1]).draft()?.members == [[0, 1], [2]]
  expect road.with_zones([0, 1, 1]).draft() is none
}
