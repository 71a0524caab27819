import ./testing/maps { grid_edges }

test "the lightest catchment grows first, so two on a road meet where they balance" (seed: Int) {
  var rng = random.new(seed)
  expect draw([3, 1, 1, 1, 1, 1], grid_edges(6, 1), [0, 5], 8, edit rng)
    == [(0, 1), (2, 3), (3, 4), (4, 5)]
}

test "a catchment stops at its target, or when it's hemmed in" (seed: Int) {
  var rng = random.new(seed)
  expect draw(List.filled(8, 1), grid_edges(8, 1), [0, 1], 3, edit rng)
    == [(1, 2), (2, 3), (4, 5), (5, 6), (6, 7)]
}
