fn shares(
  weights: [Int],
  part_count: Int,
  choice: Choice = :most_even,
  seed: Int = 1,
) -> List<Int>? {
  var rng = random.new(seed)
  islands = weights.map(weight => Piece { weight, place_count: 100, home_count: 0 })
  share_among(islands, part_count, WeightRange { lightest: 5, heaviest: 15 }, choice, edit rng)
}

test "islands get parts in proportion to their weights" {
  expect shares([20, 60, 10], 9) == [2, 6, 1]
}

test "a random choice reaches the other shares that fit" {
  expect Set.of(List.filled_by(50, seed => shares([20, 30], 5, :at_random, seed) else []))
    == Set<List<Int>>.of([[2, 3], [3, 2]])
}

test "there's no share if an island is too light, or the parts are too few or too many" {
  expect shares([4, 30], 3) is none
  expect shares([20, 30], each(3, 11)) is none
}
