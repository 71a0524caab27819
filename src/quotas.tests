fn allotted(
  weights: [Int],
  part_count: Int,
  allotment: Allotment = :most_even,
  seed: Int = 1,
) -> List<Int>? {
  var rng = random.new(seed)
  islands = weights.map(weight => Totals { weight, place_count: 100, home_count: 0 })
  allot(islands, part_count, WeightRange { lightest: 5, heaviest: 15 }, allotment, edit rng)
}

test "islands get parts in proportion to their weights" {
  expect allotted([20, 60, 10], 9) == [2, 6, 1]
}

test "a random choice reaches the other quotas that fit" {
  expect Set.of(List.filled_by(50, seed => allotted([20, 30], 5, :at_random, seed) else []))
    == Set<List<Int>>.of([[2, 3], [3, 2]])
}

fn rounded_quotas(weights: [Int], part_count: Int, most_likely: Int = 100) -> List<List<Int>> {
  likely = List.filled(weights.size, QuotaRange { fewest: 1, most: most_likely })
  Set.of(List.filled_by(100, seed => allotted(weights, part_count, :rounded(likely), seed) else []))
    .keys()
    .sorted()
}

test "rounding gives each island one of the two numbers that it's worth between" {
  expect rounded_quotas([21, 44, 30, 25], 12) == [[2, 4, 3, 3], [2, 5, 3, 2], [3, 4, 3, 2]]
}

// The islets each need a part, so the last island can't have the six that it's worth.
test "an island is rounded either way even if another has to make up for it" {
  expect rounded_quotas([5, 5, 5, 25, 60], 10) == [[1, 1, 1, 2, 5], [1, 1, 1, 3, 4]]
}

test "an island only gets more parts than it's likely to take if no other can have them" {
  expect rounded_quotas([25, 45], 7, most_likely: 4) == [[3, 4]]
  expect rounded_quotas([25, 45], 7, most_likely: 2) == [[2, 5], [3, 4]]
}

test "there are no quotas if an island is too light, or the parts are too few or too many" {
  expect allotted([4, 30], 3) is none
  expect allotted([20, 30], each(3, 11)) is none
}
