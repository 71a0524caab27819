test "a score is ranked among unsorted others" {
  rank = Rank.among(2.0, [3.0, 2.0, -F64.infinity(), 7.5])
  expect (rank.below, rank.tied, rank.above) == (1, 1, 2)
  expect rank.fraction_as_low() == 0.5 and rank.fraction_as_high() == 0.75
}

test "a score that ties with every other isn't unusual in either direction" {
  rank = Rank.among(0.0, [0.0, -0.0, 0.0])
  expect rank.fraction_as_low() == 1.0 and rank.fraction_as_high() == 1.0
}

test "nothing is as high as a score that beats every other" {
  expect Rank.among(9.0, [1.0, 2.0]).fraction_as_high() == 0.0
}

test "scores that can't be compared are refused" {
  expect Rank.among(1.0, []) fails :no_scores
  expect Rank.among(0.0 / 0.0, [1.0]) fails :not_a_number
  expect Rank.among(1.0, [1.0, 0.0 / 0.0]) fails :not_a_number
}
