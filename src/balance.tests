test "a weight that's exactly at the tolerance is allowed" {
  expect allowed_weights(400, 4, 0.05) == WeightRange { lightest: 95, heaviest: 105 }
  expect allowed_weights(400, 4, 0.049999) == WeightRange { lightest: 96, heaviest: 104 }
}

test "a mean that isn't whole isn't rounded" {
  expect allowed_weights(10, 3, 0.2) == WeightRange { lightest: 3, heaviest: 4 }
  expect not allowed_weights(10, 3, 0).has(each(0..=10))
}

test "the largest total and tolerance don't overflow" {
  most = Int.max_value()
  expect allowed_weights(most, 1, 0) == WeightRange { lightest: most, heaviest: most }
  expect allowed_weights(most, 2, Tolerance.units(most))
    == WeightRange { lightest: 0, heaviest: most }
}
