import ./testing/maps { archipelago, awkward_ring, grid }

test "an islet that can't take the seed's quota doesn't spend the mainland's budget" {
  problem = archipelago([grid(66, 66, 1, 0), awkward_ring()], 438, 0.3)
  var rng = random.new(1)
  var search = Search.checked(Layout.of_islands(problem), [435, 3], Effort.brief(1))
    else panic("the quotas fit the islands' totals")
  budget = search.budget
  expect not search.run(edit rng)
  expect budget - search.budget < problem.place_count()
}
