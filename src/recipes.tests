import ./testing/maps { grid, square_in, whole_region }

// If the tree joined a row by some other path, that path's edges couldn't be cut.
test "when a group's own borders connect it, only those edges of a tree can't be cut" (seed: Int) {
  rows = [0, 3, 5].map(row => List.filled_by(6, column => row * 6 + column))
  region = whole_region(grid(6, 6, 1, 0, rows))
  var rng = random.new(seed)
  expect region.cuts(Recipe.for_walk().draw(region, edit rng).tree).size == 35 - 3 * 5
}

test "a tree that reaches the clusters last can part with one alone" (seed: Int) {
  cluster = square_in(8, 2, 2, 4)
  region = whole_region(grid(8, 8, 1, 0, [cluster]))
  var rng = random.new(seed)
  tree = Recipe { thinning_chance: 1.0, has_clusters_last: true }.draw(region, edit rng).tree
  sides = region.cuts(tree).map(cut => region.sides(tree, cut))
  expect sides.any(((taken, left)) => taken == cluster or left == cluster)
}
