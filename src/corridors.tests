import ./testing/maps { grid, grid_edges, square_in, whole_region }

test "corridors follow borders, and join each group even if they have to cross" (seed: Int) {
  var rng = random.new(seed), visits = 0, joined = UnionFind.new()
  borders = grid_edges(4, 4)
  ties: List<Edge> = [(0, 15), (3, 12), (3, 9)]
  for (a, b) in draw(16, borders, [], ties, edit rng, edit visits) {
    expect borders.has((min(a, b), max(a, b)))
    _ = joined.union(a, b)
  }

  expect ties.all(((a, b)) => joined.find(a) == joined.find(b))
}

test "a corridor goes around another group" (seed: Int) {
  var rng = random.new(seed), visits = 0
  laid = draw(9, grid_edges(3, 3), [(1, 4)], [(0, 2), (1, 4)], edit rng, edit visits)
  expect laid == [(2, 5), (5, 8), (8, 7), (7, 6), (6, 3), (3, 0)]
}

test "a group that's joined by its own borders needs none" {
  var rng = random.new(1), visits = 0
  expect draw(9, grid_edges(3, 3), [(1, 4)], [(1, 4)], edit rng, edit visits).is_empty()
}

test "clusters and outskirts are linked in a few passes, whichever place names their group" (
  seed: Int,
) {
  var rng = random.new(seed), group = List<Int>()
  for _ in 0..rng.between(1, 3) {
    width = rng.between(5, 25)
    group += square_in(50, rng.below(50 - width), rng.below(50 - width), width)
  }

  for _ in 0..rng.between(1, 200) { group.push(rng.below(2500)) }

  region = whole_region(grid(50, 50, 1, 0, [group]))
  name = u32(each(group[0], group[group.size - 1]))
  ties = Set.of(group).map(place => (name, u32(place)))
  var visits = 0, joined = UnionFind.new()
  laid = draw(2500, region.borders, region.group_borders, ties, edit rng, edit visits)
  for (a, b) in region.group_borders + laid { _ = joined.union(a, b) }
  expect group.all(place => joined.find(place) == joined.find(name))
  expect visits <= 8 * 2500
}
