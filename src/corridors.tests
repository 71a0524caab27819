import ./helpers { grid_borders }

fn grid_edges(width: Int, height: Int) -> List<Edge> {
  grid_borders(width, height).map(((a, b)) => (u32(a), u32(b)))
}

test "corridors follow borders, and join each group even if they have to cross" (seed: Int) {
  var rng = random.new(seed), visits = 0, joined = UnionFind.new()
  borders = grid_edges(4, 4)
  ties: List<Edge> = [(0, 15), (3, 12), (3, 9)]
  for (a, b) in draw(16, borders, [], ties, edit rng, edit visits) {
    expect borders.has((min(a, b), max(a, b)))
    _ = joined.union(a, b)
  }

  expect ties.all(((a, b)) => joined.find(a) == joined.find(b))
}

test "a corridor goes around another group" (seed: Int) {
  var rng = random.new(seed), visits = 0
  laid = draw(9, grid_edges(3, 3), [(1, 4)], [(0, 2), (1, 4)], edit rng, edit visits)
  expect laid == [(2, 5), (5, 8), (8, 7), (7, 6), (6, 3), (3, 0)]
}

test "a group that's joined by its own borders needs none" {
  var rng = random.new(1), visits = 0
  expect draw(9, grid_edges(3, 3), [(1, 4)], [(1, 4)], edit rng, edit visits).is_empty()
}
