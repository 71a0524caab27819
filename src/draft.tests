import random
import ./helpers { grid, square_in }

// 0 - 1 - 2 - 3
// |   |   |   |
// 4 - 5 - 6 - 7
fn columns(take together: List<List<Int>>) -> Draft {
  Draft.new(Frozen.of(grid(4, 2, 3, 1, together)), [0, 1, 1, 2, 0, 1, 1, 2])
}

test "a region has its parts' places, and the borders and ties among them" {
  var draft = columns([[0, 4], [5, 1], [2, 5], [7, 3]])
  region = draft.region([2, 1])
  expect region.places == [3, 7, 1, 2, 5, 6]

  named = [region.borders, region.group_borders, region.ties].map(edges => {
    edges.map(((a, b)) => (region.places[a], region.places[b])).sorted()
  })

  expect named[0] == [(1, 2), (1, 5), (2, 3), (2, 6), (3, 7), (5, 6), (6, 7)]
  expect named[1] == [(1, 2), (1, 5), (3, 7)]
  expect named[2] == [(1, 2), (1, 5), (3, 7)]
}

test "a part has a neighbor for each border that leaves it" {
  expect columns([]).parts_beside(1).sorted() == [0, 0, 2, 2]
  expect columns([]).parts_beside(2) == [1, 1]
}

// If the tree joined a row by some other path, that path's edges couldn't be cut.
test "when a group's own borders connect it, only those edges of a tree can't be cut" (seed: Int) {
  rows = [0, 3, 5].map(row => List.filled_by(6, column => row * 6 + column))
  var draft = Draft.new(Frozen.of(grid(6, 6, 1, 0, rows)), List.filled(36, 0))
  var rng = random.new(seed), visits = 0
  region = draft.region([0])
  expect region.cuts(region.draw_tree(1.0, edit rng, edit visits)).size == 35 - 3 * 5
}

test "a tree that reaches the clusters last can part with one alone" (seed: Int) {
  cluster = square_in(8, 2, 2, 4)
  var draft = Draft.new(Frozen.of(grid(8, 8, 1, 0, [cluster])), List.filled(64, 0))
  var rng = random.new(seed), visits = 0
  region = draft.region([0])
  tree = region.draw_tree(1.0, edit rng, edit visits, has_clusters_last: true)
  sides = region.cuts(tree).map(cut => region.sides(tree, cut))
  expect sides.any(((taken, left)) => taken == cluster or left == cluster)
}
