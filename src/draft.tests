import ./testing/maps { grid }

// 0 - 1 - 2 - 3
// |   |   |   |
// 4 - 5 - 6 - 7
fn columns(take together: List<List<Int>>) -> Draft {
  Draft.new(Frozen.of(grid(4, 2, 3, 1, together)), [0, 1, 1, 2, 0, 1, 1, 2])
}

test "a region has its parts' places, and the borders and ties among them" {
  var draft = columns([[0, 4], [5, 1], [2, 5], [7, 3]])
  region = draft.region([2, 1])
  expect region.places == [3, 7, 1, 2, 5, 6]

  named = [region.borders, region.group_borders, region.ties].map(edges => {
    edges.map(((a, b)) => (region.places[a], region.places[b])).sorted()
  })

  expect named[0] == [(1, 2), (1, 5), (2, 3), (2, 6), (3, 7), (5, 6), (6, 7)]
  expect named[1] == [(1, 2), (1, 5), (3, 7)]
  expect named[2] == [(1, 2), (1, 5), (3, 7)]
}

test "a part has a neighbor for each border that leaves it" {
  expect columns([]).parts_beside(1).sorted() == [0, 0, 2, 2]
  expect columns([]).parts_beside(2) == [1, 1]
}
