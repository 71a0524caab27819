import ./testing/maps { diagonal_grid_borders, edges_of, wheel_borders }

test "a hub has more than eight neighbors" {
  expect find(9, edges_of(wheel_borders(8))) is none
  expect find(10, edges_of(wheel_borders(9))) == List.filled_by(10, node => node == 0)
}

test "a ninth neighbor doesn't make a hub where most places have one" {
  borders = diagonal_grid_borders(6) + List.filled_by(36, place => (36, Int(place)))
  expect find(37, edges_of(borders)) == List.filled_by(37, node => node == 36)
}

test "thinning leaves a hub one border with each piece of the rest, which may be any of them" {
  // Without the hub, which is node 0, the pieces are 1-2, 3-4 and 5.
  borders: List<Edge> = [(0, 1), (0, 2), (0, 3), (0, 4), (0, 5), (1, 2), (3, 4)]
  var rng = random.new(1), spokes = Set<List<u32>>()
  for _ in 0..100 {
    kept = thin(List.filled_by(6, node => node == 0), borders, edit rng).sorted()
    expect kept[3..] == borders[5..]
    spokes.add(kept[..3].map(((_, node)) => node))
  }

  expect spokes.keys().sorted() == [[1, 3, 5], [1, 4, 5], [2, 3, 5], [2, 4, 5]]
}
