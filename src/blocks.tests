import ./problem { Problem }
import ./testing/maps { grid, whole_region, with_homes }

fn blocks_of(problem: Problem, seed: Int) -> Blocks? {
  var rng = random.new(seed), visits = 0
  Blocks.of(whole_region(problem), edit rng, edit visits)
}

test "a group is fused with the places that link it" (seed: Int) {
  road = with_homes(grid(6, 1, 2, 1, [[1, 3], [4, 5]]), [(0, 0), (1, 5)])
  blocks = blocks_of(road, seed) else panic("the homes are in different blocks")
  expect blocks.numbers == [0, 1, 1, 1, 2, 2] and blocks.weights == [1, 3, 2]
  expect blocks.homes == [0, 2]
    and blocks.neighbors.to_lists().map(row => row.sorted()) == [[1], [0, 2], [1]]
}

// 0 - 1 - 2 - 3
// |   |   |   |
// 4 - 5 - 6 - 7
test "a corridor goes around other homes" (seed: Int) {
  problem = with_homes(grid(4, 2, 3, 1, [[0, 3]]), [(0, 0), (1, 1), (2, 2)])
  expect blocks_of(problem, seed)?.numbers == [0, 1, 2, 0, 0, 0, 0, 0]
}

test "there are no blocks if a corridor has to join two homes" {
  expect blocks_of(with_homes(grid(3, 1, 2, 1, [[0, 2]]), [(0, 0), (1, 1)]), 1) is none
}
