import ./testing/grids { grid_borders }
import ./testing/model { is_one_piece }
import ./testing/random_maps { planted_problem }
import ./tree { two_way_graph }

// What 30 searches find for a node of a map that's all one part, with its home at node 0.
fn limbs_of(node: u32, neighbors: Graph) -> Set<List<u32>> {
  parts = List.filled(neighbors.node_count, 0)
  is_home = List.filled_by(parts.size, at => at == 0)
  var finder = LimbFinder.new(neighbors), rng = random.new(1), visits = 0
  var limbs = Set<List<u32>>()
  for _ in 0..30 {
    if finder.find(node, neighbors, parts, is_home, edit rng, edit visits) is some(limb) {
      limbs.add(limb.sorted())
    }
  }

  limbs
}

test "a node leaves alone if there's a short way around it" {
  expect limbs_of(55, two_way_graph(100, grid_borders(10, 10))).keys() == [[55]]
}

test "a node takes a dead end with it, and never the home" {
  road = two_way_graph(5, grid_borders(5, 1))
  expect limbs_of(2, road).keys() == [[2, 3, 4]]
  expect limbs_of(0, road).is_empty()
}

test "a search doesn't follow a long road" {
  expect limbs_of(500, two_way_graph(1000, grid_borders(1000, 1))).is_empty()
}

test "a limb and the rest of its part are both connected, and the rest has the home" (seed: Int) {
  (problem, parts) = planted_problem(seed)
  neighbors = two_way_graph(parts.size, problem.borders)
  places = List.filled_by(parts.size, place => Int(place))
  is_home = places.map(place => parts[place] % 2 == 0 and parts.find(parts[place]) == place)
  var finder = LimbFinder.new(neighbors), rng = random.new(seed), visits = 0
  for node in places {
    found = finder.find(u32(node), neighbors, parts, is_home, edit rng, edit visits) else continue
    limb = found.map(place => Int(place))
    rest = places.filter(place => parts[place] == parts[node] and not limb.has(place))
    expect limb.has(node) and is_one_piece(problem.borders, limb)
    expect limb.all(place => parts[place] == parts[node] and not is_home[place])
    expect is_one_piece(problem.borders, rest)
  }
}
