import ./testing/grids { grid_borders }
import ./testing/maps { edges_of, grid_edges }
import ./testing/model { is_one_piece }

fn Tree.edges(self) -> List<Edge> {
  @bottom_up.map(node => (min(node, @parents[node]), max(node, @parents[node]))).sorted()
}

test "every spanning tree can be drawn, and nothing else can" {
  edges = grid_edges(3, 2)
  var rng = random.new(1), drawn = Set<List<Edge>>()
  for _ in 0..500 { drawn.add(Tree.draw(6, [edges], edit rng).edges()) }

  expect drawn.size == 15  // By Kirchhoff's theorem.
  expect drawn.all(tree => tree.size == 5 and tree.all(edge => edges.has(edge)))
}

test "an earlier tier's edges are used first" (seed: Int) {
  var rng = random.new(seed)
  preferred = edges_of([(1, 4), (4, 5)])
  tree = Tree.draw(9, [preferred, grid_edges(3, 3)], edit rng)
  expect preferred.all(edge => tree.edges().has(edge))
}

test "a single node has no edges" {
  var rng = random.new(1)
  expect Tree.draw(1, [], edit rng).bottom_up.is_empty()
}

test "any edge leaves two connected sides, which are measured correctly" (seed: Int) {
  var rng = random.new(seed)
  borders = grid_borders(4, 3)
  nodes = List.filled_by(12, node => Int(node))
  pairs = edges_of([(rng.below(12), rng.below(12)), (rng.below(12), rng.below(12))])
  tree = Tree.draw(12, [edges_of(borders)], edit rng)
  sums = tree.subtree_sums(nodes.map(node => node * node))
  separates = tree.separates(pairs)

  for top in tree.bottom_up {
    below = nodes.filter(node => tree.subtree_has(top, node))
    expect is_one_piece(borders, below)
    expect is_one_piece(borders, nodes.filter(node => not below.has(node)))
    expect tree.subtree_size(top) == below.size
    expect sums[top] == below.sum(node => node * node)
    expect separates[top] == pairs.any(((a, b)) => below.has(a) != below.has(b))
  }
}
