// A connected set of places, and the ways that a spanning tree can cut it in two.

import random { Rng }
import ./corridors
import ./tree { Edge, Tree }

// A region numbers its own nodes from 0, so that work on it costs nothing for the rest of the map.
pub data Region {
  places: List<Int>,  // The place that each node stands for.
  weights: List<Int>,
  borders: List<Edge> = [],
  group_borders: List<Edge> = [],  // Those borders that join two places of one group.
  ties: List<Edge> = [],           // Pairs of nodes that no cut may separate.
}

// The subtree that comes away when the edge above `top` is cut.
pub data Cut { top: Int, weight: Int, place_count: Int }

// A group's own borders go in first, so that few of the tree's other edges would separate it.
pub fn Region.draw_tree(self, edit rng: Rng) -> Tree {
  // Half of the trees have no corridors, since those rule out parts that join a group the long way.
  links = if rng.chance(0.5) {
    corridors.draw(@places.size, @borders, @group_borders, @ties, edit rng)
  } else {
    []
  }

  Tree.draw(@places.size, [@group_borders, links, @borders], edit rng)
}

// The tree's cuts that keep every group together, balanced or not.
pub fn Region.cuts(self, tree: Tree) -> List<Cut> {
  weights = tree.subtree_sums(@weights)
  separates = tree.separates(@ties)
  var cuts = List<Cut>()
  for top in tree.bottom_up {
    if separates[top] { continue }
    cuts.push(Cut { top, weight: weights[top], place_count: tree.subtree_size(top) })
  }

  cuts
}

// Returns the places that a cut takes away, and those that it leaves, both in the region's order.
pub fn Region.sides(self, tree: Tree, cut: Cut) -> (List<Int>, List<Int>) {
  var taken = List<Int>(), left = List<Int>()
  for node, place in @places {
    if tree.subtree_has(cut.top, node) { taken.push(place) } else { left.push(place) }
  }

  (taken, left)
}
