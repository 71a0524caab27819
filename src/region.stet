// A connected set of places, and the ways that a spanning tree can cut it in two.

part proofs/cutting

import ./pieces {
  are_on_one_side, hangs_together, holds_groups_whole, homes_in, is_shared_out,
  no_inner_border_joins_sides, touch, weight_in,
}
import ./problem { Problem }
import ./tree {
  Edge, Tree, are_within, connects, joins, only_cut_edge_crosses, passes_on, side_is_connected,
}

// A region numbers its own nodes from 0, so that work on it costs nothing for the rest of the map.
pub data Region {
  places: List<Int>,  // The place that each node stands for.
  weights: List<Int>,
  homes: List<Int> = [],  // The nodes that are homes, in ascending order.
  borders: List<Edge> = [],
  group_borders: List<Edge> = [],  // Those borders that join two places of one group.
  ties: List<Edge> = [],  // Pairs of nodes that no cut may separate.
  may_have_hub: Bool = false,  // This saves counting neighbors on maps where every place has few.
}

pub spec fn Region.is_sound(self) -> Bool {
  1 <= @places.size <= 1 << 32
    and @weights.size == @places.size
    and are_within(@borders, @places.size)
    and are_within(@ties, @places.size)
    and (every border in @group_borders { @borders.has(border) })
    and connects(@borders, @places.size)
}

// Whether the region's weights, homes, borders and ties are true to the problem.
pub spec fn Region.lies_in(self, problem: Problem) -> Bool {
  @is_sound()
    and @places.all_distinct(place => place)
    and @has_weights_of(problem)
    and are_home_nodes(problem, @places, @homes)
    and (every (a, b) in @borders { problem.borders.has((@places[a], @places[b])) })
    and every side: [Int] {
      if every place in side { @places.has(place) } {
        holds_groups_whole(problem, side) == @has_ties_within(side)
      }
    }
}

pub spec fn Region.has_weights_of(self, problem: Problem) -> Bool {
  @weights.size == @places.size
    and every node, place in @places { problem.weights.get(place) == @weights[node] }
}

pub spec fn are_home_nodes(problem: Problem, places: [Int], nodes: [Int]) -> Bool {
  nodes.size == homes_in(problem, places)
    and (every node in nodes { 0 <= node < places.size })
    and every node, place in places { nodes.has(node) == problem.is_home(place) }
}

pub spec fn Region.has_ties_within(self, side: [Int]) -> Bool {
  every (a, b) in @ties {
    a < @places.size and b < @places.size and side.has(@places[a]) == side.has(@places[b])
  }
}

pub spec fn Region.is_spanned_by(self, tree: Tree) -> Bool {
  tree.node_count() == @places.size
    and every node in tree.bottom_up { joins(@borders, node, tree.parent(node)) }
}

// The places that cutting the edge above `top` would take away, or those that it would leave.
pub spec fn Region.side(self, tree: Tree, top: Int, is_taken: Bool) -> [Int] {
  first_of_side(self, tree, top, is_taken, @places.size)
}

pub spec fn Region.weight_below(self, tree: Tree, top: Int) -> Int {
  range_list(0, @weights.size)
    .sum(node => if tree.is_below(top, node) { @weights[node] } else { 0 })
}

pub spec fn Region.homes_below(self, tree: Tree, top: Int) -> Int {
  range_list(0, @places.size)
    .sum(node => if tree.is_below(top, node) and @homes.has(node) { 1 } else { 0 })
}

pub spec fn Region.keeps_ties(self, tree: Tree, top: Int) -> Bool {
  every (a, b) in @ties { tree.is_below(top, a) == tree.is_below(top, b) }
}

// The subtree that comes away when the edge above `top` is cut.
pub data Cut { top: Int, weight: Int, place_count: Int, home_count: Int }

pub spec fn Region.is_cut(self, tree: Tree, cut: Cut) -> Bool {
  (any top in tree.bottom_up { top == cut.top })
    and @keeps_ties(tree, cut.top)
    and cut.weight == @weight_below(tree, cut.top)
    and cut.home_count == @homes_below(tree, cut.top)
}

// The tree's cuts that keep every group together, balanced or not.
pub fn Region.cuts(self, tree: Tree) -> List<Cut> {
  proved require @is_sound() and @is_spanned_by(tree)
  claim every cut in result { @is_cut(tree, cut) }
  claim every top in tree.bottom_up {
    if @keeps_ties(tree, top) {
      any cut in result { cut.top == top }
    }
  }

  weights = tree.subtree_sums(@weights)
  separates = tree.separates(@ties)
  home_counts = @home_counts(tree)
  var cuts = List<Cut>()
  cuts.reserve(tree.bottom_up.size)
  for top in tree.bottom_up {
    if separates[top] { continue }
    home_count = if @homes.is_empty() { 0 } else { home_counts[top] }
    cuts.push(Cut { top, weight: weights[top], place_count: tree.subtree_size(top), home_count })
  }

  cuts
}

// How many homes each subtree has. A region with none skips the pass, and gets an empty list.
fn Region.home_counts(self, tree: Tree) -> List<Int> {
  claim if not @homes.is_empty() { result.size == @places.size }
  claim every top, count in result { count == @homes_below(tree, top) }

  if @homes.is_empty() { return [] }

  var counts = List.filled(@places.size, 0)
  for node in @homes { counts[node] = 1 }

  prove every node, count in counts {
    count == if @homes.has(node) { 1 } else { 0 }
  }

  tree.subtree_sums(counts)
}

// Returns the places that a cut takes away, and those that it leaves, both in the region's order.
pub fn Region.sides(self, tree: Tree, cut: Cut) -> (List<Int>, List<Int>) {
  claim result.0 == @side(tree, cut.top, true) and result.1 == @side(tree, cut.top, false)

  var taken = List<Int>(), left = List<Int>()
  for node, place in @places {
    invariant taken == first_of_side(self, tree, cut.top, true, node)
    invariant left == first_of_side(self, tree, cut.top, false, node)

    if tree.subtree_has(cut.top, node) { taken.push(place) } else { left.push(place) }
  }

  (taken, left)
}
