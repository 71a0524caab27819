// Random spanning trees, and totals over their subtrees.

part proofs/peeling, proofs/spanning, proofs/subtrees

import graph { Graph, UnionFind }
import random { Rng }

pub type Edge = (u32, u32)

pub spec fn joins(edges: [Edge], a: u32, b: u32) -> Bool { edges.has((a, b)) or edges.has((b, a)) }

pub spec fn are_within(edges: [Edge], node_count: Int) -> Bool {
  every (a, b) in edges { a < node_count and b < node_count }
}

// The nodes can't be split into two sides without some edge joining them.
pub spec fn connects(edges: [Edge], node_count: Int) -> Bool {
  every sides: [Int] {
    if no_edge_joins_sides(edges, sides) {
      every node in 0..node_count { sides.get(node) == sides.get(0) }
    }
  }
}

pub spec fn no_edge_joins_sides(edges: [Edge], sides: [Int]) -> Bool {
  every (a, b) in edges { sides.get(a) == sides.get(b) }
}

// A graph in which each pair of nodes is joined both ways.
pub fn two_way_graph(node_count: Size, take pairs: List<(Int, Int)>) -> Graph {
  backward = pairs.map(((a, b)) => (b, a))
  Graph.from_edges(node_count, pairs + backward)
    else panic("a Graph holds at most 2^30 nodes and edges")
}

// The same, for a region's edges.
pub fn graph_of(node_count: Size, edges: [Edge]) -> Graph {
  two_way_graph(node_count, edges.map(((a, b)) => (Int(a), Int(b))))
}

// A rooted tree on the nodes from 0 up. A node's subtree is the node and all that's below it.
pub type Tree {
  pub readonly bottom_up: List<u32>,  // Every node but the root, each before its parent.
  parents: List<u32>,
  sizes: List<u32>,     // How many nodes each subtree has.
  preorder: List<u32>,  // Numbers for the nodes, which run without a gap through each subtree.
}
  claim @parents.size == @bottom_up.size + 1 and is_bottom_up(@bottom_up, @parents)
  claim @sizes.size == @parents.size and @preorder.size == @parents.size
  claim every top in 0..@parents.size {
    every node in 0..@parents.size {
      (@preorder[top] <= @preorder[node] < @preorder[top] + @sizes[top])
        == is_under(@bottom_up, @parents, @bottom_up.size, top, node)
    }
  }

pub spec fn Tree.node_count(self) -> Int { @parents.size }

pub spec fn Tree.parent(self, node: Int) -> u32 { @parents.get(node) else 0 }

// Whether `node` is in the subtree of `top`.
pub spec fn Tree.is_below(self, top: Int, node: Int) -> Bool {
  is_under(@bottom_up, @parents, @bottom_up.size, top, node)
}

// Draws a spanning tree by Kruskal's algorithm. It tries the tiers in turn, and each tier's edges
// in a random order. The last tier must connect all the nodes.
pub fn Tree.draw(node_count: Size, tiers: [[Edge]], edit rng: Rng) -> Tree {
  proved require 1 <= node_count <= 1 << 32 and connects(tiers.last() else [], node_count)
  proved require every tier in tiers { are_within(tier, node_count) }
  claim result.node_count() == node_count
  claim every node in result.bottom_up {
    any tier in tiers { joins(tier, node, result.parent(node)) }
  }

  var joined = UnionFind.new(), kept = List<Edge>()
  for tier in tiers {
    invariant every edge in kept {
      any each_tier in tiers { each_tier.has(edge) }
    }

    var edges = copy tier
    rng.shuffle(edit edges)
    for at, (a, b) in edges {
      invariant is_forest(joined, kept, node_count) and are_joined(joined, edges[..at])

      spec before = (joined, kept)
      if joined.union(a, b) { kept.push((a, b)) }
      proof union_keeps_forest(before.0, joined, before.1, node_count, a, b)
    }
  }

  proof forest_is_tree(joined, kept, node_count, tiers.last() else [])
  Tree.of_edges(node_count, kept)
}

fn Tree.of_edges(node_count: Size, edges: [Edge]) -> Tree {
  require edges.size == node_count - 1
  proved require edges.size == node_count - 1 and connects(edges, node_count)
  claim result.node_count() == node_count
  claim every node in result.bottom_up { joins(edges, node, result.parent(node)) }

  (bottom_up, parents) = peel_leaves(node_count, edges)
  var sizes = List.filled(node_count, u32(1)), preorder = List.filled(node_count, u32(0))

  // The first pass numbers each node relative to its parent, and the second adds the parent's
  // number.
  for at, node in bottom_up {
    invariant every top, size in sizes { size == size_after(bottom_up, parents, at, top) }
    invariant every k in 0..at {
      preorder[bottom_up[k]] == size_after(bottom_up, parents, k, parents[bottom_up[k]])
    }

    preorder[node] = sizes[parents[node]]
    sizes[parents[node]] += sizes[node]
  }

  for at, node in reverse bottom_up {
    invariant is_numbered(bottom_up, parents, preorder, at)
    invariant every k in 0..at {
      preorder[bottom_up[k]] == size_after(bottom_up, parents, k, parents[bottom_up[k]])
    }

    preorder[node] += preorder[parents[node]]
  }

  prove every top in 0..node_count {
    every node in 0..node_count {
      (preorder[top] <= preorder[node] < preorder[top] + sizes[top])
        == is_under(bottom_up, parents, bottom_up.size, top, node)
    }
  } by {
    run_is_subtree(bottom_up, parents, preorder, bottom_up.size, top, node)
  }

  Tree { bottom_up, parents, sizes, preorder }
}

// Removes leaves until only a root is left, and returns them in that order, with each node's
// parent. A node keeps the XOR of its remaining neighbors in place of a list of them. Once it's a
// leaf, that number is its parent.
fn peel_leaves(node_count: Size, edges: [Edge]) -> (List<u32>, List<u32>) {
  spec is_tree = edges.size == node_count - 1 and connects(edges, node_count)

  claim result.1.size == node_count and is_bottom_up(result.0, result.1)
  claim every node in result.0 { joins(edges, node, result.1[node]) }
  claim if is_tree { result.0.size == edges.size }

  var degrees = List.filled(node_count, u32(0)), neighbors = List.filled(node_count, u32(0))
  for at, (a, b) in edges {
    invariant degrees.sum() == 2 * at
    invariant every node in 0..node_count { degrees[node] == degree(edges[..at], node) }
    invariant every node in 0..node_count { neighbors[node] == xor_of_neighbors(edges[..at], node) }

    degrees[a] += 1
    degrees[b] += 1
    neighbors[a] ^= b
    neighbors[b] ^= a
  }

  var removed = List<u32>()
  spec var remaining = edges
  for start in 0..node_count {
    var node = u32(start)
    while degrees[node] == 1 {
      // The degrees and XORs are those of the edges that remain.
      invariant is_peeled(edges, removed, neighbors, remaining)
        and has_totals(degrees, neighbors, removed, remaining)
      invariant every earlier in 0..start + 1 { earlier == node or degrees[earlier] != 1 }

      proof peel_one(edges, removed, neighbors, remaining, degrees, node)
      spec remaining = remaining.without(edge_at(remaining, node))

      parent = neighbors[node]
      removed.push(node)
      degrees[node] = 0
      degrees[parent] -= 1
      neighbors[parent] ^= node
      node = parent
    }
  }

  proof if is_tree {
    peeling_ends_at_root(edges, removed, neighbors, remaining, degrees)
  }

  (removed, neighbors)
}

pub fn Tree.subtree_size(self, top: Int) -> Int { @sizes[top] }

pub fn Tree.subtree_has(self, top: Int, node: Int) -> Bool {
  claim result == @is_below(top, node)

  @preorder[top] <= @preorder[node] < @preorder[top] + @sizes[top]
}

pub fn Tree.subtree_sums(self, values: [Int]) -> List<Int> {
  claim result.size == values.size
  claim every top, sum in result {
    sum
      == range_list(0, values.size).sum(node => if @is_below(top, node) { values[node] } else { 0 })
  }

  var sums = copy values
  prove every top, sum in sums {
    sum == sum_after(@bottom_up, @parents, 0, top, values, values.size)
  }

  for at, node in @bottom_up {
    sums[@parents[node]] += sums[node]
    prove every top, sum in sums {
      sum == sum_after(@bottom_up, @parents, at + 1, top, values, values.size)
    } by {
      sum_gathers_child(@bottom_up, @parents, at, top, values, values.size)
    }
  }

  sums
}

// For each node, whether its subtree holds just one end of some pair.
pub fn Tree.separates(self, pairs: [Edge]) -> List<Bool> {
  proved require are_within(pairs, @node_count())
  claim result.size == @node_count()
  claim every top in @bottom_up {
    result[top] == any (a, b) in pairs { @is_below(top, a) != @is_below(top, b) }
  }

  // The lowest and highest numbers among a subtree's nodes and their partners.
  var lowest = copy @preorder, highest = copy @preorder
  for at, (a, b) in pairs {
    invariant every top in 0..@node_count() {
      is_span(@bottom_up, @parents, @preorder, pairs[..at], 0, top, lowest[top], highest[top])
    }

    for (node, partner) in [(a, b), (b, a)] {
      lowest[node] = min(lowest[node], @preorder[partner])
      highest[node] = max(highest[node], @preorder[partner])
    }
  }

  var is_separating = List.filled(@sizes.size, false)
  for at, node in @bottom_up {
    invariant every top in 0..@node_count() {
      is_span(@bottom_up, @parents, @preorder, pairs, at, top, lowest[top], highest[top])
    }

    prove every other in 0..@node_count() {
      is_under(@bottom_up, @parents, at, node, other) == @is_below(node, other)
    } by {
      subtree_is_complete(@bottom_up, @parents, @bottom_up.size, at, other)
    }

    first = @preorder[node]
    is_separating[node] = lowest[node] < first or highest[node] >= first + @sizes[node]
    prove is_separating[node] == any (a, b) in pairs { @is_below(node, a) != @is_below(node, b) }

    spec before = (lowest, highest)
    parent = @parents[node]
    lowest[parent] = min(lowest[parent], lowest[node])
    highest[parent] = max(highest[parent], highest[node])
    prove every top in 0..@node_count() {
      is_span(@bottom_up, @parents, @preorder, pairs, at + 1, top, lowest[top], highest[top])
    } by {
      span_gathers_child(@bottom_up, @parents, @preorder, pairs, at, top, before.0, before.1)
    }
  }

  is_separating
}
