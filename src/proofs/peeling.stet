// Why removing leaves finds each node's parent, and stops only at the root.

part of tree

spec fn degree(edges: [Edge], node: Int) -> Int {
  edges.count(edge => edge.0 == node) + edges.count(edge => edge.1 == node)
}

// What an edge adds to a node's XOR.
spec fn far_end(edge: Edge, node: Int) -> u32 {
  (if edge.0 == node { edge.1 } else { u32(0) }) ^ (if edge.1 == node { edge.0 } else { u32(0) })
}

spec fn xor_of_neighbors(edges: [Edge], node: Int) -> u32 {
  last = edges.last() else return 0
  xor_of_neighbors(edges[..edges.size - 1], node) ^ far_end(last, node)
}

proof fn xor_without(edges: [Edge], at: Int, node: Int) {
  require 0 <= at < edges.size
  claim xor_of_neighbors(edges.without(at), node)
    == xor_of_neighbors(edges, node) ^ far_end(edges[at], node)

  earlier = edges[..edges.size - 1]
  if at < earlier.size {
    xor_without(earlier, at, node)
    xor_commutes(
      xor_of_neighbors(earlier, node),
      far_end(edges[at], node),
      far_end(edges[earlier.size], node),
    )
  } else {
    prove edges.without(at) == earlier
  }
}

proof fn xor_commutes(a: u32, b: u32, c: u32) { claim ((a ^ b) ^ c) == ((a ^ c) ^ b) }

proof fn xor_of_none(edges: [Edge], node: Int) {
  require degree(edges, node) == 0
  claim xor_of_neighbors(edges, node) == 0
}

// Where a node's first edge is.
spec fn edge_at(edges: [Edge], node: Int) -> Int {
  edges.find_where(edge => edge.0 == node or edge.1 == node) else 0
}

proof fn leaf_has_one_edge(edges: [Edge], leaf: Int) {
  require degree(edges, leaf) == 1

  spec at = edge_at(edges, leaf)
  spec parent = xor_of_neighbors(edges, leaf)
  claim 0 <= at < edges.size and parent != leaf
  claim (edges[at].0 == leaf and edges[at].1 == parent)
    or (edges[at].0 == parent and edges[at].1 == leaf)
  claim every edge in edges.without(at) { edge.0 != leaf and edge.1 != leaf }
  claim every node: Int {
    degree(edges.without(at), node) == degree(edges, node) - Int(node == leaf or node == parent)
  }

  claim every node: Int {
    xor_of_neighbors(edges.without(at), node)
      == xor_of_neighbors(edges, node) ^ far_end(edges[at], node)
  } by {
    xor_without(edges, at, node)
  }

  prove 0 <= at < edges.size
  prove degree(edges.without(at), leaf) == 0
  xor_of_none(edges.without(at), leaf)
  xor_without(edges, at, leaf)
}

// Each of the edges either remains, between two open nodes, or joins a removed node to its parent.
spec fn is_peeled(edges: [Edge], removed: [u32], parents: [u32], remaining: [Edge]) -> Bool {
  is_bottom_up(removed, parents)
    and removed.size + remaining.size == edges.size
    and (every node in removed { joins(edges, node, parents[node]) })
    and (every edge in remaining {
      edges.has(edge) and not removed.has(edge.0) and not removed.has(edge.1)
    })
    and every (a, b) in edges {
      a < parents.size
        and b < parents.size
        and (remaining.has((a, b))
          or (removed.has(a) and parents[a] == b)
          or (removed.has(b) and parents[b] == a))
    }
}

spec fn has_totals(degrees: [u32], neighbors: [u32], removed: [u32], remaining: [Edge]) -> Bool {
  degrees.size == neighbors.size
    and degrees.sum() == 2 * remaining.size
    and (every node, count in degrees { count == degree(remaining, node) })
    and every node, xor in neighbors {
      if is_open(removed, removed.size, node) { xor == xor_of_neighbors(remaining, node) }
    }
}

proof fn peel_one(
  edges: [Edge],
  removed: [u32],
  neighbors: [u32],
  remaining: [Edge],
  degrees: [u32],
  leaf: u32,
) {
  require is_peeled(edges, removed, neighbors, remaining),
    has_totals(degrees, neighbors, removed, remaining)
  require leaf < degrees.size, degrees[leaf] == 1

  spec at = edge_at(remaining, leaf)
  spec parent = neighbors[leaf]
  spec next = neighbors.with_item_at(parent, neighbors[parent] ^ leaf)
  claim 0 <= at < remaining.size
    and parent < degrees.size
    and parent != leaf
    and degrees[parent] >= 1
  claim is_peeled(edges, removed + [leaf], next, remaining.without(at))
  claim has_totals(
    degrees.with_item_at(leaf, 0).with_item_at(parent, u32(degrees[parent] - 1)),
    next,
    removed + [leaf],
    remaining.without(at),
  )

  leaf_has_one_edge(remaining, leaf)
  prove not removed.has(leaf)
  prove parent == xor_of_neighbors(remaining, leaf)
  prove not removed.has(parent) and parent < degrees.size
  prove is_bottom_up(removed + [leaf], next)

  // Without these steps the search is long enough to fail in a program that imports the package.
  prove far_end(remaining[at], parent) == leaf
  prove next[parent] == xor_of_neighbors(remaining.without(at), parent)
  prove every node, xor in next {
    if node != parent and node != leaf {
      xor == neighbors[node]
        and xor_of_neighbors(remaining.without(at), node) == xor_of_neighbors(remaining, node)
    }
  }
}

// An open node with no edges left has all the others under it, since the edges connected them.
proof fn lone_node_is_root(
  edges: [Edge],
  removed: [u32],
  parents: [u32],
  remaining: [Edge],
  root: Int,
) {
  require is_peeled(edges, removed, parents, remaining),
    connects(edges, parents.size),
    parents.size <= 1 << 32
  require 0 <= root < parents.size,
    is_open(removed, removed.size, root),
    degree(remaining, root) == 0
  claim remaining.is_empty()

  sides = range_list(0, parents.size)
    .map(node => Int(is_under(removed, parents, removed.size, root, node)))
  prove every at, node in removed { sides[node] == sides[parents[node]] } by {
    node_follows_parent(removed, parents, removed.size, root, at)
  }

  prove every (a, b) in remaining { sides[a] == 0 and sides[b] == 0 } by {
    open_node_is_under_no_other(removed, parents, removed.size, root, a)
    open_node_is_under_no_other(removed, parents, removed.size, root, b)
  }

  prove sides[root] == 1
}

// The open nodes outnumber the remaining edges, so they can't all have two of them.
proof fn peeling_ends_at_root(
  edges: [Edge],
  removed: [u32],
  parents: [u32],
  remaining: [Edge],
  degrees: [u32],
) {
  require is_peeled(edges, removed, parents, remaining),
    connects(edges, parents.size),
    parents.size <= 1 << 32
  require edges.size == parents.size - 1,
    degrees.size == parents.size,
    degrees.sum() == 2 * remaining.size
  require every node, count in degrees { count == degree(remaining, node) and count != 1 }
  claim remaining.is_empty()

  if remaining.size > 0 {
    prove every node, count in degrees {
      count >= 2 or not is_open(removed, removed.size, node)
    } by {
      if count == 0 and is_open(removed, removed.size, node) {
        lone_node_is_root(edges, removed, parents, remaining, node)
      }
    }

    sum_of_degrees(degrees, removed)
  }
}

proof fn sum_of_degrees(degrees: [u32], removed: [u32]) {
  require every node, count in degrees { count >= 2 or not is_open(removed, removed.size, node) }
  decreases removed.size
  claim degrees.sum() >= 2 * (degrees.size - removed.size)

  if removed.last() is some(last) {
    if last < degrees.size {
      sum_of_degrees(degrees.with_item_at(last, 2), removed[..removed.size - 1])
    } else {
      sum_of_degrees(degrees, removed[..removed.size - 1])
    }
  }
}
