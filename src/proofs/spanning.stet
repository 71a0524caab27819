// Why Kruskal's algorithm gives a spanning tree, and why cutting its edge leaves two connected
// sides.

part of tree

// Each set's smallest node stands for it.
spec fn set_count(sets: UnionFind, node_count: Int) -> Int {
  range_list(0, node_count).count(node => sets.smallest_in_set(node) == node)
}

// The sets are the pieces that the kept edges connect, and each edge has made one fewer.
spec fn is_forest(sets: UnionFind, kept: [Edge], node_count: Int) -> Bool {
  kept.size + set_count(sets, node_count) == node_count
    and (every node in 0..node_count {
      smallest = sets.smallest_in_set(node)
      0 <= smallest <= node and sets.smallest_in_set(smallest) == smallest
    })
    and every sides: [Int] {
      if no_edge_joins_sides(kept, sides) {
        every node in 0..node_count { sides.get(node) == sides.get(sets.smallest_in_set(node)) }
      }
    }
}

spec fn are_joined(sets: UnionFind, edges: [Edge]) -> Bool {
  every (a, b) in edges { sets.smallest_in_set(a) == sets.smallest_in_set(b) }
}

proof fn union_keeps_forest(
  before: UnionFind,
  after: UnionFind,
  kept: [Edge],
  node_count: Int,
  a: u32,
  b: u32,
) {
  spec low = min(before.smallest_in_set(a), before.smallest_in_set(b))
  spec high = max(before.smallest_in_set(a), before.smallest_in_set(b))

  require is_forest(before, kept, node_count), a < node_count, b < node_count
  require every node in 0..node_count {
    after.smallest_in_set(node)
      == if before.smallest_in_set(node) == high { low } else { before.smallest_in_set(node) }
  }

  claim if low == high { is_forest(after, kept, node_count) }
  claim if low != high { is_forest(after, kept + [(a, b)], node_count) }

  if low != high {
    count_differs_at(
      range_list(0, node_count),
      high,
      node => before.smallest_in_set(node) == node,
      node => after.smallest_in_set(node) == node,
    )
  }
}

proof fn forest_is_tree(sets: UnionFind, kept: [Edge], node_count: Int, edges: [Edge]) {
  require 1 <= node_count <= 1 << 32, is_forest(sets, kept, node_count), are_joined(sets, edges)
  require are_within(edges, node_count), connects(edges, node_count)
  claim kept.size == node_count - 1 and connects(kept, node_count)

  sides = range_list(0, node_count).map(node => sets.smallest_in_set(node))
  prove no_edge_joins_sides(edges, sides)
  prove every node in 0..node_count { sides.get(node) == sides.get(0) }
  prove every node in 0..node_count { sets.smallest_in_set(node) == 0 } by {
    prove sides[node] == sides[0]
  }

  count_differs_at(
    range_list(0, node_count),
    0,
    node => sets.smallest_in_set(node) == node,
    node => node < 0,
  )
}

// The edge above `top` joins the two sides of its cut, and no other edge does.
pub proof fn only_cut_edge_crosses(tree: Tree, top: u32) {
  require tree.bottom_up.has(top)
  claim top < tree.node_count() and 0 <= tree.parent(top) < tree.node_count()
  claim tree.is_below(top, top) and not tree.is_below(top, tree.parent(top))
  claim every node in tree.bottom_up {
    node == top or tree.is_below(top, node) == tree.is_below(top, tree.parent(node))
  }

  at = tree.bottom_up.find(top) else 0
  subtree_is_complete(tree.bottom_up, tree.parents, tree.bottom_up.size, at, tree.parents[top])
  open_node_is_under_no_other(tree.bottom_up, tree.parents, at, top, tree.parents[top])
  prove every k, node in tree.bottom_up {
    node == top or tree.is_below(top, node) == tree.is_below(top, tree.parent(node))
  } by {
    node_follows_parent(tree.bottom_up, tree.parents, tree.bottom_up.size, top, k)
  }
}

// The tree's edges connect each side of a cut: a label that they pass on is the same all over it.
pub proof fn side_is_connected(
  tree: Tree,
  top: u32,
  is_taken: Bool,
  labels: [Int?],
  a: Int,
  b: Int,
) {
  require tree.bottom_up.has(top), labels.size == tree.node_count()
  require passes_on(tree, top, is_taken, labels)
  require 0 <= a < tree.node_count(), tree.is_below(top, a) == is_taken
  require 0 <= b < tree.node_count(), tree.is_below(top, b) == is_taken
  claim labels[a] == labels[b]

  climbs_together(tree, top, is_taken, labels, 0, a, b)
}

pub spec fn passes_on(tree: Tree, top: u32, is_taken: Bool, labels: [Int?]) -> Bool {
  every node in tree.bottom_up {
    if tree.is_below(top, node) == is_taken and tree.is_below(top, tree.parent(node)) == is_taken {
      labels.get(node) == labels.get(tree.parent(node))
    }
  }
}

proof fn climbs_together(
  tree: Tree,
  top: u32,
  is_taken: Bool,
  labels: [Int?],
  done: Int,
  a: Int,
  b: Int,
) {
  require tree.bottom_up.has(top), labels.size == tree.node_count()
  require passes_on(tree, top, is_taken, labels), 0 <= done <= tree.bottom_up.size
  require 0 <= a < tree.node_count(), tree.is_below(top, a) == is_taken
  require 0 <= b < tree.node_count(), tree.is_below(top, b) == is_taken
  require a == top or is_open(tree.bottom_up, done, a), b == top or is_open(tree.bottom_up, done, b)
  decreases tree.bottom_up.size - done
  claim labels[a] == labels[b]

  only_cut_edge_crosses(tree, top)
  if done == tree.bottom_up.size {
    if a != top {
      open_node_is_under_no_other(tree.bottom_up, tree.parents, done, top, a)
    }

    if b != top {
      open_node_is_under_no_other(tree.bottom_up, tree.parents, done, top, b)
    }

    if not is_taken { only_one_root(tree.bottom_up, tree.parents, a, b) }
    return
  }

  next = tree.bottom_up[done]
  above_a = if a == next and a != top { tree.parent(a) } else { a }
  above_b = if b == next and b != top { tree.parent(b) } else { b }
  climbs_together(tree, top, is_taken, labels, done + 1, above_a, above_b)
}
