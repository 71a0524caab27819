// What a subtree is, and why the tree's passes measure it.
//
// A pass goes up through `order`, and joins each node to its parent. After `done` nodes, those that
// aren't yet joined are *open*, and every node is under exactly one of them.

part of tree

// Each node is listed at most once, and before its parent.
spec fn is_bottom_up(order: [u32], parents: [u32]) -> Bool {
  (every node in order {
    node < parents.size and parents[node] < parents.size and parents[node] != node
  })
    and every at, node in order {
      every earlier in 0..at { order[earlier] != node and order[earlier] != parents[node] }
    }
}

spec fn is_open(order: [u32], done: Int, node: Int) -> Bool {
  every at, other in order { at >= done or other != node }
}

// Whether `node` is `top`, or leads up to it through the first `done` nodes.
spec fn is_under(order: [u32], parents: [u32], done: Int, top: Int, node: Int) -> Bool {
  decreases max(done, 0)
  claim if node == top { result }

  if done <= 0 or done > order.size { return node == top }
  last = Int(order[done - 1])
  is_under(order, parents, done - 1, top, node)
    or (last < parents.size
      and parents[last] == top
      and is_under(order, parents, done - 1, last, node))
}

proof fn open_node_is_under_no_other(order: [u32], parents: [u32], done: Int, top: Int, node: Int) {
  require 0 <= done <= order.size, is_open(order, done, node)
  claim is_under(order, parents, done, top, node) == (node == top)

  if done > 0 {
    open_node_is_under_no_other(order, parents, done - 1, top, node)
    open_node_is_under_no_other(order, parents, done - 1, order[done - 1], node)
  }
}

// Only the edge above `top` leaves its subtree.
proof fn node_follows_parent(order: [u32], parents: [u32], done: Int, top: Int, at: Int) {
  require is_bottom_up(order, parents), 0 <= at < done <= order.size, order[at] != top
  claim is_under(order, parents, done, top, order[at])
    == is_under(order, parents, done, top, parents[order[at]])

  if at == done - 1 {
    open_node_is_under_no_other(order, parents, at, top, order[at])
    open_node_is_under_no_other(order, parents, done, top, parents[order[at]])
  } else {
    node_follows_parent(order, parents, done - 1, top, at)
    node_follows_parent(order, parents, done - 1, order[done - 1], at)
  }
}
