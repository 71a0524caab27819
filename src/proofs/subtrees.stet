// What a subtree is, and why the tree's passes measure it.
//
// A pass goes up through `order`, and joins each node to its parent. After `done` nodes, those that
// aren't yet joined are *open*, and every node is under exactly one of them.

part of tree

// Each node is listed at most once, and before its parent.
spec fn is_bottom_up(order: [u32], parents: [u32]) -> Bool {
  (every node in order {
    node < parents.size and parents[node] < parents.size and parents[node] != node
  })
    and every at, node in order {
      every earlier in 0..at { order[earlier] != node and order[earlier] != parents[node] }
    }
}

spec fn is_open(order: [u32], done: Int, node: Int) -> Bool {
  every at, other in order { at >= done or other != node }
}

// Whether `node` is `top`, or leads up to it through the first `done` nodes.
spec fn is_under(order: [u32], parents: [u32], done: Int, top: Int, node: Int) -> Bool {
  decreases max(done, 0)
  claim if node == top { result }

  if done <= 0 or done > order.size { return node == top }
  last = Int(order[done - 1])
  is_under(order, parents, done - 1, top, node)
    or (last < parents.size
      and parents[last] == top
      and is_under(order, parents, done - 1, last, node))
}

proof fn open_node_is_under_no_other(order: [u32], parents: [u32], done: Int, top: Int, node: Int) {
  require 0 <= done <= order.size, is_open(order, done, node)
  claim is_under(order, parents, done, top, node) == (node == top)

  if done > 0 {
    open_node_is_under_no_other(order, parents, done - 1, top, node)
    open_node_is_under_no_other(order, parents, done - 1, order[done - 1], node)
  }
}

// Only the edge above `top` leaves its subtree.
proof fn node_follows_parent(order: [u32], parents: [u32], done: Int, top: Int, at: Int) {
  require is_bottom_up(order, parents), 0 <= at < done <= order.size, order[at] != top
  claim is_under(order, parents, done, top, order[at])
    == is_under(order, parents, done, top, parents[order[at]])

  if at == done - 1 {
    open_node_is_under_no_other(order, parents, at, top, order[at])
  } else {
    node_follows_parent(order, parents, done - 1, top, at)
    node_follows_parent(order, parents, done - 1, order[done - 1], at)
  }
}

proof fn only_one_root(order: [u32], parents: [u32], a: Int, b: Int) {
  require is_bottom_up(order, parents), order.size == parents.size - 1
  require 0 <= a < parents.size, is_open(order, order.size, a)
  require 0 <= b < parents.size, is_open(order, order.size, b)
  claim a == b

  if a != b {
    pigeonhole_in_range(order.map(node => Int(node)) + [a, b], node => node, 0, parents.size)
  }
}

spec fn size_after(order: [u32], parents: [u32], done: Int, top: Int) -> Int {
  decreases max(done, 0)
  claim result >= 1

  if done <= 0 or done > order.size { return 1 }
  last = Int(order[done - 1])
  size_after(order, parents, done - 1, top)
    + if last < parents.size and parents[last] == top {
      size_after(order, parents, done - 1, last)
    } else {
      0
    }
}

// A node's number comes just after those that its parent had gathered before it. This says so of
// the nodes from `from` on.
spec fn is_numbered(order: [u32], parents: [u32], numbers: [u32], from: Int) -> Bool {
  require is_bottom_up(order, parents), numbers.size == parents.size

  every at, node in order {
    at < from
      or numbers[node] == numbers[parents[node]] + size_after(order, parents, at, parents[node])
  }
}

proof fn runs_are_apart(order: [u32], parents: [u32], numbers: [u32], done: Int, a: Int, b: Int) {
  require is_bottom_up(order, parents), order.size == parents.size - 1, numbers.size == parents.size
  require is_numbered(order, parents, numbers, 0), 0 <= done <= order.size, a != b
  require 0 <= a < parents.size,
    is_open(order, done, a),
    0 <= b < parents.size,
    is_open(order, done, b)
  decreases order.size - done
  claim numbers[a] + size_after(order, parents, done, a) <= numbers[b]
    or numbers[b] + size_after(order, parents, done, b) <= numbers[a]

  if done == order.size {
    only_one_root(order, parents, a, b)
    return
  }

  next = Int(order[done])
  above_a = if a == next { Int(parents[a]) } else { a }
  above_b = if b == next { Int(parents[b]) } else { b }
  if above_a != above_b {
    runs_are_apart(order, parents, numbers, done + 1, above_a, above_b)
  }
}

proof fn run_is_subtree(
  order: [u32],
  parents: [u32],
  numbers: [u32],
  done: Int,
  top: Int,
  node: Int,
) {
  require is_bottom_up(order, parents), order.size == parents.size - 1, numbers.size == parents.size
  require is_numbered(order, parents, numbers, 0), 0 <= done <= order.size
  require 0 <= top < parents.size, 0 <= node < parents.size
  claim (numbers[top] <= numbers[node] < numbers[top] + size_after(order, parents, done, top))
    == is_under(order, parents, done, top, node)

  if done == 0 {
    if top != node { runs_are_apart(order, parents, numbers, 0, top, node) }
  } else {
    run_is_subtree(order, parents, numbers, done - 1, top, node)
    run_is_subtree(order, parents, numbers, done - 1, order[done - 1], node)
  }
}

proof fn open_subtrees_are_apart(
  order: [u32],
  parents: [u32],
  done: Int,
  a: Int,
  b: Int,
  node: Int,
) {
  require is_bottom_up(order, parents), 0 <= done <= order.size
  require is_open(order, done, a), is_open(order, done, b), a != b
  claim not (is_under(order, parents, done, a, node) and is_under(order, parents, done, b, node))

  if done > 0 {
    open_subtrees_are_apart(order, parents, done - 1, a, b, node)
    open_subtrees_are_apart(order, parents, done - 1, a, order[done - 1], node)
    open_subtrees_are_apart(order, parents, done - 1, order[done - 1], b, node)
  }
}

// A node's subtree is complete by the time that the node is joined to its parent.
proof fn subtree_is_complete(order: [u32], parents: [u32], done: Int, at: Int, node: Int) {
  require is_bottom_up(order, parents), 0 <= at < order.size, at <= done <= order.size
  claim is_under(order, parents, done, order[at], node)
    == is_under(order, parents, at, order[at], node)

  if done > at { subtree_is_complete(order, parents, done - 1, at, node) }
}

spec fn sum_after(
  order: [u32],
  parents: [u32],
  done: Int,
  top: Int,
  values: [Int],
  count: Int,
) -> Int {
  require count <= values.size

  range_list(0, count)
    .sum(node => if is_under(order, parents, done, top, node) { values[node] } else { 0 })
}

proof fn sum_gathers_child(
  order: [u32],
  parents: [u32],
  at: Int,
  top: Int,
  values: [Int],
  count: Int,
) {
  require is_bottom_up(order, parents), 0 <= at < order.size, 0 <= count <= values.size
  claim sum_after(order, parents, at + 1, top, values, count)
    == sum_after(order, parents, at, top, values, count)
      + if parents[order[at]] == top {
        sum_after(order, parents, at, order[at], values, count)
      } else {
        0
      }

  if count > 0 {
    sum_gathers_child(order, parents, at, top, values, count - 1)
    open_subtrees_are_apart(order, parents, at, parents[order[at]], order[at], count - 1)
  }
}

// Whether `lowest` and `highest` span just the numbers of the subtree's nodes and their partners.
spec fn is_span(
  order: [u32],
  parents: [u32],
  numbers: [u32],
  pairs: [Edge],
  done: Int,
  top: Int,
  lowest: u32,
  highest: u32,
) -> Bool {
  require every (a, b) in pairs { a < numbers.size and b < numbers.size }

  (every (a, b) in pairs {
    (not is_under(order, parents, done, top, a) or lowest <= numbers[b] <= highest)
      and (not is_under(order, parents, done, top, b) or lowest <= numbers[a] <= highest)
  })
    and is_reached(order, parents, numbers, pairs, done, top, lowest)
    and is_reached(order, parents, numbers, pairs, done, top, highest)
}

spec fn is_reached(
  order: [u32],
  parents: [u32],
  numbers: [u32],
  pairs: [Edge],
  done: Int,
  top: Int,
  number: u32,
) -> Bool {
  any node, each_number in numbers {
    each_number == number
      and (is_under(order, parents, done, top, node) or any (a, b) in pairs {
        (a == node and is_under(order, parents, done, top, b))
          or (b == node and is_under(order, parents, done, top, a))
      })
  }
}

proof fn span_gathers_child(
  order: [u32],
  parents: [u32],
  numbers: [u32],
  pairs: [Edge],
  at: Int,
  top: Int,
  lowest: [u32],
  highest: [u32],
) {
  require is_bottom_up(order, parents), 0 <= at < order.size, 0 <= top < parents.size
  require lowest.size == parents.size, highest.size == parents.size
  require every (a, b) in pairs { a < numbers.size and b < numbers.size }

  spec child = order[at]

  require is_span(order, parents, numbers, pairs, at, top, lowest[top], highest[top])
  require is_span(order, parents, numbers, pairs, at, child, lowest[child], highest[child])

  claim if parents[child] != top {
    is_span(order, parents, numbers, pairs, at + 1, top, lowest[top], highest[top])
  }

  claim if parents[child] == top {
    is_span(
      order,
      parents,
      numbers,
      pairs,
      at + 1,
      top,
      min(lowest[top], lowest[child]),
      max(highest[top], highest[child]),
    )
  }
}
