// Places with far more neighbors than the rest, such as a depot or a sea.
//
// A random tree hangs many short branches from a hub, so no cut takes much away, and corridors take
// it as a short cut, which ties it to their groups. Neither happens once its borders are thinned.

import graph { UnionFind }
import random { Rng }
import ./tree { Edge, are_within, no_edge_joins_sides }

// A hub has more neighbors than a square of a chessboard does.
pub const max_ordinary_neighbors = 8

// For each node, whether it's a hub. Returns none if no node is.
pub fn find(node_count: Size, borders: [Edge]) -> List<Bool>? {
  var degrees = List.filled(node_count, u32(0))
  for (a, b) in borders {
    degrees[a] += 1
    degrees[b] += 1
  }

  // A hub also has over twice the mean. Otherwise a depot that gave every square a ninth neighbor
  // would make hubs of them all.
  limit = max(max_ordinary_neighbors, 4 * borders.size / node_count)
  if degrees.all(degree => degree <= limit) { return none }
  degrees.map(degree => degree > limit)
}

// Keeps the borders that touch no hub, and just enough of the others, picked at random, to connect
// the nodes.
pub fn thin(is_hub: [Bool], borders: [Edge], edit rng: Rng) -> List<Edge> {
  proved require are_within(borders, is_hub.size)
  claim every border in result { borders.has(border) }
  claim every sides: [Int] {
    if no_edge_joins_sides(result, sides) { no_edge_joins_sides(borders, sides) }
  }

  var spokes = borders.filter(((a, b)) => is_hub[a] or is_hub[b])
  rng.shuffle(edit spokes)
  in_order = borders.filter(((a, b)) => not is_hub[a] and not is_hub[b]) + spokes

  var kept = List<Edge>(), joined = UnionFind.new()
  for at, (a, b) in in_order {
    invariant every node in 0..is_hub.size { 0 <= joined.smallest_in_set(node) <= node }
    invariant every sides: [Int] {
      if no_edge_joins_sides(kept, sides) {
        every node in 0..is_hub.size { sides.get(node) == sides.get(joined.smallest_in_set(node)) }
      }
    }

    invariant every (c, d) in in_order[..at] {
      joined.smallest_in_set(c) == joined.smallest_in_set(d)
    }

    is_needed = joined.union(a, b)
    if is_needed or not (is_hub[a] or is_hub[b]) { kept.push((a, b)) }
  }

  kept
}
