// A cluster is a group whose places are neighbors. The search hangs those from its trees as leaves.
//
// A random tree hangs the other places from a cluster in many short branches, and a cut takes away
// just one. So no cut leaves the cluster with as few of them as its part has room for. If the tree
// spans the other places first, a cut can take the cluster alone, or with any branch that it hangs
// from.

import ./tree { Edge }

// Returns the borders that have neither end in a cluster, which is any nodes that `inner` joins.
pub fn borders_outside(node_count: Size, borders: [Edge], inner: [Edge]) -> List<Edge> {
  claim every border in result { borders.has(border) }

  var is_in_cluster = List.filled(node_count, false)
  for (a, b) in inner {
    is_in_cluster[a] = true
    is_in_cluster[b] = true
  }

  borders.filter(((a, b)) => not is_in_cluster[a] and not is_in_cluster[b])
}
