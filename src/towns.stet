// Groups whose places are neighbors, which the search hangs from its trees as leaves.
//
// A random tree hangs the country from a town in many short branches, and a cut takes away just
// one. So no cut leaves the town with as little country as its part has room for. If the tree spans
// the country first, a cut can take the town alone, or with any branch that it hangs from.

import ./tree { Edge }

// Returns the borders that have neither end in a town. A town is any nodes that `town_borders`
// join.
pub fn country_borders(node_count: Size, borders: [Edge], town_borders: [Edge]) -> List<Edge> {
  claim every border in result { borders.has(border) }

  var is_in_town = List.filled(node_count, false)
  for (a, b) in town_borders {
    is_in_town[a] = true
    is_in_town[b] = true
  }

  borders.filter(((a, b)) => not is_in_town[a] and not is_in_town[b])
}
