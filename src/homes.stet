// The places that parts are served from, such as depots.

import graph { UnionFind }

// A place that must be in the part with this number.
pub data Home { part: Int, place: Int }

// Whether each part and each place is listed at most once, in the order of the parts.
pub spec fn are_in_order(homes: [Home]) -> Bool {
  every at, home in homes {
    every earlier in homes[..at] { earlier.part < home.part and earlier.place != home.place }
  }
}

// Whether there's no way to put the two places on different sides without separating a group.
pub spec fn are_tied(together: [List<Int>], a: Int, b: Int) -> Bool {
  every sides: [Int] {
    if no_group_is_split(together, sides) { sides.get(a) == sides.get(b) }
  }
}

spec fn no_group_is_split(together: [List<Int>], sides: [Int]) -> Bool {
  every group in together {
    every place in group { sides.get(place) == sides.get(group[0]) }
  }
}

// Returns the places of two homes that the groups keep in one part, if there are any.
pub fn find_tied(homes: [Home], together: [List<Int>], place_count: Size) -> (Int, Int)? {
  if homes.is_empty() { return none }

  var groups = UnionFind.new()
  for group in together {
    for place in group { _ = groups.union(group[0], place) }
  }

  leaders = groups.labels(place_count)
  find_clash(homes, home => leaders[home.place]).map(((a, b)) => (a.place, b.place))
}

// Returns two different homes that have the same key, if there are any.
pub fn find_clash(homes: [Home], key: pure fn(Home) -> Int) -> (Home, Home)? {
  var firsts = Map<Int, Home>()
  for home in homes {
    first = firsts.get_or_insert(key(home), home)
    if first != home { return (first, home) }
  }

  none
}
