// The places that parts are served from, such as depots.

import graph { UnionFind }

// A place that must be in the part with this number.
pub data Home { part: Int, place: Int }

// Whether each part and each place is listed at most once, in the order of the parts.
pub spec fn are_in_order(homes: [Home]) -> Bool {
  every at, home in homes {
    every earlier in homes[..at] { earlier.part < home.part and earlier.place != home.place }
  }
}

// Whether there's no way to put the two places on different sides without separating a group.
pub spec fn are_tied(together: [List<Int>], a: Int, b: Int) -> Bool {
  every sides: [Int] {
    if no_group_is_split(together, sides) { sides.get(a) == sides.get(b) }
  }
}

spec fn no_group_is_split(together: [List<Int>], sides: [Int]) -> Bool {
  every group in together {
    every place in group { sides.get(place) == sides.get(group[0]) }
  }
}

// Returns the places of two homes that the groups keep in one part, if there are any.
pub fn find_tied(homes: [Home], together: [List<Int>], place_count: Size) -> (Int, Int)? {
  proved require every home in homes { 0 <= home.place < place_count }
  proved require every group in together {
    every place in group { 0 <= place < place_count }
  }

  claim if result is some((a, b)) {
    any first in homes {
      any second in homes {
        first != second and first.place == a and second.place == b and are_tied(together, a, b)
      }
    }
  } else {
    every a in homes {
      every b in homes { a == b or not are_tied(together, a.place, b.place) }
    }
  }

  if homes.is_empty() { return none }

  leaders = lowest_tied(together, place_count)
  (a, b) = try find_clash(homes, home => leaders[home.place])
  (a.place, b.place)
}

// The lowest place that each place must stay with.
fn lowest_tied(together: [List<Int>], place_count: Size) -> List<Int> {
  proved require every group in together {
    every place in group { 0 <= place < place_count }
  }

  claim result.size == place_count and no_group_is_split(together, result)
  claim every sides: [Int] {
    if no_group_is_split(together, sides) {
      every place, lowest in result { sides.get(place) == sides.get(lowest) }
    }
  }

  var groups = UnionFind.new()
  for done, group in together {
    invariant every earlier in together[..done] {
      every place in earlier {
        groups.smallest_in_set(place) == groups.smallest_in_set(earlier[0])
      }
    }

    for place in group {
      invariant every sides: [Int] {
        if no_group_is_split(together, sides) {
          every other in 0..place_count {
            sides.get(other) == sides.get(groups.smallest_in_set(other))
          }
        }
      }

      _ = groups.union(group[0], place)
    }
  }

  groups.labels(place_count).map(lowest => Int(lowest))
}

// Returns two different homes that have the same key, if there are any.
pub fn find_clash(homes: [Home], key: pure fn(Home) -> Int) -> (Home, Home)? {
  claim if result is some((a, b)) {
    homes.has(a) and homes.has(b) and a != b and key(a) == key(b)
  } else {
    every a in homes {
      every b in homes { a == b or key(a) != key(b) }
    }
  }

  var firsts = Map<Int, Home>()
  for at, home in homes {
    invariant every earlier in homes[..at] { firsts.get(key(earlier)) == earlier }
    invariant every known, first in firsts { homes.has(first) and key(first) == known }

    first = firsts.get_or_insert(key(home), home)
    if first != home { return (first, home) }
  }

  none
}
