// The places that parts are served from, such as depots.

import ./groups { are_tied, group_leaders, no_group_is_split }

// A place that must be in the part with this number.
pub data Home { part: Int, place: Int }

// Whether each part and each place is listed at most once, in the order of the parts.
pub spec fn are_in_order(homes: [Home]) -> Bool {
  every at, home in homes {
    every earlier in homes[..at] { earlier.part < home.part and earlier.place != home.place }
  }
}

// Returns the places of two homes that the groups keep in one part, if there are any.
pub fn find_tied(homes: [Home], together: [List<Int>], place_count: Size) -> (Int, Int)? {
  proved require every home in homes { 0 <= home.place < place_count }
  proved require every group in together {
    every place in group { 0 <= place < place_count }
  }

  claim if result is some((a, b)) {
    any first in homes {
      any second in homes {
        first != second and first.place == a and second.place == b and are_tied(together, a, b)
      }
    }
  } else {
    every a in homes {
      every b in homes { a == b or not are_tied(together, a.place, b.place) }
    }
  }

  if homes.is_empty() { return none }

  leaders = group_leaders(together, place_count)
  (a, b) = try find_clash(homes, home => leaders[home.place])
  (a.place, b.place)
}

// Returns two different homes that have the same key, if there are any.
pub fn find_clash(homes: [Home], key: pure fn(Home) -> Int) -> (Home, Home)? {
  claim if result is some((a, b)) {
    homes.has(a) and homes.has(b) and a != b and key(a) == key(b)
  } else {
    every a in homes {
      every b in homes { a == b or key(a) != key(b) }
    }
  }

  var firsts = Map<Int, Home>()
  for at, home in homes {
    invariant every earlier in homes[..at] { firsts.get(key(earlier)) == earlier }
    invariant every known, first in firsts { homes.has(first) and key(first) == known }

    first = firsts.get_or_insert(key(home), home)
    if first != home { return (first, home) }
  }

  none
}
