// Turns a list of each place's part into a list of each part's places.

import ./pieces { are_members }

// Each part's places are in ascending order.
pub fn members_of(parts: [Int], part_count: Size) -> List<List<Int>> {
  proved require every part in parts { 0 <= part < part_count }
  claim result.size == part_count and are_members(parts, result)
  claim every part, places in result { places == places_in(parts, part, parts.size) }

  var members = List.filled(part_count, List<Int>())
  for place, part in parts {
    invariant every each_part, places in members { places == places_in(parts, each_part, place) }

    members[part].push(place)
  }

  members
}

// Those of the first `count` places that are in this part.
pub spec fn places_in(parts: [Int], part: Int, count: Int) -> [Int] {
  range_list(0, count).filter(place => parts.get(place) == part)
}
