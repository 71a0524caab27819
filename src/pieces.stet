// The rules of a division, restated for one part at a time. This module is only for proofs.
//
// A step or a cut changes two parts and leaves the rest, so it only has to answer for those two.

import ./problem { Problem }
import ./rules {
  covers_places, is_balanced, is_connected, keeps_groups, keeps_homes, obeys_all_but_homes,
  no_border_joins_sides, no_part_is_split, uses_every_part, weight_of,
}

part proofs/parts

// Whether `members` lists each part's places, once each.
pub spec fn are_members(parts: [Int], members: [List<Int>]) -> Bool {
  (every place, part in parts { 0 <= part < members.size and members[part].has(place) })
    and every part, places in members {
      places.all_distinct(place => place) and every place in places { parts.get(place) == part }
    }
}

// These places could be one part of a division, homes aside.
pub spec fn is_part(problem: Problem, places: [Int]) -> Bool {
  places.size > 0 and is_piece(problem, places) and is_allowed(problem, weight_in(problem, places))
}

pub spec fn is_piece(problem: Problem, places: [Int]) -> Bool {
  hangs_together(problem, places) and holds_groups_whole(problem, places)
}

// The places can't be split into two sides without some border between them joining the sides.
pub spec fn hangs_together(problem: Problem, places: [Int]) -> Bool {
  every sides: [Int] {
    if no_inner_border_joins_sides(problem, places, sides) { are_on_one_side(places, sides) }
  }
}

pub spec fn no_inner_border_joins_sides(problem: Problem, places: [Int], sides: [Int]) -> Bool {
  every (a, b) in problem.borders {
    if places.has(a) and places.has(b) { sides.get(a) == sides.get(b) }
  }
}

pub spec fn are_on_one_side(places: [Int], sides: [Int]) -> Bool {
  every a in places {
    every b in places { sides.get(a) == sides.get(b) }
  }
}

pub spec fn holds_groups_whole(problem: Problem, places: [Int]) -> Bool {
  every group in problem.together {
    every a in group {
      every b in group { places.has(a) == places.has(b) }
    }
  }
}

pub spec fn weight_in(problem: Problem, places: [Int]) -> Int {
  places.sum(place => problem.weights.get(place) else 0)
}

pub spec fn homes_in(problem: Problem, places: [Int]) -> Int {
  places.count(place => problem.is_home(place))
}

pub spec fn has_one_home_at_most(problem: Problem, places: [Int]) -> Bool {
  every a in places {
    every b in places { a == b or not problem.is_home(a) or not problem.is_home(b) }
  }
}

pub spec fn is_allowed(problem: Problem, weight: Int) -> Bool {
  problem.allowed.lightest <= weight <= problem.allowed.heaviest
}

pub spec fn touch(problem: Problem, these: [Int], those: [Int]) -> Bool {
  any (a, b) in problem.borders {
    (these.has(a) and those.has(b)) or (these.has(b) and those.has(a))
  }
}

// Whether each of the places is in exactly one of the two lists, and nothing else is.
pub spec fn is_shared_out(places: [Int], these: [Int], those: [Int]) -> Bool {
  these.all_distinct(place => place)
    and those.all_distinct(place => place)
    and (every place in places { these.has(place) or those.has(place) })
    and (every place in these { places.has(place) and not those.has(place) })
    and every place in those { places.has(place) }
}

pub proof fn division_is_its_parts(problem: Problem, parts: [Int], members: [List<Int>]) {
  require parts.size == problem.weights.size,
    members.size == problem.part_count,
    are_members(parts, members)
  claim obeys_all_but_homes(problem, parts) == every places in members { is_part(problem, places) }
  claim keeps_homes(problem, parts)
    == every home in problem.homes { members[home.part].has(home.place) }

  prove uses_every_part(problem, parts) == every places in members { places.size > 0 }

  groups_go_by_parts(problem, parts, members)
  balance_goes_by_parts(problem, parts, members)
  if is_connected(problem, parts) {
    prove every part, places in members { hangs_together(problem, places) } by {
      connected_part_hangs_together(problem, parts, members, part)
    }
  } else {
    parts_hang_together(problem, parts, members)
  }
}

pub proof fn touching_pieces_merge(problem: Problem, these: [Int], those: [Int]) {
  require is_piece(problem, these), is_piece(problem, those), touch(problem, these, those)
  claim is_piece(problem, these + those)
}
