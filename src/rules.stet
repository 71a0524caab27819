// The rules that every division obeys, and the check that applies them.
//
// The check reads only what the caller stated, and shares no code with the search or the sampler.

import graph { UnionFind }
import ./balance { is_within_tolerance }
import ./problem { Problem }

// Why a list of parts isn't a division.
pub type Flaw =
  | wrong_place_count(Int)
  | place_has_no_part(Int)
  | empty_part(Int)
  | disconnected_part(Int)
  | unbalanced_part(Int)
  | separated_group(Int)
  | part_lacks_home(Int)

Flaw is Shown {
  fn text(self) -> Text {
    match self {
      :wrong_place_count(count) => "there must be one entry for each place, but there are {count}"
      :place_has_no_part(place) => "place {place} is in a part that doesn't exist"
      :empty_part(part) => "part {part} has no places"
      :disconnected_part(part) => "part {part} isn't connected"
      :unbalanced_part(part) => "the weight of part {part} is outside the tolerance"
      :separated_group(group) => "the places of group {group} must stay together, but are separated"
      :part_lacks_home(part) => "the home of part {part} is in another part"
    }
  }
}

// Here and below, `parts[place]` is the part that a place belongs to.
pub spec fn is_division(problem: Problem, parts: [Int]) -> Bool {
  obeys_all_but_homes(problem, parts) and keeps_homes(problem, parts)
}

pub spec fn obeys_all_but_homes(problem: Problem, parts: [Int]) -> Bool {
  covers_places(problem, parts)
    and uses_every_part(problem, parts)
    and is_connected(problem, parts)
    and is_balanced(problem, parts)
    and keeps_groups(problem, parts)
}

// Fails with the first flaw that it finds.
pub fn check(problem: Problem, parts: [Int]) fails Flaw {
  claim succeeds == is_division(problem, parts)

  // A home is only blamed when nothing else is wrong, and then it's that of the lowest part.
  claim if fails Flaw(:part_lacks_home(part)) {
    obeys_all_but_homes(problem, parts) and is_first_without_home(problem, parts, part)
  }

  check_cover(problem, parts)
  check_every_part_used(problem, parts)
  check_connected(problem, parts)
  check_balance(problem, parts)
  check_groups(problem, parts)
  if first_without_home(problem, parts) is some(part) { fail :part_lacks_home(part) }
}

pub spec fn covers_places(problem: Problem, parts: [Int]) -> Bool {
  parts.size == problem.weights.size and every part in parts { 0 <= part < problem.part_count }
}

fn check_cover(problem: Problem, parts: [Int]) fails Flaw {
  claim succeeds == covers_places(problem, parts)

  if parts.size != problem.place_count() { fail :wrong_place_count(parts.size) }
  for place, part in parts {
    if not 0 <= part < problem.part_count { fail :place_has_no_part(place) }
  }
}

pub spec fn uses_every_part(problem: Problem, parts: [Int]) -> Bool {
  every part in 0..problem.part_count { parts.has(part) }
}

fn check_every_part_used(problem: Problem, parts: [Int]) fails Flaw {
  claim succeeds == uses_every_part(problem, parts)

  used = Set.of(parts)
  for part in 0..problem.part_count {
    if not used.has(part) { fail :empty_part(part) }
  }
}

// No part can be split into two sides without some border of the part joining them.
pub spec fn is_connected(problem: Problem, parts: [Int]) -> Bool {
  every sides: [Int] {
    if no_border_joins_sides(problem.borders, parts, sides) { no_part_is_split(parts, sides) }
  }
}

pub spec fn no_border_joins_sides(borders: [(Int, Int)], parts: [Int], sides: [Int]) -> Bool {
  every (a, b) in borders {
    if parts.get(a) == parts.get(b) { sides.get(a) == sides.get(b) }
  }
}

pub spec fn no_part_is_split(parts: [Int], sides: [Int]) -> Bool {
  every a in 0..parts.size {
    every b in 0..parts.size {
      if parts[a] == parts[b] { sides.get(a) == sides.get(b) }
    }
  }
}

fn check_connected(problem: Problem, parts: [Int]) fails Flaw {
  proved require covers_places(problem, parts)
  claim succeeds == is_connected(problem, parts)

  pieces = connected_pieces(problem, parts)
  var piece_of_part = Map<Int, Int>()
  for place, part in parts {
    invariant every earlier in 0..place { piece_of_part.get(parts[earlier]) == pieces[earlier] }
    invariant every known, piece in piece_of_part {
      any earlier in 0..place { parts[earlier] == known and pieces[earlier] == piece }
    }

    if piece_of_part.get_or_insert(part, pieces[place]) != pieces[place] {
      fail :disconnected_part(part)
    }
  }
}

// For each place, the lowest place that can be reached from it without leaving its part.
fn connected_pieces(problem: Problem, parts: [Int]) -> List<Int> {
  proved require covers_places(problem, parts)
  claim result.size == parts.size and no_border_joins_sides(problem.borders, parts, result)
  claim every sides: [Int] {
    if no_border_joins_sides(problem.borders, parts, sides) {
      every place, lowest in result { sides.get(place) == sides.get(lowest) }
    }
  }

  var pieces = UnionFind.new()
  for (a, b) in problem.borders {
    invariant every sides: [Int] {
      if no_border_joins_sides(problem.borders, parts, sides) {
        every place in 0..parts.size {
          sides.get(place) == sides.get(pieces.smallest_in_set(place))
        }
      }
    }

    if parts[a] == parts[b] { _ = pieces.union(a, b) }
  }

  pieces.labels(parts.size).map(lowest => Int(lowest))
}

pub spec fn is_balanced(problem: Problem, parts: [Int]) -> Bool {
  every part in 0..problem.part_count {
    weight = weight_of(problem.weights, parts, part)
    is_within_tolerance(weight, problem.weights.sum(), problem.part_count, problem.tolerance)
  }
}

pub spec fn weight_of(weights: [Int], parts: [Int], part: Int) -> Int {
  last = weights.last() else return 0
  place = weights.size - 1
  weight_of(weights[..place], parts, part) + if parts.get(place) == part { last } else { 0 }
}

fn check_balance(problem: Problem, parts: [Int]) fails Flaw {
  proved require covers_places(problem, parts)
  claim succeeds == is_balanced(problem, parts)

  for part, weight in part_weights(problem, parts) {
    if not problem.allowed.has(weight) { fail :unbalanced_part(part) }
  }
}

pub fn part_weights(problem: Problem, parts: [Int]) -> List<Int> {
  proved require covers_places(problem, parts)
  claim result.size == problem.part_count
  claim every part, weight in result {
    weight == weight_of(problem.weights, parts, part) and 0 <= weight <= problem.weights.sum()
  }

  var totals = List.filled(problem.part_count, 0)
  for place, weight in problem.weights { totals[parts[place]] += weight }

  totals
}

pub spec fn keeps_groups(problem: Problem, parts: [Int]) -> Bool {
  every group in problem.together {
    every a in group {
      every b in group { parts.get(a) == parts.get(b) }
    }
  }
}

fn check_groups(problem: Problem, parts: [Int]) fails Flaw {
  proved require covers_places(problem, parts)
  claim succeeds == keeps_groups(problem, parts)

  for at, group in problem.together {
    if group.any(place => parts[place] != parts[group[0]]) { fail :separated_group(at) }
  }
}

pub spec fn keeps_homes(problem: Problem, parts: [Int]) -> Bool {
  every home in problem.homes { parts.get(home.place) == home.part }
}

// The lowest part whose home is in another part, if there is one.
pub fn first_without_home(problem: Problem, parts: [Int]) -> Int? {
  proved require parts.size == problem.weights.size
  claim (result is none) == keeps_homes(problem, parts)
  claim if result is some(part) { is_first_without_home(problem, parts, part) }

  for home in problem.homes {
    if parts[home.place] != home.part { return home.part }
  }

  none
}

spec fn is_first_without_home(problem: Problem, parts: [Int], part: Int) -> Bool {
  (any home in problem.homes { home.part == part and parts.get(home.place) != part })
    and every home in problem.homes { home.part >= part or parts.get(home.place) == home.part }
}
