// Why each rule of a division can be judged one part at a time.

part of pieces

pub proof fn groups_go_by_parts(problem: Problem, parts: [Int], members: [List<Int>]) {
  require parts.size == problem.weights.size, are_members(parts, members)
  claim keeps_groups(problem, parts)
    == every places in members { holds_groups_whole(problem, places) }
}

proof fn balance_goes_by_parts(problem: Problem, parts: [Int], members: [List<Int>]) {
  require parts.size == problem.weights.size,
    members.size == problem.part_count,
    are_members(parts, members)
  claim is_balanced(problem, parts)
    == every places in members { is_allowed(problem, weight_in(problem, places)) }

  prove every part, places in members {
    weight_of(problem.weights, parts, part) == weight_in(problem, places)
      and 0 <= weight_in(problem, places) <= problem.weights.sum()
  } by {
    weight_of_members(problem, parts, part, places, parts.size)
  }
}

// The same holds of any first places, which gives an induction.
proof fn weight_of_members(problem: Problem, parts: [Int], part: Int, places: [Int], count: Int) {
  require 0 <= count <= parts.size,
    parts.size == problem.weights.size,
    places.all_distinct(place => place)
  require every place in places { 0 <= place < count and parts[place] == part }
  require every place in 0..count { parts[place] != part or places.has(place) }
  decreases count
  claim weight_of(problem.weights[..count], parts, part) == weight_in(problem, places)
  claim 0 <= weight_in(problem, places) <= problem.weights[..count].sum()

  if count == 0 { return }

  if places.find(count - 1) is some(at) {
    weight_of_members(problem, parts, part, places.without(at), count - 1)
  } else {
    weight_of_members(problem, parts, part, places, count - 1)
  }
}

proof fn parts_hang_together(problem: Problem, parts: [Int], members: [List<Int>]) {
  require parts.size == problem.weights.size, are_members(parts, members)
  claim if every places in members { hangs_together(problem, places) } {
    is_connected(problem, parts)
  }
}

pub proof fn connected_part_hangs_together(
  problem: Problem,
  parts: [Int],
  members: [List<Int>],
  part: Int,
) {
  require parts.size == problem.weights.size, are_members(parts, members), 0 <= part < members.size
  require is_connected(problem, parts)
  claim hangs_together(problem, members[part])

  places = members[part]
  prove every sides: [Int] {
    if no_inner_border_joins_sides(problem, places, sides) and places.size > 0 {
      are_on_one_side(places, sides)
    }
  } by {
    // Every other part is put wholly on one side.
    strays = range_list(0, parts.size)
      .map(place => Int(parts.get(place) == part and sides.get(place) != sides.get(places[0])))
    prove no_part_is_split(parts, strays)
  }
}

pub proof fn homes_are_counted(problem: Problem, places: [Int]) {
  require places.all_distinct(place => place)
  claim (homes_in(problem, places) == 0) == every place in places { not problem.is_home(place) }
  claim (homes_in(problem, places) <= 1) == has_one_home_at_most(problem, places)

  if places.size > 0 { homes_are_counted(problem, places[..places.size - 1]) }
}

// If two parts are shared out again with no two homes on one side, and one home stays in its part,
// so does any other.
pub proof fn homes_stay(
  problem: Problem,
  parts: [Int],
  members: [List<Int>],
  first: Int,
  second: Int,
  these: [Int],
  those: [Int],
  anchor: Int,
) {
  require are_members(parts, members), keeps_homes(problem, parts)
  require 0 <= first < members.size, 0 <= second < members.size, first != second

  spec places = members[first] + members[second]

  require is_shared_out(places, these, those)
  require has_one_home_at_most(problem, these), has_one_home_at_most(problem, those)
  require places.has(anchor), these.has(anchor) == members[first].has(anchor)
  require problem.is_home(anchor) or every place in places { not problem.is_home(place) }

  claim every home in problem.homes {
    these.has(home.place) == (home.part == first) and those.has(home.place) == (home.part == second)
  }
}
