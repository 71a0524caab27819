// An assignment of places to parts that's being worked on. Unlike a Division, it needn't obey the
// rules.

part proofs/drafting

import graph { Graph }
import ./groups { group_leaders, no_group_is_split }
import ./hubs { max_ordinary_neighbors }
import ./members { members_of, places_in }
import ./pieces {
  are_members, are_on_one_side, groups_go_by_parts, hangs_together, has_one_home_at_most, is_part,
  holds_groups_whole, is_piece, is_shared_out, no_inner_border_joins_sides, touch,
}
import ./problem { Problem }
import ./region { Region, are_home_nodes }
import ./rules { keeps_groups, keeps_homes }
import ./tree { Edge, connects, no_edge_joins_sides, two_way_graph }

pub type Draft {
  pub readonly problem: Frozen<Problem>,
  neighbors: Graph,
  leaders: List<Size>,  // The lowest place that each place must stay with, which may be itself.
  is_home: List<Bool>,
  pub readonly parts: List<Int>,
  pub readonly members: List<List<Int>>,
  nodes: List<u32>,  // Scratch space, for each place's number in the latest region.
}
  claim @parts.size == @problem.weights.size and @members.size == @problem.part_count
  claim are_members(@parts, @members) and @nodes.size == @parts.size
  claim are_neighbors(@problem.value, @neighbors) and are_leaders(@problem.value, @leaders)
  claim are_home_flags(@problem.value, @is_home)
  claim every method { identical(@problem, old @problem) }

pub fn Draft.new(problem: Frozen<Problem>, take parts: List<Int>) -> Draft {
  proved require parts.size == problem.weights.size
  proved require every part in parts { 0 <= part < problem.part_count }
  claim result.parts == old parts and identical(result.problem, problem)
  claim every part, places in result.members {
    places == places_in(result.parts, part, result.parts.size)
  }

  leaders = group_leaders(problem.together, problem.place_count())
  proof leaders_stand_for_groups(problem.value, leaders)

  members = members_of(parts, problem.part_count)
  Draft {
    problem,
    neighbors: two_way_graph(problem.place_count(), problem.borders),
    leaders,
    is_home: home_flags(problem.value),
    parts,
    members,
    nodes: List.filled(problem.place_count(), u32(0)),
  }
}

spec fn are_neighbors(problem: Problem, neighbors: Graph) -> Bool {
  neighbors.node_count == problem.weights.size
    and (every (a, b) in problem.borders { neighbors.has_edge(a, u32(b)) })
    and every a in 0..neighbors.node_count {
      every b: u32 {
        if neighbors.has_edge(a, b) {
          problem.borders.has((a, Int(b))) or problem.borders.has((Int(b), a))
        }
      }
    }
}

// A group's places have one leader, and no place has to follow one that no group ties it to.
spec fn are_leaders(problem: Problem, leaders: [Size]) -> Bool {
  leaders.size == problem.weights.size
    and (every place, leader in leaders { leader <= place })
    and (every group in problem.together {
      every place in group { leaders[place] == leaders[group[0]] }
    })
    and every places: [Int] {
      holds_groups_whole(problem, places) == follows_leaders(leaders, places)
    }
}

spec fn follows_leaders(leaders: [Size], places: [Int]) -> Bool {
  every place, leader in leaders { places.has(place) == places.has(leader) }
}

pub fn home_flags(problem: Problem) -> List<Bool> {
  claim are_home_flags(problem, result)

  var flags = List.filled(problem.place_count(), false)
  for home in problem.homes { flags[home.place] = true }

  flags
}

pub spec fn are_home_flags(problem: Problem, flags: [Bool]) -> Bool {
  flags.size == problem.weights.size
    and every place, flag in flags { flag == problem.is_home(place) }
}

pub spec fn Draft.places_of(self, chosen: [Int]) -> [Int] {
  require every part in chosen { 0 <= part < @members.size }

  chosen.flat_map(part => @members[part])
}

// Merges the chosen parts into a region, whose places are their members in turn.
pub fn Draft.region(edit self, chosen: [Int]) -> Region {
  proved require chosen.all_distinct(part => part)
    and every part in chosen { 0 <= part < @members.size }
  proved require @places_of(chosen).size > 0 and is_piece(@problem.value, @places_of(chosen))
  claim @parts == old @parts and @members == old @members
  claim result.places == @places_of(chosen) and result.lies_in(@problem.value)
  claim has_borders(@problem.value, result.places, result.places.size, result.borders)
  claim result.group_borders == result.borders.filter(
    ((a, b)) => @leaders.get(result.places[a]) == @leaders.get(result.places[b])
  )

  places = chosen.flat_map(part => @members[part])
  proof lists_chosen_places(self, chosen)
  for node, place in places {
    invariant is_numbering(@nodes, places[..node])

    @nodes[place] = u32(node)
  }

  prove follows_leaders(@leaders, places)
  var region = Region {
    places,
    weights: places.map(place => @problem.weights[place]),
    homes: @homes_among(places),
  }

  for done, place in places {
    invariant are_ties(@leaders, places, done, region.ties)
    invariant are_borders(@problem.value, places, region.borders)
    invariant has_borders(@problem.value, places, done, region.borders)
    invariant region.group_borders
      == region.borders.filter(((a, b)) => @leaders.get(places[a]) == @leaders.get(places[b]))

    leader = @leaders[place]
    prove places.has(leader)
    if leader != place { region.ties.push((@nodes[leader], @nodes[place])) }

    neighbors = @neighbors.successors(place)
    if neighbors.size > max_ordinary_neighbors { region.may_have_hub = true }
    for at, neighbor in neighbors {
      invariant are_borders(@problem.value, places, region.borders)
      invariant has_borders(@problem.value, places, done, region.borders)
      invariant every earlier in neighbors[..at] {
        if earlier > place and places.has(earlier) {
          region.borders.has((@nodes[place], @nodes[earlier]))
        }
      }

      invariant region.group_borders
        == region.borders.filter(((a, b)) => @leaders.get(places[a]) == @leaders.get(places[b]))

      prove @neighbors.has_edge(place, neighbor)
      if neighbor < place or not chosen.has(@parts[neighbor]) { continue }
      prove places.has(neighbor) and @problem.borders.has((place, Int(neighbor)))
      border = (@nodes[place], @nodes[neighbor])
      region.borders.push(border)
      if @leaders[neighbor] == leader { region.group_borders.push(border) }
    }

    prove every high in places {
      if @problem.borders.has((place, high)) { neighbors.has(u32(high)) }
    }
  }

  proof borders_connect(@problem.value, places, @nodes, region.borders)
  prove every side: [Int] {
    if every place in side { places.has(place) } {
      holds_groups_whole(@problem.value, side) == region.has_ties_within(side)
    }
  } by {
    ties_hold_groups(@problem.value, @leaders, region, side)
  }

  region
}

// The positions of those places that are homes.
fn Draft.homes_among(self, places: [Int]) -> List<Int> {
  claim are_home_nodes(@problem.value, places, result)

  if @problem.homes.is_empty() { return [] }
  List.filled_by(places.size, node => Int(node)).filter(node => @is_home[places[node]])
}

// Shares out the places of two parts between them in another way.
pub fn Draft.reassign(
  edit self,
  first: Int,
  take these: List<Int>,
  second: Int,
  take those: List<Int>,
) {
  proved require 0 <= first < @members.size and 0 <= second < @members.size and first != second
  proved require is_shared_out(@members[first] + @members[second], these, those)
  claim @members == (old @members).with_item_at(first, old these).with_item_at(second, old those)

  assign(edit @parts, these, first)
  assign(edit @parts, those, second)
  @members[first] = these
  @members[second] = those
}

// Whether the parts obey every rule, apart from which has which number.
pub spec fn Draft.is_finished(self) -> Bool {
  every places in @members {
    is_part(@problem.value, places) and has_one_home_at_most(@problem.value, places)
  }
}

// Renumbers the parts so that each home is in its own.
pub fn Draft.number_by_homes(edit self) {
  proved require @is_finished()
  claim @is_finished() and keeps_homes(@problem.value, @parts)

  for done, home in copy @problem.homes {
    invariant @is_finished() and identical(@problem, old @problem)
    invariant every earlier in @problem.homes[..done] { @parts[earlier.place] == earlier.part }

    holder = @parts[home.place]
    if holder != home.part {
      @reassign(home.part, @members[holder], holder, @members[home.part])
    }
  }
}

fn assign(edit parts: List<Int>, places: [Int], part: Int) {
  claim parts.size == old parts.size
  claim every place, now in parts {
    now == if places.has(place) { part } else { (old parts)[place] }
  }

  for place in places { parts[place] = part }
}

// The part across each border that leaves this one.
pub fn Draft.parts_beside(self, part: Int) -> List<Int> {
  claim every other in result { @are_beside(part, other) }

  var beside = List<Int>()
  for place in @members[part] {
    invariant every other in beside { @are_beside(part, other) }

    for neighbor in @neighbors.successors(place) {
      prove @neighbors.has_edge(place, neighbor)
      if @parts[neighbor] != part { beside.push(@parts[neighbor]) }
    }
  }

  beside
}

pub spec fn Draft.are_beside(self, first: Int, second: Int) -> Bool {
  0 <= first < @members.size
    and 0 <= second < @members.size
    and first != second
    and touch(@problem.value, @members[first], @members[second])
}

// Whether these are the places of one part, and then of one that's beside it.
pub spec fn Draft.are_two_neighbors(self, places: [Int]) -> Bool {
  any first, these in @members {
    any second, those in @members { @are_beside(first, second) and places == these + those }
  }
}

pub fn Draft.separates_a_group(self) -> Bool {
  claim result != keeps_groups(@problem.value, @parts)
  claim if not result {
    every places in @members { holds_groups_whole(@problem.value, places) }
  }

  proof groups_go_by_parts(@problem.value, @parts, @members)

  for place, leader in @leaders {
    if @parts[place] != @parts[leader] { return true }
  }

  false
}
