// An assignment of places to parts that's being worked on. Unlike a Division, it isn't checked.

import graph { Graph, UnionFind }
import ./problem { Problem }
import ./region { Region }

pub type Draft {
  problem: Frozen<Problem>,
  neighbors: Graph,
  leaders: List<Size>,  // The lowest place that each place must stay with, which may be itself.
  pub readonly parts: List<Int>,
  pub readonly members: List<List<Int>>,
  nodes: List<u32>,  // Scratch space, for each place's number in the latest region.
}

pub fn Draft.new(problem: Frozen<Problem>, take parts: List<Int>) -> Draft {
  var members = List.filled(problem.part_count, List<Int>())
  for place, part in parts { members[part].push(place) }

  Draft {
    problem,
    neighbors: neighbor_graph(problem.value),
    leaders: group_leaders(problem.value),
    parts,
    members,
    nodes: List.filled(problem.place_count(), u32(0)),
  }
}

pub fn neighbor_graph(problem: Problem) -> Graph {
  both_ways = problem.borders + problem.borders.map(((a, b)) => (b, a))
  Graph.from_edges(problem.place_count(), both_ways)
    else panic("a Graph holds at most 2^30 nodes and edges")
}

// Groups that share a place become one.
pub fn group_leaders(problem: Problem) -> List<Size> {
  var groups = UnionFind.new()
  for group in problem.together {
    for place in group { _ = groups.union(group[0], place) }
  }

  groups.labels(problem.place_count())
}

// Merges the chosen parts into a region, whose places are their members in turn. It relies on each
// group being within one part.
pub fn Draft.region(edit self, chosen: [Int]) -> Region {
  claim @parts == old @parts and @members == old @members

  places = chosen.flat_map(part => @members[part])
  for node, place in places { @nodes[place] = u32(node) }

  var region = Region { places, weights: places.map(place => @problem.weights[place]) }
  for place in places {
    leader = @leaders[place]
    if leader != place { region.ties.push((@nodes[leader], @nodes[place])) }

    for neighbor in @neighbors.successors(place) {
      if neighbor < place or not chosen.has(@parts[neighbor]) { continue }
      border = (@nodes[place], @nodes[neighbor])
      region.borders.push(border)
      if @leaders[neighbor] == leader { region.group_borders.push(border) }
    }
  }

  region
}

// Makes these the part's only places. The caller has to assign any that it loses to another part.
pub fn Draft.assign(edit self, part: Int, take places: List<Int>) {
  for place in places { @parts[place] = part }
  @members[part] = places
}

// The part across each border that leaves this one.
pub fn Draft.parts_beside(self, part: Int) -> List<Int> {
  var beside = List<Int>()
  for place in @members[part] {
    for neighbor in @neighbors.successors(place) {
      if @parts[neighbor] != part { beside.push(@parts[neighbor]) }
    }
  }

  beside
}

pub fn Draft.separates_a_group(self) -> Bool {
  for place, leader in @leaders {
    if @parts[place] != @parts[leader] { return true }
  }

  false
}
