// Why a draft's regions are true to the problem, and its lists stay in step.

part of draft

// Whether `nodes` gives each of the places its position among them.
spec fn is_numbering(nodes: [u32], places: [Int]) -> Bool {
  every node, place in places { 0 <= place < nodes.size and nodes[place] == node }
}

// Whether each of the edges is a border between two of the places.
spec fn are_borders(problem: Problem, places: [Int], edges: [Edge]) -> Bool {
  every (a, b) in edges {
    a < places.size and b < places.size and problem.borders.has((places[a], places[b]))
  }
}

// Whether the edges have every border that runs up from one of the first `done` places to another
// place.
spec fn has_borders(problem: Problem, places: [Int], done: Int, edges: [Edge]) -> Bool {
  every a, low in places {
    every b, high in places {
      if a < done and problem.borders.has((low, high)) {
        any edge in edges { edge.0 == a and edge.1 == b }
      }
    }
  }
}

// Whether the edges join just the first `done` places to their leaders.
spec fn are_ties(leaders: [Size], places: [Int], done: Int, edges: [Edge]) -> Bool {
  (every (a, b) in edges {
    a < places.size and b < places.size and leaders.get(places[b]) == places[a]
  })
    and every node, place in places {
      if node < done and leaders.get(place) != place {
        any edge in edges { edge.1 == node }
      }
    }
}

proof fn borders_connect(problem: Problem, places: [Int], nodes: [u32], edges: [Edge]) {
  require hangs_together(problem, places),
    is_numbering(nodes, places),
    nodes.size == problem.weights.size
  require has_borders(problem, places, places.size, edges)
  claim connects(edges, places.size)

  prove every sides: [Int] {
    if no_edge_joins_sides(edges, sides) {
      every node in 0..places.size { sides.get(node) == sides.get(0) }
    }
  } by {
    strays = nodes.map(node => Int(sides.get(node) != sides.get(0)))
    prove every a, low in places {
      every b, high in places {
        if problem.borders.has((low, high)) { sides.get(a) == sides.get(b) }
      }
    }

    prove no_inner_border_joins_sides(problem, places, strays)
    prove are_on_one_side(places, strays)
    prove every node, place in places { strays.get(place) == strays.get(places[0]) }
    prove every node, place in places { sides.get(node) == sides.get(0) }
  }
}

// The conditions are what group_leaders claims.
proof fn leaders_stand_for_groups(problem: Problem, leaders: [Size]) {
  require leaders.size == problem.weights.size, every place, leader in leaders { leader <= place }
  require every group in problem.together {
    every place in group { leaders[place] == leaders[group[0]] }
  }

  require every sides: [Int] {
    if no_group_is_split(problem.together, sides) {
      every place, leader in leaders { sides.get(place) == sides.get(leader) }
    }
  }

  claim are_leaders(problem, leaders)

  prove every places: [Int] {
    if holds_groups_whole(problem, places) { follows_leaders(leaders, places) }
  } by {
    sides = range_list(0, leaders.size).map(place => Int(places.has(place)))
    prove no_group_is_split(problem.together, sides)
  }
}

proof fn ties_hold_groups(problem: Problem, leaders: [Size], region: Region, side: [Int]) {
  require are_leaders(problem, leaders), side.size <= 1 << 48
  require every place in side { region.places.has(place) }
  require every place in region.places { 0 <= place < leaders.size }
  require are_ties(leaders, region.places, region.places.size, region.ties)
  require follows_leaders(leaders, region.places)
  claim follows_leaders(leaders, side) == region.has_ties_within(side)
}

proof fn lists_chosen_places(draft: Draft, chosen: [Int]) {
  require chosen.all_distinct(part => part), every part in chosen { 0 <= part < draft.members.size }

  spec places = draft.places_of(chosen)
  claim places.all_distinct(place => place) and places.size <= draft.parts.size
  claim every place in places { 0 <= place < draft.parts.size }
  claim every place, part in draft.parts { places.has(place) == chosen.has(part) }

  if chosen.last() is some(last) {
    earlier = chosen[..chosen.size - 1]
    lists_chosen_places(draft, earlier)
    prove places == draft.places_of(earlier) + draft.members[last]
    prove places.all_distinct(place => place)
    pigeonhole_in_range(places, place => place, 0, draft.parts.size)
  }
}
