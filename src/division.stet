// One way to divide a problem's places. Only this module can make one, and it checks each.

import ./members { members_of }
import ./problem { Problem }
import ./renumbering { MapMismatch, follows_order, numbers_after }
import ./rules {
  Flaw, covers_places, is_balanced, is_connected, is_division, keeps_groups, keeps_homes,
  uses_every_part, weight_of,
}

// `parts[place]` is the part that a place belongs to. Parts are numbered from 0.
pub type Division { pub readonly problem: Frozen<Problem>, pub readonly parts: List<Int> }
  claim is_division(@problem.value, @parts)

pub fn Division.new(take problem: Problem, take parts: List<Int>) -> Division fails Flaw {
  claim succeeds == is_division(old problem, old parts)
  claim if succeeds {
    result.parts == old parts and identical(result.problem.value, old problem)
  }

  rules.check(problem, parts)
  Division { problem: Frozen.of(problem), parts }
}

// Returns another division of the same problem, without copying the problem.
pub fn Division.with_parts(self, take parts: List<Int>) -> Division fails Flaw {
  claim succeeds == is_division(@problem.value, old parts)
  claim if succeeds {
    result.parts == old parts and identical(result.problem, @problem)
  }

  rules.check(@problem.value, parts)
  Division { problem: @problem, parts }
}

// The places of each part, in ascending order.
pub fn Division.members(self) -> List<List<Int>> {
  claim result.size == @problem.part_count
  claim every part, places in result {
    places == range_list(0, @parts.size).filter(place => @parts[place] == part)
  }

  members_of(@parts, @problem.part_count)
}

pub fn Division.part_weights(self) -> List<Int> {
  claim result.size == @problem.part_count
  claim every part, weight in result { weight == weight_of(@problem.weights, @parts, part) }

  rules.part_weights(@problem.value, @parts)
}

// How many borders lie between two parts. This is the usual score for shape, since compact parts
// cut few borders.
pub fn Division.cut_border_count(self) -> Int {
  claim result == @problem.borders.size - @problem.borders.count(((a, b)) => @parts[a] == @parts[b])
  claim if @problem.part_count == 1 { result == 0 }

  @problem.borders.count(((a, b)) => @parts[a] != @parts[b])
}

// Returns this division with its parts numbered after those of `map`, whose problem only needs as
// many places and parts. A part with a home keeps its number. The rest are paired with the free
// numbers by the most shared weight, then the most shared places, then the lower number, and then
// the part with the lowest place.
pub fn Division.renumbered_after(self, map: Division) -> Division fails MapMismatch {
  claim if @parts.size != map.parts.size {
    fails MapMismatch(:place_count)
  } else if @problem.part_count != map.problem.part_count {
    fails MapMismatch(:part_count)
  } else {
    succeeds
  }

  claim if succeeds {
    follows_order(@problem.value, shape_of(self), map.parts, result.parts)
  }

  // No work moves between parts.
  claim if succeeds {
    result.is_same_as(self) and identical(result.problem, @problem)
  }

  claim Division.with_parts never failed _

  // The old numbers are only seen through the shape, which the next two lemmas rely on.
  claim if succeeds {
    result.parts == numbers_after(@problem.value, shape_of(self), map.parts)
  }

  if @parts.size != map.parts.size { fail :place_count }
  if @problem.part_count != map.problem.part_count { fail :part_count }

  parts = numbers_after(@problem.value, shape_of(self), map.parts)
  proof new_numbers_obey_rules(self, parts)
  @with_parts(parts) catch flaw { panic("renumbering broke a rule: {flaw}") }
}

pub proof fn old_numbers_are_ignored(division: Division, other: Division, map: Division) {
  require identical(division.problem.value, other.problem.value), division.is_same_as(other)
  claim if division.renumbered_after(map) returns first
      and other.renumbered_after(map) returns second {
    first.parts == second.parts
  }

  shapes_tell_apart(shape_of(division), division, shape_of(other), other)
}

pub proof fn renumbering_again_changes_nothing(division: Division, map: Division) {
  claim if division.renumbered_after(map) returns once
      and once.renumbered_after(map) returns twice {
    twice.parts == once.parts
  }
}

proof fn new_numbers_obey_rules(division: Division, parts: [Int]) {
  spec problem = division.problem.value

  require covers_places(problem, parts), keeps_homes(problem, parts)
  require every a in 0..parts.size {
    every b in 0..parts.size {
      (parts[a] == parts[b]) == (division.parts[a] == division.parts[b])
    }
  }

  claim is_division(problem, parts)

  // There are as many parts as numbers, so every number is used.
  pigeonhole_in_range(
    range_list(0, problem.part_count),
    part => parts.get(division.parts.find(part) else 0) else 0,
    0,
    problem.part_count,
  )
  prove uses_every_part(problem, parts)
  prove is_connected(problem, parts)
  prove keeps_groups(problem, parts)
  prove every place in 0..parts.size {
    weight_of(problem.weights, parts, parts[place])
      == weight_of(problem.weights, division.parts, division.parts[place])
  } by {
    same_places_weigh_the_same(
      problem.weights,
      parts,
      parts[place],
      division.parts,
      division.parts[place],
    )
  }

  prove is_balanced(problem, parts)
}

proof fn same_places_weigh_the_same(
  weights: [Int],
  these: [Int],
  this: Int,
  those: [Int],
  that: Int,
) {
  require every place in 0..weights.size {
    (these.get(place) == this) == (those.get(place) == that)
  }

  claim weight_of(weights, these, this) == weight_of(weights, those, that)

  if weights.size > 0 {
    same_places_weigh_the_same(weights[..weights.size - 1], these, this, those, that)
  }
}

// Whether the same places share a part in both, however the parts are numbered.
pub spec fn Division.is_same_as(self, other: Division) -> Bool {
  @parts.size == other.parts.size and every a in 0..@parts.size {
    every b in 0..@parts.size {
      (@parts[a] == @parts[b]) == (other.parts[a] == other.parts[b])
    }
  }
}

// Names each place's part by the lowest place in it, which doesn't depend on how parts are
// numbered.
pub fn shape_of(division: Division) -> List<Int> {
  claim is_shape(result, division.parts)

  members = division.members()
  division.parts.map(part => members[part][0])
}

pub spec fn is_shape(shape: [Int], parts: [Int]) -> Bool {
  shape.size == parts.size and every place, lowest in shape {
    0 <= lowest < parts.size
      and parts[lowest] == parts[place]
      and every earlier in 0..lowest { parts[earlier] != parts[place] }
  }
}

pub proof fn shapes_tell_apart(
  shape: [Int],
  division: Division,
  other_shape: [Int],
  other: Division,
) {
  require is_shape(shape, division.parts), is_shape(other_shape, other.parts)
  claim (shape == other_shape) == division.is_same_as(other)
}
