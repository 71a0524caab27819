// One way to divide a problem's places. Only this module can make one, and it checks each.

import ./problem { Problem }
import ./rules { Flaw, is_division }

// `parts[place]` is the part that a place belongs to. Parts are numbered from 0.
pub type Division { pub readonly problem: Frozen<Problem>, pub readonly parts: List<Int> }
  claim is_division(@problem.value, @parts)

pub fn Division.new(take problem: Problem, take parts: List<Int>) -> Division fails Flaw {
  claim succeeds == is_division(old problem, old parts)
  claim if succeeds {
    result.parts == old parts and identical(result.problem.value, old problem)
  }

  rules.check(problem, parts)
  Division { problem: Frozen.of(problem), parts }
}

// Returns another division of the same problem, without copying the problem.
pub fn Division.with_parts(self, take parts: List<Int>) -> Division fails Flaw {
  claim succeeds == is_division(@problem.value, old parts)
  claim if succeeds {
    result.parts == old parts and identical(result.problem, @problem)
  }

  rules.check(@problem.value, parts)
  Division { problem: @problem, parts }
}

// The places of each part, in ascending order.
pub fn Division.members(self) -> List<List<Int>> {
  var members = List.filled(@problem.part_count, List<Int>())
  for place, part in @parts { members[part].push(place) }
  members
}

pub fn Division.part_weights(self) -> List<Int> { rules.part_weights(@problem.value, @parts) }

// How many borders lie between two parts. This is the usual score for shape, since compact parts
// cut few borders.
pub fn Division.cut_border_count(self) -> Int {
  @problem.borders.count(((a, b)) => @parts[a] != @parts[b])
}
