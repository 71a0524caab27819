// Why a division can't be ranked among the draws of a problem.

import ./division { Division }
import ./problem { Problem, has_same_borders }
import ./rules { first_without_home, keeps_homes }

// The cases are in the order that they're checked. The last is a home of the draws' problem that
// the division has in another part, and the rest are what differs between the two problems.
pub type Mismatch = place_count | weights | borders | part_count | homes

Mismatch is Shown {
  fn text(self) -> Text {
    between = "between the division's problem and the draws'"
    match self {
      :place_count => "the number of places differs {between}"
      :weights => "the weights differ {between}"
      :borders => "the borders differ {between}"
      :part_count => "the number of parts differs {between}"
      :homes => "a home of the draws' problem isn't in its own part in the division"
    }
  }
}

// Fails with the first thing that keeps the division from being ranked.
pub fn check(given: Division, drawn: Problem) fails Mismatch {
  claim if first_difference(given.problem.value, drawn) is some(difference) {
    fails Mismatch(mismatch) and mismatch == difference
  } else if not keeps_homes(drawn, given.parts) {
    fails Mismatch(:homes)
  } else {
    succeeds
  }

  if compare(given.problem.value, drawn) is some(difference) { fail difference }
  if first_without_home(drawn, given.parts) is not none { fail :homes }
}

// The part of the check that doesn't need a division.
pub fn compare(given: Problem, drawn: Problem) -> Mismatch? {
  claim result == first_difference(given, drawn)

  if given.place_count() != drawn.place_count() { return :place_count }
  if given.weights != drawn.weights { return :weights }

  // The lists are nearly always in the same order, which saves making the sets.
  if given.borders != drawn.borders and Set.of(given.borders) != Set.of(drawn.borders) {
    return :borders
  }

  if given.part_count != drawn.part_count { return :part_count }
  none
}

pub spec fn first_difference(given: Problem, drawn: Problem) -> Mismatch? {
  if given.weights.size != drawn.weights.size { return :place_count }
  if given.weights != drawn.weights { return :weights }
  if not has_same_borders(given.borders, drawn.borders) { return :borders }
  if given.part_count != drawn.part_count { return :part_count }
  none
}

// A problem that's stated again is comparable, whatever the order, direction or repeats of its
// borders. Problem.new claims the first two conditions of the lists that it's given.
pub proof fn listing_of_borders_is_ignored(
  problem: Problem,
  listed: [(Int, Int)],
  restated: Problem,
  relisted: [(Int, Int)],
) {
  require has_same_borders(problem.borders, listed), has_same_borders(restated.borders, relisted)
  require every (a, b) in listed { a == b or relisted.has((a, b)) or relisted.has((b, a)) }
  require every (a, b) in relisted { a == b or listed.has((a, b)) or listed.has((b, a)) }
  require problem.weights == restated.weights, problem.part_count == restated.part_count
  claim problem.is_comparable_to(restated)
}
