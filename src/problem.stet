// What the caller wants divided, and the rules for dividing it.

import ./balance { Tolerance, WeightRange, allowed_weights, is_within_tolerance }
import ./groups { are_tied }
import ./homes { Home, are_in_order, find_clash, find_tied }
import ./mismatch { Mismatch, first_difference }

// Places are numbered from 0, in the order of their weights.
pub type Problem {
  pub readonly weights: List<Int>,
  pub readonly borders: List<(Int, Int)>,  // Each is listed once, with its lower place first.
  pub readonly part_count: Size,
  pub readonly tolerance: Tolerance,
  pub readonly together: List<List<Int>>,
  pub readonly homes: List<Home>,     // Each is listed once, in the order of their parts.
  pub readonly allowed: WeightRange,  // The weights that the tolerance allows a part to have.
}
  claim 1 <= @part_count <= @weights.size
  claim every weight in @weights { weight >= 0 }
  claim @weights.sum() <= Int.max_value()
  claim every border in @borders { 0 <= border.0 < border.1 < @weights.size }
  claim @borders.all_distinct(border => border)
  claim every group in @together {
    every place in group { 0 <= place < @weights.size }
  }
  claim every home in @homes {
    0 <= home.part < @part_count and 0 <= home.place < @weights.size
  }
  claim are_in_order(@homes)
  claim every weight in 0..=@weights.sum() {
    @allowed.has(weight) == is_within_tolerance(weight, @weights.sum(), @part_count, @tolerance)
  }

pub type InvalidProblem =
  | bad_part_count(Int)
  | negative_tolerance
  | negative_weight(Int)
  | total_too_large
  | unknown_place(Int)
  | unknown_home_part(Int)
  | unknown_home_place(Int)
  | part_has_two_homes(Int)
  | home_of_two_parts(Int)
  | homes_together(Int, Int)

InvalidProblem is Shown {
  fn text(self) -> Text {
    match self {
      :bad_part_count(count) =>
        "the number of parts is {count}, but must be from 1 to the number of places"
      :negative_tolerance => "the tolerance is negative"
      :negative_weight(place) => "place {place} has a negative weight"
      :total_too_large => "the total weight doesn't fit in an Int"
      :unknown_place(place) => "a border or a group names place {place}, which doesn't exist"
      :unknown_home_part(part) => "a home names part {part}, which doesn't exist"
      :unknown_home_place(place) => "a home names place {place}, which doesn't exist"
      :part_has_two_homes(part) => "part {part} has two different homes"
      :home_of_two_parts(place) => "place {place} is the home of two parts"
      :homes_together(a, b) =>
        "places {a} and {b} are the homes of different parts, but must stay together"
    }
  }
}

// A border joins two places in both directions. Each list in `together` is a group of places that
// must share a part, whether or not they're neighbors. Any of the parts may have a home.
pub fn Problem.new(
  take weights: List<Int>,
  borders: [(Int, Int)],
  part_count: Int,
  tolerance: Tolerance,
  take together: List<List<Int>> = [],
  homes: [Home] = [],
) -> Problem fails InvalidProblem {
  claim succeeds
    == (is_sound(old weights, borders, part_count, tolerance, old together)
      and are_sound_homes(homes, (old weights).size, part_count, old together))

  claim if succeeds {
    result.weights == old weights and result.together == old together
  }

  claim if succeeds {
    result.part_count == part_count and result.tolerance == tolerance
  }

  claim if succeeds { has_same_borders(result.borders, borders) }
  claim if succeeds { has_same_homes(result.homes, homes) }

  if not 1 <= part_count <= weights.size { fail :bad_part_count(part_count) }
  if tolerance < 0 { fail :negative_tolerance }
  for (a, b) in borders { check_places([a, b], weights.size) }
  for group in together { check_places(group, weights.size) }

  allowed = allowed_weights(total_weight(weights), part_count, tolerance)
  check_homes(homes, weights.size, part_count, together)
  Problem {
    weights,
    borders: distinct_borders(borders),
    part_count,
    tolerance,
    together,
    homes: distinct_homes(homes),
    allowed,
  }
}

pub fn Problem.place_count(self) -> Size { @weights.size }

pub spec fn Problem.is_home(self, place: Int) -> Bool {
  any home in @homes { home.place == place }
}

// Returns the first thing that keeps the two problems' divisions from being compared, if any does.
// Importers can call this, so it stays a method, though the work is in src/mismatch.stet.
pub fn Problem.mismatch(self, other: Problem) -> Mismatch? {
  claim (result is none) == @is_comparable_to(other)
  claim if result is some(difference) { @differs_first_in(other, difference) }

  mismatch.compare(self, other)
}

// Whether a division of one problem can be compared with those of the other. Their tolerances,
// groups and homes may differ.
pub spec fn Problem.is_comparable_to(self, other: Problem) -> Bool {
  @weights == other.weights
    and has_same_borders(@borders, other.borders)
    and @part_count == other.part_count
}

pub spec fn Problem.differs_first_in(self, other: Problem, difference: Mismatch) -> Bool {
  first_difference(self, other) == difference
}

// All that's asked of a problem, apart from its homes. It doesn't have to have a division.
spec fn is_sound(
  weights: [Int],
  borders: [(Int, Int)],
  part_count: Int,
  tolerance: Tolerance,
  together: [List<Int>],
) -> Bool {
  1 <= part_count <= weights.size
    and tolerance >= 0
    and are_sound_weights(weights)
    and (every (a, b) in borders { 0 <= a < weights.size and 0 <= b < weights.size })
    and every group in together {
      every place in group { 0 <= place < weights.size }
    }
}

spec fn are_sound_weights(weights: [Int]) -> Bool {
  weights.sum() <= Int.max_value() and every weight in weights { weight >= 0 }
}

fn check_places(places: [Int], place_count: Size) fails InvalidProblem {
  claim succeeds == every place in places { 0 <= place < place_count }

  for place in places {
    if not 0 <= place < place_count { fail :unknown_place(place) }
  }
}

// All that's asked of the homes. No division has to fit them.
spec fn are_sound_homes(
  homes: [Home],
  place_count: Int,
  part_count: Int,
  together: [List<Int>],
) -> Bool {
  (every home in homes {
    0 <= home.part < part_count and 0 <= home.place < place_count
  })
    and every a in homes {
      every b in homes {
        (a.part == b.part) == (a.place == b.place)
          and (a.place == b.place or not are_tied(together, a.place, b.place))
      }
    }
}

fn check_homes(homes: [Home], place_count: Size, part_count: Int, together: [List<Int>])
    fails InvalidProblem {
  proved require every group in together {
    every place in group { 0 <= place < place_count }
  }

  claim succeeds == are_sound_homes(homes, place_count, part_count, together)

  for home in homes {
    if not 0 <= home.part < part_count { fail :unknown_home_part(home.part) }
    if not 0 <= home.place < place_count { fail :unknown_home_place(home.place) }
  }

  if find_clash(homes, home => home.part) is some((a, _)) { fail :part_has_two_homes(a.part) }
  if find_clash(homes, home => home.place) is some((a, _)) { fail :home_of_two_parts(a.place) }
  if find_tied(homes, together, place_count) is some((a, b)) { fail :homes_together(a, b) }
}

// They're sorted so that the order of the caller's list has no effect on anything.
fn distinct_homes(homes: [Home]) -> List<Home> {
  proved require every a in homes {
    every b in homes { (a.part == b.part) == (a.place == b.place) }
  }

  claim has_same_homes(result, homes) and are_in_order(result)

  Set.of(homes).keys().sorted_by(home => home.part)
}

spec fn has_same_homes(kept: [Home], given: [Home]) -> Bool {
  (every home in kept { given.has(home) }) and every home in given { kept.has(home) }
}

fn total_weight(weights: [Int]) -> Int fails InvalidProblem {
  claim succeeds == are_sound_weights(weights)
  claim if succeeds { result == weights.sum() }

  var total = 0
  for place, weight in weights {
    if weight < 0 { fail :negative_weight(place) }
    total = total.checked_add(weight) else fail :total_too_large
  }

  total
}

// A border that was listed twice would be drawn twice as often, and count twice in a score.
fn distinct_borders(borders: [(Int, Int)]) -> List<(Int, Int)> {
  claim has_same_borders(result, borders) and result.all_distinct(border => border)

  var distinct = Set<(Int, Int)>()
  for at, (a, b) in borders {
    invariant has_same_borders(distinct.keys(), borders[..at])

    if a != b { distinct.add((min(a, b), max(a, b))) }
  }

  distinct.keys()
}

// Whether `kept` joins exactly the pairs of different places that `given` does, lower place first.
pub spec fn has_same_borders(kept: [(Int, Int)], given: [(Int, Int)]) -> Bool {
  (every (a, b) in kept { a < b and (given.has((a, b)) or given.has((b, a))) })
    and every (a, b) in given { a == b or kept.has((min(a, b), max(a, b))) }
}
