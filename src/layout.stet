// The connected pieces that a map is in before any tree is cut, and what each of them holds.

import graph { UnionFind }
import ./balance { WeightRange, is_within, reachable_weights }
import ./draft { Draft, are_home_flags, home_flags }
import ./members { members_of, places_in }
import ./pieces { connected_part_hangs_together, homes_in, is_piece, weight_in }
import ./problem { Problem }
import ./quotas { Totals, are_quotas }
import ./rules { is_connected, no_border_joins_sides, no_part_is_split }

// `numbers[place]` is the piece that a place is in. Pieces are numbered by their lowest places.
pub type Layout {
  pub readonly problem: Frozen<Problem>,
  pub readonly allowed: WeightRange,  // The problem's range, without ends that no part can reach.
  pub readonly numbers: List<Int>,
  pub readonly totals: List<Totals>,
}
  claim is_within(@allowed, @problem.allowed)
  claim are_connected_pieces(@problem.value, @numbers, @totals.size)
  claim every piece, totals in @totals {
    are_totals_of(@problem.value, places_in(@numbers, piece, @numbers.size), totals)
  }

// Each piece has a place, and is connected.
spec fn are_connected_pieces(problem: Problem, numbers: [Int], count: Int) -> Bool {
  numbers.size == problem.weights.size
    and (every number in numbers { 0 <= number < count })
    and (every number in 0..count { numbers.has(number) })
    and is_connected(problem, numbers)
}

spec fn are_totals_of(problem: Problem, places: [Int], totals: Totals) -> Bool {
  totals.weight == weight_in(problem, places) and totals.home_count == homes_in(problem, places)
}

// Makes each island a piece.
pub fn Layout.of_islands(problem: Problem) -> Layout {
  claim identical(result.problem.value, problem)
  claim every (a, b) in problem.borders { result.numbers[a] == result.numbers[b] }

  allowed = reachable_weights(problem.weights, problem.allowed)
  Layout.new(Frozen.of(problem), allowed, List.filled(problem.place_count(), 0))
}

// The pieces that the same map would be in with no borders between these zones.
pub fn Layout.with_zones(self, zones: [Int]) -> Layout {
  require zones.size == @numbers.size
  claim identical(result.problem, @problem)

  Layout.new(@problem, @allowed, zones)
}

fn Layout.new(problem: Frozen<Problem>, allowed: WeightRange, zones: [Int]) -> Layout {
  proved require zones.size == problem.weights.size and is_within(allowed, problem.allowed)
  claim identical(result.problem, problem)
  claim every (a, b) in problem.borders {
    if zones[a] == zones[b] { result.numbers[a] == result.numbers[b] }
  }

  (numbers, count) = number_pieces(problem.value, zones)
  is_home = home_flags(problem.value)
  totals = members_of(numbers, count).map(places => Totals {
    weight: places.sum(place => problem.weights[place]),
    place_count: places.size,
    home_count: count_homes(problem.value, is_home, places),
  })

  Layout { problem, allowed, numbers, totals }
}

pub fn Layout.piece_count(self) -> Size { @totals.size }

// Whether these quotas make up the problem's parts, and each piece's totals allow its own.
pub spec fn Layout.can_have(self, quotas: [Int]) -> Bool {
  are_quotas(@totals, quotas, @problem.part_count, @allowed)
}

// Returns a draft whose first parts are the pieces, or none if they separate a group.
pub fn Layout.draft(self) -> Draft? {
  proved require @totals.size <= @problem.part_count
  claim if result is some(draft) { @is_drafted_in(draft) }

  draft = Draft.new(@problem, @numbers)
  if draft.separates_a_group() { return none }

  prove every piece, places in draft.members { is_piece(@problem.value, places) } by {
    connected_part_hangs_together(@problem.value, draft.parts, draft.members, piece)
  }

  draft
}

// Whether the draft's first parts are the pieces, and the rest are empty.
pub spec fn Layout.is_drafted_in(self, draft: Draft) -> Bool {
  identical(draft.problem, @problem)
    and @totals.size <= draft.members.size
    and every piece, places in draft.members {
      if piece < @totals.size {
        places.size > 0
          and is_piece(@problem.value, places)
          and are_totals_of(@problem.value, places, @totals[piece])
      } else {
        places.is_empty()
      }
    }
}

fn count_homes(problem: Problem, is_home: [Bool], places: [Int]) -> Int {
  proved require are_home_flags(problem, is_home)
  claim result == homes_in(problem, places)

  places.count(place => is_home[place])
}

// Returns each place's piece, and how many there are.
fn number_pieces(problem: Problem, zones: [Int]) -> (List<Int>, Size) {
  proved require zones.size == problem.weights.size
  claim are_connected_pieces(problem, result.0, result.1)
  claim every (a, b) in problem.borders {
    if zones[a] == zones[b] { result.0[a] == result.0[b] }
  }

  lowest = lowest_reachable(problem, zones)
  var numbers = List<Int>(), count: Size = 0
  for place, first in lowest {
    invariant numbers.size == place and every number in numbers { 0 <= number < count }
    invariant every a in 0..place {
      every b in 0..place { (numbers[a] == numbers[b]) == (lowest[a] == lowest[b]) }
    }

    if first == place {
      numbers.push(count)
      count += 1
    } else {
      numbers.push(numbers[first])
    }
  }

  (numbers, count)
}

// The lowest place that can be reached from each place without leaving its zone.
fn lowest_reachable(problem: Problem, zones: [Int]) -> List<Size> {
  proved require zones.size == problem.weights.size
  claim result.size == problem.weights.size
  claim every place, lowest in result { lowest <= place and result[lowest] == lowest }
  claim every (a, b) in problem.borders {
    if zones[a] == zones[b] { result[a] == result[b] }
  }

  claim every sides: [Int] {
    if no_border_joins_sides(problem.borders, zones, sides) {
      every place, lowest in result { sides.get(place) == sides.get(lowest) }
    }
  }

  var joined = UnionFind.new()
  for (a, b) in problem.borders {
    invariant every sides: [Int] {
      if no_border_joins_sides(problem.borders, zones, sides) {
        every place in 0..problem.weights.size {
          sides.get(place) == sides.get(joined.smallest_in_set(place))
        }
      }
    }

    if zones[a] == zones[b] { _ = joined.union(a, b) }
  }

  joined.labels(problem.place_count())
}
