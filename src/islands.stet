// The pieces that a map is in before any tree is cut.

import graph { UnionFind }
import ./problem { Problem }
import ./rules { is_connected, no_border_joins_sides, no_part_is_split }

// `numbers[place]` is the island that a place is on. Islands are numbered by their lowest places.
pub data Islands { count: Size, numbers: List<Int> }

// Each island has a place, and is connected.
pub spec fn Islands.divide(self, problem: Problem) -> Bool {
  @numbers.size == problem.weights.size
    and (every number in @numbers { 0 <= number < @count })
    and (every number in 0..@count { @numbers.has(number) })
    and is_connected(problem, @numbers)
}

pub fn Islands.of(problem: Problem) -> Islands {
  claim result.divide(problem)
  claim every (a, b) in problem.borders { result.numbers[a] == result.numbers[b] }

  Islands.within(problem, List.filled(problem.place_count(), 0))
}

// The islands that there would be with no borders between these zones.
pub fn Islands.within(problem: Problem, zones: [Int]) -> Islands {
  require zones.size == problem.weights.size
  claim result.divide(problem)
  claim every (a, b) in problem.borders {
    if zones[a] == zones[b] { result.numbers[a] == result.numbers[b] }
  }

  lowest = lowest_reachable(problem, zones)
  var numbers = List<Int>(), count: Size = 0
  for place, first in lowest {
    invariant numbers.size == place and every number in numbers { 0 <= number < count }
    invariant every a in 0..place {
      every b in 0..place { (numbers[a] == numbers[b]) == (lowest[a] == lowest[b]) }
    }

    if first == place {
      numbers.push(count)
      count += 1
    } else {
      numbers.push(numbers[first])
    }
  }

  Islands { count, numbers }
}

// The lowest place that can be reached from each place without leaving its zone.
fn lowest_reachable(problem: Problem, zones: [Int]) -> List<Size> {
  proved require zones.size == problem.weights.size
  claim result.size == problem.weights.size
  claim every place, lowest in result { lowest <= place and result[lowest] == lowest }
  claim every (a, b) in problem.borders {
    if zones[a] == zones[b] { result[a] == result[b] }
  }

  claim every sides: [Int] {
    if no_border_joins_sides(problem.borders, zones, sides) {
      every place, lowest in result { sides.get(place) == sides.get(lowest) }
    }
  }

  var joined = UnionFind.new()
  for (a, b) in problem.borders {
    invariant every sides: [Int] {
      if no_border_joins_sides(problem.borders, zones, sides) {
        every place in 0..problem.weights.size {
          sides.get(place) == sides.get(joined.smallest_in_set(place))
        }
      }
    }

    if zones[a] == zones[b] { _ = joined.union(a, b) }
  }

  joined.labels(problem.place_count())
}
