// Numbers the parts of a division after those of another, the user's own map.
//
// A part is named here by its lowest place, as in a shape, so its old number can't affect anything.

import ./problem { Problem }
import ./rules { covers_places, keeps_homes }

// Why a division can't be numbered after a map.
pub type MapMismatch = place_count | part_count

MapMismatch is Shown {
  fn text(self) -> Text {
    match self {
      :place_count => "the number of places differs between the division and the map"
      :part_count => "the number of parts differs between the division and the map"
    }
  }
}

// A part, a number of the map, and what they share.
data Pair { part: Int, number: Int, weight: Int, place_count: Int }

// The numbers that have been given so far.
type Matching { numbers: Map<Int, Int> = Map(), taken: Set<Int> = Set() }
  claim every _, number in @numbers { @taken.has(number) }
  claim every number in @taken {
    any _, given in @numbers { given == number }
  }
  claim every a, first in @numbers {
    every b, second in @numbers { a == b or first != second }
  }

// Gives the part the number, if both are still free.
fn Matching.offer(edit self, part: Int, number: Int) {
  if not @numbers.has(part) and @taken.add(number) { @numbers[part] = number }
}

// Whether each number exists, and each home's part has its own.
spec fn Matching.suits(self, problem: Problem, shape: [Int]) -> Bool {
  (every _, number in @numbers { 0 <= number < problem.part_count })
    and every home in problem.homes {
      shape.get(home.place) is some(part) and @numbers.get(part) == home.part
    }
}

// Returns each place's new number. `shape[place]` is its part, and `map[place]` is its number on
// the map.
pub fn numbers_after(problem: Problem, shape: [Int], map: [Int]) -> List<Int> {
  proved require shape.size == problem.weights.size, covers_places(problem, map)
  proved require every a in problem.homes {
    every b in problem.homes { (a.part == b.part) == (shape[a.place] == shape[b.place]) }
  }

  claim covers_places(problem, result) and keeps_homes(problem, result)
  claim every a in 0..shape.size {
    every b in 0..shape.size { (result[a] == result[b]) == (shape[a] == shape[b]) }
  }

  var matching = Matching {}

  // Under any other number, a home's part wouldn't be its own.
  for at, home in problem.homes {
    invariant every earlier in problem.homes[..at] {
      matching.numbers.get(shape[earlier.place]) == earlier.part
    }

    invariant every part, number in matching.numbers {
      any earlier in problem.homes[..at] { shape[earlier.place] == part and earlier.part == number }
    }

    matching.offer(shape[home.place], home.part)
  }

  for pair in sharing_pairs(problem.weights, shape, map) {
    invariant matching.suits(problem, shape)

    matching.offer(pair.part, pair.number)
  }

  // The pairs that share nothing are too many to list. They all tie, so the lowest free number goes
  // to the lowest free part, and so on.
  free_parts = Set.of(shape).keys().filter(part => not matching.numbers.has(part))
  free_numbers = List
    .filled_by(problem.part_count, number => Int(number))
    .filter(number => not matching.taken.has(number))
  for at, part in free_parts {
    invariant matching.suits(problem, shape)

    matching.offer(part, free_numbers[at])
  }

  shape.map(part => matching.numbers.get(part) else panic("there are as many numbers as parts"))
}

// The pairs that share a place, in the order that they're offered. There's at most one for each
// place.
fn sharing_pairs(weights: [Int], shape: [Int], map: [Int]) -> List<Pair> {
  claim every pair in result { map.has(pair.number) }

  var pairs = Map<(Int, Int), Pair>()
  for place, part in shape {
    number = map[place]
    edit pair =
      pairs.get_or_insert((part, number), Pair { part, number, weight: 0, place_count: 0 })
    pair.weight += weights[place]
    pair.place_count += 1
  }

  pairs.values().sorted_by(pair => (-pair.weight, -pair.place_count, pair.number, pair.part))
}
