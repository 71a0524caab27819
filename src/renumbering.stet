// Numbers the parts of a division after those of another, the user's own map.
//
// A part is named here by its lowest place, as in a shape, so its old number can't affect anything.

import ./problem { Problem }

// Why a division can't be numbered after a map.
pub type MapMismatch = place_count | part_count

MapMismatch is Shown {
  fn text(self) -> Text {
    match self {
      :place_count => "the number of places differs between the division and the map"
      :part_count => "the number of parts differs between the division and the map"
    }
  }
}

// A part, a number of the map, and what they share.
data Pair { part: Int, number: Int, weight: Int, place_count: Int }

// The numbers that have been given so far.
type Matching { numbers: Map<Int, Int> = Map(), taken: Set<Int> = Set() }

// Gives the part the number, if both are still free.
fn Matching.offer(edit self, part: Int, number: Int) {
  if not @numbers.has(part) and @taken.add(number) { @numbers[part] = number }
}

// Returns each place's new number. `shape[place]` is its part, and `map[place]` is its number on
// the map.
pub fn numbers_after(problem: Problem, shape: [Int], map: [Int]) -> List<Int> {
  var matching = Matching {}

  // Under any other number, a home's part wouldn't be its own.
  for home in problem.homes { matching.offer(shape[home.place], home.part) }

  for pair in sharing_pairs(problem.weights, shape, map) { matching.offer(pair.part, pair.number) }

  // The pairs that share nothing are too many to list. They all tie, so the lowest free number goes
  // to the lowest free part, and so on.
  free_parts = Set.of(shape).keys().filter(part => not matching.numbers.has(part))
  free_numbers = List
    .filled_by(problem.part_count, number => Int(number))
    .filter(number => not matching.taken.has(number))
  for at, part in free_parts { matching.offer(part, free_numbers[at]) }

  shape.map(part => matching.numbers.get(part) else panic("there are as many numbers as parts"))
}

// The pairs that share a place, in the order that they're offered. There's at most one for each
// place.
fn sharing_pairs(weights: [Int], shape: [Int], map: [Int]) -> List<Pair> {
  var pairs = Map<(Int, Int), Pair>()
  for place, part in shape {
    number = map[place]
    edit pair =
      pairs.get_or_insert((part, number), Pair { part, number, weight: 0, place_count: 0 })
    pair.weight += weights[place]
    pair.place_count += 1
  }

  pairs.values().sorted_by(pair => (-pair.weight, -pair.place_count, pair.number, pair.part))
}
