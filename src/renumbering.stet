// Numbers the parts of a division after those of another, the user's own map.
//
// A part is named here by its lowest place, as in a shape, so its old number can't affect anything.

import ./problem { Problem }
import ./rules { covers_places, keeps_homes }

part proofs/matching

// Why a division can't be numbered after a map.
pub type MapMismatch = place_count | part_count

MapMismatch is Shown {
  fn text(self) -> Text {
    match self {
      :place_count => "the number of places differs between the division and the map"
      :part_count => "the number of parts differs between the division and the map"
    }
  }
}

// The rule, which only one way of numbering the parts obeys.
pub spec fn follows_order(problem: Problem, shape: [Int], map: [Int], numbers: [Int]) -> Bool {
  overlay = Overlay { weights: problem.weights, shape, map }
  every part in shape {
    every number in 0..problem.part_count { overlay.is_settled(problem, numbers, part, number) }
  }
}

// A division that's laid over a map.
spec data Overlay { weights: List<Int>, shape: List<Int>, map: List<Int> }

// Whether the part has the number, or else one of the two went to a home or an earlier pair.
spec fn Overlay.is_settled(self, problem: Problem, numbers: [Int], part: Int, number: Int) -> Bool {
  numbers.size == @shape.size and any place, given in numbers {
    (@shape[place] == part or given == number)
      and (problem.is_home(place) or @position(@shape[place], given) <= @position(part, number))
  }
}

// A pair with a lower position comes first.
spec fn Overlay.position(self, part: Int, number: Int) -> (Int, Int, Int, Int) {
  (
    -@shared_weight(part, number, @shape.size),
    -@shared_places(part, number, @shape.size),
    number,
    part,
  )
}

// These two count only the places below `end`.
spec fn Overlay.shared_weight(self, part: Int, number: Int, end: Int) -> Int {
  range_list(0, end)
    .sum(place => if @is_shared(place, part, number) { @weights.get(place) else 0 } else { 0 })
}

spec fn Overlay.shared_places(self, part: Int, number: Int, end: Int) -> Int {
  range_list(0, end).count(place => @is_shared(place, part, number))
}

spec fn Overlay.is_shared(self, place: Int, part: Int, number: Int) -> Bool {
  @shape.get(place) == part and @map.get(place) == number
}

// A part, a number of the map, and what they share.
data Pair { part: Int, number: Int, weight: Int, place_count: Int }

// The numbers that have been given so far.
type Matching { numbers: Map<Int, Int> = Map(), taken: Set<Int> = Set() }
  claim every _, number in @numbers { @taken.has(number) }
  claim every number in @taken {
    any _, given in @numbers { given == number }
  }
  claim every a, first in @numbers {
    every b, second in @numbers { a == b or first != second }
  }

// Gives the part the number, if both are still free.
fn Matching.offer(edit self, part: Int, number: Int) {
  if not @numbers.has(part) and @taken.add(number) { @numbers[part] = number }
}

// Returns each place's new number. `shape[place]` is its part, and `map[place]` is its number on
// the map.
pub fn numbers_after(problem: Problem, shape: [Int], map: [Int]) -> List<Int> {
  proved require shape.size == problem.weights.size, covers_places(problem, map)
  proved require every part in shape { shape.get(part) == part }
  proved require every a in problem.homes {
    every b in problem.homes { (a.part == b.part) == (shape[a.place] == shape[b.place]) }
  }

  claim covers_places(problem, result) and keeps_homes(problem, result)
  claim every a in 0..shape.size {
    every b in 0..shape.size { (result[a] == result[b]) == (shape[a] == shape[b]) }
  }

  claim follows_order(problem, shape, map, result)

  var matching = Matching {}

  // Under any other number, a home's part wouldn't be its own.
  for at, home in problem.homes {
    invariant every earlier in problem.homes[..at] {
      matching.numbers.get(shape[earlier.place]) == earlier.part
    }

    invariant every part, number in matching.numbers {
      any earlier in problem.homes[..at] { shape[earlier.place] == part and earlier.part == number }
    }

    matching.offer(shape[home.place], home.part)
  }

  spec with_homes = matching
  pairs = sharing_pairs(problem.weights, shape, map)
  matching.offer_each(pairs)

  prove every _, number in matching.numbers { 0 <= number < problem.part_count }

  spec with_shares = matching
  matching.pair_up_the_rest(shape, problem.part_count)
  prove every _, number in matching.numbers { 0 <= number < problem.part_count }
  prove matching.extends(with_homes)

  numbers =
    shape.map(part => matching.numbers.get(part) else panic("there are as many numbers as parts"))
  spec overlay = Overlay { weights: problem.weights, shape, map }
  prove every part in shape {
    every number in 0..problem.part_count { overlay.is_settled(problem, numbers, part, number) }
  } by {
    pair_is_settled(
      problem, overlay, pairs, with_homes, with_shares, matching, numbers, part, number,
    )
  }

  numbers
}

// The pairs that share a place, in the order that they're offered. There's at most one for each
// place.
fn sharing_pairs(weights: [Int], shape: [Int], map: [Int]) -> List<Pair> {
  proved require weights.size == shape.size, map.size == shape.size

  spec overlay = Overlay { weights, shape, map }

  claim overlay.has_sharing_pairs(result)

  var pairs = Map<(Int, Int), Pair>()
  for place, part in shape {
    invariant every key, pair in pairs {
      key == (pair.part, pair.number)
        and shape.has(pair.part)
        and map.has(pair.number)
        and pair.place_count > 0
    }

    invariant every earlier in 0..place { pairs.has((shape[earlier], map[earlier])) }
    invariant every key: (Int, Int) {
      (pairs.get(key)?.weight else 0) == overlay.shared_weight(key.0, key.1, place)
    }

    invariant every key: (Int, Int) {
      (pairs.get(key)?.place_count else 0) == overlay.shared_places(key.0, key.1, place)
    }

    number = map[place]
    edit pair =
      pairs.get_or_insert((part, number), Pair { part, number, weight: 0, place_count: 0 })
    pair.weight += weights[place]
    pair.place_count += 1
  }

  pairs.values().sorted_by(pair => (-pair.weight, -pair.place_count, pair.number, pair.part))
}

fn Matching.offer_each(edit self, pairs: [Pair]) {
  claim @follows_offers(old self, pairs)

  for at, pair in pairs {
    invariant @follows_offers(old self, pairs[..at])

    @offer(pair.part, pair.number)
  }
}

// The pairs that share nothing are too many to list. They all tie, so the lowest free number goes
// to the lowest free part, and so on.
fn Matching.pair_up_the_rest(edit self, shape: [Int], part_count: Size) {
  proved require every part in shape { shape.get(part) == part }
  claim @pairs_up_in_order(old self, shape, part_count)

  parts = list_where(shape.size, place => shape[place] == place and not @numbers.has(place))
  numbers = list_where(part_count, number => not @taken.has(number))
  for at, part in parts {
    invariant at <= numbers.size and @extends(old self)
    invariant every done in 0..at { @numbers.get(parts[done]) == numbers[done] }
    invariant every given, number in @numbers {
      (old @numbers).has(given)
        or any done in 0..at { parts[done] == given and numbers[done] == number }
    }

    prove not @numbers.has(part)
    prove at >= numbers.size or not @taken.has(numbers[at])
    @offer(part, numbers[at])
  }
}

// The numbers below `end` that pass the test, in ascending order.
fn list_where(end: Size, passes: pure fn(Int) -> Bool) -> List<Int> {
  claim every number in result { 0 <= number < end and passes(number) }
  claim every number in 0..end { result.has(number) or not passes(number) }
  claim every at, number in result {
    every earlier in result[..at] { earlier < number }
  }

  List.filled_by(end, number => Int(number)).filter(number => passes(number))
}
