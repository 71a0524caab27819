// A slow model of the rules. It's written from the spec's words, and must share no code with what
// it checks.

import ../balance { WeightRange }
import ../problem { Problem }

pub fn obeys_rules(problem: Problem, parts: [Int]) -> Bool {
  if parts.size != problem.weights.size { return false }
  if parts.any(part => part < 0 or part >= problem.part_count) { return false }

  total = problem.weights.sum()
  for part in 0..problem.part_count {
    places = List.filled_by(parts.size, place => Int(place)).filter(place => parts[place] == part)
    if not is_one_piece(problem.borders, places) { return false }

    excess = i128(places.sum(place => problem.weights[place])) * problem.part_count - total
    gap = max(excess, -excess)
    if gap * 1_000_000 > i128(problem.tolerance.units) * total { return false }
  }

  problem.together.all(group => Set.of(group.map(place => parts[place])).size <= 1)
    and problem.homes.all(home => parts[home.place] == home.part)
}

pub fn is_one_piece(borders: [(Int, Int)], places: [Int]) -> Bool {
  first = places.first() else return false
  var reached = Set.of([first])
  for _ in places {
    if reached.size == places.size { break }
    for (a, b) in borders {
      if reached.has(a) and places.has(b) { reached.add(b) }
      if reached.has(b) and places.has(a) { reached.add(a) }
    }
  }

  reached.size == places.size
}

// Every way to give each place a part, whether or not it obeys the rules.
pub fn all_assignments(problem: Problem) -> List<List<Int>> {
  base = problem.part_count
  size = problem.weights.size
  List.filled_by(
    base.pow(size),
    code => List.filled_by(size, place => code / base.pow(place) % base),
  )
}

// Names each part by its lowest place, so that two numberings of one division compare as equal.
pub fn shape_of(parts: [Int]) -> List<Int> {
  parts.map(part => Int(parts.find(part) else panic("the part came from this list")))
}

pub fn all_shapes(problem: Problem) -> Set<List<Int>> {
  Set.of(
    all_assignments(problem)
      .filter(parts => obeys_rules(problem, parts))
      .map(parts => shape_of(parts))
  )
}

// The numbers of parts that the places can be cut into, if each part is a run of them in order.
pub fn run_counts(road: Problem, allowed: WeightRange) -> Set<Int> {
  var counts: List<Set<Int>> = [Set.of([0])]
  for end in 1..=road.place_count() {
    var found = Set<Int>()
    for first in 0..end {
      is_part = allowed.has(road.weights[first..end].sum())
        and road.homes.count(home => first <= home.place < end) <= 1
        and road.together.all(group => Set.of(group.map(place => first <= place < end)).size <= 1)
      if is_part { found.extend(counts[first].map(count => count + 1)) }
    }

    counts.push(found)
  }

  counts[road.place_count()]
}

// Whether one number from each list can add up to the total.
pub fn can_add_up(choices: [Set<Int>], total: Int) -> Bool {
  first = choices.first() else return total == 0
  first.any(number => can_add_up(choices[1..], total - number))
}
