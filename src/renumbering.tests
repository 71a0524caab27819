import random { Rng }
import ./division { Division }
import ./ensemble { Ensemble }
import ./homes { Home }
import ./testing/maps { grid, strip, weighted_road, with_homes }
import ./testing/model { obeys_rules }
import ./testing/random_maps { planted_problem, with_homes_from }

// A division of a row of places with these weights.
fn row(weights: [Int], parts: [Int]) -> Division {
  Division.new(weighted_road(weights, Set.of(parts).size, 1), parts)
}

fn even_row(parts: [Int]) -> Division { row(List.filled(parts.size, 1), parts) }

// A division of a grid that's 4 wide and 2 high.
fn halves(parts: [Int]) -> Division { Division.new(grid(4, 2, 2, 1), parts) }

test "a renumbered division cuts the same borders, and can be drawn from and ranked" {
  map = halves([1, 1, 0, 0, 1, 1, 0, 0])
  given = halves([0, 0, 0, 1, 0, 1, 1, 1])
  renumbered = given.renumbered_after(map)
  expect renumbered.parts == [1, 1, 1, 0, 1, 0, 0, 0]
  expect given.cut_border_count() == 4 and renumbered.cut_border_count() == 4

  draws = Ensemble.draw(renumbered, 20, 1)
  expect draws.change_count > 0
  expect draws.rank(renumbered, division => F64(division.cut_border_count())).total() == 20
  expect given.parts == [0, 0, 0, 1, 0, 1, 1, 1] and map.parts == [1, 1, 0, 0, 1, 1, 0, 0]
}

test "when every pair ties, the lowest number goes to the part with the lowest place" {
  map = halves([1, 1, 0, 0, 1, 1, 0, 0])
  renumbered = halves([1, 1, 1, 1, 0, 0, 0, 0]).renumbered_after(map)
  expect renumbered.parts == [0, 0, 0, 0, 1, 1, 1, 1]
  expect renumbered.renumbered_after(map).parts == renumbered.parts
}

test "shared weight comes first, and goes by the division's weights" {
  weights = [1, 1, 1, 9, 1, 1]
  map = row(weights, [0, 0, 0, 0, 1, 1])
  expect row(weights, [0, 0, 0, 1, 1, 1]).renumbered_after(map).parts == [1, 1, 1, 0, 0, 0]
  expect even_row([0, 0, 0, 1, 1, 1]).renumbered_after(map).parts == [0, 0, 0, 1, 1, 1]
}

test "shared places break a tie, even if they weigh nothing" {
  weights = [2, 1, 1, 1]
  expect row(weights, [0, 1, 1, 1]).renumbered_after(row(weights, [0, 0, 0, 1])).parts
    == [1, 0, 0, 0]
  expect row([0, 0, 0], [0, 1, 2]).renumbered_after(row([0, 0, 0], [2, 0, 1])).parts == [2, 0, 1]
}

test "a part gets the number that's left, though they share nothing" {
  map = even_row([1, 1, 1, 1, 2, 2, 0])
  expect even_row([2, 1, 1, 1, 0, 0, 0]).renumbered_after(map).parts == [0, 1, 1, 1, 2, 2, 2]
}

test "the best pair is taken even if another matching would share more in total" {
  weights = [4, 5, 4]
  expect row(weights, [0, 1, 1]).renumbered_after(row(weights, [0, 0, 1])).parts == [1, 0, 0]
}

test "a part can share the largest weight that there is" {
  weights = [Int.max_value(), 0]
  expect row(weights, [0, 1]).renumbered_after(row(weights, [1, 0])).parts == [1, 0]
}

test "a map is refused only for its number of places, or else of parts" {
  given = even_row([0, 0, 1, 1])
  expect given.renumbered_after(even_row([0, 0, 1, 1, 2])) fails MapMismatch.place_count
  expect given.renumbered_after(even_row([0, 0, 1, 2])) fails MapMismatch.part_count
  expect "{MapMismatch.place_count}"
    == "the number of places differs between the division and the map"
  expect "{MapMismatch.part_count}"
    == "the number of parts differs between the division and the map"

  ring = Problem.new([1, 1, 1, 1], [(0, 1), (1, 2), (2, 3), (3, 0)], 2, 1)
  expect given.renumbered_after(Division.new(ring, [1, 0, 0, 1])).parts == [0, 0, 1, 1]
}

test "a part with a home keeps its number, and the rest are paired with those that are left" {
  given = Division.new(with_homes(grid(6, 1, 3, 1), [(0, 0)]), [0, 0, 1, 1, 2, 2])
  expect given.renumbered_after(even_row([1, 1, 2, 2, 0, 0])).parts == [0, 0, 2, 2, 1, 1]
}

test "the map's homes count for nothing, and don't come with its numbers" {
  map = Division.new(strip(), [1, 1, 0, 0, 1, 1, 0, 0])
  renumbered = halves([0, 0, 0, 0, 0, 0, 1, 1]).renumbered_after(map)
  expect renumbered.parts == [1, 1, 1, 1, 1, 1, 0, 0] and renumbered.problem.homes.is_empty()
}

// The rule as README.md words it, which lists every pair. Parts with these homes are numbered
// first.
fn slow_numbers(given: Division, map: Division, homes: [Home]) -> List<Int> {
  count = given.problem.part_count
  var pairs = List<(Int, Int, Int, Int)>()
  for places in given.members() {
    for number in 0..count {
      shared = places.filter(place => map.parts[place] == number)
      weight = shared.sum(place => given.problem.weights[place])
      pairs.push((-weight, -shared.size, number, places[0]))
    }
  }

  var numbers = List.filled(count, -1)
  for home in homes { numbers[home.part] = home.part }
  for (_, _, number, lowest) in pairs.sorted() {
    part = given.parts[lowest]
    if numbers[part] == -1 and not numbers.has(number) { numbers[part] = number }
  }

  given.parts.map(part => numbers[part])
}

// Every place borders every other, so any parts will do. The weights are small, to make many ties.
fn any_division(size: Int, part_count: Int, edit rng: Rng) -> Division {
  var weights = List<Int>(), parts = List<Int>(), borders = List<(Int, Int)>()
  for place in 0..size {
    weights.push(rng.below(3))
    parts.push(if place < part_count { place } else { rng.below(part_count) })
    for earlier in 0..place { borders.push((earlier, place)) }
  }

  rng.shuffle(edit parts)
  Division.new(Problem.new(weights, borders, part_count, 20), parts)
}

// A division that may have islands, groups and homes, and a map of another problem.
fn division_and_map(seed: Int, home_chance: F64) -> (Division, Division) {
  var rng = random.new(seed)
  plain = if seed % 10 == 0 {
    (problem, parts) = planted_problem(seed)
    Division.new(problem, parts)
  } else {
    size = rng.between(1, 16)
    any_division(size, rng.between(1, size), edit rng)
  }

  (
    Division.new(with_homes_from(plain.problem.value, plain.parts, home_chance, seed), plain.parts),
    any_division(plain.parts.size, plain.problem.part_count, edit rng),
  )
}

test "renumbering agrees with the model, and keeps the problem and who shares a part" {
  (given, map) = division_and_map(each(0..500), each(0.0, 0.3, 1.0))
  renumbered = given.renumbered_after(map)
  expect renumbered.parts == slow_numbers(given, map, given.problem.homes)
  expect renumbered.problem.value == given.problem.value
  expect obeys_rules(given.problem.value, renumbered.parts)
  expect model.shape_of(renumbered.parts) == model.shape_of(given.parts)
}

test "homes make no difference unless the order of the pairs would move one" {
  var kept_count = 0
  for seed in 0..500 {
    (given, map) = division_and_map(seed, 0.3)
    homes = given.problem.homes
    by_order_alone = slow_numbers(given, map, [])
    if not homes.is_empty() and homes.all(home => by_order_alone[home.place] == home.part) {
      expect given.renumbered_after(map).parts == by_order_alone
      kept_count += 1
    }
  }

  expect kept_count >= 20
}

test "the old numbers have no effect, so renumbering again changes nothing" {
  seed = each(0..300)
  (given, map) = division_and_map(seed, each(0.0, 0.3))
  var rng = random.new(seed), numbers = List.filled_by(given.problem.part_count, part => Int(part))
  homeless = numbers.filter(part => given.problem.homes.all(home => home.part != part))
  for part in homeless { numbers.swap(part, homeless[rng.below(homeless.size)]) }

  renumbered = given.renumbered_after(map)
  shuffled = given.with_parts(given.parts.map(part => numbers[part]))
  expect shuffled.renumbered_after(map).parts == renumbered.parts
  expect renumbered.renumbered_after(map).parts == renumbered.parts
}
