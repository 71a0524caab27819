import ./testing/maps { grid, strip, with_homes }
import ./testing/model { all_assignments, obeys_rules }
import ./testing/random_maps { small_problem, small_problem_with_homes }

test "a division knows its members, its weights and the borders that it cuts" {
  problem = Problem.new([5, 4, 1, 9], [(0, 1), (1, 2), (2, 3), (3, 0)], 2, 0.1)
  division = Division.new(problem, [1, 1, 0, 0])
  expect division.members() == [[2, 3], [0, 1]]
  expect division.part_weights() == [10, 9]
  expect division.cut_border_count() == 2
  expect division.with_parts([0, 0, 0, 1]).part_weights() == [10, 9]
}

test "each flaw is named" {
  row = grid(6, 1, 2, 0.4, together: [[], [3, 4]])
  expect Division.new(row, [0, 0, 1]) fails :wrong_place_count(3)
  expect Division.new(row, [0, 0, 0, 1, 1, each(-1, 2)]) fails :place_has_no_part(5)
  expect Division.new(row, [0, 0, 0, 0, 0, 0]) fails :empty_part(1)
  expect Division.new(row, [1, 1, 0, 0, 0, 1]) fails :disconnected_part(1)
  expect Division.new(row, [0, 1, 1, 1, 1, 1]) fails :unbalanced_part(0)
  expect Division.new(row, [0, 0, 0, 0, 1, 1]) fails :separated_group(1)
}

fn refusal(problem: Problem, take parts: List<Int>) -> Text? {
  _ = Division.new(problem, parts) catch flaw { return "{flaw}" }
  none
}

test "a list with several flaws is refused for the first" {
  road = grid(6, 1, 2, 0.4, together: [[0, 1]])
  expect refusal(road, [0, 2, 0]) == "there must be one entry for each place, but there are 3"
  expect refusal(road, [0, 2, 0, 0, 0, 0]) == "place 1 is in a part that doesn't exist"
  expect refusal(road, [0, 0, 0, 0, 0, 0]) == "part 1 has no places"
  expect refusal(road, [0, 1, 0, 0, 0, 0]) == "part 0 isn't connected"
  expect refusal(road, [0, 1, 1, 1, 1, 1]) == "the weight of part 0 is outside the tolerance"
}

test "staying together doesn't count as a border" {
  expect Division.new(grid(4, 1, 2, 0, together: [[0, 3]]), [0, 1, 1, 0]) fails :disconnected_part(
    0
  )
}

test "the check agrees with the model on every assignment of a small problem" {
  seed = each(0..150)
  problem = if each(false, true) { small_problem_with_homes(seed) } else { small_problem(seed) }
  for parts in all_assignments(problem) {
    if obeys_rules(problem, parts) {
      expect Division.new(problem, parts).parts == parts
    } else {
      expect Division.new(problem, parts) fails _
    }
  }
}

test "a division is refused for a home that's in another part, and isn't renumbered" {
  expect Division.new(strip(), [0, 0, 1, 1, 0, 0, 1, 1]) fails :part_lacks_home(0)
  expect "{Flaw.part_lacks_home(0)}" == "the home of part 0 is in another part"

  accepted = Division.new(strip(), [1, 1, 0, 0, 1, 1, 0, 0])
  expect accepted.with_parts([1, 1, 1, 1, 0, 0, 0, 0]) fails :part_lacks_home(0)
}

test "the lowest part that lacks its home is named, however the homes were listed" {
  row = with_homes(grid(4, 1, 4, 0), [(3, 0), (1, 3), (0, 2)])
  expect Division.new(row, [1, 2, 0, 3]) fails :part_lacks_home(1)
}

test "any other flaw comes before a home" {
  expect Division.new(strip(), [0, 0, 0, 1, 0, 0, 1, 1]) fails :unbalanced_part(0)
  expect Division.new(strip([[1, 2]]), [0, 0, 1, 1, 0, 0, 1, 1]) fails :separated_group(0)
}
