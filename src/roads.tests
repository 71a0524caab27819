import ./problem { Problem }
import ./testing/maps { grid, whole_region }
import ./testing/model { run_counts }
import ./testing/random_maps { random_road, shuffled }

fn road_of(problem: Problem) -> Road? { Road.of(whole_region(problem), problem.allowed) }

test "a ring or a fork isn't a road, but a single place is" {
  expect road_of(grid(2, 2, 1, 0)) is none
  expect road_of(Problem.new([1, 1, 1, 1], [(0, 1), (0, 2), (0, 3)], 1, 0)) is none
  expect road_of(grid(1, 1, 1, 0))?.quotas() == QuotaRange { fewest: 1, most: 1 }
}

test "a road can become just the numbers of parts that a slow model finds" (seed: Int) {
  var rng = random.new(seed)
  problem = random_road(edit rng)
  lightest = rng.below(15)
  allowed = WeightRange { lightest, heaviest: lightest + rng.below(40) }
  road = Road.of(whole_region(shuffled(problem, edit rng)), allowed) else panic("it's a road")
  counts = run_counts(problem, allowed)
  for count in 0..=problem.place_count() + 1 {
    expect road.quotas().has(count) == counts.has(count)
    expect (road.divide(count, edit rng) is not none) == counts.has(count)
  }
}

test "however wide the tolerance, the cuts are spread along the road, and vary" (seed: Int) {
  var rng = random.new(seed)
  road = road_of(grid(1000, 1, 100, each(0.2, 100))) else panic("it's a road")
  parts = road.divide(100, edit rng) else panic("each part can have ten places")
  expect 49 <= parts[500] <= 51
  expect road.divide(100, edit rng) != parts
}
