// The search on counties, whose depots are spread evenly though their weight is bunched in towns.

import ../balance { WeightRange }
import ../division { Division }
import ../ensemble { Ensemble }
import ../problem { Problem }
import ../start { StartNotFound, find }
import ../testing/grids { grid_borders }
import ../testing/maps { Town, spread_homes, town_weights, with_weights }
import ../testing/model { obeys_rules }
import ../testing/random_maps { Feature, county_problem }

// A square grid with a part for each of its evenly spread depots.
fn county(width: Int, depots_across: Int, towns: [Town]) -> Problem {
  homes = spread_homes(width, depots_across)
  Problem.new(town_weights(width, towns), grid_borders(width, width), homes.size, 0.05, [], homes)
}

// The depots are in rows and columns 2, 7, 12 and 17.
fn small_county() -> Problem {
  county(20, 4, [Town { row: 0, column: 0, width: 8, weight: 5 }])
}

test "a division whose parts reach into a town is accepted" {
  rows = """
    aaabbccccccccddddddd
    aaabbccccccccddddddd
    aiaebbbbhhhccddddddd
    iieeehhhhhhhhddddddd
    miejffghhggghddddddd
    miejffgggggghhhddddd
    miejjffgggggghhhdhll
    miejkkffggggghhhhhll
    mijjkkkkkkggglllllll
    mijjjkkkkkkkklllllll
    mijjjjkkkkkkklllllll
    miijjjjkkkkkklllllll
    mmijjjjjkkkkklllllll
    mmmnnnnnkooopppppppp
    mmmnnnnnoooooopppppp
    mmmnnnnnoooooopppppp
    mmmnnnnnoooooopppppp
    mmmnnnnnoooooooppppp
    nnnnnnnnoooooooppppp
    nnnnnnnnoooooooppppp
    """
  parts = rows.replace("\n", "").bytes.map(letter => Int(letter - 'a'))
  expect small_county().allowed == WeightRange { lightest: 39, heaviest: 43 }
  expect Division.new(small_county(), parts) succeeds
}

test "with a town in a corner, a start is found, and nearly all of its draws are distinct" {
  seed = each(1..=5)
  start = find(small_county(), seed, 10)
  expect obeys_rules(small_county(), start.parts)
  expect Ensemble.draw(start, 1000, seed).distinct().size >= 900
}

test "a seed repeats its start for a county, and each other seed gives another" {
  starts = [1, 2, 3].map(seed => find(small_county(), seed, 10).parts)
  expect [1, 2, 3].map(seed => find(small_county(), seed, 10).parts) == starts
  expect Set.of(starts).size == 3
}

test "a start is found for larger counties, with one town or two" {
  problem = each(
    county(48, 6, [Town { row: 0, column: 0, width: 24, weight: 2 }]),
    county(48, 6, [
      Town { row: 4, column: 4, width: 12, weight: 5 },
      Town { row: 8, column: 28, width: 12, weight: 5 },
    ]),
    county(100, 5, [Town { row: 0, column: 0, width: 40, weight: 4 }]),
  )
  expect find(problem, each(1..=5), 10) succeeds
}

test "a start is found for a county with places that must stay together" {
  plain = small_county()
  problem = Problem.new(plain.weights, plain.borders, 16, 0.05, [[0, 1], [398, 399]], plain.homes)
  expect obeys_rules(problem, find(problem, each(1..=5), 10).parts)
}

test "a start is found for a county with a part that has no depot" {
  plain = small_county()
  problem = Problem.new(plain.weights, plain.borders, 16, 0.05, [], plain.homes[..15])
  expect obeys_rules(problem, find(problem, each(1..=5), 10).parts)
}

// Each of these has a division, as the start that's found shows.
test "a start is found for spread depots, wherever the towns are and whatever else a county has" {
  seed = each(0..12)
  problem = county_problem(seed, each(Feature.all))
  expect obeys_rules(problem, find(problem, seed, 10).parts)
}

test "a county is divided along with an island that has no homes" {
  county = county_problem(1, :nothing)
  size = county.place_count()

  // Each half of the island weighs about as much as one of the county's parts.
  weights = county.weights + List.filled(4, county.weights.sum() / county.part_count / 2)
  borders = county.borders + grid_borders(2, 2).map(((a, b)) => (size + a, size + b))
  problem = Problem.new(weights, borders, county.part_count + 2, 0.05, [], county.homes)
  expect obeys_rules(problem, find(problem, each(1..=3), 10).parts)
}

// Each town's weight makes a whole number of parts, so none has to reach both.
test "a start is found when all the weight is in two towns, so every part has to reach one" {
  towns = [
    Town { row: 0, column: 0, width: 16, weight: 2 },
    Town { row: 25, column: 20, width: 10, weight: 3 },
  ]
  weights = town_weights(40, towns).map(weight => weight - 1)
  problem = Problem.new(weights, grid_borders(40, 40), 16, 0.1, [], spread_homes(40, 4))
  expect find(problem, each(1..=5), 10) succeeds
}

test "the search gives up as usual on a county with a place that's too heavy for any part" {
  plain = small_county()
  problem = with_weights(plain, [100] + plain.weights[1..])
  expect find(problem, 1, 10) fails StartNotFound { attempts: 10 }
}
