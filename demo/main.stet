// A county's four sales areas all meet in its town. Would areas drawn at random split the town as
// evenly?

import territories { Division, Ensemble, Problem, find_start }

const width = 16
const height = 8

// The depot and its biggest customer have to be in the same area.
const depot = 1 * width + 2
const customer = 3 * width + 4

fn is_town(place: Int) -> Bool { 6 <= place % width < 10 and 2 <= place / width < 6 }

fn county() -> Problem {
  var workloads = List<Int>(), borders = List<(Int, Int)>()
  for place in 0..width * height {
    workloads.push(if is_town(place) { 8 } else { 2 })
    if place % width > 0 { borders.push((place - 1, place)) }
    if place >= width { borders.push((place - width, place)) }
  }

  Problem.new(workloads, borders, 4, 0.05, together: [[depot, customer]])
}

fn quadrant(place: Int) -> Int {
  place / width / (height / 2) * 2 + place % width / (width / 2)
}

// The most town places that any one area has.
fn largest_town_share(division: Division) -> F64 {
  shares = division.members().map(places => places.count(is_town))
  F64(shares.max() else panic("a division has at least one part"))
}

fn print_map(title: Str, symbol: fn(Int) -> u8) {
  Console.print(title)
  for row in 0..height {
    Console.print(List.filled_by(width, column => " {Char(symbol(row * width + column))}").join(""))
  }

  Console.print("")
}

fn print_division(title: Str, division: Division) {
  print_map(title, place => (if is_town(place) { "ABCD" } else { "abcd" })[division.parts[place]])
}

fn main() {
  problem = county()
  current = Division.new(problem, List.filled_by(width * height, place => quadrant(place)))
  print_division("Today's areas, with the town in capitals:", current)

  ensemble = Ensemble.draw(find_start(problem, seed: 1), count: 1000, seed: 2)
  for at in [0, 500] {
    print_division("Random division {at}:", ensemble.divisions[at])
  }

  rates = ensemble.sharing_rates(depot)
  print_map("How often each place is in the depot's area, from 0 (under 10%) to 9:", place => {
    "0123456789"[(rates[place] * 10.0).to_int_clamped(0, 9)]
  })

  rank = ensemble.rank(current, largest_town_share)
  Console.print("{ensemble.distinct().size} of the {rank.total()} divisions are distinct.")
  Console.print("Today, no area has more than {rank.score} of the town's places.")
  Console.print(
    "{(rank.fraction_as_low() * 100.0).to_fixed(1)}% of the divisions split it that evenly."
  )
}
