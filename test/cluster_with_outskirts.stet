// Drawing should take about as long whichever of a group's places has the lowest number.

import territories { Division, Ensemble, Problem }
import /src/testing/grids { grid_borders }

const width = 300
const cluster_corner = 100 * width + 22

fn is_in_group(place: Int) -> Bool {
  (row, column) = (place / width, place % width)
  is_in_cluster = 100 <= row < 200 and 22 <= column < 122
  is_near_cluster = 80 <= row < 220 and 2 <= column < 142
  is_in_cluster or (is_near_cluster and row % 3 == 0 and column % 3 == 0)
}

// Place 0 and the `swapped` one have each other's numbers.
fn time_to_draw(swapped: Int) -> Duration {
  var numbers = List.filled_by(width * width, place => Int(place))
  numbers.swap(0, swapped)

  borders = grid_borders(width, width).map(((a, b)) => (numbers[a], numbers[b]))
  var group = List<Int>()
  for place, number in numbers {
    if is_in_group(place) { group.push(number) }
  }

  problem = Problem.new(List.filled(numbers.size, 1), borders, 2, 0.05, together: [group])
  start = Division.new(problem, numbers.map(place => Int(place % width >= width / 2)))
  began = Clock.monotonic()
  _ = Ensemble.draw(start, 20, 1, warm_up_rounds: 0)
  Clock.monotonic() - began
}

fn main() {
  (outskirts_first, cluster_first) = (time_to_draw(0), time_to_draw(cluster_corner))
  Console.print(
    "It took {outskirts_first} with the outskirts first, and {cluster_first} with the cluster."
  )
  if max(outskirts_first, cluster_first) > min(outskirts_first, cluster_first) * 4 {
    panic("the numbering held the walk up")
  }
}
