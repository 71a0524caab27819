// Divides an island that's a single road, whenever it can be divided.
//
// A road has only one spanning tree, so drawing more can't get the search out of a dead end. But
// its parts are runs of places, and one pass finds how many runs the road up to each point can
// become.

import random { Rng }
import ./balance { WeightRange }
import ./quotas { QuotaRange }
import ./region { Region }
import ./tree { graph_of }

pub type Road {
  nodes: List<u32>,   // The region's nodes, from one end to the other.
  stops: List<Stop>,  // These are in the same order, and the first is at the road's beginning.
}

// A point that the road can be divided up to, with the totals of what's before it.
//
// A part can run to it from any of `stops[first_start..start_end]`. Neither end of that range falls
// from one stop to the next, and so nor do the ends of `quotas`, which has no gaps.
data Stop {
  node_count: Int = 0,
  weight: Int = 0,
  home_count: Int = 0,
  first_start: Int = 0,
  start_end: Int = 0,
  quotas: QuotaRange = QuotaRange { fewest: 0, most: 0 },
}

// Returns none if the region isn't a road.
pub fn Road.of(region: Region, allowed: WeightRange) -> Road? {
  nodes = try nodes_in_order(region)
  is_tied_on = ties_along(nodes, region)
  homes = Set.of(region.homes)

  var stops: List<Stop> = [Stop {}], weight = 0, home_count = 0
  for at, node in nodes {
    weight += region.weights[node]
    if homes.has(node) { home_count += 1 }
    if is_tied_on[at] { continue }

    first_start = stops.partition_point(
      start => weight - start.weight > allowed.heaviest or home_count - start.home_count > 1
    )
    start_end = stops.partition_point(start => weight - start.weight >= allowed.lightest)
    if first_start >= start_end { continue }

    quotas = QuotaRange {
      fewest: stops[first_start].quotas.fewest + 1,
      most: stops[start_end - 1].quotas.most + 1,
    }

    stops.push(Stop { node_count: at + 1, weight, home_count, first_start, start_end, quotas })
  }

  Road { nodes, stops }
}

// A region is connected, so it's a road if it has no loop and no fork.
fn nodes_in_order(region: Region) -> List<u32>? {
  if region.borders.size >= region.places.size { return none }

  neighbors = graph_of(region.places.size, region.borders)
  var end = 0
  for node in 0..region.places.size {
    degree = neighbors.successors(node).size
    if degree > 2 { return none }
    if degree == 1 { end = node }
  }

  neighbors.reachable([end])
}

// For each position along the road, whether a group holds it to the next.
fn ties_along(nodes: [u32], region: Region) -> List<Bool> {
  var positions = List.filled(nodes.size, 0)
  for at, node in nodes { positions[node] = at }

  // The furthest position that each is tied to.
  var furthest = List.filled(nodes.size, 0)
  for (a, b) in region.ties {
    earlier = min(positions[a], positions[b])
    furthest[earlier] = max(furthest[earlier], max(positions[a], positions[b]))
  }

  for at in 1..nodes.size { furthest[at] = max(furthest[at], furthest[at - 1]) }

  List.filled_by(nodes.size, at => furthest[at] > at)
}

// Exactly the numbers of parts that the road can become.
pub fn Road.quotas(self) -> QuotaRange {
  last = @stops[@stops.size - 1]
  if last.node_count == @nodes.size { last.quotas } else { QuotaRange { fewest: 1, most: 0 } }
}

// Returns each node's part, or none if the road can't become that many. The parts obey every rule,
// apart from which has which number.
pub fn Road.divide(self, quota: Int, edit rng: Rng) -> List<Int>? {
  if not @quotas().has(quota) { return none }

  var parts = List.filled(@nodes.size, 0), end = @stops[@stops.size - 1]
  mean_part = F64(end.weight) / F64(quota)
  for part in reverse 0..quota {
    // The road before this part has to become all those with lower numbers.
    starts = @stops[end.first_start..end.start_end]
    first = starts.partition_point(start => start.quotas.most < part)
    last = starts.partition_point(start => start.quotas.fewest <= part) - 1

    // Each cut aims near its even position. Otherwise the slack would be spent at one end, and a
    // walk is slow to move weight along a road.
    aim = (F64(part) + rng.float() - 0.5) * mean_part
    start = starts[starts.partition_point(start => F64(start.weight) < aim).clamp(first, last)]
    for node in @nodes[start.node_count..end.node_count] { parts[node] = part }
    end = start
  }

  parts
}
