// A region with each group fused into one node, so that trading can't separate it.

import graph { Graph, UnionFind }
import random { Rng }
import ./corridors
import ./region { Region }
import ./tree { graph_of }

// A block is one of the region's nodes, or a group along with the corridors that connect it.
pub data Blocks {
  numbers: List<Int>,  // The block that each of the region's nodes is in.
  weights: List<Int>,
  neighbors: Graph,  // Two blocks have an edge for each border between them.
  homes: List<Int>,
}

// Returns none if the corridors join two homes. The nodes that are visited to route them are added
// to `visits`.
pub fn Blocks.of(region: Region, edit rng: Rng, edit visits: Int) -> Blocks? {
  node_count = region.places.size

  // Corridors go around other groups where they can, so each home poses as one.
  ties = region.homes.map(home => (u32(home), u32(home))) + region.ties
  links =
    corridors.draw(node_count, region.borders, region.group_borders, ties, edit rng, edit visits)
  var joined = UnionFind.new()
  for (a, b) in region.group_borders + links { _ = joined.union(a, b) }

  var numbers = List<Int>(), weights = List<Int>()
  for node, lowest in joined.labels(node_count) {
    if lowest == node { weights.push(0) }
    numbers.push(if lowest == node { weights.size - 1 } else { numbers[lowest] })
    weights[numbers[node]] += region.weights[node]
  }

  homes = region.homes.map(home => numbers[home])
  if Set.of(homes).size < homes.size { return none }

  borders = region.borders.map(((a, b)) => (u32(numbers[a]), u32(numbers[b])))
  neighbors = graph_of(weights.size, borders.filter(((a, b)) => a != b))
  Blocks { numbers, weights, neighbors, homes }
}
