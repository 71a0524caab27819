// The places around each home, for the search to build its trees on.
//
// Two homes can only be parted on the tree's path between them. In a random tree, nearly all the
// weight hangs from one point of that path if the homes are close, so no cut of it is balanced. A
// tree that spans each home's catchment first gives every home weight of its own.

import random { Rng }
import ./tree { Edge, graph_of }

// Grows a catchment from each home until it weighs `target`, or is hemmed in. The lightest always
// goes next, and takes a free node beside it at random. Returns the borders that leave no
// catchment.
pub fn draw(
  weights: [Int],
  borders: [Edge],
  homes: [Int],
  target: Int,
  edit rng: Rng,
) -> List<Edge> {
  claim every border in result { borders.has(border) }

  neighbors = graph_of(weights.size, borders)
  var owners = List<u32?>.filled(weights.size, none)
  var frontiers = List<List<u32>>(), turns = Heap<(Int, Int)>()
  for owner, home in homes {
    owners[home] = u32(owner)
    frontiers.push(copy neighbors.successors(home))
    turns.push((weights[home], owner), is_lighter)
  }

  while turns.pop(is_lighter) is some((weight, owner)) and weight < target {
    node = take_free_node(edit frontiers[owner], owners, edit rng) else continue
    owners[node] = u32(owner)
    frontiers[owner].extend(neighbors.successors(node))
    turns.push((weight + weights[node], owner), is_lighter)
  }

  // The free nodes are joined among themselves too, so that they hang from few of the catchments.
  borders.filter(((a, b)) => owners[a] == owners[b])
}

// A turn is a catchment's weight, and then its number.
fn is_lighter(turn: (Int, Int), other: (Int, Int)) -> Bool { turn < other }

// Removes nodes from the frontier at random, until it comes to one that has no owner.
fn take_free_node(edit frontier: List<u32>, owners: [u32?], edit rng: Rng) -> u32? {
  while not frontier.is_empty() {
    node = frontier.swap_remove(rng.below(frontier.size))
    if owners[node] is none { return node }
  }

  none
}
