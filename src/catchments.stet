// The places around each home, for the search to build its trees on, or to start trading from.
//
// Two homes can only be parted on the tree's path between them. In a random tree, nearly all the
// weight hangs from one point of that path if the homes are close, so no cut of it is balanced. A
// tree that spans each home's catchment first gives every home weight of its own.

import graph { Graph }
import random { Rng }
import ./tree { Edge, graph_of }

// Returns the borders that leave no catchment.
pub fn draw(
  weights: [Int],
  borders: [Edge],
  homes: [Int],
  target: Int,
  edit rng: Rng,
) -> List<Edge> {
  claim every border in result { borders.has(border) }

  owners = grow(weights, graph_of(weights.size, borders), homes, target, edit rng)

  // The free nodes are joined among themselves too, so that they hang from few of the catchments.
  borders.filter(((a, b)) => owners[a] == owners[b])
}

// Grows a catchment from each home until it's hemmed in, or weighs `target` if there is one. The
// lightest always goes next, and takes a free node beside it at random. Returns each node's
// catchment, if it has one.
pub fn grow(
  weights: [Int],
  neighbors: Graph,
  homes: [Int],
  target: Int?,
  edit rng: Rng,
) -> List<u32?> {
  var owners = List<u32?>.filled(weights.size, none)
  var frontiers = List<List<u32>>(), turns = Heap<(Int, Int)>()
  for owner, home in homes {
    owners[home] = u32(owner)
    frontiers.push(copy neighbors.successors(home))
    turns.push((weights[home], owner), is_lighter)
  }

  while turns.pop(is_lighter) is some((weight, owner)) {
    if target is some(enough) and weight >= enough { break }
    node = take_free_node(edit frontiers[owner], owners, edit rng) else continue
    owners[node] = u32(owner)
    frontiers[owner].extend(neighbors.successors(node))
    turns.push((weight + weights[node], owner), is_lighter)
  }

  owners
}

// A turn is a catchment's weight, and then its number.
fn is_lighter(turn: (Int, Int), other: (Int, Int)) -> Bool { turn < other }

// Removes nodes from the frontier at random, until it comes to one that has no owner.
fn take_free_node(edit frontier: List<u32>, owners: [u32?], edit rng: Rng) -> u32? {
  while not frontier.is_empty() {
    node = frontier.swap_remove(rng.below(frontier.size))
    if owners[node] is none { return node }
  }

  none
}
