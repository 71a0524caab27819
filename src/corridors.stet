// Short paths that link the scattered places of each group.
//
// A random tree joins two distant places by a long, winding path, and none of that path's edges can
// be cut. With many such places, hardly any edge can. A tree that's built around corridors keeps
// most of its edges free.

import graph { Graph, UnionFind }
import random { Rng }
import ./tree { Edge, graph_of, joins }

// An edge costs from 1 up to this at random, so that corridors vary.
const max_edge_cost = 4

// Two groups whose corridors cross can't be cut apart, so that's worth a long detour.
const crossing_cost = 100

// Returns borders that, along with `group_borders`, join each tie's nodes. A tie's first node names
// its group. That can take a few passes over the nodes for each group, so `visits` counts those
// that it sees.
pub fn draw(
  node_count: Size,
  borders: [Edge],
  group_borders: [Edge],
  ties: [Edge],
  edit rng: Rng,
  edit visits: Int,
) -> List<Edge> {
  claim every (a, b) in result { joins(borders, a, b) }
  claim visits == old visits + graph.Search.next.calls.size

  var joined = UnionFind.new()
  for (a, b) in group_borders { _ = joined.union(a, b) }
  var loose = ties.filter(((group, node)) => joined.find(group) != joined.find(node))
  if loose.is_empty() { return [] }

  rng.shuffle(edit loose)
  var router = Router.new(node_count, borders, ties, joined)

  // Each cluster or lone node lays one corridor, which joins them all and keeps most searches
  // short. If every node of a cluster had a turn, each would search the whole cluster.
  var clusters = Set<Size>()
  loose.retain(((_, node)) => clusters.add(router.joined.find(node)))
  for (group, node) in loose {
    if router.joined.find(group) == router.joined.find(node) { continue }
    router.lay(group, router.path_to_rest(group, node, edit rng, edit visits))
  }

  router.laid
}

type Router {
  neighbors: Graph,
  search: graph.Search,
  owners: List<u32?>,  // The group that each node is in, or whose corridor reached it first.
  // The node that a search last reached each one from. The search keeps paths of its own, but
  // doesn't claim that they follow the steps that it was given.
  came_from: List<u32?>,
  joined: UnionFind,
  laid: List<Edge> = [],
}
  claim every node, from in @came_from {
    if from is some(previous) { node < 1 << 32 and @neighbors.has_edge(previous, u32(node)) }
  }
  claim every (a, b) in @laid { @neighbors.has_edge(a, b) }
  claim every method { identical(@neighbors, old @neighbors) }

spec fn Router.follows(self, borders: [Edge]) -> Bool {
  every a: u32 {
    every b: u32 {
      if @neighbors.has_edge(a, b) { joins(borders, a, b) }
    }
  }
}

spec fn is_path(neighbors: Graph, path: [u32]) -> Bool {
  every at in 1..path.size { neighbors.has_edge(path[at - 1], path[at]) }
}

fn Router.new(node_count: Size, borders: [Edge], ties: [Edge], take joined: UnionFind) -> Router {
  claim result.follows(borders)

  var owners = List<u32?>.filled(node_count, none)
  for (group, node) in ties {
    owners[group] = group
    owners[node] = group
  }

  neighbors = graph_of(node_count, borders)
  came_from = List<u32?>.filled(node_count, none)
  Router { neighbors, search: graph.Search.new(node_count), owners, came_from, joined }
}

// The cheapest path from `start` to a node of its group that it isn't yet joined to.
fn Router.path_to_rest(
  edit self,
  group: u32,
  start: u32,
  edit rng: Rng,
  edit visits: Int,
) -> List<u32> {
  claim is_path(@neighbors, result)
  claim visits == old visits + graph.Search.next.calls.size

  // allow(slow-guard): the list that it checks has one item.
  @search.start([graph.Step { to: start, cost: 0 }])
  while @search.next() is some((node, _)) {
    visits += 1
    if @owners[node] == group and @joined.find(node) != @joined.find(start) {
      return @path_between(start, u32(node))
    }

    for next in @neighbors.successors(node) {
      toll = if @owners[next] is some(owner) and owner != group { crossing_cost } else { 0 }
      cost = u32(rng.between(1, max_edge_cost) + toll)
      if @search.relax(graph.Step { to: next, cost }) { @came_from[next] = u32(node) }
    }
  }

  panic("the borders connect all the nodes")
}

fn Router.path_between(self, start: u32, end: u32) -> List<u32> {
  claim is_path(@neighbors, result)

  var backward: List<u32> = [end], node = end
  while node != start {
    invariant backward.last() == node
    invariant every at in 1..backward.size { @neighbors.has_edge(backward[at], backward[at - 1]) }

    node = @came_from[node] else panic("the search has reached this node")
    backward.push(node)
  }

  backward.reversed()
}

fn Router.lay(edit self, group: u32, path: [u32]) {
  proved require is_path(@neighbors, path)

  for at in 1..path.size {
    (a, b) = (path[at - 1], path[at])
    if @joined.union(a, b) { @laid.push((a, b)) }
    if @owners[b] is none { @owners[b] = group }
  }
}
