// What has to go with a node when it leaves its part, so that the rest stays connected.

import graph { Graph }
import random { Rng }

// A search looks at the borders of about this many nodes. Otherwise each node of a long, thin part
// would cost a pass over the part.
const nodes_per_search = 32

// Scratch space for the searches.
pub type LimbFinder {
  visits_per_search: Int,
  marks: List<Mark>,  // Between searches, every node is unseen.
  sought_count: Int = 0,
  reached: List<u32> = [],
}

// A search seeks the neighbors that the leaving node has in its own part.
type Mark = unseen | sought | reached

pub fn LimbFinder.new(neighbors: Graph) -> LimbFinder {
  LimbFinder {
    visits_per_search: nodes_per_search * neighbors.targets.size / neighbors.node_count,
    marks: List.filled(neighbors.node_count, Mark.unseen),
  }
}

// Returns the node, and any others that only it joins to the rest of its part. That rest is never
// empty, and keeps the home. It may miss a limb and return none, since it only looks nearby, and
// from a random side. The borders that it looks at are added to `visits`.
pub fn LimbFinder.find(
  edit self,
  node: u32,
  neighbors: Graph,
  parts: [Int],
  is_home: [Bool],
  edit rng: Rng,
  edit visits: Int,
) -> List<u32>? {
  around = neighbors.successors(node)
  if is_home[node] or around.is_empty() { return none }

  @sought_count = 0
  for next in around {
    if parts[next] == parts[node] and @marks[next] is :unseen {
      @marks[next] = :sought
      @sought_count += 1
    }
  }

  @reached.clear()
  @reach(node)
  visits += around.size
  size = @limb_size(node, neighbors, parts, is_home, rng.below(around.size), edit visits)
  for next in around { @marks[next] = :unseen }
  for seen in @reached { @marks[seen] = :unseen }

  @reached[..try size]
}

// Searches the part on each side of the node in turn. A side that runs out belongs to the limb, and
// the one that reaches the last of the sought nodes is the rest of the part.
fn LimbFinder.limb_size(
  edit self,
  node: u32,
  neighbors: Graph,
  parts: [Int],
  is_home: [Bool],
  first_side: Int,
  edit visits: Int,
) -> Int? {
  limit = visits + @visits_per_search
  around = neighbors.successors(node)
  for side in first_side..first_side + around.size {
    start = around[side % around.size]
    if @marks[start] is not :sought { continue }

    size = @reached.size
    var done = size
    @reach(start)
    while @sought_count > 0 and done < @reached.size {
      beside = neighbors.successors(@reached[done])
      if visits + beside.size > limit { return none }
      visits += beside.size
      for next in beside {
        if parts[next] == parts[node] and @marks[next] is not :reached { @reach(next) }
      }

      done += 1
    }

    if @sought_count == 0 { return size }
    if @reached[size..].any(seen => is_home[seen]) { return none }
  }

  none  // The node is all of its part.
}

fn LimbFinder.reach(edit self, node: u32) {
  if @marks[node] is :sought { @sought_count -= 1 }
  @marks[node] = :reached
  @reached.push(node)
}
