// The kinds of spanning tree that the walk and the search draw.
//
// Every tree takes a group's own borders first, so that few of its other edges would separate the
// group. A recipe says what else is done before the remaining borders are tried.

import graph
import random { Rng }
import ./catchments
import ./clusters
import ./corridors
import ./hubs
import ./region { Region }
import ./tree { Tree }

// How often the walk thins any hub's borders. Without its other trees, it might never reach a part
// that only its hub connects.
const walk_thinning_chance = 0.75

// The search's attempts take turns to thin a hub's borders in all of their trees, half, and none.
// Most maps need the first, but a hub that has to hold its part together needs its borders.
const search_thinning_chances = [1.0, 0.5, 0.0]

// How often the search builds a tree over several homes on their catchments. The other trees are
// for parts that have to reach far from their homes.
const catchment_chance = 0.5

// How often the search reaches the clusters last. The other trees are for parts that need their
// clusters to hold them together.
const clusters_last_chance = 0.75

pub type Recipe {
  thinning_chance: F64,             // The chance that any hubs have their borders thinned.
  catchment_weight: Int? = none,    // About this much around each home is spanned first.
  has_clusters_last: Bool = false,  // Clusters and their corridors wait for the other places.
}

// The walk's one kind of tree. Any change to it changes which divisions the draws favor.
pub fn Recipe.for_walk() -> Recipe { Recipe { thinning_chance: walk_thinning_chance } }

// The search's tree for cutting a piece whose parts are to weigh `mean_part` on average. Its trees
// vary, since no one kind suits every map.
pub fn Recipe.for_cutting(piece: Region, mean_part: Int, attempt: Int, edit rng: Rng) -> Recipe {
  has_catchments = piece.homes.size >= 2 and rng.chance(catchment_chance)
  Recipe {
    thinning_chance: search_thinning_chance(attempt),
    catchment_weight: if has_catchments { mean_part } else { none },
    has_clusters_last: not piece.group_borders.is_empty() and rng.chance(clusters_last_chance),
  }
}

// The search's tree for seeing how many parts an island has room for.
pub fn Recipe.for_sizing_up(island: Region, attempt: Int) -> Recipe {
  Recipe {
    thinning_chance: search_thinning_chance(attempt),
    has_clusters_last: not island.group_borders.is_empty(),
  }
}

fn search_thinning_chance(attempt: Int) -> F64 {
  search_thinning_chances[(attempt - 1) % search_thinning_chances.size]
}

// A tree costs one visit for each of its nodes, and one for each that's seen to route a corridor.
pub data DrawnTree { tree: Tree, visits: Int }

pub fn Recipe.draw(self, region: Region, edit rng: Rng) -> DrawnTree {
  proved require region.is_sound()
  claim region.is_spanned_by(result.tree)
  claim result.visits == region.places.size + graph.Search.next.calls.size

  node_count = region.places.size
  var visits: Int = node_count

  // A region with no hub spends no random number on this.
  borders = if region.may_have_hub
      and hubs.find(node_count, region.borders) is some(is_hub)
      and rng.chance(@thinning_chance) {
    hubs.thin(is_hub, region.borders, edit rng)
  } else {
    region.borders
  }

  // Half of the trees have no corridors, since those rule out parts that join a group the long way.
  links = if rng.chance(0.5) {
    corridors.draw(node_count, borders, region.group_borders, region.ties, edit rng, edit visits)
  } else {
    []
  }

  near_homes = if @catchment_weight is some(target) {
    catchments.draw(region.weights, borders, region.homes, target, edit rng)
  } else {
    []
  }

  outside_clusters = if @has_clusters_last {
    clusters.borders_outside(node_count, borders, region.group_borders + links)
  } else {
    []
  }

  tree = Tree.draw(
    node_count,
    [region.group_borders, links, near_homes, outside_clusters, borders],
    edit rng,
  )
  DrawnTree { tree, visits }
}
