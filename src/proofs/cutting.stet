// Why a cut of a region's tree leaves two pieces.

part of region

// What's true of the two sides of any edge of the tree, whether or not it may be cut.
pub proof fn cut_leaves_two_sides(problem: Problem, region: Region, tree: Tree, top: u32) {
  require region.lies_in(problem), region.is_spanned_by(tree), tree.bottom_up.has(top)

  spec taken = region.side(tree, top, true)
  spec left = region.side(tree, top, false)
  claim is_shared_out(region.places, taken, left)
  claim hangs_together(problem, taken) and hangs_together(problem, left)
  claim touch(problem, taken, left) and taken.size > 0 and left.size > 0
  claim weight_in(problem, taken) == region.weight_below(tree, top)
  claim weight_in(problem, left) == region.weights.sum() - region.weight_below(tree, top)
  claim homes_in(problem, taken) == region.homes_below(tree, top)
  claim homes_in(problem, left) == region.homes.size - region.homes_below(tree, top)
  claim holds_groups_whole(problem, taken) == region.keeps_ties(tree, top)
  claim holds_groups_whole(problem, left) == region.keeps_ties(tree, top)

  only_cut_edge_crosses(tree, top)
  side_has_its_nodes(region, tree, top, true)
  side_has_its_nodes(region, tree, top, false)
  side_hangs_together(problem, region, tree, top, true)
  side_hangs_together(problem, region, tree, top, false)  // The same reason holds for each side.
  side_keeps_ties(problem, region, tree, top, true)
  side_keeps_ties(problem, region, tree, top, false)  // Here too.
  sides_share_weight(problem, region, tree, top, region.places.size)
  sides_share_homes(problem, region, tree, top, region.places.size)

  parent = tree.parent(top)
  prove taken.has(region.places[top]) and left.has(region.places[parent])
  prove joins(region.borders, top, parent)
}

spec fn first_of_side(region: Region, tree: Tree, top: Int, is_taken: Bool, count: Int) -> [Int] {
  require count <= region.places.size

  range_list(0, count)
    .filter(node => tree.is_below(top, node) == is_taken)
    .map(node => region.places[node])
}

proof fn side_has_its_nodes(region: Region, tree: Tree, top: Int, is_taken: Bool) {
  require region.places.all_distinct(place => place)

  spec side = region.side(tree, top, is_taken)
  claim side.all_distinct(place => place) and side.size <= region.places.size
  claim every place in side { region.places.has(place) }
  claim every node, place in region.places {
    side.has(place) == (tree.is_below(top, node) == is_taken)
  }
}

proof fn side_hangs_together(
  problem: Problem,
  region: Region,
  tree: Tree,
  top: u32,
  is_taken: Bool,
) {
  require region.lies_in(problem), region.is_spanned_by(tree), tree.bottom_up.has(top)
  claim hangs_together(problem, region.side(tree, top, is_taken))

  side = region.side(tree, top, is_taken)
  side_has_its_nodes(region, tree, top, is_taken)
  prove every sides: [Int] {
    if no_inner_border_joins_sides(problem, side, sides) { are_on_one_side(side, sides) }
  } by {
    labels = region.places.map(place => sides.get(place))
    prove every (a, b) in region.borders {
      if tree.is_below(top, a) == is_taken and tree.is_below(top, b) == is_taken {
        labels[a] == labels[b]
      }
    }

    prove passes_on(tree, top, is_taken, labels)
    prove every a in 0..labels.size {
      every b in 0..labels.size {
        if tree.is_below(top, a) == is_taken and tree.is_below(top, b) == is_taken {
          labels[a] == labels[b]
        }
      }
    } by {
      side_is_connected(tree, top, is_taken, labels, a, b)
    }
  }
}

proof fn side_keeps_ties(problem: Problem, region: Region, tree: Tree, top: u32, is_taken: Bool) {
  require region.lies_in(problem)
  claim holds_groups_whole(problem, region.side(tree, top, is_taken))
    == region.keeps_ties(tree, top)

  side_has_its_nodes(region, tree, top, is_taken)
}

proof fn sides_share_weight(problem: Problem, region: Region, tree: Tree, top: u32, count: Int) {
  require region.has_weights_of(problem), 0 <= count <= region.places.size

  spec taken = weight_in(problem, first_of_side(region, tree, top, true, count))
  claim taken == range_list(0, count)
    .sum(node => if tree.is_below(top, node) { region.weights[node] } else { 0 })
  claim taken + weight_in(problem, first_of_side(region, tree, top, false, count))
    == region.weights[..count].sum()

  if count > 0 { sides_share_weight(problem, region, tree, top, count - 1) }
}

proof fn sides_share_homes(problem: Problem, region: Region, tree: Tree, top: u32, count: Int) {
  require are_home_nodes(problem, region.places, region.homes), 0 <= count <= region.places.size

  spec taken = homes_in(problem, first_of_side(region, tree, top, true, count))
  claim taken
    == range_list(0, count)
      .sum(node => if tree.is_below(top, node) and region.homes.has(node) { 1 } else { 0 })
  claim taken + homes_in(problem, first_of_side(region, tree, top, false, count))
    == homes_in(problem, region.places[..count])

  if count > 0 { sides_share_homes(problem, region, tree, top, count - 1) }
}

// A side keeps the region's order, so if it has the same places as the first of two merged parts,
// it's the same list, and the other side is the second part's.
pub proof fn side_is_first_part(
  region: Region,
  tree: Tree,
  top: Int,
  is_taken: Bool,
  these: [Int],
  those: [Int],
) {
  require region.places == these + those, region.places.all_distinct(place => place)

  spec side = region.side(tree, top, is_taken)
  claim if (every place in these { side.has(place) })
      and (every place in side { these.has(place) }) {
    side == these and region.side(tree, top, not is_taken) == those
  }

  side_has_its_nodes(region, tree, top, is_taken)
  if (every place in these { side.has(place) }) and (every place in side { these.has(place) }) {
    sides_are_runs(region, tree, top, is_taken, these.size, region.places.size)
  }
}

proof fn sides_are_runs(
  region: Region,
  tree: Tree,
  top: Int,
  is_taken: Bool,
  middle: Int,
  count: Int,
) {
  require 0 <= middle <= region.places.size, 0 <= count <= region.places.size
  require every node in 0..region.places.size {
    (tree.is_below(top, node) == is_taken) == (node < middle)
  }

  claim first_of_side(region, tree, top, is_taken, count) == region.places[..min(middle, count)]
  claim first_of_side(region, tree, top, not is_taken, count)
    == region.places[min(middle, count)..count]

  if count > 0 {
    sides_are_runs(region, tree, top, is_taken, middle, count - 1)
  }
}

// The side that's chosen for the first of two merged parts has the anchor if that part does.
pub proof fn side_follows_anchor(
  region: Region,
  tree: Tree,
  top: Int,
  anchor: Int,
  these: [Int],
  those: [Int],
) {
  require region.places == these + those, region.places.all_distinct(place => place)
  require 0 <= anchor < region.places.size

  spec is_taken = tree.is_below(top, anchor) == (anchor < these.size)
  claim region.side(tree, top, is_taken).has(region.places[anchor])
    == these.has(region.places[anchor])
}
