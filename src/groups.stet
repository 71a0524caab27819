// Which places the groups tie together. Groups that share a place act as one.

import graph { UnionFind }

// Whether there's no way to put the two places on different sides without separating a group.
pub spec fn are_tied(together: [List<Int>], a: Int, b: Int) -> Bool {
  every sides: [Int] {
    if no_group_is_split(together, sides) { sides.get(a) == sides.get(b) }
  }
}

pub spec fn no_group_is_split(together: [List<Int>], sides: [Int]) -> Bool {
  every group in together {
    every place in group { sides.get(place) == sides.get(group[0]) }
  }
}

// Each place's leader is the lowest place that it must stay with, which may be itself.
pub fn group_leaders(together: [List<Int>], place_count: Size) -> List<Size> {
  proved require every group in together {
    every place in group { 0 <= place < place_count }
  }

  claim result.size == place_count and every place, leader in result { leader <= place }
  claim every group in together {
    every place in group { result[place] == result[group[0]] }
  }

  claim every sides: [Int] {
    if no_group_is_split(together, sides) {
      every place, leader in result { sides.get(place) == sides.get(leader) }
    }
  }

  var groups = UnionFind.new()
  for done, group in together {
    invariant every earlier in together[..done] {
      every place in earlier {
        groups.smallest_in_set(place) == groups.smallest_in_set(earlier[0])
      }
    }

    for place in group {
      invariant every sides: [Int] {
        if no_group_is_split(together, sides) {
          every other in 0..place_count {
            sides.get(other) == sides.get(groups.smallest_in_set(other))
          }
        }
      }

      _ = groups.union(group[0], place)
    }
  }

  groups.labels(place_count)
}
