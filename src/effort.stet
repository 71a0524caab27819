// How hard the search works on one set of quotas. Work is measured in visits to places.

import ./quotas { Totals }

// An effort's scale multiplies all of these, except the trees of a piece with several homes.
const trees_per_piece = 4  // The most trees to try on a piece, before merging it with a neighbor.
const visits_per_place = 25  // How often each place may be visited, on average.
const brief_visits_per_place = 200  // The same for any one island, in a brief effort.

pub type Effort { pub readonly attempt: Int, scale: Int, island_visits_per_place: Int? }

// Each attempt searches for longer than the last, so doubling the attempts takes up to eight times
// as long.
pub fn Effort.full(attempt: Int) -> Effort {
  Effort { attempt, scale: attempt * attempt, island_visits_per_place: none }
}

// For quotas that have others waiting behind them. It limits each island too, or else an islet that
// can't take its quota would spend the whole mainland's budget.
pub fn Effort.brief(attempt: Int) -> Effort {
  Effort { attempt, scale: attempt, island_visits_per_place: brief_visits_per_place }
}

// The visits that may be spent on dividing this many places.
pub fn Effort.budget(self, place_count: Int) -> Int { @scale * visits_per_place * place_count }

// How much of the map's budget one island may spend. Returns none if it may spend it all.
pub fn Effort.island_budget(self, place_count: Int) -> Int? {
  @island_visits_per_place.map(per_place => @scale * per_place * place_count)
}

// The visits that may be spent on seeing how many parts an island has room for.
pub fn Effort.sizing_budget(self, place_count: Int) -> Int {
  @scale * trees_per_piece * place_count
}

// How many trees to try on a piece, before merging it with a neighbor.
pub fn Effort.tree_count(self, piece: Totals, quota: Int) -> Int {
  // An earlier cut has often left a home with no room to grow. No tree can mend that, so a piece
  // with several homes is merged sooner, and the effort goes on other pieces.
  most = if piece.home_count >= 2 { trees_per_piece } else { @scale * trees_per_piece }

  // Parts of a few places have few shapes, so more trees would only repeat them.
  min(most, piece.place_count / quota)
}
