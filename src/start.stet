// Finds a first division, in a number of attempts. This module has an attempt's stages in order,
// and leaves the work of each to another.

import random { Rng }
import ./division { Division }
import ./draft { Draft }
import ./effort { Effort }
import ./layout { Layout }
import ./problem { Problem }
import ./quotas { Allotment, allot }
import ./search { Search }
import ./seed_quotas
import ./shortcuts

// The search gave up. This says nothing about whether a division exists.
pub data StartNotFound { attempts: Size }

StartNotFound is Shown {
  fn text(self) -> Text {
    "the search for a starting division gave up after {@attempts.with_noun("attempt", "attempts")}, "
      + "which doesn't rule one out: try more attempts, another seed or a wider tolerance"
  }
}

pub fn find(problem: Problem, seed: Int, attempts: Size) -> Division fails StartNotFound {
  claim if succeeds { identical(result.problem.value, problem) }
  claim Division.new never failed _

  // A stream of its own keeps the start independent of a walk that's given the same seed.
  var rng = random.stream(seed, 1)
  islands = Layout.of_islands(problem)
  for attempt in 1..=attempts {
    if make_attempt(islands, attempt, edit rng) is some(start) { return start }
  }

  fail StartNotFound { attempts }
}

fn make_attempt(islands: Layout, attempt: Int, edit rng: Rng) -> Division? {
  claim if result is some(start) { identical(start.problem.value, islands.problem.value) }

  // 1. Give each island its usual quota. Stop if none fit, or if a group spans two islands.
  allotment: Allotment = if attempt == 1 { :most_even } else { :at_random }
  usual =
    try allot(islands.totals, islands.problem.part_count, islands.allowed, allotment, edit rng)
  var draft = try islands.draft()

  // 2. Try the seed's quotas first. They may not suit the islands' shapes, so the try is brief.
  brief = Effort.brief(attempt)
  if seed_quotas.draw(islands, edit draft, usual, brief, edit rng) is some(seeded)
      and seeded != usual
      and try_quotas(islands, copy draft, seeded, brief, edit rng) is some(start) {
    return start
  }

  // 3. Try the usual quotas in full.
  try_quotas(islands, draft, usual, Effort.full(attempt), edit rng)
}

// Returns none if the effort runs out.
fn try_quotas(
  islands: Layout,
  take draft: Draft,
  quotas: [Int],
  effort: Effort,
  edit rng: Rng,
) -> Division? {
  proved require islands.is_drafted_in(draft) and islands.can_have(quotas)
  claim if result is some(start) { identical(start.problem.value, islands.problem.value) }

  // First the roads are divided exactly, and islands with several homes may be divided by trading.
  var search = match shortcuts.propose(islands, edit draft, quotas, effort, edit rng) {
    some(proposal) => Search.checked(proposal.layout, proposal.quotas, effort)
      else panic("an island's proposed parts broke a rule")
    none => Search.new(islands, draft, quotas, effort)
  }

  // Then trees cut up the other islands, and the parts take their homes' numbers.
  if not search.run(edit rng) { return none }
  search.into_division()
}
