// Many divisions from one walk, and what they show.

import ./division { Division, is_shape, shape_of, shapes_tell_apart }
import ./mismatch { Mismatch }
import ./rank { Rank, Unrankable, is_fraction }
import ./rules { keeps_homes }
import ./sampler { Sampler }

// A division that was drawn twice is listed twice, since the rates and ranks depend on that.
pub type Ensemble {
  pub readonly divisions: List<Division>,
  pub readonly step_count: Int,
  pub readonly change_count: Int,  // How many of the steps changed the division.
}
  claim @divisions.size >= 1
  claim every division in @divisions { division.parts.size == @divisions[0].parts.size }
  claim every division in @divisions { identical(division.problem, @divisions[0].problem) }

// Walks from `start`, and keeps `count` of the divisions along the way. The walk is measured in
// rounds of one step for each part, so that a map with more parts is stirred as much.
pub fn Ensemble.draw(
  start: Division,
  count: Size,
  seed: Int,
  warm_up_rounds: Size = 100,
  rounds_between: Size = 3,
) -> Ensemble {
  require count >= 1, rounds_between >= 1

  claim result.divisions.size == count
  claim every division in result.divisions { identical(division.problem, start.problem) }

  // The counts are of the steps that were really taken.
  claim result.step_count == (warm_up_rounds + count * rounds_between) * start.problem.part_count
  claim result.step_count == Sampler.step.calls.size
  claim result.change_count == Sampler.step.calls.count(call => call.result is :changed)

  warm_up = warm_up_rounds * start.problem.part_count
  spacing = rounds_between * start.problem.part_count
  var sampler = Sampler.new(start, seed), divisions = List<Division>()
  var change_count = sampler.advance(warm_up)
  for _ in 0..count {
    change_count += sampler.advance(spacing)
    divisions.push(sampler.division())
  }

  Ensemble { divisions, step_count: warm_up + count * spacing, change_count }
}

// The divisions without repeats. Two that differ only in how their parts are numbered count as one.
pub fn Ensemble.distinct(self) -> List<Division> {
  claim every division in @divisions {
    any kept in result { kept.is_same_as(division) }
  }

  claim every kept in result {
    any division in @divisions { identical(kept, division) }
  }

  claim every at, kept in result {
    every earlier in 0..at { not kept.is_same_as(result[earlier]) }
  }

  var seen = Set<List<Int>>(), distinct = List<Division>()
  for at, division in @divisions {
    invariant seen.size == distinct.size
    invariant every k, kept in distinct { is_shape(seen.keys()[k], kept.parts) }

    invariant every earlier in 0..at {
      any kept in distinct { kept.is_same_as(@divisions[earlier]) }
    }

    shape = shape_of(division)
    prove every k, kept in distinct { (seen.keys()[k] == shape) == kept.is_same_as(division) } by {
      shapes_tell_apart(seen.keys()[k], kept, shape, division)
    }

    if seen.add(shape) { distinct.push(division) }
  }

  distinct
}

// How many of the divisions put these two places in the same part.
pub fn Ensemble.sharing_count(self, a: Int, b: Int) -> Int {
  require 0 <= a < @place_count(), 0 <= b < @place_count()

  claim result == @times_together(a, b)

  @divisions.count(division => division.parts[a] == division.parts[b])
}

// The same, as a fraction from 0 to 1.
pub fn Ensemble.sharing_rate(self, a: Int, b: Int) -> F64 {
  require 0 <= a < @place_count(), 0 <= b < @place_count()

  claim is_fraction(result, @times_together(a, b), @divisions.size)

  // A single division is enough to keep the rate from reading as "never".
  claim (result > 0.0) == any division in @divisions { division.parts[a] == division.parts[b] }

  F64(@sharing_count(a, b)) / F64(@divisions.size)
}

// The sharing rate of one place with each place in turn.
pub fn Ensemble.sharing_rates(self, place: Int) -> List<F64> {
  require 0 <= place < @place_count()

  claim every division in @divisions { result.size == division.parts.size }
  claim every other, rate in result {
    is_fraction(rate, @times_together(place, other), @divisions.size)
  }

  List.filled_by(@place_count(), other => @sharing_rate(place, other))
}

// Ranks the score of `given` among those of the drawn divisions. A part with no home is
// numbered arbitrarily, so a score shouldn't depend on its number. Even a sum of floats does, in
// its last digit, so a draw that's `given` under other numbers takes the score of `given`.
//
// The problem of `given` must have the draws' weights, borders and number of parts, but its
// tolerance, groups and homes may differ. So a score should take its homes from the draws' problem.
// Each of those must be in its own part in `given`.
pub fn Ensemble.rank(self, given: Division, score: fn(Division) -> F64) -> Rank
    fails Mismatch | Unrankable {
  spec drawn_problem = @divisions[0].problem.value
  spec others =
    @divisions.map(drawn => if drawn.is_same_as(given) { score(given) } else { score(drawn) })

  // A division is only ever ranked among those of the same map, in as many parts.
  claim if succeeds {
    every drawn in @divisions { given.problem.is_comparable_to(drawn.problem.value) }
  }

  // A score by depot compares like with like.
  claim if succeeds {
    every drawn in @divisions {
      every home in drawn.problem.homes {
        given.parts.get(home.place) == drawn.parts.get(home.place)
      }
    }
  }

  claim if not given.problem.is_comparable_to(drawn_problem) {
    fails Mismatch(difference) and given.problem.differs_first_in(drawn_problem, difference)
  } else if not keeps_homes(drawn_problem, given.parts) {
    fails Mismatch(:homes)
  } else if score(given).is_nan() or others.any(other => other.is_nan()) {
    fails Unrankable
  } else {
    succeeds
  }

  claim if succeeds {
    result.score == score(given)
      and result.below == others.count(other => other < score(given))
      and result.tied == others.count(other => other == score(given))
      and result.above == others.count(other => other > score(given))
  }

  claim if succeeds { result.below + result.tied + result.above == @divisions.size }

  // A division never looks unusual beside itself.
  claim if succeeds {
    result.tied >= @divisions.count(drawn => drawn.is_same_as(given))
  }

  mismatch.check(given, @divisions[0].problem.value)

  own = score(given)
  scores = @divisions.map(drawn => if is_repeat(drawn, given) { own } else { score(drawn) })

  // These steps keep the search short, since it has to be repeated for each score function.
  prove identical(scores, others)
  proof if not own.is_nan() { repeats_tie(@divisions, given, scores, own) }

  Rank.among(own, scores)
}

proof fn repeats_tie(divisions: [Division], given: Division, scores: [F64], own: F64) {
  require scores.size == divisions.size
  require every at, drawn in divisions {
    if drawn.is_same_as(given) { scores[at] == own }
  }

  claim scores.count(other => other == own) >= divisions.count(drawn => drawn.is_same_as(given))
}

fn is_repeat(division: Division, other: Division) -> Bool {
  claim result == division.is_same_as(other)

  (shape, other_shape) = (shape_of(division), shape_of(other))
  shape == other_shape
}

fn Ensemble.place_count(self) -> Size { @divisions[0].parts.size }

spec fn Ensemble.times_together(self, a: Int, b: Int) -> Int {
  @divisions.count(division => division.parts.get(a) == division.parts.get(b))
}
