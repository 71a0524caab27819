// Draws many ways to divide a weighted graph into connected, balanced parts, and shows whether a
// given division is unusual among those that the sampler reaches.

pub module

import ./src/balance
import ./src/division
import ./src/ensemble
import ./src/homes
import ./src/mismatch
import ./src/problem
import ./src/rank
import ./src/renumbering
import ./src/rules
import ./src/sampler
import ./src/start

// What is to be divided.
pub type Problem = problem.Problem
pub type Home = homes.Home
pub type InvalidProblem = problem.InvalidProblem
pub type Tolerance = balance.Tolerance
pub type WeightRange = balance.WeightRange

// One way to divide it.
pub type Division = division.Division
pub type Flaw = rules.Flaw
pub type MapMismatch = renumbering.MapMismatch

// The walk from one division to the next, a step at a time.
pub type Sampler = sampler.Sampler
pub type Step = sampler.Step

// Many divisions, and where a score stands among theirs.
pub type Ensemble = ensemble.Ensemble
pub type Rank = rank.Rank
pub type Mismatch = mismatch.Mismatch
pub type Unrankable = rank.Unrankable

pub type StartNotFound = start.StartNotFound

// Searches for a division to start from. A failure means only that the search gave up, and never
// that there's no division.
pub fn find_start(problem: Problem, seed: Int, attempts: Size = 10) -> Division
    fails StartNotFound {
  claim if succeeds { identical(result.problem.value, problem) }

  start.find(problem, seed, attempts)
}
