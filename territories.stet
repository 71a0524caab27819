// Draws many ways to divide a weighted graph into connected, balanced parts, and shows whether a
// given division is unusual among those that the sampler reaches.

pub module

import ./src/balance
import ./src/division
import ./src/problem
import ./src/rules
import ./src/sampler

// What is to be divided.
pub type Problem = problem.Problem
pub type InvalidProblem = problem.InvalidProblem
pub type Tolerance = balance.Tolerance
pub type WeightRange = balance.WeightRange

// One way to divide it.
pub type Division = division.Division
pub type Flaw = rules.Flaw

// The walk from one division to the next, a step at a time.
pub type Sampler = sampler.Sampler
pub type Step = sampler.Step
