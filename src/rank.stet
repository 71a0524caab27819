// Where one score stands among others.

// How many of the other scores were below this one, exactly equal to it, and above it.
pub type Rank {
  pub readonly score: F64,
  pub readonly below: Size,
  pub readonly tied: Size,
  pub readonly above: Size,
}
  claim @below + @tied + @above >= 1

pub type Unrankable = no_scores | not_a_number

Unrankable is Shown {
  fn text(self) -> Text {
    match self {
      :no_scores => "there are no scores to compare with"
      :not_a_number => "a score isn't a number"
    }
  }
}

pub fn Rank.among(score: F64, others: [F64]) -> Rank fails Unrankable {
  claim fails == (others.is_empty() or score.is_nan() or others.any(other => other.is_nan()))
  claim if succeeds {
    result.score == score
      and result.below == others.count(other => other < score)
      and result.tied == others.count(other => other == score)
      and result.above == others.count(other => other > score)
  }

  // No score is left out or counted twice.
  claim if succeeds { result.below + result.tied + result.above == others.size }

  // A score that others share is never reported as beyond them all.
  claim if succeeds and others.any(other => other == score) { result.tied >= 1 }

  if others.is_empty() { fail :no_scores }
  if score.is_nan() or others.any(other => other.is_nan()) { fail :not_a_number }
  Rank {
    score,
    below: others.count(other => other < score),
    tied: others.count(other => other == score),
    above: others.count(other => other > score),
  }
}

pub fn Rank.total(self) -> Int { @below + @tied + @above }

// The fraction of the others that scored this low or lower. Near 0, the score is unusually low.
pub fn Rank.fraction_as_low(self) -> F64 {
  claim is_fraction(result, @below + @tied, @below + @tied + @above)

  // Only a higher score can make this one look low, and a tie never puts it below them all.
  claim if @above == 0 { result == 1.0 }
  claim if @tied > 0 { result > 0.0 }

  F64(@below + @tied) / F64(@total())
}

// The fraction that scored this high or higher. A tie counts in both fractions, so that ties never
// make a score look unusual.
pub fn Rank.fraction_as_high(self) -> F64 {
  claim is_fraction(result, @above + @tied, @below + @tied + @above)
  claim if @below == 0 { result == 1.0 }
  claim if @tied > 0 { result > 0.0 }

  F64(@above + @tied) / F64(@total())
}

// Whether `fraction` is `count` out of `total`, apart from rounding.
pub spec fn is_fraction(fraction: F64, count: Int, total: Int) -> Bool {
  0.0 <= fraction <= 1.0 and (fraction * F64(total) - F64(count)).abs() <= 1e-14 * F64(total)
}
