# territories
A Stet package that draws many ways to divide a weighted graph into connected, balanced parts, such as sales areas, delivery zones or game provinces. It tells you how often two places share a part, and whether your own division's score is unusual among those that it drew.

Each step merges two neighboring parts, draws a random spanning tree over them, and cuts it at a balanced edge. The method is known as recombination, or ReCom.

## Using it
In your program's folder, run `stet add PATH/TO/THIS/FOLDER local/territories`.

```stet
import local/territories { Division, Ensemble, Problem, find_start }

fn main() {
  // 0 - 1 - 2 - 3
  // |   |   |   |
  // 4 - 5 - 6 - 7
  problem = Problem.new(
    weights: [10, 12, 9, 10, 11, 9, 10, 9],
    borders: [(0, 1), (1, 2), (2, 3), (4, 5), (5, 6), (6, 7), (0, 4), (1, 5), (2, 6), (3, 7)],
    part_count: 2,
    tolerance: 0.1,  // Each part is within 10% of the mean weight.
    together: [[0, 1]],
  )

  ensemble = Ensemble.draw(find_start(problem, seed: 1), count: 1000, seed: 2)
  for division in ensemble.distinct() { Console.print("{division.members()}") }
  Console.print("Places 0 and 4 share a part at a rate of {ensemble.sharing_rate(0, 4)}.")

  mine = Division.new(problem, [0, 0, 0, 0, 1, 1, 1, 1])  // This gives each place's part.
  rank = ensemble.rank(mine, division => F64(division.cut_border_count()))
  Console.print("{rank.fraction_as_high()} of the draws cut at least as many borders as mine.")
}
```

demo/main.stet is a longer example, which prints maps. Run it with `stet run demo/main.stet`.

| Call | What it does |
|-|-|
| `Problem.new(weights, borders, part_count, tolerance, together)` | States the problem, or fails with `InvalidProblem`. The graph may have islands, and places that stay together needn't be neighbors. |
| `Division.new(problem, parts)` | Checks a division of your own, or fails with its `Flaw`. A division has `parts`, `members()`, `part_weights()` and `cut_border_count()`. |
| `find_start(problem, seed, attempts = 10)` | Searches for a division. `StartNotFound` means only that it gave up, and one may still exist. |
| `Ensemble.draw(start, count, seed, warm_up_rounds = 100, rounds_between = 3)` | Walks from any division, and keeps `count` of them in `divisions`. A round is one step for each part. |
| `ensemble.distinct()` | Returns the divisions without repeats. |
| `ensemble.sharing_rate(a, b)`, `sharing_count(a, b)`, `sharing_rates(a)` | Say how often places share a part. |
| `ensemble.rank(given, score)` | Counts the draws that score `below`, `tied` and `above`. If `fraction_as_low()` or `fraction_as_high()` is near 0, the score is unusual. |
| `Sampler.new(start, seed)` | Gives you the walk itself, with `step()`, `advance(steps)` and `division()`, for when you don't want to keep every division. |
| `Rank.among(score, scores)` | Ranks any number, such as the score of a map that breaks the rules. |

## Reading the results
A rank compares your division with those that the sampler reached, and isn't a p-value. The walk favors compact parts, each draw depends on the one before, and some divisions may be out of its reach, most of all with a narrow tolerance or many groups. Before you trust a rank, see that `ensemble.change_count` is a fair share of `step_count`, and that another start and seed give a similar answer.

## Speed
These times are for square grids with a 2% tolerance, on one core. An ensemble takes 8 bytes for each place of each division.

| Places | Parts | Finding a start | Drawing |
|-|-|-|-|
| 10,000 | 10 or 50 | 0.02 s | 8 s for 1,000 divisions |
| 1,000,000 | 100 | 4 s | 60 s for 30 divisions |

A search that finds nothing can take 5 to 15 s for every 10,000 places. With `attempts: 3` it gives up about 25 times sooner.

## What's proved, and what isn't
**Proved:**
- In every `Division`, each place is in exactly one part, each part is nonempty, connected and within the tolerance, and places that must stay together do. This holds because **the rules are checked whenever a division is made**. The check is proved to accept exactly the divisions that obey them. If the sampler or the search broke a rule, the call would panic instead of returning that division.
- A `Problem` keeps the weights, borders, part count, tolerance and groups that you gave it, and the divisions that are found or drawn belong to that problem.
- A step that reports no balanced cut, or anything else but `changed`, leaves the division as it was.
- A `Rank` has the exact numbers of lower, equal and higher scores, and an ensemble's rank counts as many scores as it has divisions.

**Only tested:**
- The sampler and the search pass that check, and nothing else panics. Both are compared with a slow model on hundreds of small problems.
- The walk takes a balanced cut when its tree has one, reaches every division of some small grids, and visits a 4 by 4 grid's at the rates that an exact calculation gives.
- The search finds a start for each of those small problems that has one. Its only failure is `StartNotFound`, which never says that none exists.
- Which inputs `Problem.new` accepts, sharing rates, `distinct()`, a rank's fractions, `members()`, `cut_border_count()` and the reasons that failures give.
