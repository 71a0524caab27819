# territories
This Stet package divides a map into connected parts of about equal weight, such as sales areas, delivery zones or game provinces. It draws many such divisions at random. They show how often two places share a part, and whether your own division's score is unusual.

A search first finds one division to start from. A walk then moves on from it. Each step merges two neighboring parts, draws a random spanning tree over them, and cuts it at a balanced edge. The method is known as recombination, or ReCom.

## A first program
Make a program, and add the package to it:

```sh
stet new example tool empty
cd example
stet add PATH/TO/THIS/FOLDER local/territories
```

Put this in src/main.stet, and run it with `stet run`. Places and parts are numbered from 0.

```stet
import local/territories { Division, Ensemble, Problem, find_start }

fn main() {
  // 0 - 1 - 2 - 3
  // |   |   |   |
  // 4 - 5 - 6 - 7
  problem = Problem.new(
    weights: [10, 12, 9, 10, 11, 9, 10, 9],
    borders: [(0, 1), (1, 2), (2, 3), (4, 5), (5, 6), (6, 7), (0, 4), (1, 5), (2, 6), (3, 7)],
    part_count: 2,
    tolerance: 0.1,  // Each part is within 10% of the mean weight.
    together: [[0, 1]],
  )

  ensemble = Ensemble.draw(find_start(problem, seed: 1), count: 1000, seed: 2)
  for division in ensemble.distinct() { Console.print("{division.members()}") }
  Console.print("Places 0 and 4 share a part at a rate of {ensemble.sharing_rate(0, 4)}.")

  mine = Division.new(problem, [0, 0, 0, 0, 1, 1, 1, 1])  // This gives each place's part.
  rank = ensemble.rank(mine, division => F64(division.cut_border_count()))
  Console.print("{rank.fraction_as_high()} of the draws cut at least as many borders as mine.")
}
```

It prints:

```text
[[2, 3, 6, 7], [0, 1, 4, 5]]
[[4, 5, 6, 7], [0, 1, 2, 3]]
[[3, 5, 6, 7], [0, 1, 2, 4]]
Places 0 and 4 share a part at a rate of 0.894.
0.212 of the draws cut at least as many borders as mine.
```

The walk found three ways to divide this map. About a fifth of the draws cut as many borders as mine or more, so mine isn't unusual. For a longer example that prints maps, run `stet run demo/main.stet` in this package's folder.

## The calls
| Call | What it does |
|-|-|
| `Problem.new(weights, borders, part_count, tolerance, together, homes)` | States the problem, or fails with `InvalidProblem`. You can leave out `together` and `homes`. |
| `find_start(problem, seed, attempts = 10)` | Searches for a division. `StartNotFound` means only that it gave up, and one may still exist. |
| `Division.new(problem, parts)` | Checks a division of your own, or fails with its `Flaw`. A division has `parts`, `members()`, `part_weights()` and `cut_border_count()`. |
| `Ensemble.draw(start, count, seed, warm_up_rounds = 100, rounds_between = 3)` | Walks from any division, and keeps `count` of them in `divisions`. A round is one step for each part. |
| `ensemble.distinct()` | Returns the divisions without repeats. |
| `ensemble.sharing_rate(a, b)`, `sharing_count(a, b)`, `sharing_rates(a)` | Say how often places share a part. |
| `ensemble.rank(given, score)` | Counts the draws that score `below`, `tied` and `above`. If `fraction_as_low()` or `fraction_as_high()` is near 0, the score is unusual. |
| `division.renumbered_after(map)` | Numbers a division's parts after those of your own map. |
| `Sampler.new(start, seed)` | Gives you the walk itself, with `step()`, `advance(steps)` and `division()`. |
| `Rank.among(score, scores)` | Ranks any number, such as the score of a map that breaks the rules. |

Weights are whole numbers, and the tolerance is a fraction of the mean part's weight. A repeated or reversed border counts once, and one from a place to itself is ignored. The map may have islands. Each list in `together` is a *group* of places that must share a part, and they needn't be neighbors. The same input and seed always give the same results.

The division that you rank must be of the draws' map, in as many parts. Otherwise `rank` fails with a `Mismatch` that names the first difference: `:place_count`, `:weights`, `:borders` or `:part_count`. After those comes `:homes`, if your division has a home of the draws' problem in the wrong part. Your problem's tolerance, groups and homes may differ, so you can rank a division that has drifted out of balance. A score that isn't a number fails with `Unrankable`.

## Homes
Any part can have a home, such as its depot. That's one place which must be in the part with that number, so a score can use the number.

```stet
import local/territories { Division, Ensemble, Home, Problem, find_start }

// How far each place is from its part's depot, added up. The map is 4 places wide.
fn travel(division: Division, depots: [Home]) -> F64 {
  members = division.members()
  F64(depots.sum(depot => members[depot.part].sum(place => distance(place, depot.place))))
}

fn distance(a: Int, b: Int) -> Int { (a / 4 - b / 4).abs() + (a % 4 - b % 4).abs() }

fn main() {
  // 0 - 1 - 2 - 3
  // |   |   |   |
  // 4 - 5 - 6 - 7
  problem = Problem.new(
    weights: [1, 1, 1, 1, 1, 1, 1, 1],
    borders: [(0, 1), (1, 2), (2, 3), (4, 5), (5, 6), (6, 7), (0, 4), (1, 5), (2, 6), (3, 7)],
    part_count: 2,
    tolerance: 0,
    homes: [Home { part: 0, place: 3 }, Home { part: 1, place: 0 }],
  )

  ensemble = Ensemble.draw(find_start(problem, seed: 1), count: 1000, seed: 2)
  mine = Division.new(copy problem, [1, 0, 0, 0, 1, 1, 1, 0])
  rank = ensemble.rank(mine, division => travel(division, problem.homes))
  Console.print("My travel is {rank.score}, and {rank.below} of the draws need less.")
}
```

It prints:

```text
My travel is 10, and 845 of the draws need less.
```

Have a score take its homes from the draws' problem, as this one does, since the division that you rank may have other homes or none. `problem.homes` lists each home once, in the order of the parts, so the order that you gave has no effect.

`Problem.new` refuses a home whose part or place doesn't exist, a part with two homes, a place that's the home of two parts, and two homes that must stay together. It accepts any others, even if no division fits them. `Division.new` never renumbers your parts, and fails with `:part_lacks_home` for the lowest one whose home is elsewhere.

## Comparing with your own map
A draw's part numbers have nothing to do with yours. To see which work would really move, renumber the draw after your map first.

```stet
import local/territories { Division, Ensemble, Problem, find_start }

// The weight of the places whose number differs from the map's.
fn moved_work(division: Division, map: Division) -> Int {
  var moved = 0
  for place, weight in division.problem.weights {
    if division.parts[place] != map.parts[place] { moved += weight }
  }

  moved
}

fn main() {
  // 0 - 1 - 2 - 3
  // |   |   |   |
  // 4 - 5 - 6 - 7
  problem = Problem.new(
    weights: [10, 12, 9, 10, 11, 9, 10, 9],
    borders: [(0, 1), (1, 2), (2, 3), (4, 5), (5, 6), (6, 7), (0, 4), (1, 5), (2, 6), (3, 7)],
    part_count: 2,
    tolerance: 0.1,
  )

  ensemble = Ensemble.draw(find_start(problem, seed: 1), count: 1000, seed: 2)
  mine = Division.new(problem, [1, 1, 0, 0, 1, 1, 0, 0])
  for drawn in ensemble.distinct() {
    renumbered = drawn.renumbered_after(mine)
    Console.print("{renumbered.parts} moves {moved_work(renumbered, mine)} of the work.")
  }
}
```

It prints:

```text
[1, 1, 0, 0, 1, 1, 0, 0] moves 0 of the work.
[1, 1, 1, 1, 0, 0, 0, 0] moves 39 of the work.
[1, 1, 1, 0, 1, 0, 0, 0] moves 18 of the work.
[1, 0, 0, 0, 1, 1, 1, 0] moves 22 of the work.
```

The result is a new division of the draw's problem, in which the same places share a part. A part with a home keeps its number. To renumber those too, first pass the draw's `parts` to `Division.new` with a problem that has no homes.

Every other part is paired with every free number. A pair shares those of the part's places that have that number on your map, and the draw's problem gives their weights. The pairs are put in order, even those that share nothing:
1. the most shared weight first,
2. then the most shared places,
3. then your lower number,
4. then the part that has the lowest place.

Going down that list, the part gets the number whenever both are still free.

Only your map's numbers are read, so it may be last year's, with other weights, borders, tolerance, groups and homes. Its homes reserve nothing. It's refused only if its number of places or of parts differs, with a `MapMismatch` of `:place_count` or `:part_count`.

## Limits
A *road* is a line of places with no fork or loop. A *town* is an area of heavy places, and a *cluster* is a group whose places are neighbors. A *hub* is a place, such as a depot or a sea, with more than eight neighbors and more than twice the mean number among the places that a tree spans.

### The draws aren't a fair sample
A rank compares your division with those that the walk reached, and isn't a p-value. The walk favors compact parts, and each draw depends on the one before. Some divisions may be out of its reach, most of all with a narrow tolerance or many groups. Before you trust a rank, see that `ensemble.change_count` is a fair fraction of `step_count`, and that another start and seed give a similar answer. If the walk is slow, raise `warm_up_rounds` and `rounds_between`.

- **A short boundary is seldom redrawn,** even while `change_count` looks healthy, because a step picks its two parts by a random border between parts. Comparing seeds shows it.
- **One scattered group of four places can nearly stop the walk.** On a 9 by 9 grid in two parts, one such group let at most 2 of 6,200 steps change the division.
- **Homes that are close together slow the walk.** On a grid in four parts, over half of the steps usually change the division. With the four homes side by side, 7% do on 400 places, and 1% on 10,000. The counts are for the whole map, so check that another start gives similar sharing rates near those homes. Do the same for long, thin parts that reach into a town, where a fifth to a third of the steps changed the division.
- **A part that only its hub holds together is seldom drawn,** if the map offers other kinds, so a division of yours that has one may look unusual for that reason alone. That's because three of the walk's trees in four use only as many of a hub's borders as they need, picked at random.
- **A hub can take most of the steps.** If it has most of the borders between parts, the rest of the map changes slowly, most of all with many parts.
- **A walk never changes how many parts an island has,** so its rates and ranks leave out every division that gives the islands other numbers.

If an island's weight is worth between two numbers of parts, and there are divisions with either, the seed of `find_start` decides which it gets. The chances needn't be equal, a number that's hard to divide into comes up less often, and other numbers may never come up. If the shapes of many islands each rule out one of their two numbers, every seed may give the most even ones. So find starts with several seeds, and draw from one start for each set of numbers, since another seed for `Ensemble.draw` alone won't change them. Read those ensembles separately, since how often a seed gives each set says nothing about how many divisions it has. To choose the numbers yourself, draw from a division of your own, such as the one that you rank.

### The search can give up
If every island is a road, the search finds a start whenever there is one. It also copes with most hubs and homes, with islands that must stay whole, and with compact clusters of up to a whole part's weight that have other places around them. If it gives up, try more attempts or another seed, or start from a division of your own. It may give up on these kinds of map:

- The map is a ring, a forked road or another sparse network, with uneven weights and a narrow tolerance. With 100 places, 10 parts and a 5% tolerance, it gave up on about one such ring in ten, and nearly as many forked roads.
- There are hundreds of parts, the places weigh nearly but not exactly the same, and the tolerance is less than one place's weight.
- A group's places are far apart, such as opposite corners of a grid in 10 parts, or a group has to surround much of another part. Hundreds of scattered groups may need more than 10 attempts.
- There are many islands, or a few with very uneven weights, whose shapes rule out numbers of parts that their totals allow.
- A hub has to hold several pieces of its part together, or so many places have many neighbors that none counts as a hub. The attempts take turns to leave out a hub's spare borders in all, half and none of their trees.
- So many homes' parts have to reach a town that they only fit as strips about one place wide. With up to 36 homes, it coped with towns up to 10 times as heavy as the countryside, and gave up on one map in ten at up to 20 times. With hundreds of homes, a lighter town can be too much.
- There are homes and towns, and either the tolerance leaves a part only one possible weight, or the land between the towns weighs nothing. The latter is worst if a part has to reach two towns.
- Dozens of homes are crowded together, such as 40 in a row from a corner of an 80 by 80 grid. A home that others surround has no division at all, unless it's heavy enough to be a part by itself.
- There are thousands of homes and hardly any slack. On 90,000 places it placed 2,000 homes, but gave up on 9,000 whose parts each needed exactly ten places.

**One place that's too heavy for any part costs the whole search,** and the failure doesn't name it. To catch a mistyped weight, compare the largest with `problem.allowed.heaviest` first.

### Scores and renumbering
- A part with no home is numbered arbitrarily, so a score shouldn't depend on its number.
- Scores are compared exactly, and floats that are added in another order can differ in their last digit. If different divisions should often tie, work the score out in whole numbers, or round it.
- A score can't fail, so one that calls `renumbered_after` needs its own `catch`.
- Renumbering takes the best pair first, so another matching may share more weight in total. If every part has a home, it changes nothing.

### Time and size
These times are for square grids with a 2% tolerance, on one core.

| Places | Parts | Finding a start | Drawing |
|-|-|-|-|
| 10,000 | 10 or 50 | 0.01 s | 5 s for 1,000 divisions |
| 1,000,000 | 100 | 1 s, or 5 to 8 s with homes | 40 s for 30 divisions |

A search that finds nothing can take 5 to 15 s for every 10,000 places, a little more with islands, and up to twice that with homes. With `attempts: 3` it gives up about 25 times sooner. Each group whose places aren't neighbors can cost a step a few more passes over its two parts. Renumbering takes time in proportion to the map, which is about 0.3 s for a million places.

An ensemble takes 8 bytes for each place of each division. The search and the walk panic on a map of more than 2^30 places or 2^29 borders.

## What's proved, and what's only tested
These things are proved:
- **Every division obeys the rules,** whether it's found, drawn, accepted or renumbered. Each place is in exactly one part. Each part is nonempty, connected and within the tolerance, no group is separated, and each home is in its own part. A division that's found or drawn is of the problem that you gave. Its `members()`, `part_weights()` and `cut_border_count()` are exact.
- **Only bad input is refused.** `Division.new` accepts exactly the divisions that obey the rules, and blames a home only if nothing else is wrong. `Problem.new` refuses a problem exactly when its part count isn't from 1 to the number of places, a weight or the tolerance is negative, the total weight doesn't fit in an Int, it names a place that doesn't exist, or its homes have one of the four faults under [Homes](#homes). Otherwise it keeps what you gave it, with each border and home once.
- **A step does what the method says.** If any two parts are neighbors, it draws one spanning tree over two such parts, and moves no other place. It cuts a balanced edge if that tree has one, and otherwise leaves the division as it was. It reports `changed` exactly when some place's part has changed.
- **The counts are exact.** An ensemble has as many divisions as you asked for, its `step_count` and `change_count` are those of its walk, and `distinct()` has one of each division. Sharing rates and ranks count every draw, including repeats, and their fractions are right apart from rounding. A tie counts in both of a rank's fractions, and a draw with the same parts as yours always ties, however they're numbered.
- **A rank compares like with like.** It fails with a `Mismatch` in just the cases under [The calls](#the-calls), and names the first. Otherwise it fails only if a score isn't a number, or `Rank.among` is given no scores.
- **Renumbering follows [its rule](#comparing-with-your-own-map),** and refuses just the maps that are described there. It never changes which places share a part. The old numbers of parts with no home have no effect, so renumbering again changes nothing.

The proofs cover calls that return, and assume the claims of Stet's own libraries. Indexes, arithmetic and a few conditions inside the search and the linking of groups are checked at run time. The search has shortcuts for roads and for homes that aren't proved. What they propose is checked on every call, so a fault in them could cause a panic or a missed start, but never a bad one. `ensemble.rank` is proved for the scores that this package's own programs pass it, and not for yours, though `Rank.among`, which does its counting, is proved for any.

These things are only tested:
- **Calls end without a panic.** The search, the walk and renumbering are checked against slow models on hundreds of generated problems. Scripts run and time maps of up to 100,000 places, or a million for renumbering.
- **The search finds starts.** It's tested on plain grids and on maps with groups, hubs, homes, towns, islands and roads, but it can give up even on a small problem that has a division.
- **The random choices are as described.** That covers which parts, tree and cut a step picks, and how many parts a seed gives each island. On some small maps, the walk reaches every division, and on one it visits them at the rates that an exact calculation gives.
- **A seed repeats its start and its draws,** which are compared with recorded ones. The draws come after the warm-up and at even intervals, and the defaults are those in the table.
- **Failures give the right reasons and words.** Only the case of a `Mismatch` or a `MapMismatch`, and which part lacks its home, are proved.
- **The three examples on this page print what's shown,** in a new program that adds the package.
