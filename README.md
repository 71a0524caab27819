# territories
A Stet package that draws many ways to divide a weighted graph into connected, balanced parts, such as sales areas, delivery zones or game provinces. It tells you how often two places share a part, and whether your own division's score is unusual among those that it drew.

Each step merges two neighboring parts, draws a random spanning tree over them, and cuts it at a balanced edge. The method is known as recombination, or ReCom.

## Using it
In your program's folder, run `stet add PATH/TO/THIS/FOLDER local/territories`.

```stet
import local/territories { Division, Ensemble, Problem, find_start }

fn main() {
  // 0 - 1 - 2 - 3
  // |   |   |   |
  // 4 - 5 - 6 - 7
  problem = Problem.new(
    weights: [10, 12, 9, 10, 11, 9, 10, 9],
    borders: [(0, 1), (1, 2), (2, 3), (4, 5), (5, 6), (6, 7), (0, 4), (1, 5), (2, 6), (3, 7)],
    part_count: 2,
    tolerance: 0.1,  // Each part is within 10% of the mean weight.
    together: [[0, 1]],
  )

  ensemble = Ensemble.draw(find_start(problem, seed: 1), count: 1000, seed: 2)
  for division in ensemble.distinct() { Console.print("{division.members()}") }
  Console.print("Places 0 and 4 share a part at a rate of {ensemble.sharing_rate(0, 4)}.")

  mine = Division.new(problem, [0, 0, 0, 0, 1, 1, 1, 1])  // This gives each place's part.
  rank = ensemble.rank(mine, division => F64(division.cut_border_count()))
  Console.print("{rank.fraction_as_high()} of the draws cut at least as many borders as mine.")
}
```

demo/main.stet is a longer example, which prints maps. Run it with `stet run demo/main.stet`.

| Call | What it does |
|-|-|
| `Problem.new(weights, borders, part_count, tolerance, together, homes)` | States the problem, or fails with `InvalidProblem`. The graph may have islands, and places that stay together needn't be neighbors. You can leave out `together` and `homes`. |
| `Division.new(problem, parts)` | Checks a division of your own, or fails with its `Flaw`. A division has `parts`, `members()`, `part_weights()` and `cut_border_count()`. |
| `division.renumbered_after(map)` | Returns the division with its parts numbered after those of another, or fails with a `MapMismatch`. See [Comparing with your own map](#comparing-with-your-own-map). |
| `find_start(problem, seed, attempts = 10)` | Searches for a division. `StartNotFound` means only that it gave up, and one may still exist. |
| `Ensemble.draw(start, count, seed, warm_up_rounds = 100, rounds_between = 3)` | Walks from any division, and keeps `count` of them in `divisions`. A round is one step for each part. |
| `ensemble.distinct()` | Returns the divisions without repeats. |
| `ensemble.sharing_rate(a, b)`, `sharing_count(a, b)`, `sharing_rates(a)` | Say how often places share a part. |
| `ensemble.rank(given, score)` | Counts the draws that score `below`, `tied` and `above`. If `fraction_as_low()` or `fraction_as_high()` is near 0, the score is unusual. It fails with a `Mismatch` if `given` is of the wrong problem, and otherwise with `Unrankable` if a score isn't a number. |
| `Sampler.new(start, seed)` | Gives you the walk itself, with `step()`, `advance(steps)` and `division()`, for when you don't want to keep every division. |
| `Rank.among(score, scores)` | Ranks any number, such as the score of a map that breaks the rules. |

## Reading the results
A rank compares your division with those that the sampler reached, and isn't a p-value. The walk favors compact parts, each draw depends on the one before, and some divisions may be out of its reach, most of all with a narrow tolerance or many groups. Before you trust a rank, see that `ensemble.change_count` is a fair share of `step_count`, and that another start and seed give a similar answer.

**A walk keeps its start's number of parts on each island,** so its rates and ranks leave out every division that shares the parts in another way. If an island's weight is worth between two whole numbers of parts, and there are divisions with either, the seed of `find_start` decides which it gets. The chances needn't be equal. A number that's much harder to divide into comes up less often. If the shapes of many islands each rule out one of their two numbers, every seed may fall back on the most even shares. Other ways to share the parts may never come up. So on a map with islands:
- Find starts with several seeds, count each island's parts, and draw from one start for each way that they share them. Another seed for `Ensemble.draw` alone changes nothing here.
- Read those ensembles separately, since how often a seed gives each way says nothing about how many divisions it has.
- To choose the numbers yourself, draw from a division of your own. Starting from the one that you rank compares it with those that share the parts as it does.

The division that you rank must be of the draws' map, in as many parts. Otherwise the `Mismatch` names the first of these that differs: `:place_count`, `:weights`, `:borders` or `:part_count`. After those comes `:homes`, if a home of the draws' problem isn't in its own part in your division. You can state the problem again, and list its borders in any order or direction, or with repeats. Its tolerance, groups and homes may differ, so you can rank a division that has drifted out of balance.

The walk numbers the parts that have no home arbitrarily, so a score shouldn't depend on their numbers. Scores are compared exactly, and floats that are added in another order can differ in their last digit. If different divisions should often tie, work the score out in whole numbers, or round it.

## Where the search gives up
It copes with compact towns that must stay together, up to a whole part's weight, where there's open country around them, and with islands that must stay whole. If every island is a single road, with no fork or loop, it finds a start whenever there is one.

It may still give up on these kinds of map, and on those listed under [Homes](#homes) and [Maps with a hub](#maps-with-a-hub). Then try more attempts or another seed, or start from a division of your own.
- Roads that fork or loop, and other sparse networks, if the weights are uneven and the tolerance is narrow. On about 100 places in 10 parts with a 5% tolerance, it gave up on about one in ten rings, and nearly as many roads with one side turning.
- A group whose places are far apart, such as two opposite corners of a grid in 10 parts, or one that has to surround much of another part.
- Many islands, or a few with very uneven weights, whose shapes rule out numbers of parts that their totals allow.
- Hundreds of parts, if the places weigh nearly the same, but not exactly, and the tolerance is less than one place's weight.

## Homes
Any part can have a home, such as its depot. That's one place which must be in the part with that number, so a score can use the number.

```stet
import local/territories { Division, Ensemble, Home, Problem, find_start }

// How far each place is from its part's depot, added up. The map is 4 places wide.
fn travel(division: Division, depots: [Home]) -> F64 {
  members = division.members()
  F64(depots.sum(depot => members[depot.part].sum(place => distance(place, depot.place))))
}

fn distance(a: Int, b: Int) -> Int { (a / 4 - b / 4).abs() + (a % 4 - b % 4).abs() }

fn main() {
  // 0 - 1 - 2 - 3
  // |   |   |   |
  // 4 - 5 - 6 - 7
  problem = Problem.new(
    weights: [1, 1, 1, 1, 1, 1, 1, 1],
    borders: [(0, 1), (1, 2), (2, 3), (4, 5), (5, 6), (6, 7), (0, 4), (1, 5), (2, 6), (3, 7)],
    part_count: 2,
    tolerance: 0,
    homes: [Home { part: 0, place: 3 }, Home { part: 1, place: 0 }],
  )

  ensemble = Ensemble.draw(find_start(problem, seed: 1), count: 1000, seed: 2)
  mine = Division.new(copy problem, [1, 0, 0, 0, 1, 1, 1, 0])
  rank = ensemble.rank(mine, division => travel(division, problem.homes))
  Console.print("My travel is {rank.score}, and {rank.below} of the draws need less.")
}
```

Have a score take its homes from the draws' problem, as this one does, and not from `division.problem`. The division that you rank may be of a problem with other homes, or none.

`problem.homes` lists each home once, in the order of the parts. `Problem.new` refuses a home whose part or place doesn't exist, a part with two homes, a place that's the home of two parts, and two homes that must stay together. It accepts any others, even if no division fits them. `Division.new` never renumbers your parts, and fails with `:part_lacks_home` for the lowest one whose home is elsewhere.

**Where the search gives up with homes.** It copes with homes that are spread out, even if the parts near a town have to reach into it for their share. It also copes with homes that lie anywhere in the parts of an ordinary division, or are next door to each other. If trees alone don't find a start at once, it grows a part around each home, and has neighboring parts trade places until they balance. If it gives up, try more attempts, or start from a division of your own. It may do so if:
- so many parts have to reach a town that they only fit as strips about one place wide. It was tried on county-like maps of 400 to 3,600 places, with 16 to 36 depots, three towns and a 5% tolerance. It divided all 100 whose towns were up to about 10 times as heavy as the countryside, and 45 of 50 at up to 20 times. With hundreds of depots, a lighter town can be too much: it gave up on 400 depots and 90,000 places, where one town held 64 of the depots and the work of 145. Some of those maps may have no division.
- the land between towns weighs nothing, most of all if a part has to reach two of them.
- there's a town, and the tolerance leaves a part only one possible weight.
- dozens of homes are crowded where they have little room, such as 40 in a row from a corner of an 80 by 80 grid. A home that others surround has no division at all, unless it's heavy enough to be a part by itself.
- there are thousands of homes, and hardly any slack. On 90,000 places, it placed 2,000 random homes in under a second, but gave up on 9,000 whose parts each had to have exactly ten places.

**Where the walk is slow.** A step can only cut its tree on the path between the two homes, and if they're close, that path seldom has a balanced edge. On a square grid in 4 parts with a 5% tolerance, over half of the steps change the division, whether there are no homes or they're spread out. With the four homes side by side, 7% do on 400 places, and 1% on 10,000. So if homes are close, compare `change_count` with `step_count`, and raise `warm_up_rounds` and `rounds_between` to match. Those counts are for the whole map, so the boundary between two close homes can be slow while they look healthy. Check that another start gives similar sharing rates there. The same goes for the long, thin parts that reach into a town, where a fifth to a third of the steps changed the division on the maps that were tried.

## Comparing with your own map
A draw's numbers have nothing to do with yours. To see which work would really move, renumber it after your map first.

```stet
import local/territories { Division, Ensemble, Problem, find_start }

// The weight of the places whose number differs from the map's.
fn moved_work(division: Division, map: Division) -> Int {
  var moved = 0
  for place, weight in division.problem.weights {
    if division.parts[place] != map.parts[place] { moved += weight }
  }

  moved
}

fn main() {
  // 0 - 1 - 2 - 3
  // |   |   |   |
  // 4 - 5 - 6 - 7
  problem = Problem.new(
    weights: [10, 12, 9, 10, 11, 9, 10, 9],
    borders: [(0, 1), (1, 2), (2, 3), (4, 5), (5, 6), (6, 7), (0, 4), (1, 5), (2, 6), (3, 7)],
    part_count: 2,
    tolerance: 0.1,
  )

  ensemble = Ensemble.draw(find_start(problem, seed: 1), count: 1000, seed: 2)
  mine = Division.new(problem, [1, 1, 0, 0, 1, 1, 0, 0])
  for drawn in ensemble.distinct() {
    renumbered = drawn.renumbered_after(mine)
    Console.print("{renumbered.parts} moves {moved_work(renumbered, mine)} of the work.")
  }
}
```

The result is a new division of the first one's problem, which you can rank or draw from. The same places share a part as before, and both originals stay as they were.

**The rule.** A part and one of your numbers share those of the part's places that have that number on your map. Their shared weight is those places' total, by the weights of the division that's being renumbered. All such pairs are put in order, even those that share nothing:
1. the most shared weight first,
2. then the most shared places,
3. then your lower number,
4. then the part that has the lowest place.

Going down that list, the part gets the number whenever both are still free. Another matching may share more in total. The old numbers of the parts that have no home have no effect, so renumbering again after the same map changes nothing.

**A part with a home keeps its number,** since the home has to stay in its own part. That part and that number are taken before the list is read, so if every part has a home, nothing changes. Only the homes of the division's problem count, and not your map's. To renumber every part, first pass the division's `parts` to `Division.new` with a problem that has no homes.

Your map may be last year's, with other weights, borders, tolerance, groups and homes. It's refused only if its number of places or of parts differs, and the `MapMismatch` names the first that does: `:place_count` or `:part_count`.

## Maps with a hub
A hub is a place such as a depot or a sea. Among the places that a tree spans, it has more than eight neighbors, and more than twice the mean number. A random tree would hang most places from it, and leave no balanced cut. So three trees in four of the walk use only as many of a hub's borders as they need to connect the places, picked at random, and the fourth may use any. The search's attempts take turns to draw all, half and none of their trees in the first way.

**The draws favor divisions in which a hub's part would be connected without the hub.** On a wheel, that's the hub and one arc of the rim. A part that only its hub holds together is still allowed, and can be found and drawn. But where the map offers both kinds, it's seldom drawn, so a division of yours that has one may look unusual for that reason alone.

These limits remain:
- The search may still give up, most of all if a hub has to hold several pieces of its part together, or if so many places have many neighbors that none counts as a hub.
- A step picks its two parts by a random cut border. If a hub has most of those, most steps redraw its part, and the rest of the map changes more slowly. With many parts, raise `warm_up_rounds` and `rounds_between`.

## Speed
These times are for square grids with a 2% tolerance, on one core. An ensemble takes 8 bytes for each place of each division.

| Places | Parts | Finding a start | Drawing |
|-|-|-|-|
| 10,000 | 10 or 50 | 0.01 s | 5 s for 1,000 divisions |
| 1,000,000 | 100 | 1 s | 40 s for 30 divisions |

With a home at a random place in each part, a start for the larger map took about 5 s. One for 25 evenly spread depots and a town took 0.03 s on 10,000 places, and 8 s on a million.

Renumbering takes time about in proportion to the map, however many parts it has. It took 0.01 s for 40,000 places in as many parts, and 0.3 s for a million places in 1,000 parts.

A search that finds nothing can take 5 to 15 s for every 10,000 places, a little more with islands, and up to twice that with homes. With `attempts: 3` it gives up about 25 times sooner.

A group whose places aren't neighbors has to be linked by a path, which can take a few passes over the two parts for each such group in a step, however its places are numbered. The search counts that work against its attempts, so with hundreds of scattered groups it may need more than 10.

## What's proved, and what isn't
**Proved:**
- Every `Division` obeys the rules. Each place is in exactly one part, each part is nonempty, connected and within the tolerance, places that must stay together do, and each home is in its own part.
- `Division.new` accepts exactly the divisions that obey those rules. It blames a home only if nothing else is wrong, and then names the lowest part that lacks its own.
- Every step keeps the rules, and whatever the search finds obeys them. A division that's found or drawn is of the problem that you gave.
- If any two parts are neighbors, a step draws one spanning tree over two such parts, and moves no other place. If cutting one of the tree's edges would leave two parts that obey the rules, with at most one home each, it cuts such an edge. It reports no balanced cut only if that tree has none.
- A step reports `changed` exactly when some place's part has changed, so one with no balanced cut leaves the division as it was.
- `Problem.new` refuses a problem exactly when its part count isn't from 1 to the number of places, a weight or the tolerance is negative, the total weight doesn't fit in an Int, it names a place that doesn't exist, or its homes have one of the four faults listed under [Homes](#homes). A `Problem` keeps what you gave it, with each border and home once, and no border from a place to itself.
- `members()`, `part_weights()` and `cut_border_count()` are exact.
- `renumbered_after` returns a division of the same problem, in which the same places share a part. Its numbers follow [the rule](#comparing-with-your-own-map), so a part with a home keeps its number. The other parts' old numbers have no effect, and renumbering again after the same map changes nothing.
- `renumbered_after` refuses a map exactly when its number of places or of parts differs, and names the first that does.
- An ensemble has as many divisions as you asked for, and its `step_count` and `change_count` are those of its walk. Which of the walk's divisions it keeps is only tested.
- `distinct()` has exactly one of each drawn division, however its parts are numbered.
- A sharing count and a rank count every draw, so a division that was drawn twice counts twice.
- A rank has your division's score, and the exact numbers of draws that score lower, the same and higher. A draw with the same parts as yours always counts as a tie, even if it numbers them differently and your score would tell them apart.
- `ensemble.rank` fails with a `Mismatch` exactly when your division's problem differs from the draws' in its places, weights, borders or number of parts, or your division has one of the draws' homes in the wrong part. It names the first of those that applies. How the borders were listed makes no difference. Otherwise a rank fails only if a score isn't a number, or `Rank.among` is given no scores.
- Sharing rates and a rank's fractions are those counts over the total, apart from rounding. A tie counts in both fractions, so neither is 0 if there is one. `fraction_as_low()` is exactly 1 if no score is higher, and `fraction_as_high()` is if none is lower.

**Where the proofs stop:**
- They cover calls that return. They don't show that a call ends, or that it never panics. Indexes and arithmetic are checked at run time, as are a few conditions inside the search and the code that links a group's places. The search and the sampler panic on a map of more than 2^30 places or 2^29 borders.
- The trading of places between homes' parts isn't proved, and nor is the dividing of a road. What they propose is checked on every call, by the proved part of the search, so a fault in them could cause a panic or a missed start, but never a bad one.
- They say nothing about chance: which parts, tree or balanced cut a step picks, or how a seed shares the parts among islands. So rates and ranks are exact for the draws, but the draws aren't proved to be a fair sample, and may leave out whole kinds of division. For one, the walk never changes how many parts an island has.
- They don't show that the search finds anything. It can give up on a problem that has a division, even a small one.
- `ensemble.rank` is proved for the score functions that this package's own demo and test script pass it, and not for yours. `Rank.among`, which does its counting, is proved for any scores.
- They assume the claims of Stet's own libraries.

**Only tested:**
- Calls end without a panic. The sampler and the search are run against a slow model on hundreds of problems, of up to 228 places and 20 parts, and a script runs maps of up to 100,000 places.
- The walk reaches every division of some small grids, and visits a 4 by 4 grid's at the rates that an exact calculation gives. A tree uses a group's own borders first.
- The search finds starts on wheels, on grids with up to three hubs, and where a hub is all that connects its part. The walk redraws a hub's part, and reaches every division of a star and of a small wheel.
- The search finds starts for homes that are spread out, anywhere in a division's parts, side by side, on islands or at a hub. On small grids the walk reaches just the divisions that keep the homes, and on a road it's as likely to cut each balanced edge between two. The order in which homes are listed has no effect.
- The search finds starts for about a hundred counties with towns and evenly spread depots, which may also have groups, parts with no home, dead ends, a sea, a second island or a narrow tolerance. Whatever trading proposes obeys the rules.
- The search finds a start for each problem that the tests generate for the slow model, if it has one. That doesn't hold for every small problem. The search's only failure is `StartNotFound`, whose text never says that none exists.
- The search finds starts for square and round towns that weigh up to a whole part, with or without homes, and for islands that groups or their shape keep whole, at tolerances up to 500%.
- A map of roads gets a start just when a slow model finds a division, whatever its weights, groups, homes and numbering.
- On maps of up to four islands, an island that's worth between two numbers of parts gets each from some seed, if a slow model finds divisions with both. So does each of twenty equal islands.
- A town and its outskirts are linked in a few passes over the map, and a script times the walk under two numberings of one.
- Trees divide a road of equal places at the first attempt, and scaling every weight by 64 doesn't change a start. Scattered groups and homes don't hold up a search that finds nothing, and parts with no neighbors don't slow a step. Any cut border can be picked for the next step.
- Renumbering ends without a panic, and agrees with a slow model on hundreds of divisions, with and without homes. A script times it on maps of up to a million places, and up to 125,001 parts.
- A seed repeats its start and its draws, and another seed gives others. On some maps where no place has more than eight neighbors, they're compared with recorded ones. The draws come after the warm-up and at even intervals, and the defaults are those in the table above.
- The reasons that failures give, other than which `Mismatch` or `MapMismatch` it is and which part lacks its home.
- A new program can add the package, and prove and release the first example above, and run the other two. All print what was recorded.
