# Reviews

## 2027-01-09, at 8dbe0d1
All of this was run from a separate program that imports the package. Grids are numbered row by row, with borders across and down. On a road, each place borders the next. Places weigh 1 unless their weights are given.

**What was tried**
- 40,000 problems of up to 49 places, each built from a known division: grids, trees, dense graphs, hubs and islands, with groups, homes, zero weights, totals near the largest Int and tolerances from 0 up. Starts, draws, `distinct()`, sharing rates, ranks and renumbering were compared with an independent model. There was no panic and no wrong answer. The search gave up on 20.
- Known divisions of 100 and 900 places with uneven weights. The search nearly always found a start, except on sparse road networks of 900 places in 90 parts, where it often gave up.
- Thousands of roads that were solved exactly, and grids with one large or one scattered group.
- 21 maps of 90,000 places, mostly changing one argument at a time. Most took under a second to start. One that needed 45,000 parts of exactly two places took 30 s, and a star in 2,000 parts took 37 s. With one group of 300 scattered places, the search gave up after 78 s. With 2,000 parts, a step took about 3.5 ms on the star or where all weights are 0, against 0.015 ms with equal weights and a 100% tolerance.
- Releasing README.md's second and third examples, and scores that renumber or add floats. All worked.

### Bugs
In all three, `find_start` fails with `StartNotFound` on a problem whose division `Division.new` accepts. SPEC.md lets the search give up, and the failure never says that none exists. But NOTES.md says that it may give up on the kinds of map that README.md lists, and these are none of those: they have no homes, hubs or islands, and at most ten parts. The right answer is any division.

**1. A short road gets no start, whatever the seed or the attempts.**
- Input: a road of 8 with weights `[4, 7, 4, 1, 4, 4, 4, 7]`, in 4 parts, with a tolerance of 0.3.
- `[0, 0, 1, 1, 1, 2, 2, 3]` is a division, whose parts weigh 11, 9, 8 and 7. There are only 35 ways to cut this road in four.
- It gave up for all of seeds 1 to 100. With `attempts: 100`, as its message advises, seeds 1 to 3 still gave up, after up to 7 s each.
- It also gave up for all 100 seeds on a road of 6 in 4 parts, with a tolerance of 1 and `together: [[0, 1, 2]]`, where `[0, 0, 0, 1, 2, 3]` is a division.
- It isn't rare. Of 200 random roads of 100 places that have a division, with weights from 1 to 9, 10 parts and a tolerance of 0.05, it gave up on 14.

**2. One town that must stay together gets no start, if it's most of a part.**
- Input: a 30 by 30 grid in 9 parts, with a tolerance of 0.05. The one group is the middle block, rows and columns 10 to 19.
- The nine 10 by 10 blocks are a division.
- It gave up for all of seeds 1 to 20, and for 2 of 5 seeds with `attempts: 30`. Without the group it succeeds at once.
- The town needn't fill its part. On a 100 by 100 grid in 10 parts, with the same tolerance, it gave up for all of seeds 1 to 10 with a middle block of 30 by 30 (90% of a part), and for 5 of them with 28 by 28 (78%).

**3. One group of two distant places gets no start.**
- Input: a 40 by 40 grid in 10 parts, with a tolerance of 0.05 and `together: [[0, 1599]]`.
- For a division, make the top three rows and the last column one part, of 157 places. Share out the rest in order, 160 or 161 to a part.
- It gave up for all of seeds 1 to 10, and for seeds 1 to 3 with `attempts: 30`, after about 25 s each. README.md only warns of hundreds of scattered groups.

### For the owner to decide
These are gaps that README.md or NOTES.md names, and that could hurt a user.

1. **With islands, a rank can mislead and still pass both of README.md's checks.** The walk never changes how many parts an island has, which only NOTES.md says, and another seed tends to give each island the same number. Take two separate roads, places 0 to 5 and 6 to 11, in 5 parts with a tolerance of 0.3. There are two divisions, which mirror each other. For all of seeds 1 to 100, places 1 and 2 share a part at a rate of 0, and 7 and 8 at a rate of 1. Scored by the size of place 0's part, `[0, 0, 0, 1, 1, 1, 2, 2, 3, 3, 4, 4]` has a `fraction_as_high()` of 0. On two separate 10 by 10 grids with the same parts and tolerance, all of 20 seeds gave the first grid three parts, and 71% of the steps changed the division. So `change_count` looks healthy and the seeds agree, but half of the divisions are never drawn. Should the starts vary this, or README.md warn of it?
2. **A home can make work seem to move when none does.** On a road of 6 in 2 parts, where place 0 is the home of part 0, `[0, 0, 0, 1, 1, 1]` is unchanged by renumbering after the map `[1, 1, 1, 0, 0, 0]`. README.md's `moved_work` then says that all the work moves, with no warning. This is the open question in NOTES.md.
3. **With homes side by side, the default walk can give opposite ranks.** On a 100 by 100 grid in 4 parts, with a tolerance of 0.05 and the four middle places as homes, 100 draws held 8 to 11 distinct divisions. Ranked by cut borders among its own draws, the start was above all 100 for seed 2, and below all 100 for seed 3. Only `change_count`, at 1% of the steps, shows that something is wrong.
4. **A part that only its hub holds together is seldom drawn.** On a wheel with a rim of 40, in 4 parts with a tolerance of 0.1, under 2% of the draws gave the hub's part two arcs of the rim, and none gave it more. A user's division of that kind can look unusual for that reason alone.

## 2027-01-09, again, at 24e2f13
This looked where the review above didn't. It was also run from separate programs, and its maps are described in the same way.

**What was tried**
- README.md's promise about homes. On 774 problems, homes were put anywhere in a drawn division's parts, or next door to each other, in all or half of the parts. The maps were grids, triangulations, sparse road networks, strips and roads. The search gave up on one.
- Starts where one place is most or all of a part, on up to 20 islands, on a complete graph, and on roads, trees and grids of up to 100,000 places with sparse or skewed weights and wide tolerances. Each that was known to have a division got one within 2 s.
- Symmetric maps with a group or homes, whose mirrored sharing rates should agree. They did, except in gap 4 below. On a grid with a lake, a group on its two shores was joined by way of either end.
- The same map under two numberings of its places, and the same problem at wider and wider tolerances. These found the two bugs.
- Releasing programs whose score counts its calls or logs, and one whose tasks draw from the same start. A copied `Sampler`, the extreme seeds, the largest tolerance, empty groups, a single place, no attempts and infinite scores. All worked.
- README.md's times for 1,000 draws of 10,000 places, and for a search that finds nothing, with and without a hub. They held.

There was no panic, and no wrong count or rate.

### Bugs
**1. With one town and its outskirts as a group, drawing takes minutes, or seconds if two places swap numbers.**
- Input: a 300 by 300 grid in 2 parts, with a tolerance of 0.05. The one group has a town, which is rows 100 to 199 of columns 22 to 121. It also has the 1,120 other places in rows 80 to 219 of columns 2 to 141 whose row and column are both multiples of 3. The start has columns 0 to 149 in part 0, and the rest in part 1.
- `Ensemble.draw(start, count: 100, seed: 1)` took 160 s.
- It should take about 8 s. That's what it took on the same map, group and start once places 0 and 30,022, the town's corner, had swapped numbers in the borders and the group. README.md allows a step one pass over the two parts for each such group, and there's only one.
- The ratio grows with the map. On a 400 by 400 grid, with a town of 140 by 140 and 1,870 places around it, 40 steps took 33.5 s against 0.9 s. There `find_start` took 12 to 21 s for seeds 1 to 3, against 0.2 to 1.6 s.

**2. With one island that must stay whole, a wider tolerance loses the start.**
- Input: two separate 10 by 10 grids, in 20 parts. Places 0 to 99 weigh 23 each. Places 100 to 199 weigh 2 each, and are one group.
- For a division at any tolerance from 0.7 up, make the group one part, and cut a path that snakes through the first grid into 19 runs of 5 or 6 places. `Division.new` accepts it.
- Of seeds 1 to 100, `find_start` gave up on none at a tolerance of 0.7 or 0.8, 5 at 0.9, 58 at 0.95, 99 at 1 and all at 2. At 1, with `attempts: 30`, it still gave up on all of seeds 1 to 10. Its message advises a wider tolerance.
- The right answer is any division, such as one that it found at 0.7. This is the lesser bug, since SPEC.md lets the search give up. It counts as the three above do: README.md only warns of *many* islands that could take more parts than their groups allow, and here there's one.

### For the owner to decide
1. **Rounding breaks ties, and can make a division look unusual.** README.md warns that floats can differ in their last digit, but rule 7 of NOTES.md says that a tie never does this. Take a 10 by 10 grid in 7 parts with a tolerance of 0.09, a start from seed 1, and 1,000 draws with seed 2. Score by the variance of `part_weights()`, added up as floats in that order. A draw whose parts weigh `[14, 14, 14, 15, 14, 14, 15]` has a `fraction_as_low()` of 0.014, and one with `[15, 15, 14, 14, 14, 14, 14]` has 0.066. Their variances are equal, so both should have 0.066. Should `rank` let nearly equal scores tie?
2. **A short boundary is hardly ever redrawn, while the counts look healthy.** Only NOTES.md says that longer boundaries are merged more often, and README.md warns of a slow boundary only with homes or a hub. Take a 100 by 100 grid, and a separate road of 20 places that weigh 125 each, in 10 parts with a tolerance of 0.1. The road is always two parts, and can be cut in three ways, so its two middle places should share a part at a rate of 2/3, as they about do when it's drawn alone. In 100 draws, seeds 1 to 12 gave rates from 0 to 1, though 70% of the steps changed the division and every draw was distinct. It's the same if a bridge joins the road to the grid. Only comparing seeds shows it.
3. **One place that's too heavy for any part costs the whole search, and is never named.** On a 300 by 300 grid in 10 parts with a tolerance of 0.05, where place 45,150 weighs 18,000, `find_start` took 59 s and then advised more attempts. That's within README.md's times, and rule 6 forbids saying that no division exists. But one mistyped weight is enough to cause it. Should the failure name the place?
4. **A single group of four places can stop the walk.** README.md warns of this mostly for a narrow tolerance or many groups. On a 9 by 9 grid in 2 parts, with a tolerance of 0.1 and `together: [[10, 16, 64, 70]]`, at most 2 of 6,200 steps changed the division, so 1,000 draws held 1 to 3 distinct ones. `change_count` does show it. The search also gave up for 5 of seeds 1 to 10.
5. **A score can't fail, so one that renumbers needs its own `catch`.** `ensemble.rank(mine, d => F64(d.renumbered_after(mine).parts[0]))` doesn't compile. Ranking by README.md's `moved_work` would meet the same error. Should `rank` pass a score's failure on?
