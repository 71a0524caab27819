# Reviews

## 2027-01-09, at 8dbe0d1
All of this was run from a separate program that imports the package. Grids are numbered row by row, with borders across and down. On a road, each place borders the next. Places weigh 1 unless their weights are given.

**What was tried**
- 40,000 problems of up to 49 places, each built from a known division: grids, trees, dense graphs, hubs and islands, with groups, homes, zero weights, totals near the largest Int and tolerances from 0 up. Starts, draws, `distinct()`, sharing rates, ranks and renumbering were compared with an independent model. There was no panic and no wrong answer. The search gave up on 20.
- Known divisions of 100 and 900 places with uneven weights. The search nearly always found a start, except on sparse road networks of 900 places in 90 parts, where it often gave up.
- Thousands of roads that were solved exactly, and grids with one large or one scattered group.
- 21 maps of 90,000 places, mostly changing one argument at a time. Most took under a second to start. One that needed 45,000 parts of exactly two places took 30 s, and a star in 2,000 parts took 37 s. With one group of 300 scattered places, the search gave up after 78 s. With 2,000 parts, a step took about 3.5 ms on the star or where all weights are 0, against 0.015 ms with equal weights and a 100% tolerance.
- Releasing README.md's second and third examples, and scores that renumber or add floats. All worked.

### Bugs
In all three, `find_start` fails with `StartNotFound` on a problem whose division `Division.new` accepts. SPEC.md lets the search give up, and the failure never says that none exists. But NOTES.md says that it may give up on the kinds of map that README.md lists, and these are none of those: they have no homes, hubs or islands, and at most ten parts. The right answer is any division.

**1. A short road gets no start, whatever the seed or the attempts.**
- Input: a road of 8 with weights `[4, 7, 4, 1, 4, 4, 4, 7]`, in 4 parts, with a tolerance of 0.3.
- `[0, 0, 1, 1, 1, 2, 2, 3]` is a division, whose parts weigh 11, 9, 8 and 7. There are only 35 ways to cut this road in four.
- It gave up for all of seeds 1 to 100. With `attempts: 100`, as its message advises, seeds 1 to 3 still gave up, after up to 7 s each.
- It also gave up for all 100 seeds on a road of 6 in 4 parts, with a tolerance of 1 and `together: [[0, 1, 2]]`, where `[0, 0, 0, 1, 2, 3]` is a division.
- It isn't rare. Of 200 random roads of 100 places that have a division, with weights from 1 to 9, 10 parts and a tolerance of 0.05, it gave up on 14.

**2. One town that must stay together gets no start, if it's most of a part.**
- Input: a 30 by 30 grid in 9 parts, with a tolerance of 0.05. The one group is the middle block, rows and columns 10 to 19.
- The nine 10 by 10 blocks are a division.
- It gave up for all of seeds 1 to 20, and for 2 of 5 seeds with `attempts: 30`. Without the group it succeeds at once.
- The town needn't fill its part. On a 100 by 100 grid in 10 parts, with the same tolerance, it gave up for all of seeds 1 to 10 with a middle block of 30 by 30 (90% of a part), and for 5 of them with 28 by 28 (78%).

**3. One group of two distant places gets no start.**
- Input: a 40 by 40 grid in 10 parts, with a tolerance of 0.05 and `together: [[0, 1599]]`.
- For a division, make the top three rows and the last column one part, of 157 places. Share out the rest in order, 160 or 161 to a part.
- It gave up for all of seeds 1 to 10, and for seeds 1 to 3 with `attempts: 30`, after about 25 s each. README.md only warns of hundreds of scattered groups.

### For the owner to decide
These are gaps that README.md or NOTES.md names, and that could hurt a user.

1. **With islands, a rank can mislead and still pass both of README.md's checks.** The walk never changes how many parts an island has, which only NOTES.md says, and another seed tends to give each island the same number. Take two separate roads, places 0 to 5 and 6 to 11, in 5 parts with a tolerance of 0.3. There are two divisions, which mirror each other. For all of seeds 1 to 100, places 1 and 2 share a part at a rate of 0, and 7 and 8 at a rate of 1. Scored by the size of place 0's part, `[0, 0, 0, 1, 1, 1, 2, 2, 3, 3, 4, 4]` has a `fraction_as_high()` of 0. On two separate 10 by 10 grids with the same parts and tolerance, all of 20 seeds gave the first grid three parts, and 71% of the steps changed the division. So `change_count` looks healthy and the seeds agree, but half of the divisions are never drawn. Should the starts vary this, or README.md warn of it?
2. **A home can make work seem to move when none does.** On a road of 6 in 2 parts, where place 0 is the home of part 0, `[0, 0, 0, 1, 1, 1]` is unchanged by renumbering after the map `[1, 1, 1, 0, 0, 0]`. README.md's `moved_work` then says that all the work moves, with no warning. This is the open question in NOTES.md.
3. **With homes side by side, the default walk can give opposite ranks.** On a 100 by 100 grid in 4 parts, with a tolerance of 0.05 and the four middle places as homes, 100 draws held 8 to 11 distinct divisions. Ranked by cut borders among its own draws, the start was above all 100 for seed 2, and below all 100 for seed 3. Only `change_count`, at 1% of the steps, shows that something is wrong.
4. **A part that only its hub holds together is seldom drawn.** On a wheel with a rim of 40, in 4 parts with a tolerance of 0.1, under 2% of the draws gave the hub's part two arcs of the rim, and none gave it more. A user's division of that kind can look unusual for that reason alone.
