# Notes

## Open questions about the spec
- Should the search work harder to give an island its other number of parts? The ticket says that the seed decides whenever divisions have either, but also that a map that gets a start must still get one about as quickly. Where those clash, the start wins: the seed's shares only get a brief try, so on a map where nearly all of them are very hard or impossible to finish, every seed can give the most even ones. README.md warns of this.

## Rules that must always hold
These hold with or without a hub, and with or without homes.
1. Every place belongs to exactly one part, and I get as many parts as I asked for.
2. I can travel between any two places of a part without leaving it.
3. No part is lighter or heavier than my tolerance allows.
4. Places that I said must stay together are never separated.
5. A step whose tree has no cut that obeys all of these rules leaves the division unchanged.
6. When no starting division is found, I'm never told that none exists.
7. The sharing rates and the rank count every drawn division once, and a tie never makes my division look unusual.
8. My division is only ever ranked among divisions of the same map, with the same weights and number of parts, and is never refused for how I listed the borders.
9. In every division that's found, drawn, accepted or renumbered, each home is in its own part.
10. My division is only ever ranked if each home of the draws' problem is in its own part there.
11. Renumbering never changes which places share a part.
12. A part with a home is never renumbered. A renumbered division doesn't depend on how the parts that have no home were numbered before, so renumbering it again after the same map changes nothing.

## Other rules
- Weights are whole numbers from 0 up, and their total has to fit in an Int. A tolerance has up to six decimal places.
- The tolerance is a fraction of the mean part's weight, in either direction, with both limits allowed.
- There are from 1 to as many parts as places. A part is never empty, even if the tolerance would allow a weight of 0.
- A border that's repeated or reversed counts once, and one from a place to itself is ignored.
- Places that stay together needn't be neighbors. Their part is still connected by real borders, so it includes places that link them.
- Groups that share a place act as one group.
- A problem lists its homes once each, in the order of their parts. How they were listed has no effect on a start or a draw.
- Homes are checked after the rest of a problem. The reason is the first of these that any home has: a part or place that doesn't exist, a part with two homes, a place that's the home of two parts, and two homes that must stay together.
- Spanning trees needn't be equally likely. A tree is made by trying the borders in a random order, and may leave out a hub's as README.md says.
- The search uses random trees, within its attempts. Where a piece has several homes, half of its trees are first grown outward from them. Where it has a group with neighboring places, three trees in four span the other places first. The walk's trees do neither. The search may give up on the kinds of map that README.md lists.
- An island that's a single road, with no fork or loop, is divided exactly in every attempt, whatever its groups and homes. The seed picks each cut from near its even position.
- Each attempt after the first begins by trading places between the parts of any other island that has several homes, so `attempts: 1` never trades. Trading may take about as long as that attempt's trees, and takes nothing from their budget.
- A step picks its two parts by a random cut border, so parts with a longer boundary are merged more often.
- A step draws one tree, and doesn't try again. Each balanced edge that separates no group, and leaves no two homes on one side, is equally likely to be cut.
- Half of the trees link a group's scattered places by short paths, so the draws favor parts that join those places directly. A tree that leaves out a hub's borders doesn't use them for those paths either.
- The start gives an island at least as many parts as it has homes. An island's worth is its weight over the mean part's, and the seed rounds that up or down, whatever the fraction.
- Each attempt first tries the seed's shares of the parts among the islands. Those give an island no more parts than a few trees show room for, unless no other can have them. If it can't finish those, the first attempt tries the most even shares, and each later one tries random ones.
- A division keeps the part numbers that it was given, and a step renumbers nothing outside its two parts. A side with a home takes the number of that home's part.
- Renumbering reads only the numbers on my map. Its homes reserve nothing, and may end up in other parts of the result.
- An ensemble keeps repeated divisions, and doesn't add its start or the ranked division to them.
- A ranked division is passed to the score as it is, with its own problem's homes.
- A new reason to refuse something may be a new case of `InvalidProblem`, `Flaw` or `Mismatch`, though a caller that matches every case then needs another arm.
- A division of the wrong problem is refused before anything is scored. A score that isn't a number is refused too. A draw that's the ranked division isn't scored again.
- The same input and seed give the same results. Where no place has more than eight neighbors, the rule for hubs has no effect on them, or on speed. Nor do the rules for homes, on a problem that has none.
- It's the caller's mistake, and panics, to draw no divisions, to leave no rounds between them, or to ask about the sharing of a place that doesn't exist.
