# Notes

## Rules that must always hold
Rules 1 to 5 hold of every division that's found, drawn, accepted or renumbered, on any map.
1. Every place belongs to exactly one part, and I get as many parts as I asked for. None is empty, even if the tolerance would allow a weight of 0.
2. I can travel between any two places of a part by its borders, without leaving it.
3. No part is lighter or heavier than my tolerance allows.
4. Places that I said must stay together are never separated, so groups that share a place act as one.
5. Each home is in its own part.
6. A step whose tree has no cut that obeys all of these rules leaves the division unchanged.
7. When no starting division is found, I'm never told that none exists.
8. The sharing rates and the rank count each draw once, even if it repeats another, and a tie never makes my division look unusual.
9. My division is only ever ranked among divisions of the same map, with the same weights and number of parts, and only if it has each of their homes in its own part. It's never refused for how I listed the borders.
10. Renumbering never changes which places share a part, or the number of a part with a home. It doesn't depend on how the other parts were numbered before, so renumbering again after the same map changes nothing.

## Other rules
**Problems and failures**
- A tolerance has up to six decimal places, and a part may weigh exactly as much or as little as it allows.
- Homes are checked after the rest of a problem. The reason is the first of these that any home has: a part or place that doesn't exist, a part with two homes, a place that's the home of two parts, and two homes that must stay together.
- A new reason to refuse something may be a new case of `InvalidProblem`, `Flaw` or `Mismatch`, though a caller that matches every case then needs another arm.
- It's the caller's mistake, and panics, to draw no divisions, to leave no rounds between them, or to ask about the sharing of a place that doesn't exist.

**Trees**
- A tree is made by trying the borders in a random order, so spanning trees needn't be equally likely.
- Half of the trees link a group's scattered places by short paths, so the draws favor parts that join those places directly. A tree that leaves out a hub's borders doesn't use them for those paths either.
- Where a piece of the map has several homes, half of the search's trees are first grown outward from them. Where it has a cluster, three in four span the other places first. The walk's trees do neither.

**The search**
- An island's quota is its number of parts, which is at least its number of homes. Its worth is its weight over the mean part's.
- Each attempt first tries the seed's quotas, which round each island's worth up or down, whatever the fraction. They give an island no more parts than a few trees show room for, unless no other can have them. That try is brief, since a quick start matters more. If it fails, the first attempt tries the most even quotas, and each later one tries random ones.
- An island that's a single road is divided exactly in every attempt, and the seed picks each cut from near its even position.
- Each attempt after the first begins by trading places between the parts of any other island that has several homes, so `attempts: 1` never trades. Trading may take about as long as that attempt's trees, and takes nothing from their budget.

**Draws and ranks**
- A step doesn't try a second tree. Each balanced edge that separates no group, and leaves no two homes on one side, is equally likely to be cut.
- A step renumbers nothing outside its two parts. A side with a home takes the number of that home's part.
- An ensemble doesn't add its start or the ranked division to its draws.
- A division of the wrong problem is refused before anything is scored. Otherwise it's passed to the score as it is, with its own problem's homes, and a draw that's the same division isn't scored again.
