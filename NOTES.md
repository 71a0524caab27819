# Notes

## Open questions about the spec
- **What is the tolerance measured against?** Taken as a fraction of the mean part's weight, in either direction, with both limits allowed. It isn't the gap between the lightest and heaviest parts.
- **Must places that stay together be neighbors?** Taken as no. Their part still has to be connected by real borders, so it includes places that link them.
- **Must every spanning tree be equally likely?** Taken as no. A tree is made by trying the borders in a random order, which takes about linear time on a graph of any shape.

## Rules that must always hold
1. Every place belongs to exactly one part, and I get as many parts as I asked for.
2. I can travel between any two places of a part without leaving it.
3. No part is lighter or heavier than my tolerance allows.
4. Places that I said must stay together are never separated.
5. A step with no balanced cut leaves the division unchanged.
6. When no starting division is found, I'm never told that none exists.
7. The sharing rates and the rank count every drawn division once, and a tie never makes my division look unusual.
