# Notes

## Open questions about the spec
- **What should the repair do with input that isn't nonnegative and symmetric?** The spec promises nothing. Here an asymmetric pair starts from its shorter direction, which keeps both promises. A table with a negative distance has no shortest paths, so it gets no repair.
- **Which violation is the worst?** Here it's the one that misses by the largest amount, and not by the largest ratio.
- **How are floats compared?** The spec only says that whole numbers are exact. Here a float that misses by no more than a tolerance is counted apart, and the verdict says so.

## Rules that must always hold
1. I'm never accused falsely: each violation names items of my sample and the distances that my function gave for them, and those distances do break the property.
2. I'm never reassured falsely: if the report says that a property holds, no items of my sample break it.
3. My whole-number distances are compared exactly, however large they are.
4. The neighbor that I'm shown is one that pruning really skips, and that the search should have found.
5. If my distances are nonnegative and symmetric, the repaired table obeys every triangle and increases no distance.
6. The repair shortens nothing more than it has to: each entry is the length of a shortest path.
7. A transformation is only recommended if my sample passes the checks after it.
