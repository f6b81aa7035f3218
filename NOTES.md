# Notes

## Rules that must always hold
1. I'm never accused falsely: each violation names items of my sample and the distances that my function gave for them, and those distances do break the property.
2. I'm never reassured falsely: if the report says that a property holds, no items of my sample break it.
3. My whole-number distances are compared exactly, however large they are, and are never rounded.
4. Every violation and every harm is true, both in the data and as it's printed.
   - A violation's rounded distances still break the property. A broken triangle, and the bound under Pruning, show the miss when I add them up on paper.
   - A neighbor that's shown as skipped or lost, under Triangles, Pruning or Searches, is within the search's radius, and my own search with that pivot really skips it: the far distance minus the near one, as floats subtract, exceeds the radius. The one exception is a worst triangle with a negative leg that gives no such search, and then the report says that rounding can hide it.
   - A height or a radius under Symmetry or Hierarchy reaches the true distance that it stands for, and stays below the line's other distance, both as that's printed and as it is.
5. The report's data keeps every digit, and rounding changes no verdict, count or choice of trial.
6. If a table's triangles hold, even just within the tolerance, none of its searches loses a neighbor.
7. If my distances are nonnegative within the tolerance, I get a repaired table that obeys every triangle. Each entry is the length of a shortest path, with tolerated negative distances counted as zero. So it raises nothing but those, and shortens nothing more than it has to.
8. If an index can't rely on my distances, transformations are tried, unless I decline them.
9. If I follow a passing trial's recipe as it's printed, it does as well as its line says. That goes for a trial that's run alone too.
10. Passing trials that differ only in their curve change the same number of searches.
11. I'm recommended the best passing trial, and never the repair. The first of these that tells two trials apart decides: merging no pair (however many the other merges), not flattening my distances, changing fewer searches, skipping more distances, being a metric, and coming first. So passing only within the tolerance doesn't count against a trial, though its line says so.

## Other rules
These add to SPEC.md and README.md.

### Findings
- A refusal names the pair that gave NaN or negative infinity. Positive infinity is a distance, and no tolerance excuses it.
- Each pair counts once for a property, in its worse direction and with its worst detour. The worst violation misses by the largest amount, and not by the largest ratio. Equal misses are listed in the sample's order.
- A wrong distance from an item to itself is reported under identity, and not again under triangles.
- A float is compared with the true sum of two legs, so a repaired float may be a few last digits below its path's length. A miss is measured from that sum rounded down, so a tolerance that's finer than a distance's last digit excuses none of its triangles.
- Different items that are within the tolerance of zero count as being at zero, both for separation and for merged pairs.

### Pruning and searches
- The skipped neighbor is for the first query in the sample that loses its one nearest neighbor to the runner-up. If there's none, it's a search by radius, made from the worst triangle. That search, which is also the harm under Triangles, is along the triangle's first leg, unless rounding hides that one and not the second.
- If there are fewer than `neighbor_count` other positions, a search's radius is the distance to the farthest. Its neighbors are all other positions within its radius, compared exactly, so ties and copies count.
- A search uses every pivot except the query's own position. A bound only rules an item out if it also does so as floats subtract.
- The wrong searches that lose most are listed first, and then they're in the sample's order. Each has its lost neighbors in the sample's order, with the first pivot that rules each out. The words name three, and count the rest.
- If a triangle is broken but no search is wrong, the words warn that other searches can still lose a neighbor. The warnings on symmetry and on the tolerance come after that, whether or not a search is wrong.
- Skipped distances are out of n × (n - 1). Their percentage is rounded down, and there's none for 0 of 0.

### The repair
- An asymmetric pair is repaired from its shorter direction. Copies keep the length of their shortest path, as any other pair does.
- The repair's line counts entries, so a pair counts twice. It only mentions raised entries if there are some.

### Transformations
- Symmetry and identity are mended first. After that, the curves and the constant are only tried if a triangle is still broken or a distance is negative, and noise around zero is only looked for among floats. No constant is tried after a curve.
- Every transformation but a curve keeps whole numbers exact. Floats are added as `+` adds them, so a sum may round up, or overflow to infinity.
- The constant may leave different items at zero. It's left out if it would be infinite, or if working it out overflows an Int.
- Tolerated negative distances get no lift from the constant. If two of them break a triangle between copies, the constant is that whole miss, though half would do.
- A float constant that fails is raised until it passes, though not always by the least that would do. If the raise would be more than 1e-12 times the sample's largest finite distance, ignoring signs, the constant stays as it was, and its trial fails.
- A recipe says `(1 if d is infinite)` exactly when d / (1 + d) meets an infinity, after the earlier steps. A passing ln(1 + d) or acos(1 - d) adds how to compute it, as in `(computed as log1p(d))`, exactly when it would otherwise do worse than its line says.

### Costs
- A remedy's searches are run on its own distances, with the same pivots and its own radii. A neighbor has to be beyond its radius by more than the tolerance to change a search, and no search counts twice.
- A trial's changed searches are judged exactly if the distances before its curve are whole numbers. They're also judged before each of its constants, whatever follows that. Its skipped distances, merged pairs and flattening are judged after its curve.
- One direction at zero is enough to merge a pair, and each pair of positions counts once.
- In judging flattening, my largest distance is the largest between different items, and a float within the tolerance of it, or of zero, counts as that. Both directions of a pair count among the three distinct distances, each of which has to be beyond the tolerance of the next.

### Digits
- A float is rounded by its exact value, with an exact half going to the even digit, and then written as any float is. So the largest float is 1.798e+308, and the smallest is 5e-324. Only a triangle and a bound can give one more digits than it takes to type it.
- A violation's distances all get the fewest digits, from four up, with which they still break the property as it's judged, with my tolerance. In the harms under Symmetry and Hierarchy, the longer distance has its violation's digits.
- A radius, a height or a constant is judged as the float that I get by typing it, so 0.1 reaches the float 0.1, and a number above the largest float is never used.
- Under Triangles and Pruning, a radius has to keep its line true by the distances that are shown there.
- Under Pruning, the neighbor's distance has as many digits as the radius. The item that's returned in place of a nearest neighbor is at a distance, so that's rounded to the nearest, and has to look farther. The two distances to the pivot get the fewest digits with which they still rule the neighbor out. If rounding can hide the skip, and no digits would show it against the usual radius, that gets more of its exact digits too.
- A recipe does as well as its line says if it passes, is a metric if its trial is, and only needs the tolerance if the line says so. It also has to skip as many distances, change no more searches, merge no more pairs, and only flatten if it's marked. The line describes the unrounded numbers, so the printed ones may do better.
- A recipe's numbers all have the same count of digits, and if one constant goes to the next number up, so does any other that needs rounding. A limit on noise is always rounded to the nearest.
