# Notes

## Open questions about the spec
- Is a recipe's limit on noise, as in `0 if |d| <= 1.2341e-12`, one of the constants that may go to the next number up? It's taken not to be, so it gets the nearest number with as many digits as it needs.
- Should an asymmetry that's within the tolerance get a warning under Searches too? It gets none, since symmetry isn't broken. But an index that keeps one direction and has no tolerance can lose a neighbor to it, even if the triangles hold exactly.

## Rules that must always hold
1. I'm never accused falsely: each violation names items of my sample and the distances that my function gave for them, and those distances do break the property. The words may round them, but they still break it as they're printed. A broken triangle, and the bound under Pruning, show the miss when I add them up on paper.
2. I'm never reassured falsely: if the report says that a property holds, no items of my sample break it.
3. My whole-number distances are compared exactly, however large they are.
4. The neighbor that I'm shown is one that pruning really skips, and that the search should have found. The far distance minus the near one, as floats subtract, exceeds the radius, and that goes for the harm under Triangles too. The one exception is a worst triangle with a negative leg that gives no such search, and then the report says that rounding can hide it.
5. If my distances are nonnegative within the tolerance, I get a repaired table. It obeys every triangle, and raises nothing but a tolerated negative distance, to zero.
6. The repair shortens nothing more than it has to: each entry is the length of a shortest path, with tolerated negative distances counted as zero.
7. If I follow a passing trial's recipe as it's printed, it does as well as its line says. That goes for a trial that's run alone too.
8. If an index can't rely on my distances, transformations are tried, unless I decline them.
9. If a table's triangles hold, even just within the tolerance, none of its searches loses a neighbor.
10. Each lost neighbor that I'm shown is within its radius, and my own search with that pivot really skips it.
11. I'm never recommended a trial that merges items if a passing trial merges none.
12. Among the passing trials that are like the recommended one, both in whether they merge something and in whether they flatten my distances, none changes fewer searches, or changes as few and skips more.
13. Passing trials that differ only in their curve change the same number of searches.
14. The report's data keeps every digit, and rounding changes no verdict, count or choice of trial.
15. A whole-number distance is never rounded.
16. I'm never recommended a trial that flattens my distances if a passing trial neither flattens nor merges.
17. Every harm is true as it's printed. A height or a radius under Symmetry or Hierarchy reaches the true distance that it stands for, and stays below the line's other distance, both as that's printed and as it is.

## Other rules
- NaN and negative infinity are refused, with the pair that gave them. Positive infinity is a distance, and no tolerance excuses it.
- The worst violation is the one that misses by the largest amount, and not by the largest ratio.
- Each pair counts once for a property, in its worse direction and with its worst detour. Equal misses are listed in the sample's order.
- A triangle has three different positions, so a wrong distance from an item to itself is reported under identity and not again there.
- A float is compared with the true sum of two legs, and not with their rounded sum. So a repaired float may be a few last digits below its path's length.
- A triangle's miss is measured from that sum rounded down. So a tolerance that's finer than a distance's last digit excuses none of its triangles.
- Different items that are within the tolerance of zero count as being at zero.
- The skipped neighbor is for the first query in the sample that loses its one nearest neighbor to the runner-up. If there's none, it's a search by radius, made from the worst triangle. That search, which is also the harm under Triangles, is along the triangle's first leg, unless rounding hides that one and not the second.
- The pivots are the sample's first items, passing over copies of earlier ones. The counts of neighbors and of pivots are at least 1, and may exceed the sample's size.
- Each position is the query of one search. Its radius is the distance from it to its `neighbor_count`th nearest other position, or to the farthest if there are fewer. Its neighbors are all other positions within that radius, compared exactly, so ties and copies count.
- A search uses every pivot except the query's own position, and never skips a pivot. It skips any other item that one of its pivots rules out: by either bound, by more than the tolerance, and also as floats subtract. A neighbor that's skipped is lost, and a search that loses any is wrong.
- Only wrong searches are listed, up to `worst_count`: most lost first, then in the sample's order. Each has its lost neighbors in the sample's order, with the first pivot that rules each out. The words name three, and count the rest.
- If a triangle is broken but no search is wrong, the words warn that other searches can still lose a neighbor. The warnings on symmetry and on the tolerance come after that, whether or not a search is wrong.
- Skipped distances are out of n × (n - 1). Their percentage is rounded down, and there's none for 0 of 0.
- A remedy is the repair, or a trial that gives a pseudometric or a metric. Its searches are run on its own distances, with the same pivots and its own radii. One is changed if a neighbor that it had under my distances is now beyond its radius by more than the tolerance. Gaining a tied neighbor is no change.
- A trial that ends in a curve changes just the searches that its earlier steps change. They're judged on the distances before the curve, and exactly if those are whole numbers. Its skipped distances and merged pairs come from the distances after the curve.
- A search is also changed if the steps before a trial's constant put a neighbor that's a different item from the query beyond the radius, by more than the tolerance. That goes for each constant of a trial that's run alone, whatever follows it. No search counts twice.
- A remedy merges two different items if it puts them at zero in either direction, though at least one of my own two distances between them isn't zero. Zero counts as it does for separation. Each pair of positions counts once.
- In judging whether a remedy flattens, my largest distance is the largest between different items, and a float within the tolerance of it, or of zero, counts as that. Both directions of a pair count among the three distinct distances, each of which has to be beyond the tolerance of the next. A trial is judged after its curve.
- The repair's line counts entries, so a pair counts twice. It only mentions raised entries if there are some.
- An asymmetric pair is repaired from its shorter direction.
- The repair may put different items at zero, if a path of zeros joins them.
- The repair only puts an item at zero from its own position. Copies keep the length of their shortest path, so the repaired table can still break identity.
- d / (1 + d) takes an infinite distance to 1. Where it meets one, after the recipe's earlier steps, it's printed as `d / (1 + d) (1 if d is infinite)`.
- If a passing ln(1 + d) or acos(1 - d) would do worse than its line says when computed just as it's written, its recipe adds how to compute it, as in `ln(1 + d) (computed as log1p(d))`.
- A curve gives floats, even from whole numbers, so its trial is judged with the tolerance. The other transformations keep whole numbers exact.
- A transformation adds floats as `+` does, so a sum may round up, or overflow to infinity.
- A float constant that fails is raised until it passes, though not always by the least that would do. If the raise would be more than 1e-12 times the sample's largest finite distance, ignoring signs, the constant stays as it was, and its trial fails.
- Curves and the constant are only tried if a triangle is still broken, or a distance negative, once symmetry and identity are mended.
- Noise around zero is looked for once symmetry and identity are mended, and only among floats.
- Tolerated negative distances get no lift. If two of them break a triangle between copies, the constant is that whole miss, though half would do.
- The constant may leave different items at zero. It's left out if it would be infinite, or if working it out overflows an Int.
- The recommendation is a passing trial that merges nothing, if there is one. Otherwise it's one that merges something, however many pairs. Within its group it doesn't flatten my distances, unless they all do. Among those that are left it changes the fewest searches. Among equals it's the one that skips most, then a metric before a pseudometric, and then the first. It's never the repair. It may pass only within the tolerance, and then the trial's line says so. A later trial that passes exactly isn't preferred.
- A float in the report's words or in a recipe usually has four significant digits. It's rounded to the nearest by its exact value, with an exact half going to the even digit, and then written as any float is. So the largest float is 1.798e+308, and the smallest is still 5e-324. Whole-number distances and constants, counts, percentages and items' names aren't rounded. A curve's distances are floats, so they are.
- A violation's distances all get the fewest digits, from four up, with which they still break the property as it's judged, with my tolerance. A triangle's are the digits of the floats' exact values, and so are those of the two distances to the pivot under Pruning. Any other float has no more digits than it takes to type it. In the harms under Symmetry and Hierarchy, the longer distance has its violation's digits.
- A radius, a height or a passing trial's constant is the nearest number of four digits if its line stays true, or else the next one up from that. If neither will do, it gets another digit and both are tried again. It's judged as the float that I get by typing it, so 0.1 reaches the float 0.1, and a number above the largest float is never used.
- A search's radius keeps its line true if my own search at that radius still has each lost neighbor within it, and still skips it. Under Triangles and Pruning it has to do so by the distances that are shown there. Under Pruning, the neighbor's distance has as many digits as the radius. The item that's returned in place of a nearest neighbor is at a distance, so that's rounded to the nearest, and has to look farther. The two distances to the pivot get the fewest digits with which they still rule the neighbor out. If rounding can hide the skip, and no digits would show it against the usual radius, that gets more of its exact digits too.
- A recipe does as well as its line says if it passes, is a metric if its trial is, and only needs the tolerance if the line says so. It also has to skip as many distances, change no more searches, merge no more pairs, and only flatten if it's marked. The line describes the unrounded numbers, so the printed ones may do better.
- A recipe's numbers all have the same count of digits, and if one constant goes to the next number up, so does any other that needs rounding. A limit on noise is always rounded to the nearest.
