# examiner

A Stet package that tests a distance function, on sample items, for the properties that indexes and clustering methods assume. It shows the worst violations and the wrong answers that they could cause, rehearses an index's searches, tries common transformations, and repairs the table of distances by shortest paths. **Its verdicts apply only to the items examined.**

Add it to your project with `stet add PATH/TO/THIS/FOLDER local/examiner`, and then:

```stet
import local/examiner

fn main() {
  items = [0, 1, -2]
  report = examiner.examine(items, (a, b) => (a - b) * (a - b))
  Console.print(report.describe(items))

  // The same facts are there as data, which names each item by its position in the sample.
  for found in report.findings.triangles.worst {
    Console.print("It's shorter by way of {items[found.first.to]}.")
  }

  if report.repaired is some(repaired) { Console.print("{repaired.rows}") }
}
```

Among other things, that prints:

```
Triangles: broken by 1 pair
  d(1, -2) = 9, but d(1, 0) = 1 and d(0, -2) = 4
  A search for the nearest item to 0 can return -2, at 4, because it skips 1, at 1.
  Recommended: sqrt(d)
It's shorter by way of 0.
[[0, 1, 4], [1, 0, 5], [4, 5, 0]]
```

demo/main.stet is a longer example. The function returns an Int or an F64, and may fail. It's called once for each ordered pair. Items need `==`, to tell copies from different items, and it has to be transitive. **An `==` that isn't transitive is unsupported.** One that calls nearby numbers equal, say, can give false violations. If you already have the distances, start from `Table.from_rows(rows).examine()`.

## The report
| Field | What it holds |
|-|-|
| `findings` | For each property below, a `verdict()`, the number of `broken_pairs`, and the `worst` violations with their items and distances |
| `skipped_neighbor` | If a triangle is broken, a query, a pivot and a neighbor that pruning by that pivot wrongly skips, even when it subtracts in floats. A negative leg can leave no such search, and then `survives_rounding()` is false and the report's words warn of it |
| `searches` | The `pivots`, the `wrong_searches`, `lost_neighbors` and `skipped_distances`, and the `worst` searches with the neighbors that they lose |
| `trials` | If the distances aren't a pseudometric, the findings after each transformation, and the `cost` of each that passes. `recommended()` picks one by those costs |
| `repaired` | The length of the shortest path between each pair, unless a distance is negative by more than the tolerance. One that's within it counts as zero |
| `repair_cost` | The cost of the repair, if there is one |
| `measured` | The distances that your function gave |
| `tolerance` | The one in your options |

| Property | What it asks |
|-|-|
| `nonnegativity` | d(a, b) ≥ 0 |
| `identity` | d(a, b) = 0 if a equals b |
| `symmetry` | d(a, b) = d(b, a) |
| `triangles` | d(a, c) ≤ d(a, b) + d(b, c) |
| `separation` | d(a, b) ≠ 0 if a differs from b |
| `hierarchy` | d(a, c) ≤ max(d(a, b), d(b, c)) |

`findings.is_pseudometric()` says that the first four hold, which is what a metric index needs. `is_metric()` adds separation, and `is_ultrametric()` adds hierarchy.

The transformations are the longer, the shorter or the sum of a pair's two directions, zero for equal items, the least constant that mends every triangle and leaves nothing negative (raised a little if rounding defeats it), and the curves sqrt(d), sqrt(sqrt(d)), ln(1 + d), d / (1 + d) and acos(1 - d). If different items are within `absolute` of zero but not at zero, the curves are tried again after the constant, each after a step such as `0 if |d| <= 1e-12`. To apply a curve just as its trial did, call `curve.apply(d)`, which is accurate near zero and also takes infinity. Any passing recipe can also be followed just as it's printed, since it says where its usual formula won't do, as in `d / (1 + d) (1 if d is infinite)`. A Table has `check`, `searches`, `repaired`, `adjusted`, `curved` and `trial`, to run one step alone, and `repaired` can be given a tolerance.

## Digits
The report's data keeps every digit. Its words and a trial's `recipe()` usually give a float four significant digits, as in `d(a, c) = 1.515, but d(a, b) = 0.5078 and d(b, c) = 0.5083`. Whole-number distances and constants, counts and your items' names are never rounded. A curve gives floats, so its distances are.

A distance is rounded to the nearest, and gets more digits where four would mislead you. A violation has as many as show it, as in `d(a, b) = 1.00002, but d(b, a) = 1.00001`. A broken triangle, and the bound under Pruning, show the miss when you add them up on paper. They have the fewest digits of the floats' exact values that do so, even more than 17, as in `d(a, c) = 1, but d(a, b) = 0.29999999999999999 and d(b, c) = 0.69999999999999996`.

A radius, a height or a constant is the nearest number of four digits if its line stays true, or else the next one up, so 1/3 is often `0.3334`. If neither will do, it gets another digit and both are tried again.
- A search's radius keeps its lost neighbors within it, and skipped.
- The radius under Symmetry and the height under Hierarchy reach the distance that they stand for, and stay below their line's other distance.
- A passing trial's recipe does as well as its line says if you copy it, in its verdict and in each figure. A failing trial's recipe has the nearest four digits.

## Searches
Each position is the query of one search, for everything within the distance to its fifth nearest other position. The pivots are the sample's first eight different items. A search skips any other item that a pivot rules out, and it's wrong if that loses a neighbor. Each figure is a `Share`, with a `count`, a `total` and a `percentage()`. For (a - b)² on 0, 1, 3, 6 and 10, with one neighbor and one pivot, the report says:

```
Searches
  Pivots used: 1
  Wrong searches: 3 of 5
  Lost neighbors: 3 of 5
  Skipped distances: 12 of 20 (60%)
  A search within 4 of 3 loses 1 (ruled out by 0).
  A search within 9 of 6 loses 3 (ruled out by 0).
  A search within 16 of 10 loses 6 (ruled out by 0).

Transformations
  sqrt(d): a metric; distances skipped: 9 of 20 (45%), searches changed: 0 of 5
```

A pivot p rules out an item x for the query q if either of two bounds is above the radius by more than the tolerance. They are d(q, p) - d(x, p) and d(p, x) - d(p, q). Neither assumes symmetry, so your own index can lose neighbors that these searches don't. The section ends with each of these lines that applies:
- `Symmetry is broken, so an index that keeps one direction can lose other neighbors.`
- `Triangles hold only within the tolerance, so a search without it can lose a neighbor.`

**An asymmetry that's within the tolerance gets no warning here.** But an index that keeps one direction and has no tolerance can lose a neighbor to it, even if the triangles hold exactly.

The searches are run again on the repair and on each passing trial. Its `Cost` has the `skipped_distances`, which an index saves you, and the `changed_searches`, in which a neighbor that you had is now beyond the radius. Gaining a tied neighbor is no change. A curve can't put a neighbor back, so a trial's changes are judged on the distances before its curve. Nor can a constant put back a different item, so a search that loses one to the earlier steps is changed however large the constant is.

A `Cost` also has the `merged_pairs`. Those are different items that the remedy puts at zero, though at least one of your own two distances between them isn't zero. If there are any, its line ends with them, as in `searches changed: 0 of 30, pairs merged: 435`.

It also says whether the remedy `flattens` your distances, which leaves no search any use. Leave aside copies, and pairs whose two distances are both zero, or both your largest, as with "no route". A remedy flattens if the other pairs had three or more distinct distances, and now all have the same one. Floats count as the same within the tolerance, and whole numbers are compared exactly. Its line then ends with `, distances flattened`. **A remedy that only nearly flattens isn't marked.**

A passing trial that merges nothing is recommended over any that merges something. Next, one that doesn't flatten beats one that does. After that the best is the one that changes the fewest searches. Among equals it's the one that skips most, then a metric before a pseudometric, and then the first. If every passing trial merges something, or flattens, one is still recommended.

A pivot is never skipped, so use a sample that's much larger than the count of pivots.

## Options
Pass `examiner.Options { … }` as the last argument.

- `worst_count` (5) is the most violations to list for each property, and the most wrong searches.
- `tolerance` is for floats, since whole numbers are always compared exactly. A miss of up to `relative` (1e-9) times the distance, plus `absolute` (0), gives the verdict `:holds_within_tolerance`. Set `absolute` if your function is noisy around zero, as cosine distance is.
- `tries_transformations` (true) can be turned off to save time.
- `neighbor_count` (5) and `pivot_count` (8) are for the searches. Each is at least 1, and may exceed the sample's size.

Time grows with the cube of the sample's size. On one core, 200 items took under a second. 1,000 took 2 to 6 seconds to check, and 7 to 60 seconds for a full report, in about 50 MB. One that makes all 36 trials can take longer. A passing recipe that has a number to round, a logarithm or an angle is checked again as it's printed.

## What's proved
The laws are in proved.stet and its parts in proofs/. They're about the report's data, and not its words or printed recipes. They only cover calls that return, so it's only tested that a report doesn't panic, and that the repair's loop ends. "Whole numbers" means Ints: an F64 is a float even if it has no fraction.

**The sample.** The report is that of a table which has your function's own distances, and two positions count as copies exactly when they're one position or their items are equal. A sample is refused exactly when a distance is NaN or negative infinity. That's proved for texts with whole distances and for floats with float distances, with any function that has no effects and can't fail. Other items and functions go through the same code, and are only tested.

**For every table of whole numbers:**
- Each `verdict()` is `:holds` if the property holds and `:broken` if it doesn't, whatever the tolerance. For triangles and hierarchy, that's over any three different positions. `is_pseudometric()`, `is_metric()` and `is_ultrametric()` are exactly right too.
- A broken property has a violation to show. Each one that's listed has the table's own distances, and they break the property.
- A skipped neighbor is shown exactly when a triangle is broken. It's within the search's radius, and the pivot's bound rules it out. If another item is said to be returned instead, the neighbor is nearer than that and every other. If either bound can lose some query's nearest neighbor to the runner-up, the first such query is the one shown.
- If the triangles hold, no search is wrong and no neighbor is lost.
- Any table with no negative distance gets a repair. That's symmetric and nonnegative, puts each item at zero from itself, obeys every triangle and increases no distance. No other such table has a larger distance anywhere. It needn't be a metric, since two copies can stay apart, and different items can end up at zero.
- If a recommendation has no curve, its steps give a pseudometric on the sample, and a metric if its trial says so.

**For every table of floats:**
- A broken property has a violation to show. Each one that's listed has the table's own distances, and misses by more than the tolerance. For separation, it's within the tolerance of zero instead.
- If a property `holds()`, no items miss it by more than the tolerance. If its verdict is `:holds`, none miss it at all, with the legs of a triangle added by `+`.
- A skipped neighbor is shown exactly when a triangle is broken. The search should have found it, and the bound that rules it out is beyond the radius by more than the tolerance. Your own search, which subtracts in floats, skips it too if `survives_rounding()` is true. That's only false if rounding hides the skip along both legs of the worst triangle.
- If triangles `holds()`, even just within the tolerance, no search is wrong and no neighbor is lost. That's only proved if each distance is from 0 up to 1e50, or infinite.
- A table gets a repair exactly when nonnegativity `holds()`, which is when no distance is more than `absolute` below zero. The repair is symmetric and nonnegative, puts each item at zero from itself, raises each negative distance to zero, increases no other, and obeys every triangle with its legs added by `+`. That it shortens no more than it has to is only tested.

These laws measure a triangle's miss from the package's own sum of its two legs. That sum is proved never to be above what `+` gives, so it hides no miss that `+` would show. That it's never too low, and so never accuses a sound triangle, is only tested.

**The searches, for both:**
- A report that counts a wrong search or a lost neighbor lists a search that loses one.
- Each lost neighbor that's listed is within its search's radius and isn't a pivot, and the pivot that's named with it rules it out, by the table's own distances. With floats it does so by more than the tolerance, and as floats subtract.

That the searches find every lost neighbor is only tested, so "Wrong searches: 0" is only proved right if the triangles hold.

**The trials, for both:**
- Trials are made whenever the findings aren't those of a pseudometric, unless you turn them off. A trial passes if it says it's a pseudometric, and just those trials have a cost.
- There's a recommendation whenever a trial passes. Its findings come from checking the transformed table, with the sample's copies and your options, so the laws above apply to them. After a curve those are the laws for floats, with their tolerance, even if you began with whole numbers.
- A trial's `merged_pairs` is 0 exactly when its transformed table merges no pair. The recommended trial only merges some if every passing trial does.
- The recommended trial isn't marked as flattening if a passing trial merges nothing and isn't marked. That a cost's `flattens` is right is only tested.
- Among the passing trials that merge nothing, or among all of them if each merges something, the recommended one is only marked as flattening if they all are. Of those that are left it has the lowest count of changed searches, and then the highest count of skipped distances. Ties go to a metric, and then to the first.
- Passing trials that differ only in their curve, or in having one, count the same number of changed searches.

That a cost's counts are otherwise right is only tested. With a curve or with floats, it's also only tested that the transformed distances follow the recipe, and that a trial's `is_metric()` agrees with its findings.

## What's only tested
- The counts of broken and tolerated pairs, and that the worst violations are listed, in order. Whole-number triangles and hierarchy are compared with a search of every triple. So are all six properties for floats, in exact arithmetic, on samples with copies, infinities and close calls.
- For floats, `is_metric()` and its relatives, and that each repaired distance is a shortest path's length to within its last digits and obeys every triangle in exact arithmetic. The repair is compared with Bellman-Ford.
- Which transformations are tried, that one is only called out of range if it is, and that the constant is the least for whole numbers. For floats, the constant has to pass and to be within rounding of the least, each trial's recipe is followed in the tests' own arithmetic, and each curve is undone by its inverse.
- That each passing recipe for floats does as well as its line says, when every step is read from its printed words.
- The searches' pivots, radii and counts, which searches and pivots are listed and in what order, and each remedy's cost. For floats these are compared with plain searches in exact arithmetic. Whole numbers have worked examples, and their own searches are compared with those of the same numbers as floats. The searches that a trial changes before its curve are also compared with an exact count, on whole numbers of many sizes.
- That the searches' words have a wrong search or a warning whenever an index with one direction and no tolerance can lose a neighbor, unless symmetry only holds within the tolerance.
- That floats whose triangles hold lose no neighbor if a distance is negative, or 1e50 or more.
- That a repair takes at most two rounds of shortcuts, which keeps its time cubic.
- That a real search makes the reported skip, for symmetric whole numbers.
- That rounding only hides both searches of a triangle if a leg is negative. Also that the harm under Triangles is a skip in floats, or else comes with a warning.
- The rounding, which is compared with rounding a float's full decimals by hand, and that whole numbers are written in full.
- That violations, lost neighbors and harms are still true when they're read back from the words, and that triangles and bounds show their miss on paper. The digits are chosen by checking that on every call, as they are for a passing recipe.
- The default options, and the rest of the wording.
