# examiner

A fast nearest-neighbor search assumes that a detour is never shorter than going directly, and a homemade distance often breaks that assumption. The search then gives wrong answers with no error. This Stet package tests your distance function on sample items, for that property and the others that indexes and clustering methods assume. It shows the worst violations and the wrong answers that they could cause, and looks for a change to your function that mends them.

**Its verdicts apply only to the items examined.**

## Examine a distance
Add the package to your project with `stet add PATH/TO/THIS/FOLDER local/examiner`. Then put this in src/main.stet, and run it with `stet run src/main.stet`. It examines the squared difference between numbers.

```stet
import local/examiner

fn main() {
  items = [0, 1, -2]
  report = examiner.examine(items, (a, b) => (a - b) * (a - b))
  Console.print(report.describe(items))
}
```

It prints this report:

```
Examined 3 items. No verdict applies to any others.

Nonnegativity: holds
Identity: holds
Symmetry: holds
Triangles: broken by 1 pair
  d(1, -2) = 9, but d(1, 0) = 1 and d(0, -2) = 4
  Harm: an index that prunes by -2 leaves 0 out of a search within 1 of 1.
Separation: holds
Hierarchy: broken by 1 pair
  d(1, -2) = 9, but d(1, 0) = 1 and d(0, -2) = 4
  Harm: single-linkage clustering at 4 puts 1 with -2, though they're 9 apart.

Pruning
  A search for the nearest item to 0 can return -2, at 4, because it skips 1, at 1.
  It knows that d(-2, 1) = 9 and d(-2, 0) = 4, and takes their difference as a lower bound.

Searches
  Pivots used: 3
  Wrong searches: 0 of 3
  Lost neighbors: 0 of 6
  Skipped distances: 0 of 6 (0%)
  A triangle is broken, so other searches can still lose a neighbor.

Transformations
  sqrt(d): a metric; distances skipped: 0 of 6 (0%), searches changed: 0 of 3
  sqrt(sqrt(d)): a metric; distances skipped: 0 of 6 (0%), searches changed: 0 of 3
  ln(1 + d): a metric within the tolerance; distances skipped: 0 of 6 (0%), searches changed: 0 of 3
  d / (1 + d): a metric; distances skipped: 0 of 6 (0%), searches changed: 0 of 3
  acos(1 - d): out of range for d(0, -2)
  d + 4 for different items: a metric; distances skipped: 0 of 6 (0%), searches changed: 0 of 3
  Recommended: sqrt(d)

Repair
  Shortest paths lower 2 of the table's 9 entries; distances skipped: 0 of 6 (0%), searches changed: 0 of 3.
```

Your function returns an Int or an F64, and may fail. It's called once for each ordered pair of items. The items need `==`, so that copies can be told from different items. If you already have the distances, start from `Table.from_rows(rows).examine()`. There's a longer example in demo/main.stet.

## Act on the report
1. **Read the verdicts.** A metric index needs the first four properties to hold. Separation matters if you remove duplicates by distance, and hierarchy matters if you need an exact tree of clusters. Each broken property names items that break it, and the harm that follows.
2. **See how wrong your searches would be.** Pruning shows one search that gives a wrong answer. Searches rehearses a search from every item, and counts the neighbors that are lost. It skips items by their distances to a few pivots, which by default are the first eight different items. A pivot is never skipped, so use a sample that's much larger than the count of pivots.
3. **Apply the recommended recipe to your function, just as it's printed.** In a recipe, d is the distance so far, so the fix above is to return the square root. Read the end of the recipe's line first. Skipped distances are the work that an index saves you, so more is better. A changed search no longer has all the neighbors that it had. Merged pairs are different items that are now at zero, and flattened distances are all the same, which leaves no search any use.
4. **If no recipe suits you, use the repaired table.** `report.repaired` has the length of the shortest path between each pair, so it obeys every triangle. It only covers the items of your sample, and there's none if a distance is negative by more than the tolerance.

### Cosine distance, and other noise around zero
Rounding can put cosine distance at -2e-16 where it should be 0. By default that counts as a negative distance, which rules out the repair and recipes such as sqrt(d), and you get much worse advice. So if your function is noisy around zero, give it an absolute tolerance:

```stet
options = examiner.Options { tolerance: examiner.Tolerance { absolute: 1e-12 } }
report = examiner.examine(vectors, cosine_distance, options)
```

## What you can rely on
It's proved that the violations in a report's data are real, and that a property is only said to hold if no items of your sample break it. It's also proved that the repaired table obeys every triangle and increases no nonnegative distance, and that the recommended trial passed its checks and ranks best by its reported costs. Whole numbers are judged exactly. Floats are judged within your tolerance, against the package's own sum of two legs.

The report's words, its printed digits and recipes, most of its counts, and that it doesn't panic are only tested. [The last section](#whats-proved-and-whats-only-tested) says just where each proof stops.

## Limits
- An `==` that isn't transitive is unsupported. One that calls nearby numbers equal, say, can give false violations.
- "Whole numbers" means Ints. An F64 counts as a float even if it has no fraction.
- The rehearsed searches know both directions of each pair and allow for the tolerance, so your own index can lose neighbors that they don't. The report warns of that if symmetry is broken, or if the triangles only hold within the tolerance.
- An asymmetry that's within the tolerance gets no warning under Searches. But an index that keeps one direction and has no tolerance can lose a neighbor to it, even if the triangles hold exactly.
- A remedy that only nearly flattens your distances isn't marked. If every passing trial merges something, or flattens, one is still recommended.
- The repaired table needn't be a metric, since two copies can stay apart, and different items can end up at zero.
- Time grows with the cube of the sample's size. On one core, 200 items took under a second. A sample of 1,000 took 2 to 6 seconds to check, and 7 to 60 seconds for a full report, in about 50 MB. A report that makes all 36 trials can take longer, and a passing recipe that has a number to round, a logarithm or an angle is checked again as it's printed.

## Reference
### Options
Pass `examiner.Options { … }` as the last argument. The defaults are in parentheses.

- `worst_count` (5) is the most violations to list for each property, and the most wrong searches.
- `tolerance` is for floats, since whole numbers are always compared exactly. A miss of up to `relative` (1e-9) times the distance, plus `absolute` (0), gives the verdict `:holds_within_tolerance`.
- `tries_transformations` (true) can be turned off to save time.
- `neighbor_count` (5) and `pivot_count` (8) are for the searches. Each is at least 1, and may exceed the sample's size.

### The report's data
The same facts are there as data, which names each item by its position in the sample. For example, `items[report.findings.triangles.worst[0].first.to]` is the item that the worst triangle's detour goes through.

| Field | What it holds |
|-|-|
| `findings` | For each property below, a `verdict()`, the number of `broken_pairs`, and the `worst` violations with their items and distances |
| `skipped_neighbor` | If a triangle is broken, a query, a pivot and a neighbor that pruning by that pivot wrongly skips, even when it subtracts in floats. A negative leg can leave no such search, and then `survives_rounding()` is false and the report's words warn of it |
| `searches` | The `pivots`, the `wrong_searches`, `lost_neighbors` and `skipped_distances`, and the `worst` searches with the neighbors that they lose |
| `trials` | If the distances aren't a pseudometric, the findings after each transformation, and the `cost` of each that passes. `recommended()` picks one by those costs |
| `repaired` | The length of the shortest path between each pair, unless a distance is negative by more than the tolerance. One that's within it counts as zero |
| `repair_cost` | The cost of the repair, if there is one |
| `measured` | The distances that your function gave |
| `tolerance` | The one in your options |

A Table has `check`, `searches`, `repaired`, `adjusted`, `curved` and `trial`, to run one step alone, and `repaired` can be given a tolerance.

### Properties
| Property | What it asks |
|-|-|
| `nonnegativity` | d(a, b) ≥ 0 |
| `identity` | d(a, b) = 0 if a equals b |
| `symmetry` | d(a, b) = d(b, a) |
| `triangles` | d(a, c) ≤ d(a, b) + d(b, c) |
| `separation` | d(a, b) ≠ 0 if a differs from b |
| `hierarchy` | d(a, c) ≤ max(d(a, b), d(b, c)) |

`findings.is_pseudometric()` says that the first four hold, which is what a metric index needs. `is_metric()` adds separation, and `is_ultrametric()` adds hierarchy.

### Transformations
A trial makes some of these changes to your distances, and checks the result. It passes if that's a pseudometric.
- It can take the longer, the shorter or the sum of a pair's two directions.
- It can put equal items at zero.
- It can add the least constant that mends every triangle and leaves nothing negative. That's raised a little if rounding defeats it.
- It can end with one of the curves sqrt(d), sqrt(sqrt(d)), ln(1 + d), d / (1 + d) and acos(1 - d). A curve gives floats, so it's judged with the tolerance.

If different items are within `absolute` of zero but not at zero, the curves are tried again after the constant's trial, each after a step such as `0 if |d| <= 1e-12`.

To apply a curve just as its trial did, call `curve.apply(d)`, which is accurate near zero and also takes infinity. Any passing recipe can also be followed just as it's printed, since it says where its usual formula won't do, as in `d / (1 + d) (1 if d is infinite)`.

### Searches
Each position is the query of one search, for everything within the distance to its fifth nearest other position. The pivots are the sample's first eight different items. A search skips any other item that a pivot rules out, and it's wrong if that loses a neighbor. Each figure is a `Share`, with a `count`, a `total` and a `percentage()`. For (a - b)² on 0, 1, 3, 6 and 10, with one neighbor and one pivot, the report says:

```
Searches
  Pivots used: 1
  Wrong searches: 3 of 5
  Lost neighbors: 3 of 5
  Skipped distances: 12 of 20 (60%)
  A search within 4 of 3 loses 1 (ruled out by 0).
  A search within 9 of 6 loses 3 (ruled out by 0).
  A search within 16 of 10 loses 6 (ruled out by 0).

Transformations
  sqrt(d): a metric; distances skipped: 9 of 20 (45%), searches changed: 0 of 5
```

A pivot p rules out an item x for the query q if either of two bounds is above the radius by more than the tolerance. They are d(q, p) - d(x, p) and d(p, x) - d(p, q), and neither assumes symmetry. The section ends with each of these lines that applies:
- `Symmetry is broken, so an index that keeps one direction can lose other neighbors.`
- `Triangles hold only within the tolerance, so a search without it can lose a neighbor.`

### Costs
The searches are run again on each remedy, which is the repair or a passing trial. Its `Cost` has the `skipped_distances`, which an index saves you, and the `changed_searches`, in which a neighbor that you had is now beyond the radius. Gaining a tied neighbor is no change. A curve can't put a neighbor back, so a trial's changes are judged on the distances before its curve. Nor can a constant put back a different item, so a search that loses one to the earlier steps is changed however large the constant is.

A `Cost` also has the `merged_pairs`. Those are different items that the remedy puts at zero, though at least one of your own two distances between them isn't zero. If there are any, its line ends with them, as in `searches changed: 0 of 30, pairs merged: 435`.

It also says whether the remedy `flattens` your distances, which leaves no search any use. Leave aside copies, and pairs whose two distances are both zero, or both your largest, as with "no route". A remedy flattens if the other pairs had three or more distinct distances, and now all have the same one. Floats count as the same within the tolerance, and whole numbers are compared exactly. Its line then ends with `, distances flattened`.

A passing trial that merges nothing is recommended over any that merges something. Next, one that doesn't flatten beats one that does. After that the best is the one that changes the fewest searches. Among equals it's the one that skips most, then a metric before a pseudometric, and then the first.

### Digits
The report's data keeps every digit. Its words and a trial's `recipe()` usually give a float four significant digits, as in `d(a, c) = 1.515, but d(a, b) = 0.5078 and d(b, c) = 0.5083`. Whole-number distances and constants, counts and your items' names are never rounded. A curve gives floats, so its distances are.

A distance is rounded to the nearest, and gets more digits where four would mislead you. A violation has as many as show it, as in `d(a, b) = 1.00002, but d(b, a) = 1.00001`. A broken triangle, and the bound under Pruning, show the miss when you add them up on paper. They have the fewest digits of the floats' exact values that do so, even more than 17, as in `d(a, c) = 1, but d(a, b) = 0.29999999999999999 and d(b, c) = 0.69999999999999996`.

A radius, a height or a constant is the nearest number of four digits if its line stays true, or else the next one up, so 1/3 is often `0.3334`. If neither will do, it gets another digit and both are tried again.
- A search's radius keeps its lost neighbors within it, and skipped.
- The radius under Symmetry and the height under Hierarchy reach the distance that they stand for, and stay below their line's other distance.
- A passing trial's recipe does as well as its line says if you copy it, in its verdict and in each figure. A failing trial's recipe has the nearest four digits.

## What's proved, and what's only tested
The laws are in proved.stet and its parts in proofs/. They're about the report's data, and not its words or printed recipes. They only cover calls that return, so it's only tested that a report doesn't panic, and that the repair's loop ends.

### The sample
**Proved.** The report is that of a table which has your function's own distances. Two positions count as copies exactly when they're one position or their items are equal. A sample is refused exactly when a distance is NaN or negative infinity. That's proved for texts with whole distances and for floats with float distances, with any function that has no effects and can't fail.

**Only tested.** Other items and functions go through the same code, and are only tested. So are the default options.

### The verdicts
**Proved.** A broken property has a violation to show, and each one that's listed has the table's own distances. For triangles and hierarchy, a verdict is over any three different positions.
- For whole numbers, each listed violation breaks its property. Each `verdict()` is `:holds` if the property holds and `:broken` if it doesn't, whatever the tolerance. `is_pseudometric()`, `is_metric()` and `is_ultrametric()` are exactly right too.
- For floats, each listed violation misses by more than the tolerance, or for separation is within the tolerance of zero. If a property `holds()`, no items miss it by more than the tolerance. If its verdict is `:holds`, none miss it at all, with the legs of a triangle added by `+`.

The laws for floats measure a triangle's miss from the package's own sum of its two legs. That sum is proved never to be above what `+` gives, so it hides no miss that `+` would show.

**Only tested.** It's only tested that this sum is never too low, and so never accuses a sound triangle. The same goes for `is_metric()` and its relatives on floats, for the counts of broken and tolerated pairs, and for the choice and order of the worst violations. Whole-number triangles and hierarchy are compared with a search of every triple. So are all six properties for floats, in exact arithmetic, on samples with copies, infinities and close calls.

### The skipped neighbor
**Proved.** One is shown exactly when a triangle is broken. It's within the search's radius, and the pivot's bound rules it out. If another item is said to be returned instead, the neighbor is nearer than that and every other.
- For whole numbers, if either bound can lose some query's nearest neighbor to the runner-up, the first such query is the one shown.
- For floats, the bound is beyond the radius by more than the tolerance. Your own search, which subtracts in floats, skips the neighbor too if `survives_rounding()` is true. That's only false if rounding hides the skip along both legs of the worst triangle.

**Only tested.** It's only tested that rounding hides both of those searches only if a leg is negative, and that the harm under Triangles is a skip in floats or else comes with a warning. For symmetric whole numbers, the tests also see a real search make the reported skip.

### The searches
**Proved.** A report that counts a wrong search or a lost neighbor lists a search that loses one. Each lost neighbor that's listed is within its search's radius and isn't a pivot, and the pivot that's named with it rules it out, by the table's own distances. With floats it does so by more than the tolerance, and as floats subtract. If the triangles hold, even just within the tolerance, no search is wrong and no neighbor is lost. For floats, that last law needs each distance to be from 0 up to 1e50, or infinite.

**Only tested.** If a float is negative, or 1e50 or more, that law is only tested. It's also only tested that the searches find every lost neighbor, so "Wrong searches: 0" is only proved right if the triangles hold. The same goes for the pivots, radii and counts, and for which searches and pivots are listed and in what order. For floats these are compared with plain searches in exact arithmetic. Whole numbers have worked examples, and their searches are compared with those of the same numbers as floats.

### The repair
**Proved.** A repair is symmetric and nonnegative, puts each item at zero from itself and obeys every triangle.
- Any table of whole numbers with no negative distance gets one. It increases no distance, and no other such table has a larger distance anywhere.
- A table of floats gets one exactly when nonnegativity `holds()`, which is when no distance is more than `absolute` below zero. It raises each negative distance to zero and increases no other. Its triangles hold with their legs added by `+`.

**Only tested.** For floats, it's only tested that the repair shortens no more than it has to, and that it obeys every triangle in exact arithmetic. It's compared with Bellman-Ford, and each distance has to be a shortest path's length to within its last digits. It's also only tested that a repair takes at most two rounds of shortcuts, which keeps its time cubic.

### The trials
**Proved.** Trials are made whenever the findings aren't those of a pseudometric, unless you turn them off. A trial passes if it says it's a pseudometric, and there's a recommendation whenever one does. Its findings come from checking the transformed table, with the sample's copies and your options, so the laws above apply to them. After a curve those are the laws for floats, with their tolerance, even if you began with whole numbers. If a recommendation for whole numbers has no curve, its steps give a pseudometric on the sample, and a metric if its trial says so.

**Only tested.** With a curve or with floats, it's only tested that the transformed distances follow the recipe, and that a trial's `is_metric()` agrees with its findings. The tests follow each recipe in their own arithmetic, and undo each curve by its inverse. It's also only tested which transformations are tried, that one is only called out of range if it is, and that the constant is the least for whole numbers. For floats, the constant has to pass and to be within rounding of the least.

### The costs and the recommendation
**Proved.** Just the passing trials have a cost. A trial's `merged_pairs` is 0 exactly when its transformed table merges no pair. Passing trials that differ only in their curve, or in having one, count the same number of changed searches.

The recommended trial only merges some pairs if every passing trial does. Among the passing trials that merge nothing, or among all of them if each merges something, it's only marked as flattening if they all are. Of those that are left it has the lowest count of changed searches, and then the highest count of skipped distances. Ties go to a metric, and then to the first.

**Only tested.** It's only tested that a cost's `flattens` is right, and that its counts are otherwise right. For floats they're compared with plain searches in exact arithmetic, and whole numbers have worked examples. The searches that a trial changes before its curve are also compared with an exact count, on whole numbers of many sizes.

### The words
**Only tested.** Nothing about the wording is proved. The tests compare the rounding with rounding a float's full decimals by hand, and see that whole numbers are written in full. They read violations, lost neighbors and harms back from the words to see that they're still true, and add up triangles and bounds on paper. They follow each passing recipe for floats from its printed words, to see that it does as well as its line says. The package also chooses all those digits by checking them on every call.

The tests also see that Searches has a wrong search or a warning whenever an index with one direction and no tolerance can lose a neighbor, unless symmetry only holds within the tolerance.
