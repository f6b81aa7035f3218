# examiner

A Stet package that tests a distance function, on sample items, for the properties that indexes and clustering methods assume. It shows the worst violations and the wrong answers that they could cause, tries common transformations, and repairs the table of distances by shortest paths. **Its verdicts apply only to the items examined.**

Add it to your project with `stet add PATH/TO/THIS/FOLDER local/examiner`, and then:

```stet
import local/examiner

fn main() {
  items = [0, 1, -2]
  report = examiner.examine(items, (a, b) => (a - b) * (a - b))
  Console.print(report.describe(items))

  // The same facts are there as data, which names each item by its position in the sample.
  for found in report.findings.triangles.worst {
    Console.print("It's shorter by way of {items[found.first.to]}.")
  }

  if report.repaired is some(repaired) { Console.print("{repaired.rows}") }
}
```

Among other things, that prints:

```
Triangles: broken by 1 pair
  d(1, -2) = 9, but d(1, 0) = 1 and d(0, -2) = 4
  A search for the nearest item to 0 can return -2, at 4, because it skips 1, at 1.
  Recommended: sqrt(d)
It's shorter by way of 0.
[[0, 1, 4], [1, 0, 5], [4, 5, 0]]
```

demo/main.stet is a longer example. The function returns an Int or an F64, and may fail. It's called once for each ordered pair. Items need `==`, to tell copies from different items. If you already have the distances, start from `Table.from_rows(rows).examine()`.

## The report
| Field | What it holds |
|-|-|
| `findings` | For each property below, a `verdict()`, the number of `broken_pairs`, and the `worst` violations with their items and distances |
| `skipped_neighbor` | If a triangle is broken, a query, a pivot and a neighbor that pruning by that pivot wrongly skips |
| `trials` | If the distances aren't a pseudometric, the findings after each transformation. `recommended()` picks one that works |
| `repaired` | The length of the shortest path between each pair, unless a distance is negative |
| `measured` | The distances that your function gave |

| Property | What it asks |
|-|-|
| `nonnegativity` | d(a, b) ≥ 0 |
| `identity` | d(a, b) = 0 if a equals b |
| `symmetry` | d(a, b) = d(b, a) |
| `triangles` | d(a, c) ≤ d(a, b) + d(b, c) |
| `separation` | d(a, b) ≠ 0 if a differs from b |
| `hierarchy` | d(a, c) ≤ max(d(a, b), d(b, c)) |

`findings.is_pseudometric()` says that the first four hold, which is what a metric index needs. `is_metric()` adds separation, and `is_ultrametric()` adds hierarchy.

The transformations are the longer, the shorter or the sum of a pair's two directions, zero for equal items, the least constant that mends every triangle, and the curves sqrt(d), sqrt(sqrt(d)), ln(1 + d), d / (1 + d) and acos(1 - d). A Table has `check`, `repaired`, `adjusted`, `curved` and `trial`, to run one step alone.

## Options
Pass `examiner.Options { … }` as the last argument.

- `worst_count` (5) is the most violations to list for each property.
- `tolerance` is for floats, since whole numbers are always compared exactly. A miss of up to `relative` (1e-9) times the distance, plus `absolute` (0), gives the verdict `:holds_within_tolerance`. Set `absolute` if your function is noisy around zero, as cosine distance is.
- `tries_transformations` (true) can be turned off to save time.

Time grows with the cube of the sample's size. On one core, 200 items took under a second. 1,000 took 2 to 6 seconds to check, and 7 to 55 seconds for a full report, in under 50 MB.

## What's proved
These are proved for every table of whole numbers (proved.stet):
- A property is only called broken with a violation to show. Each one that's listed has the table's own distances, and they break the property.
- If a property is said to hold, no items of the table break it. For triangles and hierarchy, that's any three different positions.
- A skipped neighbor is shown exactly when a triangle is broken. It's within the search's radius, and the pivot's bound rules it out. If another item is said to be returned instead, the neighbor is nearer than that and every other.
- Any table with no negative distance gets a repair. That's symmetric and nonnegative, puts each item at zero from itself, obeys every triangle and increases no distance. No other such table has a larger distance anywhere.

For floats, it's proved that the repair is symmetric and nonnegative, and increases no distance. The proofs are about calls that return.

The rest is only tested: measuring the sample and telling which items are equal, the counts and the order of the worst violations, `is_metric()` and its relatives, the transformations and the recommendation, the wording, and everything else about floats. The tests compare whole-number findings with a search of every triple and the repair with Bellman-Ford, replay the skip in a real search, and check the triangles of repaired floats in exact arithmetic.
