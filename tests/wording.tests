import examiner { Options, Table }
import ./samples { three }

test "a report names the items, the distances, the harm and the remedies" {
  items = [0, 1, -2]
  expect examiner.examine(items, (a, b) => (a - b) * (a - b)).describe(["A", "B", "C"]) == """
    Examined 3 items. No verdict applies to any others.

    Nonnegativity: holds
    Identity: holds
    Symmetry: holds
    Triangles: broken by 1 pair
      d(B, C) = 9, but d(B, A) = 1 and d(A, C) = 4
      Harm: an index that prunes by C leaves A out of a search within 1 of B.
    Separation: holds
    Hierarchy: broken by 1 pair
      d(B, C) = 9, but d(B, A) = 1 and d(A, C) = 4
      Harm: single-linkage clustering at 4 puts B with C, though they're 9 apart.

    Pruning
      A search for the nearest item to A can return C, at 4, because it skips B, at 1.
      It knows that d(C, B) = 9 and d(C, A) = 4, and takes their difference as a lower bound.

    Searches
      Pivots used: 3
      Wrong searches: 0 of 3
      Lost neighbors: 0 of 6
      Skipped distances: 0 of 6 (0%)
      A triangle is broken, so other searches can still lose a neighbor.

    Transformations
      sqrt(d): a metric; distances skipped: 0 of 6 (0%), searches changed: 0 of 3
      sqrt(sqrt(d)): a metric; distances skipped: 0 of 6 (0%), searches changed: 0 of 3
      ln(1 + d): a metric within the tolerance; distances skipped: 0 of 6 (0%), searches changed: 0 of 3
      d / (1 + d): a metric; distances skipped: 0 of 6 (0%), searches changed: 0 of 3
      acos(1 - d): out of range for d(A, C)
      d + 4 for different items: a metric; distances skipped: 0 of 6 (0%), searches changed: 0 of 3
      Recommended: sqrt(d)

    Repair
      Shortest paths lower 2 of the table's 9 entries; distances skipped: 0 of 6 (0%), searches changed: 0 of 3.
    """
}

test "each failure of a pair has its own harm" {
  expect Table<Int>.from_rows([[2, 0], [-1, 0]]).examine().describe(["A", "B"]) == """
    Examined 2 items. No verdict applies to any others.

    Nonnegativity: broken by 1 pair
      d(B, A) = -1
      Harm: a search from B that stops once it has found a distance of 0 can miss A, which is nearer.
    Identity: broken by 1 pair
      d(A, A) = 2
      Harm: a search for items at distance 0 from A doesn't find A.
    Symmetry: broken by 1 pair
      d(A, B) = 0, but d(B, A) = -1
      Harm: an index that keeps only 0 for this pair leaves A out of a search within -1 of B.
    Triangles: holds
    Separation: broken by 1 pair
      d(A, B) = 0
      Harm: removing duplicates by distance drops B as a copy of A.
    Hierarchy: holds

    Searches
      Pivots used: 2
      Wrong searches: 0 of 2
      Lost neighbors: 0 of 2
      Skipped distances: 0 of 2 (0%)
      Symmetry is broken, so an index that keeps one direction can lose other neighbors.

    Transformations
      0 for equal items, then max(d(a, b), d(b, a)): a pseudometric (separation: d(A, B) = 0); distances skipped: 0 of 2 (0%), searches changed: 0 of 2, pairs merged: 1
      0 for equal items, then d(a, b) + d(b, a): fails (nonnegativity: d(A, B) = -1)
      0 for equal items, then d(a, b) + d(b, a), then sqrt(d): out of range for d(A, B)
      0 for equal items, then d(a, b) + d(b, a), then sqrt(sqrt(d)): out of range for d(A, B)
      0 for equal items, then d(a, b) + d(b, a), then ln(1 + d): out of range for d(A, B)
      0 for equal items, then d(a, b) + d(b, a), then d / (1 + d): out of range for d(A, B)
      0 for equal items, then d(a, b) + d(b, a), then acos(1 - d): out of range for d(A, B)
      0 for equal items, then d(a, b) + d(b, a), then d + 1 for different items: a pseudometric (separation: d(A, B) = 0); distances skipped: 0 of 2 (0%), searches changed: 0 of 2, pairs merged: 1
      0 for equal items, then min(d(a, b), d(b, a)): fails (nonnegativity: d(A, B) = -1)
      0 for equal items, then min(d(a, b), d(b, a)), then sqrt(d): out of range for d(A, B)
      0 for equal items, then min(d(a, b), d(b, a)), then sqrt(sqrt(d)): out of range for d(A, B)
      0 for equal items, then min(d(a, b), d(b, a)), then ln(1 + d): out of range for d(A, B)
      0 for equal items, then min(d(a, b), d(b, a)), then d / (1 + d): out of range for d(A, B)
      0 for equal items, then min(d(a, b), d(b, a)), then acos(1 - d): out of range for d(A, B)
      0 for equal items, then min(d(a, b), d(b, a)), then d + 1 for different items: a pseudometric (separation: d(A, B) = 0); distances skipped: 0 of 2 (0%), searches changed: 0 of 2, pairs merged: 1
      Recommended: 0 for equal items, then max(d(a, b), d(b, a))

    Repair
      There are no shortest paths, since a distance is negative.
    """
}

test "a search by radius and a tolerated miss are put into words" {
  expect three(1, 1, 3)
    .examine()
    .describe(["A", "B", "C"])
    .contains("A search for the items within 1 of A gives too few, because it skips B, at 1.")

  expect three(1.0, 1.0, 2.0 + 1e-12)
    .examine()
    .describe(["A", "B", "C"])
    .contains("Triangles: holds, but for 1 pair within the tolerance")
}

test "every broken pair is counted, the worst are listed, and the harm is that of the first" {
  rows: List<List<Int>> = [[0, 7, 4, 20], [7, 0, 2, 30], [4, 2, 0, 3], [25, 30, 3, 0]]
  options = Options { worst_count: 2, tries_transformations: false }
  expect Table<Int>.from_rows(rows).examine(options).describe(["A", "B", "C", "D"]) == """
    Examined 4 items. No verdict applies to any others.

    Nonnegativity: holds
    Identity: holds
    Symmetry: broken by 1 pair
      d(D, A) = 25, but d(A, D) = 20
      Harm: an index that keeps only 25 for this pair leaves D out of a search within 20 of A.
    Triangles: broken by 3 pairs
      d(B, D) = 30, but d(B, C) = 2 and d(C, D) = 3
      d(D, A) = 25, but d(D, C) = 3 and d(C, A) = 4
      Harm: an index that prunes by D leaves C out of a search within 2 of B.
    Separation: holds
    Hierarchy: broken by 3 pairs
      d(B, D) = 30, but d(B, C) = 2 and d(C, D) = 3
      d(D, A) = 25, but d(D, C) = 3 and d(C, A) = 4
      Harm: single-linkage clustering at 3 puts B with D, though they're 30 apart.

    Pruning
      A search for the nearest item to A can return B, at 7, because it skips C, at 4.
      It knows that d(A, D) = 20 and d(C, D) = 3, and takes their difference as a lower bound.

    Searches
      Pivots used: 4
      Wrong searches: 0 of 4
      Lost neighbors: 0 of 12
      Skipped distances: 0 of 12 (0%)
      A triangle is broken, so other searches can still lose a neighbor.
      Symmetry is broken, so an index that keeps one direction can lose other neighbors.

    Repair
      Shortest paths lower 6 of the table's 16 entries; distances skipped: 0 of 12 (0%), searches changed: 0 of 4.
    """
}

test "a metric can still break the hierarchy" {
  text = three(3, 2, 5).examine().describe(["A", "B", "C"])
  expect text.contains("Triangles: holds\nSeparation: holds\nHierarchy: broken by 1 pair\n")
  expect text.contains("single-linkage clustering at 3 puts A with C, though they're 5 apart.")
}

test "the copy that a search doesn't find is named" {
  report = examiner.examine([0.0, -0.0], (a, b) => if a.bits() == b.bits() { 0 } else { 1 })
  expect report.describe(["A", "B"]).contains("at distance 0 from A doesn't find B.")
}

test "each tolerated pair is counted" {
  report = examiner.examine([0, 1, 2], (a, b) => if a < b { 0.3 } else { 0.1 + 0.2 })
  expect report.describe([0, 1, 2])
    .contains("Symmetry: holds, but for 3 pairs within the tolerance")
}

test "a trial that only passes within the tolerance says so" {
  // In exact arithmetic, sqrt(80002) is more than sqrt(20000) + sqrt(20001).
  figures = "distances skipped: 0 of 6 (0%), searches changed: 0 of 3"
  expect three(20000, 20001, 80002)
    .examine()
    .describe(["A", "B", "C"])
    .contains(
      "  sqrt(d): a metric within the tolerance; {figures}\n  sqrt(sqrt(d)): a metric; {figures}\n"
    )
}

fn failure_of<T, E: Shown>(call: fn() -> T fails E) -> Text? {
  _ = call() catch e { return "{e}" }
  none
}

test "each failure says what's wrong, and where" {
  expect failure_of(() => Table<Int>.from_rows([[0, 1], [1]]))
    == "row 1 doesn't have one distance for each row of the table"

  expect failure_of(() => Table<F64>.from_rows([[0.0, 1.0], [F64.nan(), 0.0]]))
    == "the distance from item 1 to item 0 is NaN or negative infinity"

  expect failure_of(() => three(1, -1, 1).repaired())
    == "there are no shortest paths, since the distance from item 1 to item 2 is negative"

  expect failure_of(() => three(1, 2, 3).curved(:angle))
    == "the distance from item 0 to item 2 is out of the transformation's range"
}

test "any table of floats can be examined and described" (grid: [[F64; 4]; 4], options: Options) {
  items = [0, 1, 2, 3]
  report = examiner.examine(items, (a, b) => grid[a][b], options) catch _ {
    expect grid.any(row => row.any(distance => distance.is_nan() or distance == -F64.infinity()))
    return
  }

  expect report.describe(items).starts_with("Examined 4 items.")
}

test "any table of whole numbers can be too" (grid: [[Int; 4]; 4], options: Options) {
  items = [0, 1, 2, 3]
  report = examiner.examine(items, (a, b) => grid[a][b], options)
  expect report.describe(items).starts_with("Examined 4 items.")
}
