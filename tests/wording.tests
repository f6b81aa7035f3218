import examiner { Options, Table }
import ./samples { Count, Small, small_rows, three }

test "a report names the items, the distances, the harm and the remedies" {
  items = [0, 1, -2]
  expect examiner.examine(items, (a, b) => (a - b) * (a - b)).describe(["A", "B", "C"]) == """
    Examined 3 items. No verdict applies to any others.

    Nonnegativity: holds
    Identity: holds
    Symmetry: holds
    Triangles: broken by 1 pair
      d(B, C) = 9, but d(B, A) = 1 and d(A, C) = 4
      Harm: an index that prunes by C leaves A out of a search within 1 of B.
    Separation: holds
    Hierarchy: broken by 1 pair
      d(B, C) = 9, but d(B, A) = 1 and d(A, C) = 4
      Harm: single-linkage clustering at 4 puts B with C, though they're 9 apart.

    Pruning
      A search for the nearest item to A can return C, at 4, because it skips B, at 1.
      It knows that d(C, B) = 9 and d(C, A) = 4, and takes their difference as a lower bound.

    Transformations
      sqrt(d): a metric
      sqrt(sqrt(d)): a metric
      ln(1 + d): a metric
      d / (1 + d): a metric
      acos(1 - d): out of range for d(A, C)
      d + 4 for different items: a metric
      Recommended: sqrt(d)

    Repair
      Shortest paths lower 2 of the table's 9 entries.
    """
}

test "each failure of a pair has its own harm" {
  expect Table<Int>.from_rows([[2, 0], [-1, 0]]).examine().describe(["A", "B"]) == """
    Examined 2 items. No verdict applies to any others.

    Nonnegativity: broken by 1 pair
      d(B, A) = -1
      Harm: a search from B that stops once it has found a distance of 0 can miss A, which is nearer.
    Identity: broken by 1 pair
      d(A, A) = 2
      Harm: a search for items at distance 0 from A doesn't find A.
    Symmetry: broken by 1 pair
      d(A, B) = 0, but d(B, A) = -1
      Harm: an index that keeps only 0 for this pair leaves A out of a search within -1 of B.
    Triangles: holds
    Separation: broken by 1 pair
      d(A, B) = 0
      Harm: removing duplicates by distance drops B as a copy of A.
    Hierarchy: holds

    Transformations
      0 for equal items, then max(d(a, b), d(b, a)): a pseudometric (separation: d(A, B) = 0)
      0 for equal items, then d(a, b) + d(b, a): fails (nonnegativity: d(A, B) = -1)
      0 for equal items, then min(d(a, b), d(b, a)): fails (nonnegativity: d(A, B) = -1)
      Recommended: 0 for equal items, then max(d(a, b), d(b, a))

    Repair
      There are no shortest paths, since a distance is negative.
    """
}

test "a search by radius and a tolerated miss are put into words" {
  expect three(1, 1, 3)
    .examine()
    .describe(["A", "B", "C"])
    .contains("A search for the items within 1 of A gives too few, because it skips B, at 1.")

  expect three(1.0, 1.0, 2.0 + 1e-12)
    .examine()
    .describe(["A", "B", "C"])
    .contains("Triangles: holds, but for 1 pair within the tolerance")
}

test "any table of floats can be examined and described" (grid: [[F64; 4]; 4], options: Options) {
  items = [0, 1, 2, 3]
  report = examiner.examine(items, (a, b) => grid[a][b], options) catch _ {
    expect grid.any(row => row.any(distance => distance.is_nan() or distance == -F64.infinity()))
    return
  }

  expect report.describe(items).starts_with("Examined 4 items.")
}

test "any table of whole numbers can be too" (grid: [[Int; 4]; 4], options: Options) {
  items = [0, 1, 2, 3]
  report = examiner.examine(items, (a, b) => grid[a][b], options)
  expect report.describe(items).starts_with("Examined 4 items.")
}
