// Distances that should be zero, and are just above or below it.

import examiner { NegativeDistance, Options, Report, Table, Tolerance }
import ./samples { allows_noise, cosine_distance, positions, three, two }

// The first two are parallel, and come out at -2.2e-16 from themselves and from each other.
fn cosine_report(options: Options) -> Report<F64> {
  vectors: List<[Int; 3]> = [[1, 1, 1], [2, 2, 2], [1, 0, 0], [1, 1, 0], [0, 1, 0]]
  examiner.examine(vectors, cosine_distance, options)
}

test "cosine distance is repaired in spite of its noise below zero" {
  repaired = cosine_report(allows_noise).repaired else panic("the noise is within the tolerance")
  expect repaired.rows[0][1] == 0.0 and repaired.rows[2][4] == 0.5857864376269051
}

test "by default the noise in cosine distance is a negative distance like any other" {
  report = cosine_report(Options {})
  expect report.repaired is none and report.trials.size == 7
}

test "a negative distance only counts as zero as far as the tolerance goes" {
  expect two(-1e-12, -1e-12).examine(allows_noise).repaired?.rows == [[0.0, 0.0], [0.0, 0.0]]
  expect two(-2e-12, -2e-12).examine(allows_noise).repaired is none
}

test "the repair, run alone, can be given a tolerance" {
  expect two(-1e-12, -1e-12).repaired(allows_noise.tolerance).rows == [[0.0, 0.0], [0.0, 0.0]]
  expect two(-1e-12, -1e-12).repaired() fails NegativeDistance { from: 0, to: 1 }

  mixed = three(-1e-12, -2e-12, 1.0)
  expect mixed.repaired(allows_noise.tolerance) fails NegativeDistance { from: 1, to: 2 }
  expect three(1, -1, 1).repaired(Tolerance { absolute: 5.0 }) fails NegativeDistance { .. }
}

test "the repair's line says how many entries were raised" {
  expect cosine_report(allows_noise)
    .describe([1, 2, 3, 4, 5])
    .ends_with(
      "Shortest paths lower 3 of the table's 25 entries, and raise 4 to zero; "
        + "distances skipped: 0 of 20 (0%), searches changed: 0 of 5."
    )
}

test "each count in the repair's line has commas" {
  items = positions(60)
  report = examiner.examine(
    items,
    (a, b) => if a / 30 == b / 30 { -1e-16 } else { F64(a + b) },
    Options { ..allows_noise, tries_transformations: false },
  )

  expect report.describe(items).ends_with(
    "lower 1,798 of the table's 3,600 entries, and raise 1,800 to zero; "
      + "distances skipped: 1,560 of 3,540 (44%), searches changed: 0 of 60, distances flattened."
  )
}

test "the curves are tried again on cosine distance without its noise" {
  report = cosine_report(allows_noise)
  expect report.trials.size == 12
  expect report.trials[7].recipe() == "0 for equal items, then 0 if |d| <= 1e-12, then sqrt(d)"
  expect report.trials[7].is_pseudometric() and not report.trials[7].is_metric()
  expect report.recommended()?.recipe() == "0 for equal items, then d + 0.4143 for different items"
}

test "a root that magnifies noise above zero is tried without that noise too" {
  distances = Table<F64>.from_rows([
    [0.0, 0.0, 2e-16, 1.0, 4.0],
    [0.0, 0.0, 0.0, 1.0, 4.0],
    [2e-16, 0.0, 0.0, 1.0, 4.0],
    [1.0, 1.0, 1.0, 0.0, 1.0],
    [4.0, 4.0, 4.0, 1.0, 0.0],
  ])

  text = distances.examine(allows_noise).describe(["a", "b", "c", "x", "y"])
  expect text.contains("\n  sqrt(d): fails (")
  expect text.contains("\n  0 if |d| <= 1e-12, then sqrt(d): a pseudometric (")
}

test "whole numbers have no noise, whatever the tolerance" {
  loose = Options { tolerance: Tolerance { absolute: 5.0 } }
  expect three(1, 1, 9).examine(loose).trials.size == 6
}
