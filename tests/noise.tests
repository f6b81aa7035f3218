// Distances that should be zero, and are just above or below it.

import examiner { Options, Report, Table, Tolerance }
import ./samples { cosine_distance }

const lenient = Options { tolerance: Tolerance { absolute: 1e-12 } }

// The first two are parallel, and come out at -2.2e-16 from themselves and from each other.
fn cosine_report(options: Options) -> Report<F64> {
  vectors: List<[Int; 3]> = [[1, 1, 1], [2, 2, 2], [1, 0, 0], [1, 1, 0], [0, 1, 0]]
  examiner.examine(vectors, cosine_distance, options)
}

fn two(distance: F64) -> Table<F64> { Table<F64>.from_rows([[0.0, distance], [distance, 0.0]]) }

test "cosine distance is repaired in spite of its noise below zero" {
  repaired = cosine_report(lenient).repaired else panic("the noise is within the tolerance")
  expect repaired.rows[0][1] == 0.0 and repaired.rows[2][4] == 0.5857864376269051
}

test "by default that noise is a negative distance like any other" {
  report = cosine_report(Options {})
  expect report.repaired is none and report.trials.size == 7
}

test "a negative distance only counts as zero as far as the tolerance goes" {
  expect two(-1e-12).examine(lenient).repaired?.rows == [[0.0, 0.0], [0.0, 0.0]]
  expect two(-2e-12).examine(lenient).repaired is none
}
