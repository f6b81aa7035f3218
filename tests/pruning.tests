import examiner { Leg, SkippedNeighbor, Table }
import ./samples { Count, Small, mirrored, small_rows, three }

test "a search by squared differences returns the wrong nearest neighbor" {
  expect examiner.examine([0, 1, -2, 10], (a, b) => (a - b) * (a - b)).skipped_neighbor
    == SkippedNeighbor {
      query: 0,
      neighbor: 1,
      pivot: 2,
      distance: 1,
      radius: 4,
      far: Leg { from: 2, to: 1, distance: 9 },
      near: Leg { from: 2, to: 0, distance: 4 },
      returned_instead: 2,
    }
}

test "if no nearest neighbor is lost, a search by radius shows the harm" {
  expect three(1, 1, 3).examine().skipped_neighbor == SkippedNeighbor {
    query: 0,
    neighbor: 1,
    pivot: 2,
    distance: 1,
    radius: 1,
    far: Leg { from: 0, to: 2, distance: 3 },
    near: Leg { from: 1, to: 2, distance: 1 },
    returned_instead: none,
  }
}

test "nothing is skipped if the triangles hold, even just within the tolerance" {
  expect three(1, 1, 2).examine().skipped_neighbor is none
  expect three(1.0, 1.0, 2.0 + 1e-12).examine().skipped_neighbor is none
}

// The textbook test for a symmetric distance.
fn is_ruled_out(rows: [List<Int>], query: Int, pivot: Int, item: Int, radius: Int) -> Bool {
  (rows[query][pivot] - rows[item][pivot]).abs() > radius
}

// Starts from `first`, and prunes the other items by the pivot.
fn search_nearest(rows: [List<Int>], query: Int, pivot: Int, first: Int) -> Int {
  var best = first
  for item in 0..rows.size {
    if item == query or is_ruled_out(rows, query, pivot, item, rows[query][best]) { continue }
    if rows[query][item] < rows[query][best] { best = item }
  }

  best
}

test "a real search gives the wrong answer that's reported" (grid: [[Small; 6]; 6], size: Count) {
  rows = mirrored(small_rows(grid, size))
  report = Table<Int>.from_rows(rows).examine()
  expect (report.skipped_neighbor is none) == report.findings.triangles.holds()

  skip = report.skipped_neighbor else return
  expect rows[skip.query][skip.neighbor] <= skip.radius
  expect is_ruled_out(rows, skip.query, skip.pivot, skip.neighbor, skip.radius)

  wrong = skip.returned_instead else return
  expect search_nearest(rows, skip.query, skip.pivot, wrong) == wrong
  expect rows[skip.query][skip.neighbor] < rows[skip.query][wrong]
}

test "floats that are small whole numbers lose the same neighbor" (grid: [[Small; 6]; 6]) {
  items = [0, 1, 2, 3, 4, 5]
  whole = examiner.examine(items, (a, b) => Int(grid[a][b])).skipped_neighbor
  floats = examiner.examine(items, (a, b) => F64(grid[a][b])).skipped_neighbor
  expect whole.map(
    skip => (skip.query, skip.neighbor, skip.pivot, F64(skip.radius), skip.returned_instead)
  )
    == floats.map(
      skip => (skip.query, skip.neighbor, skip.pivot, skip.radius, skip.returned_instead)
    )
}
