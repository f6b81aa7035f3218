import examiner { NegativeDistance, Options, Table, Tolerance }
import math
import random
import ./samples { Count, Small, corner, mirrored, small_rows, three }

test "long distances shrink to paths of any number of legs" {
  report = examiner.examine([0, 1, 2, 3], (a, b) => (a - b) * (a - b))
  expect report.repaired?.rows == [[0, 1, 2, 3], [1, 0, 1, 2], [2, 1, 0, 1], [3, 2, 1, 0]]
}

test "an asymmetric pair gets its shorter direction, and an item is put at zero from itself" {
  expect Table<Int>.from_rows([[4, 9], [2, 1]]).repaired().rows == [[0, 2], [2, 0]]
}

test "a negative distance has no repair" {
  expect three(1, -1, 1).repaired() fails NegativeDistance { from: 1, to: 2 }
  expect three(1, -1, 1).examine().repaired is none
}

test "an infinite distance stays only if there's no path" {
  far = F64.infinity()
  expect three(1.0, 2.0, far).repaired().rows[0][2] == 3.0
  expect three(1.0, far, far).repaired().rows[0][2] == far
}

// Bellman and Ford's algorithm.
fn shortest_from(start: Int, rows: [List<Int>]) -> List<i128> {
  var lengths = rows[start].map(distance => i128(distance))
  for _ in rows {
    for a, row in rows {
      for b, distance in row { lengths[b] = min(lengths[b], lengths[a] + distance) }
    }
  }

  lengths
}

fn expect_shortest_paths(rows: List<List<Int>>) {
  for start, row in Table<Int>.from_rows(rows).repaired().rows {
    expect row.map(distance => i128(distance)) == shortest_from(start, rows)
  }
}

test "small distances become shortest paths" (grid: [[Small; 6]; 6], size: Count) {
  expect_shortest_paths(mirrored(small_rows(grid, size).map(row => row.map(n => n + 1))))
}

test "any whole distances become shortest paths" (grid: [[Int; 6]; 6], size: Count) {
  expect_shortest_paths(mirrored(corner(grid, size).map(row => row.map(n => n & Int.max_value()))))
}

test "repaired floats obey every triangle with no tolerance" (seed: u8) {
  var rng = random.new(seed)
  points = List.filled_by(12, _ => rng.float() * 100.0)
  measured = examiner.measure(points, (a, b) => (a - b).abs().pow(1.5))
  repaired = measured.repaired()
  for a, row in repaired.rows {
    // On a line, the shortest path for this distance stops at every point on the way.
    for b, distance in row {
      between = points
        .filter(x => min(points[a], points[b]) <= x <= max(points[a], points[b]))
        .sorted_by(x => x)
      shortest = math.exact_sum(
        List.filled_by(between.size - 1, i => (between[i + 1] - between[i]).pow(1.5))
      )
      expect distance <= measured.rows[a][b] and (distance - shortest).abs() <= 1e-13 * shortest
      for c in 0..12 {
        expect math.exact_sum([distance, repaired.rows[b][c], -row[c]]) >= 0.0
      }
    }
  }

  expect repaired.check(Options { tolerance: Tolerance { relative: 0.0 } }).is_pseudometric()
  expect repaired.repaired().rows == repaired.rows
}
