import examiner { NegativeDistance, Table }
import math
import random
import ./model { miss_of, model_of }
import ./samples {
  Count, Small, corner, float_sample, mirrored, noisy_sample, positions, small_rows, strict, three,
}

test "long distances shrink to paths of any number of legs" {
  report = examiner.examine([0, 1, 2, 3], (a, b) => (a - b) * (a - b))
  expect report.repaired?.rows == [[0, 1, 2, 3], [1, 0, 1, 2], [2, 1, 0, 1], [3, 2, 1, 0]]
}

test "an asymmetric pair gets its shorter direction, and an item is put at zero from itself" {
  expect Table<Int>.from_rows([[4, 9], [2, 1]]).repaired().rows == [[0, 2], [2, 0]]
}

test "the repair leaves copies apart, and a trial puts them at zero" {
  // The two zeros are equal items.
  report = examiner.examine([0.0, -0.0], (a, b) => if a.bits() == b.bits() { 0 } else { 5 })
  repaired = report.repaired else panic("no distance is negative")
  expect repaired.rows == [[0, 5], [5, 0]] and not repaired.check().identity.holds()
  expect report.recommended()?.recipe() == "0 for equal items"
}

test "a negative distance has no repair" {
  expect three(1, -1, 1).repaired() fails NegativeDistance { from: 1, to: 2 }
  expect three(1, -1, 1).examine().repaired is none
}

test "an infinite distance stays only if there's no path" {
  far = F64.infinity()
  expect three(1.0, 2.0, far).repaired().rows[0][2] == 3.0
  expect three(1.0, far, far).repaired().rows[0][2] == far
}

// Bellman and Ford's algorithm.
fn shortest_from(start: Int, rows: [List<Int>]) -> List<i128> {
  var lengths = rows[start].map(distance => i128(distance))
  for _ in rows {
    for a, row in rows {
      for b, distance in row { lengths[b] = min(lengths[b], lengths[a] + distance) }
    }
  }

  lengths
}

fn expect_shortest_paths(rows: List<List<Int>>) {
  for start, row in Table<Int>.from_rows(rows).repaired().rows {
    expect row.map(distance => i128(distance)) == shortest_from(start, rows)
  }
}

test "small distances become shortest paths" (grid: [[Small; 6]; 6], size: Count) {
  expect_shortest_paths(mirrored(small_rows(grid, size).map(row => row.map(n => n + 1))))
}

test "any whole distances become shortest paths" (grid: [[Int; 6]; 6], size: Count) {
  expect_shortest_paths(mirrored(corner(grid, size).map(row => row.map(n => n & Int.max_value()))))
}

test "repaired floats obey every triangle with no tolerance" (seed: u8) {
  var rng = random.new(seed)
  points = List.filled_by(12, _ => rng.float() * 100.0)
  measured = examiner.measure(points, (a, b) => (a - b).abs().pow(1.5))
  repaired = measured.repaired()
  for a, row in repaired.rows {
    // On a line, the shortest path for this distance stops at every point on the way.
    for b, distance in row {
      between = points
        .filter(x => min(points[a], points[b]) <= x <= max(points[a], points[b]))
        .sorted_by(x => x)
      shortest = math.exact_sum(
        List.filled_by(between.size - 1, i => (between[i + 1] - between[i]).pow(1.5))
      )
      expect distance <= measured.rows[a][b] and (distance - shortest).abs() <= 1e-13 * shortest
      for c in 0..12 {
        expect math.exact_sum([distance, repaired.rows[b][c], -row[c]]) >= 0.0
      }
    }
  }

  expect repaired.check(strict).is_pseudometric()
  expect repaired.repaired().rows == repaired.rows
}

fn is_shorter(path: [F64], other: [F64]) -> Bool {
  if path.has(F64.infinity()) { return false }
  other.has(F64.infinity()) or math.exact_sum(path + other.map(leg => -leg)) < 0.0
}

// Bellman and Ford's algorithm again. It keeps each path's legs, so that no length is rounded.
fn shortest_paths_from(start: Int, rows: [List<F64>]) -> List<List<F64>> {
  var paths =
    List.filled_by(rows.size, to => List.filled(1, if to == start { 0.0 } else { F64.infinity() }))
  var is_settled = false
  while not is_settled {
    is_settled = true
    for a, row in rows {
      for b, distance in row {
        path = paths[a] + [min(distance, rows[b][a])]
        if is_shorter(path, paths[b]) {
          paths[b] = path
          is_settled = false
        }
      }
    }
  }

  paths
}

fn expect_float_repair(rows: List<List<F64>>) {
  expect_repair_of(rows, Table<F64>.from_rows(rows).repaired().rows)
}

fn expect_repair_of(rows: [List<F64>], repaired: [List<F64>]) {
  for a, row in repaired {
    for b, path in shortest_paths_from(a, rows) {
      distance = row[b]
      expect miss_of(distance, path) <= 0.0
      for c in 0..rows.size { expect miss_of(distance, [row[c], repaired[c][b]]) <= 0.0 }
      if path.has(F64.infinity()) {
        expect distance == F64.infinity()
        continue
      }

      // Each sum on the way may lose a last digit.
      expect -miss_of(distance, path) <= F64(rows.size) * F64.epsilon() * distance

      // A shortened distance is the largest float that its triangles allow.
      if a == b or distance == min(rows[a][b], rows[b][a]) { continue }
      larger = distance.nextafter(F64.infinity())
      expect positions(rows.size)
        .any(c => c != a and c != b and miss_of(larger, [row[c], repaired[c][b]]) > 0.0)
    }
  }
}

test "repaired floats are shortest paths in exact arithmetic" {
  expect_float_repair(float_sample(each(0..500), 9).rows().map(row => row.map(d => d.abs())))
}

test "repaired floats are shortest paths where legs differ widely in size, or are out of reach" {
  var rng = random.new(u32(each(0..40)))
  (spread, reach) = (1 + rng.below(60), 0.05 + rng.float())
  expect_float_repair(List.filled_by(16, _ => List.filled_by(16, _ => {
    if rng.float() < reach { rng.float() * 0.5.powi(rng.below(spread)) } else { F64.infinity() }
  })))
}

test "if nonnegativity holds within the tolerance, the paths count negative distances as zero" {
  sample = noisy_sample(each(0..500))
  repaired = sample.examine().repaired
  expect (repaired is not none) == model_of(sample).has([:nonnegativity])
  if repaired is some(paths) {
    expect_repair_of(sample.rows().map(row => row.map(d => max(d, 0.0))), paths.rows)
  }
}

test "a path that's too long for a float is held at the largest one" {
  largest = F64.max_value()
  expect three(largest, largest, F64.infinity()).repaired().rows[0][2] == largest
}
