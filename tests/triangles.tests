import examiner { Leg, Options, Table, Triangle }
import ./samples { Count, Small, corner, mirrored, small_rows, strict, three, two }

test "squared differences break the triangle inequality, and the best detour is shown" {
  findings = examiner.measure([0, 1, 5, 10], (a, b) => (a - b) * (a - b)).check()
  expect not findings.is_pseudometric() and findings.triangles.broken_pairs == 3
  expect findings.triangles.worst[0] == Triangle {
    direct: Leg { from: 0, to: 3, distance: 100 },
    first: Leg { from: 0, to: 2, distance: 25 },
    second: Leg { from: 2, to: 3, distance: 25 },
  }
}

test "the verdicts step from pseudometric to metric to ultrametric" {
  expect three(0, 3, 3).check().is_pseudometric() and not three(0, 3, 3).check().is_metric()
  expect three(2, 3, 5).check().is_metric() and not three(2, 3, 5).check().is_ultrametric()
  expect three(2, 3, 3).check().is_ultrametric()
}

test "a table that only passes the hierarchy check isn't an ultrametric" {
  lopsided = two(1, 2)
  above_zero = Table<Int>.from_rows([[1]])
  for distances in [lopsided, above_zero, three(-1, -1, -1), three(0, 3, 3)] {
    findings = distances.check()
    expect findings.hierarchy.holds() and not findings.is_ultrametric()
  }
}

test "a triangle that's broken by one is found where floats would lose it" {
  half = 1 << 61
  expect three(half, half, 2 * half).check().triangles.verdict() == :holds
  expect three(half, half, 2 * half + 1).check().triangles.verdict() == :broken
}

test "a detour may be too long or too short for an Int" {
  (low, high) = (Int.min_value(), Int.max_value())
  expect three(high, high, high).check().is_ultrametric()
  expect three(low, low, low).check().triangles.broken_pairs == 3
}

test "points on a line only miss by rounding" {
  line = examiner.measure(List.filled_by(20, i => F64(i) / 10.0), (a, b) => (a - b).abs())
  expect line.check().triangles.verdict() == :holds_within_tolerance
  expect line.check(strict).triangles.verdict() == :broken
}

test "an infinite distance is broken by any finite detour" {
  far = F64.infinity()
  expect three(1.0, far, far).check().is_ultrametric()
  expect three(F64.max_value(), F64.max_value(), far).check().triangles.verdict() == :broken
}

// Each broken pair and how far it misses, worst first, by trying every triple.
fn misses_of_every_triple(
  rows: [List<Int>],
  limit: fn(i128, i128) -> i128,
) -> List<(Int, Int, i128)> {
  var misses = List<(Int, Int, i128)>()
  for a in 0..rows.size {
    for c in a + 1..rows.size {
      var most: i128 = 0
      for b in 0..rows.size {
        if b == a or b == c { continue }
        most = max(most, rows[a][c] - limit(rows[a][b], rows[b][c]))
        most = max(most, rows[c][a] - limit(rows[c][b], rows[b][a]))
      }

      if most > 0 { misses.push((a, c, most)) }
    }
  }

  misses.sorted_by(miss => -miss.2)
}

fn expect_every_miss_found(rows: List<List<Int>>, worst_count: examiner.WorstCount) {
  findings = Table<Int>.from_rows(rows).check(Options { worst_count })
  for (finding, is_sum) in [(findings.triangles, true), (findings.hierarchy, false)] {
    expected = misses_of_every_triple(rows, (x, y) => if is_sum { x + y } else { max(x, y) })
    listed = finding.worst.map(Triangle { direct, first, second } => {
      (x, y) = (i128(first.distance), i128(second.distance))
      excess = direct.distance - if is_sum { x + y } else { max(x, y) }
      (Int(min(direct.from, direct.to)), Int(max(direct.from, direct.to)), excess)
    })

    expect finding.broken_pairs == expected.size and finding.tolerated_pairs == 0
    expect listed == expected.first_items(worst_count)
  }
}

test "the triangles and hierarchy of small distances agree with a model" (
  grid: [[Small; 6]; 6],
  size: Count,
  listed: Count,
) {
  expect_every_miss_found(small_rows(grid, size), listed + 1)
  expect_every_miss_found(mirrored(small_rows(grid, size)), listed + 1)
}

test "the triangles and hierarchy of any whole numbers agree with a model" (
  grid: [[Int; 6]; 6],
  size: Count,
) {
  expect_every_miss_found(corner(grid, size), Int.max_value())
}

test "floats that are small whole numbers get the same findings" (grid: [[Small; 6]; 6]) {
  whole = Table<Int>.from_rows(small_rows(grid, 6)).check()
  floats = examiner.measure([0, 1, 2, 3, 4, 5], (a, b) => F64(grid[a][b])).check()
  for (left, right) in [(whole.triangles, floats.triangles), (whole.hierarchy, floats.hierarchy)] {
    expect left.broken_pairs == right.broken_pairs
    expect "{left.worst}" == "{right.worst}"
  }
}
