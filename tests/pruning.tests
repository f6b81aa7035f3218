import examiner { Leg, SkippedNeighbor, Table, Tolerance, Triangle }
import random
import ./model { judge }
import ./reading { TriangleHarm, pruning_in, triangle_harm_in, words_by_position }
import ./samples {
  Count, Small, barely_broken, float_or_rounded_sample, mirrored, positions, small_rows, strict,
  three,
}

test "a search by squared differences returns the wrong nearest neighbor" {
  expect examiner.examine([0, 1, -2, 10], (a, b) => (a - b) * (a - b)).skipped_neighbor
    == SkippedNeighbor {
      query: 0,
      neighbor: 1,
      pivot: 2,
      distance: 1,
      radius: 4,
      far: Leg { from: 2, to: 1, distance: 9 },
      near: Leg { from: 2, to: 0, distance: 4 },
      returned_instead: 2,
    }
}

test "if no nearest neighbor is lost, a search by radius shows the harm" {
  expect three(1, 1, 3).examine().skipped_neighbor == SkippedNeighbor {
    query: 0,
    neighbor: 1,
    pivot: 2,
    distance: 1,
    radius: 1,
    far: Leg { from: 0, to: 2, distance: 3 },
    near: Leg { from: 1, to: 2, distance: 1 },
    returned_instead: none,
  }
}

test "the search by radius is made from the worst triangle" {
  ring = Table<Int>.from_rows([[0, 1, 3, 1], [1, 0, 1, 4], [3, 1, 0, 1], [1, 4, 1, 0]])
  expect ring.examine().skipped_neighbor?.far == Leg { from: 1, to: 3, distance: 4 }
}

test "nothing is skipped if the triangles hold, even just within the tolerance" {
  expect three(1, 1, 2).examine().skipped_neighbor is none
  expect three(1.0, 1.0, 2.0 + 1e-12).examine().skipped_neighbor is none
}

test "a nearest neighbor can be lost to the distances to a pivot, or to those from it" {
  to_pivot = Table<Int>.from_rows([[0, 1, 2, 9], [9, 0, 9, 1], [9, 9, 0, 9], [9, 9, 9, 0]])
  from_pivot = Table<Int>.from_rows([[0, 1, 2, 9], [9, 0, 9, 9], [9, 9, 0, 9], [1, 9, 9, 0]])
  for (distances, far) in [(to_pivot, (0, 3)), (from_pivot, (3, 1))] {
    skip = distances.examine().skipped_neighbor else panic("a triangle is broken")
    expect (skip.query, skip.neighbor, skip.pivot, skip.returned_instead) == (0, 1, 3, some(2))
    expect (skip.far.from, skip.far.to) == far
  }
}

test "a neighbor that's only lost to rounding is passed over for a real skip" {
  (rounded, broken) = (three(1.0, 1.0 + 1e-12, 2.0 + 3e-12), three(1.0, 1.0, 3.0))
  distances = examiner.measure([0, 1, 2, 3, 4, 5], (a, b) => match (a / 3, b / 3) {
    (0, 0) => rounded.rows[a][b]
    (1, 1) => broken.rows[a - 3][b - 3]
    else => 100.0
  })

  expect distances.examine(strict).skipped_neighbor?.query == 1
  expect distances.examine().skipped_neighbor?.query == 3
}

// The textbook test for a symmetric distance.
fn is_ruled_out(rows: [List<Int>], query: Int, pivot: Int, item: Int, radius: Int) -> Bool {
  (rows[query][pivot] - rows[item][pivot]).abs() > radius
}

// Starts from `first`, and prunes the other items by the pivot.
fn search_nearest(rows: [List<Int>], query: Int, pivot: Int, first: Int) -> Int {
  var best = first
  for item in 0..rows.size {
    if item == query or is_ruled_out(rows, query, pivot, item, rows[query][best]) { continue }
    if rows[query][item] < rows[query][best] { best = item }
  }

  best
}

test "a real search gives the wrong answer that's reported" (grid: [[Small; 6]; 6], size: Count) {
  rows = mirrored(small_rows(grid, size))
  report = Table<Int>.from_rows(rows).examine()
  expect (report.skipped_neighbor is none) == report.findings.triangles.holds()

  skip = report.skipped_neighbor else return
  expect rows[skip.query][skip.neighbor] <= skip.radius
  expect is_ruled_out(rows, skip.query, skip.pivot, skip.neighbor, skip.radius)

  wrong = skip.returned_instead else return
  expect search_nearest(rows, skip.query, skip.pivot, wrong) == wrong
  expect rows[skip.query][skip.neighbor] < rows[skip.query][wrong]
}

test "floats that are small whole numbers lose the same neighbor" (grid: [[Small; 6]; 6]) {
  items = [0, 1, 2, 3, 4, 5]
  whole = examiner.examine(items, (a, b) => Int(grid[a][b])).skipped_neighbor
  floats = examiner.examine(items, (a, b) => F64(grid[a][b])).skipped_neighbor
  expect whole.map(
    skip => (skip.query, skip.neighbor, skip.pivot, F64(skip.radius), skip.returned_instead)
  )
    == floats.map(
      skip => (skip.query, skip.neighbor, skip.pivot, skip.radius, skip.returned_instead)
    )
}

// The far and near distances of the two bounds that a pivot gives.
fn bounds(rows: [List<F64>], query: Int, neighbor: Int, pivot: Int) -> List<(F64, F64)> {
  [(rows[query][pivot], rows[neighbor][pivot]), (rows[pivot][neighbor], rows[pivot][query])]
}

fn loses_nearest(rows: [List<F64>], query: Int, tolerance: Tolerance) -> Bool {
  others = positions(rows.size).filter(item => item != query)
  [nearest, runner_up, ..] = others.sorted_by(item => rows[query][item]) else return false
  radius = rows[query][runner_up]
  rows[query][nearest] < radius and others.any(pivot => {
    pivot != nearest and bounds(rows, query, nearest, pivot).any(((far, near)) => {
      far - near > radius and judge(far, [near, radius], tolerance) == :broken
    })
  })
}

test "a float skip is real in exact arithmetic, and is the first lost nearest neighbor" {
  sample = float_or_rounded_sample(each(0..2000))
  (rows, tolerance) = (sample.rows(), sample.options.tolerance)
  first_loser = List.filled_by(rows.size, query => loses_nearest(rows, query, tolerance)).find(true)
  skip = sample.examine().skipped_neighbor
  expect first_loser == if skip?.returned_instead is none { none } else { skip?.query }
  if skip is some(shown) {
    expect judge(shown.far.distance, [shown.near.distance, shown.radius], tolerance) == :broken
  }
}

test "the searches in the report's words skip their neighbors in floats, unless it warns" {
  sample = float_or_rounded_sample(each(0..2000))
  (rows, report) = (sample.rows(), sample.examine())
  text = words_by_position(report)
  skip = report.skipped_neighbor else return

  TriangleHarm { query, neighbor, pivot, radius, has_warning } =
    triangle_harm_in(text) else panic("a triangle is broken")
  expect rows[query][neighbor] <= radius
  is_skipped = bounds(rows, query, neighbor, pivot).any(((far, near)) => far - near > radius)
  expect is_skipped or has_warning

  Triangle { direct, first, second } = report.findings.triangles.worst[0]
  expect has_warning
    == (min(first.distance, second.distance) < 0.0
      and direct.distance - second.distance <= first.distance
      and direct.distance - first.distance <= second.distance)

  is_hidden = not (skip.far.distance - skip.near.distance > skip.radius)
  expect pruning_in(text)?.has_warning == is_hidden
  if is_hidden {
    expect has_warning and (skip.far, skip.near) == (direct, second)
  }
}

fn expect_skip_in_floats(first: F64, second: F64) {
  skip = barely_broken(first, second).examine(strict).skipped_neighbor else panic("it's broken")
  expect skip.far.distance - skip.near.distance > skip.radius
}

test "rounding can't hide a triangle that has no negative leg" (first: F64, second: F64) {
  if first.is_finite() and second.is_finite() { expect_skip_in_floats(first.abs(), second.abs()) }
}

test "rounding can't hide a triangle whose legs are near in size, or near a power of two" {
  var rng = random.new(u32(each(0..3000)))
  exponent = [-1074, -1060, -1022, 0, 1023][rng.below(5)]
  legs = List.filled_by(2, _ => {
    digits = [1.0, 2.0 - F64.epsilon(), 1.0 + F64.epsilon(), 1.0 + rng.float()][rng.below(4)]
    digits.ldexp(exponent - [0, 1, 2, 52, 53, 54][rng.below(6)])
  })

  expect_skip_in_floats(legs[0], legs[1])
}

test "if one leg's search rounds its bound away, the other leg's is shown" {
  expect 7.050000000000001 - 2.23 == 4.82 and 7.050000000000001 - 4.82 > 2.23

  distances = three(4.82, 2.23, 7.050000000000001)
  expect distances.examine().skipped_neighbor is none

  report = distances.examine(strict)
  expect report.skipped_neighbor == SkippedNeighbor {
    query: 1,
    neighbor: 2,
    pivot: 0,
    distance: 2.23,
    radius: 2.23,
    far: Leg { from: 0, to: 2, distance: 7.050000000000001 },
    near: Leg { from: 0, to: 1, distance: 4.82 },
    returned_instead: none,
  }

  expect report.describe(["a", "b", "c"])
    .contains("Harm: an index that prunes by a leaves c out of a search within 2.23 of b.\n")
}

test "a nearest neighbor isn't lost to a bound that rounds to the radius" {
  distances = Table<F64>.from_rows([
    [0.0, 4.0, 4.82, 7.050000000000001],
    [4.0, 0.0, 4.0, 2.23],
    [4.82, 4.0, 0.0, 4.0],
    [7.050000000000001, 2.23, 4.0, 0.0],
  ])

  skip = distances.examine(strict).skipped_neighbor else panic("a triangle is broken")
  expect skip.far.distance - skip.near.distance > skip.radius
}

test "if a negative leg leaves no search that floats would get wrong, the report says so" {
  distances = Table<F64>.from_rows([[0.0, 1.0, 1e-20], [5.0, 0.0, -1.0], [6.0, 5.0, 0.0]])
  text = distances.examine().describe(["a", "b", "c"])
  expect text.contains("leaves b out of a search within 1 of a, though rounding can hide it.\n")
  expect text.contains("as a lower bound, though rounding can hide it.\n")
}
