// The searches on the user's own distances.

import examiner { Distance, Options, Searches, Share, Table }
import ./model { model_of }
import ./reading { lines_under }
import ./samples {
  Small, no_tolerance, one_each, one_way_sample, positions, searched_sample, squared_difference,
  squares, three, two,
}

// The wrong searches, the lost neighbors and the skipped distances, each with its total.
fn shares<D: Distance>(searches: Searches<D>) -> List<(Int, Int)> {
  [searches.wrong_searches, searches.lost_neighbors, searches.skipped_distances].map(
    share => (Int(share.count), Int(share.total))
  )
}

// The query of each listed search, and the neighbors that it loses.
fn losses<D: Distance>(searches: Searches<D>) -> List<(Int, List<Int>)> {
  searches.worst.map(search => (Int(search.query), search.lost.map(skip => Int(skip.neighbor))))
}

test "squared differences lose three of five nearest neighbors" {
  searches = squares().searches(one_each)
  expect searches.pivots == [0]
  expect shares(searches) == [(3, 5), (3, 5), (12, 20)]
  expect searches.skipped_distances.percentage() == 60
  expect losses(searches) == [(2, [1]), (3, [2]), (4, [3])]
  expect searches.worst.map(search => search.radius) == [4, 9, 16]
}

test "a tie counts as a neighbor, and the searches that lose most are listed first" {
  options = Options { ..one_each, neighbor_count: 2 }
  searches = squares().searches(options)
  expect shares(searches) == [(4, 5), (6, 11), (11, 20)]
  expect losses(searches) == [(3, [2, 4]), (4, [2, 3]), (1, [2]), (2, [3])]

  shortened = squares().searches(Options { ..options, worst_count: 1 })
  expect shares(shortened) == shares(searches) and losses(shortened) == [(3, [2, 4])]
}

test "by default there are 5 neighbors and 8 pivots, and a pivot is never skipped" {
  expect squares().searches().pivots == [0, 1, 2, 3, 4]
  expect shares(squares().searches()) == [(0, 5), (0, 20), (0, 20)]

  powers = examiner.measure(List.filled_by(10, at => 3.pow(at)), squared_difference).searches()
  expect powers.pivots.size == 8 and powers.lost_neighbors.total == 10 * 5
}

test "a copy isn't a second pivot, but it is a neighbor" {
  searches = examiner
    .measure([0, 0, 2, 4, 9], (a, b) => (a - b).abs())
    .searches(Options { ..one_each, pivot_count: 2 })
  expect searches.pivots == [0, 2]
  expect shares(searches) == [(0, 5), (0, 7), (7, 20)]
  expect searches.skipped_distances.percentage() == 35
}

test "whole numbers are searched exactly, however large they are" {
  long = 2.pow(62)
  expect losses(three(long, 1, long + 2).searches(one_each)) == [(1, [2]), (2, [1])]
  expect three(long, 1, long + 1).searches(one_each).skipped_distances.count == 0
}

test "a float is only ruled out by more than the tolerance" {
  distances = three(2.0, 1.0, 3.000000000001)
  expect distances.searches(one_each).skipped_distances.count == 0
  expect losses(distances.searches(Options { ..one_each, tolerance: no_tolerance }))
    == [(1, [2]), (2, [1])]
}

test "an empty sample has no search, and one item has a search with no neighbors" {
  size = each(0, 1)
  searches = examiner.measure(List.filled(size, 7), squared_difference).searches(one_each)
  expect shares(searches) == [(0, size), (0, 0), (0, 0)]
  expect searches.skipped_distances.percentage() is none
}

test "a percentage is rounded down" { expect Share { count: 199, total: 200 }.percentage() == 99 }

test "float searches agree with exact arithmetic" {
  sample = searched_sample(each(0..3000))
  (searches, size) = (sample.measure().searches(sample.options), sample.items.size)
  expected = model_of(sample).searches(sample.options)
  wrong = expected.filter(search => not search.lost().is_empty())
  expect searches.pivots.map(pivot => Int(pivot)) == model_of(sample).pivots(sample.options)
  expect shares(searches) == [
    (wrong.size, size),
    (wrong.sum(search => search.lost().size), expected.sum(search => search.neighbors.size)),
    (expected.sum(search => search.skips.size), size * (size - 1)),
  ]

  ranked = wrong.sorted_by(search => (-search.lost().size, search.query))
  expect searches.worst.size == min(ranked.size, sample.options.worst_count)
  for rank, search in searches.worst {
    expect search.query == ranked[rank].query and search.radius == ranked[rank].radius
    expect search.lost.map(skip => (Int(skip.neighbor), Int(skip.pivot))) == ranked[rank].lost()
  }
}

test "no neighbor is lost if the triangles hold, even just within the tolerance" {
  sample = searched_sample(each(0..3000))
  if model_of(sample).has([:triangles]) {
    expect sample.measure().searches(sample.options).lost_neighbors.count == 0
  }
}

type Few = Int where 1 <= it <= 3

test "whole numbers are searched as small floats are" (grid: [[Small; 6]; 6], counts: [Few; 2]) {
  items = [0, 1, 0, 2, 3, 4, 5]
  options = Options { neighbor_count: counts[0], pivot_count: counts[1] }
  whole = examiner.measure(items, (a, b) => Int(grid[a][b])).searches(options)
  floats = examiner.measure(items, (a, b) => F64(grid[a][b])).searches(options)
  expect shares(whole) == shares(floats) and losses(whole) == losses(floats)
}

test "a report has its table's searches, and calls the function no more often for them" {
  var calls = 0
  report = examiner.examine([0, 1, 3, 6, 10], (a, b) => {
    calls += 1
    squared_difference(a, b)
  }, one_each)

  expect report.searches == squares().searches(one_each)
  expect calls == 5 * 5
}

// The lines of the report's section on searches.
fn search_lines<D: Distance>(distances: Table<D>, options: Options, names: [Int]) -> List<Text> {
  text = distances.examine(options).describe(names)
  lines_under("Searches", text) else panic("every report has that section")
}

test "the words under Searches give the figures, and then the worst searches" {
  expect search_lines(squares(), Options { ..one_each, neighbor_count: 2 }, [0, 1, 3, 6, 10]) == [
    "Pivots used: 1",
    "Wrong searches: 4 of 5",
    "Lost neighbors: 6 of 11",
    "Skipped distances: 11 of 20 (55%)",
    "A search within 16 of 6 loses 3 (ruled out by 0), 10 (ruled out by 0).",
    "A search within 49 of 10 loses 3 (ruled out by 0), 6 (ruled out by 0).",
    "A search within 4 of 1 loses 3 (ruled out by 0).",
    "A search within 9 of 3 loses 6 (ruled out by 0).",
  ]
}

test "a wrong search's line names three lost neighbors, and counts the rest" {
  (count, rest) = each((3, ""), (4, " and 1 more"), (5, " and 2 more"))
  items = [0] + List.filled_by(count + 1, at => 100 + at)
  options = Options { ..one_each, neighbor_count: count, worst_count: 1 }
  expect search_lines(examiner.measure(items, squared_difference), options, items)[4..] == [
    "A search within {count * count} of 100 loses "
      + "101 (ruled out by 0), 102 (ruled out by 0), 103 (ruled out by 0){rest}.",
  ]
}

test "Searches warns if a triangle is broken though no search is wrong" {
  expect search_lines(squares(), Options {}, [0, 1, 3, 6, 10]) == [
    "Pivots used: 5",
    "Wrong searches: 0 of 5",
    "Lost neighbors: 0 of 20",
    "Skipped distances: 0 of 20 (0%)",
    "A triangle is broken, so other searches can still lose a neighbor.",
  ]
}

test "Searches doesn't warn of a broken triangle if they hold, even just within the tolerance" {
  items = [0, 0, 2, 4, 9]
  line = examiner.measure(items, (a, b) => (a - b).abs())
  expect search_lines(line, Options { ..one_each, pivot_count: 2 }, items) == [
    "Pivots used: 2",
    "Wrong searches: 0 of 5",
    "Lost neighbors: 0 of 7",
    "Skipped distances: 7 of 20 (35%)",
  ]

  expect search_lines(three(2.0, 1.0, 3.000000000001), one_each, [1, 2, 3])[4..]
    == [tolerance_warning]
}

const symmetry_warning =
  "Symmetry is broken, so an index that keeps one direction can lose other neighbors."

const tolerance_warning =
  "Triangles hold only within the tolerance, so a search without it can lose a neighbor."

test "Searches warns if symmetry is broken, though no search is wrong" {
  steps = examiner.measure(positions(12), (a, b) => if a <= b { b - a } else { 2 * (a - b) })
  lines = search_lines(steps, Options {}, positions(12))
  expect lines[1] == "Wrong searches: 0 of 12" and lines[4..] == [symmetry_warning]
}

test "Searches warns if the triangles only hold within the tolerance" {
  tenths = examiner.measure(positions(30), (a, b) => (F64(a) / 10.0 - F64(b) / 10.0).abs())
  lines = search_lines(tenths, Options {}, positions(30))
  expect lines[1] == "Wrong searches: 0 of 30" and lines[4..] == [tolerance_warning]

  whole = examiner.measure(positions(30), (a, b) => (a - b).abs())
  expect search_lines(whole, Options {}, positions(30)).size == 4
}

test "an asymmetry within the tolerance gets no warning under Searches" {
  distances = two(0.1 + 0.2, 0.3)
  expect distances.examine()
    .describe([0, 1])
    .contains("\nSymmetry: holds, but for 1 pair within the tolerance\n")

  expect search_lines(distances, Options {}, [0, 1]).last() == "Skipped distances: 0 of 2 (0%)"
}

test "each warning that applies comes last, even after a wrong search" {
  rows: List<List<F64>> = [[0.0, 2.0, 3.000000000001], [2.0, 0.0, 1.0], [2.5, 1.0, 0.0]]
  expect search_lines(Table<F64>.from_rows(rows), one_each, positions(3))[4..]
    == [symmetry_warning, tolerance_warning]

  lopsided = examiner.measure([0, 1, 3], (a, b) => squared_difference(a, b) + max(a - b, 0))
  expect search_lines(lopsided, one_each, [0, 1, 3])[4..]
    == ["A search within 6 of 3 loses 1 (ruled out by 0).", symmetry_warning]
}

// Whether the usual index loses a neighbor, with any pivot and any radius. It keeps only each
// item's distance to the pivot, and compares the gap between two of those with the radius.
fn can_lose_neighbor(rows: [List<F64>]) -> Bool {
  items = positions(rows.size)
  items.any(query => items.any(item => items.any(pivot => {
    query != item
      and pivot != query
      and pivot != item
      and (rows[query][pivot] - rows[item][pivot]).abs() > rows[query][item]
  })))
}

test "if the usual index can lose a neighbor, the words show a wrong search or a warning" {
  seed = each(0..2000)
  sample = if seed < 1500 { searched_sample(seed) } else { one_way_sample(seed) }
  distances = sample.measure()
  lines = search_lines(
    distances,
    Options { ..sample.options, tries_transformations: false },
    sample.items,
  )

  // An asymmetry that's within the tolerance gets no warning.
  symmetry = model_of(sample).tally(:symmetry)
  if symmetry.misses.is_empty() and symmetry.tolerated_pairs > 0 { return }
  if can_lose_neighbor(distances.rows) { expect lines.size > 4 }
}

test "Searches gives no percentage for 0 of 0 distances" {
  items = List.filled(each(0, 1), 7)
  expect search_lines(examiner.measure(items, squared_difference), one_each, items) == [
    "Pivots used: {items.size}",
    "Wrong searches: 0 of {items.size}",
    "Lost neighbors: 0 of 0",
    "Skipped distances: 0 of 0",
  ]
}
