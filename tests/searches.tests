// The searches on the user's own distances.

import examiner { Distance, Options, Searches, Share, Table, Tolerance }
import ./model { model_of }
import ./samples { Sample, Small, one_each, searched_sample, squared_difference, three }

fn squares() -> Table<Int> { examiner.measure([0, 1, 3, 6, 10], squared_difference) }

// The wrong searches, the lost neighbors and the skipped distances, each with its total.
fn figures<D: Distance>(searches: Searches<D>) -> List<(Int, Int)> {
  [searches.wrong_searches, searches.lost_neighbors, searches.skipped_distances].map(
    share => (Int(share.count), Int(share.total))
  )
}

// The query of each listed search, and the neighbors that it loses.
fn losses<D: Distance>(searches: Searches<D>) -> List<(Int, List<Int>)> {
  searches.worst.map(search => (Int(search.query), search.lost.map(skip => Int(skip.neighbor))))
}

test "squared differences lose three of five nearest neighbors" {
  searches = squares().searches(one_each)
  expect searches.pivots == [0]
  expect figures(searches) == [(3, 5), (3, 5), (12, 20)]
  expect searches.skipped_distances.percentage() == 60
  expect losses(searches) == [(2, [1]), (3, [2]), (4, [3])]
  expect searches.worst.map(search => search.radius) == [4, 9, 16]
}

test "a tie counts as a neighbor, and the searches that lose most are listed first" {
  options = Options { ..one_each, neighbor_count: 2 }
  searches = squares().searches(options)
  expect figures(searches) == [(4, 5), (6, 11), (11, 20)]
  expect losses(searches) == [(3, [2, 4]), (4, [2, 3]), (1, [2]), (2, [3])]

  shortened = squares().searches(Options { ..options, worst_count: 1 })
  expect figures(shortened) == figures(searches) and losses(shortened) == [(3, [2, 4])]
}

test "by default there are 5 neighbors and 8 pivots, and a pivot is never skipped" {
  expect squares().searches().pivots == [0, 1, 2, 3, 4]
  expect figures(squares().searches()) == [(0, 5), (0, 20), (0, 20)]

  powers = examiner.measure(List.filled_by(10, at => 3.pow(at)), squared_difference).searches()
  expect powers.pivots.size == 8 and powers.lost_neighbors.total == 10 * 5
}

test "a copy isn't a second pivot, but it is a neighbor" {
  searches = examiner
    .measure([0, 0, 2, 4, 9], (a, b) => (a - b).abs())
    .searches(Options { ..one_each, pivot_count: 2 })
  expect searches.pivots == [0, 2]
  expect figures(searches) == [(0, 5), (0, 7), (7, 20)]
  expect searches.skipped_distances.percentage() == 35
}

test "whole numbers are searched exactly, however large they are" {
  long = 2.pow(62)
  expect losses(three(long, 1, long + 2).searches(one_each)) == [(1, [2]), (2, [1])]
  expect three(long, 1, long + 1).searches(one_each).skipped_distances.count == 0
}

test "a float is only ruled out by more than the tolerance" {
  distances = three(2.0, 1.0, 3.000000000001)
  strict = Options { ..one_each, tolerance: Tolerance { relative: 0.0 } }
  expect distances.searches(one_each).skipped_distances.count == 0
  expect losses(distances.searches(strict)) == [(1, [2]), (2, [1])]
}

test "an empty sample has no search, and one item has a search with no neighbors" {
  size = each(0, 1)
  searches = examiner.measure(List.filled(size, 7), squared_difference).searches(one_each)
  expect figures(searches) == [(0, size), (0, 0), (0, 0)]
  expect searches.skipped_distances.percentage() is none
}

test "a percentage is rounded down" { expect Share { count: 199, total: 200 }.percentage() == 99 }

fn searches_of(sample: Sample) -> Searches<F64> {
  examiner.measure(sample.items, (a, b) => sample.distance(a, b)).searches(sample.options)
}

test "float searches agree with exact arithmetic" {
  sample = searched_sample(each(0..3000))
  (searches, size) = (searches_of(sample), sample.items.size)
  expected = model_of(sample).searches(sample.options)
  wrong = expected.filter(search => not search.lost().is_empty())
  expect searches.pivots.map(pivot => Int(pivot)) == model_of(sample).pivots(sample.options)
  expect figures(searches) == [
    (wrong.size, size),
    (wrong.sum(search => search.lost().size), expected.sum(search => search.neighbors.size)),
    (expected.sum(search => search.skips.size), size * (size - 1)),
  ]

  ranked = wrong.sorted_by(search => (-search.lost().size, search.query))
  expect searches.worst.size == min(ranked.size, sample.options.worst_count)
  for rank, search in searches.worst {
    expect search.query == ranked[rank].query and search.radius == ranked[rank].radius
    expect search.lost.map(skip => (Int(skip.neighbor), Int(skip.pivot))) == ranked[rank].lost()
  }
}

test "no neighbor is lost if the triangles hold, even just within the tolerance" {
  sample = searched_sample(each(0..3000))
  if model_of(sample).has([:triangles]) { expect searches_of(sample).lost_neighbors.count == 0 }
}

type Few = Int where 1 <= it <= 3

test "whole numbers are searched as small floats are" (grid: [[Small; 6]; 6], counts: [Few; 2]) {
  items = [0, 1, 0, 2, 3, 4, 5]
  options = Options { neighbor_count: counts[0], pivot_count: counts[1] }
  whole = examiner.measure(items, (a, b) => Int(grid[a][b])).searches(options)
  floats = examiner.measure(items, (a, b) => F64(grid[a][b])).searches(options)
  expect figures(whole) == figures(floats) and losses(whole) == losses(floats)
}
