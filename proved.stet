// This file is only here for its proofs. It states the package's rules for whole numbers in plain
// arithmetic, which is exact in a claim, and uses none of the package's own arithmetic to do so.
// Its parts have the rules for floats, for recommendations and for searches.

part proofs/floats
part proofs/remedies
part proofs/searches

import ./examiner {
  Adjustment, Distance, Finding, Findings, Leg, Options, Report, Searches, SkippedNeighbor, Table,
  Tolerance, Trial, Triangle, WrongSearch,
}

// The report is that of a table which has the function's own distances, and knows which items are
// copies. So the laws below, which begin at a table, hold for a sample too.
pub fn sample_is_measured(
  items: [Text],
  distance: pure fn(Text, Text) -> Int,
  options: Options,
) -> Report<Int> {
  claim succeeds and identical(result, result.measured.examine(options))
  claim succeeds and result.measured.rows.size == items.size and every a in 0..items.size {
    every b in 0..items.size {
      result.measured.rows[a][b] == distance(items[a], items[b])
        and result.measured.is_same(a, b) == (items[a] == items[b])
    }
  }

  examiner.examine(items, distance, options)
}

// The same goes for floats, unless a distance is NaN or negative infinity. An item may be NaN, and
// then it's a copy only of itself.
pub fn floats_are_measured(
  items: [F64],
  distance: pure fn(F64, F64) -> F64,
  options: Options,
) -> Report<F64> {
  claim succeeds == every a in 0..items.size {
    every b in 0..items.size { distance(items[a], items[b]) > -F64.infinity() }
  }

  claim if succeeds { identical(result, result.measured.examine(options)) }
  claim if succeeds {
    result.measured.rows.size == items.size and every a in 0..items.size {
      every b in 0..items.size {
        result.measured.rows[a][b] == distance(items[a], items[b])
          and result.measured.is_same(a, b) == (a == b or items[a] == items[b])
      }
    }
  }

  examiner.examine(items, distance, options)
}

// A property is only called broken with a violation to show, and each one that's shown is real.
pub fn violations_are_real(distances: Table<Int>, options: Options) -> Findings<Int> {
  claim is_backed(result.nonnegativity) and is_backed(result.identity)
  claim is_backed(result.separation) and is_backed(result.symmetry)
  claim is_backed(result.triangles) and is_backed(result.hierarchy)
  claim every leg in result.nonnegativity.worst { is_measured(distances, leg) and leg.distance < 0 }
  claim every leg in result.identity.worst {
    is_measured(distances, leg) and distances.is_same(leg.from, leg.to) and leg.distance != 0
  }

  claim every leg in result.separation.worst {
    is_measured(distances, leg) and not distances.is_same(leg.from, leg.to) and leg.distance == 0
  }

  claim every pair in result.symmetry.worst {
    is_measured(distances, pair.there)
      and is_measured(distances, pair.back)
      and pair.there.from == pair.back.to
      and pair.there.to == pair.back.from
      and pair.there.distance > pair.back.distance
  }

  claim every found in result.triangles.worst {
    is_triangle(distances, found)
      and found.direct.distance > found.first.distance + found.second.distance
  }

  claim every found in result.hierarchy.worst {
    is_triangle(distances, found)
      and found.direct.distance > max(found.first.distance, found.second.distance)
  }

  distances.examine(options).findings
}

// The verdict that a user reads is `:holds` if the property holds, and `:broken` if it doesn't,
// whatever tolerance is asked for.
pub fn verdicts_are_exact(distances: Table<Int>, options: Options) -> Findings<Int> {
  spec d = distances.rows
  claim says(result.nonnegativity, is_nonnegative(d))
  claim says(result.identity, has_identity(distances))
  claim says(result.separation, has_separation(distances))
  claim says(result.symmetry, is_symmetric(d))
  claim says(result.triangles, obeys_triangles(d))
  claim says(result.hierarchy, obeys_hierarchy(d))
  claim result.is_pseudometric() == is_pseudometric(distances)
  claim result.is_metric() == (is_pseudometric(distances) and has_separation(distances))
  claim result.is_ultrametric()
    == (is_pseudometric(distances) and has_separation(distances) and obeys_hierarchy(d))

  distances.examine(options).findings
}

// Nonnegative distances always get a repair, which obeys every triangle and increases nothing.
pub fn repair_is_sound(distances: Table<Int>, options: Options) -> Table<Int>? {
  spec d = distances.rows
  spec n = distances.rows.size
  claim (result is not none) == every a in 0..n {
    every b in 0..n { d[a][b] >= 0 }
  }

  claim if result is some(repaired) { is_pseudometric_below(repaired.rows, d) }

  // It shortens nothing needlessly, since no other such table has a larger distance anywhere.
  claim if result is some(repaired) {
    every rival: Table<Int> {
      if is_pseudometric_below(rival.rows, d) { is_pseudometric_below(rival.rows, repaired.rows) }
    }
  }

  distances.examine(options).repaired
}

// A skipped neighbor is shown whenever a triangle is broken, and skipping it gives a wrong answer.
pub fn skip_is_real(distances: Table<Int>, options: Options) -> Report<Int> {
  claim (result.skipped_neighbor is none) == result.findings.triangles.holds()
  claim if result.skipped_neighbor is some(skip) {
    joins_pivot(distances, skip)
      and is_wanted(distances, skip)
      and skip.far.distance - skip.near.distance > skip.radius
  }

  distances.examine(options)
}

// If pruning can lose any query's nearest neighbor, then that's the harm that is shown, for the
// first such query.
pub fn lost_neighbor_is_shown(distances: Table<Int>, options: Options) -> SkippedNeighbor<Int>? {
  spec n = distances.rows.size
  claim every query in 0..n {
    every neighbor in 0..n {
      every runner_up in 0..n {
        every pivot in 0..n {
          if is_lost(distances.rows, query, neighbor, runner_up, pivot) {
            result is some(skip) and skip.returned_instead is not none and skip.query <= query
          }
        }
      }
    }
  }

  distances.examine(options).skipped_neighbor
}

spec fn says<Violation: Plain>(finding: Finding<Violation>, is_true: Bool) -> Bool {
  finding.holds() == is_true and finding.verdict() == if is_true { :holds } else { :broken }
}

spec fn is_nonnegative<D: Distance>(d: [List<D>]) -> Bool {
  every a in 0..d.size {
    every b in 0..d.size { d[a][b] >= 0 }
  }
}

spec fn has_identity<D: Distance>(distances: Table<D>) -> Bool {
  d = distances.rows
  every a in 0..d.size {
    d[a][a] == 0 and every b in 0..d.size { not distances.is_same(a, b) or d[a][b] == 0 }
  }
}

spec fn has_separation<D: Distance>(distances: Table<D>) -> Bool {
  d = distances.rows
  every a in 0..d.size {
    every b in 0..d.size { distances.is_same(a, b) or d[a][b] != 0 }
  }
}

spec fn is_symmetric<D: Distance>(d: [List<D>]) -> Bool {
  every a in 0..d.size {
    every b in 0..d.size { d[a][b] == d[b][a] }
  }
}

spec fn obeys_triangles(d: [List<Int>]) -> Bool {
  every a in 0..d.size {
    every b in 0..d.size {
      every c in 0..d.size { not are_distinct(a, b, c) or d[a][c] <= d[a][b] + d[b][c] }
    }
  }
}

spec fn obeys_hierarchy<D: Distance>(d: [List<D>]) -> Bool {
  every a in 0..d.size {
    every b in 0..d.size {
      every c in 0..d.size {
        not are_distinct(a, b, c) or d[a][c] <= max(d[a][b], d[b][c])
      }
    }
  }
}

// Here the three corners of a triangle needn't be different.
spec fn is_pseudometric(distances: Table<Int>) -> Bool {
  has_identity(distances) and is_pseudometric_below(distances.rows, distances.rows)
}

spec fn is_backed<Violation: Plain>(finding: Finding<Violation>) -> Bool {
  finding.holds() or finding.worst.size > 0
}

spec fn is_measured<D: Distance>(distances: Table<D>, leg: Leg<D>) -> Bool {
  leg.from < distances.rows.size
    and leg.to < distances.rows[leg.from].size
    and identical(leg.distance, distances.rows[leg.from][leg.to])
}

spec fn is_triangle<D: Distance>(distances: Table<D>, found: Triangle<D>) -> Bool {
  is_measured(distances, found.direct)
    and is_measured(distances, found.first)
    and is_measured(distances, found.second)
    and found.first.from == found.direct.from
    and found.first.to == found.second.from
    and found.second.to == found.direct.to
    and are_distinct(found.direct.from, found.first.to, found.direct.to)
}

spec fn are_distinct(a: Int, b: Int, c: Int) -> Bool { a != b and b != c and a != c }

spec fn is_pseudometric_below(r: [List<Int>], d: [List<Int>]) -> Bool {
  n = d.size
  r.size == n and (every a in 0..n { r[a].size == n and d[a].size == n }) and every a in 0..n {
    r[a][a] == 0 and every b in 0..n {
      0 <= r[a][b] <= d[a][b]
        and r[a][b] == r[b][a]
        and every c in 0..n { r[a][c] <= r[a][b] + r[b][c] }
    }
  }
}

// The search should have found the neighbor.
spec fn is_wanted<D: Distance>(distances: Table<D>, skip: SkippedNeighbor<D>) -> Bool {
  is_measured(distances, Leg { from: skip.query, to: skip.neighbor, distance: skip.distance })
    and skip.distance <= skip.radius
    and if skip.returned_instead is some(wrong) {
      is_measured(distances, Leg { from: skip.query, to: wrong, distance: skip.radius })
        and wrong != skip.query
        and skip.distance < skip.radius
        and every other, distance in distances.rows[skip.query] {
          other == skip.query or other == skip.neighbor or distance >= skip.radius
        }
    } else {
      true
    }
}

// The two legs of the bound join the pivot to the query and the neighbor.
spec fn joins_pivot<D: Distance>(distances: Table<D>, skip: SkippedNeighbor<D>) -> Bool {
  ends = (skip.far.from, skip.far.to, skip.near.from, skip.near.to)
  are_distinct(skip.query, skip.neighbor, skip.pivot)
    and is_measured(distances, skip.far)
    and is_measured(distances, skip.near)
    and (ends == (skip.query, skip.pivot, skip.neighbor, skip.pivot)
      or ends == (skip.pivot, skip.neighbor, skip.pivot, skip.query))
}

spec fn is_lost(d: [List<Int>], query: Int, neighbor: Int, runner_up: Int, pivot: Int) -> Bool {
  radius = d[query][runner_up]
  are_distinct(query, neighbor, pivot)
    and runner_up != query
    and d[query][neighbor] < radius
    and (every other in 0..d.size {
      other == query or other == neighbor or d[query][other] >= radius
    })
    and max(d[query][pivot] - d[neighbor][pivot], d[pivot][neighbor] - d[pivot][query]) > radius
}
