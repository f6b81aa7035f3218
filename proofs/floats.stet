// The rules for floats. A claim's floats round as the code's do, so the true sum of two legs is out
// of its reach. `plus` stands for that sum, and the tests hold it to exact arithmetic.

part of proved

// Each violation that's shown has the table's own distances, and misses by more than the tolerance.
pub fn float_violations_are_real(distances: Table<F64>, options: Options) -> Findings<F64> {
  spec tolerance = options.tolerance
  claim is_backed(result.nonnegativity) and is_backed(result.identity)
  claim is_backed(result.separation) and is_backed(result.symmetry)
  claim is_backed(result.triangles) and is_backed(result.hierarchy)
  claim every leg in result.nonnegativity.worst {
    is_measured(distances, leg) and exceeds(0.0, leg.distance, tolerance)
  }

  claim every leg in result.identity.worst {
    is_measured(distances, leg)
      and distances.is_same(leg.from, leg.to)
      and not is_near_zero(leg.distance, tolerance)
  }

  claim every leg in result.separation.worst {
    is_measured(distances, leg)
      and not distances.is_same(leg.from, leg.to)
      and is_near_zero(leg.distance, tolerance)
  }

  claim every pair in result.symmetry.worst {
    is_measured(distances, pair.there)
      and is_measured(distances, pair.back)
      and pair.there.from == pair.back.to
      and pair.there.to == pair.back.from
      and exceeds(pair.there.distance, pair.back.distance, tolerance)
  }

  claim every found in result.triangles.worst {
    is_triangle(distances, found)
      and exceeds(
        found.direct.distance,
        Distance.plus(found.first.distance, found.second.distance),
        tolerance,
      )
  }

  claim every found in result.hierarchy.worst {
    is_triangle(distances, found)
      and exceeds(
        found.direct.distance,
        max(found.first.distance, found.second.distance),
        tolerance,
      )
  }

  distances.examine(options).findings
}

// The verdict `:holds` owes nothing to the tolerance.
pub fn floats_hold_exactly(distances: Table<F64>, options: Options) -> Findings<F64> {
  spec d = distances.rows
  claim (result.nonnegativity.verdict() == :holds) == is_nonnegative(d)
  claim (result.identity.verdict() == :holds) == has_identity(distances)
  claim (result.symmetry.verdict() == :holds) == is_symmetric(d)
  claim if result.separation.holds() { has_separation(distances) }
  claim if result.triangles.verdict() == :holds { obeys_float_triangles(d) }
  claim if result.hierarchy.verdict() == :holds { obeys_hierarchy(d) }

  distances.examine(options).findings
}

// A property is only said to hold at all if no items miss it by more than the tolerance.
pub fn no_float_is_excused(distances: Table<F64>, options: Options) -> Findings<F64> {
  spec d = distances.rows
  spec tolerance = options.tolerance
  claim every a in 0..d.size {
    every b in 0..d.size {
      not (result.nonnegativity.holds() and exceeds(0.0, d[a][b], tolerance))
    }
  }

  claim every a in 0..d.size {
    every b in 0..d.size {
      if distances.is_same(a, b) {
        not result.identity.holds() or is_near_zero(d[a][b], tolerance)
      } else {
        not result.separation.holds() or not is_near_zero(d[a][b], tolerance)
      }
    }
  }

  claim every a in 0..d.size {
    every b in 0..d.size {
      not (result.symmetry.holds() and exceeds(d[a][b], d[b][a], tolerance))
    }
  }

  claim if result.triangles.holds() {
    every a in 0..d.size {
      every b in 0..d.size {
        every c in 0..d.size {
          not (are_distinct(a, b, c)
            and exceeds(d[a][c], Distance.plus(d[a][b], d[b][c]), tolerance))
        }
      }
    }
  }

  claim if result.hierarchy.holds() {
    every a in 0..d.size {
      every b in 0..d.size {
        every c in 0..d.size {
          not (are_distinct(a, b, c) and exceeds(d[a][c], longer(d[a][b], d[b][c]), tolerance))
        }
      }
    }
  }

  distances.examine(options).findings
}

// The bound that skips a neighbor is wrong by more than the tolerance.
// The two orders of its sum are equal, and naming both saves proving that again.
pub fn float_skip_is_real(distances: Table<F64>, options: Options) -> Report<F64> {
  claim (result.skipped_neighbor is none) == result.findings.triangles.holds()
  claim if result.skipped_neighbor is some(skip) {
    joins_pivot(distances, skip)
      and is_wanted(distances, skip)
      and (exceeds(
        skip.far.distance,
        Distance.plus(skip.near.distance, skip.radius),
        options.tolerance,
      )
        or exceeds(
          skip.far.distance,
          Distance.plus(skip.radius, skip.near.distance),
          options.tolerance,
        ))
  }

  distances.examine(options)
}

// The user's own search makes the skip, though it subtracts in floats. The one exception is a
// search by radius, made from a worst triangle that gives no such search. That such a triangle has
// a negative leg rests on a subtraction being exact, which the prover can't follow, so it's tested.
pub fn float_skip_survives_rounding(distances: Table<F64>, options: Options) -> Report<F64> {
  claim if result.skipped_neighbor is some(skip) {
    skip.far.distance - skip.near.distance > skip.radius
      or (skip.returned_instead is none
        and result.findings.triangles.worst.first() is some(worst)
        and gives_no_search(worst.first.distance, worst.second.distance, worst.direct.distance))
  }

  distances.examine(options)
}

// The report's words warn of a skip that doesn't survive rounding, so this says what that means.
pub proof fn survival_is_as_documented(skip: SkippedNeighbor<F64>) {
  claim skip.survives_rounding() == (skip.far.distance - skip.near.distance > skip.radius)
}

// Floats get a repair exactly when the report says that nonnegativity holds. It raises nothing but
// a tolerated negative distance, to zero, and obeys every triangle when the user adds its legs with
// `+`.
pub fn float_repair_is_sound(distances: Table<F64>, options: Options) -> Table<F64>? {
  spec d = distances.rows
  claim (result is not none) == distances.check(options).nonnegativity.holds()
  claim (result is not none) == every a in 0..d.size {
    every b in 0..d.size { not exceeds(0.0, d[a][b], options.tolerance) }
  }

  claim if result is some(repaired) {
    r = repaired.rows
    repaired.has_items_of(distances) and every a in 0..d.size {
      r[a][a] == 0.0 and every b in 0..d.size {
        r[a][b] == r[b][a]
          and if d[a][b] < 0.0 { r[a][b] == 0.0 } else { 0.0 <= r[a][b] <= d[a][b] }
      }
    }
  }

  claim if result is some(repaired) { obeys_float_triangles(repaired.rows) }

  distances.examine(options).repaired
}

// The laws above share `is_tolerably_above` with the code, so this says what it allows.
pub proof fn tolerance_is_as_documented(distance: F64, limit: F64, tolerance: Tolerance) {
  spec miss = distance - limit
  claim exceeds(distance, limit, tolerance)
    == (distance > limit
      and (miss == F64.infinity()
        or miss > tolerance.absolute + tolerance.relative * distance.abs()))
}

// Below zero, that comes to `absolute` alone.
pub proof fn only_absolute_excuses_a_negative(distance: F64, tolerance: Tolerance) {
  claim exceeds(0.0, distance, tolerance) == (distance < -tolerance.absolute)
}

spec fn exceeds(distance: F64, limit: F64, tolerance: Tolerance) -> Bool {
  distance > limit and not Distance.is_tolerably_above(distance, limit, tolerance)
}

spec fn gives_no_search(first: F64, second: F64, direct: F64) -> Bool {
  not (direct - second > first) and not (direct - first > second)
}

spec fn obeys_float_triangles(d: [List<F64>]) -> Bool {
  every a in 0..d.size {
    every b in 0..d.size {
      every c in 0..d.size { not are_distinct(a, b, c) or d[a][c] <= d[a][b] + d[b][c] }
    }
  }
}

spec fn is_near_zero(distance: F64, tolerance: Tolerance) -> Bool {
  not exceeds(distance, 0.0, tolerance) and not exceeds(0.0, distance, tolerance)
}

// The prover only matches this with the code's `max` if it's generic too.
spec fn longer<D: Distance>(first: D, second: D) -> D { max(first, second) }
