// The properties that are about three items at a time.

part of examiner

// Two ways from one item to another: directly, and in two legs by way of a third.
pub data Triangle<D: Distance> { direct: Leg<D>, first: Leg<D>, second: Leg<D> }

fn Triangle.longer_leg(self) -> D { max(@first.distance, @second.distance) }

// No detour is shorter than going directly.
fn Table.check_triangles(self, options: Options) -> Finding<Triangle<D>> {
  @survey_detours(options, (first, second) => first.plus(second))
}

// No distance is longer than both legs of a detour. This is the ultrametric inequality.
fn Table.check_hierarchy(self, options: Options) -> Finding<Triangle<D>> {
  @survey_detours(options, (first, second) => max(first, second).widened())
}

// Compares each pair's distance with the lowest limit that any detour's two legs set for it.
fn Table.survey_detours(
  self,
  options: Options,
  limit_of: fn(D, D) -> D.Wide,
) -> Finding<Triangle<D>> {
  claim every found in result.worst {
    limit = limit_of(found.first.distance, found.second.distance)
    @has_triangle(found) and fit(found.direct.distance, limit, options.tolerance) is :exceeds_by(_)
  }

  claim result.holds() == result.worst.is_empty()
  claim if D.is_whole { result.verdict() != :holds_within_tolerance }
  claim every a in 0..@rows.size {
    every b in 0..@rows.size {
      every stop in 0..@rows.size {
        limit = limit_of(@rows[a][stop], @rows[stop][b])
        if a != b and stop != a and stop != b {
          not (result.verdict() == :holds and @rows[a][b].widened() > limit)
            and not (result.holds() and is_too_long(@rows[a][b], limit, options.tolerance))
        }
      }
    }
  }

  columns = @columns()
  is_symmetric = columns == @rows
  finding = survey(@size(), options.worst_count, (a, b) => {
    // In a symmetric table the way back has the same detours, and skipping it halves the work.
    if is_symmetric and a > b { return Fit<D>.fits }
    stop = best_stop(@rows[a], columns[b], a, b, limit_of) else return Fit<D>.fits
    fit(@rows[a][b], limit_of(@rows[a][stop], @rows[stop][b]), options.tolerance)
  })

  proof way_back_is_the_same(self, limit_of, options.tolerance)
  proof best_stop_decides(self, columns, limit_of, options.tolerance)

  finding.map(Miss { from, to, .. } => {
    stop = best_stop(@rows[from], columns[to], from, to, limit_of)
      else panic("a pair that misses has a detour")
    @triangle(from, stop, to)
  })
}

// Returns the third item whose detour sets the lowest limit, if that's below the direct distance.
// `outward` has the distances from `from`, and `inward` has those to `to`.
fn best_stop<D: Distance>(
  outward: [D],
  inward: [D],
  from: Size,
  to: Size,
  limit_of: fn(D, D) -> D.Wide,
) -> Size? {
  require to < outward.size == inward.size
  claim if result is some(stop) {
    stop < outward.size and stop != from and stop != to and from != to
  }

  claim if result is some(stop) {
    limit_of(outward[stop], inward[stop]) < outward[to].widened()
  }

  claim if from != to {
    lowest = if result is some(stop) {
      limit_of(outward[stop], inward[stop])
    } else {
      outward[to].widened()
    }

    every other in 0..outward.size {
      other == from or other == to or not (limit_of(outward[other], inward[other]) < lowest)
    }
  }

  if from == to { return none }
  var best: Size? = none, lowest = outward[to].widened()
  for stop in 0..outward.size {
    invariant identical(
      lowest,
      if best is some(found) {
        limit_of(outward[found], inward[found])
      } else {
        outward[to].widened()
      },
    )

    // No stop that has been passed sets a lower limit.
    invariant every other in 0..stop {
      other == from or other == to or not (limit_of(outward[other], inward[other]) < lowest)
    }

    limit = limit_of(outward[stop], inward[stop])
    if limit < lowest and stop != from and stop != to {
      best = stop
      lowest = limit
    }
  }

  best
}

fn Table.triangle(self, from: Size, stop: Size, to: Size) -> Triangle<D> {
  Triangle { direct: @leg(from, to), first: @leg(from, stop), second: @leg(stop, to) }
}

spec fn Table.has_triangle(self, found: Triangle<D>) -> Bool {
  (from, stop, to) = (found.direct.from, found.first.to, found.direct.to)
  from < @rows.size
    and stop < @rows.size
    and to < @rows.size
    and from != stop
    and stop != to
    and from != to
    and identical(found, @triangle(from, stop, to))
}
