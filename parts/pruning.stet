// Finds a search that goes wrong because it trusts the triangle inequality.

part of examiner

// An index stores each item's distance to and from a pivot. A search measures the query against the
// pivot, and skips any item whose distance from the pivot differs from the query's by more than the
// search's radius. Here it skips `neighbor`, though that's within the radius.
pub data SkippedNeighbor<D: Distance> {
  query: Size,
  neighbor: Size,
  pivot: Size,
  // The distance from the query to the neighbor.
  distance: D,
  radius: D,
  // These join the pivot to the query and the neighbor, in either order. Both go to the pivot, or
  // both come from it. The search takes their difference as a lower bound on `distance`.
  far: Leg<D>,
  near: Leg<D>,
  // If this is given, `neighbor` is nearer to the query than any other item is. A search for the
  // nearest that meets this runner-up first shrinks its radius to that, and ends by returning it.
  // Otherwise the search is for everything within the radius.
  returned_instead: Size?,
}

// Whether the bound is beyond the radius when the search works it out in the distances' own type.
// This is only false if the worst triangle has a negative leg.
pub fn SkippedNeighbor.survives_rounding(self) -> Bool {
  bound_exceeds(@far.distance, @near.distance, @radius)
}

// Floats round here as they do in the user's search, so this mustn't use `plus`.
fn bound_exceeds<D: Distance>(far: D, near: D, radius: D) -> Bool {
  far.widened() - near.widened() > radius.widened()
}

// A wrong nearest neighbor is the plainer harm, but not every sample has one.
fn Table.skipped_neighbor(self, broken: Triangle<D>, tolerance: Tolerance) -> SkippedNeighbor<D> {
  @wrong_nearest(tolerance) else broken.search_by_radius()
}

// A search along either leg of a broken triangle misses the item at its end. Rounding can hide one
// of the two, but it only hides both if a leg is negative.
fn Triangle.search_by_radius(self) -> SkippedNeighbor<D> {
  along_first = search_along(@first, @direct.to, @direct, @second)
  along_second = search_along(@second, @direct.from, @direct, @first)
  if along_first.survives_rounding() or not along_second.survives_rounding() {
    along_first
  } else {
    along_second
  }
}

fn search_along<D: Distance>(
  leg: Leg<D>,
  pivot: Size,
  far: Leg<D>,
  near: Leg<D>,
) -> SkippedNeighbor<D> {
  SkippedNeighbor {
    query: leg.from,
    neighbor: leg.to,
    pivot,
    distance: leg.distance,
    radius: leg.distance,
    far,
    near,
    returned_instead: none,
  }
}

// Tries each item as a query against the others.
fn Table.wrong_nearest(self, tolerance: Tolerance) -> SkippedNeighbor<D>? {
  claim if result is some(skip) { @is_ruled_out(skip, tolerance) and @loses_nearest(skip) }
  claim every query in 0..(result?.query else @rows.size) { @keeps_nearest(query, tolerance) }

  for query, row in @rows {
    invariant every earlier in 0..query { @keeps_nearest(earlier, tolerance) }

    (neighbor, runner_up) = nearest_two(row, query) else continue
    (distance, radius) = (row[neighbor], row[runner_up])

    // With a tie, the runner-up would be a right answer.
    if not (distance < radius) { continue }

    for pivot in 0..@size() {
      invariant every earlier in 0..pivot {
        earlier == query
          or earlier == neighbor
          or not @can_prune(query, neighbor, earlier, radius, tolerance)
      }

      if pivot == query or pivot == neighbor { continue }
      (far, near) = @pruning_legs(query, neighbor, pivot, radius, tolerance) else continue
      return SkippedNeighbor {
        query,
        neighbor,
        pivot,
        distance,
        radius,
        far,
        near,
        returned_instead: runner_up,
      }
    }
  }

  none
}

// Returns the far and near legs that would rule the neighbor out, if any do. Neither bound assumes
// symmetry, so that only a broken triangle is to blame.
fn Table.pruning_legs(
  self,
  query: Size,
  neighbor: Size,
  pivot: Size,
  radius: D,
  tolerance: Tolerance,
) -> (Leg<D>, Leg<D>)? {
  bounds = [
    (@leg(query, pivot), @leg(neighbor, pivot)),
    (@leg(pivot, neighbor), @leg(pivot, query)),
  ]
  bounds.first_where(((far, near)) => {
    // The subtraction comes first, since it's much the cheaper test.
    bound_exceeds(far.distance, near.distance, radius)
      and is_above_sum(far.distance, near.distance, radius, tolerance)
  })
}

// The two items that are nearest to the query, apart from itself.
fn nearest_two<D: Distance>(row: [D], query: Size) -> (Size, Size)? {
  proved require every distance in row { distance.is_usable() }

  nearest = try nearest_except(row, query, query)
  (nearest, try nearest_except(row, query, nearest))
}

fn nearest_except<D: Distance>(row: [D], first: Size, second: Size) -> Size? {
  proved require every distance in row { distance.is_usable() }
  claim if result is some(item) {
    item < row.size and item != first and item != second and every other, distance in row {
      other == first or other == second or not (distance < row[item])
    }
  }

  claim if result is none {
    every other in 0..row.size { other == first or other == second }
  }

  var nearest: Size? = none
  for item, distance in row {
    if item == first or item == second { continue }
    if nearest is some(best) and not (distance < row[best]) { continue }
    nearest = item
  }

  nearest
}

spec fn Table.is_ruled_out(self, skip: SkippedNeighbor<D>, tolerance: Tolerance) -> Bool {
  SkippedNeighbor { query, neighbor, pivot, far, near, .. } = skip
  query < @rows.size
    and neighbor < @rows.size
    and pivot < @rows.size
    and query != neighbor
    and pivot != query
    and pivot != neighbor
    and (identical((far, near), (@leg(query, pivot), @leg(neighbor, pivot)))
      or identical((far, near), (@leg(pivot, neighbor), @leg(pivot, query))))
    and rules_out(far.distance, near.distance, skip.radius, tolerance)
}

spec fn rules_out<D: Distance>(far: D, near: D, radius: D, tolerance: Tolerance) -> Bool {
  is_too_long(far, near.plus(radius), tolerance) and bound_exceeds(far, near, radius)
}

spec fn Table.loses_nearest(self, skip: SkippedNeighbor<D>) -> Bool {
  row = @rows[skip.query]
  skip.returned_instead is some(wrong)
    and wrong < row.size
    and wrong != skip.query
    and identical(skip.distance, row[skip.neighbor])
    and identical(skip.radius, row[wrong])
    and skip.distance < skip.radius
    and every other, distance in row {
      other == skip.query or other == skip.neighbor or not (distance < skip.radius)
    }
}

// No pivot rules out the query's one nearest neighbor, at the radius of its runner-up.
spec fn Table.keeps_nearest(self, query: Int, tolerance: Tolerance) -> Bool {
  row = @rows[query]
  every neighbor in 0..row.size {
    every runner_up in 0..row.size {
      if neighbor != query
          and runner_up != query
          and row[neighbor] < row[runner_up]
          and (every other, distance in row {
            other == query or other == neighbor or not (distance < row[runner_up])
          }) {
        every pivot in 0..row.size {
          pivot == query
            or pivot == neighbor
            or not @can_prune(query, neighbor, pivot, row[runner_up], tolerance)
        }
      }
    }
  }
}

spec fn Table.can_prune(
  self,
  query: Int,
  neighbor: Int,
  pivot: Int,
  radius: D,
  tolerance: Tolerance,
) -> Bool {
  rules_out(@rows[query][pivot], @rows[neighbor][pivot], radius, tolerance)
    or rules_out(@rows[pivot][neighbor], @rows[pivot][query], radius, tolerance)
}
