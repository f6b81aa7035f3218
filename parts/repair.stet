// Replaces each distance with the length of a shortest path.

part of examiner

// With a negative distance, going back and forth makes a path as short as you like.
pub data NegativeDistance { from: Size, to: Size }

NegativeDistance is Shown {
  fn text(self) -> LogLine {
    "there are no shortest paths, since the distance from item {@from} to item {@to} is negative"
  }
}

// Returns the largest distances that are symmetric, obey every triangle, put each item at zero
// from itself, and are nowhere above this table's. A path may take each leg in either direction.
// A negative distance that's within the tolerance counts as zero, and so is raised to that.
pub fn Table.repaired(self, tolerance: Tolerance = Tolerance {}) -> Table<D>
    fails NegativeDistance {
  claim succeeds == every a in 0..@rows.size {
    every b in 0..@rows.size { not is_too_long(zero<D>(), @rows[a][b].widened(), tolerance) }
  }

  claim if succeeds { result.has_items_of(self) }
  claim if succeeds {
    is_draft(result.rows) and raises_only_to_zero(@rows, result.rows)
  }

  claim if succeeds {
    every stop in 0..@rows.size { has_no_shortcut(result.rows, stop) }
  }

  claim if succeeds { has_no_shorter_detour(result.rows) }
  claim if succeeds { keeps_rivals_below(@rows, result.rows) }

  // It takes two rounds at most, which keeps its time cubic. Rounds alone would give the same
  // table, but floats would need about one for each item.
  tested claim take_shortcuts.calls.size <= 2 * @rows.size

  for from, row in @rows {
    if row.find_where(distance => is_above(zero<D>(), distance, tolerance)) is some(to) {
      fail NegativeDistance { from, to }
    }
  }

  var rows = List.filled_by(@size(), a => {
    List.filled_by(@size(), b => {
      shorter = min(@rows[a][b], @rows[b][a])
      if a == b or shorter < 0 { zero<D>() } else { shorter }
    })
  })

  // One round is Floyd and Warshall's algorithm, which is enough for whole numbers. With floats, a
  // path's length depends on the order of its sums, so a round can leave a triangle just broken.
  // They're settled another way, and the rounds only look for a shortcut before and after that.
  var is_settled = false
  while not is_settled {
    // Distances only fall, and never below those of another repair.
    invariant is_draft(rows)
      and raises_only_to_zero(@rows, rows)
      and keeps_rivals_below(@rows, rows)

    // A round that changes nothing has seen every triangle hold.
    invariant if is_settled {
      every stop in 0..@rows.size { has_no_shortcut(rows, stop) }
    }

    is_settled = true
    for stop in 0..@size() {
      // That holds within a round too.
      invariant is_draft(rows)
        and raises_only_to_zero(@rows, rows)
        and keeps_rivals_below(@rows, rows)
      invariant if is_settled {
        every done in 0..stop { has_no_shortcut(rows, done) }
      }

      if take_shortcuts(edit rows, stop) {
        is_settled = false
        if not D.is_whole {
          settle_shortest_first(edit rows)
          break
        }
      }
    }
  }

  proof half_the_pairs_are_enough(rows)
  Table { rows, originals: @originals }
}

// Shortens each pair that has a shorter detour by way of `stop`, and says whether any did.
fn take_shortcuts<D: Distance>(edit rows: List<List<D>>, stop: Size) -> Bool {
  proved require is_draft(rows), stop < rows.size
  claim is_draft(rows) and is_below(rows, old rows) and keeps_rivals_below(old rows, rows)
  claim result or (identical(rows, old rows) and has_no_shortcut(rows, stop))

  size = rows.size
  var was_shortened = false
  for a in 0..size {
    // Each shortcut keeps the first claim.
    invariant is_draft(rows) and is_below(rows, old rows) and keeps_rivals_below(old rows, rows)

    // Until one is taken, the table is unchanged,
    invariant was_shortened or identical(rows, old rows)

    // and so the pairs that were passed still have none.
    invariant was_shortened or every i in 0..a {
      every j in 0..i { not is_shortcut(rows, i, stop, j) }
    }

    for b in 0..a {
      invariant was_shortened or every i in 0..a {
        every j in 0..i { not is_shortcut(rows, i, stop, j) }
      }

      invariant was_shortened or every j in 0..b { not is_shortcut(rows, a, stop, j) }

      if take_if_shorter(edit rows, a, stop, b) { was_shortened = true }
    }
  }

  was_shortened
}

// Rounds alone would take about as many as there are items to settle the floats' last digits. But a
// detour is never shorter than its legs, so the shortest pair that's still open can't fall any
// further. Settling the pairs in that order finishes the job in one pass, as in Dijkstra's
// algorithm.
fn settle_shortest_first<D: Distance>(edit rows: List<List<D>>) {
  proved require is_draft(rows)
  claim is_draft(rows) and is_below(rows, old rows) and keeps_rivals_below(old rows, rows)

  items = List.filled_by(rows.size, item => Size(item))
  var open = items.map(from => items.filter(to => to != from))

  // Each item's shortest open leg. A pair that falls is only noted at one end, which is enough to
  // find the shortest of all.
  var shortest = items.map(from => shortest_leg(rows[from], from, open[from]))
  for _ in 0..items.size * (items.size - 1) / 2 {
    invariant is_draft(rows) and is_below(rows, old rows) and keeps_rivals_below(old rows, rows)

    Leg { from: a, to: b, .. } = shortest_of(shortest) else panic("a pair is still open")
    for (from, stop) in [(a, b), (b, a)] {
      invariant is_draft(rows) and is_below(rows, old rows) and keeps_rivals_below(old rows, rows)

      open[from].retain(to => to != stop)
      for to in open[from] {
        invariant is_draft(rows) and is_below(rows, old rows) and keeps_rivals_below(old rows, rows)

        _ = take_if_shorter(edit rows, from, stop, to)
      }

      shortest[from] = shortest_leg(rows[from], from, open[from])
    }
  }
}

fn shortest_leg<D: Distance>(row: [D], from: Size, ends: [Size]) -> Leg<D>? {
  to = try ends.min_by(end => row[end])
  Leg { from, to, distance: row[to] }
}

fn shortest_of<D: Distance>(legs: [Leg<D>?]) -> Leg<D>? {
  legs.filter_map(leg => leg).min_by(leg => leg.distance)
}

// Gives a pair the length of its detour by way of `stop` if that's shorter, and says whether it
// was.
inline fn take_if_shorter<D: Distance>(
  edit rows: List<List<D>>,
  a: Size,
  stop: Size,
  b: Size,
) -> Bool {
  proved require is_draft(rows)
  require a < rows.size, stop < rows.size, b < rows.size
  claim is_draft(rows) and is_below(rows, old rows) and keeps_rivals_below(old rows, rows)
  claim result or (identical(rows, old rows) and not is_shortcut(rows, a, stop, b))

  detour = rows[stop][a].plus(rows[stop][b])
  if not (detour < rows[a][b].widened()) { return false }

  shorter = D.narrowed(detour) else panic("it's between zero and a distance")
  rows[a][b] = shorter
  rows[b][a] = shorter
  true
}

// What holds from the start of a repair to its end.
spec fn is_draft<D: Distance>(rows: [List<D>]) -> Bool {
  is_square(rows) and every a in 0..rows.size {
    rows[a][a] == 0 and every b in 0..rows.size { 0 <= rows[a][b] == rows[b][a] }
  }
}

spec fn is_below<D: Distance>(low: [List<D>], high: [List<D>]) -> Bool {
  low.size == high.size and is_square(low) and is_square(high) and every a in 0..low.size {
    every b in 0..low.size { low[a][b] <= high[a][b] }
  }
}

spec fn raises_only_to_zero<D: Distance>(before: [List<D>], after: [List<D>]) -> Bool {
  after.size == before.size
    and is_square(after)
    and is_square(before)
    and every a in 0..after.size {
      every b in 0..after.size { after[a][b] <= before[a][b] or after[a][b] <= 0 }
    }
}

spec fn is_shortcut<D: Distance>(rows: [List<D>], a: Int, stop: Int, b: Int) -> Bool {
  rows[stop][a].plus(rows[stop][b]) < rows[a][b].widened()
}

spec fn has_no_shortcut<D: Distance>(rows: [List<D>], stop: Int) -> Bool {
  every a in 0..rows.size {
    every b in 0..a { not is_shortcut(rows, a, stop, b) }
  }
}

spec fn has_no_shorter_detour<D: Distance>(rows: [List<D>]) -> Bool {
  every a in 0..rows.size {
    every stop in 0..rows.size {
      every b in 0..rows.size {
        a == b or not (rows[a][stop].plus(rows[stop][b]) < rows[a][b].widened())
      }
    }
  }
}

// Any other repair of `before` is below `after` too, so nothing was shortened more than it had to
// be.
spec fn keeps_rivals_below<D: Distance>(before: [List<D>], after: [List<D>]) -> Bool {
  not D.is_whole or every rival: Table<D> {
    if is_repair(rival.rows) and is_below(rival.rows, before) { is_below(rival.rows, after) }
  }
}

spec fn is_repair<D: Distance>(rows: [List<D>]) -> Bool {
  is_draft(rows) and every stop in 0..rows.size { has_no_shortcut(rows, stop) }
}
