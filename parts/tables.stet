// The distances between all the items of a sample.

part of examiner

// One measurement. Here and everywhere else, an item is named by its position in the sample.
pub data Leg<D: Distance> { from: Size, to: Size, distance: D }

pub type Table<D: Distance> {
  // `rows[from][to]` is the distance from one item to another.
  pub readonly rows: List<List<D>>,
  // For each item, the position of its first copy.
  originals: List<Size>,
}
  claim @originals.size == @rows.size
  claim is_square(@rows)
  claim every row in @rows {
    every distance in row { distance.is_usable() }
  }

// A distance was NaN or negative infinity, which can't be compared or added.
pub data UnusableDistance { from: Size, to: Size }

UnusableDistance is Shown {
  fn text(self) -> LogLine {
    "the distance from item {@from} to item {@to} is NaN or negative infinity"
  }
}

// A row doesn't have one distance for each item.
pub data NotSquare { row: Size }

NotSquare is Shown {
  fn text(self) -> LogLine {
    "row {@row} doesn't have one distance for each row of the table"
  }
}

// Calls `distance` once for each ordered pair of items, including each item with itself.
pub fn measure<T: Equal, D: Distance, E>(items: [T], distance: fn(T, T) -> D fails E) -> Table<D>
    fails E | UnusableDistance {
  claim if succeeds { result.size() == items.size }
  claim if succeeds {
    every a in 0..items.size {
      every b in 0..items.size {
        distance(items[a], items[b]) returns measured and identical(result.rows[a][b], measured)
      }
    }
  }

  claim if succeeds {
    every a in 0..items.size {
      every b in 0..items.size { result.is_same(a, b) == (a == b or items[a] == items[b]) }
    }
  }

  var rows = List<List<D>>()
  for done, from in items {
    invariant rows.size == done and every row in rows { row.size == items.size }
    invariant every a in 0..done {
      every b in 0..items.size {
        a < rows.size
          and b < rows[a].size
          and distance(items[a], items[b]) returns measured
          and identical(rows[a][b], measured)
      }
    }

    rows.push(List.filled_by(items.size, to => distance(from, items[to])))
  }

  // An item that holds a NaN isn't equal even to itself, so only the earlier ones are searched.
  originals = List.filled_by(
    items.size,
    at => Size(items[..at].find_where(item => item == items[at]) else at),
  )
  table_of(rows, originals)
}

// Makes a table of distances that you already have. Each row counts as a different item.
pub fn Table.from_rows(take rows: List<List<D>>) -> Table<D> fails NotSquare | UnusableDistance {
  claim if succeeds { identical(result.rows, old rows) }
  claim if succeeds {
    every a in 0..result.rows.size {
      every b in 0..result.rows.size { result.is_same(a, b) == (a == b) }
    }
  }

  if rows.find_where(row => row.size != rows.size) is some(row) { fail NotSquare { row } }
  originals = List.filled_by(rows.size, at => Size(at))
  table_of(rows, originals)
}

fn table_of<D: Distance>(take rows: List<List<D>>, take originals: List<Size>) -> Table<D>
    fails UnusableDistance {
  proved require is_square(rows), originals.size == rows.size
  claim if succeeds {
    identical(result.rows, old rows) and result.originals == old originals
  }

  claim succeeds == every row in old rows {
    every distance in row { distance.is_usable() }
  }

  for from, row in rows {
    if row.find_where(distance => not distance.is_usable()) is some(to) {
      fail UnusableDistance { from, to }
    }
  }

  Table { rows, originals }
}

// The number of items.
pub fn Table.size(self) -> Size { @rows.size }

// Whether two positions hold equal items.
pub fn Table.is_same(self, a: Size, b: Size) -> Bool {
  require a < @rows.size, b < @rows.size

  @originals[a] == @originals[b]
}

pub fn Table.leg(self, from: Size, to: Size) -> Leg<D> {
  require from < @rows.size, to < @rows.size

  Leg { from, to, distance: @rows[from][to] }
}

// `columns()[to][from]` is `rows[from][to]`. Reading a copy in order is much faster than striding.
fn Table.columns(self) -> List<List<D>> {
  claim result.size == @rows.size and is_square(result)
  claim every to in 0..@rows.size {
    every from in 0..@rows.size { identical(result[to][from], @rows[from][to]) }
  }

  List.filled_by(@size(), to => List.filled_by(@size(), from => @rows[from][to]))
}

// The two tables are the same size, and agree on which items are copies.
pub spec fn Table.has_items_of<D: Distance, Other: Distance>(self, other: Table<Other>) -> Bool {
  @rows.size == other.rows.size and @originals == other.originals
}

spec fn is_square<D: Exact>(rows: [List<D>]) -> Bool {
  every row in rows { row.size == rows.size }
}
