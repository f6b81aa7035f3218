import examiner { Leg, NotSquare, Table, UnusableDistance }

test "every ordered pair is measured once" {
  var calls = 0
  measured = examiner.measure([1, 5, 7], (a, b) => {
    calls += 1
    10 * a + b
  })

  expect measured.rows == [[11, 15, 17], [51, 55, 57], [71, 75, 77]]
  expect measured.leg(2, 0) == Leg { from: 2, to: 0, distance: 71 }
  expect calls == 9
}

test "a distance may be a size" {
  measured = examiner.measure(["a", "bc"], (a, b) => (a + b).size)
  expect measured.rows == [[2, 3], [3, 4]]
}

test "a distance that can't be compared is refused, and its items are named" {
  bad = each(F64.nan(), -F64.infinity())
  expect Table<F64>.from_rows([[0.0, 1.0], [bad, 0.0]]) fails UnusableDistance { from: 1, to: 0 }
  expect examiner.measure([1.0, 0.0], (a, b) => a / b) fails UnusableDistance { from: 1, to: 1 }
}

test "rows have to make a square" {
  expect Table<Int>.from_rows([[0, 1], [1]]) fails NotSquare { row: 1 }
  expect Table<Int>.from_rows([[0, 1]]) fails NotSquare { row: 0 }
  expect Table<Int>.from_rows([]).size() == 0
}

data NoRoute {}

fn route_length(a: Int, b: Int) -> Int {
  if a == b { 0 } else { fail NoRoute {} }
}

test "the function's own failure reaches the caller" {
  expect examiner.measure([1, 2], route_length) fails NoRoute {}
}

// Its own `==` ignores case.
type Word { spelling: Text }

Word is Equal {
  fn equals(self, other: Self) -> Bool { @spelling.equals_no_case_ascii(other.spelling) }
}

test "copies are told by the items' own equality" {
  words = ["ant", "bee", "ANT", "Bee", "Ant"].map(spelling => Word { spelling })
  measured = examiner.measure(words, (_, _) => 0)
  for a in 0..5 {
    for b in 0..5 { expect measured.is_same(a, b) == (a % 2 == b % 2) }
  }
}

test "an item that isn't equal to itself still belongs at zero from itself" {
  findings = examiner.examine([F64.nan(), F64.nan()], (_, _) => 1).findings
  expect findings.identity.worst.map(leg => (leg.from, leg.to)) == [(0, 0), (1, 1)]
}
