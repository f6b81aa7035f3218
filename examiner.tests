import random

// A repair's time only grows with the cube of its size if the round after this pass is the last.
fn expect_settled_by_one_pass(take rows: List<List<F64>>) {
  settle_shortest_first(edit rows)
  for stop in 0..rows.size { expect not take_shortcuts(edit rows, stop) }
}

// Without that pass this table takes dozens of rounds, and larger ones take more.
test "one pass from the shortest pair up leaves no shortcut, even in the last digits" {
  var rng = random.new(1)
  points = List.filled_by(60, _ => rng.float())
  expect_settled_by_one_pass(measure(points, (a, b) => (a - b) * (a - b)).rows)
}

test "and it does for tight clusters, whose pairs differ only in their last digits" {
  var rng = random.new(1)
  points = List.filled_by(60, item => F64(item % 5) * 0.7 + rng.float() * 1e-6)
  expect_settled_by_one_pass(measure(points, (a, b) => (a - b) * (a - b)).rows)
}

test "one pass settles any table, with ties, legs of every size and pairs that are out of reach" {
  var rng = random.new(u32(each(0..300)))
  (size, spread, reach) = (rng.below(25), 1 + rng.below(70), 0.1 + rng.float())
  var rows = List.filled(size, List.filled(size, 0.0))
  for a in 0..size {
    for b in 0..a {
      leg = F64(rng.below(20)) * 0.1 * 0.5.powi(rng.below(spread))
      distance = if rng.float() < reach { leg } else { F64.infinity() }
      rows[a][b] = distance
      rows[b][a] = distance
    }
  }

  expect_settled_by_one_pass(rows)
}

// The repair's claim on its number of rounds is only checked in this file's tests, and only on a
// small table. Rounds alone take this one well past that number.
test "tenths on a line are repaired without a round for each item" {
  points = List.filled_by(30, item => F64(item) / 10.0)
  var rows = measure(points, (a, b) => (a - b).abs()).repaired().rows
  for stop in 0..rows.size { expect not take_shortcuts(edit rows, stop) }
}
