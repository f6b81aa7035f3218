import random

// Without that pass this table takes dozens of rounds, and larger ones take more.
test "one pass from the shortest pair up settles what a round leaves of rounding" {
  var rng = random.new(1)
  points = List.filled_by(60, _ => rng.float())
  var rows = copy measure(points, (a, b) => (a - b) * (a - b)).rows
  for stop in 0..60 { _ = take_shortcuts(edit rows, stop) }

  settle_shortest_first(edit rows)
  for stop in 0..60 { expect not take_shortcuts(edit rows, stop) }
}

test "and it does for tight clusters, whose pairs differ only in their last digits" {
  var rng = random.new(1)
  points = List.filled_by(60, item => F64(item % 5) * 0.7 + rng.float() * 1e-6)
  var rows = copy measure(points, (a, b) => (a - b) * (a - b)).rows
  for stop in 0..60 { _ = take_shortcuts(edit rows, stop) }

  settle_shortest_first(edit rows)
  for stop in 0..60 { expect not take_shortcuts(edit rows, stop) }
}
