import examiner { Leg }

test "copies of an item belong at zero, and other items don't" {
  report = examiner.examine(["ant", "bee", "ant", "wasp"], (a, b) => (a.size - b.size).abs())
  expect report.findings.identity.holds()
  expect report.findings.separation.worst
    == [Leg { from: 0, to: 1, distance: 0 }, Leg { from: 1, to: 2, distance: 0 }]

  // A table alone doesn't know which of its items are copies.
  expect report.measured.examine().findings.separation.broken_pairs == 3
}

test "copies that are apart break identity" {
  report = examiner.examine([7, 7], (_, _) => 1)
  expect report.findings.identity.broken_pairs == 3
}
