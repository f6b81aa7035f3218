import examiner { Leg, Table }

test "copies of an item belong at zero, and other items don't" {
  report = examiner.examine(["ant", "bee", "ant", "wasp"], (a, b) => (a.size - b.size).abs())
  expect report.findings.identity.holds()
  expect report.findings.separation.worst
    == [Leg { from: 0, to: 1, distance: 0 }, Leg { from: 1, to: 2, distance: 0 }]

  // A table that's made from another has the same copies, but bare rows have none.
  expect report.measured.repaired().check().separation.broken_pairs == 2
  expect Table<Int>.from_rows(report.measured.rows).check().separation.broken_pairs == 3
}

test "copies that are apart break identity" {
  report = examiner.examine([7, 7], (_, _) => 1)
  expect report.findings.identity.broken_pairs == 3
}
