import examiner { Asymmetry, Leg, Options, Table, Tolerance }
import ./samples { allows_noise, positions, strict, two }

test "a sound table has no violations, even if it's empty" {
  items = [3, 8, 20][..each(0..=3)]
  findings = examiner.measure(items, (a, b) => (a - b).abs()).check()
  for finding in [findings.nonnegativity, findings.identity, findings.separation] {
    expect finding.verdict() == :holds and finding.worst.is_empty()
  }

  expect findings.symmetry.verdict() == :holds
}

test "each kind of wrong zero is told apart" {
  findings = Table<Int>.from_rows([[2, 0, 4], [0, 0, -1], [4, -6, -3]]).check()
  expect findings.nonnegativity.worst
    == [Leg { from: 2, to: 1, distance: -6 }, Leg { from: 2, to: 2, distance: -3 }]

  expect findings.identity.worst
    == [Leg { from: 2, to: 2, distance: -3 }, Leg { from: 0, to: 0, distance: 2 }]

  expect findings.separation.worst == [Leg { from: 0, to: 1, distance: 0 }]
}

test "an asymmetry of one is found between the largest whole numbers" {
  top = Int.max_value()
  generous = Options { tolerance: Tolerance { relative: 0.5, absolute: 10.0 } }
  expect two(top - 1, top).check(generous).symmetry.worst == [
    Asymmetry {
      there: Leg { from: 1, to: 0, distance: top },
      back: Leg { from: 0, to: 1, distance: top - 1 },
    },
  ]
}

test "all violations are counted, and the worst are listed, with ties in order" {
  climbs = examiner.measure(positions(30), (a, b) => if a < b { b - a } else { 0 })
  finding = climbs.check(Options { worst_count: 3 }).symmetry
  expect finding.broken_pairs == 435
  expect climbs.check().symmetry.worst.size == 5
  expect finding.worst.map(pair => (pair.there.from, pair.there.to)) == [(0, 29), (0, 28), (1, 29)]
}

test "a float that misses by rounding is counted apart" {
  rounded = two(0.1 + 0.2, 0.3)
  expect rounded.check().symmetry.verdict() == :holds_within_tolerance
  expect rounded.check(strict).symmetry.verdict() == :broken
}

test "only an absolute tolerance covers noise around zero" {
  noisy = Table<F64>.from_rows([[-2e-16, 2e-16], [2e-16, 0.0]])
  usual = noisy.check()
  expect not usual.nonnegativity.holds() and not usual.identity.holds()
  expect usual.separation.holds()

  lenient = noisy.check(allows_noise)
  expect lenient.nonnegativity.verdict() == :holds_within_tolerance
  expect lenient.identity.verdict() == :holds_within_tolerance
  expect not lenient.separation.holds()
}

test "infinity equals itself, and no tolerance reaches it" {
  far = F64.infinity()
  expect two(far, far).check().symmetry.verdict() == :holds
  expect two(far, 1e300).check().symmetry.verdict() == :broken
}
