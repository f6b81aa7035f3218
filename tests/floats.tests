import examiner { Finding, Options, Tolerance }
import ./model { Tally, miss_of, model_of }
import ./reading { words }
import ./samples { Sample, float_sample, three, two }

test "by default a float may miss by a billionth of its size, and no more" {
  scale = each(1e-200, 1.0, 1e200)
  for (stretch, verdict) in [
    (0.99e-9, examiner.Verdict.holds_within_tolerance),
    (1.01e-9, :broken),
  ] {
    long = scale * (1.0 + stretch)
    expect three(scale / 2.0, scale / 2.0, long).examine().findings.triangles.verdict() == verdict
    expect three(scale, scale, long).check().hierarchy.verdict() == verdict
    expect two(long, scale).check().symmetry.verdict() == verdict
  }
}

test "a float gets the tolerance even if it has no fraction" {
  expect words(three(1e9, 1e9, 2000000001.0))
    .contains("\nTriangles: holds, but for 1 pair within the tolerance\n")

  expect three(1_000_000_000, 1_000_000_000, 2_000_000_001).check().triangles.verdict() == :broken
}

test "by default even the smallest float isn't zero" {
  findings = three(5e-324, 5e-324, -5e-324).check()
  expect findings.separation.holds() and not findings.nonnegativity.holds()
}

test "a miss may be as large as both parts of the tolerance together" {
  options = Options { tolerance: Tolerance { relative: 0.25, absolute: 1.0 } }
  for (long, limit) in [(8.0, 5.0), (-8.0, -11.0)] {
    expect two(long, limit).check(options).symmetry.holds()
    expect not two(long, limit - 1e-9).check(options).symmetry.holds()
  }
}

test "a tolerance that's finer than a distance's last digit excuses none of its triangles" {
  options = Options { tolerance: Tolerance { relative: 0.0, absolute: 1e-8 } }
  expect three(7.0, -1e-9, 7.0).check(options).triangles.holds()
  expect not three(7e199, -1e-9, 7e199).check(options).triangles.holds()
}

// The package ranks by a rounded miss, so misses that differ only by `rounding` may swap places.
fn expect_tally<Violation: Plain>(
  finding: Finding<Violation>,
  expected: Tally,
  sample: Sample,
  miss: fn(Violation) -> F64,
) {
  expect finding.broken_pairs == expected.misses.size
  expect finding.tolerated_pairs == expected.tolerated_pairs
  expect finding.verdict() == match (expected.misses.size, expected.tolerated_pairs) {
    (0, 0) => :holds
    (0, _) => :holds_within_tolerance
    else => :broken
  }

  sizes = sample.grid.flat_map(row => row.map(distance => distance.abs()))
  rounding = 4.0 * F64.epsilon() * (sizes.filter(size => size.is_finite()).max() else 0.0)
  largest = expected.misses.sorted_by(amount => -amount)
  expect finding.worst.size == min(largest.size, sample.options.worst_count)
  for rank, violation in finding.worst {
    expect miss(violation) == largest[rank] or (miss(violation) - largest[rank]).abs() <= rounding
  }
}

fn expect_exact_findings(sample: Sample) {
  findings = sample.examine().findings
  exact = model_of(sample)
  expect_tally(findings.nonnegativity, exact.tally(:nonnegativity), sample, leg => -leg.distance)
  expect_tally(findings.identity, exact.tally(:identity), sample, leg => leg.distance.abs())
  expect_tally(findings.separation, exact.tally(:separation), sample, _ => 0.0)
  expect_tally(
    findings.symmetry,
    exact.tally(:symmetry),
    sample,
    pair => pair.there.distance - pair.back.distance,
  )
  expect_tally(findings.triangles, exact.tally(:triangles), sample, found => {
    miss_of(found.direct.distance, [found.first.distance, found.second.distance])
  })

  expect_tally(findings.hierarchy, exact.tally(:hierarchy), sample, found => {
    found.direct.distance - max(found.first.distance, found.second.distance)
  })

  expect findings.is_pseudometric() == exact.is_pseudometric()
  expect findings.is_metric() == exact.is_metric()
  expect findings.is_ultrametric() == (exact.is_metric() and exact.has([:hierarchy]))
}

test "float findings agree with exact arithmetic" {
  expect_exact_findings(float_sample(each(0..2000)))
}

test "float findings agree with exact arithmetic on larger samples" {
  expect_exact_findings(float_sample(each(0..6), 40))
}
