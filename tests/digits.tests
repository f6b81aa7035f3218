// The digits that the report's words give a float, and that they're true as they're printed.

import examiner { Distance, Options, Report, Table, Tolerance }
import ./model { judge, model_of }
import ./reading {
  TriangleHarm, line_after, lines_under, number_after, pruning_in, triangle_harm_in, typed,
  violations_in, words, words_by_position,
}
import ./samples {
  Sample, one_each, searched_or_unround_sample, sixths, squared_difference, strict, three, two,
}

test "a violation's floats have four digits, and the data keeps them all" {
  text = words(sixths())
  violation = "  d(a, c) = 3.141, but d(a, b) = 0.1667 and d(b, c) = 0.6667\n"
  expect text.contains("Triangles: broken by 1 pair\n{violation}")
  expect text.contains("Hierarchy: broken by 1 pair\n{violation}")
  expect text.contains("clustering at 0.6667 puts a with c, though they're 3.141 apart.\n")
  expect sixths().examine().findings.triangles.worst[0].first.distance == 1.0 / 6.0

  expect words(three(0.5077813710963013, 0.5083379951114018, 1.5151027141206586))
    .contains("  d(a, c) = 1.515, but d(a, b) = 0.5078 and d(b, c) = 0.5083\n")
}

test "whole numbers are written in full, until a curve makes them floats" {
  text = words(three(123456, 234567, 987654))
  expect text.contains("  d(a, c) = 987654, but d(a, b) = 123456 and d(b, c) = 234567\n")
  expect text.contains("\n  d + 629631 for different items: ")
  expect text.contains(
    "Transformations\n"
      + "  sqrt(d): fails (triangles: d(a, c) = 993.8, but d(a, b) = 351.4 and d(b, c) = 484.3)\n"
  )
}

test "an asymmetry and its harm are rounded, whatever their size" {
  (there, back, there_in_words, back_in_words, radius) = each(
    (123456.789, 0.99999, "123500", "1", "1"),
    (6.02214076e23, 0.00123456, "6.022e+23", "0.001235", "0.001235"),
    (F64.infinity(), 1.23456e-7, "Infinity", "1.235e-7", "1.235e-7"),
    (2.0625, 1.1875, "2.062", "1.188", "1.188"),
    (1.0005, 0.5, "1", "0.5", "0.5"),
    (F64.max_value(), 1.0 / 3.0, "1.798e+308", "0.3333", "0.3334"),
    (0.0, -F64.max_value(), "0", "-1.798e+308", "-1.797e+308"),
  )

  expect words(two(there, back)).contains(
    "  d(a, b) = {there_in_words}, but d(b, a) = {back_in_words}\n"
      + "  Harm: an index that keeps only {there_in_words} for this pair "
      + "leaves a out of a search within {radius} of b.\n"
  )
}

test "noise around zero is rounded" {
  text = words(Table<F64>.from_rows([[-2.220446049250313e-16]]))
  expect text.contains("Nonnegativity: broken by 1 pair\n  d(a, a) = -2.22e-16\n")
  expect text.contains("Identity: broken by 1 pair\n  d(a, a) = -2.22e-16\n")
}

test "items' names aren't rounded, even if they're floats" {
  items = [0.123456, 9.87654]
  expect examiner
    .examine(items, (a, b) => max(b - a, 0.0))
    .describe(items)
    .contains("  d(0.123456, 9.87654) = 9.753, but d(9.87654, 0.123456) = 0\n")
}

test "a violation that four digits would hide gets as many as show it" {
  expect words(two(1.0000234567, 1.0000123456)).contains(
    "  d(a, b) = 1.00002, but d(b, a) = 1.00001\n"
      + "  Harm: an index that keeps only 1.00002 for this pair "
      + "leaves a out of a search within 1.000013 of b.\n"
  )

  expect words(three(1.0, 1.0, 2.000123456))
    .contains("  d(a, c) = 2.0001, but d(a, b) = 1 and d(b, c) = 1\n")

  expect words(three(1.0, 1.0, 1.000123456))
    .contains("clustering at 1 puts a with c, though they're 1.0001 apart.\n")

  expect words(three(1000000, 1000000, 4000100)).contains(
    "sqrt(d): fails (triangles: d(a, c) = 2000.02, but d(a, b) = 1000 and d(b, c) = 1000)"
  )
}

test "a violation gets more digits if four would move it to the other side of the tolerance" {
  expect words(two(1.0014, 1.0003), Options { tolerance: Tolerance { relative: 1e-3 } })
    .contains("  d(a, b) = 1.0014, but d(b, a) = 1.0003\n")

  lenient = Options { tolerance: Tolerance { absolute: 1.23456e-8 } }
  expect words(two(1.23452e-8, 1.0), lenient)
    .contains("Separation: broken by 1 pair\n  d(a, b) = 1.2345e-8\n")

  expect words(two(-1.000123e-8, 1.0), Options { tolerance: Tolerance { absolute: 1e-8 } })
    .contains("Nonnegativity: broken by 1 pair\n  d(a, b) = -1.0001e-8\n")
}

test "a triangle gets more digits if with four it would only be broken as floats add" {
  expect words(three(0.1, 0.7, 0.800012345), strict)
    .contains("  d(a, c) = 0.80001, but d(a, b) = 0.1 and d(b, c) = 0.7\n")

  expect words(three(1.0, -1.0, 1.23456e-20), strict)
    .contains("  d(a, c) = 1.235e-20, but d(a, b) = 1 and d(b, c) = -1\n")
}

test "the height under Hierarchy reaches the legs that it joins" {
  expect words(three(1.0 / 3.0, 1.0 / 3.0, 1.0)).contains(
    "  d(a, c) = 1, but d(a, b) = 0.3333 and d(b, c) = 0.3333\n"
      + "  Harm: single-linkage clustering at 0.3334 puts a with c, though they're 1 apart.\n"
  )
}

test "the radius under Symmetry reaches its neighbor, and stays below what the index keeps" {
  (there, kept, radius) =
    each((1.0, "1", "0.3334"), (0.33338, "0.3334", "0.33334"), (0.33344, "0.3334", "0.33334"))

  expect words(two(there, 1.0 / 3.0)).contains(
    "  Harm: an index that keeps only {kept} for this pair "
      + "leaves a out of a search within {radius} of b.\n"
  )
}

fn breaks(property: Str, distances: [F64], tolerance: Tolerance) -> Bool {
  (first, rest) = (distances[0], distances[1..])
  is_negative = judge(0.0, [first], tolerance) == :broken
  is_off_zero = is_negative or judge(first, [0.0], tolerance) == :broken
  match property {
    "nonnegativity" => is_negative
    "identity" => is_off_zero
    "separation" => not is_off_zero
    "symmetry" | "triangles" => judge(first, rest, tolerance) == :broken
    "hierarchy" => judge(first, [max(rest[0], rest[1])], tolerance) == :broken
    else => panic("there are six properties")
  }
}

test "every violation breaks its property as it's printed, a trial's too" {
  sample = searched_or_unround_sample(each(0..2000))
  for violation in violations_in(sample.examine().describe(sample.items)) {
    expect breaks(violation.property, violation.distances(), sample.options.tolerance)
  }
}

test "a violation has the sample's distances, with four digits if those show it" {
  sample = searched_or_unround_sample(each(0..2000))
  report = sample.examine()
  (found, tolerance) = (report.findings, sample.options.tolerance)
  exact: List<List<F64>> = (found.nonnegativity.worst + found.identity.worst).map(leg => [
    leg.distance,
  ])
    + found.symmetry.worst.map(pair => [pair.there.distance, pair.back.distance])
    + found.triangles.worst.map(distances_of)
    + found.separation.worst.map(leg => [leg.distance])
    + found.hierarchy.worst.map(distances_of)

  printed = violations_in(report.describe(sample.items))
  for at, distances in exact {
    (property, shown) = (printed[at].property, printed[at].distances())
    expect List.filled_by(14, extra => rounded(distances, 4 + extra)).has(shown)

    // A triangle that only misses in its floats' last digits doesn't show anything.
    visibly = Tolerance { ..tolerance, relative: max(F64(tolerance.relative), 1e-9) }
    if breaks(property, rounded(distances, 4), visibly) { expect shown == rounded(distances, 4) }
  }
}

fn distances_of(found: examiner.Triangle<F64>) -> List<F64> {
  [found.direct.distance, found.first.distance, found.second.distance]
}

fn rounded(distances: [F64], digits: examiner.Digits) -> List<F64> {
  distances.map(distance => Distance.rounded(distance, digits))
}

// A height or a radius has to take in one distance and leave out another, which its line prints.
fn expect_to_divide(limit: F64, inside: F64, outside: F64, printed_outside: F64) {
  expect inside <= limit < min(outside, printed_outside)
  expect_four_digits_if_possible(limit, inside, usual => {
    inside <= usual < min(outside, printed_outside)
  })
}

fn expect_four_digits_if_possible(printed: F64, exact: F64, is_true: fn(F64) -> Bool) {
  usual = [Distance.rounded(exact, 4), Distance.next_up(exact, 4)].first_where(is_true)
  if usual is some(number) { expect printed == number }
}

fn expect_harms_to_happen(report: Report<F64>) {
  text = words_by_position(report)
  if report.findings.symmetry.worst.first() is some(pair) {
    harm = line_after("Harm: an index that keeps", text) else panic("each violation has a harm")
    (radius, kept) = (number_after(" within ", harm), number_after(" only ", harm))
    expect_to_divide(radius, pair.back.distance, pair.there.distance, kept)
  }

  if report.findings.hierarchy.worst.first() is some(found) {
    harm = line_after("Harm: single-linkage", text) else panic("each violation has a harm")
    (height, apart) = (number_after(" at ", harm), number_after(" they're ", harm))
    legs = max(found.first.distance, found.second.distance)
    expect_to_divide(height, legs, found.direct.distance, apart)
  }
}

test "the harms under Symmetry and Hierarchy happen as they're printed, with four digits if they can" {
  expect_harms_to_happen(searched_or_unround_sample(each(0..2000)).examine())
}

test "the harms under Symmetry and Hierarchy happen for floats of any size, however close" (
  low: F64,
  steps: u8,
  shift: u8,
) {
  if not low.is_finite() { return }

  var high = low + low.abs() * 0.5.powi(shift / 4)
  for _ in 0..=steps % 3 { high = high.nextafter(F64.infinity()) }
  expect_harms_to_happen(two(high, low).examine(strict))
  expect_harms_to_happen(three(low, low, high).examine(strict))
}

test "the harm under Triangles and the skipped neighbor are rounded" {
  text = words(sixths())
  expect text.contains(
    "  Harm: an index that prunes by c leaves b out of a search within 0.1667 of a.\n"
  )

  expect text.contains(
    "Pruning\n"
      + "  A search for the nearest item to b can return c, at 0.6667, because it skips a, at 0.1667.\n"
      + "  It knows that d(c, a) = 3.141 and d(c, b) = 0.6667, and takes their difference"
  )
}

test "a wrong search's radius is rounded, but not in the data" {
  items = [0, 1, 3, 6, 10]
  report = examiner.examine(items, (a, b) => F64(squared_difference(a, b)) / 15.0, one_each)
  expect report.searches.worst[0].radius == 0.26666666666666666
  expect report.describe(items).contains(
    "  A search within 0.2667 of 3 loses 1 (ruled out by 0).\n"
      + "  A search within 0.6 of 6 loses 3 (ruled out by 0).\n"
      + "  A search within 1.067 of 10 loses 6 (ruled out by 0).\n"
  )
}

test "a radius isn't rounded down past its neighbor" {
  (leg, radius, distance) = each((0.1234278, "0.1235", "0.1234"), (1.0 / 3.0, "0.3334", "0.3333"))
  text = words(three(leg, leg, 3.14112))
  expect text.contains("leaves b out of a search within {radius} of a.\n")
  expect text.contains("within {radius} of a gives too few, because it skips b, at {distance}.\n")
  expect text.contains("It knows that d(a, c) = 3.141 and ")
  expect words(three(3.14112, leg, leg), one_each)
    .contains("A search within {radius} of b loses c ")
}

test "a radius isn't rounded up until the pivot can't rule its neighbor out" {
  text = words(three(0.1666567, 1.0, 1.16667))
  expect text.contains("leaves b out of a search within 0.16666 of a.\n")
}

test "a radius that has to be rounded up gets digits until the pivot can rule its neighbor out" {
  expect words(three(1.0 / 3.0, 1.0 / 3.0, 0.66672))
    .contains("within 0.33334 of a gives too few, because it skips b, at 0.33333.\n")
}

test "a nearest neighbor is shown to be nearer than the item that's returned" {
  expect words(three(1.000012345, 1.000023456, 3.14112))
    .contains("can return c, at 1.00002, because it skips a, at 1.00001.\n")
}

test "a neighbor at the radius is written as the radius is, though the bound has more digits" {
  expect words(three(0.12346, 0.5, 0.62354)).contains(
    "Pruning\n"
      + "  A search for the items within 0.1235 of a gives too few, because it skips b, at 0.1235.\n"
      + "  It knows that d(a, c) = 0.62354 and d(b, c) = 0.5,"
  )
}

test "the distances to the pivot are shown to rule the neighbor out" {
  expect words(three(0.5, 1.0, 2.000123456)).contains(
    "at 1, because it skips a, at 0.5.\n  It knows that d(c, a) = 2.0001 and d(c, b) = 1, "
  )
}

// Whether the user's own search wants the neighbor, and skips it with this pivot.
fn is_lost(sample: Sample, query: Int, neighbor: Int, pivot: Int, radius: F64) -> Bool {
  model = model_of(sample)
  model.rows[query][neighbor] <= radius and model.rules_out(pivot, query, neighbor, radius)
}

test "a wrong search loses its neighbors at the printed radius, which has four digits if it can" {
  sample = searched_or_unround_sample(each(0..2000))
  report = sample.examine()
  section = lines_under("Searches", words_by_position(report)) else panic("every report has that")
  lines = section.filter(line => line.starts_with("A search within "))
  for at, search in report.searches.worst {
    radius = number_after(" within ", lines[at])
    expect search.lost.all(skip => is_lost(sample, search.query, skip.neighbor, skip.pivot, radius))
    expect_four_digits_if_possible(radius, search.radius, usual => {
      search.lost.all(skip => is_lost(sample, search.query, skip.neighbor, skip.pivot, usual))
    })
  }
}

test "the harm under Triangles happens at its printed radius, which has four digits if it can" {
  sample = searched_or_unround_sample(each(0..2000))
  TriangleHarm { query, neighbor, pivot, radius, has_warning } =
    triangle_harm_in(words_by_position(sample.examine())) else return
  if has_warning { return }

  expect is_lost(sample, query, neighbor, pivot, radius)

  expect_four_digits_if_possible(radius, sample.rows()[query][neighbor], usual => {
    is_lost(sample, query, neighbor, pivot, usual)
  })
}

test "the skipped neighbor is lost by the printed numbers, and by the sample's own" {
  sample = searched_or_unround_sample(each(0..2000))
  report = sample.examine()
  skip = report.skipped_neighbor else return
  printed = pruning_in(words_by_position(report)) else panic("a neighbor is skipped")
  (radius, distance) = (typed(printed.radius), typed(printed.distance))
  expect if skip.returned_instead is none { distance <= radius } else { distance < radius }
  expect skip.distance <= radius

  (far, near) = (typed(printed.far), typed(printed.near))
  expect judge(far, [near, radius], sample.options.tolerance) == :broken
  if skip.survives_rounding() {
    expect far - near > radius and is_lost(sample, skip.query, skip.neighbor, skip.pivot, radius)
  }
}
