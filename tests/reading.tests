// Reads a report back as its user would: first its words, and then the figures of its trials.

import examiner { Cost, Distance, Options, Report, Table, Trial }
import ./samples { positions, three }

// The report for up to four items, which are named a, b, c and d.
pub fn words<D: Distance>(distances: Table<D>, options: Options = Options {}) -> Text {
  distances.examine(options).describe(["a", "b", "c", "d"][..distances.size()])
}

pub fn words_by_position<D: Distance>(report: Report<D>) -> Text {
  report.describe(positions(report.measured.size()))
}

// The lines under a heading such as "Searches". This is none if there's no such section.
pub fn lines_under(heading: Str, text: Str) -> List<Text>? {
  rest = try text.cut_text("\n\n{heading}\n").1
  rest.cut_text("\n\n").0.lines().map(line => copy line.trim())
}

// The rest of the first line that has this phrase.
pub fn line_after(phrase: Str, text: Str) -> Text? {
  copy (try text.cut_text(phrase).1).cut('\n').0
}

// The numbers that follow each use of a phrase, as they're written.
fn numerals_after(phrase: Str, line: Str) -> List<Text> {
  line.split_text(phrase)
    .list()[1..]
    .map(rest => copy rest.cut(' ').0.trim_chars(ascii_set(",.;)")))
}

// The float that a program would read.
pub fn typed(numeral: Str) -> F64 {
  if numeral == "Infinity" { return F64.infinity() }

  // Only a number that's rounded past the largest float isn't one.
  numeral.to_float() else {
    expect numeral.ends_with("e+308")
    if numeral.starts_with("-") { -F64.infinity() } else { F64.infinity() }
  }
}

// The number that follows the first use of a phrase.
pub fn number_after(phrase: Str, line: Str) -> F64 { typed(numerals_after(phrase, line)[0]) }

fn position_after(phrase: Str, line: Str) -> Int {
  numerals_after(phrase, line)[0].to_int() else panic("items are named by their positions")
}

pub data PrintedViolation { property: Text, numerals: List<Text> }

pub fn PrintedViolation.distances(self) -> List<F64> { @numerals.map(numeral => typed(numeral)) }

// Each violation in the words. The trials' come last.
pub fn violations_in(text: Str) -> List<PrintedViolation> {
  var violations = List<PrintedViolation>(), heading = ""
  for line in text.cut_text("\n\nTransformations").0.lines() {
    if not line.starts_with(" ") { heading = line.cut(':').0.lower_ascii() }
    if line.starts_with("  d(") {
      violations.push(PrintedViolation { property: heading, numerals: numerals_after(" = ", line) })
    }
  }

  for line in lines_under("Transformations", text) else [] {
    (before, some(equations)) = line.cut_text(": d(") else continue
    if before == "Recommended" { continue }
    property = before.cut_last('(').1 else panic("a trial's violation names its property")
    violations.push(PrintedViolation { property, numerals: numerals_after(" = ", equations) })
  }

  violations
}

const rounding_warning = ", though rounding can hide it."

// The harm under Triangles, in words that name the items by their positions.
pub data TriangleHarm { query: Int, neighbor: Int, pivot: Int, radius: F64, has_warning: Bool }

pub fn triangle_harm_in(text: Str) -> TriangleHarm? {
  harm = try line_after("Harm: an index that prunes", text)
  search = line_after(" within", harm) else panic("the harm is a search")
  TriangleHarm {
    query: position_after(" of ", search),
    neighbor: position_after(" leaves ", harm),
    pivot: position_after(" by ", harm),
    radius: numerals_after(" within ", harm)[0].to_float() else panic("the radius is a float"),
    has_warning: harm.ends_with(rounding_warning),
  }
}

// The numbers under Pruning, as they're written.
pub data Pruning { radius: Text, distance: Text, far: Text, near: Text, has_warning: Bool }

pub fn pruning_in(text: Str) -> Pruning? {
  lines = try lines_under("Pruning", text)
  [search, bound] = lines else panic("that section has two lines")
  numerals = numerals_after(" within ", search) + numerals_after(", at ", search)
  [radius, distance] = numerals else panic("a search has a radius and a neighbor")
  [far, near] = numerals_after(" = ", bound) else panic("a bound has two distances")
  Pruning { radius, distance, far, near, has_warning: bound.ends_with(rounding_warning) }
}

pub fn steps_in(recipe: Str) -> List<Str> { recipe.split_text(", then ").list() }

// The number in a step that's just these two phrases around one.
pub fn number_between(before: Str, step: Str, after: Str) -> F64? {
  (try (try step.strip_prefix(before)).strip_suffix(after)).to_float()
}

pub fn constant_of(trial: Trial<F64>) -> F64? {
  if trial.adjustments.last() is some(:add_constant(constant)) { constant } else { none }
}

pub fn skipped_and_changed(cost: Cost?) -> (Int, Int)? {
  cost.map(known => (Int(known.skipped_distances.count), Int(known.changed_searches.count)))
}

// The pairs merged by each passing trial.
pub fn merged<D: examiner.Distance>(report: Report<D>) -> List<Int> {
  report.trials.filter_map(trial => trial.cost.map(cost => Int(cost.merged_pairs)))
}

// The recipes of the trials that are marked.
pub fn flattening<D: Distance>(report: Report<D>) -> List<Text> {
  report.trials.filter(trial => trial.cost?.flattens == true).map(trial => trial.recipe())
}

// A reader that found nothing would let the tests that use it pass.
test "the readers find each violation, the harm under Triangles and the numbers under Pruning" {
  text = words_by_position(three(1.0, 2.0, 9.0).examine())
  violations = violations_in(text)
  expect violations.map(violation => violation.property)
    == ["triangles", "hierarchy", "triangles", "triangles"]
  expect violations[0].distances() == [9.0, 1.0, 2.0]
    and violations[2].numerals == ["3", "1", "1.414"]
  expect triangle_harm_in(text)
    == TriangleHarm { query: 0, neighbor: 1, pivot: 2, radius: 1.0, has_warning: false }

  expect pruning_in(text)
    == Pruning { radius: "2", distance: "1", far: "9", near: "2", has_warning: false }
}
