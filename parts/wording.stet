// Puts a report into words, with the wrong answer that each failure could cause.

part of examiner

// Describes the report for a person. `items` is the sample that was examined, or its names.
pub fn Report.describe<D: Distance, T: Shown>(self, items: [T]) -> Text {
  require items.size == @measured.rows.size

  names = items.map(item => "{item}")
  var lines: List<Text> = [
    "Examined {names.size.with_noun("item", "items")}. No verdict applies to any others.",
    "",
  ]
  for section in @findings.sections(names, @tolerance) { lines.append(section.lines()) }
  if @skipped_neighbor is some(skip) {
    lines.append(["", "Pruning"] + indented(skip.lines(names, @tolerance)))
  }

  lines.append(["", "Searches"] + indented(@search_lines(names)))
  if not @trials.is_empty() {
    lines.append(["", "Transformations"] + indented(@trial_lines(names)))
  }

  lines.append(["", "Repair"] + indented([@repair_line()]))
  lines.join("\n")
}

// One property's finding, in words.
data Section { property: Text, verdict: Text, violations: List<Text>, harm: Text? }

fn Section.lines(self) -> List<Text> {
  var details = copy @violations
  if @harm is some(harm) { details.push("Harm: {harm}") }
  ["{@property}: {@verdict}"] + indented(details)
}

fn Findings.sections(self, names: [Text], tolerance: Tolerance) -> List<Section> {
  [
    @nonnegativity.section(
      "Nonnegativity",
      leg => leg.equation(names, leg.printed(tolerance)),
      leg => negative_harm(leg, names),
    ),
    @identity.section(
      "Identity",
      leg => leg.equation(names, leg.printed(tolerance)),
      leg => identity_harm(leg, names),
    ),
    @symmetry.section(
      "Symmetry",
      pair => pair.equations(names, pair.printed(tolerance)),
      pair => symmetry_harm(pair, names, tolerance),
    ),
    @triangles.section(
      "Triangles",
      found => found.equations(names, found.printed(tolerance)),
      found => triangle_harm(found, names, tolerance),
    ),
    @separation.section(
      "Separation",
      leg => leg.equation(names, leg.printed(tolerance)),
      leg => separation_harm(leg, names),
    ),
    @hierarchy.section(
      "Hierarchy",
      found => found.equations(names, found.printed_for_hierarchy(tolerance)),
      found => hierarchy_harm(found, names, tolerance),
    ),
  ]
}

// The harm is shown for the worst violation.
fn Finding.section(
  self,
  property: Str,
  evidence: fn(Violation) -> Text,
  harm: fn(Violation) -> Text,
) -> Section {
  verdict = match @verdict() {
    :holds => "holds"
    :holds_within_tolerance => "holds, but for {pairs(@tolerated_pairs)} within the tolerance"
    :broken => "broken by {pairs(@broken_pairs)}"
  }

  Section { property, verdict, violations: @worst.map(evidence), harm: @worst.first().map(harm) }
}

fn Leg.equation(self, names: [Text], printed: Str) -> Text {
  "d({names[@from]}, {names[@to]}) = {printed}"
}

fn Asymmetry.equations(self, names: [Text], printed: PrintedAsymmetry) -> Text {
  "{@there.equation(names, printed.there)}, but {@back.equation(names, printed.back)}"
}

fn Triangle.equations(self, names: [Text], printed: PrintedTriangle) -> Text {
  "{@direct.equation(names, printed.direct)}, "
    + "but {@first.equation(names, printed.first)} and {@second.equation(names, printed.second)}"
}

fn negative_harm<D: Distance>(leg: Leg<D>, names: [Text]) -> Text {
  "a search from {names[leg.from]} that stops once it has found a distance of 0 "
    + "can miss {names[leg.to]}, which is nearer."
}

fn identity_harm<D: Distance>(leg: Leg<D>, names: [Text]) -> Text {
  "a search for items at distance 0 from {names[leg.from]} doesn't find {names[leg.to]}."
}

fn separation_harm<D: Distance>(leg: Leg<D>, names: [Text]) -> Text {
  "removing duplicates by distance drops {names[leg.to]} as a copy of {names[leg.from]}."
}

fn symmetry_harm<D: Distance>(pair: Asymmetry<D>, names: [Text], tolerance: Tolerance) -> Text {
  Leg { from, to, distance } = pair.back
  radius = printed_limit(distance, pair.there.distance, tolerance)
  "an index that keeps only {pair.printed(tolerance).there} for this pair "
    + "leaves {names[to]} out of a search within {radius} of {names[from]}."
}

fn triangle_harm<D: Distance>(found: Triangle<D>, names: [Text], tolerance: Tolerance) -> Text {
  skip = found.search_by_radius()
  radius = skip.printed_radius(tolerance)
  "an index that prunes by {names[skip.pivot]} leaves {names[skip.neighbor]} "
    + "out of a search within {radius} of {names[skip.query]}{skip.warning()}."
}

fn hierarchy_harm<D: Distance>(found: Triangle<D>, names: [Text], tolerance: Tolerance) -> Text {
  Leg { from, to, distance } = found.direct
  height = printed_limit(found.longer_leg(), distance, tolerance)
  "single-linkage clustering at {height} puts {names[from]} with {names[to]}, "
    + "though they're {found.printed_for_hierarchy(tolerance).direct} apart."
}

fn SkippedNeighbor.lines(self, names: [Text], tolerance: Tolerance) -> List<Text> {
  PrintedSkip { radius, distance, far, near } = @printed(tolerance)
  (query, neighbor) = (names[@query], names[@neighbor])
  search = match @returned_instead {
    some(wrong) => "A search for the nearest item to {query} can return {names[wrong]}, at {radius}"
    none => "A search for the items within {radius} of {query} gives too few"
  }

  [
    "{search}, because it skips {neighbor}, at {distance}.",
    "It knows that {@far.equation(names, far)} and {@near.equation(names, near)}, "
      + "and takes their difference as a lower bound{@warning()}.",
  ]
}

fn SkippedNeighbor.warning(self) -> Str {
  if @survives_rounding() { "" } else { ", though rounding can hide it" }
}

fn Report.search_lines(self, names: [Text]) -> List<Text> {
  Searches { pivots, wrong_searches, lost_neighbors, skipped_distances, worst } = @searches
  var lines: List<Text> = [
    "Pivots used: {pivots.size.with_commas()}",
    "Wrong searches: {wrong_searches.ratio()}",
    "Lost neighbors: {lost_neighbors.ratio()}",
    "Skipped distances: {skipped_distances.ratio()}{skipped_distances.percent()}",
  ]
  lines.append(worst.map(search => search.line(names, @measured, @tolerance)))
  if wrong_searches.count == 0 and not @findings.triangles.holds() {
    lines.push("A triangle is broken, so other searches can still lose a neighbor.")
  }

  // These searches know both directions and allow for the tolerance, but the user's may not.
  if not @findings.symmetry.holds() {
    lines.push("Symmetry is broken, so an index that keeps one direction can lose other neighbors.")
  }

  if @findings.triangles.verdict() == :holds_within_tolerance {
    lines.push(
      "Triangles hold only within the tolerance, so a search without it can lose a neighbor."
    )
  }

  lines
}

const most_lost_named = 3

fn WrongSearch.line(self, names: [Text], measured: Table<D>, tolerance: Tolerance) -> Text {
  named = @lost.first_items(most_lost_named)
    .map(skip => "{names[skip.neighbor]} (ruled out by {names[skip.pivot]})")
  unnamed = @lost.size - named.size
  rest = if unnamed > 0 { " and {unnamed.with_commas()} more" } else { "" }
  radius = @printed_radius(measured, tolerance)
  "A search within {radius} of {names[@query]} loses {named.join(", ")}{rest}."
}

fn Share.ratio(self) -> Text { "{@count.with_commas()} of {@total.with_commas()}" }

fn Share.percent(self) -> Text {
  if @percentage() is some(percentage) { " ({percentage}%)" } else { "" }
}

fn Report.trial_lines(self, names: [Text]) -> List<Text> {
  var lines = @trials.map(
    trial => "{trial.recipe()}: {trial.outcome.summary(names, @tolerance)}{figures(trial.cost)}"
  )
  lines.push("Recommended: {@recommended()?.recipe() else "none of these"}")
  lines
}

fn Outcome.summary(self, names: [Text], tolerance: Tolerance) -> Text {
  match self {
    :adjusted(findings) => findings.summary(names, tolerance)
    :curved(findings) => findings.summary(names, tolerance)
    :out_of_range(e) => "out of range for d({names[e.from]}, {names[e.to]})"
  }
}

// Says what the distances are, or else shows the most basic property that they break.
fn Findings.summary(self, names: [Text], tolerance: Tolerance) -> Text {
  caveat = if @needs_tolerance() { " within the tolerance" } else { "" }
  if @is_metric() { return "a metric{caveat}" }
  for section in @sections(names, tolerance) {
    violation = section.violations.first() else continue
    kind = if @is_pseudometric() { "a pseudometric{caveat}" } else { "fails" }
    return "{kind} ({section.property.lower_ascii()}: {violation})"
  }

  panic("what isn't a metric has a violation")
}

fn Report.repair_line(self) -> Text {
  repaired = @repaired else return "There are no shortest paths, since a distance is negative."
  var lowered = 0, raised = 0
  for from, row in repaired.rows {
    for to, distance in row {
      if distance < @measured.rows[from][to] { lowered += 1 }
      if distance > @measured.rows[from][to] { raised += 1 }
    }
  }

  entries = (repaired.size() * repaired.size()).with_noun("entry", "entries")
  raising = if raised > 0 { ", and raise {raised.with_commas()} to zero" } else { "" }
  "Shortest paths lower {lowered.with_commas()} of the table's {entries}{raising}{figures(@repair_cost)}."
}

// How a remedy's line ends. What isn't a remedy has no figures.
fn figures(cost: Cost?) -> Text {
  Cost { skipped_distances: skipped, changed_searches: changed, merged_pairs, flattens } =
    cost else return ""
  merging = if merged_pairs > 0 { ", pairs merged: {merged_pairs.with_commas()}" } else { "" }
  flattening = if flattens { ", distances flattened" } else { "" }
  "; distances skipped: {skipped.ratio()}{skipped.percent()}, "
    + "searches changed: {changed.ratio()}{merging}{flattening}"
}

fn pairs(count: Int) -> Text { count.with_noun("pair", "pairs") }

fn indented(lines: [Text]) -> List<Text> { lines.map(line => "  {line}") }
