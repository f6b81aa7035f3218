// Checks every property of a table, and says what kind of distance that makes it.

part of examiner

pub data Findings<D: Distance> {
  // No distance is below zero.
  nonnegativity: Finding<Leg<D>>,
  // An item is at zero from itself, and from its copies.
  identity: Finding<Leg<D>>,
  // Different items aren't at zero.
  separation: Finding<Leg<D>>,
  // A pair has the same distance in both directions.
  symmetry: Finding<Asymmetry<D>>,
  // No detour by way of a third item is shorter than going directly.
  triangles: Finding<Triangle<D>>,
  // No distance is longer than both legs of a detour, as an exact hierarchy needs.
  hierarchy: Finding<Triangle<D>>,
}

// Whether a metric index can rely on the sample. It may have different items at zero.
pub fn Findings.is_pseudometric(self) -> Bool {
  @nonnegativity.holds() and @identity.holds() and @symmetry.holds() and @triangles.holds()
}

pub fn Findings.is_metric(self) -> Bool { @is_pseudometric() and @separation.holds() }

// Whether some tree of clusters reproduces every distance of the sample.
pub fn Findings.is_ultrametric(self) -> Bool { @is_metric() and @hierarchy.holds() }

// Whether the tolerance let a miss pass in any property of a pseudometric.
fn Findings.needs_tolerance(self) -> Bool {
  @nonnegativity.tolerated_pairs > 0
    or @identity.tolerated_pairs > 0
    or @symmetry.tolerated_pairs > 0
    or @triangles.tolerated_pairs > 0
}

pub fn Table.check(self, options: Options = Options {}) -> Findings<D> {
  Findings {
    nonnegativity: @check_nonnegativity(options),
    identity: @check_identity(options),
    separation: @check_separation(options),
    symmetry: @check_symmetry(options),
    triangles: @check_triangles(options),
    hierarchy: @check_hierarchy(options),
  }
}
