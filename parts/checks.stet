// Checks every property of a table.

part of examiner

pub data Findings<D: Distance> {
  // No distance is below zero.
  nonnegativity: Finding<Leg<D>>,
  // An item is at zero from itself, and from its copies.
  identity: Finding<Leg<D>>,
  // Different items aren't at zero.
  separation: Finding<Leg<D>>,
  // A pair has the same distance in both directions.
  symmetry: Finding<Asymmetry<D>>,
}

// Checks a table in which each row is a different item.
pub fn Table.check(self, options: Options = Options {}) -> Findings<D> {
  @check_with_copies((_, _) => false, options)
}

// `is_same` says whether two positions hold copies of one item.
fn Table.check_with_copies(self, is_same: fn(Size, Size) -> Bool, options: Options) -> Findings<D> {
  Findings {
    nonnegativity: @check_nonnegativity(options),
    identity: @check_identity(is_same, options),
    separation: @check_separation(is_same, options),
    symmetry: @check_symmetry(options),
  }
}
