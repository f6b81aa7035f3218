// The properties that are about one pair of items at a time.

part of examiner

// Two measurements of one pair, of which `there` is the longer.
pub data Asymmetry<D: Distance> { there: Leg<D>, back: Leg<D> }

// No distance is below zero.
fn Table.check_nonnegativity(self, options: Options) -> Finding<Leg<D>> {
  @survey_legs(options, (a, b) => fit(zero<D>(), @rows[a][b].widened(), options.tolerance))
}

// An item is at zero from itself, and from any copy of itself.
fn Table.check_identity(self, options: Options) -> Finding<Leg<D>> {
  @survey_legs(options, (a, b) => {
    if @is_same(a, b) { fit_to_zero(@rows[a][b], options.tolerance) } else { :fits }
  })
}

// Different items aren't at zero, or so near it that the tolerance can't tell.
fn Table.check_separation(self, options: Options) -> Finding<Leg<D>> {
  @survey_legs(options, (a, b) => {
    is_zero = counts_as_zero(@rows[a][b], options.tolerance)
    if is_zero and not @is_same(a, b) { Fit<D>.exceeds_by(0) } else { :fits }
  })
}

// A pair has the same distance in both directions.
fn Table.check_symmetry(self, options: Options) -> Finding<Asymmetry<D>> {
  finding =
    @survey_legs(options, (a, b) => fit(@rows[a][b], @rows[b][a].widened(), options.tolerance))
  finding.map(there => Asymmetry { there, back: @leg(there.to, there.from) })
}

fn Table.survey_legs(self, options: Options, judge: fn(Size, Size) -> Fit<D>) -> Finding<Leg<D>> {
  survey(@size(), options.worst_count, judge).map(miss => @leg(miss.from, miss.to))
}
