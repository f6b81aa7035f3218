// Tests a measure of difference, on sample items, for the properties that indexes and clustering
// methods assume.

pub module

part parts/numbers, parts/tables, parts/findings, parts/pairs, parts/triangles, parts/checks
