// The reasons that a result can't be taken at face value.

pub type Flag =
  // The well has no concentration.
  | saturated
  | no_reading
  | beyond_zero_asymptote
  | beyond_infinite_asymptote
  | off_scale
  // It has one, but that isn't quantifiable.
  | below_lloq
  | above_uloq
  | no_quantifiable_range
  // Its replicates disagree, or some of them have no concentration to compare.
  | high_cv
  | incomplete_replicates
  // A scientist left the well out, so it has no concentration. Its group carries this too.
  | excluded
