// The mean and the spread of repeated measurements.

// The largest coefficient of variation that a run allows, as a percentage.
pub type MaxCv = F64 where 0.0 < it and it.is_finite()

// Returns none if there are no values.
pub fn mean(values: [F64]) -> F64? {
  claim identical(result, mean_of(values))

  if values.is_empty() { none } else { values.sum() / F64(values.size) }
}

// The sample standard deviation as a percentage of the mean, for positive values. Returns none if
// there are fewer than two.
pub fn cv_percent(values: [F64]) -> F64? {
  claim identical(result, cv_of(values))

  if values.size < 2 { return none }
  center = try mean(values)
  100.0 * (values.sum(value => (value / center - 1.0).powi(2)) / F64(values.size - 1)).sqrt()
}

pub fn spread_exceeds(values: [F64], max_cv: MaxCv) -> Bool {
  claim result == is_spread(values, max_cv)

  cv_percent(values) is some(cv) and cv > max_cv
}

// The same formulas, for claims. They're kept apart so that a slip in the code can't change both.
pub spec fn mean_of(values: [F64]) -> F64? {
  if values.size > 0 { values.sum() / F64(values.size) } else { none }
}

pub spec fn cv_of(values: [F64]) -> F64? {
  if values.size <= 1 { return none }
  center = values.sum() / F64(values.size)
  relative_variance = values.sum(value => (value / center - 1.0).powi(2)) / F64(values.size - 1)
  100.0 * relative_variance.sqrt()
}

pub spec fn is_spread(values: [F64], max_cv: F64) -> Bool {
  cv_of(values) is some(cv) and cv > max_cv
}

expect mean([]) is none and mean([1.0, 2.0, 6.0]) == 3.0
expect cv_percent([5.0]) is none and cv_percent([5.0, 5.0]) == 0.0
expect cv_percent([9.0, 10.0, 11.0]) is some(cv) and cv.is_near(10.0, 1e-12)

// These have a CV of exactly 50%.
expect not spread_exceeds([1.0, 2.0, 3.0], 50.0) and spread_exceeds([1.0, 2.0, 3.0], 49.99)
