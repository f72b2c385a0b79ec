// A fitted curve with its limits of quantitation, and reading a response back off it.
import server/store
import ./curve { Curve }
import ./fitting { Fit, Point }
import ./flags { Flag }
import ./layout { Concentration }
import ./replicates { MaxCv }

// The lower and upper limits of quantitation. They apply to what's in the well, before dilution.
pub data Range { lloq: F64, uloq: F64 }

// How well one non-zero standard reads back off the curve. It has no recovery unless it has points,
// and every one of them reads back.
pub data Level { concentration: F64, recovery_percent: F64?, is_acceptable: Bool }

pub type Calibration {
  pub readonly fit: Fit,
  pub readonly levels: List<Level>,
  pub readonly range: Range?,
}

pub Calibration is store.Row

// `nominals` has each of the layout's standard concentrations, from lowest to highest. One whose
// wells were all saturated or unread has no points, and isn't acceptable.
pub fn calibrate(points: [Point], nominals: [Concentration], max_cv: MaxCv) -> Calibration {
  fit = fitting.fit(points)
  levels = nominals
    .filter(concentration => concentration > 0.0)
    .map(concentration => judge_level(fit.curve, points, concentration, max_cv))

  Calibration { fit, levels, range: quantifiable_range(levels) }
}

// The usual tolerance for a ligand-binding assay's standards.
const max_bias_percent = 20.0

fn judge_level(fitted: Curve, points: [Point], concentration: F64, max_cv: MaxCv) -> Level {
  unreadable = Level { concentration, recovery_percent: none, is_acceptable: false }
  var measured = List<F64>()
  for point in points {
    if point.concentration != concentration { continue }
    :measured(value) = back_calculate(fitted, point.response) else return unreadable
    measured.push(value)
  }

  recovery = 100.0 * (replicates.mean(measured) else return unreadable) / concentration
  is_accurate = (recovery - 100.0).abs() <= max_bias_percent
  is_acceptable = is_accurate and not replicates.spread_exceeds(measured, max_cv)
  Level { concentration, recovery_percent: recovery, is_acceptable }
}

// The range spans the longest run of two or more acceptable levels, or the lowest of equal runs.
fn quantifiable_range(levels: [Level]) -> Range? {
  var range: Range? = none, longest = 1, length = 0
  for at, level in levels {
    length = if level.is_acceptable { length + 1 } else { 0 }
    if length > longest {
      longest = length
      range = Range { lloq: levels[at + 1 - length].concentration, uloq: level.concentration }
    }
  }

  range
}

pub type BackCalculation = measured(F64) | refused(Flag)

// Returns the concentration in the well, or the reason that there's none.
pub fn back_calculate(fitted: Curve, response: F64) -> BackCalculation {
  claim if not is_between_asymptotes(fitted, response) {
    result is :refused(:beyond_zero_asymptote | :beyond_infinite_asymptote)
  }

  match fitted.invert(response) {
    :beyond_zero_asymptote => :refused(:beyond_zero_asymptote)
    :beyond_infinite_asymptote => :refused(:beyond_infinite_asymptote)
    // A very shallow curve can give a number that has overflowed, or would once it's diluted.
    :concentration(value) => if 1e-100 <= value <= 1e100 {
      :measured(value)
    } else {
      :refused(:off_scale)
    }
  }
}

pub spec fn is_between_asymptotes(fitted: Curve, response: F64) -> Bool {
  fitted.a < response < fitted.d or fitted.d < response < fitted.a
}

// Returns the flag for a concentration that isn't quantifiable.
pub fn range_flag(range: Range?, measured: F64) -> Flag? {
  claim (result is none) == is_quantifiable(range, measured)

  Range { lloq, uloq } = range else return :no_quantifiable_range
  if lloq <= measured <= uloq { none } else if measured < lloq { :below_lloq } else { :above_uloq }
}

pub spec fn is_quantifiable(range: Range?, measured: F64) -> Bool {
  range is some(limits) and limits.lloq <= measured <= limits.uloq
}
