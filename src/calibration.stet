// A fitted curve with its limits of quantitation, and reading a response back off it.
import server/store
import ./curve { Curve }
import ./fitting { Fit, Point, Weighting }
import ./flags { Flag }
import ./layout { Concentration }
import ./replicates { MaxCv }

// The lower and upper limits of quantitation. They apply to what's in the well, before dilution.
pub data Range { lloq: F64, uloq: F64 }

pub type LabLimit = F64 where 1e-18 <= it <= 1e18

// The limits that a lab validated its assay for, if it gave any.
pub data LabLimits { lloq: LabLimit? = none, uloq: LabLimit? = none } where are_in_order(lloq, uloq)

pub fn are_in_order(lloq: LabLimit?, uloq: LabLimit?) -> Bool {
  (some(low), some(high)) = (lloq, uloq) else return true
  low < high
}

// The verdict on one non-zero standard, by how well it reads back off the curve. It has no recovery
// unless it has points, and every one of them reads back.
pub data Level { concentration: F64, recovery_percent: F64?, is_acceptable: Bool }

// `range` is the part of the plate's own range that's within the lab's limits.
pub type Calibration {
  pub readonly fit: Fit,
  pub readonly levels: List<Level>,
  pub readonly range: Range?,
  pub readonly lab: LabLimits = LabLimits {},
}

pub Calibration is store.Row

// `nominals` has each of the layout's standard concentrations, from lowest to highest. One whose
// wells were all saturated or unread has no points, and isn't acceptable. `lost` has those whose
// wells were all excluded, which aren't judged at all.
pub fn calibrate(
  points: [Point],
  nominals: [Concentration],
  max_cv: MaxCv,
  lost: [Concentration] = [],
  weighting: Weighting = :equal,
  lab: LabLimits = LabLimits {},
) -> Calibration {
  proved require every i in 1..nominals.size { nominals[i - 1] < nominals[i] }

  claim if fitting.fit(points, weighting) returns _ { succeeds }
  claim if succeeds { identical(result.fit, fitting.fit(points, weighting)) }
  claim if succeeds {
    is_calibrated_by(result, points, nominals, max_cv, lost, lab)
  }

  // However the range is chosen, it never takes in a standard that failed.
  claim if succeeds {
    every level in result.levels {
      if is_quantifiable(result.range, level.concentration) { level.is_acceptable }
    }
  }

  // Nor does it end at a standard that was lost, unless the lab put its own limit there, or
  // take in two neighbors that were.
  claim if succeeds and result.range is some(limits) {
    every nominal in lost {
      (nominal != limits.lloq or lab.lloq == limits.lloq)
        and (nominal != limits.uloq or lab.uloq == limits.uloq)
    }
  }

  claim if succeeds {
    every i in 1..nominals.size {
      if lost.has(nominals[i - 1]) and lost.has(nominals[i]) {
        not (is_quantifiable(result.range, nominals[i - 1])
          and is_quantifiable(result.range, nominals[i]))
      }
    }
  }

  fit = fitting.fit(points, weighting)
  levels = nominals
    .filter(concentration => concentration > 0.0 and not lost.has(concentration))
    .map(concentration => judge_level(fit.curve, points, concentration, max_cv))

  prove every i in 0..nominals.size {
    every j in 0..i { nominals[j] < nominals[i] }
  }

  prove every i in 0..levels.size {
    every j in 0..i { levels[j].concentration < levels[i].concentration }
  }

  range = quantifiable_range(levels, nominals)
  prove every i in 1..nominals.size {
    if lost.has(nominals[i - 1]) and lost.has(nominals[i]) {
      not (is_quantifiable(range, nominals[i - 1]) and is_quantifiable(range, nominals[i]))
    }
  } by {
    if lost.has(nominals[i - 1]) and lost.has(nominals[i]) {
      range_stops_short(range, levels, nominals, i)
    }
  }

  Calibration { fit, levels, range: narrowed(range, lab), lab }
}

// A lab's limits can only narrow the range, since the plate's standards don't vouch for anything
// outside their own.
fn narrowed(own: Range?, lab: LabLimits) -> Range? {
  claim identical(result, overlap(own, lab))
  claim every measured: F64 {
    is_quantifiable(result, measured)
      == (is_quantifiable(own, measured) and lab_flag(lab, measured) is none)
  }

  var range = try own
  if lab.lloq is some(lloq) and lloq > range.lloq { range.lloq = lloq }
  if lab.uloq is some(uloq) and uloq < range.uloq { range.uloq = uloq }
  if range.lloq <= range.uloq { range } else { none }
}

// If standards i - 1 and i have no levels, a range can't take in both.
proof fn range_stops_short(range: Range?, levels: [Level], nominals: [Concentration], i: Int) {
  require is_range_of(range, levels, nominals),
    1 <= i < nominals.size,
    nominals[i - 1] < nominals[i]
  require every level in levels {
    level.concentration < nominals[i - 1] or nominals[i] < level.concentration
  }

  claim not (is_quantifiable(range, nominals[i - 1]) and is_quantifiable(range, nominals[i]))

  prove every low in 0..levels.size {
    every high in 0..levels.size {
      if is_stretch(levels, nominals, low, high) and levels[low].concentration < nominals[i - 1] {
        levels[high].concentration < nominals[i - 1]
      }
    }
  }
}

// Each standard above zero has its level unless it was lost, and the range is what both those
// levels and the lab allow.
pub spec fn is_calibrated_by(
  calibrated: Calibration,
  points: [Point],
  nominals: [Concentration],
  max_cv: F64,
  lost: [Concentration],
  lab: LabLimits,
) -> Bool {
  levels = calibrated.levels
  judged = nominals.filter(nominal => nominal > 0.0 and not lost.has(nominal))
  levels.size == judged.size
    and (every i, level in levels {
      level.concentration == judged[i] and is_judged(level, calibrated.fit.curve, points, max_cv)
    })
    and identical(calibrated.lab, lab)
    and any own: Range? {
      is_range_of(own, levels, nominals) and identical(calibrated.range, overlap(own, lab))
    }
}

// At each end, the tighter of the plate's limit and the lab's applies.
pub spec fn overlap(own: Range?, lab: LabLimits) -> Range? {
  plates = try own
  lloq = if lab.lloq is some(given) and given > plates.lloq { F64(given) } else { plates.lloq }
  uloq = if lab.uloq is some(given) and given < plates.uloq { F64(given) } else { plates.uloq }
  if lloq <= uloq { Range { lloq, uloq } } else { none }
}

// A standard is acceptable if all of its points read back, within 20% on average and without too
// much spread.
pub spec fn is_judged(level: Level, fitted: Curve, points: [Point], max_cv: F64) -> Bool {
  own = points.filter(point => point.concentration == level.concentration)
  measured = own.filter_map(point => read_back(fitted, point.response))
  if measured.size == own.size and replicates.mean_of(measured) is some(mean) {
    recovery = 100.0 * mean / level.concentration
    identical(level.recovery_percent, some(recovery))
      and level.is_acceptable
        == ((recovery - 100.0).abs() <= 20.0 and not replicates.is_spread(measured, max_cv))
  } else {
    level.recovery_percent is none and not level.is_acceptable
  }
}

// The plate's own range runs from one end of the best stretch to the other. There's none only if
// there's no stretch.
pub spec fn is_range_of(range: Range?, levels: [Level], nominals: [Concentration]) -> Bool {
  match range {
    some(limits) => any low in 0..levels.size {
      any high in 0..levels.size {
        is_best_stretch(levels, nominals, low, high)
          and identical(limits.lloq, levels[low].concentration)
          and identical(limits.uloq, levels[high].concentration)
      }
    }
    none => every i in 1..levels.size { not is_stretch(levels, nominals, i - 1, i) }
  }
}

// No stretch is longer than this one, or as long and lower.
spec fn is_best_stretch(levels: [Level], nominals: [Concentration], low: Int, high: Int) -> Bool {
  is_stretch(levels, nominals, low, high) and every from in 0..levels.size {
    every to in 0..levels.size {
      if is_stretch(levels, nominals, from, to) {
        to - from < high - low or (to - from == high - low and from >= low)
      }
    }
  }
}

// Two or more levels in a row, all of them acceptable, and each of them near the last.
spec fn is_stretch(levels: [Level], nominals: [Concentration], low: Int, high: Int) -> Bool {
  0 <= low < high < levels.size
    and (every i in low..=high { levels[i].is_acceptable })
    and (every i in low + 1..=high { are_near(levels[i - 1], levels[i], nominals) })
}

// No two of the layout's neighboring standards both lie between these levels.
spec fn are_near(lower: Level, upper: Level, nominals: [Concentration]) -> Bool {
  every i in 1..nominals.size {
    not (lower.concentration < nominals[i - 1] and nominals[i] < upper.concentration)
  }
}

// The usual tolerance for a ligand-binding assay's standards.
const max_bias_percent = 20.0

fn judge_level(fitted: Curve, points: [Point], concentration: F64, max_cv: MaxCv) -> Level {
  claim identical(result.concentration, concentration) and is_judged(result, fitted, points, max_cv)

  own = points.filter(point => point.concentration == concentration)
  measured = own.filter_map(point => back_calculate(fitted, point.response).value())
  unreadable = Level { concentration, recovery_percent: none, is_acceptable: false }
  if measured.size < own.size { return unreadable }

  recovery = 100.0 * (replicates.mean(measured) else return unreadable) / concentration
  is_accurate = (recovery - 100.0).abs() <= max_bias_percent
  is_acceptable = is_accurate and not replicates.spread_exceeds(measured, max_cv)
  Level { concentration, recovery_percent: recovery, is_acceptable }
}

// The range spans the longest stretch of two or more acceptable levels, or the lowest of equals.
fn quantifiable_range(levels: [Level], nominals: [Concentration]) -> Range? {
  claim is_range_of(result, levels, nominals)

  var range: Range? = none, longest = 1, length = 0
  spec var best_end = 0
  for at, level in levels {
    invariant 0 <= length <= at and length <= longest and 1 <= longest
    invariant every i in at - length..at { levels[i].is_acceptable }
    invariant every i in at - length + 1..at { are_near(levels[i - 1], levels[i], nominals) }
    invariant length == at
      or not levels[at - length - 1].is_acceptable
      or (length > 0 and not are_near(levels[at - length - 1], levels[at - length], nominals))
    invariant (range is none) == (longest == 1)
    invariant if range is some(limits) {
      is_stretch(levels, nominals, best_end + 1 - longest, best_end)
        and best_end < at
        and identical(limits.lloq, levels[best_end + 1 - longest].concentration)
        and identical(limits.uloq, levels[best_end].concentration)
    }

    invariant every from in 0..at {
      every to in 0..at {
        if is_stretch(levels, nominals, from, to) {
          to - from + 1 < longest or (to - from + 1 == longest and to >= best_end)
        }
      }
    }

    if at > 0 and skips_two(levels[at - 1], level, nominals) { length = 0 }
    length = if level.is_acceptable { length + 1 } else { 0 }
    if length > longest {
      longest = length
      spec best_end = at
      range = Range { lloq: levels[at + 1 - length].concentration, uloq: level.concentration }
    }
  }

  range
}

// Any standard that lies between two levels in a row was lost. A stretch may reach across one.
fn skips_two(lower: Level, upper: Level, nominals: [Concentration]) -> Bool {
  claim result != are_near(lower, upper, nominals)

  for i in 1..nominals.size {
    if lower.concentration < nominals[i - 1] and nominals[i] < upper.concentration { return true }
  }

  false
}

pub type BackCalculation = measured(F64) | refused(Flag)

fn BackCalculation.value(self) -> F64? {
  if self is :measured(value) { value } else { none }
}

// Returns the concentration in the well, or the reason that there's none.
pub fn back_calculate(fitted: Curve, response: F64) -> BackCalculation {
  claim identical(result.value(), read_back(fitted, response))
  claim if result is :refused(flag) { flag == why_unreadable(fitted, response) }
  claim if not is_between_asymptotes(fitted, response) {
    result is :refused(:beyond_zero_asymptote | :beyond_infinite_asymptote)
  }

  match fitted.invert(response) {
    :beyond_zero_asymptote => :refused(:beyond_zero_asymptote)
    :beyond_infinite_asymptote => :refused(:beyond_infinite_asymptote)
    // A very shallow curve can give a number that has overflowed, or would once it's diluted.
    :concentration(value) => if 1e-100 <= value <= 1e100 {
      :measured(value)
    } else {
      :refused(:off_scale)
    }
  }
}

// The curve's formula solved for the concentration, where that has an answer that's on scale.
pub spec fn read_back(fitted: Curve, response: F64) -> F64? {
  Curve { a, b, c, d } = fitted
  solved = (c.ln() + ((response - a).abs().ln() - (d - response).abs().ln()) / b).exp()
  if is_between_asymptotes(fitted, response) and 1e-100 <= solved <= 1e100 { solved } else { none }
}

// The flag for a response that doesn't read back. The curve starts at `a` and ends at `d`.
pub spec fn why_unreadable(fitted: Curve, response: F64) -> Flag {
  if is_between_asymptotes(fitted, response) { return :off_scale }
  is_toward_d = if fitted.a < fitted.d { response > fitted.a } else { response < fitted.a }
  if is_toward_d { :beyond_infinite_asymptote } else { :beyond_zero_asymptote }
}

pub spec fn is_between_asymptotes(fitted: Curve, response: F64) -> Bool {
  fitted.a < response < fitted.d or fitted.d < response < fitted.a
}

// Returns the flags for a concentration that isn't quantifiable. The lab's limits only add to the
// range's flag where there's no range.
pub fn Calibration.flags_for(self, measured: F64) -> List<Flag> {
  claim every flag: Flag { result.has(flag) == is_flag_for(self, measured, flag) }

  var flags = List<Flag>()
  if range_flag(@range, measured) is some(flag) { flags.push(flag) }
  if @lab.lloq is some(lloq) and measured < lloq { flags.push_unique(:below_lloq) }
  if @lab.uloq is some(uloq) and measured > uloq { flags.push_unique(:above_uloq) }
  flags
}

pub spec fn is_flag_for(calibrated: Calibration, measured: F64, flag: Flag) -> Bool {
  limit_flag(calibrated.range, measured) == flag or lab_flag(calibrated.lab, measured) == flag
}

pub spec fn lab_flag(lab: LabLimits, measured: F64) -> Flag? {
  if lab.lloq is some(lloq) and measured < lloq { return :below_lloq }
  if lab.uloq is some(uloq) and measured > uloq { :above_uloq } else { none }
}

fn range_flag(range: Range?, measured: F64) -> Flag? {
  claim (result is none) == is_quantifiable(range, measured)
  claim result == limit_flag(range, measured)

  Range { lloq, uloq } = range else return :no_quantifiable_range
  if lloq <= measured <= uloq { none } else if measured < lloq { :below_lloq } else { :above_uloq }
}

pub spec fn limit_flag(range: Range?, measured: F64) -> Flag? {
  if is_quantifiable(range, measured) { return none }
  limits = range else return :no_quantifiable_range
  if measured < limits.lloq { :below_lloq } else { :above_uloq }
}

pub spec fn is_quantifiable(range: Range?, measured: F64) -> Bool {
  range is some(limits) and limits.lloq <= measured <= limits.uloq
}
