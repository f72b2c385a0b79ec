// Turns a plate's densities into concentrations.
part report_rules, report_comparison, exclusion_rule, lab_limits_rule

import server/store
import ./calibration { Calibration, LabLimits, is_between_asymptotes, is_quantifiable }
import ./curve { Curve }
import ./fitting { Point, Weighting }
import ./flags { Flag }
import ./layout { Concentration, Layout, Role }
import ./plate { Well, well_count }
import ./readings { Reading, Readings }
import ./replicates { MaxCv }

// `measured` is what was in the well, and `concentration` is that times the dilution.
pub data Amount { measured: F64, concentration: F64 }

// `response` is the density less the mean of the blanks. A standard's `residual` is its response
// less the curve's.
pub data WellResult {
  role: Role,
  density: F64? = none,
  response: F64? = none,
  residual: F64? = none,
  amount: Amount? = none,
  flags: List<Flag> = [],
}

// The standards, controls or unknowns that share a role. `mean` and `cv_percent` cover those of its
// wells that have a concentration, and `flags` includes every one of its wells' flags.
pub data Group { role: Role, wells: List<Well>, mean: Amount?, cv_percent: F64?, flags: List<Flag> }

// `wells` is indexed by well, and `groups` is in the order of their first wells.
pub type Report {
  pub readonly blank_mean: F64,
  pub readonly calibration: Calibration,
  pub readonly wells: List<WellResult>,
  pub readonly groups: List<Group>,
}

pub Report is store.Row

pub type Rejection = no_blank_reading | too_few_standards | not_converged | not_monotone

// The claims come in three kinds: when a plate is rejected, exactly what its report says, and the
// harm that's ruled out even if one of those rules is wrong. report_rules.stet defines their terms.
pub fn analyze(
  plan: Layout,
  plate_readings: Readings,
  max_cv: MaxCv,
  excluded: [Well] = [],
  weighting: Weighting = :equal,
  lab: LabLimits = LabLimits {},
) -> Report {
  // A plate is rejected only if no blank that counts was read, or its standards can't be fitted.
  claim (fails Rejection.no_blank_reading) == (blanks_on(plan, plate_readings, excluded).size == 0)
  claim if replicates.mean_of(blanks_on(plan, plate_readings, excluded)) is some(mean)
      and fitting.fit(standards_on(plan, plate_readings, excluded, mean), weighting) returns _ {
    succeeds
  }

  // The blanks' mean, the curve and the range come from this plate's own blanks and standards,
  // apart from those that were excluded.
  claim if succeeds {
    points = standards_on(plan, plate_readings, excluded, result.blank_mean)
    lost = layout.lost_nominals(plan, excluded)
    identical(
      some(result.blank_mean),
      replicates.mean_of(blanks_on(plan, plate_readings, excluded)),
    )
      and identical(result.calibration.fit, fitting.fit(points, weighting))
      and calibration.is_calibrated_by(result.calibration, points, plan.nominals, max_cv, lost, lab)
  }

  // The same standards always give the same calibration, which exclusion_rule.stet relies on. The
  // last claim says what a calibration has to be like, but not outright that only one is.
  claim if succeeds {
    points = standards_on(plan, plate_readings, excluded, result.blank_mean)
    lost = plan.nominals_lost_with(excluded)
    identical(
      result.calibration,
      calibration.calibrate(points, plan.nominals, max_cv, lost, weighting, lab),
    )
  }

  // Every well is reported, with its role, and the numbers and the flags that its reading gives.
  claim if succeeds {
    result.wells.size == well_count and every at, well in result.wells {
      (reading, is_excluded) = (plate_readings.wells[at], excluded.has(at))
      identical(well.role, plan.roles[at])
        and follows_from(
          well, reading, is_excluded, result.blank_mean, result.calibration.fit.curve,
        )
        and has_own_flags(well, reading, is_excluded, result.calibration)
        and has_groups_flags(well, at, result.groups)
    }
  }

  // Each standard, control and unknown is in exactly one group.
  claim if succeeds { groups_each_well_once(result.groups, plan) }

  // A group has all of its replicates, and its mean, CV and flags follow from them.
  claim if succeeds {
    every group in result.groups {
      has_its_wells(group, plan)
        and sums_up(group, result.wells, excluded, result.calibration, max_cv)
    }
  }

  // The rest are about harm. No doubtful well or group is left without a flag.
  claim if succeeds {
    (every well in result.wells { is_sound(well, result.calibration) })
      and (every group in result.groups { is_sound_group(group, result.calibration, max_cv) })
  }

  // Nothing outside the lab's limits is left without the flag that says so.
  claim if succeeds {
    (every well in result.wells { heeds(lab, well.amount, well.flags) })
      and (every group in result.groups { heeds(lab, group.mean, group.flags) })
  }

  // Someone who reads just one well's row still learns that its replicates disagree.
  claim if succeeds {
    every group in result.groups { warns_of_spread(group, result.wells, max_cv) }
  }

  // An excluded well can't be taken for a result.
  claim if succeeds {
    every at in excluded { is_left_out(result.wells[at]) }
  }

  blank_mean = replicates.mean(blank_densities(plan, plate_readings, excluded))
    else fail Rejection.no_blank_reading
  points = standard_points(plan, plate_readings, excluded, blank_mean)
  lost = plan.nominals_lost_with(excluded)
  calibrated = calibration.calibrate(
    points, plan.nominals, max_cv, lost, weighting, lab,
  ) catch failure {
    fail rejection_for(failure)
  }

  var wells = List<WellResult>()
  for well in 0..well_count {
    (role, reading) = (plan.roles[well], plate_readings.wells[well])
    wells.push(read_well(role, reading, excluded.has(well), blank_mean, calibrated))
  }

  groups = groups_of(plan, wells, excluded, calibrated, max_cv)
  spec alone = wells
  flag_replicates(edit wells, groups)
  prove every group in groups { sums_up(group, wells, excluded, calibrated, max_cv) } by {
    prove identical(measured_in(group, wells), measured_in(group, alone))
  }

  Report { blank_mean, calibration: calibrated, wells, groups }
}

table rejection_for(failure: fitting.Failure) -> Rejection {
  :too_few_standards => :too_few_standards
  :not_converged     => :not_converged
  :not_monotone      => :not_monotone
}

fn blank_densities(plan: Layout, plate_readings: Readings, excluded: [Well]) -> List<F64> {
  claim identical(result[..], blanks_on(plan, plate_readings, excluded))

  var densities = List<F64>()
  for well, role in plan.roles {
    if excluded.has(Well(well)) { continue }
    if role is :blank and plate_readings.wells[well] is :density(density) {
      densities.push(density)
    }
  }

  densities
}

fn standard_points(
  plan: Layout,
  plate_readings: Readings,
  excluded: [Well],
  blank_mean: F64,
) -> List<Point> {
  claim identical(result[..], standards_on(plan, plate_readings, excluded, blank_mean))

  var points = List<Point>()
  for well, role in plan.roles {
    if excluded.has(Well(well)) { continue }
    if role is :standard(concentration) and plate_readings.wells[well] is :density(density) {
      points.push(Point { concentration, response: density - blank_mean })
    }
  }

  points
}

fn read_well(
  role: Role,
  reading: Reading,
  is_excluded: Bool,
  blank_mean: F64,
  calibrated: Calibration,
) -> WellResult {
  claim identical(result.role, role)
  claim follows_from(result, reading, is_excluded, blank_mean, calibrated.fit.curve)
  claim every flag: Flag {
    result.flags.has(flag) == earns(result, reading, is_excluded, calibrated, flag)
  }

  claim is_sound(result, calibrated)

  if role is :empty { return WellResult { role } }
  if is_excluded {
    :density(density) = reading else return WellResult { role, flags: [:excluded] }
    return WellResult { role, density, response: density - blank_mean, flags: [:excluded] }
  }

  density = match reading {
    :density(value) => value
    :saturated => return WellResult { role, flags: [:saturated] }
    :missing => return WellResult { role, flags: [:no_reading] }
  }

  response = density - blank_mean
  var well = WellResult { role, density, response }
  if role is :blank { return well }
  if role is :standard(known) {
    well.residual = response - calibrated.fit.curve.response_at(known)
  }

  match calibration.back_calculate(calibrated.fit.curve, response) {
    :refused(flag) => well.flags.push(flag)
    :measured(measured) => {
      well.amount = amount_of(role, measured)
      well.flags = calibrated.flags_for(measured)
    }
  }

  well
}

fn groups_of(
  plan: Layout,
  wells: [WellResult],
  excluded: [Well],
  calibrated: Calibration,
  max_cv: MaxCv,
) -> List<Group> {
  proved require are_ungrouped(wells)

  claim groups_each_well_once(result, plan)
  claim every group in result {
    has_its_wells(group, plan)
      and sums_up(group, wells, excluded, calibrated, max_cv)
      and is_sound_group(group, calibrated, max_cv)
  }

  var groups = List<Group>()
  for done, role in plan.roles {
    invariant every group in groups {
      has_its_wells(group, plan)
        and sums_up(group, wells, excluded, calibrated, max_cv)
        and is_sound_group(group, calibrated, max_cv)
    }

    invariant every at in 0..well_count { groups.count(group => group.role == plan.roles[at]) <= 1 }
    invariant every at in 0..done {
      plan.roles[at] is :blank | :empty or groups.count(group => group.role == plan.roles[at]) == 1
    }

    if role is :blank | :empty or groups.any(group => group.role == role) { continue }
    summary = summarize(role, plan, wells, excluded, calibrated, max_cv)
    prove plan.roles[done] == role
    prove summary.wells.has(done)
    prove has_its_wells(summary, plan)
    groups.push(summary)
  }

  prove every at, role in plan.roles {
    groups.count(group => group.wells.has(at)) == groups.count(group => group.role == role)
  } by {
    prove every group in groups { group.wells.has(at) == (group.role == role) }
  }

  groups
}

fn summarize(
  role: Role,
  plan: Layout,
  wells: [WellResult],
  excluded: [Well],
  calibrated: Calibration,
  max_cv: MaxCv,
) -> Group {
  proved require are_ungrouped(wells)

  claim identical(result.role, role)
  claim result.wells == range_list(0, well_count).filter(at => plan.roles[at] == role)
  claim every at, each_role in plan.roles { result.wells.has(at) == (each_role == role) }
  claim sums_up(result, wells, excluded, calibrated, max_cv)
  claim is_sound_group(result, calibrated, max_cv)

  var members = List<Well>()
  for well, each_role in plan.roles {
    if each_role == role { members.push(well) }
  }

  measured = members.filter_map(well => wells[well].amount?.measured)
  mean = replicates.mean(measured).map(value => amount_of(role, value))

  var flags = List<Flag>()
  for done, well in members {
    invariant every flag: Flag {
      flags.has(flag) == any at in members[..done] { wells[at].flags.has(flag) }
    }

    add_flags(edit flags, wells[well].flags)
  }

  // Rounding can take a mean just past a limit that its wells are on.
  if mean is some(amount) { add_flags(edit flags, calibrated.flags_for(amount.measured)) }

  // Without this, a duplicate that's so far off as to have no concentration would leave its partner
  // looking fine.
  if 0 < measured.size < members.count(well => not excluded.has(well)) {
    flags.push(:incomplete_replicates)
  }

  if replicates.spread_exceeds(measured, max_cv) { flags.push(:high_cv) }
  Group { role, wells: members, mean, cv_percent: replicates.cv_percent(measured), flags }
}

fn add_flags(edit flags: List<Flag>, more: [Flag]) {
  claim every flag: Flag { flags.has(flag) == ((old flags).has(flag) or more.has(flag)) }

  for flag in more { flags.push_unique(flag) }
}

// Repeats each group's own flags on those of its wells that have a concentration.
fn flag_replicates(edit wells: List<WellResult>, groups: [Group]) {
  proved require wells.size == well_count

  claim only_gained_flags(wells, old wells, groups)

  for group in groups { flag_group(edit wells, group) }
}

fn flag_group(edit wells: List<WellResult>, group: Group) {
  proved require wells.size == well_count

  claim wells.size == well_count
  claim every at, well in wells {
    identical(well, WellResult { ..(old wells)[at], flags: well.flags })
  }

  claim every at, well in wells {
    every flag: Flag {
      is_shared = is_about_replicates(flag)
        and group.flags.has(flag)
        and well.amount is not none
        and group.wells.has(at)
      well.flags.has(flag) == ((old wells)[at].flags.has(flag) or is_shared)
    }
  }

  shared_flags = group.flags.filter(flag => flag is :high_cv | :incomplete_replicates)
  for well in group.wells {
    if wells[well].amount is not none { wells[well].flags.extend(shared_flags) }
  }
}

// No well has a flag about its replicates yet.
spec fn are_ungrouped(wells: [WellResult]) -> Bool {
  wells.size == well_count and every well in wells {
    not well.flags.has(:high_cv) and not well.flags.has(:incomplete_replicates)
  }
}

// Each well is as it was before, but for the flags that it takes from these groups.
spec fn only_gained_flags(wells: [WellResult], before: [WellResult], groups: [Group]) -> Bool {
  wells.size == well_count and before.size == well_count and every at, well in wells {
    identical(well, WellResult { ..before[at], flags: well.flags }) and every flag: Flag {
      is_shared = is_about_replicates(flag)
        and well.amount is not none
        and any group in groups { group.wells.has(at) and group.flags.has(flag) }
      well.flags.has(flag) == (before[at].flags.has(flag) or is_shared)
    }
  }
}

fn amount_of(role: Role, measured: F64) -> Amount {
  Amount {
    measured,
    concentration: if role is :unknown(_, dilution) { measured * dilution } else { measured },
  }
}
