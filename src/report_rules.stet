// What a report has to say about its plate, for the claims on `analyze`. Nothing here runs, and it
// mustn't call the analysis's own helpers, or one slip would change both the code and its rule.
part of analysis

// The densities of the blanks that were read and not excluded, in the order of their wells.
spec fn blanks_on(plan: Layout, plate_readings: Readings, excluded: [Well]) -> [F64] {
  range_list(0, well_count)
    .filter_map(well => match (plan.roles[well], plate_readings.wells[well]) {
      (:blank, :density(density)) if not excluded.has(well) => some(F64(density))
      else => none
    })
}

// The standards that were read and not excluded, in the order of their wells.
spec fn standards_on(
  plan: Layout,
  plate_readings: Readings,
  excluded: [Well],
  blank_mean: F64,
) -> [Point] {
  range_list(0, well_count)
    .filter_map(well => match (plan.roles[well], plate_readings.wells[well]) {
      (:standard(known), :density(density)) if not excluded.has(well) =>
        some(Point { concentration: known, response: density - blank_mean })
      else => none
    })
}

// Each of a well's numbers is there just when it should be, and follows from the well's reading.
spec fn follows_from(
  well: WellResult,
  reading: Reading,
  is_excluded: Bool,
  blank_mean: F64,
  fitted: Curve,
) -> Bool {
  if well.role is not :empty and reading is :density(density) {
    response = density - blank_mean
    residual = if is_excluded {
      none
    } else {
      well.role.nominal().map(known => response - fitted.response_at(known))
    }

    measured = if is_excluded or well.role is :blank {
      none
    } else {
      calibration.read_back(fitted, response)
    }

    identical(well.density, some(F64(density)))
      and identical(well.response, some(response))
      and identical(well.residual, residual)
      and is_amount(well.amount, well.role, measured)
  } else {
    well.density is none and well.response is none and well.residual is none and well.amount is none
  }
}

// Only an unknown is diluted.
spec fn is_amount(found: Amount?, role: Role, measured: F64?) -> Bool {
  Amount { measured: in_well, concentration } = found else return measured is none
  identical(some(in_well), measured)
    and identical(
      concentration,
      if role is :unknown(_, factor) { in_well * factor } else { in_well },
    )
}

// Whether a well earns this flag by itself, whatever its replicates read.
spec fn earns(
  well: WellResult,
  reading: Reading,
  is_excluded: Bool,
  calibrated: Calibration,
  flag: Flag,
) -> Bool {
  if well.role is :empty { return false }
  if is_excluded { return flag is :excluded }
  if reading is :saturated { return flag is :saturated }
  if reading is :missing { return flag is :no_reading }
  if well.role is :blank { return false }
  if well.amount is some(amount) {
    return calibration.is_flag_for(calibrated, amount.measured, flag)
  }

  well.response is some(response)
    and flag == calibration.why_unreadable(calibrated.fit.curve, response)
}

spec fn is_about_replicates(flag: Flag) -> Bool { flag is :high_cv | :incomplete_replicates }

// Apart from flags about its replicates, a well has the flags that it has earned and no other.
spec fn has_own_flags(
  well: WellResult,
  reading: Reading,
  is_excluded: Bool,
  calibrated: Calibration,
) -> Bool {
  every flag: Flag {
    if not is_about_replicates(flag) {
      well.flags.has(flag) == earns(well, reading, is_excluded, calibrated, flag)
    }
  }
}

// A group has just the wells that share its role, each of them once and in order.
spec fn has_its_wells(group: Group, plan: Layout) -> Bool {
  group.role is not :blank | :empty
    and group.wells.size > 0
    and group.wells == range_list(0, well_count).filter(at => plan.roles[at] == group.role)
}

// Blanks and empty wells are in no group, and every other well is in just one.
spec fn groups_each_well_once(groups: [Group], plan: Layout) -> Bool {
  every at, role in plan.roles {
    groups.count(group => group.wells.has(at)) == if role is :blank | :empty { 0 } else { 1 }
  }
}

// What was measured in those of a group's wells that have a concentration.
spec fn measured_in(group: Group, wells: [WellResult]) -> [F64] {
  group.wells.filter_map(at => wells.get(at)?.amount?.measured)
}

// A group's mean, CV and flags follow from its wells.
spec fn sums_up(
  group: Group,
  wells: [WellResult],
  excluded: [Well],
  calibrated: Calibration,
  max_cv: F64,
) -> Bool {
  measured = measured_in(group, wells)
  is_amount(group.mean, group.role, replicates.mean_of(measured))
    and identical(group.cv_percent, replicates.cv_of(measured))
    and every flag: Flag {
      group.flags.has(flag) == match flag {
        :high_cv => replicates.is_spread(measured, max_cv)
        :incomplete_replicates => 0 < measured.size < group.wells.count(at => not excluded.has(at))
        else => (any at in group.wells { wells.get(at) is some(well) and well.flags.has(flag) })
          or (group.mean is some(mean) and calibration.is_flag_for(calibrated, mean.measured, flag))
      }
    }
}

// A well has a flag about its replicates just when it has a concentration, and its group has that
// flag.
spec fn has_groups_flags(well: WellResult, at: Well, groups: [Group]) -> Bool {
  every flag: Flag {
    if is_about_replicates(flag) {
      well.flags.has(flag)
        == (well.amount is not none
          and any group in groups { group.wells.has(at) and group.flags.has(flag) })
    }
  }
}

// A response that isn't between the asymptotes has no concentration, and a flag says so. Any
// concentration is quantifiable or flagged.
spec fn is_sound(well: WellResult, calibrated: Calibration) -> Bool {
  is_back_calculable =
    well.response is some(response) and is_between_asymptotes(calibrated.fit.curve, response)
  match well.amount {
    some(amount) => is_back_calculable
      and (is_quantifiable(calibrated.range, amount.measured) or well.flags.size > 0)
    none => well.role is :blank | :empty or well.flags.size > 0
  }
}

// A mean that isn't quantifiable needs a flag about the range, since `excluded` doesn't say that.
spec fn is_sound_group(group: Group, calibrated: Calibration, max_cv: F64) -> Bool {
  is_unquantifiable =
    group.mean is some(mean) and not is_quantifiable(calibrated.range, mean.measured)
  is_spread = group.cv_percent is some(cv) and cv > max_cv
  says_so = group.flags.has(:below_lloq)
    or group.flags.has(:above_uloq)
    or group.flags.has(:no_quantifiable_range)
  (not is_unquantifiable or says_so) and (not is_spread or group.flags.has(:high_cv))
}

// A concentration that's outside the lab's limits, before dilution, has the flag that says which.
spec fn heeds(lab: LabLimits, amount: Amount?, flags: [Flag]) -> Bool {
  Amount { measured, .. } = amount else return true
  (if lab.lloq is some(lloq) and measured < lloq { flags.has(:below_lloq) })
    and (if lab.uloq is some(uloq) and measured > uloq { flags.has(:above_uloq) })
}

// If a group spreads too far, each of its wells that has a concentration says so.
spec fn warns_of_spread(group: Group, wells: [WellResult], max_cv: F64) -> Bool {
  require wells.size == well_count

  if replicates.is_spread(measured_in(group, wells), max_cv) {
    every at in group.wells { wells[at].amount is none or wells[at].flags.has(:high_cv) }
  }
}

// A well has no residual or concentration, and a flag says why unless it's empty.
spec fn is_left_out(well: WellResult) -> Bool {
  well.residual is none
    and well.amount is none
    and (well.role is :empty or well.flags.has(:excluded))
}
