// What a report has to say about its plate, for the claims on `analyze`. Nothing here runs, and it
// mustn't call the analysis's own helpers, or one slip would change both the code and its rule.
part of analysis

// The densities of the blanks that were read, in the order of their wells.
spec fn blanks_on(plan: Layout, plate_readings: Readings) -> [F64] {
  range_list(0, well_count)
    .filter_map(well => match (plan.roles[well], plate_readings.wells[well]) {
      (:blank, :density(density)) => some(F64(density))
      else => none
    })
}

// The standards that were read, in the order of their wells.
spec fn standards_on(plan: Layout, plate_readings: Readings, blank_mean: F64) -> [Point] {
  range_list(0, well_count)
    .filter_map(well => match (plan.roles[well], plate_readings.wells[well]) {
      (:standard(known), :density(density)) =>
        some(Point { concentration: known, response: density - blank_mean })
      else => none
    })
}

// Each of a well's numbers is there just when it should be, and follows from the well's reading.
spec fn follows_from(well: WellResult, reading: Reading, blank_mean: F64, fitted: Curve) -> Bool {
  if well.role is not :empty and reading is :density(density) {
    response = density - blank_mean
    residual = well.role.nominal().map(known => response - fitted.response_at(known))
    measured = if well.role is :blank { none } else { calibration.read_back(fitted, response) }
    identical(well.density, some(F64(density)))
      and identical(well.response, some(response))
      and identical(well.residual, residual)
      and is_amount(well.amount, well.role, measured)
  } else {
    well.density is none and well.response is none and well.residual is none and well.amount is none
  }
}

// Only an unknown is diluted.
spec fn is_amount(found: Amount?, role: Role, measured: F64?) -> Bool {
  Amount { measured: in_well, concentration } = found else return measured is none
  identical(some(in_well), measured)
    and identical(
      concentration,
      if role is :unknown(_, factor) { in_well * factor } else { in_well },
    )
}

// The one flag, if any, that a well earns by itself, whatever its replicates read.
spec fn own_flag(well: WellResult, reading: Reading, calibrated: Calibration) -> Flag? {
  if well.role is :empty { return none }
  if reading is :saturated { return :saturated }
  if reading is :missing { return :no_reading }
  if well.role is :blank { return none }
  if well.amount is some(amount) {
    return calibration.limit_flag(calibrated.range, amount.measured)
  }

  calibration.why_unreadable(calibrated.fit.curve, try well.response)
}

spec fn is_about_replicates(flag: Flag) -> Bool { flag is :high_cv | :incomplete_replicates }

// Apart from flags about its replicates, a well has the flag that it has earned and no other.
spec fn has_own_flag(well: WellResult, reading: Reading, calibrated: Calibration) -> Bool {
  every flag: Flag {
    if not is_about_replicates(flag) {
      well.flags.has(flag) == (own_flag(well, reading, calibrated) == flag)
    }
  }
}
