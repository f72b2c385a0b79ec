// Proves that a lab's limits change nothing in a report but its range and its flags. Nothing calls
// this code.
part of analysis

pub proof fn lab_limits_change_no_number(
  plan: Layout,
  plate_readings: Readings,
  max_cv: MaxCv,
  excluded: [Well],
  weighting: Weighting,
  one: LabLimits,
  other: LabLimits,
) {
  claim if analyze(plan, plate_readings, max_cv, excluded, weighting, one) returns first
      and analyze(plan, plate_readings, max_cv, excluded, weighting, other) returns second {
    identical(first.blank_mean, second.blank_mean)
      and identical(first.calibration.fit, second.calibration.fit)
      and identical(first.calibration.levels, second.calibration.levels)
      and (every at, well in first.wells {
        identical(well, WellResult { ..second.wells[at], flags: well.flags })
      })
      and every group in first.groups {
        any twin in second.groups { has_same_numbers(group, twin) }
      }
  }

  if analyze(plan, plate_readings, max_cv, excluded, weighting, one) returns first
      and analyze(plan, plate_readings, max_cv, excluded, weighting, other) returns second {
    prove every at, well in first.wells {
      identical(well, WellResult { ..second.wells[at], flags: well.flags })
    }

    prove every group in first.groups {
      every twin in second.groups {
        if group.role == twin.role { has_same_numbers(group, twin) }
      }
    } by {
      if group.role == twin.role {
        same_numbers(plan, group, twin, first, second, excluded, max_cv)
      }
    }

    roles_have_groups(plan, first.groups, second.groups)
  }
}

// A plate that's fitted with one lab's limits is never rejected with another's, or with none. The
// call of `fit` is the one that `first` came from, and only tells the prover that it didn't panic.
pub proof fn lab_limits_reject_no_plate(
  plan: Layout,
  plate_readings: Readings,
  max_cv: MaxCv,
  excluded: [Well],
  weighting: Weighting,
  one: LabLimits,
  other: LabLimits,
) {
  claim if analyze(plan, plate_readings, max_cv, excluded, weighting, one) returns first
      and fitting.fit(
        standards_on(plan, plate_readings, excluded, first.blank_mean),
        weighting,
      ) returns _
      and analyze(plan, plate_readings, max_cv, excluded, weighting, other) fails _ {
    false
  }
}
