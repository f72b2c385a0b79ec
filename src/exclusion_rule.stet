// Proves that what an excluded well read makes no difference to the rest of a report. Nothing calls
// this code.
part of analysis

pub proof fn excluded_readings_change_nothing(
  plan: Layout,
  one: Readings,
  other: Readings,
  max_cv: MaxCv,
  excluded: [Well],
  weighting: Weighting,
  lab: LabLimits,
) {
  require differ_only_in(one, other, excluded)

  claim if analyze(plan, one, max_cv, excluded, weighting, lab) returns first
      and analyze(plan, other, max_cv, excluded, weighting, lab) returns second {
    identical(first.blank_mean, second.blank_mean)
      and identical(first.calibration, second.calibration)
      and have_same_groups(first.groups, second.groups)
      and every at in 0..well_count {
        excluded.has(at) or is_same_well(first.wells[at], second.wells[at])
      }
  }

  same_inputs(plan, one, other, excluded)
  if analyze(plan, one, max_cv, excluded, weighting, lab) returns first
      and analyze(plan, other, max_cv, excluded, weighting, lab) returns second {
    prove every at in 0..well_count { look_alike(first.wells[at], second.wells[at]) }
    prove every group in first.groups {
      every twin in second.groups {
        if group.role == twin.role { is_same_group(group, twin) }
      }
    } by {
      if group.role == twin.role {
        same_numbers(plan, group, twin, first, second, excluded, max_cv)
        same_group_flags(
          group, twin, first.wells, second.wells, excluded, first.calibration, max_cv,
        )
      }
    }

    roles_have_groups(plan, first.groups, second.groups)
    roles_have_groups(plan, second.groups, first.groups)
    prove have_same_groups(first.groups, second.groups)
    prove every at in 0..well_count {
      are_same_flags(first.wells[at].flags, second.wells[at].flags)
    } by {
      same_well_flags(first.wells[at], second.wells[at], at, first.groups, second.groups)
    }
  }
}

spec fn differ_only_in(one: Readings, other: Readings, excluded: [Well]) -> Bool {
  every at in 0..well_count {
    excluded.has(at) or identical(one.wells[at], other.wells[at])
  }
}

spec fn is_same_well(one: WellResult, other: WellResult) -> Bool {
  identical(one, WellResult { ..other, flags: one.flags })
    and are_same_flags(one.flags, other.flags)
}

spec fn have_same_groups(one: [Group], other: [Group]) -> Bool {
  (every group in one {
    any twin in other { is_same_group(group, twin) }
  })
    and (every twin in other {
      any group in one { is_same_group(group, twin) }
    })
}

spec fn is_same_group(one: Group, other: Group) -> Bool {
  has_same_numbers(one, other) and are_same_flags(one.flags, other.flags)
}

spec fn are_same_flags(one: [Flag], other: [Flag]) -> Bool {
  every flag: Flag { one.has(flag) == other.has(flag) }
}

// These wells are the same in all that their group takes from them.
spec fn look_alike(one: WellResult, other: WellResult) -> Bool {
  identical(one.amount, other.amount) and every flag: Flag {
    is_about_replicates(flag) or one.flags.has(flag) == other.flags.has(flag)
  }
}

proof fn same_inputs(plan: Layout, one: Readings, other: Readings, excluded: [Well]) {
  require differ_only_in(one, other, excluded)

  claim identical(blanks_on(plan, one, excluded), blanks_on(plan, other, excluded))
  claim every mean: F64 {
    identical(standards_on(plan, one, excluded, mean), standards_on(plan, other, excluded, mean))
  }
}

proof fn same_group_flags(
  group: Group,
  twin: Group,
  wells: [WellResult],
  twins_wells: [WellResult],
  excluded: [Well],
  calibrated: Calibration,
  max_cv: F64,
) {
  require wells.size == well_count, twins_wells.size == well_count
  require every at in 0..well_count { look_alike(wells[at], twins_wells[at]) }
  require has_same_numbers(group, twin)
  require sums_up(group, wells, excluded, calibrated, max_cv)
  require sums_up(twin, twins_wells, excluded, calibrated, max_cv)

  claim are_same_flags(group.flags, twin.flags)

  prove identical(measured_in(group, wells), measured_in(twin, twins_wells))
}

proof fn same_well_flags(
  well: WellResult,
  twin: WellResult,
  at: Well,
  groups: [Group],
  twins_groups: [Group],
) {
  require look_alike(well, twin), have_same_groups(groups, twins_groups)
  require has_groups_flags(well, at, groups), has_groups_flags(twin, at, twins_groups)

  claim are_same_flags(well.flags, twin.flags)
}
