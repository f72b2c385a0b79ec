// Proves that what an excluded well read makes no difference to the rest of a report. Nothing calls
// this code.
part of analysis

pub proof fn excluded_readings_change_nothing(
  plan: Layout,
  one: Readings,
  other: Readings,
  max_cv: MaxCv,
  excluded: [Well],
  weighting: Weighting,
  lab: LabLimits,
) {
  require differ_only_in(one, other, excluded)

  claim if analyze(plan, one, max_cv, excluded, weighting, lab) returns first
      and analyze(plan, other, max_cv, excluded, weighting, lab) returns second {
    identical(first.blank_mean, second.blank_mean)
      and identical(first.calibration, second.calibration)
      and have_same_groups(first.groups, second.groups)
      and every at in 0..well_count {
        excluded.has(at) or is_same_well(first.wells[at], second.wells[at])
      }
  }

  same_inputs(plan, one, other, excluded)
  if analyze(plan, one, max_cv, excluded, weighting, lab) returns first
      and analyze(plan, other, max_cv, excluded, weighting, lab) returns second {
    prove every at in 0..well_count { look_alike(first.wells[at], second.wells[at]) }
    prove every group in first.groups {
      every twin in second.groups {
        if group.role == twin.role { is_same_group(group, twin) }
      }
    } by {
      if group.role == twin.role {
        same_summary(
          plan, group, twin, first.wells, second.wells, excluded, first.calibration, max_cv,
        )
      }
    }

    roles_have_groups(plan, first.groups, second.groups)
    roles_have_groups(plan, second.groups, first.groups)
    prove have_same_groups(first.groups, second.groups)
    prove every at in 0..well_count {
      are_same_flags(first.wells[at].flags, second.wells[at].flags)
    } by {
      same_flags(first.wells[at], second.wells[at], at, first.groups, second.groups)
    }
  }
}

spec fn differ_only_in(one: Readings, other: Readings, excluded: [Well]) -> Bool {
  every at in 0..well_count {
    excluded.has(at) or identical(one.wells[at], other.wells[at])
  }
}

spec fn is_same_well(one: WellResult, other: WellResult) -> Bool {
  identical(one, WellResult { ..other, flags: one.flags })
    and are_same_flags(one.flags, other.flags)
}

spec fn have_same_groups(one: [Group], other: [Group]) -> Bool {
  (every group in one {
    any twin in other { is_same_group(group, twin) }
  })
    and (every twin in other {
      any group in one { is_same_group(group, twin) }
    })
}

spec fn is_same_group(one: Group, other: Group) -> Bool {
  one.role == other.role
    and one.wells == other.wells
    and identical(one.mean, other.mean)
    and identical(one.cv_percent, other.cv_percent)
    and are_same_flags(one.flags, other.flags)
}

spec fn are_same_flags(one: [Flag], other: [Flag]) -> Bool {
  every flag: Flag { one.has(flag) == other.has(flag) }
}

// These wells are the same in all that their group takes from them.
spec fn look_alike(one: WellResult, other: WellResult) -> Bool {
  identical(one.amount, other.amount) and every flag: Flag {
    is_about_replicates(flag) or one.flags.has(flag) == other.flags.has(flag)
  }
}

proof fn same_inputs(plan: Layout, one: Readings, other: Readings, excluded: [Well]) {
  require differ_only_in(one, other, excluded)

  claim identical(blanks_on(plan, one, excluded), blanks_on(plan, other, excluded))
  claim every mean: F64 {
    identical(standards_on(plan, one, excluded, mean), standards_on(plan, other, excluded, mean))
  }
}

proof fn same_summary(
  plan: Layout,
  group: Group,
  twin: Group,
  wells: [WellResult],
  twins_wells: [WellResult],
  excluded: [Well],
  calibrated: Calibration,
  max_cv: F64,
) {
  require wells.size == well_count, twins_wells.size == well_count
  require every at in 0..well_count { look_alike(wells[at], twins_wells[at]) }
  require group.role == twin.role, has_its_wells(group, plan), has_its_wells(twin, plan)
  require sums_up(group, wells, excluded, calibrated, max_cv)
  require sums_up(twin, twins_wells, excluded, calibrated, max_cv)

  claim is_same_group(group, twin)

  prove group.wells == twin.wells
  prove identical(measured_in(group, wells), measured_in(twin, twins_wells))
}

proof fn roles_have_groups(plan: Layout, one: [Group], other: [Group]) {
  require every group in one { has_its_wells(group, plan) }
  require every group in other { has_its_wells(group, plan) }
  require every at, role in plan.roles {
    other.count(group => group.wells.has(at)) == if role is :blank | :empty { 0 } else { 1 }
  }

  claim every group in one {
    any twin in other { group.role == twin.role }
  }

  prove every group in one {
    any twin in other { group.role == twin.role }
  } by {
    at = group.wells[0]
    prove any twin in other { twin.wells.has(at) }
  }
}

proof fn same_flags(
  well: WellResult,
  twin: WellResult,
  at: Well,
  groups: [Group],
  twins_groups: [Group],
) {
  require look_alike(well, twin), have_same_groups(groups, twins_groups)
  require has_groups_flags(well, at, groups), has_groups_flags(twin, at, twins_groups)

  claim are_same_flags(well.flags, twin.flags)
}
