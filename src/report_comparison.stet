// Compares the groups in two reports of one layout, for the proofs in exclusion_rule.stet and
// lab_limits_rule.stet. Nothing here runs.
part of analysis

spec fn has_same_numbers(one: Group, other: Group) -> Bool {
  one.role == other.role
    and one.wells == other.wells
    and identical(one.mean, other.mean)
    and identical(one.cv_percent, other.cv_percent)
}

// A group's numbers depend only on its wells' concentrations.
proof fn same_numbers(
  plan: Layout,
  group: Group,
  twin: Group,
  first: Report,
  second: Report,
  excluded: [Well],
  max_cv: F64,
) {
  require first.wells.size == well_count, second.wells.size == well_count
  require every at in 0..well_count { identical(first.wells[at].amount, second.wells[at].amount) }
  require group.role == twin.role, has_its_wells(group, plan), has_its_wells(twin, plan)
  require sums_up(group, first.wells, excluded, first.calibration, max_cv)
  require sums_up(twin, second.wells, excluded, second.calibration, max_cv)

  claim has_same_numbers(group, twin)

  prove group.wells == twin.wells
  prove identical(measured_in(group, first.wells), measured_in(twin, second.wells))
}

// Each group in one report has a twin in the other, with the same role.
proof fn roles_have_groups(plan: Layout, one: [Group], other: [Group]) {
  require every group in one { has_its_wells(group, plan) }
  require every group in other { has_its_wells(group, plan) }
  require groups_each_well_once(other, plan)

  claim every group in one {
    any twin in other { group.role == twin.role }
  }

  prove every group in one {
    any twin in other { group.role == twin.role }
  } by {
    at = group.wells[0]
    prove any twin in other { twin.wells.has(at) }
  }
}
