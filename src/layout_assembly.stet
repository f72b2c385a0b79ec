// Makes a Layout from a file's lines, with the proof that each well has exactly one role.
part of layout

// One line of a layout file.
pub data Entry { wells: Block, role: Role }

pub type Problem = no_role(Well) | two_roles(Well) | too_few_levels(Int) | no_blank

pub fn Problem.message(self) -> Sentence {
  match self {
    :no_role(well) => "well {plate.name(well)} has no role (mark an unused well as empty)"
    :two_roles(well) => "well {plate.name(well)} is listed more than once"
    :too_few_levels(count) => "needs {min_levels} distinct standard concentrations, and has {count}"
    :no_blank => "needs at least one blank"
  }
}

pub fn assemble(entries: [Entry]) -> Layout {
  // Exactly one line of the file covers each well, and the well gets that line's role.
  claim if succeeds {
    every well in 0..well_count {
      entries.count(entry => entry.wells.covers(well)) == 1
        and entries.any(
          entry => entry.wells.covers(well) and identical(entry.role, result.roles[well])
        )
    }
  }

  claim if succeeds { lists_every_standard(result.levels, result.roles) }

  var roles = List<Role>()
  for well in 0..well_count { roles.push(role_of(well, entries)) }

  levels = distinct_levels(roles)
  if levels.size < min_levels { fail Problem.too_few_levels(levels.size) }
  if not roles.has(:blank) { fail Problem.no_blank }
  Layout { roles, levels }
}

fn role_of(well: Well, entries: [Entry]) -> Role {
  if entries.count(entry => entry.wells.covers(well)) > 1 { fail Problem.two_roles(well) }
  found = entries.first_where(entry => entry.wells.covers(well)) else fail Problem.no_role(well)
  found.role
}

// Returns each standard concentration once, from lowest to highest.
fn distinct_levels(roles: [Role]) -> List<Concentration> {
  claim every i in 1..result.size { result[i - 1] < result[i] }
  claim every level in result { has_standard(roles, level) }
  claim lists_every_standard(result, roles)

  var levels = List<Concentration>()
  while next_level(roles, above: levels.last() else -1.0) is some(level) {
    invariant every role in roles {
      if role is :standard(known) and known <= (levels.last() else -1.0) {
        levels.any(each_level => each_level == known)
      }
    }

    levels.push(level)
  }

  levels
}

fn next_level(roles: [Role], above: F64) -> Concentration? {
  claim if result is some(level) { level > above and has_standard(roles, level) }
  claim every role in roles {
    if role is :standard(known) and known > above { result is some(level) and level <= known }
  }

  var lowest: Concentration? = none
  for role in roles {
    :standard(known) = role else continue
    if known > above and (lowest is not some(so_far) or known < so_far) { lowest = known }
  }

  lowest
}

spec fn lists_every_standard(levels: [Concentration], roles: [Role]) -> Bool {
  every role in roles {
    if role is :standard(known) { levels.any(level => level == known) }
  }
}

spec fn has_standard(roles: [Role], level: F64) -> Bool {
  roles.any(role => role is :standard(known) and known == level)
}
