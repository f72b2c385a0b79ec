// Makes a Layout from a file's lines, with the proof that each well has exactly one role.
part of layout

// One line of a layout file.
pub data Entry { wells: Block, role: Role }

pub type Problem = no_role(Well) | two_roles(Well) | too_few_nominals(Int) | no_blank

pub fn Problem.message(self) -> Sentence {
  match self {
    :no_role(well) => "well {plate.name(well)} has no role (mark an unused well as empty)"
    :two_roles(well) => "well {plate.name(well)} is listed more than once"
    :too_few_nominals(count) =>
      "needs {min_nominals} distinct standard concentrations, and has {count}"
    :no_blank => "needs at least one blank"
  }
}

pub fn assemble(entries: [Entry]) -> Layout {
  // Exactly one line of the file covers each well, and the well gets that line's role.
  claim if succeeds {
    every well in 0..well_count {
      entries.count(entry => entry.wells.covers(well)) == 1
        and entries.any(
          entry => entry.wells.covers(well) and identical(entry.role, result.roles[well])
        )
    }
  }

  claim if succeeds { lists_every_standard(result.nominals, result.roles) }

  var roles = List<Role>()
  for well in 0..well_count { roles.push(role_of(well, entries)) }

  nominals = distinct_nominals(roles)
  if nominals.size < min_nominals { fail Problem.too_few_nominals(nominals.size) }
  if not roles.has(:blank) { fail Problem.no_blank }
  Layout { roles, nominals }
}

fn role_of(well: Well, entries: [Entry]) -> Role {
  if entries.count(entry => entry.wells.covers(well)) > 1 { fail Problem.two_roles(well) }
  found = entries.first_where(entry => entry.wells.covers(well)) else fail Problem.no_role(well)
  found.role
}

// Returns each standard concentration once, from lowest to highest.
fn distinct_nominals(roles: [Role]) -> List<Concentration> {
  claim every i in 1..result.size { result[i - 1] < result[i] }
  claim every nominal in result { has_standard(roles, nominal) }
  claim lists_every_standard(result, roles)

  var nominals = List<Concentration>()
  while next_nominal(roles, above: nominals.last() else -1.0) is some(nominal) {
    invariant every role in roles {
      if role is :standard(known) and known <= (nominals.last() else -1.0) {
        nominals.any(each_nominal => each_nominal == known)
      }
    }

    nominals.push(nominal)
  }

  nominals
}

fn next_nominal(roles: [Role], above: F64) -> Concentration? {
  claim if result is some(nominal) { nominal > above and has_standard(roles, nominal) }
  claim every role in roles {
    if role is :standard(known) and known > above { result is some(nominal) and nominal <= known }
  }

  var lowest: Concentration? = none
  for role in roles {
    :standard(known) = role else continue
    if known > above and (lowest is not some(so_far) or known < so_far) { lowest = known }
  }

  lowest
}

spec fn lists_every_standard(nominals: [Concentration], roles: [Role]) -> Bool {
  every role in roles {
    if role is :standard(known) { nominals.any(nominal => nominal == known) }
  }
}

spec fn has_standard(roles: [Role], nominal: F64) -> Bool {
  roles.any(role => role is :standard(known) and known == nominal)
}
