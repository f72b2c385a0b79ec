// A plate layout, which says what's in each well. layout_file.stet reads one from a CSV file.
part layout_assembly

import error { Sentence }
import server/store
import ./plate { Block, Well, well_count }

pub const min_levels = 5

// These bounds suit any unit, and keep the arithmetic far from overflow.
pub type Concentration = F64 where it == 0.0 or 1e-18 <= it <= 1e18
pub type Dilution = F64 where 1.0 <= it <= 1e18
pub type SampleName = Text where 1 <= it.char_count() <= 100

// Wells whose roles are equal are replicates.
pub type Role =
  | blank
  | standard(concentration: Concentration)
  | control(sample: SampleName)
  | unknown(sample: SampleName, dilution: Dilution)
  | empty

pub table Role.word(self) -> Str {
  :blank         => "blank"
  :standard(_)   => "standard"
  :control(_)    => "control"
  :unknown(_, _) => "unknown"
  :empty         => "empty"
}

pub fn Role.sample_name(self) -> Text? {
  if self is :control(sample) | :unknown(sample, _) { sample } else { none }
}

pub fn Role.nominal(self) -> F64? {
  if self is :standard(known) { known } else { none }
}

pub fn Role.dilution(self) -> F64? {
  if self is :unknown(_, factor) { factor } else { none }
}

// `roles` is indexed by well, and `levels` has the standards' concentrations.
pub type Layout { pub readonly roles: List<Role>, pub readonly levels: List<Concentration> }
  claim @roles.size == well_count
  // There are at least five different concentrations, and each one is really on the plate.
  claim @levels.size >= 5
  claim is_increasing(@levels)
  // allow(slow-guard): a plate has only 96 wells.
  claim every level in @levels {
    @roles.any(role => role is :standard(known) and known == level)
  }

pub Layout is store.Row

// If this is written out in Layout's claim, or made a spec function, the rules in state.stet are no
// longer proved for a change that removes a run.
fn is_increasing(levels: [Concentration]) -> Bool {
  every i in 1..levels.size { levels[i - 1] < levels[i] }
}

// The concentrations of the standards that have no well left once these are taken out.
pub fn Layout.levels_lost_with(self, excluded: [Well]) -> List<Concentration> {
  claim identical(result[..], excluded_standards(self, excluded))

  @levels.filter(level => not @has_well_left(level, excluded))
}

fn Layout.has_well_left(self, level: Concentration, excluded: [Well]) -> Bool {
  claim result != is_all_excluded(self, level, excluded)

  for well in 0..well_count {
    if @roles[well] is :standard(known) and known == level and not excluded.has(well) {
      return true
    }
  }

  false
}

// The same, for claims.
pub spec fn excluded_standards(plan: Layout, excluded: [Well]) -> [Concentration] {
  plan.levels.filter(level => is_all_excluded(plan, level, excluded))
}

spec fn is_all_excluded(plan: Layout, level: F64, excluded: [Well]) -> Bool {
  every well in 0..well_count {
    if plan.roles.get(well) is some(:standard(known)) and known == level { excluded.has(well) }
  }
}
