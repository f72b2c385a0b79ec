// A plate layout, which says what's in each well. layout_file.stet reads one from a CSV file.
part layout_assembly

import error { Sentence }
import server/store
import ./plate { Block, Well, well_count }

pub const min_nominals = 5

// These bounds suit any unit, and keep the arithmetic far from overflow.
pub type Concentration = F64 where it == 0.0 or 1e-18 <= it <= 1e18
pub type Dilution = F64 where 1.0 <= it <= 1e18
pub type SampleName = Text where 1 <= it.char_count() <= 100

// Wells whose roles are equal are replicates.
pub type Role =
  | blank
  | standard(concentration: Concentration)
  | control(sample: SampleName)
  | unknown(sample: SampleName, dilution: Dilution)
  | empty

pub table Role.word(self) -> Str {
  :blank         => "blank"
  :standard(_)   => "standard"
  :control(_)    => "control"
  :unknown(_, _) => "unknown"
  :empty         => "empty"
}

pub fn Role.sample_name(self) -> Text? {
  if self is :control(sample) | :unknown(sample, _) { sample } else { none }
}

pub fn Role.nominal(self) -> F64? {
  if self is :standard(known) { known } else { none }
}

pub fn Role.dilution(self) -> F64? {
  if self is :unknown(_, factor) { factor } else { none }
}

// `roles` is indexed by well, and `nominals` has the standards' known concentrations.
pub type Layout { pub readonly roles: List<Role>, pub readonly nominals: List<Concentration> }
  claim @roles.size == well_count
  // There are at least five different concentrations, and each one is really on the plate.
  claim @nominals.size >= 5
  claim is_increasing(@nominals)
  // allow(slow-guard): a plate has only 96 wells.
  claim every nominal in @nominals {
    @roles.any(role => role is :standard(known) and known == nominal)
  }

pub Layout is store.Row { nominals as "levels" }

// If this is written out in Layout's claim, or made a spec function, the rules in state.stet are no
// longer proved for a change that removes a run.
fn is_increasing(nominals: [Concentration]) -> Bool {
  every i in 1..nominals.size { nominals[i - 1] < nominals[i] }
}

// Returns the standards that are lost, which means that all of their wells are excluded.
pub fn Layout.nominals_lost_with(self, excluded: [Well]) -> List<Concentration> {
  claim identical(result[..], lost_nominals(self, excluded))

  @nominals.filter(nominal => not @has_well_left(nominal, excluded))
}

fn Layout.has_well_left(self, nominal: Concentration, excluded: [Well]) -> Bool {
  claim result != is_all_excluded(self, nominal, excluded)

  for well in 0..well_count {
    if @roles[well] is :standard(known) and known == nominal and not excluded.has(well) {
      return true
    }
  }

  false
}

// The same, for claims.
pub spec fn lost_nominals(plan: Layout, excluded: [Well]) -> [Concentration] {
  plan.nominals.filter(nominal => is_all_excluded(plan, nominal, excluded))
}

spec fn is_all_excluded(plan: Layout, nominal: F64, excluded: [Well]) -> Bool {
  every well in 0..well_count {
    if plan.roles.get(well) is some(:standard(known)) and known == nominal { excluded.has(well) }
  }
}
