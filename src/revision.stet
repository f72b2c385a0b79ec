// What a scientist chooses when they revise a run, and reading that from their request.
import error { Sentence }
import json { Json }
import unicode
import ./fitting { Weighting }
import ./label { Label }
import ./layout { Layout, min_nominals }
import ./plate { Well, well_count }
import ./refusals { invalid }

pub const max_revisions = 20

pub type RevisionNumber = Int where 1 <= it <= max_revisions

// The upload's own analysis.
pub const first_number: RevisionNumber = 1

pub const all_numbers: List<RevisionNumber> =
  List.filled_by(max_revisions, i => RevisionNumber(i + 1))

pub data Exclusion { well: Well, reason: Label }

// `exclude` is in plate order, so equal choices are `==`. The defaults are the upload's own.
pub data Choices { exclude: List<Exclusion> = [], weighting: Weighting = :equal }

pub fn Choices.excluded_wells(self) -> List<Well> { @exclude.map(exclusion => exclusion.well) }

pub fn Choices.reason_for(self, well: Well) -> Text? {
  claim (result is not none) == @excluded_wells().has(well)
  claim if result is some(reason) {
    @exclude.any(exclusion => exclusion.well == well and exclusion.reason == reason)
  }

  @exclude.first_where(exclusion => exclusion.well == well)?.reason
}

// A request's body.
pub data Asked is Json { exclude: List<AskedExclusion> = [], weighting: Text = "none" }
pub data AskedExclusion { well: Text, reason: Text }

pub fn read(asked: Asked, plan: Layout) -> Choices {
  // Just the wells that were asked for are excluded, each with its own reason.
  claim if succeeds {
    every entry in asked.exclude { result.exclude.any(exclusion => is_for(entry, exclusion)) }
  }

  claim if succeeds {
    every exclusion in result.exclude {
      asked.exclude.any(entry => is_for(entry, exclusion))
        and plan.roles[exclusion.well] is not :empty
    }
  }

  claim if succeeds { result.weighting.label == asked.weighting }

  weighting = Weighting.all.first_where(known => known.label == asked.weighting)
    else fail invalid("weighting", "weighting must be none or 1/y^2")

  var exclude = List<Exclusion>()
  for index, entry in asked.exclude {
    exclusion = read_exclusion(entry, index + 1, plan)
    if exclude.any(earlier => earlier.well == exclusion.well) {
      fail bad_exclusion("well {plate.name(exclusion.well)} is listed more than once")
    }

    exclude.push(exclusion)
  }

  choices = Choices { exclude: exclude.sorted_by(exclusion => exclusion.well), weighting }
  check_what_is_left(plan, choices.excluded_wells())
  choices
}

spec fn is_for(entry: AskedExclusion, exclusion: Exclusion) -> Bool {
  plate.parse_well(entry.well) == exclusion.well and entry.reason == exclusion.reason
}

fn read_exclusion(entry: AskedExclusion, position: Int, plan: Layout) -> Exclusion {
  well = plate.parse_well(entry.well)
    else fail bad_exclusion("exclusion {position} must name one well, from A1 to H12")
  name = plate.name(well)
  if plan.roles[well] is :empty { fail bad_exclusion("well {name} is empty") }
  if is_blank(entry.reason) { fail bad_exclusion("well {name} needs a reason") }

  reason = Label.of(entry.reason) else fail bad_exclusion(
    "well {name}'s reason is over 200 characters, or has a control character"
  )
  Exclusion { well, reason }
}

// A reason that can't be seen would leave a well out with nothing to show for it.
fn is_blank(reason: Str) -> Bool {
  reason.chars.all(char => char.is_space() or unicode.is_default_ignorable(char))
}

// This goes by the layout, and not by which wells were read.
fn check_what_is_left(plan: Layout, excluded: [Well]) {
  if not plate.all_wells.any(well => plan.roles[well] is :blank and not excluded.has(well)) {
    fail bad_exclusion("the exclusions leave no blank")
  }

  left = plan.nominals.size - plan.nominals_lost_with(excluded).size
  if left < min_nominals {
    fail bad_exclusion(
      "the exclusions leave {left} distinct standard concentrations, and {min_nominals} are needed"
    )
  }
}

fn bad_exclusion(why: Sentence) -> error.Error { invalid("exclude", why) }
