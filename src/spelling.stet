// Names that differ only in case or spacing may or may not be replicates, so they're refused.
import unicode
import ./layout { Layout, SampleName }
import ./plate { Well }

// A sample's name, as it's typed for this well.
pub data Spelling { well: Well, name: SampleName }

pub data Clash { first: Spelling, second: Spelling }

pub fn Clash.message(self) -> Text {
  "two names differ only in case or spacing: {@first.quoted()} and {@second.quoted()}"
}

fn Spelling.quoted(self) -> Text { "\"{@name}\" in {plate.name(@well)}" }

// This can't be a claim on Layout, because a run that was saved with such names still has to open.
pub fn check(plan: Layout) {
  var seen = Map<Text, Spelling>()
  for well, role in plan.roles {
    :control(name) | :unknown(name, _) = role else continue
    typed = Spelling { well: Well(well), name }
    first = seen.get_or_insert(unicode.words(name).join(" ").lower_ascii(), typed)
    if first.name != name { fail Clash { first, second: typed } }
  }
}
