// The results sheet for the lab notebook, which has a row for each well.
import csv
import ./analysis { Report }
import ./flags { Flag }
import ./numbers
import ./plate { Well, well_count }
import ./revision { Choices, RevisionNumber }

// The group's flags are beside its mean, since a well that's in range can have a mean that isn't.
const headings: List<Text> = [
  "well", "role", "sample", "nominal", "dilution", "density", "response", "residual", "measured",
  "concentration", "unit", "flags", "group_mean", "group_cv_percent", "group_flags", "lloq", "uloq",
  "revision", "weighting", "exclusion_reason",
]

pub fn of(
  report: Report,
  unit: Str,
  revision_number: RevisionNumber,
  choices: Choices,
) -> csv.Writer {
  formats = headings.map(heading => if heading is "sample" | "unit" | "exclusion_reason" {
    csv.ColumnFormat.words
  } else {
    :general
  })

  var sheet = csv.Writer.for_people(',', formats)
  sheet.write_row(headings)
  for well in 0..well_count {
    sheet.write_row(row_of(report, well, unit, revision_number, choices))
  }

  sheet
}

fn row_of(
  report: Report,
  well: Well,
  unit: Str,
  revision_number: RevisionNumber,
  choices: Choices,
) -> List<Text> {
  claim result.size == headings.size

  // A result is never in the sheet without its flags, or the limits that it was held to.
  claim cell(result, "measured") == number(report.wells[well].amount?.measured)
    and cell(result, "concentration") == number(report.wells[well].amount?.concentration)
    and cell(result, "flags") == flag_names(report.wells[well].flags)
    and cell(result, "lloq") == number(report.calibration.range?.lloq)
    and cell(result, "uloq") == number(report.calibration.range?.uloq)

  claim if report.groups.first_where(group => group.wells.has(well)) is some(group) {
    cell(result, "group_mean") == number(group.mean?.concentration)
      and cell(result, "group_cv_percent") == number(group.cv_percent)
      and cell(result, "group_flags") == flag_names(group.flags)
  }

  // No well is left out silently.
  claim cell(result, "exclusion_reason") == (choices.reason_for(well) else "")

  (found, range) = (report.wells[well], report.calibration.range)
  group = report.groups.first_where(candidate => candidate.wells.has(well))
  [
    "{plate.name(well)}",
    found.role.word(),
    found.role.sample_name() else "",
    number(found.role.nominal()),
    number(found.role.dilution()),
    number(found.density),
    number(found.response),
    number(found.residual),
    number(found.amount?.measured),
    number(found.amount?.concentration),
    unit,
    flag_names(found.flags),
    number(group?.mean?.concentration),
    number(group?.cv_percent),
    flag_names(group?.flags else []),
    number(range?.lloq),
    number(range?.uloq),
    "{revision_number}",
    choices.weighting.label,
    choices.reason_for(well) else "",
  ]
}

spec fn cell(row: [Text], heading: Str) -> Text? {
  row.get(try headings.find_where(name => name == heading))
}

fn number(value: F64?) -> Text { numbers.rounded(value else return "", 6) }

fn flag_names(raised: [Flag]) -> Text { raised.map(flag => flag.name).join(" ") }
