// The results sheet for the lab notebook, which has a row for each well.
import csv
import ./analysis { Report }
import ./flags { Flag }
import ./numbers
import ./plate

// The group's flags are beside its mean, since a well that's in range can have a mean that isn't.
const headings: List<Text> = [
  "well", "role", "sample", "nominal", "dilution", "density", "response", "residual", "measured",
  "concentration", "unit", "flags", "group_mean", "group_cv_percent", "group_flags", "lloq", "uloq",
]

pub fn of(report: Report, unit: Str) -> csv.Writer {
  formats = headings.map(heading => if heading is "sample" | "unit" {
    csv.ColumnFormat.words
  } else {
    :general
  })

  var sheet = csv.Writer.for_people(',', formats)
  sheet.write_row(headings)

  range = report.calibration.range
  for well in plate.all_wells {
    found = report.wells[well]
    group = report.groups.first_where(candidate => candidate.wells.has(well))
    sheet.write_row([
      "{plate.name(well)}",
      found.role.word(),
      found.role.sample_name() else "",
      number(found.role.nominal()),
      number(found.role.dilution()),
      number(found.density),
      number(found.response),
      number(found.residual),
      number(found.amount?.measured),
      number(found.amount?.concentration),
      unit,
      flag_names(found.flags),
      number(group?.mean?.concentration),
      number(group?.cv_percent),
      flag_names(group?.flags else []),
      number(range?.lloq),
      number(range?.uloq),
    ])
  }

  sheet
}

fn number(value: F64?) -> Text { numbers.rounded(value else return "", 6) }

fn flag_names(raised: [Flag]) -> Text { raised.map(flag => flag.name).join(" ") }
