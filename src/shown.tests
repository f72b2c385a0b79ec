// Reads the JSON and the sheet as a scientist's own program would, and compares every well and
// group in them with a report.
import csv
import json { Node }
import ./analysis { Report }
import ./flags { Flag }
import ./random_plate { described, well_name }
import ./revision { Choices }

pub fn expect_json_shows(body: Str, report: Report, choices: Choices = Choices {}) {
  run = json.parse(body)
  results = run.at("results")
  (fitted, range) = (report.calibration.fit.curve, report.calibration.range)
  expect results.at("blank_mean").float() == report.blank_mean
  expect floats(results.at("curve"), ["a", "b", "c", "d"])
    == [fitted.a, fitted.b, fitted.c, fitted.d]
  expect floats(results, ["lloq", "uloq"]) == [range?.lloq, range?.uloq]

  expect results.at("levels").items().count() == report.calibration.levels.size
  for i, level in report.calibration.levels {
    shown = results.at("levels").item(i)
    expect floats(shown, ["nominal", "recovery_percent"])
      == [level.concentration, level.recovery_percent]
    expect shown.at("is_acceptable").bool() == level.is_acceptable
  }

  expect results.at("wells").items().count() == 96
  for at, well in report.wells {
    shown = results.at("wells").item(at)
    expect shown.at("well").text() == well_name(at) and role_in(shown) == described(well.role)
    expect floats(shown, ["density", "response", "residual", "measured", "concentration"]) == [
      well.density,
      well.response,
      well.residual,
      well.amount?.measured,
      well.amount?.concentration,
    ]
    expect texts(shown.at("flags")) == names(well.flags)
    expect shown.at("exclusion_reason").opt_text() == reason_at(at, choices)
    expect well.flags.has(:excluded) == (reason_at(at, choices) is not none)
  }

  expect results.at("groups").items().count() == report.groups.size
  for i, group in report.groups {
    shown = results.at("groups").item(i)
    expect role_in(shown) == described(group.role)
    expect texts(shown.at("wells")) == group.wells.map(well => well_name(well))
    expect floats(shown, ["measured", "concentration", "cv_percent"])
      == [group.mean?.measured, group.mean?.concentration, group.cv_percent]
    expect texts(shown.at("flags")) == names(group.flags)
  }
}

fn reason_at(well: Int, choices: Choices) -> Text? {
  Map.of(choices.exclude, exclusion => (Int(exclusion.well), Text(exclusion.reason))).get(well)
}

fn floats(object: Node, fields: [Str]) -> List<F64?> {
  fields.map(field => object.at(field).opt_float())
}

fn texts(list: Node) -> List<Text> { list.list(f: item => item.text()) }

fn names(raised: [Flag]) -> List<Text> { raised.map(flag => copy flag.name) }

fn role_in(object: Node) -> (Text, Text?, F64?, F64?) {
  (
    object.at("role").text(),
    object.at("sample").opt_text(),
    object.at("nominal").opt_float(),
    object.at("dilution").opt_float(),
  )
}

// Returns each well's cells, by heading.
pub fn sheet_rows(body: Str) -> List<Map<Text, Text>> {
  rows = csv.rows(body.trim_prefix("\u{feff}"), ',')
  expect rows.size == 97 and rows.all(row => row.size == rows[0].size)
  rows[1..].map(row => Map.of_pairs(List.filled_by(row.size, i => (rows[0][i], row[i]))))
}

pub fn expect_sheet_shows(
  body: Str,
  report: Report,
  unit: Str,
  revision_number: Int = 1,
  choices: Choices = Choices {},
) {
  rows = sheet_rows(body)
  for at, well in report.wells {
    row = rows[at]
    group = report.groups.first_where(candidate => candidate.role == well.role)
    (word, sample, nominal, dilution) = described(well.role)
    expect row["well"] == well_name(at) and row["role"] == word and row["unit"] == unit
    expect row["sample"].trim_prefix("'") == (sample else "")
    expect row["flags"] == names(well.flags).join(" ")
    expect row["group_flags"] == names(group?.flags else []).join(" ")
    expect row["revision"] == "{revision_number}"
    expect row["weighting"] == if choices.weighting is :equal { "none" } else { "1/y^2" }
    expect row["exclusion_reason"].trim_prefix("'") == (reason_at(at, choices) else "")

    numbers: List<(Str, F64?)> = [
      ("nominal", nominal),
      ("dilution", dilution),
      ("density", well.density),
      ("response", well.response),
      ("residual", well.residual),
      ("measured", well.amount?.measured),
      ("concentration", well.amount?.concentration),
      ("group_mean", group?.mean?.concentration),
      ("group_cv_percent", group?.cv_percent),
      ("lloq", report.calibration.range?.lloq),
      ("uloq", report.calibration.range?.uloq),
    ]

    for (heading, number) in numbers { expect is_to_six_digits(row[heading], number) }

    // Rounding mustn't make an unflagged result look out of range.
    if row["measured"].to_float() is some(measured) and row["flags"].is_empty() {
      expect row["lloq"].to_float() is some(lloq) and lloq <= measured
      expect row["uloq"].to_float() is some(uloq) and measured <= uloq
    }
  }
}

fn is_to_six_digits(cell: Str, number: F64?) -> Bool {
  exact = number else return cell.is_empty()
  cell.to_float() is some(shown) and (shown - exact).abs() <= 5e-6 * exact.abs()
}
