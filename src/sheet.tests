import ./random_plate
import ./sample_plate { analyzed, at, density }
import ./shown

// Returns one well's cells, by heading.
fn row_for(name: Str, report: Report, choices: Choices = Choices {}) -> Map<Text, Text> {
  var sheet = of(report, "pg/mL", 1, choices)
  shown.sheet_rows(sheet.take_text())[at(name)]
}

test "an unknown's row has its result and its group's" {
  row = row_for("A10", analyzed([("A10", density(27.0)), ("C10", density(33.0))]))
  expect headings.map(heading => row[heading]) == [
    "A10", "unknown", "serum", "", "10", "1.19894", "1.14894", "", "27", "270", "pg/mL", "", "300",
    "10", "", "1", "64", "1", "none", "",
  ]
}

test "a standard's row has its nominal concentration and its residual" {
  row = row_for("A5", analyzed([("A5", "1.0")]))
  expect row["nominal"] == "16" and row["residual"].starts_with("0.0")
}

test "flags are beside the numbers that they're about" {
  report = analyzed([("A9", density(1.1)), ("B9", density(0.5))])
  expect row_for("B9", report)["flags"] == "below_lloq high_cv"
  row = row_for("A9", report)
  expect row["flags"] == "high_cv"
    and row["group_mean"] == "0.8"
    and row["group_flags"] == "below_lloq high_cv"
}

test "a well beyond an asymptote has an empty concentration" {
  row = row_for("A12", analyzed([("A12", "2.5")]))
  expect row["concentration"] == "" and row["flags"] == "beyond_infinite_asymptote"
}

test "a sample's name can't run as a formula" {
  expect row_for("A12", analyzed())["sample"] == "'=plasma"
}

test "nor can a reason" {
  choices = Choices { exclude: [revision.Exclusion { well: at("A12"), reason: "=1+1" }] }
  expect row_for("A12", analyzed(excluded: ["A12"]), choices)["exclusion_reason"] == "'=1+1"
}

test "the sheet shows every well and group of any plate" (seed: u64) {
  made = random_plate.from_seed(seed)
  choices = each(Choices {}, made.choices(seed))
  report = made.report(choices.excluded_wells(), choices.weighting) else return
  var sheet = of(report, "pg/mL", 12, choices)
  shown.expect_sheet_shows(sheet.take_text(), report, "pg/mL", 12, choices)
}
