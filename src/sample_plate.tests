// A plate whose true concentrations are known, for the tests to share.
import ./analysis { Report }
import ./calibration { LabLimits }
import ./layout_file
import ./plate
import ./readings
import ./upload { Inputs }

// Rows A and B have duplicate standards in columns 1 to 7, and blanks in column 8.
pub const layout_text = """
  wells,role,sample,concentration,dilution
  A1:B1,standard,,1,
  A2:B2,standard,,2,
  A3:B3,standard,,4,
  A4:B4,standard,,8,
  A5:B5,standard,,16,
  A6:B6,standard,,32,
  A7:B7,standard,,64,
  A8:B8,blank,,,
  A9:B9,control,QC,,
  A10:C10,unknown,serum,,10
  A11,unknown,serum,,100
  A12,unknown,=plasma,,1
  B11:B12,empty,,,
  C1:C9,empty,,,
  C11:C12,empty,,,
  D1:H12,empty,,,
  """

// The density of a well that holds this much, on a background of 0.05.
pub fn density(concentration: F64) -> Text {
  "{0.05 + 2.0 * concentration / (20.0 + concentration)}"
}

// The serum holds 300, the control 5 and the plasma 12. `changes` replaces some wells' cells.
pub fn export_text(changes: [(Text, Text)] = []) -> Text {
  var cells = List<Text>.filled(96, "")
  for column, concentration in [1.0, 2.0, 4.0, 8.0, 16.0, 32.0, 64.0, 0.0, 5.0, 30.0, 3.0, 12.0] {
    for row in 0..3 { cells[row * 12 + column] = density(concentration) }
  }

  for (name, cell) in [("A8", "0.04"), ("B8", "0.06")] { cells[at(name)] = cell }
  for (name, cell) in changes { cells[at(name)] = cell }

  var text = ",1,2,3,4,5,6,7,8,9,10,11,12\n"
  for row in 0..8 {
    text.add("{plate.row_letter(row)},{cells.chunk(row, 12).join(",")}\n")
  }

  text
}

pub fn at(name: Str) -> plate.Well { plate.parse_well(name) else panic("that's a well") }

// What an upload of these files would give, with no settings.
pub fn inputs_of(raw_export: Str, plan: Str) -> Inputs {
  Inputs {
    name: "export.csv",
    file_name: "export.csv",
    unit: "",
    max_cv: 20.0,
    layout: layout_file.parse(plan).plan,
    readings: readings.parse(raw_export),
  }
}

pub const inputs = inputs_of(export_text(), layout_text)

// Analyzes the plate with some cells changed, and without the wells that `excluded` names.
pub fn analyzed(
  changes: [(Text, Text)] = [],
  excluded: [Str] = [],
  plan: Str = layout_text,
  lab: LabLimits = LabLimits {},
) -> Report {
  given = inputs_of(export_text(changes), plan)
  wells = excluded.map(name => at(name))
  analysis.analyze(given.layout, given.readings, given.max_cv, wells, lab: lab)
}
