// Reads and checks the form that starts a run, before anything is saved.
import codec
import error
import multipart
import sha256
import ./calibration { LabLimit, LabLimits }
import ./label { Label }
import ./layout { Layout }
import ./layout_file { LayoutFile }
import ./notation { Notation }
import ./readings { Readings }
import ./refusals { invalid }
import ./replicates { MaxCv }
import ./spelling

// Everything that a run was given. `unit` only labels the concentrations.
pub data Inputs {
  name: Label,
  file_name: Label,
  unit: Label,
  max_cv: MaxCv,
  layout: Layout,
  readings: Readings,
  lab: LabLimits = LabLimits {},
}

// Two uploads have the same `fingerprint` only if their files and settings are the same.
pub data Upload { inputs: Inputs, raw_export: List<u8>, fingerprint: Text }

// Every other refusal is an error. This one names samples, which have to stay out of the log.
pub type Received = valid(Upload) | two_spellings(spelling.Clash)

const default_max_cv = 20.0

pub fn read(form: multipart.Form) -> Received {
  refuse_unread_parts(form)

  export_part = error.check_field("export", form.file("export"), "is needed, as a file")
  layout_part = error.check_field("layout", form.file("layout"), "is needed, as a file")
  layout_text = error.check_field("layout", layout_part.content.utf8(), "must be saved as UTF-8")

  // An upload that has several mistakes is told of the first, in this order.
  file_name = read_label("export", export_part.header.client_file_name)
  name = read_label("name", form.fields.get("name") else file_name)
  unit = read_label("unit", form.fields.get("unit") else "")
  max_cv = read_max_cv(form.fields)
  layout_read = read_layout(layout_text) catch spelling.Clash(clash) {
    return :two_spellings(clash)
  }

  plate_readings = readings.parse(export_part.content) catch problem {
    fail invalid("export", problem.message())
  }

  lab = read_lab_limits(form.fields, layout_read.notation)

  inputs = Inputs {
    name,
    file_name,
    unit,
    max_cv,
    layout: layout_read.plan,
    readings: plate_readings,
    lab,
  }

  :valid(Upload {
    inputs,
    raw_export: export_part.content,
    fingerprint: fingerprint(inputs, export_part.content, layout_text),
  })
}

// A max_cv that's misspelled, or sent as a file, would otherwise leave the default in force.
fn refuse_unread_parts(form: multipart.Form) {
  for (field, _) in form.fields.all {
    if field is "export" | "layout" { fail invalid(field, "is needed, as a file") }
    if field is not "name" | "unit" | "max_cv" | "lab_lloq" | "lab_uloq" {
      fail invalid(field, "isn't a field of a run")
    }
  }

  for file in form.files {
    if file.header.field_name is not "export" | "layout" {
      fail invalid(file.header.field_name, "was sent as a file, and only export and layout may be")
    }
  }
}

fn fingerprint(inputs: Inputs, raw_export: [u8], layout_text: Str) -> Text {
  max_cv = "{inputs.max_cv}"
  parts: List<[u8]> = [raw_export, layout_text, inputs.name, inputs.file_name, inputs.unit, max_cv]

  // Hashing each part first keeps the boundaries between them.
  var whole = sha256.Sha256.new()
  for part in parts { whole.add(sha256.sha256(part)) }

  // A limit that isn't given adds nothing, so runs from before there were any are still recognized.
  if inputs.lab.lloq is some(lloq) { whole.add(sha256.sha256("lab_lloq {lloq}")) }
  if inputs.lab.uloq is some(uloq) { whole.add(sha256.sha256("lab_uloq {uloq}")) }
  codec.hex(whole.digest())
}

fn read_label(field: Str, text: Str) -> Label {
  error.check_field(
    field,
    Label.of(text),
    "has a name that's over 200 characters, or has a control character",
  )
}

fn read_layout(text: Str) -> LayoutFile {
  layout_file.parse(text) catch layout_file.Problem(problem) {
    fail invalid("layout", problem.message())
  }
}

fn read_max_cv(fields: multipart.Fields) -> MaxCv {
  text = fields.get("max_cv") else return default_max_cv
  if notation.parse_number(text.trim()) is some(number) and MaxCv.of(number) is some(max_cv) {
    return max_cv
  }

  fail invalid("max_cv", "must be a percentage above 0, such as 15")
}

// The limits are read as if they were among the layout's numbers.
fn read_lab_limits(fields: multipart.Fields, of_layout: Notation) -> LabLimits {
  var written_in = of_layout
  for text in fields.get_all("lab_lloq") + fields.get_all("lab_uloq") {
    written_in.learn_from(text.trim())
  }

  lloq = read_lab_limit(fields, "lab_lloq", written_in)
  uloq = read_lab_limit(fields, "lab_uloq", written_in)
  if not calibration.are_in_order(lloq, uloq) {
    fail invalid("lab_lloq", "must be less than lab_uloq")
  }

  LabLimits { lloq, uloq }
}

// Returns none only if the field wasn't sent.
fn read_lab_limit(fields: multipart.Fields, field: Str, written_in: Notation) -> LabLimit? {
  text = (try fields.get(field)).trim()
  if written_in.is_ambiguous(text) {
    fail invalid(
      field,
      "a number such as 1,000 or 1.000 is ambiguous here, so write 1000, or add a 0 if it's a decimal",
    )
  }

  if notation.parse_number(text) is some(number) and LabLimit.of(number) is some(limit) {
    return limit
  }

  fail invalid(field, "must be a number from 1e-18 to 1e18, with no unit")
}
