// Reads the CSV file that gives a plate's layout.
import csv
import error { Sentence }
import unicode
import ./layout { Concentration, Dilution, Entry, Layout, Role, SampleName }
import ./notation { Notation }
import ./plate { well_count }
import ./spelling

pub type Problem = bad_line(line: Int, why: Sentence) | bad_plate(layout.Problem)

pub fn Problem.message(self) -> Sentence {
  match self {
    :bad_line(line, why) => "line {line}: {why}"
    :bad_plate(problem) => problem.message()
  }
}

// `notation` is how the file writes its numbers, which is also how a lab's limits are read.
pub data LayoutFile { plan: Layout, notation: Notation }

// Fails with a Problem, or with a `spelling.Clash`.
pub fn parse(text: Str) -> LayoutFile {
  separator = csv.guess_separator(text)
  (entries, numbers) = read_entries(text, separator) catch csv.ParseError(failure) {
    fail Problem.bad_line(failure.line, "{failure.kind.message()}")
  }

  var written_in = Notation(separator)
  for number in numbers { written_in.learn_from(number.text) }
  if numbers.first_where(number => written_in.is_ambiguous(number.text)) is some(doubtful) {
    fail Problem.bad_line(
      doubtful.line,
      "a number such as 1.000 is ambiguous here, so write 1000, or add a 0 if it's a decimal",
    )
  }

  plan = layout.assemble(entries) catch problem { fail Problem.bad_plate(problem) }
  spelling.check(plan)
  LayoutFile { plan, notation: written_in }
}

const columns: List<Text> = ["wells", "role", "sample", "concentration", "dilution"]

data WrittenNumber { line: Int, text: Text }

fn read_entries(text: Str, separator: csv.Separator) -> (List<Entry>, List<WrittenNumber>) {
  var reader = csv.named_reader(text, separator, max_cells: 100)
  reader.rename_columns(name => unicode.trim(name).lower_ascii())
  if not columns.all(column => reader.names.has(column)) {
    fail Problem.bad_line(1, "the columns must be wells, role, sample, concentration and dilution")
  }

  var entries = List<Entry>(), numbers = List<WrittenNumber>()
  while reader.next() {
    if reader.row.all(cell => unicode.trim(cell).is_empty()) { continue }
    entries.push(read_entry(reader) catch BadCell(bad) {
      fail Problem.bad_line(reader.line, bad.why)
    })

    for column in ["concentration", "dilution"] {
      numbers.push(WrittenNumber { line: reader.line, text: cell(reader, column) })
    }

    // Each entry covers a well, so these already overlap, however much of the file is left.
    if entries.size > well_count { break }
  }

  (entries, numbers)
}

data BadCell { why: Sentence }

fn read_entry(row: csv.Reader) -> Entry {
  wells = plate.parse_block(cell(row, "wells"))
    else fail BadCell { why: "wells must be one well, such as A1, or a block, such as A1:B3" }

  role: Role = match cell(row, "role").lower_ascii() {
    "blank" => :blank
    "standard" => :standard(read_concentration(row))
    "control" => :control(read_sample(row))
    "unknown" => :unknown(read_sample(row), read_dilution(row))
    "empty" => :empty
    else => fail BadCell { why: "role must be blank, standard, control, unknown or empty" }
  }

  // A number that would be ignored probably means that the role is wrong.
  if role is not :standard(_) and not cell(row, "concentration").is_empty() {
    fail BadCell { why: "only a standard has a concentration" }
  }

  if role is not :unknown(_, _) and not cell(row, "dilution").is_empty() {
    fail BadCell { why: "only an unknown has a dilution" }
  }

  Entry { wells, role }
}

fn cell(row: csv.Reader, column: Str) -> Str {
  unicode.trim(row.get(column) else panic("the header has every column"))
}

fn read_sample(row: csv.Reader) -> SampleName {
  SampleName.of(cell(row, "sample"))
    else fail BadCell { why: "sample must be a name of 1 to 100 characters" }
}

fn read_concentration(row: csv.Reader) -> Concentration {
  if read_number(row, "concentration") is some(number) and Concentration.of(number) is some(known) {
    return known
  }

  fail BadCell { why: "concentration must be 0, or a number from 1e-18 to 1e18" }
}

fn read_dilution(row: csv.Reader) -> Dilution {
  if read_number(row, "dilution") is some(number) and Dilution.of(number) is some(factor) {
    return factor
  }

  fail BadCell { why: "dilution must be a factor from 1 to 1e18, such as 10 for 1 in 10" }
}

// Whether 1.000 is ambiguous depends on the rest of the file, so `parse` asks that afterward.
fn read_number(row: csv.Reader, column: Str) -> F64? {
  text = cell(row, column)
  if notation.is_always_ambiguous(text) {
    fail BadCell {
      why: "a number such as 1,000 is ambiguous, so write 1000, or add a 0 if it's a decimal",
    }
  }

  notation.parse_number(text)
}
