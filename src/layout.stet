// A plate layout, which says what's in each well, and the CSV file that it's read from.
import csv
import error { Sentence }
import unicode
import server/store
import ./plate { Block, Well, well_count }

pub const min_levels = 5

// These bounds suit any unit, and keep the arithmetic far from overflow.
pub type Concentration = F64 where it == 0.0 or 1e-18 <= it <= 1e18
pub type Dilution = F64 where 1.0 <= it <= 1e18
pub type SampleName = Text where 1 <= it.char_count() <= 100

// Wells whose roles are equal are replicates.
pub type Role =
  | blank
  | standard(concentration: Concentration)
  | control(sample: SampleName)
  | unknown(sample: SampleName, dilution: Dilution)
  | empty

pub table Role.word(self) -> Str {
  :blank         => "blank"
  :standard(_)   => "standard"
  :control(_)    => "control"
  :unknown(_, _) => "unknown"
  :empty         => "empty"
}

pub fn Role.sample_name(self) -> Text? {
  if self is :control(sample) | :unknown(sample, _) { sample } else { none }
}

pub fn Role.nominal(self) -> F64? {
  if self is :standard(known) { known } else { none }
}

pub fn Role.dilution(self) -> F64? {
  if self is :unknown(_, factor) { factor } else { none }
}

// `roles` is indexed by well, and `levels` has the standards' concentrations.
pub type Layout { pub readonly roles: List<Role>, pub readonly levels: List<Concentration> }
  claim @roles.size == well_count
  // There are at least five different concentrations, and each one is really on the plate.
  claim @levels.size >= 5
  claim is_increasing(@levels)
  // allow(slow-guard): a plate has only 96 wells.
  claim every level in @levels {
    @roles.any(role => role is :standard(known) and known == level)
  }

pub Layout is store.Row

// If this is written out in Layout's claim, or made a spec function, the rules in state.stet are no
// longer proved for a change that removes a run.
fn is_increasing(levels: [Concentration]) -> Bool {
  every i in 1..levels.size { levels[i - 1] < levels[i] }
}

// The concentrations of the standards that have no well left once these are taken out.
pub fn Layout.levels_lost_with(self, excluded: [Well]) -> List<Concentration> {
  claim identical(result[..], excluded_standards(self, excluded))

  @levels.filter(level => not @has_well_left(level, excluded))
}

fn Layout.has_well_left(self, level: Concentration, excluded: [Well]) -> Bool {
  claim result != is_all_excluded(self, level, excluded)

  for well in 0..well_count {
    if @roles[well] is :standard(known) and known == level and not excluded.has(well) {
      return true
    }
  }

  false
}

// The same, for claims.
pub spec fn excluded_standards(plan: Layout, excluded: [Well]) -> [Concentration] {
  plan.levels.filter(level => is_all_excluded(plan, level, excluded))
}

spec fn is_all_excluded(plan: Layout, level: F64, excluded: [Well]) -> Bool {
  every well in 0..well_count {
    if plan.roles.get(well) is some(:standard(known)) and known == level { excluded.has(well) }
  }
}

pub type Problem =
  | not_csv(csv.ParseError)
  | bad_line(line: Int, why: Sentence)
  | no_role(Well)
  | two_roles(Well)
  | too_few_levels(Int)
  | no_blank
  | two_spellings(Spelling, Spelling)

// A sample's name, as it's typed for this well.
pub data Spelling { well: Well, name: SampleName }

pub fn Problem.message(self) -> Sentence {
  match self {
    :not_csv(failure) => "line {failure.line}: {failure.kind.message()}"
    :bad_line(line, why) => "line {line}: {why}"
    :no_role(well) => "well {plate.name(well)} has no role (mark an unused well as empty)"
    :two_roles(well) => "well {plate.name(well)} is listed more than once"
    :too_few_levels(count) => "needs {min_levels} distinct standard concentrations, and has {count}"
    :no_blank => "needs at least one blank"
    :two_spellings(_, _) => "two names differ only in case or spacing"
  }
}

// One line of a layout file.
data Entry { wells: Block, role: Role }

pub fn parse(text: Str) -> Layout {
  (entries, _) = read_entries(text) catch csv.ParseError(failure) { fail Problem.not_csv(failure) }
  assemble(entries)
}

// Returns whether `number` would be refused as ambiguous if it and `others` were in this layout.
pub fn is_ambiguous_in(text: Str, number: Str, others: [Str]) -> Bool {
  if not may_be_thousands(number, '.') { return may_be_thousands(number, ',') }

  (_, written) = read_entries(text) catch _ { panic("the layout has been parsed") }
  numbers = written.map(each_one => copy each_one.text) + others.map(other => copy other)
  may_group_by_points(numbers, csv.guess_separator(text))
}

fn assemble(entries: [Entry]) -> Layout {
  // Exactly one line of the file covers each well, and the well gets that line's role.
  claim if succeeds {
    every well in 0..well_count {
      entries.count(entry => entry.wells.covers(well)) == 1
        and entries.any(
          entry => entry.wells.covers(well) and identical(entry.role, result.roles[well])
        )
    }
  }

  claim if succeeds { lists_every_standard(result.levels, result.roles) }

  var roles = List<Role>()
  for well in 0..well_count { roles.push(role_of(well, entries)) }

  levels = distinct_levels(roles)
  if levels.size < min_levels { fail Problem.too_few_levels(levels.size) }
  if not roles.has(:blank) { fail Problem.no_blank }
  check_spellings(roles)
  Layout { roles, levels }
}

// Names that differ only in case or spacing may or may not be replicates. This isn't one of
// Layout's claims, because a run that was saved with such names still has to open.
fn check_spellings(roles: [Role]) {
  var seen = Map<Text, Spelling>()
  for well, role in roles {
    :control(name) | :unknown(name, _) = role else continue
    spelling = Spelling { well: Well(well), name }
    first = seen.get_or_insert(unicode.words(name).join(" ").lower_ascii(), spelling)
    if first.name != name { fail Problem.two_spellings(first, spelling) }
  }
}

fn role_of(well: Well, entries: [Entry]) -> Role {
  if entries.count(entry => entry.wells.covers(well)) > 1 { fail Problem.two_roles(well) }
  found = entries.first_where(entry => entry.wells.covers(well)) else fail Problem.no_role(well)
  found.role
}

// Returns each standard concentration once, from lowest to highest.
fn distinct_levels(roles: [Role]) -> List<Concentration> {
  claim every i in 1..result.size { result[i - 1] < result[i] }
  claim every level in result { has_standard(roles, level) }
  claim lists_every_standard(result, roles)

  var levels = List<Concentration>()
  while next_level(roles, above: levels.last() else -1.0) is some(level) {
    invariant every role in roles {
      if role is :standard(known) and known <= (levels.last() else -1.0) {
        levels.any(each_level => each_level == known)
      }
    }

    levels.push(level)
  }

  levels
}

fn next_level(roles: [Role], above: F64) -> Concentration? {
  claim if result is some(level) { level > above and has_standard(roles, level) }
  claim every role in roles {
    if role is :standard(known) and known > above { result is some(level) and level <= known }
  }

  var lowest: Concentration? = none
  for role in roles {
    :standard(known) = role else continue
    if known > above and (lowest is not some(so_far) or known < so_far) { lowest = known }
  }

  lowest
}

spec fn lists_every_standard(levels: [Concentration], roles: [Role]) -> Bool {
  every role in roles {
    if role is :standard(known) { levels.any(level => level == known) }
  }
}

spec fn has_standard(roles: [Role], level: F64) -> Bool {
  roles.any(role => role is :standard(known) and known == level)
}

const columns: List<Text> = ["wells", "role", "sample", "concentration", "dilution"]

fn read_entries(text: Str) -> (List<Entry>, List<WrittenNumber>) {
  separator = csv.guess_separator(text)
  var reader = csv.named_reader(text, separator, max_cells: 100)
  reader.rename_columns(name => unicode.trim(name).lower_ascii())
  if not columns.all(column => reader.names.has(column)) {
    fail Problem.bad_line(1, "the columns must be wells, role, sample, concentration and dilution")
  }

  var entries = List<Entry>(), numbers = List<WrittenNumber>()
  while reader.next() {
    if reader.row.all(cell => unicode.trim(cell).is_empty()) { continue }
    entries.push(read_entry(reader) catch BadCell(bad) {
      fail Problem.bad_line(reader.line, bad.why)
    })

    for column in ["concentration", "dilution"] {
      numbers.push(WrittenNumber { line: reader.line, text: cell(reader, column) })
    }

    // Each entry covers a well, so these already overlap, however much of the file is left.
    if entries.size > well_count { break }
  }

  check_points(numbers, separator)
  (entries, numbers)
}

data WrittenNumber { line: Int, text: Text }

fn check_points(numbers: [WrittenNumber], separator: csv.Separator) {
  doubtful = numbers.first_where(number => may_be_thousands(number.text, '.')) else return
  if may_group_by_points(numbers.map(number => copy number.text), separator) {
    fail Problem.bad_line(
      doubtful.line,
      "a number such as 1.000 is ambiguous here, so write 1000, or add a 0 if it's a decimal",
    )
  }
}

// A spreadsheet that writes decimal commas writes a thousand as 1.000. So such a number is taken as
// a decimal only where the rest of the file shows that it wasn't saved by one.
fn may_group_by_points(numbers: [Text], separator: csv.Separator) -> Bool {
  has_decimal_comma = numbers.any(number => number.contains(","))
  has_decimal_point =
    numbers.any(number => number.contains(".") and not may_be_thousands(number, '.'))
  has_decimal_comma or (separator != ',' and not has_decimal_point)
}

data BadCell { why: Sentence }

fn read_entry(row: csv.Reader) -> Entry {
  wells = plate.parse_block(cell(row, "wells"))
    else fail BadCell { why: "wells must be one well, such as A1, or a block, such as A1:B3" }

  role: Role = match cell(row, "role").lower_ascii() {
    "blank" => :blank
    "standard" => :standard(read_concentration(row))
    "control" => :control(read_sample(row))
    "unknown" => :unknown(read_sample(row), read_dilution(row))
    "empty" => :empty
    else => fail BadCell { why: "role must be blank, standard, control, unknown or empty" }
  }

  // A number that would be ignored probably means that the role is wrong.
  if role is not :standard(_) and not cell(row, "concentration").is_empty() {
    fail BadCell { why: "only a standard has a concentration" }
  }

  if role is not :unknown(_, _) and not cell(row, "dilution").is_empty() {
    fail BadCell { why: "only an unknown has a dilution" }
  }

  Entry { wells, role }
}

fn cell(row: csv.Reader, column: Str) -> Str {
  unicode.trim(row.get(column) else panic("the header has every column"))
}

fn read_sample(row: csv.Reader) -> SampleName {
  SampleName.of(cell(row, "sample"))
    else fail BadCell { why: "sample must be a name of 1 to 100 characters" }
}

fn read_concentration(row: csv.Reader) -> Concentration {
  if read_number(row, "concentration") is some(number) and Concentration.of(number) is some(known) {
    return known
  }

  fail BadCell { why: "concentration must be 0, or a number from 1e-18 to 1e18" }
}

fn read_dilution(row: csv.Reader) -> Dilution {
  if read_number(row, "dilution") is some(number) and Dilution.of(number) is some(factor) {
    return factor
  }

  fail BadCell { why: "dilution must be a factor from 1 to 1e18, such as 10 for 1 in 10" }
}

fn read_number(row: csv.Reader, column: Str) -> F64? {
  text = cell(row, column)
  if may_be_thousands(text, ',') {
    fail BadCell {
      why: "a number such as 1,000 is ambiguous, so write 1000, or add a 0 if it's a decimal",
    }
  }

  plate.parse_number(text)
}

fn may_be_thousands(number: Str, mark: u8) -> Bool {
  (whole, rest) = number.cut(mark)
  digits = rest else return false
  digits.size == 3 and digits.to_u64() is not none and whole.to_int() is some(count) and count > 0
}
