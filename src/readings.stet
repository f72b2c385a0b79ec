// The optical densities in a plate reader's export.
//
// Readers put a grid of 8 rows and 12 columns among lines about the instrument and the protocol.
// This finds the grid by its column numbers, and ignores the rest unless it has another grid.
import csv
import error { Sentence }
import unicode
import server/store
import ./notation
import ./plate { Row, Well, column_count, row_count, well_count }

// No reader measures much beyond 6, so a number outside these bounds isn't an optical density.
pub type Density = F64 where -100.0 <= it <= 100.0

pub type Reading = density(Density) | saturated | missing

// `wells` is indexed by well.
pub type Readings { pub readonly wells: List<Reading> } where wells.size == well_count
pub Readings is store.Row

pub type Problem = no_grid | second_grid(line: Int) | bad_row(line: Int, row: Row) | bad_cell(Well)

pub fn Problem.message(self) -> Sentence {
  match self {
    :no_grid => "has no line with the column numbers 1 to 12"
    :second_grid(line) => "line {line}: a second grid begins, and a run is one read of one plate"
    :bad_row(line, row) => "line {line}: expected row {plate.row_letter(row)} and its 12 cells"
    :bad_cell(well) => "well {plate.name(well)} isn't an optical density from -100 to 100"
  }
}

pub fn parse(bytes: [u8]) -> Readings {
  text = decode(bytes).replace("\r\n", "\n").replace("\r", "\n")
  lines = text.lines()
  (at, header) = find_header(lines)

  var wells = List<Reading>()
  for row in 0..row_count {
    line = at + 1 + row
    cells = header.cells_of(row, lines.get(line) else "") else fail Problem.bad_row(line + 1, row)
    for column, cell in cells {
      wells.push(parse_reading(cell) else fail Problem.bad_cell(plate.well_at(row, column)))
    }
  }

  if find_other_rows(lines, header, at + 1) is some(line) { fail Problem.second_grid(line + 1) }
  Readings { wells }
}

// Some readers write UTF-16, with a byte-order mark. The rest write ASCII in the grid, so it does
// no harm to lose a degree sign above it.
fn decode(bytes: [u8]) -> Text {
  units = bytes.strip_prefix([0xff, 0xfe]) else return bytes.utf8_lossy()
  var text = ""
  for unit in units.chunks(2) {
    text.push_char(if unit is [low, 0] { Char(low) } else { '\u{fffd}' })
  }

  text
}

// The line of column numbers. Each row's letter is in the cell at `letter_at`, just before
// column 1.
data Header { separator: csv.Separator, letter_at: Size }

const separators: List<csv.Separator> = ['\t', ';', ',']

// Returns the position of the only header. Choosing among several grids could read the wrong
// wavelength, so each run of column numbers counts as one, even if that grid couldn't be read.
fn find_header(lines: [Str]) -> (Int, Header) {
  var found: (Int, Header)? = none, has_grid = false
  for at, line in lines {
    for separator in separators {
      cells = split(line, separator) else continue
      for first in 0..cells.size {
        if not starts_with_column_numbers(cells[first..]) { continue }
        if has_grid { fail Problem.second_grid(at + 1) }
        has_grid = true

        is_last = cells[first + column_count..].all(cell => cell.is_empty())
        if is_last and first > 0 { found = (at, Header { separator, letter_at: first - 1 }) }
      }
    }
  }

  found else fail Problem.no_grid
}

fn starts_with_column_numbers(cells: [Text]) -> Bool {
  for column in 0..column_count {
    if cells.get(column)?.to_int() != column + 1 { return false }
  }

  true
}

// Returns the row's 12 cells. A row with more is refused, because a stray separator would move
// every reading after it to the wrong well.
fn Header.cells_of(self, row: Row, line: Str) -> List<Text>? {
  cells = try split(line, @separator)
  (first, end) = (@letter_at + 1, @letter_at + 1 + column_count)
  if cells.size < end or not cells[end..].all(cell => cell.is_empty()) { return none }
  if not cells[@letter_at].equals_no_case_ascii("{plate.row_letter(row)}") { return none }
  copy cells[first..end]
}

// Returns where another eight lines lettered A to H begin. They're a grid whatever their heading
// is. The rows that were read begin at `own_at`, and another grid may be to the left of them.
fn find_other_rows(lines: [Str], header: Header, own_at: Int) -> Int? {
  for at in 0..=lines.size - row_count {
    is_grid = every row in 0..row_count {
      line = lines[at + row]
      if at == own_at { is_lettered(header.margin_of(line), row) } else { is_lettered(line, row) }
    }

    if is_grid { return at }
  }

  none
}

// Returns the part of a row where another grid's letter could be, with a cell after it.
fn Header.margin_of(self, line: Str) -> Text {
  cells = split(line, @separator) else panic("the row has been read")
  cells[..max(@letter_at - 1, 0)].join("\t")
}

// Whether the row's letter is a cell by itself. This doesn't need the line to be CSV. Among spaces,
// the letter has to come first or be followed by a reading, or it may be a word in a sentence.
fn is_lettered(line: Str, row: Row) -> Bool {
  // Most lines needn't be split at all.
  letter = plate.row_letter(row).text()[0]
  if not line.has(letter) and not line.has(letter.lower_ascii()) { return false }

  text = line.trim_prefix("\u{feff}")
  if separators.any(separator => text.split(separator).any(cell => is_letter_of(row, cell))) {
    return true
  }

  words = unicode
    .split_where(text, char => char.is_space() and char != '\t')
    .filter(word => not word.is_empty())
  any at, word in words {
    is_letter_of(row, word)
      and (at == 0 or (words.get(at + 1) is some(next) and parse_reading(next) is not none))
  }
}

fn is_letter_of(row: Row, cell: Str) -> Bool {
  unicode.trim(cell).trim_chars(`"`).trim().equals_no_case_ascii(plate.row_letter(row).text())
}

// Returns none for a line that isn't CSV, as the instrument's own lines needn't be.
fn split(line: Str, separator: csv.Separator) -> List<Text>? {
  var reader = csv.reader(line, separator)
  has_row = reader.next() catch _ { return none }
  if has_row { reader.row.map(cell => copy cell.trim()) } else { none }
}

// What readers write for a well that's too dark to measure, besides stars or a bound such as >4.0.
const saturation_marks: List<Text> = ["over", "overflow", "ovrflw", "#sat"]

fn parse_reading(cell: Str) -> Reading? {
  if cell.is_empty() { return :missing }
  if saturation_marks.has(cell.lower_ascii())
      or cell.starts_with(">")
      or cell.trim_chars("*").is_empty() {
    return :saturated
  }

  :density(try Density.of(try notation.parse_number(cell)))
}
