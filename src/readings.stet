// The optical densities in a plate reader's export.
//
// Readers put a grid of 8 rows and 12 columns among lines about the instrument and the protocol.
// This finds the grid by its column numbers, and ignores the rest unless it has another grid.
part second_grid

import csv
import error { Sentence }
import unicode
import server/store
import ./notation
import ./plate { Row, Well, column_count, row_count, well_count }

// No reader measures much beyond 6, so a number outside these bounds isn't an optical density.
pub type Density = F64 where -100.0 <= it <= 100.0

pub type Reading = density(Density) | saturated | missing

// `wells` is indexed by well.
pub type Readings { pub readonly wells: List<Reading> } where wells.size == well_count
pub Readings is store.Row

pub type Problem = no_grid | second_grid(line: Int) | bad_row(line: Int, row: Row) | bad_cell(Well)

pub fn Problem.message(self) -> Sentence {
  match self {
    :no_grid => "has no line with the column numbers 1 to 12"
    :second_grid(line) => "line {line}: a second grid begins, and a run is one read of one plate"
    :bad_row(line, row) => "line {line}: expected row {plate.row_letter(row)} and its 12 cells"
    :bad_cell(well) => "well {plate.name(well)} isn't an optical density from -100 to 100"
  }
}

pub fn parse(bytes: [u8]) -> Readings {
  text = decode(bytes).replace("\r\n", "\n").replace("\r", "\n")
  lines = text.lines()
  heading = only_heading(lines) else fail Problem.no_grid
  if not heading.is_readable { fail Problem.no_grid }

  var wells = List<Reading>(), margins = List<Text>()
  for row in 0..row_count {
    at = heading.at + 1 + row
    GridRow { margin, cells } =
      heading.read_row(row, lines.get(at) else "") else fail Problem.bad_row(at + 1, row)
    margins.push(margin)
    for column, cell in cells {
      wells.push(parse_reading(cell) else fail Problem.bad_cell(plate.well_at(row, column)))
    }
  }

  refuse_other_rows(lines, heading.at + 1, margins)
  Readings { wells }
}

// Some readers write UTF-16, with a byte-order mark. The rest write ASCII in the grid, so it does
// no harm to lose a degree sign above it.
fn decode(bytes: [u8]) -> Text {
  units = bytes.strip_prefix([0xff, 0xfe]) else return bytes.utf8_lossy()
  var text = ""
  for unit in units.chunks(2) {
    text.push_char(if unit is [low, 0] { Char(low) } else { '\u{fffd}' })
  }

  text
}

// The column numbers 1 to 12, which are in the line at `at`, from the cell at `first` on. The grid
// below them can be read only if there's room before them for its letters, and nothing after them.
data Heading { at: Size, separator: csv.Separator, first: Size, is_readable: Bool }

const separators: List<csv.Separator> = ['\t', ';', ',']

fn find_headings(lines: [Str], at_most: Int) -> List<Heading> {
  var found = List<Heading>()
  for at, line in lines {
    for separator in separators {
      cells = split(line, separator) else continue
      for first in 0..cells.size {
        if not starts_with_column_numbers(cells[first..]) { continue }
        is_readable = first > 0 and are_empty(cells[first + column_count..])
        found.push(Heading { at, separator, first, is_readable })
        if found.size == at_most { return found }
      }
    }
  }

  found
}

fn starts_with_column_numbers(cells: [Text]) -> Bool {
  for column in 0..column_count {
    if cells.get(column)?.to_int() != column + 1 { return false }
  }

  true
}

fn are_empty(cells: [Text]) -> Bool { cells.all(cell => cell.is_empty()) }

// `cells` has the row's 12 readings. `margin` is what's far enough to their left to hold another
// grid's letter and a cell after it. That grid may have a separator of its own, so the margin is
// kept as a line of text, to be searched as any other line is.
data GridRow { margin: Text, cells: List<Text> }

// A row with more than 12 cells is refused, because a stray separator would move every reading
// after it to the wrong well.
fn Heading.read_row(self, row: Row, line: Str) -> GridRow? {
  require @is_readable

  cells = try split(line, @separator)
  (letter_at, end) = (@first - 1, @first + column_count)
  if cells.size < end or not are_empty(cells[end..]) { return none }
  if not is_letter_of(row, cells[letter_at]) { return none }
  GridRow { margin: cells[..max(letter_at - 1, 0)].join("\t"), cells: copy cells[@first..end] }
}

fn is_letter_of(row: Row, cell: Str) -> Bool {
  cell.equals_no_case_ascii(plate.row_letter(row).text())
}

// Returns none for a line that isn't CSV, as the instrument's own lines needn't be.
fn split(line: Str, separator: csv.Separator) -> List<Text>? {
  var reader = csv.reader(line, separator)
  has_row = reader.next() catch _ { return none }
  if has_row { reader.row.map(cell => copy cell.trim()) } else { none }
}

// What readers write for a well that's too dark to measure, besides stars or a bound such as >4.0.
const saturation_marks: List<Text> = ["over", "overflow", "ovrflw", "#sat"]

fn parse_reading(cell: Str) -> Reading? {
  if cell.is_empty() { return :missing }
  if saturation_marks.has(cell.lower_ascii())
      or cell.starts_with(">")
      or cell.trim_chars("*").is_empty() {
    return :saturated
  }

  :density(try Density.of(try notation.parse_number(cell)))
}
