// The wells of a 96-well plate, and their names.
import error { Sentence }

pub const row_count = 8
pub const column_count = 12
pub const well_count = row_count * column_count

pub type Row = Int where 0 <= it < row_count
pub type Column = Int where 0 <= it < column_count

// Wells are numbered along each row in turn, so A1 is 0, A2 is 1 and H12 is 95.
pub type Well = Int where 0 <= it < well_count

pub const all_wells: List<Well> = List.filled_by(well_count, well => Well(well))

pub table row_letter(row: Row) -> Literal {
  0 => "A"
  1 => "B"
  2 => "C"
  3 => "D"
  4 => "E"
  5 => "F"
  6 => "G"
  7 => "H"
}

pub fn well_at(row: Row, column: Column) -> Well { row * column_count + column }

// Returns a name such as "B7". It's a Sentence so that an error's message can include it.
pub fn name(well: Well) -> Sentence { "{row_letter(well / column_count)}{well % column_count + 1}" }

// Reads a name such as "B7", "b7" or "B07".
pub fn parse_well(text: Str) -> Well? {
  letter = try text.get(0)
  row = try Row.of(Int(letter.lower_ascii()) - Int('a'))
  number = try text.bytes[1..].to_u64()
  if not (1 <= number <= column_count) { return none }
  well_at(row, Int(number) - 1)
}

// A rectangle of wells, including its edges.
pub data Block { top: Row, bottom: Row, left: Column, right: Column }

pub fn Block.covers(self, well: Well) -> Bool {
  claim every row: Row {
    every column: Column {
      if well == 12 * row + column {
        result == (@top <= row <= @bottom and @left <= column <= @right)
      }
    }
  }

  @top <= well / column_count <= @bottom and @left <= well % column_count <= @right
}

// Reads one well, or two opposite corners as a spreadsheet writes them, such as "A1:B3".
pub fn parse_block(text: Str) -> Block? {
  (first, second) = text.cut(':')
  one = try parse_well(first.trim())
  other = try parse_well((second else first).trim())
  Block {
    top: min(one / column_count, other / column_count),
    bottom: max(one / column_count, other / column_count),
    left: min(one % column_count, other % column_count),
    right: max(one % column_count, other % column_count),
  }
}
