// The whole rule on a second grid, which is refused because choosing among several could read the
// wrong wavelength. An export has one if it has either of these, even where it couldn't be read:
// - a second heading, which is the column numbers 1 to 12 anywhere in a line;
// - another eight lines in a row that are lettered A to H, whatever heading they have or lack.
//
// The first decides which grid is read, so it comes before any mistake in that grid. The second
// needs that grid's own rows, so it comes after.
part of readings

// Returns none if there's no heading.
fn only_heading(lines: [Str]) -> Heading? {
  headings = find_headings(lines, at_most: 2)
  if headings.get(1) is some(second) { fail Problem.second_grid(second.at + 1) }
  headings.first()
}

// The grid's own rows begin at `own_at`. Another grid may be to the left of them, in their margins.
fn refuse_other_rows(lines: [Str], own_at: Int, margins: [Text]) {
  for at in 0..=lines.size - row_count {
    is_grid = every row in 0..row_count {
      is_lettered(if at == own_at { margins[row] } else { lines[at + row] }, row)
    }

    if is_grid { fail Problem.second_grid(at + 1) }
  }
}

// Whether the row's letter is a cell by itself. This doesn't need the line to be CSV. Among spaces,
// the letter has to come first or be followed by a reading, or it may be a word in a sentence.
fn is_lettered(line: Str, row: Row) -> Bool {
  // Most lines needn't be split at all.
  letter = plate.row_letter(row).text()[0]
  if not line.has(letter) and not line.has(letter.lower_ascii()) { return false }

  text = line.trim_prefix("\u{feff}")
  if separators.any(separator => text.split(separator).any(cell => is_letter_of(row, bare(cell)))) {
    return true
  }

  words = unicode
    .split_where(text, char => char.is_space() and char != '\t')
    .filter(word => not word.is_empty())
  any at, word in words {
    is_letter_of(row, bare(word))
      and (at == 0 or (words.get(at + 1) is some(next) and parse_reading(next) is not none))
  }
}

// A cell without the spaces and quotes around it.
fn bare(cell: Str) -> Str { unicode.trim(cell).trim_chars(`"`).trim() }
