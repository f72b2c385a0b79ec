// The plate in example/, for the tests to share.
import ./sample_plate { at }

pub const example_export: Str = embed "../example/export.csv"
pub const example_layout: Str = embed "../example/layout.csv"

// The export, with some wells' cells replaced. Its last eight lines are the grid's rows.
pub fn example_with(changes: [(Text, Text)]) -> Text {
  var lines = example_export.lines().map(line => line.split(',').map(cell => copy cell))
  row_a = lines.size - 8
  for (name, cell) in changes { lines[row_a + at(name) / 12][1 + at(name) % 12] = cell }
  lines.map(cells => cells.join(",") + "\n").join("")
}

expect example_with([]) == example_export

// The 125 standard fails, which leaves the range at 250 to 1000.
pub const bubble_in_d1 = example_with([("D1", "0.390")])

// The fit is rejected, as the top standard reads like a blank.
pub const top_standard_missed = example_with([("A1", "0.050"), ("A2", "0.050")])

// The export, with these densities in the standards' wells: A1, A2, B1 and so on to G2.
pub fn with_standards(densities: Str) -> Text {
  cells = densities.words().list()
  example_with(List.filled_by(14, i => ("{Char("ABCDEFG"[i / 2])}{i % 2 + 1}", copy cells[i])))
}
