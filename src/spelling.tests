import ./layout_file { parse, with_lines }
import ./plate { well_count }

table Gap        | written: Str {
  space          | " "
  two_spaces     | "  "
  tab            | "\t"
  line_break     | "\n"
  no_break       | "\u{a0}"
  narrow         | "\u{202f}"
  wide_and_plain | "\u{3000} "
}

// One way to type a name of three words, and the role that it's given.
data Typing { capitals: [Bool; 3], gaps: [Gap; 2], is_control: Bool, is_diluted: Bool }

fn Typing.name(self, words: [Str]) -> Text {
  cased = List.filled_by(3, i => if @capitals[i] { words[i].upper_ascii() } else { copy words[i] })
  cased[0] + @gaps[0].written + cased[1] + @gaps[1].written + cased[2]
}

fn Typing.line(self, well: Well, words: [Str]) -> Text {
  (role, dilution) = if @is_control {
    ("control", "")
  } else {
    ("unknown", if @is_diluted { "100" } else { "1" })
  }

  "{plate.name(well)},{role},\"{@name(words)}\",,{dilution}\n"
}

// The first name is in C1, and the second is in the well that's `distance` after it.
fn with_names(typings: [Typing; 2], words: [[Str; 3]; 2], distance: Int) -> Text {
  var lines = typings[1].line(24 + distance, words[1]) + typings[0].line(24, words[0])
  for well in 25..well_count {
    if well != 24 + distance { lines.add("{plate.name(well)},unknown,serum {well},,1\n") }
  }

  with_lines(lines)
}

test "a name is refused unless it's typed the same way each time" (typings: [Typing; 2]) {
  words = ["mouse", "é", "z3"]
  (one, other) = (typings[0], each(typings[1], Typing { ..typings[0], is_control: true }))
  text = with_names([one, other], [words, words], each(1, 71))
  if one.name(words) == other.name(words) {
    expect parse(text) succeeds
  } else {
    expect parse(text) fails Clash { .. }
  }
}

test "any other difference makes names separate samples" (typings: [Typing; 2]) {
  words = each(
    ["mouse", "É", "z3"],
    ["mouse", "e", "z3"],
    ["mouse", "éz", "3"],
    ["mouse", "é", "z 3"],
    ["mouse", "é", "z-3"],
    ["mouse", "é", "z03"],
  )

  roles = parse(with_names(typings, [["mouse", "é", "z3"], words], 1)).plan.roles
  expect roles[25].sample_name() == typings[1].name(words)
}
