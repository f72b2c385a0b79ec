test "two wavelengths side by side are refused" {
  (signal, reference) = (numbered(",").lines(), grid(",", _ => "0.04").lines())
  lines = List.filled_by(9, i => "{signal[i]},,{reference[i]}")
  expect parse(lines.join("\n")) fails :second_grid(1)
}

test "two grids are refused, however they're placed and labeled" (
  frames: [Frame; 2],
  is_beside: Bool,
) {
  separator = each(",", ";", "\t")
  one = frames[0].lines_of(numbered(separator), separator)
  other = frames[1].lines_of(grid(separator, _ => "0.04"), separator)
  lines = if is_beside {
    List.filled_by(9, i => "{one[i]}{separator}{other[i]}")
  } else {
    one + other
  }

  expect parse(lines.join("\n")) fails :second_grid(_)
}

type Width = Int where 1 <= it <= 24

// Rows that a person would take for a grid, though they may not be one that can be read.
data Lettered { heading: Text, width: Width, indent: Padding, has_label: Bool, is_lowercase: Bool }

fn Lettered.rows(self, separator: Str, quote: Str) -> List<Text> {
  margin = separator.repeat(@indent) + if @has_label { "OD{separator}" } else { "" }
  (if @is_lowercase { "abcdefgh" } else { "ABCDEFGH" }).char_list()
    .map(letter => "{margin}{quote}{letter}{quote}" + "{separator}0.04".repeat(@width))
}

test "any other rows lettered A to H are refused, above, below or beside the grid" (
  other: Lettered,
) {
  rows = other.rows(each(",", ";", "\t", " , ", " ", "   ", "\u{a0}"), each("", `"`))
  (own, block) = (numbered(","), rows.join("\n"))
  beside = List.filled_by(9, i => {
    left = other.rows(",", "")[max(i - 1, 0)]
    "{if i == 0 { ",".repeat(left.count(",")) } else { left }},{own.lines()[i]}"
  })

  expect parse(
    each(
      "{other.heading}\n{block}\n{own}",
      "{own}{other.heading}\n{block}",
      "\u{feff}{block}\n{own}",
      own + block,
      beside.join("\n"),
    )
  ) fails :second_grid(_)
}

test "lines that aren't eight rows lettered A to H are ignored" {
  (pattern, letters) = each(
    ("?,0.04,0.04", "ABCDEFG"),
    ("?,0.04,0.04", "BCDEFGH"),
    ("?,0.04,0.04", "ABCEDFGH"),
    ("?,0.04,0.04", "ABCD-EFGH"),
    ("?1,0.04", "ABCDEFGH"),
    ("?ssay 0.04", "ABCDEFGH"),
    ("Standard ?\t0.04", "ABCDEFGH"),
    ("Row ? was washed twice", "ABCDEFGH"),
  )

  block = letters.char_list().map(letter => pattern.replace("?", "{letter}") + "\n").join("")
  expect is_numbered(parse(each(block + numbered(","), numbered(",") + block)))
}

test "a grid's rows may have a label before their letter, or their letter twice" {
  label = each("450 nm", "?")
  lines = numbered(",").lines().map(line => "{label.replace("?", line.cut(',').0)},{line}")
  expect is_numbered(parse(lines.join("\n")))
}

test "the margin is searched as one line, and not a cell at a time" {
  (margin, is_grid) = each(
    ("? 0.04 0.04,x", true),
    ("x;?;0.04,x", true),
    ("x,? was washed", false),
    ("Row;?,x", false),
  )

  lines = numbered(",").lines().map(line => "{margin.replace("?", line.cut(',').0)},,{line}")
  if is_grid {
    expect parse(lines.join("\n")) fails :second_grid(2)
  } else {
    expect is_numbered(parse(lines.join("\n")))
  }
}

test "a second heading is reported before a bad cell, and other lettered rows after it" {
  expect parse(with_b2("abc") + numbered(",")) fails :second_grid(10)
  expect parse(with_b2("abc") + numbered(",").lines()[1..].join("\n")) fails :bad_cell(13)
}
