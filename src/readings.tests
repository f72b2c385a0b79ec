// Returns a grid whose every cell is `cell(well)`.
fn grid(separator: Str, cell: fn(Well) -> Text) -> Text {
  var text = ""
  for number in 1..=12 { text.add("{separator}{number}") }
  for row in 0..8 {
    text.add("\n{plate.row_letter(row)}")
    for column in 0..12 { text.add(separator + cell(row * 12 + column)) }
  }

  text + "\n"
}

// Each well reads its own number, in thousandths.
fn numbered(separator: Str) -> Text { grid(separator, well => "0.{well.zero_pad(3)}") }

fn is_numbered(readings: Readings) -> Bool {
  readings.wells == List.filled_by(96, well => Reading.density(F64(well) / 1000.0))
}

fn with_b2(cell: Str) -> Text { numbered(",").replace("0.013", cell) }

test "the grid is found among the instrument's own lines" {
  text = "Reader: 5\" tray, 25 °C\n\n<>{numbered(each(",", ";", "\t"))}\nEnd time: 12\n"
  expect is_numbered(parse(text.replace("\n", each("\n", "\r\n", "\r"))))
}

test "the grid may be indented, padded with empty cells, or have decimal commas" {
  expect is_numbered(parse(numbered(",").lines().map(line => ",{line},,").join("\n")))
  expect is_numbered(parse(numbered(each(";", "\t")).replace(".", ",")))
}

test "UTF-16, Latin-1 and UTF-8 with a byte-order mark are read" {
  var wide: List<u8> = [0xff, 0xfe]
  for char in "吸光度 °C\r\n{numbered("\t")}".chars { wide.put_le16(u16(Int(char))) }
  expect is_numbered(parse(wide))
  expect is_numbered(parse(concat([[0xb0], "C\n", numbered(",")])))
  expect is_numbered(parse("\u{feff}{numbered(",")}"))
}

test "a cell may be saturated, unread or a little negative" {
  expect parse(with_b2(each("OVRFLW", "Overflow", "OVER", "#Sat", ">4.000", "****"))).wells[13]
    == :saturated
  expect parse(with_b2(" ")).wells[13] == :missing
  expect parse(with_b2("-0.002")).wells[13] == :density(-0.002)
}

test "a cell that isn't a density is refused" {
  expect parse(with_b2(each("abc", "NaN", "inf", "1e999", "101", "0.1*"))) fails :bad_cell(13)
}

test "a row that's short, long, out of place or missing is refused" {
  expect parse(numbered(",").replace("0.013,", "")) fails :bad_row(3, 1)
  expect parse(with_b2("0,013")) fails :bad_row(3, 1)
  expect parse(numbered(",").replace("B", "C")) fails :bad_row(3, 1)
  expect parse(numbered(",").cut('H').0) fails :bad_row(9, 7)
}

test "an export that's cut short is refused, unless that's inside its last cell" {
  expect parse(numbered(",").trim_suffix("095\n")).wells[95] == :density(0.0)
  expect parse(numbered(",").trim_suffix("4,0.095\n")) fails :bad_row(9, 7)
}

test "an export needs exactly one grid of 12 columns" {
  expect parse(each("", "A1,0.5", numbered(",").replace(",12\n", ",12,13\n"))) fails :no_grid
  expect parse(numbered(",") + numbered(",")) fails :second_grid(10)
}

type Padding = Int where 0 <= it <= 3

// What a reader may put around a grid: empty cells, a label in the corner, and one after each line.
data Frame { indent: Padding, has_corner: Bool, has_label: Bool, padding: Padding }

fn Frame.lines_of(self, text: Str, separator: Str) -> List<Text> {
  corner = if @has_corner { "<>" } else { "" }
  label = if @has_label { "{separator}450 nm" } else { "" }
  "{corner}{text}".lines()
    .map(line => "{separator.repeat(@indent)}{line}{label}{separator.repeat(@padding)}")
}

test "one grid is read, unless there's something after column 12" (frame: Frame) {
  separator = each(",", ";", "\t")
  text = frame.lines_of(numbered(separator), separator).join("\n")
  if frame.has_label { expect parse(text) fails :no_grid } else { expect is_numbered(parse(text)) }
}

test "any densities read back in their own wells" (densities: [Density; 96]) {
  readings = parse(grid("\t", well => "{densities[well]}"))
  expect readings.wells == densities.map(density => Reading.density(density))
}

test "no damage causes a panic" (at: u16, junk: List<u8>) {
  whole = numbered(",")
  cut = at % whole.size
  _ = parse(concat([whole.bytes[..cut], junk, whole.bytes[cut..]])) catch _ { return }
}
