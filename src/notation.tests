import ./layout_file { message_for, parse, with_lines }

expect parse_number("0,125") == 0.125 and parse_number("1e-3") == 0.001
expect parse_number("1,234.5") is none and parse_number("nan") is none

test "a dilution of 1.000 among semicolons isn't taken for 1" {
  text = with_lines("C1:H12,unknown,serum,,1.000").replace(",", ";")
  expect message_for(text).starts_with("line 8: a number such as 1.000 is ambiguous")
}

// How a spreadsheet saves a file. One with decimal commas is usually saved with semicolons.
table Locale   | separator: Str | decimal: Str | thousands: Str {
  english      | ","            | "."          | ","
  english_tabs | "\t"           | "."          | ","
  german       | ";"            | ","          | "."
  german_tabs  | "\t"           | ","          | "."
  swiss        | ";"            | "."          | "'"
}

type Whole = Int where 1 <= it <= 2_000_000

fn Locale.write(self, whole: Whole, fraction: Str, is_grouped: Bool) -> Text {
  digits = if is_grouped { whole.with_commas().replace(",", @thousands) } else { "{whole}" }
  if fraction.is_empty() { digits } else { "{digits}{@decimal}{fraction}" }
}

// A layout with this standard in C1, and this dilution in the wells after it.
fn Locale.layout_with(self, concentration: Str, dilution: Str) -> Text {
  with_lines(`C1,standard,,"?",` + "\nC2:C12,empty,,,\n" + `D1:H12,unknown,serum,,"!"`)
    .replace(",", @separator)
    .replace("?", concentration)
    .replace("!", dilution)
}

test "a number is read as its spreadsheet meant it, or is refused" (
  locale: Locale,
  wholes: [Whole; 2],
  is_grouped: Bool,
) {
  fractions = [each("", "5", "125"), each("", "5", "125")]
  written = List.filled_by(2, i => locale.write(wholes[i], fractions[i], is_grouped))
  meant = List.filled_by(2, i => "{wholes[i]}.{fractions[i]}0".to_float())
  file = parse(locale.layout_with(written[0], written[1])) catch _ {
    // Only thousands, or three decimal places, leave any doubt.
    expect (is_grouped and wholes.any(whole => whole >= 1000)) or fractions.has("125")
    return
  }

  expect file.plan.roles[24].nominal() == meant[0] and file.plan.roles[95].dilution() == meant[1]
}

test "three decimal places are read where the file shows that its points are decimal" {
  (locale, concentration) = each((Locale.english, "20"), (Locale.swiss, "62.5"))
  expect parse(locale.layout_with(concentration, "15.625")).plan.roles[95].dilution() == 15.625
}

test "a decimal comma anywhere makes 1.000 ambiguous" {
  expect parse(each(Locale.all).layout_with("62,5", "1.000")) fails :bad_line(10, _)
}

test "a decimal with a 0 added, or with an exponent, isn't ambiguous" {
  (written, meant) = each(("15,6250", 15.625), ("15.6250", 15.625), ("1.5e3", 1500.0))
  expect parse(each(Locale.all).layout_with("62,5", written)).plan.roles[95].dilution() == meant
}
