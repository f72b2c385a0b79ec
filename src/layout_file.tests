const header = "wells,role,sample,concentration,dilution\n"

// These fill rows A and B.
const curve_lines = """
  A1:B1,blank,,,
  A2:B2,standard,,100,
  A3:B3,standard,,0,
  A4:B4,standard,,1,
  A5:B5,standard,,10,
  A6:B12,standard,,1000,

  """

pub fn with_lines(lines: Str) -> Text { header + curve_lines + lines }

pub fn message_for(text: Str) -> Text {
  _ = parse(text) catch Problem(problem) { return "{problem.message()}" }
  "accepted"
}

test "each well gets the role of its line" {
  layout = parse(
    with_lines("C1,control,QC low,,\nc2:C12, Unknown , serum 1 ,,10\n,,,,\nD1:H12,empty,,,")
  ).plan
  expect layout.roles[0] == :blank and layout.roles[12] == :blank
  expect layout.roles[13] == :standard(100.0)
  expect layout.roles[24] == :control("QC low")
  expect layout.roles[25..36].all(role => role == :unknown("serum 1", 10.0))
  expect layout.roles[36..].all(role => role == :empty)
  expect layout.nominals == [0.0, 1.0, 10.0, 100.0, 1000.0]
}

test "a spreadsheet's semicolons, decimal commas and byte-order mark are read" {
  text = with_lines("C1:H12,unknown,serum,,2.5").replace(",", ";").replace(".", ",")
  expect parse("\u{feff}" + text.replace("\n", "\r\n")).plan.roles[95] == :unknown("serum", 2.5)
}

test "a well with no role, or with two, is named" {
  expect message_for(with_lines("C1:H11,empty,,,"))
    == "well C12 has no role (mark an unused well as empty)"
  expect message_for(with_lines("B12:H12,empty,,,\nC1:H11,empty,,,"))
    == "well B12 is listed more than once"
}

test "a line that comes after a full plate isn't ignored" {
  var text = copy header
  for well in 0..well_count {
    text.add(
      if well < 5 {
        "{plate.name(well)},standard,,{well},\n"
      } else {
        "{plate.name(well)},blank,,,\n"
      }
    )
  }

  expect message_for(text) == "accepted"
  expect parse(text + "H12,blank,,,\n".repeat(each(1, 500))) fails :bad_plate(:two_roles(95))
}

test "one concentration counts once, however it's written" {
  text = with_lines("C1:H12,empty,,,").replace("1000", each("100", "1e2", "100.0", "-0"))
  expect message_for(text) == "needs 5 distinct standard concentrations, and has 4"
}

expect parse(with_lines("C1:H12,empty,,,").replace("blank", "empty")) fails :bad_plate(:no_blank)
expect parse("well,role\nA1,blank") fails :bad_line(1, _)

test "a bad line is refused with its number and the reason" {
  (line, reason) = each(
    ("C1:I12,empty,,,", "wells must be"),
    ("C1:H12,sample,,,", "role must be"),
    ("C1:H12,standard,,,", "concentration must be"),
    ("C1:H12,standard,,-1,", "concentration must be"),
    ("C1:H12,standard,,1e19,", "concentration must be"),
    (`C1:H12,standard,,"1,000",`, "a number such as 1,000 is ambiguous"),
    ("C1:H12,standard,,5,2", "only an unknown has a dilution"),
    ("C1:H12,control,QC,5,", "only a standard has a concentration"),
    ("C1:H12,control,,,", "sample must be"),
    ("C1:H12,unknown,serum,,", "dilution must be"),
    ("C1:H12,unknown,serum,,0.1", "dilution must be"),
    (`C1:H12,unknown,"serum,,1`, "a quote isn't closed"),
  )

  expect message_for(with_lines(line)).starts_with("line 8: {reason}")
}

type Nominal = Int where 0 <= it < 8

test "a layout is accepted exactly when it has five distinct concentrations" (
  nominals: [Nominal; 12],
) {
  var text = header + "B1:H12,blank,,,\n"
  for column, nominal in nominals { text.add("A{column + 1},standard,,{nominal},\n") }

  distinct = Set.of(nominals).keys().sorted()
  if distinct.size < 5 {
    expect parse(text) fails :bad_plate(:too_few_nominals(_))
  } else {
    expect parse(text).plan.nominals == distinct.map(nominal => F64(nominal))
  }
}

test "no text causes a panic" (text: Text) {
  _ = message_for(each(text, with_lines(text))) catch spelling.Clash(_) { return }
}
