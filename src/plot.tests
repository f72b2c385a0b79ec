import html
import ./layout
import ./readings
import ./sample_plate { export_text, layout_text }

fn drawn(plan: Str, changes: [(Text, Text)] = []) -> Text {
  report = analysis.analyze(layout.parse(plan), readings.parse(export_text(changes)), 20.0)
  of(report, "IL-6 <script>", "pg/mL").text()
}

// Returns each dot's center. The standards come first in the order of their wells, and then their
// residuals.
fn dots_in(svg: Str) -> List<(F64, F64)> {
  html.tokens(svg).filter_map(token => {
    :start(tag) = token else return none
    (try (try tag.get("cx")).to_float(), try (try tag.get("cy")).to_float())
  })
}

test "each standard has a dot on the curve's panel and one on the residuals'" {
  dots = dots_in(drawn(layout_text, [("A5", "1.0")]))
  expect dots.size == 28

  // A doubling is always the same distance, and the response rises with it.
  for i in 1..7 {
    expect (dots[i].0 - dots[i - 1].0).is_near(96.7, 0.2) and dots[i].1 < dots[i - 1].1
  }

  // A5 reads high, so its residual is above the zero line, and its duplicate's is below.
  expect 400.0 <= dots[14 + 4].1 < 460.0 < dots[14 + 11].1 <= 520.0
}

test "the axis ends at the highest standard that was read" {
  dots = dots_in(drawn(layout_text, [("A7", "OVRFLW"), ("B7", "OVRFLW")]))
  expect dots.size == 24 and dots[5].0 == right - 24.0
}

test "the title is escaped, and the range is given" {
  svg = drawn(layout_text)
  expect svg.contains("IL-6 &lt;script&gt;") and svg.contains("quantifiable from 1 to 64 pg/mL")
}

type Thousandths = Int where -100 <= it <= 4_000

test "any plate that gets a fit is drawn inside its frame" (
  cells: [Thousandths; 7],
  has_zero: Bool,
) {
  plan = if has_zero {
    layout_text.replace("A1:B1,standard,,1,", "A1:B1,standard,,0,")
  } else {
    copy layout_text
  }

  svg = drawn(
    plan,
    List.filled_by(7, i => ("A{i + 1}", "{F64(cells[i]) / 1000.0}")),
  ) catch analysis.Rejection(_) {
    return
  }

  expect not svg.contains("NaN")
  expect dots_in(svg).all(((x, y)) => left <= x <= right and 72.0 <= y <= 520.0)
}
