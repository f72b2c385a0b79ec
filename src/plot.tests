import html
import ./calibration { LabLimits }
import ./random_plate { well_name }
import ./sample_plate { analyzed, at, layout_text }

fn drawn(plan: Str, changes: [(Text, Text)] = [], excluded: [Str] = []) -> Text {
  choices = Choices {
    exclude: excluded.map(name => revision.Exclusion { well: at(name), reason: "dry" }),
  }

  of(analyzed(changes, excluded, plan), "IL-6 <script>", "pg/mL", 1, choices).text()
}

// Returns each dot's center. The standards come first in the order of their wells, and then their
// residuals.
fn dots_in(svg: Str) -> List<(F64, F64)> {
  html.tokens(svg).filter_map(token => {
    :start(tag) = token else return none
    (try (try tag.get("cx")).to_float(), try (try tag.get("cy")).to_float())
  })
}

test "each standard has a dot on the curve's panel and one on the residuals'" {
  dots = dots_in(drawn(layout_text, [("A5", "1.0")]))
  expect dots.size == 28

  // A doubling is always the same distance, and the response rises with it.
  for i in 1..7 {
    expect (dots[i].0 - dots[i - 1].0).is_near(96.7, 0.2) and dots[i].1 < dots[i - 1].1
  }

  // A5 reads high, so its residual is above the zero line, and its duplicate's is below.
  expect 400.0 <= dots[14 + 4].1 < 460.0 < dots[14 + 11].1 <= 520.0
}

test "the axis ends at the highest standard that was read" {
  dots = dots_in(drawn(layout_text, [("A7", "OVRFLW"), ("B7", "OVRFLW")]))
  expect dots.size == 24 and dots[5].0 == right - 24.0
}

test "the title is escaped, and the range is given" {
  svg = drawn(layout_text)
  expect svg.contains("IL-6 &lt;script&gt;") and svg.contains("quantifiable from 1 to 64 pg/mL")
}

// Returns the left and right edges of the shading, if there is any.
fn band_in(svg: Str) -> (F64, F64)? {
  html.tokens(svg)
    .filter_map(token => {
      :start(tag) = token else return none
      from = try (try tag.get("x")).to_float()
      (from, from + try (try tag.get("width")).to_float())
    })
    .first()
}

test "the shading and the caption show the limits that were applied" {
  report = analyzed(lab: LabLimits { lloq: 4.0, uloq: 500.0 })
  svg = of(report, "", "pg/mL", 1, Choices {}).text()
  expect svg.contains("quantifiable from 4 to 64 pg/mL")
  expect band_in(svg) is some((from, to))
    and from == dots_in(svg)[2].0
    and to.is_near(dots_in(svg)[6].0, 0.2)
}

test "whatever a lab's limits are, the shading is inside the frame" (seed: u64) {
  made = random_plate.from_seed(seed)
  report = made.report(lab: made.lab_limits(seed)) else return
  band = band_in(of(report, "", "", 1, Choices {}).text())
  expect (band is none) == (report.calibration.range is none)
  if band is some((from, to)) { expect left <= from <= to <= right }
}

type Thousandths = Int where -100 <= it <= 4_000

test "any plate that gets a fit is drawn inside its frame" (
  cells: [Thousandths; 7],
  has_zero: Bool,
) {
  plan = if has_zero {
    layout_text.replace("A1:B1,standard,,1,", "A1:B1,standard,,0,")
  } else {
    copy layout_text
  }

  svg = drawn(
    plan,
    List.filled_by(7, i => ("A{i + 1}", "{F64(cells[i]) / 1000.0}")),
  ) catch analysis.Rejection(_) {
    return
  }

  expect not svg.contains("NaN")
  expect dots_in(svg).all(((x, y)) => left <= x <= right and 72.0 <= y <= 520.0)
}

// Returns each cross's center, in the order of their wells.
fn crosses_in(svg: Str) -> List<(F64, F64)> {
  html.tokens(svg).filter_map(token => {
    :start(tag) = token else return none
    (x, y) = (try tag.get("d")).trim_prefix("M").cut(' ').0.cut(',')
    (try x.to_float(), try (try y).to_float())
  })
}

test "an excluded standard that was read has a cross in place of its dots" {
  svg = drawn(layout_text, [("B4", "OVRFLW")], ["A3", "A8", "A10", "B4"])
  expect dots_in(svg).size == 24
  expect crosses_in(svg) == [dots_in(svg)[8]]  // That's B3, which reads the same as A3.
  expect svg.contains("Revision 1, weighting: none") and svg.contains("Excluded: A3, A8, A10, B4")
  expect not drawn(layout_text).contains("Excluded")
}

test "a cross that would fall outside is at the edge, and moves nothing else" {
  excluded = ["A1", "A7", "B1", "B7"]
  svg = drawn(layout_text, [("A1", "100"), ("A7", "-100"), ("B1", "-100"), ("B7", "100")], excluded)
  expect crosses_in(svg) == [(left, 72.0), (right, 372.0), (left, 372.0), (right, 72.0)]
  expect dots_in(svg) == dots_in(drawn(layout_text, [], excluded))
}

test "a zero standard's cross is never among the others' dots, nor theirs at zero" {
  plan = layout_text.replace("A1:B1,standard,,1,", "A1:B1,standard,,0,")
  changes: List<(Text, Text)> = [("A1", "0.05"), ("B1", "0.05")]
  expect crosses_in(drawn(plan, changes, ["A1"]))[0].0 == zero_x
  expect crosses_in(drawn(plan, changes, ["A1", "B1"]))[0].0 == left
  expect crosses_in(drawn(plan, changes, ["A2", "B2"]))[0].0 == zero_x + 36.0
}

test "any revision lists all of its excluded wells, and its crosses are inside the frame" (
  seed: u64,
) {
  made = random_plate.from_seed(seed)
  choices = made.choices(seed)
  excluded = choices.excluded_wells()
  report = made.report(excluded, choices.weighting) else return
  svg = of(report, "", "", 7, choices).text()
  expect svg.contains("Revision 7, weighting: {choices.weighting.label}")
    and not svg.contains("NaN")

  lines = svg.split_text(">Excluded: ").list()[1..].map(rest => copy rest.cut('<').0)
  expect lines.join(", ") == excluded.map(well => well_name(well)).join(", ")
  expect crosses_in(svg).size
    == excluded.count(well => made.roles[well] is :standard(_) and made.cells[well] is :density(_))
  expect crosses_in(svg).all(((x, y)) => left <= x <= right and 72.0 <= y <= 372.0)
}
