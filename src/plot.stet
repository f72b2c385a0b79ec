// A picture of the standard curve above its residuals, as SVG.
import markup
import ./analysis { Report }
import ./numbers
import ./plate
import ./revision { Choices, RevisionNumber }

// Edges, in pixels. A zero standard has no place on a log scale, so it's drawn at `zero_x`.
const left = 72.0
const right = 696.0
const zero_x = 92.0

// A straight mapping from values to pixels.
data Scale { low: F64, high: F64, start: F64, end: F64 }

fn Scale.at(self, value: F64) -> F64 { @start + (@end - @start) * (value - @low) / (@high - @low) }

fn Scale.x_of(self, concentration: F64) -> F64 {
  if concentration == 0.0 { zero_x } else { @at(concentration.ln()) }
}

data Standard { name: Text, nominal: F64, response: F64, residual: F64 }

// The standards that the curve was fitted to, which are those that have a residual.
fn standards_in(report: Report) -> List<Standard> {
  plate.all_wells.filter_map(well => {
    found = report.wells[well]
    Standard {
      name: "{plate.name(well)}",
      nominal: try found.role.nominal(),
      response: try found.response,
      residual: try found.residual,
    }
  })
}

pub fn of(report: Report, title: Str, unit: Str, number: RevisionNumber, choices: Choices) -> Html {
  (standards, curve) = (standards_in(report), report.calibration.fit.curve)

  // The axis leaves out a standard that has no reading or was excluded, since the curve wasn't
  // fitted that far.
  levels = report.calibration.levels.filter(
    level => standards.any(standard => standard.nominal == level.concentration)
  )
  x = Scale {
    low: levels[0].concentration.ln(),
    high: levels[levels.size - 1].concentration.ln(),
    start: if standards.any(standard => standard.nominal == 0.0) { zero_x + 56.0 } else { zero_x },
    end: right - 24.0,
  }

  heights = standards.map(standard => standard.response)
    + standards.map(standard => curve.response_at(standard.nominal))
  (y, y_axis) = vertical_axis(heights, top: 72.0, bottom: 372.0, steps: 6.0)
  (misfit, misfit_axis) = vertical_axis(
    standards.flat_map(standard => [standard.residual, -standard.residual]),
    top: 400.0,
    bottom: 520.0,
    steps: 4.0,
  )

  path = List.filled_by(101, i => {
    ln_concentration = x.low + (x.high - x.low) * F64(i) / 100.0
    "{px(x.at(ln_concentration))},{px(y.at(curve.response_at(ln_concentration.exp())))}"
  })

  dots = standards.map(
    standard => dot(standard.name, x.x_of(standard.nominal), y.at(standard.response))
  )
    + standards.map(
      standard => dot(standard.name, x.x_of(standard.nominal), misfit.at(standard.residual))
    )

  x_title = if unit.is_empty() { "Concentration" } else { "Concentration ({unit})" }
  footnotes = revision_caption(number, choices)
  height = footnote_y(footnotes.size)
  """
    <svg xmlns="http://www.w3.org/2000/svg" viewBox="0 0 720 {height}" font-family="sans-serif" font-size="12" fill="#222">
    <rect width="720" height="{height}" fill="white"/>
    <text x="{left}" y="24" font-size="16" font-weight="bold">{title}</text>
    <text x="{left}" y="43">{equation(report)}</text>
    <text x="{left}" y="60">{range_caption(report, unit)}</text>
    {range_band(report, x)}{y_axis}{misfit_axis}{nominal_ticks(standards, x)}
    <line x1="{left}" x2="{right}" y1="{px(misfit.at(0.0))}" y2="{px(misfit.at(0.0))}" stroke="#1f5fa8"/>
    <polyline points="{path.join(" ")}" fill="none" stroke="#1f5fa8" stroke-width="2"/>
    {dots}{crosses(report, x, y)}
    <text transform="translate(18 222) rotate(-90)" text-anchor="middle">Density less blank</text>
    <text transform="translate(18 460) rotate(-90)" text-anchor="middle">Residual</text>
    <text x="384" y="564" text-anchor="middle">{x_title}</text>
    {List.filled_by(footnotes.size, line => footnote(line, footnotes[line]))}
    </svg>
    """
}

fn px(position: F64) -> Text { position.to_fixed(1) }

fn dot(name: Str, x: F64, y: F64) -> Html {
  "<circle cx='{px(x)}' cy='{px(y)}' r='3.5' fill='#c8501e' fill-opacity='0.75'><title>{name}</title></circle>"
}

// Marks the excluded standards that were read. They have no say in the axes, so one that's beyond
// them is drawn at the edge.
fn crosses(report: Report, x: Scale, y: Scale) -> List<Html> {
  has_zero = x.start > zero_x
  plate.all_wells.filter_map(well => {
    found = report.wells[well]
    if not found.flags.has(:excluded) { return none }
    (nominal, response) = (try found.role.nominal(), try found.response)

    // The log scale's left edge is short of the zero standard's place, if that has one.
    across = if nominal > 0.0 {
      x.x_of(nominal).clamp(x.start - (zero_x - left), right)
    } else if has_zero {
      zero_x
    } else {
      left
    }

    cross("{plate.name(well)}", across, y.at(response.clamp(y.low, y.high)))
  })
}

fn cross(name: Str, x: F64, y: F64) -> Html {
  "<path d='M{px(x)},{px(y)} m-4,-4 l8,8 m0,-8 l-8,8' stroke='#222' stroke-width='1.5'><title>{name}, excluded</title></path>"
}

const wells_per_line = 16

fn revision_caption(number: RevisionNumber, choices: Choices) -> List<Text> {
  var lines: List<Text> = ["Revision {number}, weighting: {choices.weighting.label}"]
  for wells in choices.excluded_wells().chunks(wells_per_line) {
    lines.push("Excluded: {wells.map(well => "{plate.name(well)}").join(", ")}")
  }

  lines
}

fn footnote_y(line: Int) -> Int { 586 + 17 * line }

fn footnote(line: Int, text: Str) -> Html {
  "<text x='{left}' y='{footnote_y(line)}'>{text}</text>"
}

fn equation(report: Report) -> Text {
  curve = report.calibration.fit.curve
  (a, b) = (numbers.rounded(curve.a, 4), numbers.rounded(curve.b, 4))
  (c, d) = (numbers.rounded(curve.c, 4), numbers.rounded(curve.d, 4))
  "y = d + (a − d) / (1 + (x / c)^b), with a = {a}, b = {b}, c = {c} and d = {d}"
}

fn range_caption(report: Report, unit: Str) -> Text {
  range = report.calibration.range else return "No quantifiable range"
  "Shaded: quantifiable from {numbers.rounded(range.lloq, 6)} to {numbers.rounded(range.uloq, 6)} {unit}"
}

fn range_band(report: Report, x: Scale) -> Html {
  range = report.calibration.range else return ""
  (from, to) = (x.x_of(range.lloq), x.x_of(range.uloq))
  "<rect x='{px(from)}' y='72' width='{px(to - from)}' height='448' fill='#eaf4ea'/>"
}

// Readers measure to about this, so a finer axis would only magnify rounding.
const finest_step = 0.001

// Returns a scale that covers `values` in about this many round steps, and its grid lines.
fn vertical_axis(values: [F64], top: F64, bottom: F64, steps: F64) -> (Scale, List<Html>) {
  least = values.min_by(value => value) else panic("there are standards")
  most = values.min_by(value => -value) else panic("there are standards")
  step = round_step(max((most - least) / steps, finest_step))
  first = (least / step).floor().to_int() else panic("a response is small")
  last = (most / step).floor().to_int() else panic("a response is small")
  scale = Scale { low: F64(first) * step, high: F64(last + 1) * step, start: bottom, end: top }

  var lines = List<Html>()
  for tick in first..=last + 1 {
    y = scale.at(F64(tick) * step)
    lines.push("""
      <line x1="{left}" x2="{right}" y1="{px(y)}" y2="{px(y)}" stroke="#ddd"/>
      <text x="{left - 6.0}" y="{px(y + 4.0)}" text-anchor="end">{numbers.rounded(F64(tick) * step, 6)}</text>
      """)
  }

  (scale, lines)
}

// Rounds up to 1, 2 or 5 times a power of ten.
fn round_step(rough: F64) -> F64 {
  power = 10.0.pow(rough.log10().floor())
  power * ([1.0, 2.0, 5.0].first_where(multiple => multiple * power >= rough) else 10.0)
}

// Labels the standards' concentrations, leaving out any that would overlap the last.
fn nominal_ticks(standards: [Standard], x: Scale) -> List<Html> {
  var ticks = List<Html>(), last_x = 0.0
  for standard in standards.sorted_by(each_standard => each_standard.nominal) {
    at = x.x_of(standard.nominal)
    if at - last_x < 48.0 { continue }
    last_x = at
    ticks.push("""
      <line x1="{px(at)}" x2="{px(at)}" y1="520" y2="526" stroke="#222"/>
      <text x="{px(at)}" y="540" text-anchor="middle">{numbers.rounded(standard.nominal, 4)}</text>
      """)
  }

  ticks
}
