const truth = Curve { a: 0.0, b: 1.0, c: 20.0, d: 2.0 }
const nominals: List<Concentration> = [0.0, 1.0, 2.0, 4.0, 8.0, 16.0, 32.0, 64.0, 128.0]

// Duplicates at each of those. Each well really holds `actual(nominal, replicate)`.
fn standards(actual: fn(F64, Int) -> F64) -> List<Point> {
  var points = List<Point>()
  for concentration in nominals {
    for replicate in 0..2 {
      points.push(Point {
        concentration,
        response: truth.response_at(actual(concentration, replicate)),
      })
    }
  }

  points
}

test "good standards are quantifiable from the lowest above zero to the highest" {
  calibration = calibrate(standards((nominal, _) => nominal), nominals, 20.0)
  expect calibration.range == Range { lloq: 1.0, uloq: 128.0 }
  expect calibration.levels.all(
    level => level.recovery_percent is some(it) and it.is_near(100.0, 0.01)
  )
}

test "a standard that reads back wrong is left out of the range" {
  points = standards((nominal, _) => if nominal == 1.0 { 1.8 } else { nominal })
  expect calibrate(points, nominals, 20.0).range == Range { lloq: 2.0, uloq: 128.0 }
}

test "a standard whose replicates spread too far is left out of the range" {
  points = standards((nominal, replicate) => if nominal == 1.0 {
    0.8 + 0.4 * F64(replicate)
  } else {
    nominal
  })

  expect calibrate(points, nominals, 20.0).range?.lloq == 2.0
  expect calibrate(points, nominals, 30.0).range?.lloq == 1.0
}

test "a level is acceptable from 80% to 120% recovery" {
  (actual, is_acceptable) = each((7.99, false), (8.01, true), (11.99, true), (12.01, false))
  point = Point { concentration: 10.0, response: truth.response_at(actual) }
  expect judge_level(truth, [point], 10.0, 20.0).is_acceptable == is_acceptable
}

test "a level with a point beyond an asymptote has no recovery" {
  points = [
    Point { concentration: 20.0, response: 1.0 },
    Point { concentration: 20.0, response: 2.0 },
  ]
  expect judge_level(truth, points, 20.0, 20.0)
    == Level { concentration: 20.0, recovery_percent: none, is_acceptable: false }
}

type Verdict = acceptable | failed | lost

// This tries every span of standards, lowest first, and keeps the one with the most acceptable.
fn plain_range(verdicts: [Verdict]) -> Range? {
  var best: Range? = none, most = 1
  for low in 0..verdicts.size {
    for high in low..verdicts.size {
      span = verdicts[low..high + 1]
      words = span.map(verdict => verdict.name).join(" ")
      if words.contains("failed") or words.contains("lost lost") { continue }
      if words.starts_with("lost") or words.ends_with("lost") { continue }

      length = span.count(verdict => verdict is :acceptable)
      if length > most {
        most = length
        best = Range { lloq: F64(low), uloq: F64(high) }
      }
    }
  }

  best
}

// This tries every pattern of eight standards. One that's lost adds nothing to the length.
test "the range is the longest stretch, which reaches across one lost standard at a time" {
  series = List.filled_by(8, at => Concentration(F64(at)))
  for pattern in 0..3.pow(8) {
    verdicts = List.filled_by(8, at => Verdict.all[pattern / 3.pow(at) % 3])
    var levels = List<Level>()
    for at, verdict in verdicts {
      if verdict is :lost { continue }
      is_acceptable = verdict is :acceptable
      levels.push(Level { concentration: series[at], recovery_percent: none, is_acceptable })
    }

    expect (verdicts, quantifiable_range(levels, series)) == (verdicts, plain_range(verdicts))
  }
}

test "a standard that was lost has no level, and is never a limit" {
  lost: List<Concentration> = [0.0, 1.0, 8.0, 128.0]
  points = standards((nominal, _) => nominal).filter(point => not lost.has(point.concentration))
  calibration = calibrate(points, nominals, 20.0, lost)
  expect calibration.levels.map(level => level.concentration) == [2.0, 4.0, 16.0, 32.0, 64.0]
  expect calibration.range == Range { lloq: 2.0, uloq: 64.0 }
}

test "the limits themselves are quantifiable" {
  range = Range { lloq: 1.0, uloq: 128.0 }
  expect range_flag(range, each(1.0, 128.0)) is none
  expect range_flag(range, 0.999) == :below_lloq and range_flag(range, 128.001) == :above_uloq
  expect range_flag(none, 5.0) == :no_quantifiable_range
}

test "a number that overflows isn't a concentration" {
  expect back_calculate(Curve { ..truth, b: 0.001 }, each(0.1, 1.9)) == :refused(:off_scale)
}

// Powers of ten, for any c that a float can hold and for concentrations on and off the scale.
type MidpointPower = Int where -323 <= it <= 308
type HeldPower = Int where -130 <= it <= 130

// `steepness` is how far along the curve the concentration is, as the size of b × ln(x / c).
test "whatever c is, a response reads back as its concentration, unless that's really off scale" (
  midpoint: MidpointPower,
  held: HeldPower,
) {
  (c, x) = (F64.from_decimal(1, each(midpoint, -318, 308)), F64.from_decimal(3, held))
  (steepness, (a, d)) = (each(0.1, 1.0, 8.0), each((0.0, 2.0), (1350.0, -440.0)))
  fitted = Curve { a, b: steepness / (x.ln() - c.ln()).abs(), c, d }
  found = back_calculate(fitted, fitted.response_at(x))
  if 1e-100 <= x <= 1e100 {
    expect found is :measured(measured) and (measured / x).is_near(1.0, 1e-8)
  } else {
    expect found == :refused(:off_scale)
  }
}

test "a lab's limits narrow the range, and never widen it" {
  own = Range { lloq: 10.0, uloq: 100.0 }
  expect narrowed(own, LabLimits {}) == own
  expect narrowed(own, LabLimits { lloq: 20.0, uloq: 50.0 }) == Range { lloq: 20.0, uloq: 50.0 }
  expect narrowed(own, LabLimits { lloq: 20.0 }) == Range { lloq: 20.0, uloq: 100.0 }
  expect narrowed(own, LabLimits { lloq: 5.0, uloq: 50.0 }) == Range { lloq: 10.0, uloq: 50.0 }
  expect narrowed(own, LabLimits { lloq: 1e-18, uloq: 1e18 }) == own
  expect narrowed(own, LabLimits { uloq: 10.0 }) == Range { lloq: 10.0, uloq: 10.0 }
  expect narrowed(own, each(LabLimits { uloq: 9.0 }, LabLimits { lloq: 101.0 })) is none
  expect narrowed(none, LabLimits { lloq: 20.0, uloq: 50.0 }) is none
}

test "a lab's limits are themselves quantifiable" {
  lab = LabLimits { lloq: 3.0, uloq: 50.0 }
  calibration = calibrate(standards((nominal, _) => nominal), nominals, 20.0, lab: lab)
  expect calibration.flags_for(each(3.0, 50.0)) == []
  expect calibration.flags_for(2.999) == [:below_lloq]
  expect calibration.flags_for(50.001) == [:above_uloq]
}

test "with no range, a concentration outside the lab's limits says that too" {
  lab = LabLimits { lloq: 200.0, uloq: 500.0 }
  calibration = calibrate(standards((nominal, _) => nominal), nominals, 20.0, lab: lab)
  expect calibration.flags_for(each(200.0, 500.0)) == [:no_quantifiable_range]
  expect calibration.flags_for(each(64.0, 199.0)) == [:no_quantifiable_range, :below_lloq]
  expect calibration.flags_for(501.0) == [:no_quantifiable_range, :above_uloq]
}
