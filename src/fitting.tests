import random
import ./numbers

fn textbook(truth: Curve, x: F64) -> F64 {
  truth.d + (truth.a - truth.d) / (1.0 + (x / truth.c).pow(truth.b))
}

data Assay { truth: Curve, points: List<Point> }

// Makes up a plausible assay: sandwich or competitive, in any unit, with 5 to 12 serially
// diluted standards. Its midpoint may lie beyond the top one, so that it never reaches a plateau.
fn random_assay(seed: u64, noise: F64) -> Assay {
  var rng = random.new(seed)
  (nominal_count, factor) = (5 + rng.below(8), 2.0 + F64(rng.below(2)))
  top = 10.0.powi(rng.below(19) - 9)
  (low, high) = (0.1 * rng.float(), 0.5 + 3.0 * rng.float())
  (a, d) = if rng.below(3) == 0 { (high, low) } else { (low, high) }
  c = top / factor.pow(F64(nominal_count) * rng.float() - 1.5)
  truth = Curve { a, b: 0.6 + 1.4 * rng.float(), c, d }

  var nominals = List.filled_by(nominal_count, i => top / factor.powi(i)), points = List<Point>()
  if rng.below(2) == 0 { nominals.push(0.0) }
  replicates = 1 + rng.below(3)
  for x in nominals {
    for _ in 0..replicates {
      y = textbook(truth, x)
      points.push(Point {
        concentration: x,
        response: y + noise * (y + 0.1) * (2.0 * rng.float() - 1.0),
      })
    }
  }

  Assay { truth, points }
}

fn plain_sum_of_squares(points: [Point], guess: Curve, weighting: Weighting) -> F64 {
  points.sum(point => {
    own = points.filter(other => other.concentration == point.concentration)
    mean = own.sum(other => other.response) / F64(own.size)
    y = if weighting is :equal { 1.0 } else if mean < 0.02 { 0.02 } else { mean }
    ((point.response - textbook(guess, point.concentration)) / y).powi(2)
  })
}

fn points_of(pairs: [(F64, F64)]) -> List<Point> {
  pairs.map(((concentration, response)) => Point { concentration, response })
}

// A published ELISA: run 1 of the DNase data in Davidian and Giltinan (1995).
const dnase = points_of([
  (0.04882812, 0.017),
  (0.04882812, 0.018),
  (0.1953125, 0.121),
  (0.1953125, 0.124),
  (0.390625, 0.206),
  (0.390625, 0.215),
  (0.78125, 0.377),
  (0.78125, 0.374),
  (1.5625, 0.614),
  (1.5625, 0.609),
  (3.125, 1.019),
  (3.125, 1.001),
  (6.25, 1.334),
  (6.25, 1.364),
  (12.5, 1.730),
  (12.5, 1.710),
])

// R's `nls` with `SSfpl` calls ln c "xmid", and 1 / b "scal".
test "the DNase assay gives the parameters that R does" {
  found = fit(each(dnase, dnase.reversed()))
  expect found.curve.a.is_near(-0.007897, 1e-5) and found.curve.d.is_near(2.377239, 1e-4)
  expect found.curve.c.ln().is_near(1.507403, 1e-4)
    and (1.0 / found.curve.b).is_near(1.062579, 1e-4)
  expect found.sum_of_squares.is_near(0.004707, 1e-6)
}

test "exact standards are fitted to within a tenth of what a reader can see" (seed: u64) {
  Assay { truth, points } = random_assay(seed, noise: 0.0)
  found = fit(points).curve
  expect points.all(
    point => found.response_at(point.concentration)
      .is_near(textbook(truth, point.concentration), 1e-4)
  )
}

// Weighting makes each error relative to its response, and so the test of convergence too.
test "with weighting, exact standards are fitted to within 1% of each response" (seed: u64) {
  Assay { truth, points } = random_assay(seed, noise: 0.0)
  found = fit(points, :inverse_square).curve
  expect points.all(
    point => found.response_at(point.concentration)
      .is_near(textbook(truth, point.concentration), 0.01 * max(point.response, 0.02))
  )
}

test "noisy standards nearly always get a fit, which is at least as close as the true curve" {
  weighting = each(Weighting.all)
  var refused = 0
  for seed in 0..500 {
    Assay { truth, points } = random_assay(u64(seed), noise: 0.02)
    found = fit(points, weighting) catch _ {
      refused += 1
      continue
    }

    expect plain_sum_of_squares(points, found.curve, weighting)
      <= plain_sum_of_squares(points, truth, weighting)
  }

  // In those few, only the top standard rises above the noise, so the best fit is a step.
  expect refused <= 5
}

test "standards that never level off still get a curve through them" {
  straight = points_of([(0.0, 0.0), (1.0, 0.11), (2.0, 0.2), (4.0, 0.39), (8.0, 0.8), (16.0, 1.62)])
  found = fit(straight).curve
  expect straight.all(point => found.response_at(point.concentration).is_near(point.response, 0.02))
}

// Duplicates of seven 2-fold steps, as a reader gives them: with noise, and to three places.
fn read_standards(edit rng: random.Rng, noise: F64, response: fn(F64) -> F64) -> List<Point> {
  var points = List<Point>()
  for well in 0..14 {
    x = 15.625 * 2.0.powi(well / 2)
    density = (0.05 + response(x)) * (1.0 + noise * 3.0.sqrt() * (2.0 * rng.float() - 1.0))
    points.push(Point { concentration: x, response: (1000.0 * density).round() / 1000.0 - 0.05 })
  }

  points
}

// A curve that stands for a straight line on a log axis, through these responses at either end.
fn nearly_straight(first: F64, last: F64) -> Curve {
  b = 0.001
  half_span = 2.0 * (last - first) / (b * 64.0.ln())
  Curve { a: (first + last) / 2.0 - half_span, b, c: 125.0, d: (first + last) / 2.0 + half_span }
}

type Shape = straight | steep

fn hard_assay(shape: Shape, is_rising: Bool, seed: u64) -> Assay {
  var rng = random.new(seed)
  (low, high) = (rng.float() * if shape is :steep { 0.02 } else { 0.3 }, 1.0 + 2.0 * rng.float())
  (a, d) = if is_rising { (low, high) } else { (high, low) }
  truth = match shape {
    :straight => nearly_straight(a, d)
    :steep => Curve { a, b: 2.0 + rng.float(), c: 40.0 * 10.0.pow(rng.float()), d }
  }

  noise = 0.01 + 0.04 * rng.float()
  Assay { truth, points: read_standards(edit rng, noise, x => textbook(truth, x)) }
}

// A straight plate takes about a thousand times as many steps as a steep one.
test "straight and steep standards get a fit that's as close as the true curve, however weighted" {
  set_time_limit(120s)
  (shape, count) = each((Shape.straight, 40), (Shape.steep, 3000))
  (weighting, is_rising) = (each(Weighting.all), each(true, false))
  missed = List.filled_by(count, seed => u64(seed)).filter(seed => {
    Assay { truth, points } = hard_assay(shape, is_rising, seed)
    found = fit(points, weighting) catch _ { return true }
    plain_sum_of_squares(points, found.curve, weighting)
      > plain_sum_of_squares(points, truth, weighting)
  })

  expect missed == []
}

// About 1 plate in 40,000 leads damped steps alone to converge on a curve that never levels off.
test "a weighted fit doesn't settle for a curve that misses the upper standards" {
  (is_rising, seed) = each((true, 13_350), (false, 20_238))
  Assay { truth, points } = hard_assay(:steep, is_rising, u64(seed))
  expect (fit(points, :inverse_square).curve.c / truth.c).is_near(1.0, 0.1)
}

// These standards drive c as far as it can go. Under about 2e-308 a float loses digits, so the c
// that's shown could be 1% off the one that was used, and over 1.797e308 it rounds to infinity.
test "c stays where it can be shown, in any unit" {
  densities = [
    2.323, 2.286, 1.851, 1.926, 1.54, 1.393, 1.257, 1.293, 0.93, 0.907, 0.516, 0.512, 0.15, 0.146,
  ]
  (unit, factor) = (each(1e-15, 15.625, 1e15), each(2.0, 0.5))
  points =
    points_of(List.filled_by(14, well => (unit * factor.powi(well / 2), densities[well] - 0.048)))
  c = fit(points).curve.c
  expect c > 2.3e-308
  expect numbers.rounded(c, 4).to_float() is some(shown) and (shown / c).is_near(1.0, 1e-3)
}

test "the gradient agrees with finite differences" {
  (at, h) = (Curve { a: 0.1, b: 1.3, c: 2.0, d: 2.0 }, 1e-8)
  nudged = [
    Curve { ..at, a: at.a + h },
    Curve { ..at, b: at.b * h.exp() },
    Curve { ..at, c: at.c * h.exp() },
    Curve { ..at, d: at.d + h },
  ]

  (i, weighting) = (each(0..4), each(Weighting.all))
  rise =
    plain_sum_of_squares(dnase, nudged[i], weighting) - plain_sum_of_squares(dnase, at, weighting)
  expect linearize(weigh(dnase, weighting), at).gradient[i].is_near(-rise / h / 2.0, 1e-4)
}

test "a curve that's off in any parameter hasn't converged" {
  weighting = each(Weighting.all)
  best = fit(dnase, weighting).curve
  expect not has_converged(
    weigh(dnase, weighting),
    each(
      Curve { ..best, a: best.a + 1e-4 },
      Curve { ..best, b: best.b * 1.0001 },
      Curve { ..best, c: best.c * 1.0001 },
      Curve { ..best, d: best.d + 1e-4 },
    ),
  )
}

test "a weight comes from its standard's mean response, or from 0.02 if that's larger" {
  points = points_of([(0.0, -0.5), (1.0, 0.01), (2.0, 0.25), (4.0, 2.0), (2.0, 0.75)])
  expect weigh(points, :inverse_square).map(point => point.weight)
    == [2500.0, 2500.0, 4.0, 0.25, 4.0]
  expect weigh(points, :equal).all(point => point.weight == 1.0)
}

// The lowest standard's mean is under 0.02.
test "a weighted fit reports the weighted sum, and no curve near it has a smaller one" {
  found = fit(dnase, :inverse_square)
  (best, least) = (found.curve, plain_sum_of_squares(dnase, found.curve, :inverse_square))
  expect found.sum_of_squares.is_near(least, 1e-12)

  factor = each(0.9999, 1.0001)
  nearby = each(
    Curve { ..best, a: best.a * factor },
    Curve { ..best, b: best.b * factor },
    Curve { ..best, c: best.c * factor },
    Curve { ..best, d: best.d * factor },
  )

  expect plain_sum_of_squares(dnase, nearby, :inverse_square) > least
}

expect fit(dnase, max_iterations: 2) fails :not_converged
expect fit(dnase[..8]) fails :too_few_standards

test "flat standards, or a step, aren't monotone" {
  (low, high) = each((0.0, 0.0), (0.7, 0.7), (0.0, 2.0))
  expect fit(points_of([
    (0.0, low),
    (1e-6, low),
    (1.0, low),
    (2.0, high),
    (4.0, high),
  ])) fails :not_monotone
}

type Response = F64 where -200.0 <= it <= 200.0

test "any standards get a finite fit or a refusal" (wells: [(Concentration, Response); 8]) {
  points = wells.map(((concentration, response)) => Point { concentration, response })
  found = fit(points, each(Weighting.all), max_iterations: 500) catch _ { return }
  expect found.sum_of_squares.is_finite()
}
