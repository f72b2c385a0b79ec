// Fits a curve to the standards by Levenberg-Marquardt.
//
// The search moves a, ln b, ln c and d, which keeps b and c positive.
import extra/dual { Dual }
import server/store
import ./curve { Curve, Finite, Positive }
import ./layout { Concentration, min_nominals }

// One standard's well. Its response is its density less the mean of the blanks.
pub data Point { concentration: Concentration, response: F64 }

pub table Weighting | label: Str {
  equal             | "none"
  inverse_square    | "1/y^2"
}

// Only `fit` can make one of these, so a curve that's reported has passed its checks.
pub type Fit {
  pub readonly curve: Curve,
  pub readonly iterations: Int,
  pub readonly sum_of_squares: F64,
}

pub Fit is store.Row

pub type Failure = too_few_standards | not_converged | not_monotone

// This limits each descent. Most plates take a few dozen steps. Standards that never level off take
// thousands, as the far asymptote has to recede until it makes no difference.
const usual_max_iterations = 20_000

pub fn fit(
  points: [Point],
  weighting: Weighting = :equal,
  max_iterations: Int = usual_max_iterations,
) -> Fit {
  claim if succeeds { has_converged(weigh(points, weighting), result.curve) }
  claim if succeeds { result.curve.is_monotone_over(nominals_of(points)) }
  claim if succeeds { nominals_of(points).size >= 5 }

  nominals = nominals_of(points)
  if nominals.size < min_nominals { fail Failure.too_few_standards }

  weighted = weigh(points, weighting)
  (best, iterations) = search(weighted, nominals, first_guess(points, nominals), max_iterations)
  if not has_converged(weighted, best) { fail Failure.not_converged }
  if not best.is_monotone_over(nominals) { fail Failure.not_monotone }
  Fit { curve: best, iterations, sum_of_squares: sum_of_squares(weighted, best) }
}

// A point whose squared residual is multiplied by `weight`.
data WeightedPoint { concentration: Concentration, response: F64, weight: F64 }

// Without this, a standard that reads about the same as the blanks would outweigh all the rest.
const min_weighting_response = 0.02

fn weigh(points: [Point], weighting: Weighting) -> List<WeightedPoint> {
  points.map(point => WeightedPoint {
    concentration: point.concentration,
    response: point.response,
    weight: match weighting {
      :equal => 1.0
      :inverse_square =>
        1.0 / max(mean_response(points, point.concentration), min_weighting_response).powi(2)
    },
  })
}

// Returns each concentration once, from lowest to highest.
pub fn nominals_of(points: [Point]) -> List<F64> {
  claim every i in 1..result.size { result[i - 1] < result[i] }
  claim every point in points { result.any(nominal => nominal == point.concentration) }
  claim every nominal in result { points.any(point => point.concentration == nominal) }

  var nominals = points.map(point => F64(point.concentration)).sorted_by(nominal => nominal)
  nominals.dedup()
  nominals
}

// Puts the asymptotes at the lowest and highest standards' responses, and the midpoint at the
// standard that's nearest to halfway between them.
fn first_guess(points: [Point], nominals: [F64]) -> Curve {
  (a, d) = (mean_response(points, nominals[0]), mean_response(points, nominals[nominals.size - 1]))
  c = nominals[1..].min_by(nominal => (mean_response(points, nominal) - (a + d) / 2.0).abs())
    else panic("there are several nominals")
  Curve { a, b: 1.0, c, d }
}

fn mean_response(points: [Point], nominal: F64) -> F64 {
  replicates = points.filter(point => point.concentration == nominal)
  replicates.sum(point => point.response) / F64(replicates.size)
}

// Makes three descents. Returns the best curve that it found, and how many steps led to it. It may
// not have converged.
fn search(
  points: [WeightedPoint],
  nominals: [F64],
  guess: Curve,
  max_iterations: Int,
) -> (Curve, Int) {
  // Damped steps get the closest to standards that never level off, but they may never settle. So
  // the second descent goes on from where the first stopped, with exact asymptotes.
  (rough, rough_steps) = descend(points, guess, :damped, max_iterations)
  (settled, settling_steps) = descend(points, rough, :exact, max_iterations)

  // Uneven weights can also lead damped steps to a curve that misses the upper standards
  // altogether. So the third starts again from the guess. It wins if it's far closer, but not by a
  // little, as either may be with an outlier.
  (other, other_steps) = descend(points, guess, :exact, max_iterations)
  if sum_of_squares(points, other) < sum_of_squares(points, settled) / 2.0
      and has_converged(points, other)
      and other.is_monotone_over(nominals) {
    return (other, other_steps)
  }

  (settled, rough_steps + settling_steps)
}

const min_damping = 1e-15
const max_damping = 1e15

// Whether a step moves a and d as it does the others, or to the best values for its new b and c.
type Asymptotes = damped | exact

// Returns the best curve that it reached, and how many steps it tried. It may not have converged.
fn descend(
  points: [WeightedPoint],
  start: Curve,
  asymptotes: Asymptotes,
  max_iterations: Int,
) -> (Curve, Int) {
  var best = start, damping = 1e-3, iterations = 0
  while iterations < max_iterations and damping < max_damping and not has_converged(points, best) {
    iterations += 1
    if step_from(points, best, damping, asymptotes) is some(next)
        and sum_of_squares(points, next) < sum_of_squares(points, best) {
      best = next
      damping = max(damping / 3.0, min_damping)
    } else {
      damping *= 4.0
    }
  }

  (best, iterations)
}

fn sum_of_squares(points: [WeightedPoint], fitted: Curve) -> F64 {
  points.sum(
    point => point.weight * (point.response - fitted.response_at(point.concentration)).powi(2)
  )
}

// The sum of squares can't show an improvement much smaller than this, because of rounding.
const tolerance = 1e-7

// A fit has converged when the residuals are at right angles to every column of the Jacobian, so
// that no parameter can reduce them. Stalling or running out of steps doesn't count.
fn has_converged(points: [WeightedPoint], fitted: Curve) -> Bool {
  Linearized { normal, gradient } = linearize(points, fitted)
  allowed = tolerance * points.sum(point => point.weight * point.response.powi(2)).sqrt()
  [0, 1, 2, 3].all(i => gradient[i].abs() <= allowed * normal[i][i].sqrt())
}

type Vector = [F64; 4]
type Matrix = [Vector; 4]

// With J as the Jacobian, W as the weights and r as the residuals, `normal` is JᵀWJ and `gradient`
// is JᵀWr.
data Linearized { normal: Matrix, gradient: Vector }

fn linearize(points: [WeightedPoint], at: Curve) -> Linearized {
  [a, ln_b, ln_c, d] = Dual.variables([at.a, at.b.ln(), at.c.ln(), at.d])
  var normal: Matrix = [[0.0; 4]; 4], gradient: Vector = [0.0; 4]
  for point in points {
    predicted = curve.logistic(a, ln_b.exp(), ln_c, d, point.concentration)
    for i in 0..4 {
      slope = point.weight * predicted.d[i]
      gradient[i] += slope * (point.response - predicted.v)
      for j in 0..4 { normal[i][j] += slope * predicted.d[j] }
    }
  }

  Linearized { normal, gradient }
}

// Takes one damped step. Returns none if it has no solution, or goes too far.
fn step_from(points: [WeightedPoint], from: Curve, damping: F64, asymptotes: Asymptotes) -> Curve? {
  Linearized { normal, gradient } = linearize(points, from)
  var damped = copy normal
  for i in 0..4 {
    // The floor keeps the system solvable where a parameter has no effect, as b has none if a == d.
    damped[i][i] += damping * max(normal[i][i], 1e-30)
  }

  [a, ln_b, ln_c, d] = try solve(damped, gradient)

  // A parameter that has little effect is barely damped, and one leap could take it so far that it
  // has none, and never comes back.
  if ln_b.abs() > 1.0 or ln_c.abs() > 5.0 { return none }

  next = Curve {
    a: try Finite.of(from.a + a),
    b: try Positive.of(from.b * ln_b.exp()),
    c: try Positive.of(from.c * ln_c.exp()),
    d: try Finite.of(from.d + d),
  }

  // Standards that never level off can drive c to where a float loses digits, or overflows.
  if not (1e-300 <= next.c <= 1e300) { return none }

  if asymptotes is :exact { with_best_asymptotes(points, next) } else { next }
}

// The curve is linear in a and d, so one undamped step in those two finds their best values.
fn with_best_asymptotes(points: [WeightedPoint], from: Curve) -> Curve? {
  Linearized { normal, gradient } = linearize(points, from)
  (aa, ad, dd) = (normal[0][0], normal[0][3], normal[3][3])
  determinant = aa * dd - ad * ad
  Curve {
    ..from,
    a: try Finite.of(from.a + (dd * gradient[0] - ad * gradient[3]) / determinant),
    d: try Finite.of(from.d + (aa * gradient[3] - ad * gradient[0]) / determinant),
  }
}

// Solves a symmetric system by Gaussian elimination. Returns none unless it's positive definite,
// in which case it needs no pivoting.
fn solve(matrix: Matrix, right: Vector) -> Vector? {
  var m = copy matrix, x = right
  for pivot in 0..4 {
    if not (m[pivot][pivot] > 0.0) { return none }
    for row in pivot + 1..4 {
      factor = m[row][pivot] / m[pivot][pivot]
      for column in pivot..4 { m[row][column] -= factor * m[pivot][column] }
      x[row] -= factor * x[pivot]
    }
  }

  for row in reverse 0..4 {
    for column in row + 1..4 { x[row] -= m[row][column] * x[column] }
    x[row] /= m[row][row]
  }

  x
}
