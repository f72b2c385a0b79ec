// The four-parameter logistic curve, y = d + (a - d) / (1 + (x / c)^b), and its inverse.
import extra/dual { Elementary }

pub type Finite = F64 where it.is_finite()
pub type Positive = F64 where 0.0 < it and it.is_finite()

// `a` is the response at zero concentration and `d` the response at infinite concentration, so a
// competitive assay has a > d. `b` is the slope factor, and `c` is the concentration at the
// midpoint.
pub data Curve { a: Finite, b: Positive, c: Positive, d: Finite }

pub fn Curve.response_at(self, concentration: F64) -> F64 {
  logistic(@a, @b, @c.ln(), @d, concentration)
}

// The formula itself, for floats and for dual numbers.
pub fn logistic<T: Elementary>(a: T, b: T, ln_c: T, d: T, concentration: F64) -> T {
  if concentration == 0.0 { return a }

  // Starting from the nearer asymptote keeps the power below 1, so it can't overflow.
  ln_power = b * (concentration.ln() - ln_c)
  (near, far, power) = if ln_power.real() <= 0.0 {
    (a, d, ln_power.exp())
  } else {
    (d, a, (-ln_power).exp())
  }

  near + (far - near) * (power / (1.0 + power))
}

pub type Inverse = concentration(F64) | beyond_zero_asymptote | beyond_infinite_asymptote

// Reads a response back off the curve. Very near an asymptote, the concentration may round to 0 or
// to infinity.
pub fn Curve.invert(self, response: F64) -> Inverse {
  claim (result is :concentration(_)) == (@a < response < @d or @d < response < @a)

  (is_past_a, is_short_of_d) = if @a < @d {
    (response > @a, response < @d)
  } else {
    (response < @a, response > @d)
  }

  if not is_past_a { return :beyond_zero_asymptote }
  if not is_short_of_d { return :beyond_infinite_asymptote }

  // This works in logarithms, since x / c can overflow on a shallow curve even where x is ordinary.
  ln_power = (response - @a).abs().ln() - (@d - response).abs().ln()
  :concentration((@c.ln() + ln_power / @b).exp())
}

// Returns whether the response only rises, or only falls, through `nominals`, which are in order.
// The formula always does unless it's flat, but a curve that's nearly a step is flat to a float
// too.
pub fn Curve.is_monotone_over(self, nominals: [F64]) -> Bool {
  claim result
    == ((every i in 1..nominals.size { @response_at(nominals[i - 1]) < @response_at(nominals[i]) })
      or (every i in 1..nominals.size {
        @response_at(nominals[i - 1]) > @response_at(nominals[i])
      }))

  var rises = true, falls = true
  for i in 1..nominals.size {
    (lower, higher) = (@response_at(nominals[i - 1]), @response_at(nominals[i]))
    rises = rises and lower < higher
    falls = falls and lower > higher
  }

  rises or falls
}
