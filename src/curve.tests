const rising = Curve { a: 0.5, b: 2.0, c: 10.0, d: 3.0 }
const falling = Curve { a: 3.0, b: 0.8, c: 10.0, d: 0.5 }

test "the response is the textbook formula's" {
  Curve { a, b, c, d } = each(rising, falling)
  x = each(0.0, 1e-6, 1.0, 10.0, 30.0, 1e9)
  expect Curve { a, b, c, d }.response_at(x).is_near(d + (a - d) / (1.0 + (x / c).pow(b)), 1e-12)
}

test "inverting a response gives its concentration" {
  (curve, x) = (each(rising, falling), each(0.01, 1.0, 10.0, 5000.0))
  expect curve.invert(curve.response_at(x)) is :concentration(found)
    and (found / x).is_near(1.0, 1e-8)
}

test "a response at or beyond an asymptote says which" {
  (low, high) = (each(0.5, 0.4), each(3.0, 3.1))
  expect rising.invert(low) == :beyond_zero_asymptote
  expect rising.invert(high) == :beyond_infinite_asymptote
  expect falling.invert(high) == :beyond_zero_asymptote
  expect falling.invert(low) == :beyond_infinite_asymptote
}

test "a flat curve and a step aren't monotone" {
  nominals = [0.0, 1.0, 5.0, 20.0, 100.0]
  expect each(rising, falling).is_monotone_over(nominals)
  expect not Curve { ..rising, d: 0.5 }.is_monotone_over(nominals)
  expect not Curve { ..rising, b: 500.0 }.is_monotone_over(nominals)
}
