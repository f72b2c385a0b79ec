// Numbers as they're shown to people.

// Rounds a finite number to at most this many significant digits, with ties going away from zero.
pub fn rounded(value: F64, significant: Int) -> Text {
  require 1 <= significant <= 17

  (digits, exponent) = value.decimal_digits() else panic("the number is finite")
  dropped = max("{digits.abs()}".size - significant, 0)
  kept = digits.mul_div(1, 10.pow(dropped), :half_up) else panic("it's smaller than the digits")
  "{F64.from_decimal(kept, exponent + dropped)}"
}

expect rounded(299.99999996, 6) == "300" and rounded(1234567.0, 3) == "1230000"

expect rounded(-0.012345, 4) == "-0.01235"
  and rounded(0.0, 6) == "0"
  and rounded(1.5e-30, 6) == "1.5e-30"
