// How an upload's numbers are written, and which of them are ambiguous.
//
// Readers and spreadsheets write a decimal point or a decimal comma, whichever their computer uses,
// and may group thousands with the other. So a number such as 1,000 is always ambiguous. One such
// as 1.000 is too, unless what's around it shows that points are decimal. That's asked of a
// layout's numbers and a lab's limits, but not of densities or max_cv.
import csv

pub fn parse_number(text: Str) -> F64? { text.replace(",", ".").to_float() }

// What a file, and the numbers that go with it, show about how they were written.
pub type Notation {
  is_comma_separated: Bool,
  has_decimal_comma: Bool = false,
  has_decimal_point: Bool = false,
}

pub fn Notation.new(separator: csv.Separator) -> Notation {
  Notation { is_comma_separated: separator == ',' }
}

// Adds what this number shows. Call it for all of the numbers before asking about any.
pub fn Notation.learn_from(edit self, number: Str) {
  if number.contains(",") { @has_decimal_comma = true }
  if number.contains(".") and not may_be_thousands(number, '.') { @has_decimal_point = true }
}

pub fn Notation.is_ambiguous(self, number: Str) -> Bool {
  points_are_decimal = not @has_decimal_comma and (@is_comma_separated or @has_decimal_point)
  is_always_ambiguous(number) or (may_be_thousands(number, '.') and not points_are_decimal)
}

pub fn is_always_ambiguous(number: Str) -> Bool { may_be_thousands(number, ',') }

fn may_be_thousands(number: Str, mark: u8) -> Bool {
  (whole, rest) = number.cut(mark)
  digits = rest else return false
  digits.size == 3 and digits.to_u64() is not none and whole.to_int() is some(count) and count > 0
}
