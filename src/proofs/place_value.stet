// Lemmas about place value.
part of place_value

pub proof fn pushed(digits: [Int], digit: Int, base: Int) {
  claim value(digits + [digit], base) == value(digits, base) + digit * base.power(digits.size)

  if digits.size > 0 { pushed(digits[1..], digit, base) }
}

pub proof fn next_column(digits: [Int], column: Int, base: Int) {
  require column >= 0
  claim value_below(digits, column + 1, base)
    == value_below(digits, column, base) + (digits.get(column) else 0) * base.power(column)
}

pub proof fn zeros_in_front(digits: [Int], padded: [Int], base: Int) {
  require digits.size <= padded.size, padded[..digits.size] == digits
  require every column in digits.size..padded.size { padded[column] == 0 }
  claim value(padded, base) == value(digits, base)
  decreases padded.size

  if padded.size > digits.size { zeros_in_front(digits, padded[..padded.size - 1], base) }
}

pub proof fn one_column_differs(before: [Int], after: [Int], column: Int, base: Int) {
  require before.size == after.size, 0 <= column < before.size
  require every other in 0..before.size { other == column or before[other] == after[other] }
  claim value(after, base)
    == value(before, base) + (after[column] - before[column]) * base.power(column)

  if column > 0 {
    one_column_differs(before[1..], after[1..], column - 1, base)
  }
}

pub proof fn bounded(digits: [Int], base: Int) {
  require is_in_base(digits, base)
  claim 0 <= value(digits, base) < base.power(digits.size)

  if digits.size > 0 { bounded(digits[1..], base) }
}

pub proof fn brought_down(digit: Int, digits: [Int], base: Int) {
  claim value([digit] + digits, base) == digit + base * value(digits, base)
}

pub proof fn zero_exactly_if_blank(digits: [Int], base: Int) {
  require is_in_base(digits, base)
  claim (value(digits, base) == 0) == every digit in digits { digit == 0 }

  if digits.size > 0 { zero_exactly_if_blank(digits[1..], base) }
}

pub proof fn one_way_to_write(a: [Int], b: [Int], base: Int) {
  require is_trimmed(a), is_trimmed(b), is_in_base(a, base), stands_for(b, value(a, base), base)
  claim a == b

  zero_exactly_if_blank(a[1..], base)
  zero_exactly_if_blank(b[1..], base)
  if a.size > 1 and b.size > 1 { one_way_to_write(a[1..], b[1..], base) }
}

pub proof fn never_negative(digits: [Digit], base: Base) {
  claim value(digits, base) >= 0

  if digits.size > 0 { never_negative(digits[1..], base) }
}
