// Whole numbers as lists of digits, and what those are worth. For their spelling, see numerals.
part proofs/place_value

// The largest amount that one column can reach is near the cube of the base, and has to fit an Int.
pub const max_base = 1_000_000

pub type Base = Int where 2 <= it <= max_base, "has to be from 2 to 1000000"

// A digit may be too large for its base, since pupils do write a 9 in base 8, or 3:105 in base 60.
pub type Digit = Int where 0 <= it < max_base

// The units come first, so a digit's index is its column.
pub type Digits = List<Digit>

// The number that some digits stand for. They may also be column totals, with nothing carried yet.
pub spec fn value(digits: [Int], base: Int) -> Int {
  if digits.size == 0 { 0 } else { digits[0] + base * value(digits[1..], base) }
}

// The number that the lowest columns stand for, where a blank counts as 0.
pub spec fn value_below(digits: [Int], column: Int, base: Int) -> Int {
  value(digits[..max(min(column, digits.size), 0)], base)
}

pub spec fn is_in_base(digits: [Int], base: Int) -> Bool {
  every digit in digits { 0 <= digit < base }
}

// Whether the digits are a true way to write the number, apart from any zeros in front.
pub spec fn stands_for(digits: [Int], number: Int, base: Int) -> Bool {
  is_in_base(digits, base) and value(digits, base) == number
}

pub spec fn is_trimmed(digits: [Int]) -> Bool {
  digits.size == 1 or (digits.size > 1 and digits[digits.size - 1] != 0)
}

// Returns the digit in a column, where a blank counts as 0.
pub fn digit_at(digits: [Digit], column: Size) -> Digit {
  if column < digits.size { digits[column] } else { 0 }
}

pub fn is_zero(digits: [Digit]) -> Bool { digits.all(digit => digit == 0) }

// Whether `part` is at least `times` times `unit`. It subtracts, and keeps nothing but the borrow.
pub fn holds(part: [Digit], times: Digit, unit: [Digit], base: Base) -> Bool {
  claim result == (value(part, base) >= times * value(unit, base))

  var carry = 0
  for column in 0..max(part.size, unit.size) {
    invariant carry * base.power(column)
      <= value_below(part, column, base) - times * value_below(unit, column, base)
      < (carry + 1) * base.power(column)

    proof next_column(part, column, base)
    proof next_column(unit, column, base)
    carry = (digit_at(part, column) - times * digit_at(unit, column) + carry).floor_div(base)
  }

  carry >= 0
}

pub spec fn without_front_zeros(digits: [Int]) -> [Int] {
  claim is_trimmed(result)
  claim if every digit in result { digit == 0 } { result == [0] }

  last = digits.last() else return [0]
  if last == 0 { without_front_zeros(digits[..digits.size - 1]) } else { digits }
}

// Drops the zeros in front of a number. Zero itself is left with one digit.
pub fn trimmed(take digits: Digits) -> Digits {
  claim is_trimmed(result)
  claim every column: Size { digit_at(result, column) == digit_at(old digits, column) }
  claim every base: Base { value(result, base) == value(old digits, base) }
  claim every base: Base { is_in_base(result, base) == is_in_base(old digits, base) }
  claim result == without_front_zeros(old digits)

  while digits.size > 1 and digits[digits.size - 1] == 0 {
    prove every base: Base {
      value(digits[..digits.size - 1], base) == value(digits, base)
    } by {
      next_column(digits, digits.size - 1, base)
    }

    digits.truncate(digits.size - 1)
  }

  if digits.is_empty() { digits.push(0) }
  digits
}

pub spec fn in_digits(amount: Int, base: Base) -> [Int] {
  decreases max(amount, 0)

  if amount < base { [amount] } else { [amount % base] + in_digits(amount / base, base) }
}

// Writes all of an amount to the left of the digits that are there.
pub fn write_amount(edit digits: Digits, amount: Int, base: Base) {
  require amount >= 0
  claim value(digits, base) == value(old digits, base) + amount * base.power(old digits.size)
  claim if is_in_base(old digits, base) { is_in_base(digits, base) }
  claim digits == old digits + in_digits(amount, base)

  var rest = amount
  while rest >= base {
    invariant value(digits, base) + rest * base.power(digits.size)
      == value(old digits, base) + amount * base.power(old digits.size)

    proof pushed(digits, rest % base, base)
    digits.push(rest % base)
    rest /= base
  }

  digits.push(rest)
}
