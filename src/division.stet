// Long division. The pupil chooses each digit and multiplies by it correctly, but subtracts in
// their own way.
import ./faults { Pupil, no_faults }
import ./multiplication { times_row }
import ./numerals { Base, Digit, Digits, holds, is_zero, trimmed }
import ./subtraction { Subtraction, take_away }

// One subtraction, made after bringing down the dividend's digit in `column`.
pub data Stage { column: Size, part: Digits, product: Digits, difference: Subtraction }

// `left` is the part that's at the foot of the working, which a fault may keep out of `remainder`.
pub data Division {
  stages: List<Stage> = [],
  left: Digits = [0],
  quotient: Digits = [],
  remainder: Digits = [0],
}

pub fn divide(dividend: [Digit], divisor: [Digit], base: Base, edit pupil: Pupil) -> Division {
  var working = Division {}
  for column, digit in reverse dividend {
    working.bring_down(digit, column, divisor, base, edit pupil)
  }

  if working.quotient.size > 1 and pupil.does(:quotient_backwards) { working.quotient.reverse() }
  if working.quotient.is_empty() { working.quotient.push(0) }
  if is_zero(working.left) or pupil.does(:drops_remainder) { return working }

  if pupil.does(:remainder_as_digits) {
    working.quotient = working.left + working.quotient
  } else {
    working.remainder = working.left
  }

  working
}

fn Division.bring_down(
  edit self,
  digit: Digit,
  column: Size,
  divisor: [Digit],
  base: Base,
  edit pupil: Pupil,
) {
  @left = trimmed([digit] + @left)
  times = times_into(divisor, @left, base)
  if times > 0 {
    @quotient.insert(0, times)
    product = exact_product(divisor, times, base)
    difference = take_away(@left, product, 0, base, edit pupil)
    part = replace(edit @left, trimmed(difference.digits))
    @stages.push(Stage { column, part, product, difference })
    if column > 0 and not is_zero(@left) and pupil.does(:forgets_leftover) { @left = [0] }
  } else if not @quotient.is_empty() {
    is_left_out =
      pupil.does(:skips_quotient_zeros) or (column == 0 and pupil.does(:drops_last_zero))
    if not is_left_out { @quotient.insert(0, 0) }
    if column > 0 and not is_zero(@left) and pupil.does(:discards_small_part) { @left = [0] }
  }
}

// Returns the largest digit whose product with the divisor fits in the part. After a faulty
// subtraction, the divisor may go more times than any digit says.
fn times_into(divisor: [Digit], part: [Digit], base: Base) -> Digit {
  var fits = 0, too_large: Int = base
  while too_large - fits > 1 {
    middle = (fits + too_large) / 2
    if holds(part, middle, divisor, base) { fits = middle } else { too_large = middle }
  }

  fits
}

fn exact_product(divisor: [Digit], times: Digit, base: Base) -> Digits {
  var expert = Pupil(no_faults)
  times_row(divisor, [times], base, edit expert).digits
}
