// Long division. The pupil chooses each digit and multiplies by it correctly, but subtracts in
// their own way.
import ./fault_sets { Faults, no_faults }
import ./multiplication { times_row }
import ./place_value { Base, Digit, Digits, holds, is_in_base, is_zero, stands_for, trimmed, value }
import ./pupils { Pupil }
import ./rulebook { Outcome }
import ./subtraction { Subtraction, take_away }

// One subtraction, made after bringing down the dividend's digit in `column`.
pub data Stage { column: Size, part: Digits, product: Digits, difference: Subtraction }

// `left` is the part that's at the foot of the working, which a fault may keep out of `remainder`.
pub data Division {
  stages: List<Stage> = [],
  left: Digits = [0],
  quotient: Digits = [],
  remainder: Digits = [0],
}

pub spec fn can_divide(dividend: [Int], divisor: [Int], base: Int) -> Bool {
  is_in_base(dividend, base) and is_in_base(divisor, base) and value(divisor, base) > 0
}

pub spec fn is_division(
  quotient: [Int],
  remainder: [Int],
  dividend: Int,
  divisor: Int,
  base: Int,
) -> Bool {
  is_in_base(quotient, base)
    and is_in_base(remainder, base)
    and value(quotient, base) * divisor + value(remainder, base) == dividend
    and 0 <= value(remainder, base) < divisor
}

pub fn divide(dividend: [Digit], divisor: [Digit], base: Base, edit pupil: Pupil) -> Division {
  claim if (old pupil).is_faultless() and can_divide(dividend, divisor, base) {
    is_division(
      result.quotient,
      result.remainder,
      value(dividend, base),
      value(divisor, base),
      base,
    )
  }

  claim pupil.went_on_from(old pupil, :subtracting)
  claim every method: Faults {
    if pupil.is_like(method) and value(divisor, base) > 0 {
      rulebook.division(dividend, divisor, base, method)
        == Outcome { digits: result.quotient, left: result.remainder }
    }
  }

  spec is_correct = pupil.is_faultless() and can_divide(dividend, divisor, base)
  var working = Division {}
  for column, digit in reverse dividend {
    invariant if is_correct {
      is_division(
        working.quotient,
        working.left,
        value(dividend[column..], base),
        value(divisor, base),
        base,
      )
    }

    invariant pupil.went_on_from(old pupil, :subtracting) and working.remainder == [0]
    invariant every method: Faults {
      if pupil.is_like(method) and value(divisor, base) > 0 {
        rulebook.divided(dividend, divisor, column, base, method) == working.so_far()
      }
    }

    working.bring_down(digit, column, divisor, base, edit pupil)
  }

  prove if is_correct and is_zero(working.left) { value(working.left, base) == 0 } by {
    place_value.zero_exactly_if_blank(working.left, base)
  }

  if working.quotient.size > 1 and pupil.does(:quotient_backwards) { working.quotient.reverse() }
  if working.quotient.is_empty() { working.quotient.push(0) }
  if is_zero(working.left) or pupil.does(:drops_remainder) { return working }

  if pupil.does(:remainder_as_digits) {
    working.quotient = working.left + working.quotient
  } else {
    working.remainder = working.left
  }

  working
}

spec fn Division.so_far(self) -> Outcome { Outcome { digits: @quotient, left: @left } }

fn Division.bring_down(
  edit self,
  digit: Digit,
  column: Size,
  divisor: [Digit],
  base: Base,
  edit pupil: Pupil,
) {
  spec so_far = value(old @quotient, base) * value(divisor, base) + value(old @left, base)
  spec is_correct = (old pupil).is_faultless()
    and digit < base
    and is_in_base(divisor, base)
    and is_division(old @quotient, old @left, so_far, value(divisor, base), base)
  claim pupil.is_faultless() == (old pupil).is_faultless() and @remainder == old @remainder
  claim if is_correct {
    is_division(@quotient, @left, digit + base * so_far, value(divisor, base), base)
  }

  claim pupil.went_on_from(old pupil, :subtracting)
  claim every method: Faults {
    if pupil.is_like(method) and value(divisor, base) > 0 {
      @so_far()
        == rulebook.bring_down((old self).so_far(), digit, column == 0, divisor, base, method)
    }
  }

  proof place_value.brought_down(digit, @left, base)
  @left = trimmed([digit] + @left)
  times = times_into(divisor, @left, base)
  if times > 0 {
    @quotient.insert(0, times)
    product = exact_product(divisor, times, base)
    difference = take_away(@left, product, 0, base, edit pupil)
    part = replace(edit @left, trimmed(difference.digits))
    @stages.push(Stage { column, part, product, difference })
    if column > 0 and not is_zero(@left) and pupil.does(:forgets_leftover) { @left = [0] }
  } else if not @quotient.is_empty() {
    is_left_out =
      pupil.does(:skips_quotient_zeros) or (column == 0 and pupil.does(:drops_last_zero))
    if not is_left_out { @quotient.insert(0, 0) }
    if column > 0 and not is_zero(@left) and pupil.does(:discards_small_part) { @left = [0] }
  }
}

// Returns the largest digit whose product with the divisor fits in the part. After a faulty
// subtraction, the divisor may go more times than any digit says.
fn times_into(divisor: [Digit], part: [Digit], base: Base) -> Digit {
  claim result < base
  claim if 0 <= value(part, base) < base * value(divisor, base) {
    result * value(divisor, base) <= value(part, base) < (result + 1) * value(divisor, base)
  }

  claim if value(divisor, base) > 0 { result == rulebook.times_into(divisor, part, base) }

  proof place_value.never_negative(part, base)
  var fits = 0, too_large: Int = base
  while too_large - fits > 1 {
    invariant too_large == base or value(part, base) < too_large * value(divisor, base)

    // The right digit is always at least `fits` and below `too_large`.
    invariant if 0 <= value(part, base) < base * value(divisor, base) {
      fits * value(divisor, base) <= value(part, base) < too_large * value(divisor, base)
    }

    middle = (fits + too_large) / 2
    if holds(part, middle, divisor, base) { fits = middle } else { too_large = middle }
  }

  fits
}

fn exact_product(divisor: [Digit], times: Digit, base: Base) -> Digits {
  claim stands_for(result, value(divisor, base) * times, base)
  claim result == rulebook.row(divisor, [times], base, no_faults)

  var expert = Pupil(no_faults)
  times_row(divisor, [times], base, edit expert).digits
}
