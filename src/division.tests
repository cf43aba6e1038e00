import ./fault_sets { Faults }
import ./faults { Fault }
import ./helpers { digits_of, number }
import ./numerals { spell }

fn quotient(dividend: Str, divisor: Str, method: [Fault], base: Base = 10) -> Text {
  var pupil = Pupil(Faults.of(method))
  working = divide(number(dividend, base), number(divisor, base), base, edit pupil)
  "{spell(working.quotient, base)} r {spell(working.remainder, base)}"
}

type Divisor = u32 where it > 0

test "with no faults, the quotient and remainder are exact" (
  dividend: Size,
  divisor: Divisor,
  base: Base,
) {
  var pupil = Pupil(no_faults)
  working = divide(digits_of(dividend, base), digits_of(divisor, base), base, edit pupil)
  expect working.quotient == digits_of(dividend / divisor, base)
  expect working.remainder == digits_of(dividend % divisor, base)
}

test "each fault gives the answer that a pupil would" {
  expect quotient("8160", "8", [:skips_quotient_zeros]) == "12 r 0"
  expect quotient("8160", "8", [:drops_last_zero]) == "102 r 0"
  expect quotient("75", "5", [:forgets_leftover]) == "11 r 0"
  expect quotient("816", "8", [:discards_small_part]) == "100 r 6"
  expect quotient("192", "6", [:quotient_backwards]) == "23 r 0"
  expect quotient("17", "5", [:drops_remainder]) == "3 r 0"
  expect quotient("17", "5", [:remainder_as_digits]) == "32 r 0"
}

test "each digit is divided by itself when two faults combine" {
  expect quotient("738", "6", [:forgets_leftover, :discards_small_part]) == "101 r 2"
}

test "the pupil subtracts in their own way" {
  expect quotient("52", "7", [:smaller_from_larger]) == "7 r 17"
  expect quotient("525", "7", [:smaller_from_larger]) == "79 r 112"
  expect quotient("100", "11", [:borrows_ten], 2) == "1 r 89"
}
