import ./fault_sets { Faults, no_faults }
import ./faults { Fault }
import ./helpers { digits_of, number }
import ./numerals

fn sum(top: Str, bottom: Str, method: [Fault], base: Base = 10) -> Text {
  var pupil = Pupil(Faults.of(method))
  numerals.spell(add(number(top, base), number(bottom, base), base, edit pupil).sum.digits, base)
}

test "with no faults, the sum is exact" (top: u32, bottom: u32, base: Base) {
  var pupil = Pupil(no_faults)
  addition = add(digits_of(top, base), digits_of(bottom, base), base, edit pupil)
  expect addition.sum.digits == digits_of(Int(top) + bottom, base)
}

test "each fault gives the answer that a pupil would" {
  expect sum("345", "21", [:adds_left_aligned]) == "555"
  expect sum("21", "345", [:adds_left_aligned]) == "555"
  expect sum("48", "37", [:drops_carry]) == "75"
  expect sum("48", "37", [:writes_whole_sum]) == "715"
  expect sum("48", "37", [:swaps_carry]) == "121"
  expect sum("1128", "2237", [:keeps_carrying]) == "4465"
  expect sum("85", "47", [:drops_last_carry]) == "32"
  expect sum("15", "14", [:carries_at_ten], 8) == "29"
  expect sum("18", "15", [:carries_at_ten], 16) == "33"
  expect sum("1:45", "30", [:carries_at_ten], 60) == "1:75"
}

test "a whole sum stays in its column only above base 36, and below a million" {
  expect sum("ZZ", "ZZ", [:writes_whole_sum], 36) == "1Y1Y"
  expect sum("36:36", "36:36", [:writes_whole_sum], 37) == "72:72"
  expect sum("50", "55", [:writes_whole_sum], 60) == "105"
  expect sum("55:50", "55:55", [:writes_whole_sum, :carries_at_ten], 60) == "110:105"
  expect sum("1:500000", "1:499999", [:writes_whole_sum], 600_000) == "2:999999"
  expect sum("1:500000", "1:500000", [:writes_whole_sum], 600_000) == "2:000001:400000"
  expect sum("500000", "499999", [:writes_whole_sum], 600_000) == "999999"
  expect sum("500000", "500000", [:writes_whole_sum], 600_000) == "1:400000"
}

test "faults in different steps combine" {
  expect sum("85", "47", [:drops_carry]) == "122"
  expect sum("85", "47", [:drops_carry, :drops_last_carry]) == "22"
}

test "the carries are kept for the working" {
  var pupil = Pupil(no_faults)
  expect add(number("958"), number("37"), 10, edit pupil).sum.carries == [0, 1, 0]
}

test "a sum with no carry gives no fault a chance" {
  var pupil = Pupil(no_faults)
  _ = add(number("12"), number("34"), 10, edit pupil)
  expect pupil.asked.is_empty()
}
