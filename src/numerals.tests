import ./place_value { write_amount }

test "digits are read with the units first" {
  expect parse("503", 10) == some([3, 0, 5])
  expect parse("fF", 16) == some([15, 15])
  expect parse("2:05:30", 60) == some([30, 5, 2])
}

test "zeros in front are dropped" {
  expect parse("0070", 10) == some([0, 7])
  expect parse("000", 2) == some([0])
  expect parse("0:45", 60) == some([45])
}

test "a decimal digit that's too large for the base is kept" {
  expect parse("29", 8) == some([9, 2])
  expect parse("1:75", 60) == some([75, 1])
  expect parse("1:100", 60) == some([100, 1])
}

test "in base 10, commas may mark the thousands" {
  expect parse("12,503", 10) == some([3, 0, 5, 2, 1])
  expect parse("9,876,543", 10) == some([3, 4, 5, 6, 7, 8, 9])
}

test "an amount is spelled and read with the library's commas" (amount: Size) {
  var digits = Digits()
  write_amount(edit digits, amount, 10)
  expect spell(digits, 10, :commas) == amount.with_commas()
  expect parse(amount.with_commas(), 10) == some(digits)
}

test "any other comma is refused" {
  expect parse(each(",", ",125", "125,", "12,50", "1,2500", "1,,000", "1,000,", "1,0a0"), 10)
    is none
  expect parse(each("1234,567", "1,234567", "12,34,567", "0,125", "01,000"), 10) is none
  expect parse("1,000", each(2, 8, 9, 11, 16, 36, 37, 60, 1000)) is none
}

test "anything else isn't a number" {
  expect parse(each("", "1a", "1.5", "1,00", "-1", "+1", "1:2", " 1", "٣"), 10) is none
  expect parse("G", 16) is none
  expect parse(each("", ":", "1:", ":1", "1:1000000", "A", "1:99999999999999999999"), 60) is none
}

test spell {
  [3, 0, 5], 10  => "503"
  [35, 10], 36   => "AZ"
  [30, 5, 2], 60 => "2:05:30"
  [7, 1], 1000   => "1:007"
  [0], 60        => "0"
}

test "commas set off groups of three from the right, in base 10 alone" {
  expect spell([0], 10, :commas) == "0"
  expect spell([9, 9, 9], 10, :commas) == "999"
  expect spell([0, 0, 0, 1], 10, :commas) == "1,000"
  expect spell([3, 4, 5, 6, 7, 8, 9], 10, :commas) == "9,876,543"
  expect spell([0, 0, 0, 1], each(2, 9, 11, 36), :commas) == "1000"
  expect spell([1234, 5678], 10_000, :commas) == "5678:1234"
}

test apparent_base {
  2         => 10
  36        => 10
  60        => 100
  100       => 100
  256       => 1000
  1_000_000 => 1_000_000
}

test "an amount's spelling reads back" (amount: Size, base: Base) {
  var digits = Digits()
  write_amount(edit digits, amount, base)
  expect parse(spell(digits, base), base) == some(digits)
  if base <= 36 {
    expect spell(digits, base) == amount.to_radix(base).upper_ascii()
  }
}
