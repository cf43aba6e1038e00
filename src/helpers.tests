import ./numerals { Base, Digits }

pub fn number(text: Str, base: Base = 10) -> Digits {
  numerals.parse(text, base) else panic("a test has a bad number")
}

pub fn digits_of(amount: Int, base: Base) -> Digits {
  var digits = Digits()
  numerals.write_amount(edit digits, amount, base)
  digits
}
