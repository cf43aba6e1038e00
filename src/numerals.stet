// Spells and reads whole numbers in each base.
//
// Bases up to 36 spell a digit as one character, 0 to 9 and then A to Z. Larger ones spell it as a
// decimal number, with colons between digits, as a clock does: 2:05:30. Base 10 may have commas
// between groups of three: 12,503.
part proofs/numerals

import ./place_value {
  Base, Digit, Digits, is_in_base, is_trimmed, max_base, trimmed, without_front_zeros,
}

const alphabet = "0123456789ABCDEFGHIJKLMNOPQRSTUVWXYZ"

// Whether numbers in base 10 are printed as 12503 or as 12,503.
pub type Style = plain | commas

pub fn uses_colons(base: Base) -> Bool { base > alphabet.size }

// Returns the base that a numeral looks as if it's in, to someone who only knows decimal. That's
// ten, unless a digit takes several characters: 1:45 looks like one and 45 hundredths.
pub fn apparent_base(base: Base) -> Base {
  var apparent: Base = 10
  while uses_colons(base) and apparent < base { apparent *= 10 }
  apparent
}

// The digits that a person sees in a numeral, from left to right.
pub spec fn digits_seen(text: [u8], base: Int) -> [Int] {
  if base <= 36 {
    text.map(byte => digit_of(byte))
  } else {
    text.parts(':').map(part => value_of_digits(part, 10))
  }
}

// Whether the text has one digit or more, and nothing else.
pub spec fn is_numeral(text: [u8], base: Int) -> Bool {
  if base <= 36 {
    text.size > 0 and every byte in text { digit_of(byte) < 36 }
  } else {
    every part in text.parts(':') { part.parse_digits(10) is not none }
  }
}

// Whether commas split the text into groups of three, apart from a first group of one to three.
pub spec fn is_in_threes(text: [u8]) -> Bool {
  text.size % 4 != 0
    and every at in 0..text.size { (text[at] == ',') == ((text.size - at) % 4 == 0) }
}

pub spec fn without_commas(text: [u8]) -> [u8] { text.filter(byte => byte != ',') }

// The text without its commas, if they mark thousands. Any others are left in, as stray characters.
pub spec fn ungrouped(text: [u8], base: Int) -> [u8] {
  if base == 10 and is_in_threes(text) and text[0] != '0' { without_commas(text) } else { text }
}

// Whether the text has just these digits, each in its column, apart from any zeros in front.
pub spec fn spells(text: [u8], digits: [Int], base: Int) -> Bool {
  bare = ungrouped(text, base)
  seen = digits_seen(bare, base).reversed()
  is_numeral(bare, base) and every column in 0..max(seen.size, digits.size) {
    (seen.get(column) else 0) == (digits.get(column) else 0)
  }
}

// Whether a pupil could have written these. Between colons there's room for any number to 999,999.
// Without them, a column has one character, which is a digit of the base or a decimal one.
pub spec fn fits_columns(digits: [Int], base: Int) -> Bool {
  is_in_base(digits, if base <= 36 { max(base, 10) } else { 1_000_000 })
}

pub fn digit_text(digit: Digit, base: Base) -> Text {
  claim is_numeral(result, base) and digits_seen(result, base) == [digit]
  claim not result.has(' ')

  proof number_reads_back(digit, "{base - 1}".size)
  if uses_colons(base) { digit.zero_pad("{base - 1}".size) } else { alphabet[digit..digit + 1] }
}

pub fn spell(digits: [Digit], base: Base, style: Style = :plain) -> Text {
  // Commas are all that a style adds, and they're only for base 10.
  spec has_commas = style is :commas and base == 10
  claim if has_commas {
    without_commas(result) == spell_bare(digits, base)
  } else {
    result == spell_bare(digits, base)
  }

  claim if has_commas and digits.size > 0 { is_in_threes(result) }
  claim if not has_commas and digits.size > 0 { not result.has(',') }

  claim if is_trimmed(digits) { spells(result, digits, base) }
  claim not result.has(' ')

  bare = spell_bare(digits, base)
  if style is :commas and base == 10 { with_commas(bare) } else { bare }
}

// How long a number with this many digits is, once it has its commas.
spec fn grouped_size(digits: Int) -> Int { digits + max(digits - 1, 0) / 3 }

fn with_commas(bare: Str) -> Text {
  claim if not bare.has(',') { without_commas(result) == bare }
  claim if not bare.has(',') and bare.size > 0 { is_in_threes(result) and result[0] == bare[0] }
  claim result.has(' ') == bare.has(' ')

  spec full_size = grouped_size(bare.size)
  var text = ""
  for at, byte in bare.bytes {
    invariant text.size + grouped_size(bare.size - at) == full_size
    invariant without_commas(text) == without_commas(bare.bytes[..at])
    invariant if not bare.has(',') {
      every place in 0..text.size { (text[place] == ',') == ((full_size - place) % 4 == 0) }
    }

    text.push(byte)
    left = bare.size - at - 1
    if left > 0 and left % 3 == 0 { text.push(',') }
  }

  text
}

fn spell_bare(digits: [Digit], base: Base) -> Text {
  // Every digit is printed in its place, and nothing else is.
  claim if digits.size > 0 {
    is_numeral(result, base) and digits_seen(result, base) == digits.reversed()
  }

  claim not result.has(' ')

  var text = ""
  for column, digit in reverse digits {
    invariant text.is_empty() == (column == digits.size)
    invariant if column < digits.size {
      is_numeral(text, base) and digits_seen(text, base) == digits[column..].reversed()
    }

    proof number_reads_back(digit, 0)
    if not uses_colons(base) {
      text.add(digit_text(digit, base))
    } else if text.is_empty() {
      text.add_int(digit)
    } else {
      text.add(":{digit_text(digit, base)}")
    }
  }

  text
}

// Reads a number, and drops the zeros in front. It accepts digits that are too large for the base,
// as a pupil's answer may have them.
pub fn parse(text: Str, base: Base) -> Digits? {
  // Every digit that was typed is read, into its own column.
  claim if result is some(digits) { spells(text, digits, base) and is_trimmed(digits) }

  // Only a stray character is refused, or a column that holds more than a pupil's could.
  spec bare = ungrouped(text, base)
  claim (result is not none)
    == (is_numeral(bare, base) and fits_columns(digits_seen(bare, base), base))

  if base == 10 and marks_thousands(text) {
    parse_bare(text.bytes.filter(byte => byte != ','), base)
  } else {
    parse_bare(text, base)
  }
}

// No thousands are written as 0,125, which is more likely to be a decimal fraction.
fn marks_thousands(text: Str) -> Bool {
  claim result == (text.has(',') and is_in_threes(text) and text[0] != '0')

  if not text.has(',') or text[0] is '0' | ',' { return false }
  for at, byte in text.bytes {
    if (byte == ',') != ((text.size - at) % 4 == 0) { return false }
  }

  true
}

fn parse_bare(text: [u8], base: Base) -> Digits? {
  claim if result is some(digits) {
    digits == without_front_zeros(digits_seen(text, base).reversed())
  }

  claim (result is not none)
    == (is_numeral(text, base) and fits_columns(digits_seen(text, base), base))

  if text.is_empty() { return none }
  limit: Base = if uses_colons(base) { max_base } else { max(base, 10) }
  var digits = Digits()
  if uses_colons(base) {
    for part in text.split(':') {
      digits.push(try digit_below(try part.parse_digits(10), limit))
    }
  } else {
    for byte in text { digits.push(try digit_below(try byte.to_digit(36), limit)) }
  }

  // So far the digits are in the order that they were typed.
  prove is_numeral(text, base) and digits == digits_seen(text, base)
  digits.reverse()
  trimmed(digits)
}

fn digit_below(number: Int, limit: Base) -> Digit? {
  if 0 <= number < limit { number } else { none }
}
