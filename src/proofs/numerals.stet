// Why spelling and reading agree.
part of numerals

// What's printed can be typed back in, and is read as the same columns.
pub proof fn reads_back(digits: Digits, base: Base, style: Style) {
  require is_trimmed(digits), fits_columns(digits, base)
  claim if spell(digits, base, style) returns text and parse(text, base) returns typed {
    typed == some(digits)
  }
}
