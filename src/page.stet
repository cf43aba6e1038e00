// Reads a page of a pupil's work, which has a line for each problem and its answer:
//
//     503 - 127 = 486   # a comment
//     base 8
//     17 / 5 = 2 r 5
import ./fault_sets { no_faults }
import ./numerals
import ./place_value { Base, Digits }
import ./problems { Answer, Operation, Problem }

pub data Entry { line_number: Int, problem: Problem, written: Answer }

pub fn Entry.is_right(self) -> Bool {
  claim result == @problem.is_answered_by(@written)

  correct = @problem.answer(no_faults)
  prove if @problem.is_answered_by(@written) { correct == @written } by {
    problems.one_exact_answer(@problem, correct, @written)
  }

  correct == @written
}

pub type Mistake =
  | not_a_problem
  | not_a_number(text: Text, base: Base)
  | impossible(problems.Impossible)
  | no_answer
  | not_an_answer
  | stray_remainder
  | bad_base
  | numbered

pub fn Mistake.message(self) -> Text {
  match self {
    :not_a_problem => "expected two whole numbers with +, -, x or / between them"
    :not_a_number(text, base) => "\"{text}\" isn't a whole number in base {base}"
    :impossible(reason) => reason.message
    :no_answer => "expected = and the pupil's answer after the problem"
    :not_an_answer => "expected an answer such as 376, or 3 r 2 for a division"
    :stray_remainder => "only a division can have a remainder"
    :bad_base => "expected a base from 2 to {place_value.max_base}, in decimal"
    :numbered => {
      "an answer can't be numbered with #: take the number off, or put a space after the # for a comment"
    }
  }
}

// Every line that couldn't be read, by its number, so that they can all be mended at once.
pub data Unreadable { lines: List<(Int, Mistake)> }

// `first_base` holds until a line sets another.
pub fn parse(text: Str, first_base: Base) -> List<Entry> {
  lines = lines_of(without_editor_marks(text))
  parse_lines(lines, first_base)
}

// An editor may start a file with a byte order mark, or put a no-break space for a plain one. The
// teacher can't see either, so neither should make a line unreadable.
fn without_editor_marks(text: Str) -> Text { text.trim_prefix("\u{feff}").replace("\u{a0}", " ") }

// Each character that Unicode takes to end a line, besides a line feed. If one of these didn't end
// a comment, the answers after it would be lost.
const line_ends: List<Text> = ["\u{b}", "\u{c}", "\r", "\u{85}", "\u{2028}", "\u{2029}"]

fn lines_of(text: Str) -> List<Text> {
  // This pair is one line end, so it has to go before the loop makes two of it.
  var plain = text.replace("\r\n", "\n")
  for end in line_ends { plain = plain.replace(end, "\n") }
  plain.lines().map(line => copy line)
}

fn without_comment(line: Str) -> Str { line.cut('#').0 }

// Whether it's a line such as `#1 503 - 127 = 476`, whose answer would be lost as a comment.
fn is_numbered(line: Str) -> Bool {
  (before, some(rest)) = line.cut('#') else return false
  before.is_blank() and rest.get(0) is some(first) and first.is_digit() and rest.has('=')
}

// What follows the word in a line such as `base 8`.
spec fn named_base(line: [u8]) -> [u8]? {
  if line.cut('#').0.word_list() is [word, number] and word.equals_no_case_ascii("base") {
    number
  } else {
    none
  }
}

spec fn is_bad_base(line: [u8]) -> Bool {
  named_base(line) is some(number)
    and not (number.parse_digits(10) is some(base) and 2 <= base <= place_value.max_base)
}

// Every line that has more than a comment is taken for an answer, unless it sets the base.
spec fn is_for_answer(line: Str) -> Bool {
  not without_comment(line).is_blank() and named_base(line) is none
}

// The base that holds for the line with this index.
spec fn base_at(lines: [Text], index: Int, first_base: Base) -> Base {
  if index <= 0 or index > lines.size { return first_base }
  if named_base(lines[index - 1]) is some(number)
      and number.parse_digits(10) is some(base)
      and 2 <= base <= place_value.max_base {
    return base
  }

  base_at(lines, index - 1, first_base)
}

spec fn is_mistyped(lines: [Text], index: Int, first_base: Base) -> Bool {
  line = lines.get(index) else return false
  is_bad_base(line)
    or is_numbered(line)
    or (is_for_answer(line)
      and parse_line(without_comment(line), base_at(lines, index, first_base)) fails)
}

fn parse_lines(lines: [Text], first_base: Base) -> List<Entry> {
  // No line is skipped: there's an entry for each answer, once and in order.
  claim if succeeds {
    result.map(entry => entry.line_number - 1)
      == range_list(0, lines.size).filter(index => is_for_answer(lines[index]))
  }

  // No line is guessed at: each entry is what its line says, in the base that was last set.
  claim if succeeds {
    every entry in result {
      index = entry.line_number - 1
      0 <= index < lines.size
        and parse_line(without_comment(lines[index]), base_at(lines, index, first_base)) returns got
        and got == (entry.problem, entry.written)
    }
  }

  claim if succeeds {
    every line in lines { not is_bad_base(line) and not is_numbered(line) }
  }

  // A page is refused only for its bad lines.
  claim if fails Unreadable { lines: listed } {
    listed.size > 0 and every (number, _) in listed { is_mistyped(lines, number - 1, first_base) }
  }

  // Each of those is pointed out, as far as a bad base.
  claim every index in 0..lines.size {
    if is_mistyped(lines, index, first_base) and not lines[..index].any(line => is_bad_base(line)) {
      fails Unreadable { lines: listed } and any (number, _) in listed { number == index + 1 }
    }
  }

  var entries = List<Entry>(), mistakes = List<(Int, Mistake)>(), base = first_base
  for index, line in lines {
    invariant base == base_at(lines, index, first_base)
    invariant if mistakes.is_empty() {
      entries.map(entry => entry.line_number - 1)
        == range_list(0, index).filter(at => is_for_answer(lines[at]))
    }

    if is_numbered(line) {
      mistakes.push((index + 1, :numbered))
      continue
    }

    typed = without_comment(line)
    if typed.words().list() is [word, number] and word.equals_no_case_ascii("base") {
      // Without their base, the lines below can't be judged.
      base = parse_base(number) else {
        mistakes.push((index + 1, :bad_base))
        break
      }

      continue
    }

    if typed.is_blank() { continue }
    (problem, written) = parse_line(typed, base) catch mistake {
      mistakes.push((index + 1, mistake))
      continue
    }

    entries.push(Entry { line_number: index + 1, problem, written })
  }

  if not mistakes.is_empty() { fail Unreadable { lines: mistakes } }
  entries
}

fn parse_base(text: Str) -> Base? { Base.of(try text.parse_digits(10)) }

fn parse_line(line: Str, base: Base) -> (Problem, Answer) {
  // Each number has just the digits of its word in the line.
  claim if succeeds {
    result.0.base == base
      and result.0.is_spelled_by(with_signs_apart(line.cut('=').0, base).bytes.word_list())
      and line.cut('=').1 is some(answer)
      and result.1.is_spelled_by(set_apart(answer, "r", base).bytes.word_list(), base)
  }

  (question, rest) = line.cut('=')
  problem = parse_problem(question, base)
  answer = rest else fail Mistake.no_answer
  (problem, parse_answer(answer, problem))
}

const signs: List<(Text, Operation)> = [
  ("+", :add),
  ("-", :subtract),
  ("−", :subtract),
  ("–", :subtract),
  ("*", :multiply),
  ("×", :multiply),
  ("/", :divide),
  ("÷", :divide),
]

fn with_signs_apart(text: Str, base: Base) -> Text {
  var spaced = set_apart(text, "x", base)
  for (sign, _) in signs { spaced = spaced.replace(sign, " {sign} ") }
  spaced
}

pub fn parse_problem(text: Str, base: Base) -> Problem {
  claim if succeeds {
    result.base == base and result.is_spelled_by(with_signs_apart(text, base).bytes.word_list())
  }

  // A sign that's typed as it would be printed is never taken for another operation's.
  claim if succeeds {
    every operation: Operation {
      if with_signs_apart(text, base).bytes.word_list()[1] == operation.sign {
        result.operation == operation
      }
    }
  }

  spaced = with_signs_apart(text, base)
  [top, sign, bottom] = spaced.words().list() else fail Mistake.not_a_problem
  operation = operation_for(sign) else fail Mistake.not_a_problem
  (top_digits, bottom_digits) = (parse_number(top, base), parse_number(bottom, base))
  Problem(top_digits, operation, bottom_digits, base) catch reason {
    fail Mistake.impossible(reason)
  }
}

fn operation_for(word: Str) -> Operation? {
  if word == "x" { :multiply } else { signs.first_where(((sign, _)) => sign == word)?.1 }
}

fn parse_answer(text: Str, problem: Problem) -> Answer {
  claim if succeeds {
    result.is_spelled_by(set_apart(text, "r", problem.base).bytes.word_list(), problem.base)
  }

  base = problem.base
  match set_apart(text, "r", base).words().list() {
    [] => fail Mistake.no_answer
    [whole] => Answer(parse_number(whole, base))
    [whole, "r", remainder] => {
      if problem.operation is not :divide { fail Mistake.stray_remainder }
      Answer(parse_number(whole, base), parse_number(remainder, base))
    }
    else => fail Mistake.not_an_answer
  }
}

// Lowers the text's case, and puts spaces around a letter that's used as a sign. In a base where
// that letter is a digit, only the spaces that were typed can set it apart.
fn set_apart(text: Str, letter: Str, base: Base) -> Text {
  lowered = text.lower_ascii()
  if numerals.parse(letter, base) is none { lowered.replace(letter, " {letter} ") } else { lowered }
}

fn parse_number(text: Str, base: Base) -> Digits {
  numerals.parse(text, base) else fail Mistake.not_a_number(text, base)
}
