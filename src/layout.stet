// Sets a working out in columns, as it would be on squared paper.
import ./addition { Addition }
import ./carrying { Carried }
import ./division { Division }
import ./fault_sets { Faults, no_faults }
import ./multiplication { Multiplication }
import ./numerals { digit_text, spell }
import ./place_value { Base, Digit, Digits, digit_at, is_zero, trimmed }
import ./problems { Problem }
import ./subtraction { Regrouped, Subtraction }

const screen_width = 80
const gap = "      "
pub const margin = "    "  // Every line of a working is printed after this.

// `cells` run from right to left, starting at `column`. The units are in column 0.
data Line { column: Int, cells: List<Text>, is_rule: Bool = false, note: Text = "" }

type Sheet { base: Base, lines: List<Line> = [] }

pub fn correct(problem: Problem) -> List<Text> { ["Correct"] + lay_out(problem, no_faults) }

// Returns the correct working beside the method's, or above it if they wouldn't fit on a screen.
pub fn compare(problem: Problem, method: Faults, heading: Str) -> List<Text> {
  left = correct(problem)
  right: List<Text> = [heading] + lay_out(problem, method)
  width = widest(left)
  if margin.size + width + gap.size + widest(right) > screen_width { return left + [""] + right }

  List.filled_by(max(left.size, right.size), at => {
    "{(left.get(at) else "").pad_end(width)}{gap}{right.get(at) else ""}".trim_end()
  })
}

pub fn lay_out(problem: Problem, method: Faults) -> List<Text> {
  var sheet = Sheet { base: problem.base }
  match problem.working(method) {
    :added(working) => sheet.write_addition(problem, working)
    :subtracted(working) => sheet.write_subtraction(problem, working)
    :multiplied(working) => sheet.write_multiplication(problem, working)
    :divided(working) => sheet.write_division(problem, working)
  }

  sheet.text_lines()
}

fn Sheet.write_addition(edit self, problem: Problem, working: Addition) {
  width = max(problem.top.size, problem.bottom.size)
  @mark_or_leave_blank(carry_marks(working.sum, 0, @base))
  @write(problem.top, working.top_shift)
  @write_signed("+", problem.bottom, working.bottom_shift, width)
  @rule(0, width + 1)
  @write(trimmed(working.sum.digits), 0)
}

fn Sheet.write_subtraction(edit self, problem: Problem, working: Subtraction) {
  @mark_or_leave_blank(borrow_marks(problem.top, working.tops, 0, @base))
  @write(problem.top, 0)
  @write_signed("-", problem.bottom, working.bottom_shift, problem.top.size)
  @rule(0, problem.top.size + 1)
  @write(trimmed(working.digits), 0)
}

fn Sheet.write_multiplication(edit self, problem: Problem, working: Multiplication) {
  width = max(problem.top.size, problem.bottom.size)
  @write(problem.top, 0)
  @write_signed("x", problem.bottom, 0, width)
  @rule(0, width + 1)

  var rows_width = width
  for row in working.rows {
    rows_width = max(rows_width, row.shift + row.product.digits.size)
  }

  for at, row in working.rows {
    @mark(carry_marks(row.product, row.shift, @base))
    if working.rows.size == 1 {
      @write(trimmed(row.product.digits), 0)
      return
    }

    @write_signed(if at == 0 { "" } else { "+" }, row.product.digits, row.shift, rows_width)
  }

  @rule(0, rows_width + 1)
  @mark(carry_marks(working.sum, 0, @base))
  @write(trimmed(working.sum.digits), 0)
}

fn Sheet.write_division(edit self, problem: Problem, working: Division) {
  // The quotient starts above the digit where the divisor first went in, and runs to the right.
  var answer = cells_of(working.quotient, @base)
  if not is_zero(working.remainder) { answer = cells_of(working.remainder, @base) + ["r"] + answer }
  start = working.stages.first()?.column else 0
  @lines.push(Line { column: start + 1 - answer.size, cells: answer })
  @rule(0, problem.top.size + 1)

  for at, stage in working.stages {
    @mark(borrow_marks(stage.part, stage.difference.tops, stage.column, @base))
    if at == 0 { @write_dividend(problem) } else { @write(stage.part, stage.column) }
    end = stage.column + max(stage.part.size, stage.product.size)
    @write_signed("-", stage.product, stage.column, end)
    @rule(stage.column, end)

    // The difference is the start of the next line, unless the pupil lost it on the way there.
    next = working.stages.get(at + 1)
    (next_part, next_column) = (next?.part else working.left, next?.column else 0)
    difference = trimmed(stage.difference.digits)
    brought_down = min(stage.column - next_column, next_part.size)
    if trimmed(next_part[brought_down..]) != difference { @write(difference, stage.column) }
  }

  if working.stages.is_empty() { @write_dividend(problem) } else { @write(working.left, 0) }
}

fn Sheet.write_dividend(edit self, problem: Problem) {
  cells = cells_of(problem.top, @base) + [")"] + cells_of(problem.bottom, @base)
  @lines.push(Line { column: 0, cells })
}

fn cells_of(digits: [Digit], base: Base) -> List<Text> {
  digits.map(digit => digit_text(digit, base))
}

fn Sheet.write(edit self, digits: [Digit], column: Int) {
  @lines.push(Line { column, cells: cells_of(digits, @base) })
}

fn Sheet.write_signed(edit self, sign: Str, digits: [Digit], column: Int, sign_column: Int) {
  var cells = cells_of(digits, @base)
  cells.grow_to(sign_column - column, "")
  cells.push(sign)
  @lines.push(Line { column, cells })
}

fn Sheet.rule(edit self, column: Int, end: Int) {
  @lines.push(Line { column, cells: List.filled(end - column, Text()), is_rule: true })
}

// Marks take a line only if there are any. That suits a product or a division, where any row or
// stage may have them, and two workings needn't have the same rows to keep level.
fn Sheet.mark(edit self, take marks: Line?) {
  if marks is some(line) { @lines.push(line) }
}

// The marks of a sum or a difference come first, and keep their line even if there are none. So its
// numbers are level with those of the working beside it, which may have marks.
fn Sheet.mark_or_leave_blank(edit self, take marks: Line?) {
  @lines.push(marks else Line { column: 0, cells: [] })
}

fn carry_marks(worked: Carried, column: Int, base: Base) -> Line? {
  cells = worked.carries.map(carry => {
    var digits = Digits()
    if carry > 0 { place_value.write_amount(edit digits, carry, worked.base) }
    spell(digits, base)
  })

  marks_line(cells, column, "carried")
}

fn borrow_marks(top: [Digit], tops: [Regrouped], column: Int, base: Base) -> Line? {
  var cells = List<Text>()
  for at, regrouped in tops {
    cells.push(
      if regrouped.has_ten {
        spell([regrouped.digit, 1], base)
      } else if regrouped.digit != digit_at(top, at) {
        digit_text(regrouped.digit, base)
      } else {
        ""
      }
    )
  }

  marks_line(cells, column, "borrowed")
}

fn marks_line(take cells: List<Text>, column: Int, note: Str) -> Line? {
  if cells.all(cell => cell.is_empty()) { none } else { Line { column, cells, note } }
}

fn Sheet.text_lines(self) -> List<Text> {
  var cell_width = 1, end = 0
  for line in @lines {
    cell_width = max(cell_width, widest(line.cells))
    end = max(end, line.column + line.cells.size)
  }

  @lines.map(line => line.text(end, cell_width))
}

// `end` is the column just left of the sheet's edge.
fn Line.text(self, end: Int, cell_width: Int) -> Text {
  var text = " ".repeat((end - @column - @cells.size) * (cell_width + 1))
  if @is_rule { return text + "-".repeat(@cells.size * (cell_width + 1) - 1) }

  for cell in reverse @cells { text.add("{cell.pad_start(cell_width)} ") }
  if not @note.is_empty() { text.add("{" ".repeat(@column * (cell_width + 1))} {@note}") }
  text.trim_end()
}

fn widest(texts: [Text]) -> Int { texts.map(text => text.size).max() else 0 }
