import random
import ./faults { Step }
import ./helpers { random_page }
import ./problems { Operation }

fn diagnosed(text: Str) -> Diagnosis { diagnose(page.parse(text, 10)) }

test "faults in both families are found together" {
  found = diagnosed("48 + 37 = 715\n52 - 17 = 45\n61 - 18 = 57\n27 x 5 = 255\n2 + 2 = 4")
  expect found.method.list() == [:writes_whole_sum, :smaller_from_larger, :adds_carry_first]
  expect found.findings.all(finding => finding.is_explained())
  expect found.findings.map(finding => finding.is_right) == [false, false, false, false, true]
  expect found.evidence(:smaller_from_larger).map(entry => entry.line_number) == [2, 3]
}

test "an answer that's out by one digit, or only in its remainder, isn't explained" {
  page_start = "8160 / 8 = 12\n7235 / 7 = 133 r 4\n6181 / 6 = 13 r 1\n"
  last = each("9271 / 9 = 13 r 2", "9271 / 9 = 13", "9271 / 9 = 14 r 1", "9271 / 9 = 513 r 1")
  found = diagnosed("{page_start}9271 / 9 = 13 r 1\n{last}")
  expect found.method.list() == [:skips_quotient_zeros]
  expect found.findings.map(finding => finding.is_explained()) == [true, true, true, true, false]
}

test "a right answer that the method would have got wrong isn't explained" {
  finding = diagnosed("52 - 17 = 45\n61 - 18 = 57\n43 - 19 = 24").findings[2]
  expect finding.is_right and not finding.is_explained()
}

test "an answer that the diagnosis leaves out may have a cause of its own" {
  found = diagnosed("52 - 17 = 35\n61 - 18 = 43\n43 - 19 = 36\n43 - 19 = 777")
  expect found.method.is_empty()
  expect found.findings[2].alone == [Faults.of([:smaller_from_larger])]
  expect found.findings[3].alone.is_empty()
}

test "a rival keeps the other family's faults" {
  found = diagnosed("140 - 21 = 121\n48 + 37 = 715")
  expect found.rivals == [Faults.of([:writes_whole_sum, :zero_minus_n_is_n])]
}

test "a rival may differ in both families, and those come last" {
  found = diagnosed("904 - 237 = 677\n23 x 10 = 23")
  expect found.method.list() == [:borrow_stops_at_zero, :forgets_shift]
  expect found.rivals.map(rival => rival.list()) == [
    [:borrow_stops_at_zero, :zero_row_not_shifted],
    [:zero_becomes_ten, :forgets_shift],
    [:zero_becomes_ten, :zero_row_not_shifted],
  ]
}

// The lower, the better.
fn rank(method: Faults, entries: [Entry]) -> (Int, Int) {
  (entries.count(entry => entry.problem.answer(method) != entry.written), method.list().size)
}

// The plain version of the search: work every answer by every method that these steps allow.
fn best_by_trying_all(entries: [Entry], steps: [Step]) -> List<Faults> {
  var methods: List<List<Fault>> = [[]]
  for step in steps {
    for method in copy methods {
      for fault in Fault.all {
        if fault.step == step { methods.push(method + [fault]) }
      }
    }
  }

  ranks = methods.map(method => rank(Faults.of(method), entries))
  best_rank = ranks.min() else panic("there's always a method")
  var best = List<Faults>()
  for at, method in methods {
    if ranks[at] == best_rank { best.push(Faults.of(method)) }
  }

  best
}

fn steps_of(operation: Operation) -> List<Step> {
  match operation {
    :add => [:line_up_sum, :sum_base, :sum_carry, :used_carry, :last_carry]
    :subtract => [
      :line_up_difference,
      :borrow_base,
      :top_too_small,
      :lender,
      :zero_lender,
      :zero_on_top,
      :zero_below,
      :blank_below,
    ]
    :multiply => [:product_carry, :zero_factor, :rows, :row_shift]
    :divide => [:quotient_zero, :leftover, :small_part, :quotient_order, :remainder]
  }
}

fn expect_best(seed: Int, operations: [Operation], size: Int = 4) {
  var rng = random.new(seed)
  entries = random_page(edit rng, operations, size)
  best = best_by_trying_all(entries, operations.flat_map(operation => steps_of(operation)))
  found = diagnose(entries)
  expect Set.of([found.method] + found.rivals) == Set.of(best)
  expect found.rivals.size == best.size - 1

  // Of those that tie, the one whose faults come first in the table is shown.
  expect some(found.method) == best.min_by(method => method.list().map(fault => Int(fault)))
}

test "the plain search tries every step" {
  expect Set.of(Operation.all.flat_map(operation => steps_of(operation))) == Set.of(Step.all)
}

test "additions get the same diagnoses as by trying every method" (seed: u32) {
  expect_best(seed, [:add])
}

test "subtractions get the same diagnoses as by trying every method" (seed: u32) {
  set_time_limit(120s)
  expect_best(seed, [:subtract])
}

test "products and sums get the same diagnoses as by trying every method" {
  set_time_limit(120s)
  expect_best(each(0..12), [:multiply, :add])
}

test "divisions and subtractions get the same diagnoses as by trying every method" {
  set_time_limit(120s)
  expect_best(each(0..3), [:divide, :subtract])
}

test "a long page gets the same diagnoses as by trying every method" (seed: u32) {
  expect_best(seed, [:add], size: 40)
}

test "a page with both families gets the same diagnoses as by trying every method" {
  set_time_limit(120s)
  expect_best(each(0..4), [:add, :subtract])
}

// There are billions of methods for such a page, so it's only compared with those next to it.
test "no change to one step betters the diagnosis of a page with all four operations" (seed: u32) {
  set_time_limit(120s)
  var rng = random.new(seed)
  entries = random_page(edit rng, Operation.all, 16)
  found = diagnose(entries)
  for fault in Fault.all {
    kept = Faults.of(found.method.list().filter(other => other.step != fault.step))
    for other in [kept, kept.plus(fault)] {
      expect rank(other, entries) >= rank(found.method, entries)
      is_level = rank(other, entries) == rank(found.method, entries)
      expect is_level == (other == found.method or found.rivals.has(other))
    }
  }
}
