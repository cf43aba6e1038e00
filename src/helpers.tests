import random
import ./fault_sets { Faults, no_faults }
import ./faults { Fault, Step }
import ./numerals
import ./page { Entry }
import ./place_value { Base, Digits }
import ./problems { Operation, Problem }

pub fn number(text: Str, base: Base = 10) -> Digits {
  numerals.parse(text, base) else panic("a test has a bad number")
}

pub fn digits_of(amount: Int, base: Base) -> Digits {
  var digits = Digits()
  place_value.write_amount(edit digits, amount, base)
  digits
}

// Half of the digits are 0, 1 or the highest, so that long chains of borrows and carries are
// common.
fn random_number(edit rng: random.Rng, max_size: Int, base: Base) -> Digits {
  var digits = Digits()
  for _ in 0..rng.between(1, max_size) {
    digits.push(if rng.below(2) == 0 { rng.below(base) } else { [0, 0, 1, base - 1][rng.below(4)] })
  }

  digits
}

pub fn random_problem(
  edit rng: random.Rng,
  operation: Operation,
  max_size: Int,
  base: Base,
) -> Problem {
  loop {
    top = random_number(edit rng, max_size, base)
    bottom = random_number(edit rng, top.size + 1, base)
    return Problem(top, operation, bottom, base) catch _ { continue }
  }
}

pub fn random_base(edit rng: random.Rng) -> Base {
  [2, 3, 8, 10, 10, 10, 16, 36, 37, 60, 1_000_000][rng.below(11)]
}

// Each step is faulty with a chance of one in `odds`.
pub fn random_method(edit rng: random.Rng, odds: Int) -> Faults {
  var method = no_faults
  for step in Step.all {
    if rng.below(odds) == 0 and rng.choice(Faults.of_step(step).list()) is some(fault) {
      method = method.plus(fault)
    }
  }

  method
}

// A page by one pupil, who strays into another method for a quarter of the answers.
pub fn random_page(edit rng: random.Rng, operations: [Operation], size: Int) -> List<Entry> {
  (base, usual) = (random_base(edit rng), random_method(edit rng, 3))
  var entries = List<Entry>()
  for at in 0..size {
    problem = random_problem(edit rng, operations[at % operations.size], 4, base)
    method = if rng.below(4) == 0 { random_method(edit rng, 4) } else { usual }
    entries.push(Entry { line_number: at + 1, problem, written: problem.answer(method) })
  }

  entries
}

// A page by one pupil with up to eight habits, each of which is on for half of the problems.
pub fn random_habits_page(edit rng: random.Rng, operations: [Operation], size: Int) -> List<Entry> {
  base = random_base(edit rng)
  var habits = List.filled_by(rng.between(1, 8), _ => Fault.all[rng.below(Fault.all.size)])
  var entries = List<Entry>()
  for at in 0..size {
    rng.shuffle(edit habits)
    var method = no_faults
    for habit in habits {
      if rng.below(2) == 0 and not method.overlaps(Faults.of_step(habit.step)) {
        method = method.plus(habit)
      }
    }

    // Most faults have no chance to act in most problems, so look a little for one where they do.
    tries =
      List.filled_by(4, _ => random_problem(edit rng, operations[at % operations.size], 4, base))
    problem = tries.first_where(each => each.answer(method) != each.answer(no_faults)) else tries[0]
    entries.push(Entry { line_number: at + 1, problem, written: problem.answer(method) })
  }

  entries
}
