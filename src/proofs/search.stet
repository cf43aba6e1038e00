// Why the search for the best methods misses none.
//
// The search settles the steps in order. A branch is a choice of rules for those before
// `first_open`, together with the clues that such a choice leaves possible.
part of search

spec fn is_open(fault: Fault, first_open: Int) -> Bool { Int(fault.step) >= first_open }

// Whether `other` is a method that has the same rules as `method` for the settled steps.
spec fn grows_from(other: Faults, method: Faults, first_open: Int) -> Bool {
  other.is_method() and every fault: Fault {
    is_open(fault, first_open) or other.has(fault) == method.has(fault)
  }
}

spec fn is_possible(recipe: Recipe, method: Faults, first_open: Int) -> Bool {
  every fault: Fault {
    is_open(fault, first_open)
      or if method.has(fault) { not recipe.forbids.has(fault) } else { not recipe.needs.has(fault) }
  }
}

spec fn are_in_order(clues: [Clue]) -> Bool {
  every j in 0..clues.size {
    clues[j].answer >= 0 and every i in 0..j { clues[i].answer <= clues[j].answer }
  }
}

spec fn is_branch(method: Faults, first_open: Int, clues: [Clue], options: [List<Recipe>]) -> Bool {
  method.is_method()
    and (every fault: Fault { not (method.has(fault) and is_open(fault, first_open)) })
    and are_in_order(clues)
    and has_clues(method, first_open, clues, options)
}

spec fn has_clues(method: Faults, first_open: Int, clues: [Clue], options: [List<Recipe>]) -> Bool {
  (every clue in clues {
    0 <= clue.answer < options.size
      and options[clue.answer].has(clue.recipe)
      and clue.recipe.is_consistent()
      and is_possible(clue.recipe, method, first_open)
  })
    and every answer in 0..options.size {
      every recipe in options[answer] {
        if is_possible(recipe, method, first_open) {
          any clue in clues { clue.answer == answer and clue.recipe == recipe }
        }
      }
    }
}

spec fn is_needed(fault: Fault, clues: [Clue]) -> Bool {
  any clue in clues { clue.recipe.needs.has(fault) }
}

spec fn has_clue(clues: [Clue], answer: Int) -> Bool {
  any clue in clues { clue.answer == answer }
}

spec fn answers_in(clues: [Clue], size: Int) -> Int {
  opaque
  range_list(0, size).count(answer => has_clue(clues, answer))
}

proof fn one_more_clue(clues: [Clue], at: Int, size: Int) {
  require are_in_order(clues), 0 <= at < clues.size, clues[at].answer < size
  claim answers_in(clues[..at + 1], size)
    == answers_in(clues[..at], size) + Int(at == 0 or clues[at].answer != clues[at - 1].answer)

  count_differs_at(
    range_list(0, size),
    clues[at].answer,
    answer => has_clue(clues[..at + 1], answer),
    answer => has_clue(clues[..at], answer),
  )
}

// No method of a branch reproduces an answer that has no clue left, or has fewer faults.
proof fn at_best(
  other: Faults,
  method: Faults,
  first_open: Int,
  clues: [Clue],
  options: [List<Recipe>],
) {
  require is_branch(method, first_open, clues, options), grows_from(other, method, first_open)
  claim score_of(other, options) <= answers_in(clues, options.size)
  claim other == method or other.count() > method.count()

  fault_sets.a_part_is_smaller(method, other)
  prove every answer in 0..options.size {
    if fits_any(other, options[answer]) { has_clue(clues, answer) }
  }
}

// Once no clue needs another fault, the method fits them all.
proof fn at_a_leaf(method: Faults, first_open: Int, clues: [Clue], options: [List<Recipe>]) {
  require is_branch(method, first_open, clues, options)
  require every fault: Fault { not (is_needed(fault, clues) and is_open(fault, first_open)) }
  claim score_of(method, options) == answers_in(clues, options.size)

  prove every clue in clues { clue.recipe.admits(method) }
  prove every answer in 0..options.size {
    fits_any(method, options[answer]) == has_clue(clues, answer)
  }
}

spec fn is_next(step: Step, first_open: Int, clues: [Clue]) -> Bool {
  first_open <= Int(step) and every fault: Fault {
    if is_needed(fault, clues) and is_open(fault, first_open) { Int(step) <= Int(fault.step) }
  }
}

proof fn with_the_right_rule(
  method: Faults,
  first_open: Int,
  step: Step,
  clues: [Clue],
  kept: [Clue],
  options: [List<Recipe>],
) {
  require is_branch(method, first_open, clues, options), is_next(step, first_open, clues)
  require kept == clues.filter(clue => not clue.recipe.needs.overlaps(Faults.of_step(step)))
  claim is_branch(method, Int(step) + 1, kept, options)
  claim every other: Faults {
    if grows_from(other, method, Int(step) + 1) {
      grows_from(other, method, first_open)
        and every fault: Fault { not (fault.step == step and other.has(fault)) }
    }
  }

  prove every clue in clues {
    is_possible(clue.recipe, method, Int(step) + 1)
      == not clue.recipe.needs.overlaps(Faults.of_step(step))
  }
}

proof fn with_a_fault(
  method: Faults,
  first_open: Int,
  fault: Fault,
  clues: [Clue],
  kept: [Clue],
  options: [List<Recipe>],
) {
  require is_branch(method, first_open, clues, options), is_next(fault.step, first_open, clues)
  require kept == clues.filter(clue => not clue.recipe.forbids.has(fault))
  claim is_branch(method.plus(fault), Int(fault.step) + 1, kept, options)
  claim every other: Faults {
    if grows_from(other, method.plus(fault), Int(fault.step) + 1) {
      grows_from(other, method, first_open) and other.has(fault)
    }
  }

  prove every clue in clues {
    is_possible(clue.recipe, method.plus(fault), Int(fault.step) + 1)
      == not clue.recipe.forbids.has(fault)
  }
}

// A method does no worse without the faults that no clue needs.
proof fn without_needless_faults(
  other: Faults,
  lean: Faults,
  method: Faults,
  first_open: Int,
  clues: [Clue],
  options: [List<Recipe>],
) {
  require is_branch(method, first_open, clues, options), grows_from(other, method, first_open)
  require every fault: Fault {
    lean.has(fault) == (other.has(fault) and (method.has(fault) or is_needed(fault, clues)))
  }

  claim grows_from(lean, method, first_open)
  claim score_of(other, options) <= score_of(lean, options)
  claim lean == other or lean.count() < other.count()

  fault_sets.a_part_is_smaller(lean, other)
  prove every clue in clues {
    if clue.recipe.admits(other) { clue.recipe.admits(lean) }
  }

  prove every answer in 0..options.size {
    if fits_any(other, options[answer]) { fits_any(lean, options[answer]) }
  }
}

// Such a method has the right rule for the next step, or else one of its needed faults.
proof fn on_a_branch(lean: Faults, method: Faults, first_open: Int, step: Step, needed: Faults) {
  require grows_from(lean, method, first_open), first_open <= Int(step)
  require every fault: Fault { not (method.has(fault) and is_open(fault, first_open)) }
  require every fault: Fault {
    if lean.has(fault) and is_open(fault, first_open) {
      needed.has(fault) and Int(step) <= Int(fault.step)
    }
  }

  claim grows_from(lean, method, Int(step) + 1) or any fault: Fault {
    fault.step == step and needed.has(fault) and grows_from(lean, method.plus(fault), Int(step) + 1)
  }
}

proof fn every_branch_is_enough(
  leaders: Leaders,
  method: Faults,
  first_open: Int,
  step: Step,
  clues: [Clue],
  needed: Faults,
) {
  require is_branch(method, first_open, clues, leaders.options), is_next(step, first_open, clues)
  require every fault: Fault { needed.has(fault) == is_needed(fault, clues) }
  require every other: Faults {
    if grows_from(other, method, Int(step) + 1) { leaders.has_weighed(other) }
  }

  require every fault: Fault, other: Faults {
    if fault.step == step
        and needed.has(fault)
        and grows_from(other, method.plus(fault), Int(step) + 1) {
      leaders.has_weighed(other)
    }
  }

  claim every other: Faults {
    if grows_from(other, method, first_open) { leaders.has_weighed(other) }
  } by {
    lean = other.common(method.union(needed))
    without_needless_faults(other, lean, method, first_open, clues, leaders.options)
    on_a_branch(lean, method, first_open, step, needed)
    prove leaders.has_weighed(lean)
  }
}
