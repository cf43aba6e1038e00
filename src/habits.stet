// Finds the faults that a pupil uses only some of the time.
//
// A habit is on or off for each whole problem. So unlike a method, a set of habits may have two
// that replace the same step, and never loses an answer by having one more.
part proofs/habits

import parallel
import ./fault_sets { Faults, are_distinct, no_faults }
import ./faults { Family, Fault }
import ./findings { Finding }
import ./page { Entry }
import ./pairings { are_choices, is_pairing, pairings }
import ./problems { Answer, Problem }
import ./pupils { Pupil }
import ./rulebook { gives }
import ./search { Recipe, are_recipes_for, are_simplest_for }

const max_in_family = 3

// `rivals` are all the other sets that are as good as `set`, in the order that they're shown.
pub data Habits { set: Faults, rivals: List<Faults>, findings: List<Finding> }

pub spec fn is_allowed(set: Faults) -> Bool {
  set.in_family(:adding).count() <= 3 and set.in_family(:subtracting).count() <= 3
}

// Whether some of the habits, switched on together, reproduce every column of the answer.
pub spec fn can_give(set: Faults, problem: Problem, answer: Answer) -> Bool {
  any method: Faults {
    method.is_method() and method.is_within(set) and gives(method, problem, answer)
  }
}

pub spec fn explains(set: Faults, entry: Entry) -> Bool {
  opaque
  not entry.problem.is_answered_by(entry.written) and can_give(set, entry.problem, entry.written)
}

pub spec fn explained_by(set: Faults, entries: [Entry]) -> Int {
  opaque
  entries.count(entry => explains(set, entry))
}

spec fn score(set: Faults, entries: [Entry]) -> Int { explained_by(set, entries) - set.count() }

// Whether `a` scores higher than `b`, or as high with fewer habits.
pub spec fn is_better(a: Faults, b: Faults, entries: [Entry]) -> Bool {
  score(a, entries) > score(b, entries)
    or (score(a, entries) == score(b, entries) and a.count() < b.count())
}

// Whether `used` is a method of the fewest habits that gives the answer, or none if none does.
pub spec fn is_fewest(used: Faults?, set: Faults, problem: Problem, answer: Answer) -> Bool {
  (if used is some(method) {
    method.is_method() and method.is_within(set) and gives(method, problem, answer)
  })
    and every other: Faults {
      if other.is_method() and other.is_within(set) and gives(other, problem, answer) {
        used is some(method) and method.count() <= other.count()
      }
    }
}

pub fn find(entries: [Entry]) -> Habits {
  claim result.findings.size == entries.size
  claim every at, finding in result.findings { finding.entry == entries[at] }

  // No allowed set scores higher, or as high with fewer habits.
  claim is_allowed(result.set)
  claim every other: Faults {
    if is_allowed(other) { not is_better(other, result.set, entries) }
  }

  // The rivals are all the other allowed sets that are just as good, once each.
  claim are_distinct(result.rivals)
  claim every other: Faults {
    result.rivals.has(other)
      == (is_allowed(other) and other != result.set and not is_better(result.set, other, entries))
  }

  // An answer is put down to habits only if together they reproduce every column of it.
  claim every finding in result.findings {
    if finding.explanation is some(method) {
      gives(method, finding.entry.problem, finding.entry.written)
    }
  }

  // Each wrong answer that the set explains is put down to the fewest habits, and no right one is.
  claim every finding in result.findings {
    finding.is_right == finding.entry.problem.is_answered_by(finding.entry.written)
      and if finding.is_right {
        finding.explanation is none
      } else {
        is_fewest(finding.explanation, result.set, finding.entry.problem, finding.entry.written)
      }
  }

  claim result.findings.count(finding => finding.is_explained())
    == explained_by(result.set, entries)

  // No pupil is blamed for a habit on the strength of one answer.
  claim every habit: Fault {
    if result.set.has(habit) { result.findings.count(finding => finding.uses(habit)) >= 2 }
  }

  claim every finding in result.findings { are_simplest_for(finding.alone, finding.entry) }

  recipes = search.recipes_for(entries)
  ties = in_order_shown(best_sets(entries, recipes), entries)
  set = ties[0]
  prove are_distinct(ties) and leads(set, ties, entries)

  // Each answer is judged by working its problem again, so that this doesn't rest on the search.
  var findings = List<Finding>()
  for at, entry in entries {
    is_right = entry.is_right()
    findings.push(Finding {
      entry,
      is_right,
      explanation: if is_right { none } else { fewest_giving(set, entry.problem, entry.written) },
      alone: search.simplest(recipes[at]),
    })
  }

  proof counted(findings, set, entries)
  prove every habit: Fault {
    if set.has(habit) { findings.count(finding => finding.uses(habit)) >= 2 }
  } by {
    used_twice(habit, findings, set, entries)
  }

  Habits { set, rivals: copy ties[1..], findings }
}

pub fn Habits.uses_of(self, habit: Fault) -> List<Finding> {
  @findings.filter(finding => finding.uses(habit))
}

// Returns the first answer that one of the set's habits is used on.
pub fn Habits.example(self, habit: Fault) -> read Finding {
  @findings.first_where(finding => finding.uses(habit)) else panic("each habit is used")
}

pub spec fn Habits.is_example_method(self, method: Faults, habit: Fault) -> Bool {
  opaque
  @findings.first_where(finding => finding.uses(habit)) is some(first)
    and first.explanation == some(method)
}

pub fn Habits.example_method(self, habit: Fault) -> Faults {
  claim @is_example_method(result, habit)

  @example(habit).explanation else panic("an example is explained")
}

// Whether the answer is right, and the habit alone would have spoiled it.
pub fn is_passed_up(habit: Fault, entry: Entry) -> Bool {
  entry.is_right() and entry.problem.answer(no_faults.plus(habit)) != entry.written
}

// Returns the fewest of the habits that give the answer, and of those, the first in the table.
pub fn fewest_giving(set: Faults, problem: Problem, answer: Answer) -> Faults? {
  claim is_fewest(result, set, problem, answer)

  acting = set.in_family(problem.operation.family)
  var giving = List<Faults>()
  methods = acting.subsets(acting.count())
  for at, method in methods {
    invariant every each in giving {
      each.is_method() and each.is_within(set) and gives(each, problem, answer)
    }

    invariant every other: Faults {
      part = other.in_family(problem.operation.family)
      if other.is_method() and gives(other, problem, answer) and methods[..at].has(part) {
        giving.has(part)
      }
    }

    if not method.has_clash() and reproduces(method, problem, answer) { giving.push(method) }
  }

  prove every other: Faults {
    part = other.in_family(problem.operation.family)
    if other.is_method() and other.is_within(set) and gives(other, problem, answer) {
      giving.has(part) and part.count() <= other.count()
    }
  } by {
    fault_sets.a_part_is_smaller(other.in_family(problem.operation.family), other)
    fault_sets.a_part_is_smaller(other.in_family(problem.operation.family), acting)
  }

  giving.sorted_by(method => method.table_order()).min_by(method => method.count())
}

fn reproduces(method: Faults, problem: Problem, answer: Answer) -> Bool {
  claim result == gives(method, problem, answer)

  // The other family's faults would make no difference.
  claim every other: Faults {
    if other.in_family(problem.operation.family) == method {
      result == gives(other, problem, answer)
    }
  }

  var pupil = Pupil(method)
  worked = problem.work(edit pupil).answer()
  prove every fault in pupil.asked_in_order { fault.step.family == problem.operation.family }
  prove every other: Faults {
    if other.in_family(problem.operation.family) == method { pupil.is_like(other) }
  }

  worked == answer
}

// Sorts sets that tie by how seldom their habits were passed up, and then by the table.
fn in_order_shown(ties: [Faults], entries: [Entry]) -> List<Faults> {
  claim is_permutation(result, ties)

  var habits = no_faults
  for set in ties { habits = habits.union(set) }
  passed_up =
    Map.of(habits.list(), habit => (habit, entries.count(entry => is_passed_up(habit, entry))))
  ties.sorted_by(set => (set.list().sum(habit => passed_up[habit]), set.table_order()))
}

// Returns what `find` would count, for a caller that has the recipes already. The set may be one of
// its rivals, which all have as many habits and explain as many answers.
pub fn best_tally(entries: [Entry], recipes: [List<Recipe>]) -> Tally {
  proved require are_recipes_for(recipes, entries)
  claim result.is_best_for(entries)

  (adding, explained_adding) = best_in(:adding, entries, recipes)
  (subtracting, explained_subtracting) = best_in(:subtracting, entries, recipes)
  set = adding[0].union(subtracting[0])
  proof pairings.joined(adding[0], subtracting[0])
  proof adds_up(set, entries, recipes)
  proof best_together(set, set, adding, subtracting, entries, recipes)
  prove every other: Faults {
    if is_allowed(other) { not is_better(other, set, entries) }
  } by {
    best_together(set, other, adding, subtracting, entries, recipes)
  }

  Tally { set, explained: explained_adding + explained_subtracting }
}

// No fault acts in both families, so each is searched by itself.
fn best_sets(entries: [Entry], recipes: [List<Recipe>]) -> List<Faults> {
  proved require are_recipes_for(recipes, entries)
  claim result.size > 0 and are_distinct(result)
  claim every set in result { leads(set, result, entries) }

  adding = best_in(:adding, entries, recipes).0
  subtracting = best_in(:subtracting, entries, recipes).0
  best = pairings(adding, subtracting)
  proof pairings.joined(adding[0], subtracting[0])
  prove best.has(adding[0].union(subtracting[0]))
  prove every set in best, other: Faults {
    best.has(other) == (is_allowed(other) and not is_better(set, other, entries))
      and if is_allowed(other) { not is_better(other, set, entries) }
  } by {
    best_together(set, other, adding, subtracting, entries, recipes)
  }

  best
}

// How a set of habits does on a page. `explained` counts wrong answers.
pub data Tally { set: Faults, explained: Size }

pub spec fn Tally.is_best_for(self, entries: [Entry]) -> Bool {
  opaque
  is_allowed(@set) and @explained == explained_by(@set, entries) and every other: Faults {
    if is_allowed(other) { not is_better(other, @set, entries) }
  }
}

// The lower, the better.
fn Tally.rank(self) -> (Int, Int) { (@set.count() - @explained, @set.count()) }

// Returns the sets of one family's habits that tie for best, and the number of answers that each
// explains. There are under 2,000 such sets, so it tries them all.
fn best_in(family: Family, entries: [Entry], recipes: [List<Recipe>]) -> (List<Faults>, Size) {
  proved require are_recipes_for(recipes, entries)
  claim are_best_in(family, result.0, entries)
    and result.1 == explained_in(family, result.0[0], entries)

  causes = causes_in(family, entries, recipes)
  sets = Faults.of_family(family).subsets(max_in_family)
  prove every set: Faults { sets.has(set) == is_choice(set, family) }
  tallies = parallel.map(sets, set => Tally {
    set,
    explained: causes.count(options => options.any(cause => cause.is_within(set))),
  })

  best = tallies.min_by(tally => tally.rank()) else panic("the empty set is always tried")
  ties = tallies.filter(tally => tally.rank() == best.rank()).map(tally => tally.set)
  prove every at, tally in tallies {
    tally.set == sets[at] and tally.explained == explained_in(family, tally.set, entries)
  }

  prove best.explained == explained_in(family, best.set, entries) and ties.has(best.set)
  prove every set in ties {
    sets.has(set) and not is_better_in(family, best.set, set, entries)
  }

  prove every set in sets {
    is_better_in(family, best.set, set, entries) or ties.has(set)
  }

  prove are_distinct(ties)
  (ties, best.explained)
}

// Returns a list for each of the family's wrong answers. A set explains that answer if it has all
// the faults of one of the list's causes.
fn causes_in(family: Family, entries: [Entry], recipes: [List<Recipe>]) -> List<List<Faults>> {
  proved require are_recipes_for(recipes, entries)
  claim every set: Faults {
    if is_choice(set, family) {
      result.count(options => options.any(cause => cause.is_within(set)))
        == explained_in(family, set, entries)
    }
  }

  var causes = List<List<Faults>>()
  for at, entry in entries {
    invariant every set: Faults {
      if is_choice(set, family) {
        causes.count(options => options.any(cause => cause.is_within(set)))
          == entries[..at].count(done => explains_in(family, set, done))
      }
    }

    if entry.problem.operation.family != family or entry.is_right() { continue }
    small = recipes[at].map(recipe => recipe.needs).filter(cause => cause.count() <= max_in_family)
    prove every set: Faults {
      if is_choice(set, family) {
        small.any(cause => cause.is_within(set)) == explains(set, entry)
      }
    } by {
      by_recipes(set, entries, recipes, at)
      prove every recipe in recipes[at] {
        if recipe.needs.is_within(set) { small.has(recipe.needs) }
      } by {
        fault_sets.a_part_is_smaller(recipe.needs, set)
      }
    }

    causes.push(small)
  }

  causes
}
