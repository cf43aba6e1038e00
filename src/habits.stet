// Finds the faults that a pupil uses only some of the time.
//
// A habit is on or off for each whole problem. So unlike a method, a set of habits may have two
// that replace the same step, and never loses an answer by having one more.
import parallel
import ./faults { Family, Faults, are_choices }
import ./page { Entry }
import ./problems { Answer, Problem }
import ./rulebook { gives }
import ./search { Recipe, are_recipes_for }

const max_in_family = 3

pub spec fn is_allowed(set: Faults) -> Bool {
  set.in_family(:adding).count() <= 3 and set.in_family(:subtracting).count() <= 3
}

// Whether some of the habits, switched on together, reproduce every column of the answer.
pub spec fn can_give(set: Faults, problem: Problem, answer: Answer) -> Bool {
  any method: Faults {
    method.is_method() and method.is_within(set) and gives(method, problem, answer)
  }
}

pub spec fn explains(set: Faults, entry: Entry) -> Bool {
  opaque
  not entry.problem.is_answered_by(entry.written) and can_give(set, entry.problem, entry.written)
}

pub spec fn explained_by(set: Faults, entries: [Entry]) -> Int {
  opaque
  entries.count(entry => explains(set, entry))
}

spec fn score(set: Faults, entries: [Entry]) -> Int { explained_by(set, entries) - set.count() }

// Whether `a` scores higher than `b`, or as high with fewer habits.
pub spec fn is_better(a: Faults, b: Faults, entries: [Entry]) -> Bool {
  score(a, entries) > score(b, entries)
    or (score(a, entries) == score(b, entries) and a.count() < b.count())
}

// How a set of habits does on a page. `explained` counts wrong answers.
pub data Tally { set: Faults, explained: Size }

// The lower, the better.
fn Tally.rank(self) -> (Int, Int) { (@set.count() - @explained, @set.count()) }

spec fn is_choice(set: Faults, family: Family) -> Bool {
  set.in_family(family) == set and set.count() <= 3
}

// Whether `best` has, once each, just the best of the sets that keep to one family.
spec fn are_best_in(family: Family, best: [Faults], entries: [Entry]) -> Bool {
  first = best.first() else return false
  are_choices(best, family) and every set: Faults {
    best.has(set) == (is_choice(set, family) and not is_better(first, set, entries))
      and if is_choice(set, family) { not is_better(set, first, entries) }
  }
}

// Returns the sets of one family's habits that tie for best, and the number of answers that each
// explains. There are under 2,000 such sets, so it tries them all.
fn best_in(family: Family, entries: [Entry], recipes: [List<Recipe>]) -> (List<Faults>, Size) {
  proved require are_recipes_for(recipes, entries)
  claim are_best_in(family, result.0, entries) and result.1 == explained_by(result.0[0], entries)

  causes = causes_in(family, entries, recipes)
  tallies = parallel.map(family.faults().subsets(max_in_family), set => Tally {
    set,
    explained: causes.count(options => options.any(cause => cause.is_within(set))),
  })

  best = tallies.min_by(tally => tally.rank()) else panic("the empty set is always tried")
  (tallies.filter(tally => tally.rank() == best.rank()).map(tally => tally.set), best.explained)
}

// Returns a list for each of the family's wrong answers. A set explains that answer if it has all
// the faults of one of the list's causes.
fn causes_in(family: Family, entries: [Entry], recipes: [List<Recipe>]) -> List<List<Faults>> {
  proved require are_recipes_for(recipes, entries)
  claim every set: Faults {
    if is_choice(set, family) {
      result.count(options => options.any(cause => cause.is_within(set)))
        == explained_by(set, entries)
    }
  }

  var causes = List<List<Faults>>()
  for at, entry in entries {
    if entry.problem.operation.family != family or entry.is_right() { continue }
    causes.push(
      recipes[at].map(recipe => recipe.needs).filter(cause => cause.count() <= max_in_family)
    )
  }

  causes
}
