// Why the best sets of habits are the pairings of the best for each family of operations.
part of habits

spec fn explains_in(family: Family, set: Faults, entry: Entry) -> Bool {
  entry.problem.operation.family == family and explains(set, entry)
}

spec fn explained_in(family: Family, set: Faults, entries: [Entry]) -> Int {
  opaque
  entries.count(entry => explains_in(family, set, entry))
}

spec fn is_choice(set: Faults, family: Family) -> Bool {
  set.in_family(family) == set and set.count() <= 3
}

spec fn is_better_in(family: Family, a: Faults, b: Faults, entries: [Entry]) -> Bool {
  lead =
    explained_in(family, a, entries) - a.count() - (explained_in(family, b, entries) - b.count())
  lead > 0 or (lead == 0 and a.count() < b.count())
}

// Whether `best` has, once each, just the best of the sets that keep to one family.
spec fn are_best_in(family: Family, best: [Faults], entries: [Entry]) -> Bool {
  best.size > 0 and are_choices(best, family) and every set: Faults {
    best.has(set) == (is_choice(set, family) and not is_better_in(family, best[0], set, entries))
      and if is_choice(set, family) { not is_better_in(family, set, best[0], entries) }
  }
}

// Whether the sets that tie with this one are just those of `best`, and none is better.
spec fn leads(set: Faults, best: [Faults], entries: [Entry]) -> Bool {
  every other: Faults {
    best.has(other) == (is_allowed(other) and not is_better(set, other, entries))
      and if is_allowed(other) { not is_better(other, set, entries) }
  }
}

spec fn has_needs(set: Faults, options: [Recipe]) -> Bool {
  any recipe in options { recipe.needs.is_within(set) }
}

// A recipe's needs are a method that fits it, and every other method that fits it has them too.
proof fn by_recipes(set: Faults, entries: [Entry], recipes: [List<Recipe>], at: Int) {
  require are_recipes_for(recipes, entries), 0 <= at < entries.size
  claim can_give(set, entries[at].problem, entries[at].written) == has_needs(set, recipes[at])

  prove every recipe in recipes[at] { recipe.needs.is_method() and recipe.admits(recipe.needs) }
  prove every recipe in recipes[at] {
    gives(recipe.needs, entries[at].problem, entries[at].written)
  }

  prove every recipe in recipes[at], method: Faults {
    if recipe.admits(method) and method.is_within(set) { recipe.needs.is_within(set) }
  }
}

proof fn other_family_is_idle(
  set: Faults,
  family: Family,
  entries: [Entry],
  recipes: [List<Recipe>],
) {
  require are_recipes_for(recipes, entries)
  claim explained_in(family, set.in_family(family), entries) == explained_in(family, set, entries)

  prove every at, entry in entries {
    if entry.problem.operation.family == family {
      explains(set.in_family(family), entry) == explains(set, entry)
    }
  } by {
    by_recipes(set, entries, recipes, at)
    by_recipes(set.in_family(family), entries, recipes, at)
    prove every recipe in recipes[at] {
      recipe.needs.is_within(set.in_family(family)) == recipe.needs.is_within(set)
    }
  }
}

proof fn adds_up(set: Faults, entries: [Entry], recipes: [List<Recipe>]) {
  require are_recipes_for(recipes, entries)
  claim explained_by(set, entries)
    == explained_in(:adding, set.in_family(:adding), entries)
      + explained_in(:subtracting, set.in_family(:subtracting), entries)

  // Sums and products ignore the faults of subtracting,
  other_family_is_idle(set, :adding, entries, recipes)

  // and the other way round.
  other_family_is_idle(set, :subtracting, entries, recipes)

  // Each answer is in just one of the families.
  prove every entry in entries {
    Int(explains(set, entry))
      == Int(explains_in(:adding, set, entry)) + Int(explains_in(:subtracting, set, entry))
  }

  prove explained_by(set, entries)
    == explained_in(:adding, set, entries) + explained_in(:subtracting, set, entries)
}

proof fn best_together(
  set: Faults,
  other: Faults,
  adding: [Faults],
  subtracting: [Faults],
  entries: [Entry],
  recipes: [List<Recipe>],
) {
  require are_recipes_for(recipes, entries), is_pairing(set, adding, subtracting)
  require are_best_in(:adding, adding, entries), are_best_in(:subtracting, subtracting, entries)
  claim is_pairing(other, adding, subtracting)
    == (is_allowed(other) and not is_better(set, other, entries))
  claim if is_allowed(other) { not is_better(other, set, entries) }

  adds_up(set, entries, recipes)
  adds_up(other, entries, recipes)
  pairings.split(set)
  pairings.split(other)
  prove is_allowed(other)
    == (is_choice(other.in_family(:adding), :adding)
      and is_choice(other.in_family(:subtracting), :subtracting))
}

// Whether each answer is put down to some of the set's habits exactly when the set explains it.
spec fn are_judged(findings: [Finding], set: Faults, entries: [Entry]) -> Bool {
  findings.size == entries.size
    and every at, finding in findings { finding.entry == entries[at] and is_judged(finding, set) }
}

spec fn is_judged(finding: Finding, set: Faults) -> Bool {
  finding.is_right == finding.entry.problem.is_answered_by(finding.entry.written)
    and if finding.is_right {
      finding.explanation is none
    } else {
      is_fewest(finding.explanation, set, finding.entry.problem, finding.entry.written)
    }
}

proof fn counted(findings: [Finding], set: Faults, entries: [Entry]) {
  require are_judged(findings, set, entries)
  claim findings.count(finding => finding.is_explained()) == explained_by(set, entries)

  prove every at, finding in findings { finding.is_explained() == explains(set, entries[at]) }
}

// Without a habit, the set loses no answer that the habit isn't used on, and yet scores less.
proof fn used_twice(habit: Fault, findings: [Finding], set: Faults, entries: [Entry]) {
  require are_judged(findings, set, entries), set.has(habit), is_allowed(set)
  require every other: Faults {
    if is_allowed(other) { not is_better(other, set, entries) }
  }

  claim findings.count(finding => finding.uses(habit)) >= 2

  without = set.minus(habit)
  fault_sets.one_fewer(set, habit)
  fault_sets.a_part_is_smaller(without.in_family(:adding), set.in_family(:adding))
  fault_sets.a_part_is_smaller(without.in_family(:subtracting), set.in_family(:subtracting))
  prove every at, finding in findings {
    if finding.explanation is some(method) and not method.has(habit) {
      method.is_within(without) and explains(without, entries[at])
    }
  }

  prove every at, finding in findings {
    Int(explains(set, entries[at]))
      <= Int(explains(without, entries[at])) + Int(finding.uses(habit))
  }

  prove explained_by(set, entries)
    <= explained_by(without, entries) + findings.count(finding => finding.uses(habit))
}
