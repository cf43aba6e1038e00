// Why the best methods for a page are the pairings of the best for each family of operations.
part of diagnosis

spec fn are_options_in(
  options: [List<Recipe>],
  family: Family,
  entries: [Entry],
  recipes: [List<Recipe>],
) -> Bool {
  options.size == entries.size and recipes.size == entries.size and every at, entry in entries {
    if entry.problem.operation.family == family {
      options[at] == recipes[at]
    } else {
      options[at].is_empty()
    }
  }
}

proof fn other_family_is_idle(method: Faults, family: Family, options: [List<Recipe>]) {
  require are_for(options, family)
  claim score_of(method, options) == score_of(method.in_family(family), options)

  prove every list in options {
    every recipe in list {
      recipe.admits(method) == recipe.admits(method.in_family(family))
    }
  }

  prove every at in 0..options.size {
    fits_any(method, options[at]) == fits_any(method.in_family(family), options[at])
  }
}

proof fn best_keep_to(family: Family, best: [Faults], options: [List<Recipe>]) {
  require are_for(options, family), are_best(best, options)
  claim every method in best { method.in_family(family) == method } by {
    other_family_is_idle(method, family, options)
    fault_sets.a_part_is_smaller(method.in_family(family), method)
    prove method.in_family(family).is_method()
  }
}

spec fn adds_up(
  method: Faults,
  entries: [Entry],
  for_adding: [List<Recipe>],
  for_subtracting: [List<Recipe>],
) -> Bool {
  explained_by(method, entries)
    == score_of(method.in_family(:adding), for_adding)
      + score_of(method.in_family(:subtracting), for_subtracting)
}

proof fn scores_add_up(
  entries: [Entry],
  recipes: [List<Recipe>],
  for_adding: [List<Recipe>],
  for_subtracting: [List<Recipe>],
) {
  require are_recipes_for(recipes, entries),
    are_for(for_adding, :adding),
    are_for(for_subtracting, :subtracting)
  require are_options_in(for_adding, :adding, entries, recipes)
  require are_options_in(for_subtracting, :subtracting, entries, recipes)
  claim every method: Faults {
    if method.is_method() { adds_up(method, entries, for_adding, for_subtracting) }
  } by {
    // The recipes for sums and products ignore the faults of subtracting, and the other way round.
    other_family_is_idle(method, :adding, for_adding)
    other_family_is_idle(method, :subtracting, for_subtracting)

    // Each answer is in just one of the families.
    prove every at, entry in entries {
      Int(gives(method, entry.problem, entry.written))
        == Int(fits_any(method, for_adding[at])) + Int(fits_any(method, for_subtracting[at]))
    }

    prove explained_by(method, entries)
      == score_of(method, for_adding) + score_of(method, for_subtracting)
  }
}

proof fn best_together(
  method: Faults,
  entries: [Entry],
  adding: [Faults],
  subtracting: [Faults],
  for_adding: [List<Recipe>],
  for_subtracting: [List<Recipe>],
) {
  require are_best(adding, for_adding),
    are_best(subtracting, for_subtracting),
    is_pairing(method, adding, subtracting)
  require every other: Faults {
    if other.is_method() { adds_up(other, entries, for_adding, for_subtracting) }
  }

  claim every other: Faults {
    is_pairing(other, adding, subtracting)
        == (other.is_method() and not is_better(method, other, entries))
      and if other.is_method() { not is_better(other, method, entries) }
  } by {
    pairings.split(method)
    pairings.split(other)
  }
}

proof fn every_fault_is_needed(method: Faults, entries: [Entry]) {
  require method.is_method()
  require every other: Faults {
    if other.is_method() { not is_better(other, method, entries) }
  }

  claim every fault: Fault {
    if method.has(fault) {
      any entry in entries {
        gives(method, entry.problem, entry.written)
          and not gives(method.minus(fault), entry.problem, entry.written)
      }
    }
  } by {
    fault_sets.a_part_is_smaller(method.minus(fault), method)
    prove method.minus(fault).is_method()
    prove explained_by(method.minus(fault), entries) < explained_by(method, entries)
  }
}

// On a page of one answer, the best methods are the simplest that give it.
proof fn simplest_are_best(alone: [Faults], method: Faults, entries: [Entry]) {
  require entries.size == 1, are_simplest_for(alone, entries[0])
  require method.is_method(), gives(method, entries[0].problem, entries[0].written)
  require every other: Faults {
    if other.is_method() { not is_better(other, method, entries) }
  }

  claim every other: Faults {
    alone.has(other) == (other.is_method() and not is_better(method, other, entries))
  }

  prove every other: Faults {
    explained_by(other, entries) == Int(gives(other, entries[0].problem, entries[0].written))
  }

  prove alone.size > 0 and alone[0].count() == method.count()
}
