// Lemmas about the sizes and the subsets of sets of faults.
part of fault_sets

pub proof fn a_part_is_smaller(part: Faults, whole: Faults) {
  require part.is_within(whole)
  claim part == whole or part.count() < whole.count()
}

pub proof fn one_fewer(whole: Faults, fault: Fault) {
  require whole.has(fault)
  claim whole.minus(fault).count() == whole.count() - 1 and whole.minus(fault).plus(fault) == whole
}

proof fn grows(sets: [Faults], grown: [Faults], done: Faults, fault: Fault, max_count: Int) {
  require are_distinct(sets), not done.has(fault)
  require every set: Faults {
    sets.has(set) == (set.is_within(done) and set.count() <= max_count)
  }

  require grown == sets.filter(set => set.count() < max_count).map(set => set.plus(fault))
  claim are_distinct(sets + grown)
  claim every set: Faults {
    (sets + grown).has(set) == (set.is_within(done.plus(fault)) and set.count() <= max_count)
  }

  small = sets.filter(set => set.count() < max_count)
  prove every set in small { not set.has(fault) and set.plus(fault).minus(fault) == set }
  prove are_distinct(grown)
  prove every set in grown {
    set.has(fault) and set.is_within(done.plus(fault)) and set.count() <= max_count
  } by {
    one_fewer(set, fault)
  }

  prove every set: Faults {
    if set.has(fault) and set.is_within(done.plus(fault)) and set.count() <= max_count {
      grown.has(set)
    }
  } by {
    one_fewer(set, fault)
    prove small.has(set.minus(fault))
  }
}
