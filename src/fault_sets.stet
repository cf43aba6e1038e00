// Sets of faults, such as a pupil's method or their habits.
part proofs/fault_sets

import ./faults { Family, Fault, Step }

fn bit_for(fault: Fault) -> u64 { u64(1) << Int(fault) }

// A set of faults. As a pupil's method, it has at most one for each step.
pub type Faults { bits: u64 = 0 }
  claim @bits < u64(1) << Fault.all.size

pub const no_faults = Faults {}

pub fn Faults.of(faults: [Fault]) -> Faults {
  var set = no_faults
  for fault in faults { set = set.plus(fault) }
  set
}

pub fn Faults.has(self, fault: Fault) -> Bool { (@bits & bit_for(fault)) != 0 }

pub fn Faults.plus(self, fault: Fault) -> Faults {
  claim every other: Fault { result.has(other) == (@has(other) or other == fault) }

  Faults { bits: @bits | bit_for(fault) }
}

pub fn Faults.minus(self, fault: Fault) -> Faults {
  claim every other: Fault { result.has(other) == (@has(other) and other != fault) }

  Faults { bits: @bits & ~bit_for(fault) }
}

pub fn Faults.union(self, other: Faults) -> Faults {
  claim every fault: Fault { result.has(fault) == (@has(fault) or other.has(fault)) }
  claim if not @overlaps(other) { result.count() == @count() + other.count() }

  Faults { bits: @bits | other.bits }
}

pub fn Faults.overlaps(self, other: Faults) -> Bool {
  claim result == any fault: Fault { @has(fault) and other.has(fault) }

  (@bits & other.bits) != 0
}

pub fn Faults.count(self) -> Int {
  claim result == Fault.all.count(fault => @has(fault))

  @bits.count_ones()
}

pub fn Faults.is_empty(self) -> Bool { @bits == 0 }

pub fn Faults.list(self) -> List<Fault> {
  claim every fault: Fault { result.has(fault) == @has(fault) }
  claim every j in 0..result.size {
    every i in 0..j { Int(result[i]) < Int(result[j]) }
  }

  Fault.all.filter(fault => @has(fault))
}

pub fn Faults.is_within(self, other: Faults) -> Bool {
  claim result == every fault: Fault {
    if @has(fault) { other.has(fault) }
  }

  (@bits & ~other.bits) == 0
}

// Returns each set of at most `max_count` of these faults.
pub fn Faults.subsets(self, max_count: Size) -> List<Faults> {
  claim are_distinct(result)
  claim every set: Faults {
    result.has(set) == (set.is_within(self) and set.count() <= max_count)
  }

  var sets: List<Faults> = [no_faults]
  spec var done = no_faults
  for at, fault in @list() {
    invariant every each: Fault { done.has(each) == @list()[..at].has(each) }
    invariant every set: Faults {
      sets.has(set) == (set.is_within(done) and set.count() <= max_count)
    }

    grown = sets.filter(set => set.count() < max_count).map(set => set.plus(fault))
    proof grows(sets, grown, done, fault, max_count)
    sets.append(grown)
    spec done = done.plus(fault)
  }

  sets
}

// Whether a pupil could follow all of these, since no two replace the same step.
pub spec fn Faults.is_method(self) -> Bool {
  every a: Fault, b: Fault {
    if @has(a) and @has(b) and a.step == b.step { a == b }
  }
}

// Whether two of these replace the same step.
pub fn Faults.has_clash(self) -> Bool {
  claim result == not @is_method()

  listed = @list()
  for at, fault in listed {
    invariant every done in listed[..at] {
      every other: Fault {
        if @has(other) and other.step == done.step { other == done }
      }
    }

    if listed.any(other => other != fault and other.step == fault.step) { return true }
  }

  false
}

// A key that sorts sets by whose faults come first in the table.
pub fn Faults.table_order(self) -> List<Int> { @list().map(fault => Int(fault)) }

pub fn Faults.common(self, other: Faults) -> Faults {
  claim every fault: Fault { result.has(fault) == (@has(fault) and other.has(fault)) }

  Faults { bits: @bits & other.bits }
}

pub spec fn are_distinct(sets: [Faults]) -> Bool {
  every j in 0..sets.size {
    every i in 0..j { sets[i] != sets[j] }
  }
}

const faults_by_step: List<Faults> =
  Step.all.map(step => Faults.of(Fault.all.filter(fault => fault.step == step)))

// Returns the faults that can stand in for a step's right rule.
pub fn Faults.of_step(step: Step) -> Faults {
  claim every fault: Fault { result.has(fault) == (fault.step == step) }

  faults_by_step[Int(step)]
}

const faults_by_family: List<Faults> =
  Family.all.map(family => Faults.of(Fault.all.filter(fault => fault.step.family == family)))

pub fn Faults.of_family(family: Family) -> Faults {
  claim every fault: Fault { result.has(fault) == (fault.step.family == family) }

  faults_by_family[Int(family)]
}

pub fn Faults.in_family(self, family: Family) -> Faults {
  claim every fault: Fault {
    result.has(fault) == (@has(fault) and fault.step.family == family)
  }

  @common(Faults.of_family(family))
}
