// The pupil whom the arithmetic asks, at each step, whether to go wrong.
import ./fault_sets { Faults, no_faults }
import ./faults { Family, Fault }
import ./numerals
import ./place_value { Base }
import ./rulebook

// Follows a method, and remembers which faults had a chance to act. The arithmetic can learn the
// method only through `does`, so a fault that it never asked about can't have changed the answer.
pub type Pupil {
  method: Faults,
  pub readonly asked: Faults = no_faults,
  pub readonly asked_in_order: List<Fault> = [],
}
  claim every fault: Fault { @asked.has(fault) == @asked_in_order.has(fault) }

pub fn Pupil.new(method: Faults) -> Pupil { Pupil { method } }

pub spec fn Pupil.is_faultless(self) -> Bool { @method.is_empty() }

pub spec fn Pupil.follows(self) -> Faults { @method }

// Whether someone with the other method would have done just the same so far.
pub spec fn Pupil.is_like(self, other: Faults) -> Bool {
  opaque

  claim if other == @method { result }

  every fault in @asked_in_order { @method.has(fault) == other.has(fault) }
}

pub spec fn Pupil.keeps_to(self, family: Family) -> Bool {
  opaque
  every fault in @asked_in_order { fault.step.family == family }
}

// Whether all that has happened since `earlier` is that the pupil was asked about this family.
pub spec fn Pupil.went_on_from(self, earlier: Pupil, family: Family) -> Bool {
  @method == earlier.method
    and @keeps_to(family) == earlier.keeps_to(family)
    and every other: Faults {
      if @is_like(other) { earlier.is_like(other) }
    }
}

// Ask this only where the fault would act, since each fault that's asked about widens the search.
pub fn Pupil.does(edit self, fault: Fault) -> Bool {
  claim @is_faultless() == (old self).is_faultless()
  claim if @is_faultless() { not result }
  claim @went_on_from(old self, fault.step.family)
  claim every other: Faults {
    if @is_like(other) { result == other.has(fault) }
  }

  if not @asked.has(fault) {
    @asked = @asked.plus(fault)
    @asked_in_order.push(fault)
  }

  @method.has(fault)
}

// Returns the base that the pupil regroups in, given the fault that makes them use decimal.
pub fn Pupil.working_base(edit self, base: Base, decimal_fault: Fault) -> Base {
  claim @is_faultless() == (old self).is_faultless()
  claim if @is_faultless() { result == base }
  claim @went_on_from(old self, decimal_fault.step.family)
  claim every other: Faults {
    if @is_like(other) { result == rulebook.working_base(base, decimal_fault, other) }
  }

  apparent = numerals.apparent_base(base)
  if apparent != base and @does(decimal_fault) { apparent } else { base }
}
