// What makes a problem good enough to confirm a method.
import ./fault_sets { Faults, no_faults }
import ./habits
import ./problems { Answer, Problem }
import ./rulebook { answer_by }

// Something else that the pupil might be doing.
pub type Alternative =
  | method(Faults)  // using all of these faults, on every problem
  | habits(Faults)  // using any of these habits, alone or together

// A problem meets the goal if the suspected method gets it wrong, with an answer that none of the
// alternatives can give.
pub data Goal { method: Faults, alternatives: List<Alternative> = [] }

// The goal of telling the suspected method from one other.
pub fn Goal.between(method: Faults, other: Faults) -> Goal {
  Goal { method, alternatives: [:method(other)] }
}

pub spec fn meets(problem: Problem, goal: Goal) -> Bool {
  separates(problem, goal.method, no_faults)
    and every alternative in goal.alternatives { rules_out(problem, goal.method, alternative) }
}

pub spec fn rules_out(problem: Problem, method: Faults, alternative: Alternative) -> Bool {
  match alternative {
    :method(other) => separates(problem, method, other)
    :habits(set) => not can_match(set, problem, method)
  }
}

pub spec fn separates(problem: Problem, method: Faults, other: Faults) -> Bool {
  answer_by(method, problem) != answer_by(other, problem)
}

// Whether some of the set's habits, switched on together, give the same answer as the method.
pub spec fn can_match(set: Faults, problem: Problem, method: Faults) -> Bool {
  opaque
  any other: Faults {
    other.is_method() and other.is_within(set) and not separates(problem, method, other)
  }
}

pub spec fn is_confirming(problem: Problem, method: Faults) -> Bool {
  problem.answer(method) != problem.answer(no_faults)
    and not problem.is_answered_by(problem.answer(method))
}

// Whether the problem meets the goal, and the pupil could work it to the end.
pub fn Goal.accepts(self, problem: Problem) -> Bool {
  claim result == (meets(problem, self) and not borrows_from_nothing(problem, @method))
  claim if result { is_confirming(problem, @method) }

  if borrows_from_nothing(problem, @method) { return false }
  (suspected, correct) = (problem.answer(@method), problem.answer(no_faults))
  prove if problem.is_answered_by(suspected) { suspected == correct } by {
    problems.one_exact_answer(problem, suspected, correct)
  }

  suspected != correct
    and not @alternatives.any(alternative => alternative.can_give(problem, suspected))
}

// Whether the alternative can't give the method's answer to the problem.
pub fn Alternative.is_tested_by(self, problem: Problem, method: Faults) -> Bool {
  claim result == rules_out(problem, method, self)

  not @can_give(problem, problem.answer(method))
}

fn Alternative.can_give(self, problem: Problem, answer: Answer) -> Bool {
  claim every method: Faults {
    if rulebook.gives(method, problem, answer) { result == not rules_out(problem, method, self) }
  }

  match self {
    :method(other) => problem.answer(other) == answer
    :habits(set) => habits.fewest_giving(set, problem, answer) is not none
  }
}

// A pupil who gets stuck like this will improvise, so their answer would confirm nothing.
pub fn borrows_from_nothing(problem: Problem, method: Faults) -> Bool {
  match problem.working(method) {
    :subtracted(working) => working.has_run_out
    :divided(working) => working.stages.any(stage => stage.difference.has_run_out)
    :added(_) | :multiplied(_) => false
  }
}
