// What a diagnosis, or a set of habits, makes of one answer.
import ./fault_sets { Faults }
import ./faults { Fault }
import ./page { Entry }

// A diagnosis explains a right answer too, unless its method would have got that wrong. Habits
// only explain wrong answers.
pub data Finding {
  entry: Entry,
  is_right: Bool,
  explanation: Faults?,  // the method that the answer is put down to, which reproduces it
  alone: List<Faults>,   // the simplest methods that would explain this answer by itself
}

pub fn Finding.is_explained(self) -> Bool { @explanation is not none }

pub fn Finding.uses(self, fault: Fault) -> Bool {
  @explanation is some(method) and method.has(fault)
}

pub fn entries_of(findings: [Finding]) -> List<Entry> { findings.map(finding => finding.entry) }
