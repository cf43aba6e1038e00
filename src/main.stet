// misstep finds the misunderstanding behind a pupil's wrong answers in column arithmetic.
import cli
import io
import system
import ./diagnosis
import ./diagnosis_report
import ./fault_sets { Faults, no_faults }
import ./faults { Fault }
import ./faults_report
import ./habits
import ./habits_report
import ./numerals { Style }
import ./page { Entry }
import ./place_value { Base }
import ./work_report

// Finds the misunderstanding behind a pupil's wrong answers in column arithmetic.
data Options {
  base: Base = 10,  // the base that numbers are written in
  command: Command,
}

type Command =
  // diagnose lines such as 503 - 127 = 476, from a file or typed in
  | diagnose(file: cli.FileOrDash?, Diagnose)
  // find the faults that are used on only some of those lines
  | habits(file: cli.FileOrDash?, Habits)
  | work(problem: Words, Work)  // work one problem, such as 503 - 127, in columns
  | faults                      // list the faults that it knows

type Words = List<Text> where it.size > 0
type ProblemCount = Int where 0 <= it <= 10

data Diagnose {
  all: Bool,     // show the workings of every wrong answer
  commas: Bool,  // print long numbers with commas, as in 12,503
}

data Habits {
  all: Bool,                  // show the workings of every wrong answer
  confirm: ProblemCount = 4,  // propose N problems for each habit
  commas: Bool,               // print long numbers with commas, as in 12,503
}

data Work {
  fault: List<Text>,  // switch a fault on
  commas: Bool,       // print long numbers with commas, as in 12,503
}

Options is cli.Cli { base as "-b --base N", command as "COMMAND" }
Diagnose is cli.Cli { all as "-a --all" }
Habits is cli.Cli { all as "-a --all", confirm as "--confirm N" }
Work is cli.Cli { fault as "-f --fault NAME" }

// Each message is a line for the user.
data Refusal { messages: List<Text> }

fn refusal(take message: Text) -> Refusal { Refusal { messages: [message] } }

fn method_named(labels: [Text]) -> Faults {
  var method = no_faults
  for label in labels {
    fault = Fault.from_label(label)
      else fail refusal("there's no fault named \"{label}\": `misstep faults` lists them")
    if method.list().first_where(other => other != fault and other.step == fault.step)
        is some(other) {
      fail refusal("{other.label()} and {fault.label()} replace the same step, so choose one")
    }

    method = method.plus(fault)
  }

  method
}

fn style_for(has_commas: Bool) -> Style {
  if has_commas { :commas } else { :plain }
}

fn read_page(path: Path?, base: Base) -> List<Entry> {
  if path is none and Terminal.is_terminal(:input) {
    Log.line("Type a line for each answer, such as 503 - 127 = 476, and then press Ctrl-D.")
  }

  bytes = io.reader_or_stdin(path).read_all() catch e { fail refusal("{e}") }

  // A comment may be in any encoding. Elsewhere, a byte that isn't UTF-8 makes its line unreadable.
  entries = page.parse(bytes.utf8_lossy(), base) catch unreadable {
    fail Refusal {
      messages: unreadable.lines.map(((number, mistake)) => "line {number}: {mistake.message()}"),
    }
  }

  if entries.is_empty() { fail refusal("there are no answers to diagnose") }
  entries
}

fn run(options: Options) -> Text {
  match options.command {
    :diagnose(file, diagnose) => {
      found = diagnosis.diagnose(read_page(file?.path(), options.base))
      diagnosis_report.render(found, diagnose.all, style_for(diagnose.commas))
    }
    :habits(file, wanted) => {
      found = habits.find(read_page(file?.path(), options.base))
      habits_report.render(found, wanted.all, wanted.confirm, style_for(wanted.commas))
    }
    :work(words, work) => {
      problem = page.parse_problem(words.join(" "), options.base) catch mistake {
        fail refusal(mistake.message())
      }

      work_report.render(problem, method_named(work.fault), style_for(work.commas))
    }
    :faults => faults_report.render()
  }
}

fn main() -> u8 {
  options = cli.read<Options>("misstep") catch e { return cli.report(e) }
  output = run(options) catch refused {
    for message in refused.messages { Log.line("misstep: {system.unquoted_line(message)}") }
    return 2
  }

  io.with_stdout(add => add(output)) catch e {
    return io.report(3, "misstep: the output is incomplete: {e}")
  }

  0
}
