// What's wrong with a ticket, and the lines to blame.
import printf

// Lines count from 1, and the first in the list is the chief suspect. A problem has no lines only
// if it's about something that the ticket leaves out.
pub data Problem { message: Text, lines: List<Int> }

pub data Refusal { problems: List<Problem> }

// Fails with all of the problems in the order of their lines, if there are any.
pub fn refuse_if_any(take problems: List<Problem>) {
  claim fails == (not (old problems).is_empty())
  claim if fails refusal { is_permutation(refusal.problems, old problems) }

  if problems.is_empty() { return }
  fail Refusal { problems: problems.sorted_by(problem => problem.lines.first() else 0) }
}

// Gives each problem's message, and quotes its lines below it.
pub fn Refusal.explain(self, file_name: Str, source: [u8]) -> Text {
  text = source.utf8_lossy()
  source_lines = text.lines()
  width = "{source_lines.size}".size
  var output = List<Text>()
  for problem in @problems {
    place = if problem.lines.first() is some(line) { "{file_name}:{line}" } else { "{file_name}" }
    output.push("{place}: {problem.message}")
    for line in Set.of(problem.lines).keys().sorted() {
      quoted = source_lines[line - 1].replace("\t", " ")
      output.push("  {"{line}".pad_start(width)} | {quoted.trim()}")
    }
  }

  output.map(line => printf.replace_control_chars(line)).join("\n")
}
