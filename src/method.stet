// How a version is made. A form has it as one text, with a step on each line.
import calls
import unicode
import ../share/limits { max_step_length, max_steps }
import ../share/names { looks_blank }
import ../share/steps { Step, Steps }

pub fn text_of(steps: [Step]) -> Text { steps.join("\n") }

// Blank lines are dropped before anything is counted.
pub fn steps_in(text: Str) -> Steps {
  claim if succeeds {
    every step in result { not looks_blank(step) }
  }

  var steps = List<Step>()
  for line in text.lines() {
    words = unicode.trim(line)
    if looks_blank(words) { continue }
    if steps.size == max_steps { fail refusal("Keep the method to {max_steps} steps.") }
    step = Step.of(words)
      else fail refusal("Keep step {steps.size + 1} to {max_step_length} characters.")
    steps.push(step)
  }

  steps
}

fn refusal(message: Str) -> calls.CallError { calls.invalid(message, field: "method") }
