// A version's method.
import unicode
import ../../share/steps { Steps }

pub view StepList(steps: Steps) {
  <ol class="steps" aria-label="Method">
    for i, step in steps key i { <li>{without_number(step, i + 1)}</li> }
  </ol>
}

// The list numbers each step, and a pasted one may begin with that number too.
fn without_number(step: Str, number: Int) -> Str {
  if step.strip_prefix("{number})") is some(words) { return unicode.trim(words) }
  words = step.strip_prefix("{number}.") else return step
  is_decimal = not words.is_empty() and words[0].is_digit()
  if is_decimal { step } else { unicode.trim(words) }
}
