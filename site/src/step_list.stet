// A version's method.
import ../../src/method { Steps }

pub view StepList(steps: Steps) {
  <ol class="steps" aria-label="Method">
    for i, step in steps key i { <li>{step}</li> }
  </ol>
}
