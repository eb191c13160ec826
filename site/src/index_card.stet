// The chosen recipe as a card to print and cook from.
import ../../share/grams
import ../../share/grams { Batch, Grams }
import ../../share/names { isolated }
import ../../share/servings
import ../../share/servings { Headcount, Helping }
import ../../share/survey { Cook, Drift, ScaledVersion }
import ./cooks
import ./step_list { StepList }
import ./weights { some_weight }

// A batch is an amount of the main ingredient.
pub type CardSize = batch(Batch) | guests(Headcount, Helping)

// What a version's `amount` comes to on the card, if it has `main` of the main ingredient.
pub fn CardSize.scale(self, amount: Grams, main: Grams) -> Grams {
  match self {
    :batch(batch) => grams.scale(amount, main, batch)
    :guests(guests, helping) => servings.for_guests(amount, main, helping.basis, guests)
  }
}

// `cooked_by` is the name on someone's own card, and `cook` is whose version it is.
pub view IndexCard(
  drift: Drift,
  cook: Cook,
  version: ScaledVersion,
  size: CardSize,
  is_closed: Bool,
  cooked_by: Text? = none,
) {
  live main = cooks.portion_of(version, drift.main).reported

  <article class="index-card">
    <p class="eyebrow">"How {isolated(drift.details.grandma)} really made it"</p>
    <h2>{isolated(drift.details.dish)}</h2>
    <p class="byline">"in {isolated(cook.name)}'s version"</p>
    if size is :guests(guests, helping) {
      <p class="guests">
        if cooked_by is some(name) { "{isolated(name)} cooks for " } else { "For " }
        {cooks.guests_text(guests)}
      </p>
      if helping.is_estimate {
        <p class="estimate">"This is an estimate, from how many the other versions serve."</p>
      }
    }
    <dl>
      for portion in version.portions if portion.reported > 0 {
        <div>
          <dt>{isolated(portion.ingredient)}</dt>
          <dd>{some_weight(size.scale(portion.reported, @main))}</dd>
        </div>
      }
    </dl>
    if not version.steps.is_empty() {
      <div class="method"><StepList steps={version.steps}/></div>
    }
    if not version.story.is_blank() { <blockquote class="story">{version.story}</blockquote> }
    if cook.teacher_id is not none {
      <p class="handed-down">
        <small>"Handed down"</small><span>{cooks.line_text(drift, cook.id)}</span>
      </p>
    }
    if not is_closed {
      <p class="may-change">"Reporting is still open, so this recipe may still change."</p>
    }
  </article>
}
