// The chosen recipe as a card to print and cook from.
import ../../share/choice { Choice }
import ../../share/direction { isolated }
import ../../share/grams
import ../../share/grams { Batch, Grams }
import ../../share/servings
import ../../share/servings { Headcount, Helping }
import ../../share/survey { Drift }
import ./cooks
import ./step_list { StepList }
import ./weights { some_weight }

// A batch is an amount of the main ingredient.
pub type CardSize = batch(Batch) | guests(Headcount, Helping)

// What a version's `amount` comes to on the card, if it has `main` of the main ingredient.
fn CardSize.scale(self, amount: Grams, main: Grams) -> Grams {
  match self {
    :batch(batch) => grams.scale(amount, main, batch)
    :guests(guests, helping) => servings.for_guests(amount, main, helping.basis, guests)
  }
}

// How much of the main ingredient the card has, whichever version is chosen.
pub fn CardSize.main_grams(self) -> Grams {
  match self {
    :batch(batch) => batch
    :guests(_, helping) => @scale(helping.basis.main, helping.basis.main)
  }
}

// `cooked_by` is the name on someone's own card, and none on the whole party's.
pub data Card { size: CardSize, cooked_by: Text? = none }

pub view IndexCard(drift: Drift, choice: Choice, card: Card, is_closed: Bool) {
  live cook = cooks.with_id(drift, choice.cook_id) else panic("the chosen cook is in the tree")
  live main = cooks.portion_in(choice.portions, choice.main).reported

  <article class="index-card">
    <p class="eyebrow">"How {isolated(drift.details.grandma)} really made it"</p>
    <h2>{isolated(drift.details.dish)}</h2>
    <p class="byline">"in {isolated(@cook.name)}'s version"</p>
    if card.size is :guests(guests, helping) {
      <p class="guests">
        if card.cooked_by is some(name) { "{isolated(name)} cooks for " } else { "For " }
        {cooks.guests_text(guests)}
      </p>
      if helping.is_estimate {
        <p class="estimate">"This is an estimate, from how many the other versions serve."</p>
      }
    }
    <dl>
      for portion in choice.portions if portion.reported > 0 {
        <div>
          <dt>{isolated(portion.ingredient)}</dt>
          <dd>{some_weight(card.size.scale(portion.reported, @main))}</dd>
        </div>
      }
    </dl>
    if not choice.steps.is_empty() {
      <div class="method"><StepList steps={choice.steps}/></div>
    }
    if not choice.story.is_blank() { <blockquote class="story">{choice.story}</blockquote> }
    if @cook.teacher_id is not none {
      <p class="handed-down">
        <small>"Handed down"</small><span>{cooks.line_text(drift, @cook.id)}</span>
      </p>
    }
    if not is_closed {
      <p class="may-change">"Reporting is still open, so this recipe may still change."</p>
    }
  </article>
}
