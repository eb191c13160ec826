// For each ingredient, a line with a dot for each cook's scaled amount.
import locale
import ../../share/direction { isolated }
import ../../share/grams { Grams }
import ../../share/survey { Drift, Portion }
import ./cooks
import ./marks { percent }
import ./weights { some_weight, weight }

data Dot { key cook_id: Text, cook_name: Text, portion: Portion }

// The dots go from the least to the most.
data Spread { key ingredient: Text, dots: List<Dot> }

fn Spread.least(self) -> Grams { @dots.first()?.portion.scaled else 0 }
fn Spread.most(self) -> Grams { @dots.last()?.portion.scaled else 0 }

// The widest disagreement comes first.
fn spreads_of(drift: Drift) -> List<Spread> {
  drift.ingredients
    .filter(name => name != drift.main)
    .map(name => Spread { ingredient: name, dots: dots_for(drift, name) })
    .sorted_by(spread => spread.least() - spread.most())
}

fn dots_for(drift: Drift, ingredient: Str) -> List<Dot> {
  drift.cooks
    .filter_map(cook => Dot {
      cook_id: cook.id,
      cook_name: cook.name,
      portion: cooks.portion_of(try cook.version, ingredient),
    })
    .sorted_by(dot => dot.portion.scaled)
}

pub view Spreads(drift: Drift) {
  live spreads = spreads_of(drift)

  <section class="card stack">
    <hgroup>
      <h2>"Where the family disagrees"</h2>
      <p>
        "Each dot is a cook, and the gold ring marks the chosen version. Each line starts at zero."
      </p>
    </hgroup>
    <ul class="spreads">
      for spread in @spreads { <SpreadRow spread={spread} chosen_id={drift.chosen_id}/> }
    </ul>
  </section>
}

view SpreadRow(spread: Spread, chosen_id: Text?) {
  <li>
    <strong>{isolated(spread.ingredient)}</strong>
    <span class="track" aria-hidden="true">
      for dot in spread.dots {
        <span
          class="dot"
          class.chosen={dot.cook_id == chosen_id}
          style.left="{percent(dot.portion.scaled, spread.most())}%"
          data-tip={tip_for(spread, dot)}
        ></span>
      }
    </span>
    <span class="range">{range_text(spread)}</span>
  </li>
}

// Dots for the same amount cover each other, so the top one names them all.
fn tip_for(spread: Spread, dot: Dot) -> Text {
  amount = cooks.portion_text(dot.portion)
  alike = spread.dots.filter(other => cooks.portion_text(other.portion) == amount)
  "{locale.list(alike.map(other => isolated(other.cook_name)))}: {amount}"
}

fn range_text(spread: Spread) -> Text {
  users = spread.dots.count(dot => dot.portion.reported > 0)
  if users == 0 { return "Nobody uses it" }
  if users < spread.dots.size {
    limit = if spread.most() == 0 { "Under {weight(0.1)}" } else { "Up to {weight(spread.most())}" }
    return "{limit}, used by {users} of {spread.dots.size}"
  }

  if spread.least() == spread.most() { return "Everyone uses {some_weight(spread.most())}" }
  "From {some_weight(spread.least())} to {weight(spread.most())}"
}
