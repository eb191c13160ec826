// Questions that the screens ask of a recipe's Drift.
import locale
import ../../share/direction { isolated }
import ../../share/grams
import ../../share/grams { Grams }
import ../../share/people { grandma_id }
import ../../share/survey { Cook, Drift, Portion, ScaledVersion }
import ./weights { some_weight, weight }

pub fn with_id(drift: Drift, id: Text?) -> Cook? { drift.cooks.first_where(cook => cook.id == id) }

// With none, these are the people whose teacher isn't known.
pub fn students_of(drift: Drift, teacher_id: Text?) -> List<Cook> {
  drift.cooks.filter(cook => cook.teacher_id == teacher_id)
}

// The cook and then each teacher above them, as far as anyone knows. It leaves out Grandma.
pub fn line_of(drift: Drift, id: Text?) -> List<Cook> {
  var line = List<Cook>(), next_id = copy id
  while with_id(drift, next_id) is some(cook) {
    next_id = cook.teacher_id
    line.push(cook)
  }

  line
}

// The same line as names, from the oldest to the cook, as in "Oma → Rosa → Mia".
pub fn line_text(drift: Drift, id: Text?) -> Text {
  line = line_of(drift, id).reversed()
  names = line.map(cook => isolated(cook.name)).join(" → ")
  if line.first()?.teacher_id == grandma_id {
    "{isolated(drift.details.grandma)} → {names}"
  } else {
    names
  }
}

pub fn version_count(drift: Drift) -> Int { drift.cooks.count(cook => cook.version is not none) }

// Says who else is exactly as close as the chosen cook, if anyone is.
pub fn tie_text(drift: Drift) -> Text? {
  tied = drift.cooks.filter(cook => cook.version?.rank == 1 and cook.id != drift.chosen_id)
  if tied.is_empty() { return none }
  "It ties with {locale.list(tied.map(cook => "{isolated(cook.name)}'s"))}, and was reported first."
}

// What every version is scaled to, as in "500 g Flour".
pub fn basis(drift: Drift) -> Text { "{weight(drift.details.batch)} {isolated(drift.main)}" }

pub fn portion_of(version: ScaledVersion, ingredient: Str) -> Portion {
  portion_in(version.portions, ingredient)
}

pub fn portion_in(portions: [Portion], ingredient: Str) -> Portion {
  portions.first_where(it => it.ingredient == ingredient)
    else panic("a version has a portion for each listed ingredient")
}

pub fn portion_text(portion: Portion) -> Text {
  if portion.reported == 0 { "None" } else { some_weight(portion.scaled) }
}

// The most that anyone uses, once it's scaled.
pub fn most_of(drift: Drift, ingredient: Str) -> Grams {
  drift.cooks.filter_map(cook => portion_of(try cook.version, ingredient).scaled).max() else 0
}

pub fn guests_text(guests: Int) -> Text {
  if guests == 1 { "1 guest" } else { "{locale.number(guests)} guests" }
}

pub fn difference(drift: Drift, a: ScaledVersion, b: ScaledVersion) -> Grams {
  pairs = drift.ingredients.map(name => reported_pair(a, b, name))
  grams.scaled_difference(pairs, reported_pair(a, b, drift.main), drift.details.batch)
}

fn reported_pair(a: ScaledVersion, b: ScaledVersion, ingredient: Str) -> (Int, Int) {
  (portion_of(a, ingredient).reported.units, portion_of(b, ingredient).reported.units)
}
