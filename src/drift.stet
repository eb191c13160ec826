// How a recipe has drifted: every version scaled, what each cook changed, and which version is at
// the center. The tree, the comparison and the party's recipe are all drawn from this.
import server/backend { User }
import ../share/grams
import ../share/grams { Grams, tenths }
import ./access
import ./access { Viewer }
import ./center { Comparison }
import ./changes
import ./changes { Change }
import ./lineage { Lineage }
import ./state { Details, Recipe, State, Version }

// `reported` is 0 for an ingredient that's left out.
pub data Portion { key ingredient: Text, reported: Grams, scaled: Grams }

// `since` names the nearest teacher up the chain who has a version.
pub data Inheritance { since: Text, changes: List<Change> }

// `total` is its difference from all the others. Versions that tie share a rank, and the best is 1.
pub data ScaledVersion {
  portions: List<Portion>,
  story: Text,
  total: Grams,
  rank: Int,
  inheritance: Inheritance?,
}

pub data Cook { key id: Text, name: Text, teacher_id: Text?, is_me: Bool, version: ScaledVersion? }

// `chosen_id` is the cook whose version is at the center, or none if nobody has reported.
pub data Drift {
  details: Details,
  ingredients: List<Text>,
  main: Text,
  cooks: List<Cook>,
  chosen_id: Text?,
}

// Someone in the tree, and what they've reported.
pub data Source { id: Text, name: Text, version: Version? }

export query of_recipe(user: User, db: State, id: Text) -> Drift {
  seen_by(db, access.viewer(db, user, id))
}

pub fn seen_by(db: State, viewer: Viewer) -> Drift {
  sources = viewer.people(db).map((person_id, person) => Source {
    id: person_id,
    name: person.name,
    version: viewer.version_of(db, person),
  })

  survey(viewer.recipe(db), sources, viewer.lineage(db), my_id: viewer.person_id)
}

data Submission { cook_id: Text, cook_name: Text, version: Version }

// The submissions are in the order that they were first reported, as the comparison's are.
type Survey {
  recipe: Recipe,
  lineage: Lineage,
  submissions: List<Submission>,
  comparison: Comparison,
}

pub fn survey(recipe: Recipe, sources: [Source], lineage: Lineage, my_id: Str = "") -> Drift {
  // The family never gets a recipe that nobody submitted, or no recipe when somebody did.
  claim if result.chosen_id is some(chosen) {
    any source in sources { source.id == chosen and source.version is not none }
  } else {
    every source in sources { source.version is none }
  }

  submissions = sources
    .filter_map(it => Submission { cook_id: it.id, cook_name: it.name, version: try it.version })
    .sorted_by(it => it.version.id[..])
  ingredients: List<Text> = recipe.ingredients.map(name => Text(name))
  comparison =
    center.compare(submissions.map(it => copy it.version.amounts), ingredients, recipe.main)
  chosen_id = comparison.center.map(position => copy submissions[position].cook_id)

  surveyed = Survey { recipe, lineage, submissions, comparison }
  cooks = sources.map(source => Cook {
    id: source.id,
    name: source.name,
    teacher_id: lineage.teacher_of(source.id),
    is_me: source.id == my_id,
    version: surveyed.version_by(source.id),
  })

  Drift { details: recipe.details, ingredients, main: recipe.main, cooks, chosen_id }
}

fn Survey.version_by(self, cook_id: Str) -> ScaledVersion? {
  position = try @submissions.find_where(it => it.cook_id == cook_id)
  version = @submissions[position].version
  ScaledVersion {
    portions: @recipe.ingredients.map(name => @portion(version, name)),
    story: version.story,
    total: @comparison.total_in(position, @recipe.details.batch),
    rank: @comparison.rank_of(position),
    inheritance: @inheritance(cook_id, version),
  }
}

fn Survey.portion(self, version: Version, ingredient: Str) -> Portion {
  reported = Grams.units(tenths(version.amounts, ingredient))
  main = Grams.units(tenths(version.amounts, @recipe.main))
  Portion { ingredient, reported, scaled: grams.scale(reported, main, @recipe.details.batch) }
}

// Looks up the chain from `person_id`, past any teachers who have no version.
fn Survey.nearest_reporter(self, person_id: Str) -> read Submission? {
  from self

  var current = person_id
  while @lineage.teacher_of(current) is some(teacher_id) {
    if @submissions.first_where(it => it.cook_id == teacher_id) is some(found) { return found }
    current = teacher_id
  }

  none
}

fn Survey.inheritance(self, cook_id: Str, version: Version) -> Inheritance? {
  teacher = try @nearest_reporter(cook_id)
  Recipe { ingredients, main, details, .. } = @recipe
  Inheritance {
    since: teacher.cook_name,
    changes: changes.between(
      teacher.version.amounts, version.amounts, ingredients, main, details.batch,
    ),
  }
}
