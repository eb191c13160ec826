// Closing the reporting, so that the chosen recipe holds still while the family shops and cooks.
import calls { Seen }
import server/backend { User }
import ../share/servings { Headcount, Yield }
import ../share/steps { Steps }
import ../share/survey { Drift, Portion }
import ./access
import ./access { Viewer }
import ./drift
import ./state { Recipe, State }

// The chosen recipe, as an organizer saw it when they closed the reporting. It leaves out the names
// and the guests, which can still change afterward. `helping` is in lowest terms, since an estimate
// can come to the same from other figures.
pub data Choice {
  cook_id: Text,
  main: Text,
  portions: List<Portion>,
  story: Text,
  steps: Steps,
  servings: Headcount?,
  helping: Yield?,
}

// Returns none if nobody has reported.
fn choice_in(surveyed: Drift) -> Choice? {
  cook = try surveyed.cooks.first_where(it => it.id == surveyed.chosen_id)
  version = try cook.version
  Choice {
    cook_id: cook.id,
    main: surveyed.main,
    portions: version.portions,
    story: version.story,
    steps: version.steps,
    servings: version.servings,
    helping: surveyed.helping?.basis.in_lowest_terms(),
  }
}

// Whether this is just what its cook has saved.
spec fn Choice.is_saved_in(self, db: State, id: Str) -> Bool {
  db.recipe_row(id) is some(recipe)
    and db.person_row(id, @cook_id)?.account_id is some(cook)
    and db.version_row(id, cook) is some(version)
    and @main == recipe.main
    and drift.are_portions_of(@portions, version.amounts, recipe)
    and @story == version.story
    and @steps == version.steps
    and @servings == version.servings
}

export mutation close(user: User, edit db: State, id: Text, seen: Seen<Choice>) {
  claim if succeeds and (old db).is_valid() { seen.value.is_saved_in(old db, id) }

  viewer = access.organizer(db, user, id)
  current = choice_in(drift.seen_by(db, viewer))
    else fail calls.invalid("Nobody has reported a version yet.")
  seen.check_unchanged(
    current,
    message: "The chosen recipe has just changed. Look it over, and then close again.",
  )
  set_closed(edit db, viewer, true)
}

export mutation reopen(user: User, edit db: State, id: Text) {
  set_closed(edit db, access.organizer(db, user, id), false)
}

fn set_closed(edit db: State, viewer: Viewer, is_closed: Bool) {
  claim if (old db).is_valid() { db.is_valid() }
  claim if succeeds { db.differs_only_in_access(old db, viewer.recipe_id()) }

  recipe = viewer.recipe(db)
  if recipe.is_closed != is_closed { viewer.save_recipe(edit db, Recipe { ..recipe, is_closed }) }
}
