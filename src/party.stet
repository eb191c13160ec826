// Closing the reporting, so that the chosen recipe holds still while the family shops and cooks.
import calls { Seen }
import server/backend { User }
import ../share/choice { Choice, choice_in }
import ./access
import ./access { Viewer }
import ./drift
import ./state { Recipe, State }

// Whether it's just what its cook has saved.
spec fn is_saved_in(choice: Choice, db: State, id: Str) -> Bool {
  db.recipe_row(id) is some(recipe)
    and db.person_row(id, choice.cook_id)?.account_id is some(cook)
    and db.version_row(id, cook) is some(version)
    and choice.main == recipe.main
    and drift.are_portions_of(choice.portions, version.amounts, recipe)
    and choice.story == version.story
    and choice.steps == version.steps
    and choice.servings == version.servings
}

export mutation close(user: User, edit db: State, id: Text, seen: Seen<Choice>) {
  claim if succeeds and (old db).is_valid() { is_saved_in(seen.value, old db, id) }

  viewer = access.organizer(db, user, id)
  current = choice_in(drift.seen_by(db, viewer))
    else fail calls.invalid("Nobody has reported a version yet.")
  seen.check_unchanged(
    current,
    message: "The chosen recipe has just changed. Look it over, and then close again.",
  )
  set_closed(edit db, viewer, true)
}

export mutation reopen(user: User, edit db: State, id: Text) {
  set_closed(edit db, access.organizer(db, user, id), false)
}

fn set_closed(edit db: State, viewer: Viewer, is_closed: Bool) {
  claim if (old db).is_valid() { db.is_valid() }
  claim if succeeds { db.differs_only_in_access(old db, viewer.recipe_id()) }

  recipe = viewer.recipe(db)
  if recipe.is_closed != is_closed { db.put_recipe(viewer.reader, Recipe { ..recipe, is_closed }) }
}
