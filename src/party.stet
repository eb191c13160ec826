// Closing the reporting, so that the chosen recipe holds still while the family shops and cooks.
import calls { Seen }
import server/backend { User }
import ./access
import ./access { Viewer }
import ./drift
import ./drift { Drift, Portion }
import ./state { Recipe, State }

// The chosen recipe, as an organizer saw it when they closed the reporting.
pub data Choice { cook_id: Text, portions: List<Portion> }

// Returns none if nobody has reported.
fn choice_in(surveyed: Drift) -> Choice? {
  cook = try surveyed.cooks.first_where(it => it.id == surveyed.chosen_id)
  Choice { cook_id: cook.id, portions: try cook.version?.portions }
}

export mutation close(user: User, edit db: State, id: Text, seen: Seen<Choice>) {
  viewer = access.organizer(db, user, id)
  current = choice_in(drift.seen_by(db, viewer))
    else fail calls.invalid("Nobody has reported a version yet.")
  seen.check_unchanged(
    current,
    message: "The chosen recipe has just changed. Look it over, and then close again.",
  )
  set_closed(edit db, viewer, true)
}

export mutation reopen(user: User, edit db: State, id: Text) {
  set_closed(edit db, access.organizer(db, user, id), false)
}

fn set_closed(edit db: State, viewer: Viewer, is_closed: Bool) {
  claim if (old db).is_valid() { db.is_valid() }

  recipe = viewer.recipe(db)
  if recipe.is_closed != is_closed { viewer.save_recipe(edit db, Recipe { ..recipe, is_closed }) }
}
