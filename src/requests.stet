// A cook asks for an ingredient that the list lacks, and an organizer adds it or turns it down.
import calls
import server/backend { User }
import ../share/limits { max_ingredients }
import ../share/names { IngredientName, is_same_name }
import ./access
import ./ingredients
import ./state { State }

pub data Request { key ingredient: IngredientName, asked_by: Text }

export query list(user: User, db: State, id: Text) -> List<Request> {
  viewer = access.viewer(db, user, id)
  people = db.people_in(viewer.reader)
  db.requests_in(viewer.reader).map(request => Request {
    ingredient: request.ingredient,
    asked_by: people.get(request.person_id)?.name else "Someone",
  })
}

// Asking for what someone has already asked for changes nothing.
export mutation ask(user: User, edit db: State, id: Text, name: IngredientName) {
  viewer = access.viewer(db, user, id)
  ingredients.check_can_list(viewer.recipe(db), name)
  waiting = db.requests_in(viewer.reader)
  if waiting.any(request => is_same_name(request.ingredient, name)) { return }
  if waiting.size >= max_ingredients {
    fail calls.invalid("Too many ingredients are waiting. Ask an organizer to go through them.")
  }

  db.insert_request(viewer.reader, state.Request { ingredient: name, person_id: viewer.person_id })
}

export mutation decline(user: User, edit db: State, id: Text, name: Text) {
  viewer = access.organizer(db, user, id)
  db.remove_request(viewer.reader, name)
}
