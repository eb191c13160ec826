// Starting, listing, changing and deleting recipes.
import calls { Edit }
import server/backend { Tx, User }
import ../share/details { Details }
import ../share/direction { isolated }
import ../share/limits { max_ingredients }
import ../share/names { IngredientName, PersonName, check_not_blank, is_same_name, looks_blank }
import ./access
import ./access { Viewer }
import ./account
import ./family
import ./state { Person, Recipe, State }

pub data Summary {
  key id: Text,
  details: Details,
  is_organizer: Bool,
  version_count: Int,
  has_my_version: Bool,
  is_closed: Bool,
  may_delete: Bool,
}

// The newest comes first.
export query mine(user: User, db: State) -> List<Summary> {
  access.viewers(db, user).map(viewer => summarize(db, viewer)).reversed()
}

export query summary(user: User, db: State, id: Text) -> Summary {
  summarize(db, access.viewer(db, user, id))
}

fn summarize(db: State, viewer: Viewer) -> Summary {
  recipe = viewer.recipe(db)
  Summary {
    id: viewer.recipe_id(),
    details: recipe.details,
    is_closed: recipe.is_closed,
    is_organizer: viewer.is_organizer(),
    may_delete: viewer.may_delete(db, recipe),
    version_count: db.version_count(viewer.reader),
    has_my_version: viewer.own_version(db) is not none,
  }
}

// What the form for a new recipe holds. It asks for the organizer's `name` only if their account's
// is blank, as earlier releases allowed.
pub data NewRecipe {
  details: Details,
  ingredients: List<IngredientName>,
  main: Text,
  name: PersonName? = none,
}

// Makes the user the organizer of a new recipe, and returns its id.
export mutation start(user: User, edit db: State, edit tx: Tx, new_recipe: NewRecipe) -> Text {
  NewRecipe { details, ingredients, main, .. } = new_recipe
  access.check_has_room_for_recipe(db, user)
  check_new_names(details, none, field_prefix: "details.")
  check_list(ingredients)
  main_ingredient = ingredients.first_where(name => name == main)
    else fail calls.invalid("Pick the main ingredient from your list.", field: "main")

  (id, person_id) = (tx.new_id(), tx.new_id())
  recipe = Recipe { details, ingredients, main: main_ingredient, invitation_code: tx.new_id() }
  db.start_recipe(user, id, recipe, person_id)
  viewer = access.viewer(db, user, id)
  name = new_recipe.name else account.name_of(db, user.id)
  family.add_person(edit db, viewer, person_id, Person {
    name,
    account_id: user.id,
    added_by: user.id,
  })

  id
}

// A name that stays as it was isn't checked. An earlier release may have saved a blank one, and
// that mustn't stop a change to the other details.
fn check_new_names(now: Details, was: Details?, field_prefix: Str = "") {
  if now.dish != was?.dish {
    check_not_blank(now.dish, :dish, field: "{field_prefix}dish")
  }

  if now.grandma != was?.grandma {
    check_not_blank(now.grandma, :person, field: "{field_prefix}grandma")
  }
}

fn check_list(ingredients: [IngredientName]) {
  claim if succeeds { ingredients.all_distinct(name => name) }
  claim if succeeds { ingredients.all(name => not looks_blank(name)) }

  if not (2 <= ingredients.size <= max_ingredients) {
    fail calls.invalid("List from 2 to {max_ingredients} ingredients.", field: "ingredients")
  }

  for i, name in ingredients {
    check_not_blank(name, :ingredient, field: "ingredients")
    if ingredients[..i].any(earlier => is_same_name(earlier, name)) {
      fail calls.invalid("“{isolated(name)}” is on the list twice.", field: "ingredients")
    }
  }
}

export mutation change_details(
  user: User,
  edit db: State,
  id: Text,
  change: Edit<Details>,
) -> Details {
  viewer = access.organizer(db, user, id)
  recipe = viewer.recipe(db)
  details = change.over(recipe.details)
  check_new_names(details, recipe.details)
  db.put_recipe(viewer.reader, Recipe { ..recipe, details })
  details
}

// Once anyone else has joined, the recipe is the family's, and it stays.
export mutation delete(user: User, edit db: State, id: Text) {
  viewer = access.organizer(db, user, id)
  if not viewer.is_alone(db) {
    fail calls.invalid("Other people have joined this recipe, so it can't be deleted.")
  }

  _ = viewer.open_recipe(db)
  db.remove_version(viewer.reader, user.id)
  db.remove_member(viewer.reader, user.id)
  db.remove_recipe(viewer.reader)
}
