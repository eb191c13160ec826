// The organizer's list of ingredients. A version names its ingredients, so one that's in use can't
// be taken off the list or renamed, which would change what that cook reported.
import calls
import server/backend { User }
import ../share/direction { isolated }
import ../share/grams { Amounts, tenths }
import ../share/limits { max_ingredients }
import ../share/names { IngredientName, check_not_blank, is_same_name }
import ./access
import ./state { Recipe, State }

// `users` is how many versions have it.
pub data Ingredient {
  key name: Text,
  is_main: Bool,
  users: Int,
  may_remove: Bool,
  may_be_main: Bool,
}

export query list(user: User, db: State, id: Text) -> List<Ingredient> {
  viewer = access.organizer(db, user, id)
  (recipe, versions) = (viewer.recipe(db), db.versions_in(viewer.reader))
  recipe.ingredients.map(name => {
    users = versions.count(version => tenths(version.amounts, name) > 0)
    is_main = name == recipe.main
    Ingredient {
      name,
      is_main,
      users,
      may_remove: users == 0 and not is_main and recipe.ingredients.size > 2,
      may_be_main: users == versions.size and not is_main and not recipe.is_closed,
    }
  })
}

// The versions that are already in count it as zero, until their cooks say otherwise.
export mutation add(user: User, edit db: State, id: Text, name: IngredientName) {
  viewer = access.organizer(db, user, id)
  recipe = viewer.recipe(db)
  db.put_recipe(viewer.reader, with_added(recipe, name))
  if db.requests_in(viewer.reader).first_where(it => is_same_name(it.ingredient, name))
      is some(request) {
    db.remove_request(viewer.reader, request.ingredient)
  }
}

fn with_added(recipe: Recipe, name: IngredientName) -> Recipe {
  claim if succeeds { is_relisted(result, recipe, none) }

  check_can_list(recipe, name)
  Recipe { ..recipe, ingredients: recipe.ingredients + [name] }
}

pub fn check_can_list(recipe: Recipe, name: Str) {
  check_not_blank(name, :ingredient)
  if recipe.ingredients.first_where(listed => is_same_name(listed, name)) is some(listed) {
    fail calls.invalid("{isolated(listed)} is already on the list.", field: "name")
  }

  if recipe.ingredients.size >= max_ingredients {
    fail calls.invalid("The list is full. It has room for {max_ingredients} ingredients.")
  }
}

export mutation remove(user: User, edit db: State, id: Text, name: Text) {
  viewer = access.organizer(db, user, id)
  recipe = viewer.recipe(db)
  if name == recipe.main {
    fail calls.invalid("{isolated(name)} is the main ingredient, so it has to stay.")
  }

  if db.versions_in(viewer.reader).any(version => version.amounts.has(name)) {
    fail calls.invalid("Someone's version has {isolated(name)} in it, so it has to stay.")
  }

  db.put_recipe(viewer.reader, without(recipe, name))
}

fn without(recipe: Recipe, name: Str) -> Recipe {
  claim if succeeds { is_relisted(result, recipe, name) }
  claim every amounts: Amounts {
    if succeeds and recipe.allows(amounts) and not amounts.has(name) { result.allows(amounts) }
  }

  ingredients = recipe.ingredients.filter(listed => listed != name)
  if ingredients.size < 2 {
    fail calls.invalid("A recipe needs at least two ingredients.")
  }

  Recipe { ..recipe, ingredients }
}

export mutation make_main(user: User, edit db: State, id: Text, name: Text) {
  viewer = access.organizer(db, user, id)
  recipe = viewer.open_recipe(db)
  main = listed_as(recipe, name)
  if db.versions_in(viewer.reader).any(version => tenths(version.amounts, name) == 0) {
    fail calls.invalid(
      "Someone's version has no {isolated(name)}, so it couldn't be scaled by that."
    )
  }

  db.put_recipe(viewer.reader, Recipe { ..recipe, main })
}

// Puts an ingredient just before another, or else last.
export mutation move(user: User, edit db: State, id: Text, name: Text, before: Text?) {
  viewer = access.organizer(db, user, id)
  db.put_recipe(viewer.reader, with_moved(viewer.recipe(db), name, before))
}

fn with_moved(recipe: Recipe, name: Str, before: Str?) -> Recipe {
  claim if succeeds { is_relisted(result, recipe, none) }

  var ingredients = recipe.ingredients.filter(listed => listed != name)
  position = ingredients.find_where(listed => listed == before) else ingredients.size
  ingredients.insert(position, listed_as(recipe, name))
  Recipe { ..recipe, ingredients }
}

fn listed_as(recipe: Recipe, name: Str) -> IngredientName {
  recipe.ingredients.first_where(listed => listed == name)
    else fail calls.invalid("That ingredient is no longer on the list.")
}

// Only the list has changed. It has lost nothing but `removed`, and has gained no repeat.
spec fn is_relisted(now: Recipe, was: Recipe, removed: Str?) -> Bool {
  now.details == was.details
    and now.main == was.main
    and now.invitation_code == was.invitation_code
    and now.is_closed == was.is_closed
    and (every name in was.ingredients { name == removed or now.ingredients.has(name) })
    and if was.lists_each_once() { now.lists_each_once() }
}
