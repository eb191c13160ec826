// Looks through the saved rows for names that a reader can't tell apart. rules.stet only sees a
// name as it's given, and so misses one that an upgrade made or that another release saved.
part of state

// This doesn't refuse to start, since earlier releases allowed some of these pairs, and one
// family's mustn't keep all the others out. It reads every recipe, so it returns nothing and logs
// no name.
pub fn State.log_namesakes(self) {
  for recipe_id in @recipes.all().keys() {
    reader = private_rows.read_as(recipe_id)
    people = @people_in(reader)
    ids = people.keys()
    for (first, second) in repeats(people.values().map(person => Text(person.name))) {
      Log.line(
        "recipe {recipe_id} has two relatives with the same name, {ids[first]} and {ids[second]}"
      )
    }

    recipe = @recipe(reader) else panic("a recipe is its own family's")
    for (first, second) in repeats(recipe.ingredients.map(name => Text(name))) {
      Log.line(
        "recipe {recipe_id} has two ingredients with the same name, numbers {first + 1} and {second + 1}"
      )
    }
  }
}
