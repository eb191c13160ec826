// These tests break each rule on purpose. The mutations never do, so nothing else would notice if a
// rule were weakened or removed.

fn sample_recipe() -> Recipe {
  Recipe {
    details: Details { dish: "Dumplings", grandma: "Oma", party_on: none },
    ingredients: ["Flour", "Water", "Salt"],
    main: "Flour",
  }
}

// Ann organizes the recipe "r", and Bo is a relative.
fn sample_state() -> State {
  var sample = State {}
  sample.recipes.insert("r", Private("r", sample_recipe()))
  sample.members.insert(("r", "ann"), Member { role: :organizer })
  sample.members.insert(("r", "bo"), Member { role: :relative })
  sample
}

// Returns the name of the rule that stops `user_id` from making this edit, if any does.
fn broken_rule(user_id: Str, before: State = sample_state(), make_edit: fn(edit State)) -> Text? {
  var after = copy before, tx = saved_state.fake_tx(user_id, Moment.epoch())
  make_edit(edit after)
  saved_state.run_rules(before, after, edit tx)
  tx.broken_rule.map(error => "{error.text()}")
}

fn put_recipe(edit db: State, recipe: Recipe) { db.recipes.put("r", Private("r", recipe)) }

test "nobody names someone else's account" {
  expect broken_rule("ann", db => db.names.put("ann", "Ann")) is none
  expect broken_rule("bo", db => db.names.put("ann", "Ann"))
    == "nobody names someone else's account"
}

test "only an organizer changes a recipe" {
  changed = Recipe { ..sample_recipe(), ingredients: ["Flour", "Water", "Salt", "Egg"] }
  expect broken_rule("ann", db => put_recipe(edit db, changed)) is none
  expect broken_rule(each("bo", "mal"), db => put_recipe(edit db, changed))
    == "only an organizer changes a recipe"
}
