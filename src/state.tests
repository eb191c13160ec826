// These tests break each rule on purpose. The mutations never do, so nothing else would notice if a
// rule were weakened or removed.
import ../share/grams { Amount }
import ./lineage { lineage_of }
import ./plan { plan_of }

fn sample_recipe() -> Recipe {
  Recipe {
    details: Details { dish: "Dumplings", grandma: "Oma", party_on: none },
    ingredients: ["Flour", "Water", "Salt"],
    main: "Flour",
    invitation_code: "secret",
  }
}

// Ann organizes the recipe "r", and Bo is a relative who learned from Rosa, who has no account.
// Only Bo has a version.
fn sample_state() -> State {
  var sample = State {}
  sample.recipes.insert("r", Private("r", sample_recipe()))
  seat(edit sample, "ann", :organizer)
  seat(edit sample, "bo", :relative)
  sample.people.put(("r", "rosa"), Person { name: "Rosa", account_id: none, added_by: "ann" })
  sample.lineages.put("r", lineage_of([("bo", "rosa")]))
  put_version(edit sample, "bo", [("Flour", 500), ("Water", 200)])
  sample
}

fn put_version(edit db: State, cook: Str, lines: [(Text, Amount)]) {
  version = Version { id: cook, amounts: Map.of(lines, line => line), story: "" }
  db.versions.put(("r", cook), Private("r", version))
}

// Their place in the tree has the same id as their account.
fn seat(edit db: State, id: Str, role: Role) {
  db.members.put(("r", id), Member { role, person_id: id })
  db.people.put(("r", id), Person {
    name: PersonName.of(id) else never,
    account_id: id,
    added_by: id,
  })
}

// Returns the name of the rule that stops `user_id` from making this edit, if any does.
fn broken_rule(user_id: Str, before: State = sample_state(), make_edit: fn(edit State)) -> Text? {
  var after = copy before, tx = saved_state.fake_tx(user_id, Moment.epoch())
  make_edit(edit after)
  saved_state.run_rules(before, after, edit tx)
  tx.broken_rule.map(error => "{error.text()}")
}

fn put_recipe(edit db: State, recipe: Recipe) { db.recipes.put("r", Private("r", recipe)) }

test "nobody names someone else's account" {
  expect broken_rule("ann", db => db.names.put("ann", "Ann")) is none
  expect broken_rule("bo", db => db.names.put("ann", "Ann"))
    == "nobody names someone else's account"
}

test "only an organizer changes a recipe" {
  changed = Recipe { ..sample_recipe(), ingredients: ["Flour", "Water", "Salt", "Egg"] }
  expect broken_rule("ann", db => put_recipe(edit db, changed)) is none
  expect broken_rule(each("bo", "mal"), db => put_recipe(edit db, changed))
    == "only an organizer changes a recipe"
}

test "nobody takes or renames someone else's place" {
  rule = "nobody takes or renames someone else's place"
  bo = Person { name: "Bobby", account_id: "bo", added_by: "bo" }
  expect broken_rule("bo", db => db.people.put(("r", "bo"), bo)) is none
  expect broken_rule("ann", db => db.people.put(("r", each("bo", "rosa")), bo)) == rule
  expect broken_rule("ann", db => db.people.put(("r", "bo"), Person { ..bo, account_id: "ann" }))
    == rule
}

fn free_bo(edit db: State) {
  db.members.remove(("r", "bo"))
  db.people.put(("r", "bo"), Person { name: "bo", account_id: none, added_by: "bo" })
}

test "only an organizer frees a name, and only of someone who was removed and has no version" {
  (who, role, has_version) = (each("ann", "cy", "mal"), each(Role.all), each(true, false))
  var before = sample_state()
  seat(edit before, "cy", :relative)
  set_role(edit before, "bo", role)
  if not has_version { before.versions.remove(("r", "bo")) }

  is_fair = who == "ann" and role == :removed and not has_version
  expect (broken_rule(who, before, db => free_bo(edit db)) is none) == is_fair
  if not is_fair {
    expect broken_rule(who, before, db => {
      db.people.put(("r", "bo"), Person { name: "bo", account_id: none, added_by: "bo" })
    })
      is some(
        "nobody takes or renames someone else's place"
          | "only the family changes a tree or its versions"
      )
  }
}

test "freeing a name doesn't rename it, erase it, hand it on or change its teacher" {
  rule = "nobody takes or renames someone else's place"
  var removed = sample_state()
  set_role(edit removed, "bo", :removed)
  removed.versions.remove(("r", "bo"))
  handed_on = Person { name: "bo", account_id: "ann", added_by: "bo" }
  for place in [place_for(none), handed_on] {
    expect broken_rule("ann", removed, db => {
      free_bo(edit db)
      db.people.put(("r", "bo"), place)
    }) == rule
  }

  expect broken_rule("ann", removed, db => {
    free_bo(edit db)
    db.people.remove(("r", "bo"))
  }) == rule

  expect broken_rule("ann", removed, db => {
    free_bo(edit db)
    db.lineages.put("r", lineage_of([]))
  }) == "only a cook says whom they learned from"
}

test "only a cook says whom they learned from" {
  rule = "only a cook says whom they learned from"
  changed = each(lineage_of([("bo", "ann")]), lineage_of([]))
  expect broken_rule("bo", db => db.lineages.put("r", changed)) is none
  expect broken_rule("ann", db => db.lineages.put("r", changed)) == rule
  expect broken_rule("bo", db => db.lineages.put("r", lineage_of([("ann", "rosa")]))) == rule
}

test "only its cook changes a version" {
  rule = "only its cook changes a version"
  expect broken_rule("bo", db => put_version(edit db, "bo", [("Flour", 400)])) is none
  expect broken_rule("ann", db => put_version(edit db, "bo", [("Flour", 400)])) == rule
  expect broken_rule("bo", db => put_version(edit db, "ann", [("Flour", 400)])) == rule
  expect broken_rule("ann", db => db.versions.remove(("r", "bo"))) == rule
}

test "only its cook changes a method or servings, and not while reporting is closed" {
  var db = sample_state()
  was = db.version(private_rows.read_as("r"), "bo") else never
  changed = Private("r", each(Version { ..was, steps: ["Boil."] }, Version { ..was, servings: 4 }))
  expect broken_rule("bo", db, it => it.versions.put(("r", "bo"), changed)) is none
  expect broken_rule("ann", db, it => it.versions.put(("r", "bo"), changed))
    == "only its cook changes a version"

  put_recipe(edit db, Recipe { ..sample_recipe(), is_closed: true })
  expect broken_rule("bo", db, it => it.versions.put(("r", "bo"), changed))
    == "a closed recipe's choice doesn't change"
}

test "a version has the main ingredient, and only listed ones" {
  rule = "a version has the main ingredient, and only listed ones"
  expect broken_rule("bo", db => put_version(edit db, "bo", [("Water", 400)])) == rule
  expect broken_rule("bo", db => put_version(edit db, "bo", [("Flour", 0)])) == rule
  expect broken_rule("bo", db => put_version(edit db, "bo", [("Flour", 400), ("Rum", 9)])) == rule
}

test "a change to a recipe leaves its versions whole" {
  rule = "a change to a recipe leaves its versions whole"
  expect broken_rule("ann", db => put_recipe(edit db, Recipe { ..sample_recipe(), main: "Water" }))
    is none
  expect broken_rule("ann", db => put_recipe(edit db, Recipe { ..sample_recipe(), main: "Salt" }))
    == rule
  renamed = Recipe { ..sample_recipe(), ingredients: ["Flour", "Milk", "Salt"] }
  expect broken_rule("ann", db => put_recipe(edit db, renamed)) == rule
  expect broken_rule("ann", db => db.recipes.remove("r")) == rule
}

test "a closed recipe's choice doesn't change" {
  rule = "a closed recipe's choice doesn't change"
  recipe = Recipe { ..sample_recipe(), is_closed: true }
  var closed = sample_state()
  put_recipe(edit closed, recipe)

  expect broken_rule("ann", closed, db => put_recipe(edit db, sample_recipe())) is none
  expect broken_rule("ann", closed, db => put_version(edit db, "ann", [("Flour", 400)])) == rule
  expect broken_rule("bo", closed, db => db.versions.remove(("r", "bo"))) == rule
  expect broken_rule("ann", closed, db => put_recipe(edit db, Recipe { ..recipe, main: "Water" }))
    == rule
}

test "nobody can free, double or move the place of a closed recipe's cook" {
  var closed = sample_state()
  put_recipe(edit closed, Recipe { ..sample_recipe(), is_closed: true })
  who = each("ann", "bo")
  expect broken_rule(who, closed, db => db.people.put(("r", "bo"), place_for(none))) is not none
  expect broken_rule(who, closed, db => db.people.put(("r", "rosa"), place_for("bo"))) is not none
  expect broken_rule(who, closed, db => {
    db.people.put(("r", "bo"), Person { ..place_for(none), name: "Rosa" })
    db.people.put(("r", "rosa"), place_for("bo"))
    db.members.put(("r", "bo"), Member { role: :relative, person_id: "rosa" })
  }) is not none
}

fn set_role(edit db: State, id: Str, role: Role) {
  db.members.put(("r", id), Member { role, person_id: id })
}

test "only another organizer changes someone's role" {
  rule = "only another organizer changes someone's role"
  expect broken_rule("ann", db => set_role(edit db, "bo", each(:organizer, :removed))) is none
  expect broken_rule("cy", db => seat(edit db, "cy", :relative)) is none
  expect broken_rule(each("bo", "cy"), db => set_role(edit db, "bo", :organizer)) == rule
  expect broken_rule(each("ann", "cy"), db => set_role(edit db, "cy", :organizer)) == rule
  expect broken_rule(each("ann", "bo"), db => db.members.remove(("r", "ann"))) == rule

  var removed = sample_state()
  set_role(edit removed, "bo", :removed)
  expect broken_rule("bo", removed, db => set_role(edit db, "bo", :relative)) == rule
  expect broken_rule("bo", removed, db => db.members.remove(("r", "bo"))) == rule
}

test "every recipe has an organizer" {
  expect broken_rule("ann", State {}, db => put_recipe(edit db, sample_recipe()))
    == "every recipe has an organizer"
}

test "only the family changes a tree or its versions" {
  rule = "only the family changes a tree or its versions"
  var removed = sample_state()
  set_role(edit removed, "bo", :removed)
  who = each("bo", "mal")
  expect broken_rule(who, removed, db => put_version(edit db, who, [("Flour", 400)])) == rule
  expect broken_rule(who, removed, db => db.people.remove(("r", "rosa"))) == rule
  expect broken_rule(who, removed, db => db.lineages.remove("r")) == rule
  request = Request { ingredient: "Rum", person_id: who }
  expect broken_rule(who, removed, db => db.requests.put(("r", "Rum"), request)) == rule
}

// ## Withdrawn versions

const keeping_rule =
  "a withdrawn version is kept as it was, until its cook has a version or is no longer a member"

fn bos_version() -> Version {
  sample_state().version(private_rows.read_as("r"), "bo") else never
}

fn keep_for(edit db: State, cook: Str, version: Version) {
  db.withdrawals.put(("r", cook), Private("r", Withdrawal { id: "w", version }))
}

fn withdraw_bo(edit db: State, kept: Version = bos_version()) {
  db.versions.remove(("r", "bo"))
  keep_for(edit db, "bo", kept)
}

fn withdrawn_state() -> State {
  var withdrawn = sample_state()
  withdraw_bo(edit withdrawn)
  withdrawn
}

test "what's kept is just the version that its cook withdrew" {
  was = bos_version()
  altered = each(Version { ..was, id: "0" }, Version { ..was, steps: ["Boil."] })
  expect broken_rule("bo", db => withdraw_bo(edit db)) is none
  expect broken_rule("bo", db => withdraw_bo(edit db, altered)) == keeping_rule
  expect broken_rule("ann", db => keep_for(edit db, each("ann", "bo"), was)) == keeping_rule
  expect broken_rule("bo", withdrawn_state(), db => keep_for(edit db, "bo", altered))
    == keeping_rule
}

test "a withdrawn version stays through its cook's removal, and nobody just deletes it" {
  expect broken_rule("ann", withdrawn_state(), db => set_role(edit db, "bo", :removed)) is none
  expect broken_rule(each("ann", "bo"), withdrawn_state(), db => db.withdrawals.remove(("r", "bo")))
    == keeping_rule
}

test "a withdrawn version goes when its cook saves another or leaves, or their name is freed" {
  rule = "a withdrawn version is kept only for a member who has no other"
  expect broken_rule("bo", db => keep_for(edit db, "bo", bos_version())) == rule

  (ending, is_deleted) = (each("saving", "leaving", "freeing"), each(true, false))
  var before = withdrawn_state()
  if ending == "freeing" { set_role(edit before, "bo", :removed) }
  broken = broken_rule(if ending == "freeing" { "ann" } else { "bo" }, before, db => {
    match ending {
      "saving" => put_version(edit db, "bo", [("Flour", 400)])
      "leaving" => leave(edit db, "bo")
      else => free_bo(edit db)
    }

    if is_deleted { db.withdrawals.remove(("r", "bo")) }
  })

  expect broken == if is_deleted { none } else { some(rule) }
}

// ## The party

// Ann has set 40 guests, and Bo, who has no version, has offered to cook for 25.
fn planned_state() -> State {
  var planned = sample_state()
  planned.versions.remove(("r", "bo"))
  seat(edit planned, "cy", :relative)
  planned.plans.put("r", plan_of(40, [("bo", 25)]))
  planned
}

fn broken_by_plan(user_id: Str, planned: Plan) -> Text? {
  broken_rule(user_id, planned_state(), db => db.plans.put("r", planned))
}

test "only an organizer sets the guests" {
  rule = "only an organizer sets the guests"
  changed = each(plan_of(30, [("bo", 25)]), Plan())
  expect broken_by_plan("ann", changed) is none
  expect broken_by_plan(each("bo", "mal"), changed) == rule
  expect broken_rule("bo", planned_state(), db => db.plans.remove("r")) == rule
  expect broken_rule("bo", db => db.plans.put("r", plan_of(40))) == rule
}

test "an offer is its cook's, and only an organizer cancels another's" {
  rule = "an offer is its cook's, and only an organizer cancels another's"
  (who, changed) = (each("ann", "bo", "cy", "mal"), plan_of(40, [("bo", each(24, 26))]))
  expect broken_by_plan(who, changed) == if who == "bo" { none } else { some(rule) }
  expect broken_by_plan(who, plan_of(40, [("bo", 25), ("cy", 5)]))
    == if who == "cy" { none } else { some(rule) }
  expect broken_by_plan(who, plan_of(40)) == if who is "ann" | "bo" { none } else { some(rule) }
}

test "every offer is by someone in the family" {
  rule = "every offer is by someone in the family"
  expect broken_by_plan("mal", plan_of(40, [("bo", 25), ("mal", 5)])) == rule
  expect broken_rule("ann", planned_state(), db => set_role(edit db, "bo", :removed)) == rule
  expect broken_rule("bo", planned_state(), db => leave(edit db, "bo")) == rule
  expect broken_rule("bo", planned_state(), db => {
    leave(edit db, "bo")
    db.plans.put("r", plan_of(40))
  }) is none
}

// ## Limits

const limit_rule = "no account or recipe grows past its limit"

test "an account is in at most 200 recipes, counting those that it was removed from" {
  (others, role) = (each(199, 200), each(Role.all))
  var busy = sample_state()
  for number in 0..others {
    busy.members.put(("{number}", "cy"), Member { role, person_id: "cy" })
  }

  joining = broken_rule("cy", busy, db => seat(edit db, "cy", :relative))
  expect if others < 200 { joining is none } else { joining == limit_rule }
}

test "an account that's over the limit keeps the recipes that it has" {
  var busy = sample_state()
  for number in 0..300 {
    busy.members.put(("{number}", "bo"), Member { role: :relative, person_id: "bo" })
  }

  expect broken_rule("ann", busy, db => set_role(edit db, "bo", :organizer)) is none
}

test "a tree has at most 100 people" {
  expect broken_rule("bo", db => add_cousins(edit db, 97)) is none
  expect broken_rule("bo", db => add_cousins(edit db, 98)) == limit_rule
}

fn add_cousins(edit db: State, count: Int) {
  for number in 0..count {
    db.people.put(("r", "{number}"), Person { ..place_for(none), name: "Cousin {number}" })
  }
}

test "a recipe has at most 30 requests" {
  expect broken_rule("bo", db => ask_for_spices(edit db, 30)) is none
  expect broken_rule("bo", db => ask_for_spices(edit db, 31)) == limit_rule
}

fn ask_for_spices(edit db: State, count: Int) {
  for number in 0..count {
    name: IngredientName = "Spice {number}"
    db.requests.put(("r", name), Request { ingredient: name, person_id: "bo" })
  }
}

// ## How the rows agree with each other

fn place_for(account_id: Text?) -> Person { Person { name: "Bobby", account_id, added_by: "bo" } }

test "a member has exactly one place in the tree" {
  rule = "a member has exactly one place in the tree"
  expect broken_rule("cy", db => set_role(edit db, "cy", :relative)) == rule
  elsewhere = Member { role: :organizer, person_id: each("ann", "rosa", "nobody") }
  expect broken_rule("ann", db => db.members.put(("r", "bo"), elsewhere)) == rule
}

test "a member who leaves gives up their place" {
  var withdrawn = sample_state()
  withdrawn.versions.remove(("r", "bo"))
  expect broken_rule("bo", withdrawn, db => db.members.remove(("r", "bo")))
    == "a member has exactly one place in the tree"
  expect broken_rule("bo", withdrawn, db => leave(edit db, "bo")) is none
}

fn leave(edit db: State, id: Str) {
  db.members.remove(("r", id))
  db.people.put(("r", id), place_for(none))
}

test "no change to the tree frees or doubles a member's place" {
  rule = "a member has exactly one place in the tree"
  expect broken_rule("bo", db => db.people.put(("r", "bo"), place_for(none))) == rule
  expect broken_rule("bo", db => db.people.put(("r", each("rosa", "new")), place_for("bo"))) == rule
  expect broken_rule("ann", db => db.people.remove(("r", "ann"))) == rule
}

test "a cook stays a member" {
  expect broken_rule("bo", db => leave(edit db, "bo")) == "every cook is a member"
}

test "only a member has a version" {
  var withdrawn = sample_state()
  withdrawn.versions.remove(("r", "bo"))
  expect broken_rule("bo", withdrawn, db => {
    put_version(edit db, "bo", [("Flour", 400)])
    leave(edit db, "bo")
  }) == "every cook is a member"
}

test "every teacher and student is in the tree" {
  rule = "every teacher and student is in the tree"
  expect broken_rule("bo", db => db.lineages.put("r", lineage_of([("bo", grandma_id)]))) is none
  expect broken_rule("bo", db => db.lineages.put("r", lineage_of([("bo", "nobody")]))) == rule
  stray = lineage_of([("bo", "rosa"), (each("nobody", grandma_id), "ann")])
  expect broken_rule("bo", db => db.lineages.put("r", stray)) == rule
}

test "a teacher or a student stays in the tree" {
  var taught = sample_state()
  taught.lineages.put("r", lineage_of([each(("bo", "rosa"), ("rosa", "bo"))]))
  expect broken_rule("ann", taught, db => db.people.remove(("r", "rosa")))
    == "every teacher and student is in the tree"
}

test "an ingredient is listed only once" {
  twice = Recipe { ..sample_recipe(), ingredients: ["Flour", "Water", "Water"] }
  expect broken_rule("ann", db => put_recipe(edit db, twice))
    == "a recipe is its own family's, and lists an ingredient only once"
  alike = Recipe { ..sample_recipe(), ingredients: ["Flour", "Water", " FLOUR"] }
  expect broken_rule("ann", db => put_recipe(edit db, alike))
    == "two ingredients don't have the same name"
}

test "two people in a tree don't have the same name" {
  rule = "two people in a tree don't have the same name"
  namesake = Person { name: each("Rosa", "ROSA "), account_id: none, added_by: "bo" }
  expect broken_rule("bo", db => db.people.put(("r", "rosa"), namesake)) is none
  expect broken_rule("bo", db => db.people.put(("r", "new"), namesake)) == rule
  expect broken_rule("bo", db => db.people.put(("r", "bo"), Person {
    ..namesake,
    account_id: "bo",
  })) == rule
}

test "a family that already has two names alike can carry on" {
  recipe = Recipe { ..sample_recipe(), ingredients: ["Flour", "Water", "WATER"] }
  namesake = Person { name: "ROSA", account_id: none, added_by: "bo" }
  var doubled = sample_state()
  put_recipe(edit doubled, recipe)
  doubled.people.put(("r", "twin"), namesake)

  expect broken_rule("ann", doubled, db => {
    put_recipe(edit db, Recipe { ..recipe, ingredients: recipe.ingredients + ["Egg"] })
  }) is none

  expect broken_rule("cy", doubled, db => {
    db.members.put(("r", "cy"), Member { role: :relative, person_id: "twin" })
    db.people.put(("r", "twin"), Person { ..namesake, account_id: "cy" })
  }) is none
}

const unseen = "\u{200b}"

test "nothing is given a blank name" {
  (rule, recipe) = ("nothing is given a blank name", sample_recipe())
  expect broken_rule("ann", db => db.names.put("ann", unseen)) == rule
  expect broken_rule("ann", db => db.people.put(("r", each("rosa", "new")), Person {
    ..place_for(none),
    name: unseen,
  })) == rule

  expect broken_rule("ann", db => db.requests.put(("r", unseen), Request {
    ingredient: unseen,
    person_id: "ann",
  })) == rule

  for changed in [
    Recipe { ..recipe, details: Details { ..recipe.details, dish: unseen } },
    Recipe { ..recipe, details: Details { ..recipe.details, grandma: unseen } },
    Recipe { ..recipe, ingredients: recipe.ingredients + [unseen] },
  ] {
    expect broken_rule("ann", db => put_recipe(edit db, changed)) == rule
  }
}

type Leftover = person | request | lineage | plan

fn leave_behind(edit db: State, leftover: Leftover) {
  match leftover {
    :person => db.people.put(("r", "rosa"), place_for(none))
    :request => db.requests.put(("r", "Rum"), Request { ingredient: "Rum", person_id: "ann" })
    :lineage => db.lineages.put("r", Lineage())
    :plan => db.plans.put("r", plan_of(40))
  }
}

test "nothing is left of a deleted recipe" {
  leftover = each(Leftover.all)
  var alone = State {}
  put_recipe(edit alone, sample_recipe())
  seat(edit alone, "ann", :organizer)
  expect broken_rule("ann", alone, db => delete_recipe(edit db)) is none
  expect broken_rule("ann", alone, db => {
    delete_recipe(edit db)
    leave_behind(edit db, leftover)
  }) == "nothing is left of a deleted recipe"

  leave_behind(edit alone, leftover)
  expect broken_rule("ann", alone, db => delete_recipe(edit db))
    == "nothing is left of a deleted recipe"
}

fn delete_recipe(edit db: State) {
  db.recipes.remove("r")
  db.members.remove(("r", "ann"))
  db.people.remove(("r", "ann"))
}

test "a recipe isn't saved as another family's" {
  var withdrawn = sample_state()
  withdrawn.versions.remove(("r", "bo"))
  expect broken_rule("ann", withdrawn, db => db.recipes.put("r", Private("other", sample_recipe())))
    == "a recipe is its own family's, and lists an ingredient only once"
}
