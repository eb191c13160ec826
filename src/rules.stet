// The rules that run after every change, whichever mutation made it. If one is broken, nothing is
// saved. `stet prove` shows that no mutation can break one that has a `proved require`.
part of state

pub State is saved_state.Stored {
  keeps_members = true
  keeps_jobs = true

  fn rules(before: State, after: State, edit tx: saved_state.Tx) {
    // A new table won't compile until it's listed here.
    State { names, recipes, members: memberships, versions, people, requests, lineages } = after
    user_id = copy tx.user_id

    own_name = names.all_changes(before.names, (account_id, _, _) => account_id == user_id)
    kept_names = tx.keeps_rule("nobody names someone else's account", own_name)
    proved require kept_names

    by_organizer = recipes.all_changes(before.recipes, (recipe_id, old_recipe, _) => {
      old_recipe is none or before.is_organizer(recipe_id, user_id)
    })

    kept_recipes = tx.keeps_rule("only an organizer changes a recipe", by_organizer)
    proved require kept_recipes

    fair_roles = memberships.all_changes(before.members, (key, was, now) => {
      if key.1 == user_id {
        is_own_move(was?.role, now?.role, before.recipes.has(key.0) and recipes.has(key.0))
      } else {
        was is not none and before.is_organizer(key.0, user_id)
      }
    })

    kept_roles = tx.keeps_rule("only another organizer changes someone's role", fair_roles)
    proved require kept_roles

    // Whoever starts a recipe, or takes the job from an organizer, is an organizer afterward.
    organized = recipes.all_changes(before.recipes, (recipe_id, old_recipe, _) => {
      old_recipe is not none or after.is_organizer(recipe_id, user_id)
    })
      and memberships.all_changes(before.members, (key, was, _) => {
        was?.role != :organizer or not recipes.has(key.0) or after.is_organizer(key.0, user_id)
      })

    kept_organizers = tx.keeps_rule("every recipe has an organizer", organized)
    proved require kept_organizers

    by_family = versions.all_changes(
      before.versions,
      (key, _, _) => before.is_family(key.0, user_id),
    )
      and requests.all_changes(before.requests, (key, _, _) => before.is_family(key.0, user_id))
      and lineages.all_changes(before.lineages, (id, _, _) => before.is_family(id, user_id))
      and people.all_changes(before.people, (key, _, _) => {
        before.is_family(key.0, user_id) or after.is_family(key.0, user_id)
      })

    kept_family = tx.keeps_rule("only the family changes a tree or its versions", by_family)
    proved require kept_family

    own_version = versions.all_changes(before.versions, (key, _, _) => key.1 == user_id)
    kept_versions = tx.keeps_rule("only its cook changes a version", own_version)
    proved require kept_versions

    // The choice depends only on the versions and on which ingredient is the main one.
    while_open = versions.all_changes(before.versions, (key, _, _) => {
      contents(before.recipes.get(key.0), private_rows.read_as(key.0))?.is_closed == false
    })
      and recipes.all_changes(before.recipes, (recipe_id, old_recipe, new_recipe) => {
        reader = private_rows.read_as(recipe_id)
        (was, now) = (contents(old_recipe, reader), contents(new_recipe, reader))
        was?.is_closed != true or now?.main == was?.main
      })

    kept_choice = tx.keeps_rule("a closed recipe's choice doesn't change", while_open)
    proved require kept_choice

    own_place = people.all_changes(before.people, (_, old_person, new_person) => {
      is_free_or_theirs(old_person, user_id) and is_free_or_theirs(new_person, user_id)
    })

    kept_places = tx.keeps_rule("nobody takes or renames someone else's place", own_place)
    proved require kept_places

    own_teacher = lineages.all_changes(before.lineages, (recipe_id, old_lineage, new_lineage) => {
      (was, now) = (old_lineage else Lineage(), new_lineage else Lineage())
      was.all_students(student => before.may_have_teacher(recipe_id, student, was, now, user_id))
        and now.all_students(
          student => before.may_have_teacher(recipe_id, student, was, now, user_id)
        )
    })

    kept_teachers = tx.keeps_rule("only a cook says whom they learned from", own_teacher)
    proved require kept_teachers
  }

  // These are true of all the rows, and a release tests them on the rows that it starts with.
  fn invariants(before: State, after: State, edit checks: saved_state.Checks) {
    State { recipes, versions, .. } = after

    new_versions_fit = versions.all_changes(before.versions, (key, _, stored) => {
      version = stored else return true
      recipes.get(key.0) is some(recipe) and fits(version, recipe, private_rows.read_as(key.0))
    })

    checks.guard_rule("a version has the main ingredient, and only listed ones", new_versions_fit)

    old_versions_fit = recipes.all_changes(before.recipes, (recipe_id, _, stored) => {
      versions.all().under(recipe_id).values().all(version => {
        stored is some(recipe) and fits(version, recipe, private_rows.read_as(recipe_id))
      })
    })

    checks.guard_rule("a change to a recipe leaves its versions whole", old_versions_fit)
  }
}

fn State.is_organizer(self, recipe_id: Str, account_id: Str) -> Bool {
  @members.get((recipe_id, account_id))?.role == :organizer
}

fn State.is_family(self, recipe_id: Str, account_id: Str) -> Bool {
  @members.get((recipe_id, account_id))?.role is some(:organizer | :relative)
}

// What people may do to their own role. `is_lasting` is false if the recipe is being started or
// deleted.
table is_own_move(was: Role?, now: Role?, is_lasting: Bool) -> Bool {
  none            | some(:relative) | _     => true
  some(:relative) | none            | _     => true
  _               | _               | false => true
  _               | _               | true  => false
}

// Whether a place in the tree has no account, or has this one.
fn is_free_or_theirs(person: Person?, account_id: Str) -> Bool {
  (person?.account_id else account_id) == account_id
}

fn State.may_have_teacher(
  self,
  recipe_id: Str,
  student: Str,
  was: Lineage,
  now: Lineage,
  user_id: Str,
) -> Bool {
  was.teacher_of(student) == now.teacher_of(student)
    or is_free_or_theirs(@people.get((recipe_id, student)), user_id)
}

fn contents(stored: Private<Recipe>?, reader: private_rows.Reader) -> Recipe? {
  (try stored).read(reader)
}

fn fits(version: Private<Version>, recipe: Private<Recipe>, reader: private_rows.Reader) -> Bool {
  recipe.read(reader) is some(list) and version.read(reader) is some(it) and list.allows(it.amounts)
}
