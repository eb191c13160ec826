// The rules that run after every change, whichever mutation made it. If one is broken, nothing is
// saved. `stet prove` shows that no mutation can break one that has a `proved require`.
part of state

pub State is saved_state.Stored {
  keeps_members = true
  keeps_jobs = true

  fn rules(before: State, after: State, edit tx: saved_state.Tx) {
    // A new table won't compile until it's listed here. Give it a rule too.
    State {
      names: _,
      recipes: _,
      members: _,
      versions: _,
      withdrawals: _,
      people: _,
      requests: _,
      lineages: _,
      plans: _,
    } = after

    change = Change { before, after, user_id: copy tx.user_id }

    kept_names = tx.keeps_rule("nobody names someone else's account", change.names_are_own())
    proved require kept_names

    kept_recipes =
      tx.keeps_rule("only an organizer changes a recipe", change.recipes_are_by_organizers())
    proved require kept_recipes

    kept_roles =
      tx.keeps_rule("only another organizer changes someone's role", change.roles_are_fair())
    proved require kept_roles

    kept_organizers = tx.keeps_rule("every recipe has an organizer", change.organizers_remain())
    proved require kept_organizers

    kept_family = tx.keeps_rule(
      "only the family changes a tree or its versions",
      change.changes_are_by_family(),
    )
    proved require kept_family

    kept_versions = tx.keeps_rule("only its cook changes a version", change.versions_are_own())
    proved require kept_versions

    kept_choice =
      tx.keeps_rule("a closed recipe's choice doesn't change", change.leaves_closed_choices())
    proved require kept_choice

    kept_places =
      tx.keeps_rule("nobody takes or renames someone else's place", change.places_are_own())
    proved require kept_places

    kept_teachers =
      tx.keeps_rule("only a cook says whom they learned from", change.teachers_are_own())
    proved require kept_teachers

    kept_withdrawals = tx.keeps_rule(
      "a withdrawn version is kept as it was, until its cook has a version or is no longer a member",
      change.withdrawals_are_kept(),
    )
    proved require kept_withdrawals

    kept_guests =
      tx.keeps_rule("only an organizer sets the guests", change.guests_are_by_organizers())
    proved require kept_guests

    kept_offers = tx.keeps_rule(
      "an offer is its cook's, and only an organizer cancels another's",
      change.offers_are_own(),
    )
    proved require kept_offers

    kept_limits =
      tx.keeps_rule("no account or recipe grows past its limit", change.stays_within_limits())
    proved require kept_limits

    kept_blanks = tx.keeps_rule("nothing is given a blank name", change.gives_no_blank_name())
    proved require kept_blanks

    tx.guard_rule("two ingredients don't have the same name", change.ingredient_names_are_free())
    tx.guard_rule("two people in a tree don't have the same name", change.person_names_are_free())

    // Every mutation keeps the rows valid, with no help from the guards, and leaves each closed
    // recipe's versions where they were. Only the tests that break a rule on purpose skip these.
    if not tx.skips_proof {
      proved require if before.is_valid() { after.is_valid() }
      proved require if before.is_valid() { after.holds_closed_recipes_still(before) }
    }
  }

  // These are true of all the rows, and a release tests them on the rows that it starts with.
  fn invariants(before: State, after: State, edit checks: saved_state.Checks) {
    guard_invariants(before, after, edit checks)
    proved require if before.is_valid() and checks.have_passed() { after.is_valid() }
  }
}

// One change to the saved data, and the account that it's made for.
type Change { before: read State, after: read State, user_id: Text }

fn Change.names_are_own(self) -> Bool {
  @after.names.all_changes(@before.names, (account_id, _, _) => account_id == @user_id)
}

fn Change.recipes_are_by_organizers(self) -> Bool {
  @after.recipes.all_changes(@before.recipes, (recipe_id, was, _) => {
    was is none or @before.is_organizer(recipe_id, @user_id)
  })
}

fn Change.roles_are_fair(self) -> Bool {
  @after.members.all_changes(@before.members, (key, was, now) => {
    if key.1 == @user_id {
      is_own_move(was?.role, now?.role, @before.recipes.has(key.0) and @after.recipes.has(key.0))
    } else {
      was is not none and @before.is_organizer(key.0, @user_id)
    }
  })
}

// Whoever starts a recipe, or takes the job from an organizer, is an organizer afterward.
fn Change.organizers_remain(self) -> Bool {
  new_ones_have_one = @after.recipes.all_changes(@before.recipes, (recipe_id, was, _) => {
    was is not none or @after.is_organizer(recipe_id, @user_id)
  })

  old_ones_keep_one = @after.members.all_changes(@before.members, (key, was, _) => {
    was?.role != :organizer or not @after.recipes.has(key.0) or @after.is_organizer(key.0, @user_id)
  })

  new_ones_have_one and old_ones_keep_one
}

// Someone who is joining adds their place in the same change that makes them family.
fn Change.changes_are_by_family(self) -> Bool {
  @after.versions.all_changes(@before.versions, (key, _, _) => @was_family(key.0))
    and @after.requests.all_changes(@before.requests, (key, _, _) => @was_family(key.0))
    and @after.lineages.all_changes(@before.lineages, (recipe_id, _, _) => @was_family(recipe_id))
    and @after.people.all_changes(@before.people, (key, _, _) => {
      @was_family(key.0) or @after.is_family(key.0, @user_id)
    })
}

fn Change.was_family(self, recipe_id: Str) -> Bool { @before.is_family(recipe_id, @user_id) }

fn Change.versions_are_own(self) -> Bool {
  @after.versions.all_changes(@before.versions, (key, _, _) => key.1 == @user_id)
}

// Only its cook's own version becomes a withdrawal. Being removed doesn't end one, but having one's
// name freed does.
fn Change.withdrawals_are_kept(self) -> Bool {
  @after.withdrawals.all_changes(@before.withdrawals, (key, _, now) => {
    if now is none {
      return @after.versions.has(key) or not @after.members.has(key)
    }

    reader = private_rows.read_as(key.0)
    key.1 == @user_id
      and contents(now, reader) is some(kept)
      and @before.version(reader, key.1) == kept.version
  })
}

// A closed recipe keeps its versions and its main ingredient. In a valid State, nothing else can
// move its choice, as closed_choice.stet proves.
fn Change.leaves_closed_choices(self) -> Bool {
  @after.versions.all_changes(@before.versions, (key, _, _) => @was_open(key.0))
    and @after.recipes.all_changes(@before.recipes, (recipe_id, old_recipe, new_recipe) => {
      reader = private_rows.read_as(recipe_id)
      (was, now) = (contents(old_recipe, reader), contents(new_recipe, reader))
      was?.is_closed != true or now?.main == was?.main
    })
}

fn Change.was_open(self, recipe_id: Str) -> Bool {
  @before.recipe(private_rows.read_as(recipe_id))?.is_closed == false
}

// Each closed recipe has the same main ingredient, and the same version at each place in its tree.
pub spec fn State.holds_closed_recipes_still(self, before: State) -> Bool {
  every place: (Text, Text) {
    if before.recipe_row(place.0) is some(was) and was.is_closed {
      @holds_place_still(before, place)
    }
  }
}

// The same, for one recipe, whether or not it's closed.
pub spec fn State.holds_recipe_still(self, before: State, recipe_id: Text) -> Bool {
  every person_id: Text { @holds_place_still(before, (recipe_id, person_id)) }
}

spec fn State.holds_place_still(self, before: State, place: (Text, Text)) -> Bool {
  (old_cook, cook) = (before.people.row(place)?.account_id, @people.row(place)?.account_id)
  old_version = if old_cook is some(it) { before.versions.row((place.0, it)) } else { none }
  version = if cook is some(it) { @versions.row((place.0, it)) } else { none }
  @recipe_row(place.0)?.main == before.recipe_row(place.0)?.main and identical(version, old_version)
}

fn Change.places_are_own(self) -> Bool {
  @after.people.all_changes(@before.people, (key, was, now) => {
    (@may_change(was) and @may_change(now)) or @frees_fairly(key.0, was, now)
  })
}

// An organizer may take a removed account off its place, if it has no version. The place keeps its
// name, and `teachers_are_own` still holds its teacher.
fn Change.frees_fairly(self, recipe_id: Str, was: Person?, now: Person?) -> Bool {
  person = was else return false
  account_id = person.account_id else return false
  @before.is_organizer(recipe_id, @user_id)
    and @before.members.get((recipe_id, account_id))?.role == :removed
    and @before.version(private_rows.read_as(recipe_id), account_id) is none
    and now == Person { ..person, account_id: none }
}

fn Change.teachers_are_own(self) -> Bool {
  @after.lineages.all_changes(@before.lineages, (recipe_id, old_lineage, new_lineage) => {
    (was, now) = (old_lineage else Lineage(), new_lineage else Lineage())
    @may_reassign(recipe_id, was, now) and @may_reassign(recipe_id, now, was)
  })
}

// Whether the user may change each student in `one` whose teacher is different in `other`.
fn Change.may_reassign(self, recipe_id: Str, one: Lineage, other: Lineage) -> Bool {
  one.all_students(student => {
    one.teacher_of(student) == other.teacher_of(student)
      or @may_change(@before.people.get((recipe_id, student)))
  })
}

// Whether a place in the tree has no account, or has the user's.
fn Change.may_change(self, person: Person?) -> Bool {
  (person?.account_id else @user_id) == @user_id
}

fn Change.guests_are_by_organizers(self) -> Bool {
  @after.plans.all_changes(@before.plans, (recipe_id, was, now) => {
    was?.guests == now?.guests or @before.is_organizer(recipe_id, @user_id)
  })
}

fn Change.offers_are_own(self) -> Bool {
  @after.plans.all_changes(@before.plans, (recipe_id, old_plan, new_plan) => {
    (was, now) = (old_plan else Plan(), new_plan else Plan())
    now.all_cooks(cook => cook == @user_id or now.offer_of(cook) == was.offer_of(cook))
      and was.all_cooks(cook => {
        cook == @user_id
          or now.offer_of(cook) is not none
          or @before.is_organizer(recipe_id, @user_id)
      })
  })
}

// Every recipe has a member, and its other rows are one for each recipe or member, or have a size
// in their type. So these bound what an account can store. Only new rows are tested, so that a
// limit can be lowered.
fn Change.stays_within_limits(self) -> Bool {
  State { members, people, requests, .. } = @after
  members.all_changes(@before.members, (key, was, _) => {
    was is not none or members.count_by(it => it.account, key.1) <= max_recipes
  })
    and people.all_changes(@before.people, (key, was, _) => {
      was is not none or people.count_under(key.0) <= max_relatives
    })
    and requests.all_changes(@before.requests, (key, was, now) => {
      was is not none or now is none or requests.count_under(key.0) <= max_ingredients
    })
}

// A blank name that's already saved may stay, since earlier releases allowed some.
fn Change.gives_no_blank_name(self) -> Bool {
  State { names, people, requests, recipes, .. } = @after
  names.all_changes(@before.names, (_, was, now) => is_kept_or_visible(was, now))
    and people.all_changes(
      @before.people,
      (_, was, now) => is_kept_or_visible(was?.name, now?.name),
    )
    and requests.all_changes(@before.requests, (_, was, now) => {
      is_kept_or_visible(was?.ingredient, now?.ingredient)
    })
    and recipes.all_changes(@before.recipes, (recipe_id, old_recipe, new_recipe) => {
      reader = private_rows.read_as(recipe_id)
      (was, now) = (contents(old_recipe, reader), contents(new_recipe, reader) else return true)
      is_kept_or_visible(was?.details.dish, now.details.dish)
        and is_kept_or_visible(was?.details.grandma, now.details.grandma)
        and now.ingredients.all(name => was?.ingredients.has(name) == true or not looks_blank(name))
    })
}

fn is_kept_or_visible(was: Str?, now: Str?) -> Bool {
  now is not some(name) or was == name or not looks_blank(name)
}

// This and the next test a name only as it's given. What counts as the same name can grow, as with
// a new version of Unicode, and a family that already has such a pair has to be able to carry on.
fn Change.ingredient_names_are_free(self) -> Bool {
  @after.recipes.all_changes(@before.recipes, (recipe_id, was, now) => {
    reader = private_rows.read_as(recipe_id)
    listed = contents(now, reader)?.ingredients else return true
    old_list = contents(was, reader)?.ingredients else []
    listed.all(name => old_list.has(name) or listed.count(other => is_same_name(name, other)) == 1)
  })
}

fn Change.person_names_are_free(self) -> Bool {
  @after.people.all_changes(@before.people, (key, was, now) => {
    person = now else return true
    was?.name == person.name
      or @after.people_in(private_rows.read_as(key.0))
        .all((id, other) => id == key.1 or not is_same_name(person.name, other.name))
  })
}

fn State.is_organizer(self, recipe_id: Str, account_id: Str) -> Bool {
  @members.get((recipe_id, account_id))?.role == :organizer
}

fn State.is_family(self, recipe_id: Str, account_id: Str) -> Bool {
  @members.get((recipe_id, account_id))?.role is some(:organizer | :relative)
}

// What people may do to their own role. `is_lasting` is false if the recipe is being started or
// deleted.
table is_own_move(was: Role?, now: Role?, is_lasting: Bool) -> Bool {
  none            | some(:relative) | _     => true
  some(:relative) | none            | _     => true
  _               | _               | false => true
  _               | _               | true  => false
}
