// Tests what invariants.stet says, on the rows that a change has touched. A release tests all the
// rows that it starts with, as one change to an empty State, and the claims here say that it can't
// start on any that aren't valid.
part of state

fn guard_invariants(before: State, after: State, edit checks: saved_state.Checks) {
  claim if Edits { before, after }.is_start() and checks.have_passed() { after.is_valid() }

  edits = Edits { before, after }
  checks.guard_rule(
    "a version has the main ingredient, and only listed ones",
    edits.new_versions_fit(),
  )
  checks.guard_rule("a change to a recipe leaves its versions whole", edits.old_versions_fit())
  checks.guard_rule("every cook is a member", edits.cooks_are_members())
  checks.guard_rule(
    "a withdrawn version is kept only for a member who has no other",
    edits.withdrawals_are_by_members(),
  )
  checks.guard_rule("a member has exactly one place in the tree", edits.places_match())
  checks.guard_rule("every teacher and student is in the tree", edits.teachers_are_in_tree())
  checks.guard_rule("every offer is by someone in the family", edits.offers_are_by_family())
  checks.guard_rule(
    "a recipe is its own family's, and lists an ingredient only once",
    edits.recipes_are_whole(),
  )
  checks.guard_rule("nothing is left of a deleted recipe", edits.nothing_is_left_over())
}

type Edits { before: read State, after: read State }

spec fn Edits.is_start(self) -> Bool {
  @before.recipes.size() == 0
    and @after.recipes.has_same_origin(@before.recipes)
    and @before.members.size() == 0
    and @after.members.has_same_origin(@before.members)
    and @before.versions.size() == 0
    and @after.versions.has_same_origin(@before.versions)
    and @before.withdrawals.size() == 0
    and @after.withdrawals.has_same_origin(@before.withdrawals)
    and @before.people.size() == 0
    and @after.people.has_same_origin(@before.people)
    and @before.requests.size() == 0
    and @after.requests.has_same_origin(@before.requests)
    and @before.lineages.size() == 0
    and @after.lineages.has_same_origin(@before.lineages)
    and @before.plans.size() == 0
    and @after.plans.has_same_origin(@before.plans)
}

// ## Versions

fn Edits.new_versions_fit(self) -> Bool {
  claim if result and @is_start() { @after.versions_are_whole() }

  @after.versions.all_changes(@before.versions, (key, _, now) => now is none or @after.fits(key))
}

fn Edits.old_versions_fit(self) -> Bool {
  @after.recipes.all_changes(@before.recipes, (recipe_id, _, _) => {
    @after.versions.all().under(recipe_id).keys().all(key => @after.fits(key))
  })
}

fn State.fits(self, key: (Text, Text)) -> Bool {
  reader = private_rows.read_as(key.0)
  @version(reader, key.1) is some(it) and @recipe(reader) is some(list) and list.allows(it.amounts)
}

fn Edits.cooks_are_members(self) -> Bool {
  claim if result and @is_start() { @after.cooks_are_members() }

  State { members, versions, .. } = @after
  versions.all_changes(@before.versions, (key, _, now) => now is none or members.has(key))
    and members.all_changes(
      @before.members,
      (key, _, now) => now is not none or not versions.has(key),
    )
}

fn Edits.withdrawals_are_by_members(self) -> Bool {
  claim if result and @is_start() { @after.withdrawals_are_by_members() }

  State { members, versions, withdrawals, .. } = @after
  withdrawals.all_changes(@before.withdrawals, (key, _, _) => @after.may_keep_withdrawal(key))
    and members.all_changes(@before.members, (key, _, _) => @after.may_keep_withdrawal(key))
    and versions.all_changes(@before.versions, (key, _, _) => @after.may_keep_withdrawal(key))
}

// This is true of an account that has none.
fn State.may_keep_withdrawal(self, key: (Text, Text)) -> Bool {
  not @withdrawals.has(key) or (@members.has(key) and not @versions.has(key))
}

// ## The tree

// A member and their place name each other, so a change to either is tested from both ends.
fn Edits.places_match(self) -> Bool {
  claim if result and @is_start() { @after.places_match() }

  members_match = @after.members.all_changes(@before.members, (key, was, _) => {
    @after.has_place(key) and (was is not some(it) or @after.has_holder((key.0, it.person_id)))
  })

  members_match and @after.people.all_changes(@before.people, (key, was, _) => {
    @after.has_holder(key) and (was?.account_id is not some(it) or @after.has_place((key.0, it)))
  })
}

// This is true of an account that isn't a member.
fn State.has_place(self, key: (Text, Text)) -> Bool {
  member = @members.get(key) else return true
  @people.get((key.0, member.person_id))?.account_id == key.1
}

// This is true of a place that has no account.
fn State.has_holder(self, key: (Text, Text)) -> Bool {
  account_id = @people.get(key)?.account_id else return true
  @members.get((key.0, account_id))?.person_id == key.1
}

fn Edits.teachers_are_in_tree(self) -> Bool {
  claim if result and @is_start() { @after.teachers_are_in_tree() }

  @after.lineages.all_changes(@before.lineages, (recipe_id, _, _) => @after.has_teachers(recipe_id))
    and @after.people.all_changes(
      @before.people,
      (key, _, now) => now is not none or @after.has_teachers(key.0),
    )
}

fn State.has_teachers(self, recipe_id: Str) -> Bool {
  lineage = @lineages.get(recipe_id) else return true
  lineage.all_students(student => {
    @people.has((recipe_id, student))
      and lineage.teacher_of(student) is some(teacher_id)
      and (teacher_id == grandma_id or @people.has((recipe_id, teacher_id)))
  })
}

// ## The party

fn Edits.offers_are_by_family(self) -> Bool {
  claim if result and @is_start() { @after.offers_are_by_family() }

  @after.plans.all_changes(@before.plans, (recipe_id, _, now) => {
    now is not some(it) or it.all_cooks(cook => @after.is_family(recipe_id, cook))
  })
    and @after.members.all_changes(@before.members, (key, _, _) => {
      @after.is_family(key.0, key.1) or @after.plans.get(key.0)?.offer_of(key.1) is none
    })
}

// ## The list

fn Edits.recipes_are_whole(self) -> Bool {
  claim if result and @is_start() { @after.recipes_are_whole() }

  @after.recipes.all_changes(@before.recipes, (recipe_id, _, now) => {
    now is none
      or (contents(now, private_rows.read_as(recipe_id)) is some(it) and it.has_no_repeat())
  })
}

fn Recipe.has_no_repeat(self) -> Bool {
  claim result == @lists_each_once()

  every i, name in @ingredients {
    every earlier in 0..i { @ingredients[earlier] != name }
  }
}

// ## Deleting

fn Edits.nothing_is_left_over(self) -> Bool {
  claim if result and @is_start() { @after.nothing_is_left_over() }

  State { recipes, people, requests, lineages, plans, .. } = @after
  people.all_changes(@before.people, (key, _, now) => now is none or recipes.has(key.0))
    and requests.all_changes(@before.requests, (key, _, now) => now is none or recipes.has(key.0))
    and lineages.all_changes(@before.lineages, (id, _, now) => now is none or recipes.has(id))
    and plans.all_changes(@before.plans, (id, _, now) => now is none or recipes.has(id))
    and recipes.all_changes(@before.recipes, (id, _, now) => {
      now is not none
        or (people.count_under(id) + requests.count_under(id) == 0
          and not lineages.has(id)
          and not plans.has(id))
    })
}
