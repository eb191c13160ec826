// What's true of all the saved rows. rules.stet proves that every mutation keeps it true, and the
// guards here test it after each change, and on the rows that a release starts with.
part of state

// ## What has to be true

pub spec fn State.is_valid(self) -> Bool {
  @has_whole_versions() and @has_one_place_each() and @has_every_teacher()
}

pub proof fn new_state_is_valid() { claim State {}.is_valid() }

// Every version is a member's, and has some of the main ingredient and only listed ones.
spec fn State.has_whole_versions(self) -> Bool {
  every key: (Text, Text) {
    if @versions.row(key) is not none {
      @members.row(key) is not none
        and @version_row(key.0, key.1) is some(version)
        and @recipe_row(key.0) is some(recipe)
        and recipe.allows(version.amounts)
    }
  }
}

// Every member has exactly one place in the tree, and nobody else has any.
spec fn State.has_one_place_each(self) -> Bool {
  (every key: (Text, Text) {
    if @members.row(key) is some(member) {
      @person_row(key.0, member.person_id)?.account_id == key.1
    }
  })
    and every key: (Text, Text) {
      if @people.row(key)?.account_id is some(account) {
        @member_row(key.0, account)?.person_id == key.1
      }
    }
}

// The drawing starts from the great-grandmother and from those whose teacher isn't known, so it
// would leave out a cook whose teacher was missing.
spec fn State.has_every_teacher(self) -> Bool {
  every key: (Text, Text) {
    if @lineages.row(key.0) is some(lineage) and lineage.teacher_of(key.1) is some(teacher_id) {
      @people.row(key) is not none
        and (teacher_id == grandma_id or @person_row(key.0, teacher_id) is not none)
    }
  }
}

// ## The guards, which look only at what a change has touched

fn guard_invariants(before: State, after: State, edit checks: saved_state.Checks) {
  claim if is_start(before, after) and checks.have_passed() { after.is_valid() }

  State { recipes, members, versions, people, lineages, .. } = after

  new_versions_fit = versions.all_changes(before.versions, (key, _, _) => after.version_fits(key))
  checks.guard_rule("a version has the main ingredient, and only listed ones", new_versions_fit)

  old_versions_fit = recipes.all_changes(before.recipes, (recipe_id, _, _) => {
    versions.all().under(recipe_id).keys().all(key => after.version_fits(key))
  })

  checks.guard_rule("a change to a recipe leaves its versions whole", old_versions_fit)

  has_cook = versions.all_changes(before.versions, (key, _, now) => now is none or members.has(key))
  checks.guard_rule("only a member has a version", has_cook)

  cooks_stay =
    members.all_changes(before.members, (key, _, now) => now is not none or not versions.has(key))
  checks.guard_rule("a cook stays a member", cooks_stay)

  // A member and their place name each other, so a change to either is tested from both ends.
  members_match = members.all_changes(before.members, (key, was, _) => {
    after.has_place(key) and (was is not some(it) or after.has_holder((key.0, it.person_id)))
  })

  checks.guard_rule("a member has exactly one place in the tree", members_match)

  places_match = people.all_changes(before.people, (key, was, _) => {
    after.has_holder(key) and (was?.account_id is not some(it) or after.has_place((key.0, it)))
  })

  checks.guard_rule("no change to the tree frees or doubles a member's place", places_match)

  teachers_are_in_tree = lineages.all_changes(before.lineages, (id, _, _) => after.has_teachers(id))
  checks.guard_rule("every teacher and student is in the tree", teachers_are_in_tree)

  teachers_stay =
    people.all_changes(before.people, (key, _, now) => now is not none or after.has_teachers(key.0))
  checks.guard_rule("a teacher or a student stays in the tree", teachers_stay)

  spec has_started = is_start(before, after) and checks.have_passed()
  prove if has_started {
    every key: (Text, Text) {
      after.version_fits(key)
        and after.has_place(key)
        and after.has_holder(key)
        and after.has_teachers(key.0)
    }
  }
}

// A release tests the rows that it starts with as one change to an empty State.
spec fn is_start(before: State, after: State) -> Bool {
  before.members.size() == 0
    and after.members.has_same_origin(before.members)
    and before.people.size() == 0
    and after.people.has_same_origin(before.people)
    and before.versions.size() == 0
    and after.versions.has_same_origin(before.versions)
    and before.lineages.size() == 0
    and after.lineages.has_same_origin(before.lineages)
}

// Each of these is true of a row that isn't there.

fn State.version_fits(self, key: (Text, Text)) -> Bool {
  reader = private_rows.read_as(key.0)
  not @versions.has(key)
    or (@version(reader, key.1) is some(it)
      and @recipe(reader) is some(recipe)
      and recipe.allows(it.amounts))
}

fn State.has_place(self, key: (Text, Text)) -> Bool {
  member = @members.get(key) else return true
  @people.get((key.0, member.person_id))?.account_id == key.1
}

fn State.has_holder(self, key: (Text, Text)) -> Bool {
  account_id = @people.get(key)?.account_id else return true
  @members.get((key.0, account_id))?.person_id == key.1
}

fn State.has_teachers(self, recipe_id: Str) -> Bool {
  lineage = @lineages.get(recipe_id) else return true
  lineage.all_students(student => {
    @people.has((recipe_id, student))
      and lineage.teacher_of(student) is some(teacher_id)
      and (teacher_id == grandma_id or @people.has((recipe_id, teacher_id)))
  })
}
