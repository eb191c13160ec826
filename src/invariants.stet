// What's true of all the saved rows. rules.stet proves that every mutation keeps it true, and
// guards.stet tests it.
part of state

pub spec fn State.is_valid(self) -> Bool {
  @versions_are_whole()
    and @cooks_are_members()
    and @withdrawals_are_by_members()
    and @places_match()
    and @teachers_are_in_tree()
    and @offers_are_by_family()
    and @recipes_are_whole()
    and @nothing_is_left_over()
}

pub proof fn new_state_is_valid() { claim State {}.is_valid() }

// Every version has some of the main ingredient, and only listed ones.
spec fn State.versions_are_whole(self) -> Bool {
  every key: (Text, Text) {
    if @versions.row(key) is not none {
      reader = private_rows.read_as(key.0)
      contents(@versions.row(key), reader) is some(version)
        and contents(@recipes.row(key.0), reader) is some(recipe)
        and recipe.allows(version.amounts)
    }
  }
}

spec fn State.cooks_are_members(self) -> Bool {
  every key: (Text, Text) { @versions.row(key) is none or @members.row(key) is not none }
}

// A withdrawn version is kept only for a member, and only while they have no other.
spec fn State.withdrawals_are_by_members(self) -> Bool {
  every key: (Text, Text) {
    @withdrawals.row(key) is none or (@members.row(key) is not none and @versions.row(key) is none)
  }
}

// Every member has exactly one place in the tree, and nobody else has any.
spec fn State.places_match(self) -> Bool {
  (every key: (Text, Text) {
    if @members.row(key) is some(it) { @people.row((key.0, it.person_id))?.account_id == key.1 }
  })
    and every key: (Text, Text) {
      if @people.row(key)?.account_id is some(it) { @members.row((key.0, it))?.person_id == key.1 }
    }
}

// The drawing starts from the great-grandmother and from those whose teacher isn't known, so it
// would leave out a cook whose teacher was missing.
spec fn State.teachers_are_in_tree(self) -> Bool {
  every key: (Text, Text) {
    if @lineages.row(key.0) is some(lineage) and lineage.teacher_of(key.1) is some(teacher_id) {
      @people.row(key) is not none
        and (teacher_id == grandma_id or @people.row((key.0, teacher_id)) is not none)
    }
  }
}

// Nobody who has left or been removed has an offer to cook.
spec fn State.offers_are_by_family(self) -> Bool {
  every key: (Text, Text) {
    if @plans.row(key.0) is some(it) and it.offer_of(key.1) is not none {
      @members.row(key)?.role is some(:organizer | :relative)
    }
  }
}

// Every recipe can be read by its own family, and lists each ingredient once.
spec fn State.recipes_are_whole(self) -> Bool {
  every id: Text {
    @recipes.row(id) is none or (@recipe_row(id) is some(it) and it.lists_each_once())
  }
}

// A deleted recipe leaves nothing. That covers its members, versions and withdrawals, since they
// need a place.
spec fn State.nothing_is_left_over(self) -> Bool {
  every key: (Text, Text) {
    if @recipes.row(key.0) is none {
      @people.row(key) is none
        and @requests.row(key) is none
        and @lineages.row(key.0) is none
        and @plans.row(key.0) is none
    }
  }
}
