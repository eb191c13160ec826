// Who may see and do what. Each query and mutation gets a Viewer from here, asks it about the user,
// and passes its Reader to rows.stet for the family's rows.
import calls { Seen }
import codec
import sha256
import server/backend { User }
import server/private_rows { Reader }
import ../share/details { Details }
import ../share/direction { isolated }
import ../share/limits { max_recipes }
import ./state { Member, Person, Recipe, Role, State, Version }

// A member of one recipe's family. Only this module can make one, so an export can't skip the
// check. Their account and their role are private, so that what those allow is decided here.
pub check Viewer {
  pub readonly reader: Reader,
  pub readonly person_id: Text,
  account_id: Text,
  role: Role,
}

pub spec fn is_family(db: State, user: User, recipe_id: Str) -> Bool {
  db.member_row(recipe_id, user.id) is some(row) and row.role != :removed
}

pub fn viewer(db: State, user: User, recipe_id: Str) -> Viewer {
  claim succeeds == is_family(db, user, recipe_id)
  claim if succeeds {
    result.reader.owner == recipe_id and result.account_id == user.id
  }

  member = db.own_membership(user, recipe_id) else fail no_such_recipe()
  if member.role == :removed { fail no_such_recipe() }
  Viewer {
    reader: private_rows.read_as(recipe_id),
    account_id: user.id,
    person_id: member.person_id,
    role: member.role,
  }
}

pub fn organizer(db: State, user: User, recipe_id: Str) -> Viewer {
  member = viewer(db, user, recipe_id)
  if not member.is_organizer() { fail calls.forbidden("Only an organizer can do that.") }
  member
}

// A stranger gets the same answer whether or not the recipe exists.
fn no_such_recipe() -> calls.CallError {
  calls.not_found("That recipe isn't one of yours. Ask its organizer for an invitation link.")
}

// A Viewer for each recipe that the user belongs to, with the oldest recipe first.
pub fn viewers(db: State, user: User) -> List<Viewer> {
  var found = List<Viewer>()
  for (recipe_id, member) in db.own_memberships(user) {
    if member.role != :removed { found.push(viewer(db, user, recipe_id)) }
  }

  found
}

// A recipe that the user was removed from still counts, since an organizer can let them back in.
pub fn check_has_room_for_recipe(db: State, user: User) {
  if db.own_membership_count(user) >= max_recipes {
    fail calls.invalid("One account can't be in more than {max_recipes} recipes.")
  }
}

pub fn Viewer.recipe_id(self) -> Str { @reader.owner }

pub fn Viewer.is_organizer(self) -> Bool { @role == :organizer }

pub fn Viewer.recipe(self, db: State) -> Recipe { db.recipe(@reader) else fail no_such_recipe() }

// The recipe, for a change that could move its center.
pub fn Viewer.open_recipe(self, db: State) -> Recipe {
  recipe = @recipe(db)
  if recipe.is_closed {
    fail calls.invalid("Reporting is closed for the party. An organizer can reopen it.")
  }

  recipe
}

// Whether `recipes.delete` would go ahead.
pub fn Viewer.may_delete(self, db: State, recipe: Recipe) -> Bool {
  @is_organizer() and not recipe.is_closed and @is_alone(db)
}

// ## Invitations

pub fn Viewer.may_see_link(self) -> Bool { @is_organizer() }

// Someone who holds a recipe's link. Their Reader stays in this module, since it could read much
// more.
pub check Invitee { reader: Reader, pub readonly details: Details }

pub spec fn is_link(db: State, recipe_id: Str, code: Str) -> Bool {
  db.recipe_row(recipe_id) is some(recipe) and recipe.invitation_code == code
}

pub fn invitee(db: State, recipe_id: Str, code: Str) -> Invitee {
  claim succeeds == is_link(db, recipe_id, code)
  claim if succeeds { result.reader.owner == recipe_id }

  reader = private_rows.read_as(recipe_id)
  if db.recipe(reader) is some(recipe) and sha256.constant_time_eq(recipe.invitation_code, code) {
    return Invitee { reader, details: recipe.details }
  }

  fail calls.not_found("That invitation link doesn't work. Ask the organizer for a new one.")
}

// Returns none if they haven't joined.
pub fn Invitee.role(self, db: State, user: User) -> Role? { db.member(@reader, user.id)?.role }

// The names in the tree that have no account, by their ids.
pub fn Invitee.unclaimed(self, db: State) -> Map<Text, Text> {
  var names = Map<Text, Text>()
  for person_id, person in db.people_in(@reader) {
    if person.account_id is none { names[person_id] = person.name }
  }

  names
}

// Makes the user a relative. The caller then has to give them their place in the tree.
pub fn Invitee.join(self, edit db: State, user: User, person_id: Str) -> Viewer {
  match @role(db, user) {
    some(:removed) => fail calls.forbidden("Only an organizer can let you back in.")
    some(_) => fail calls.invalid("You've already joined this recipe.")
    none => check_has_room_for_recipe(db, user)
  }

  db.put_member(@reader, user.id, Member { role: :relative, person_id })
  viewer(db, user, @reader.owner)
}

pub fn Invitee.person_to_claim(self, db: State, person_id: Str) -> Person {
  person =
    db.person(@reader, person_id) else fail calls.not_found("That name is no longer in the tree.")
  if person.account_id is not none {
    fail calls.invalid("Someone has already joined as {isolated(person.name)}.")
  }

  person
}

// ## People

pub fn Viewer.is_me(self, person: Person) -> Bool { person.account_id == @account_id }

// Whether no other account has a place in the tree.
pub fn Viewer.is_alone(self, db: State) -> Bool {
  db.people_in(@reader).all((_, person) => person.account_id is none or @is_me(person))
}

// Returns none for someone who has no account.
pub fn Viewer.role_of(self, db: State, person: Person) -> Role? {
  db.member(@reader, try person.account_id)?.role
}

// Returns why the viewer may not change this person's name or teacher, or none if they may. The
// family's list asks this too, so the page offers only what the server would allow.
pub fn Viewer.correction_refusal(self, person: Person) -> Text? {
  match person.account_id {
    some(_) if @is_me(person) => none
    some(_) => "Only {isolated(person.name)} can change that."
    none if @is_organizer() or person.added_by == @account_id => none
    none => "Only an organizer, or whoever added {isolated(person.name)}, can change that."
  }
}

pub fn Viewer.person_to_correct(self, db: State, person_id: Str) -> Person {
  person = db.person(@reader, person_id) else fail no_such_person()
  if @correction_refusal(person) is some(reason) { fail calls.forbidden(reason) }
  person
}

fn no_such_person() -> calls.CallError { calls.not_found("That person is no longer in the tree.") }

// Who has a place in the tree. Its id alone doesn't say, since a place passes on with its name.
// `mark` is none if nobody has it.
pub data Holder { person_id: Text, mark: Text? }

// The mark is a hash, since an account's own id would show who is also in another family.
pub fn holder_of(person_id: Str, person: Person) -> Holder {
  mark = person.account_id.map(it => codec.hex(sha256.sha256("{person_id} {it}")))
  Holder { person_id, mark }
}

// The account that was shown, or none if it no longer has that place.
pub spec fn account_shown(db: State, recipe_id: Str, shown: Holder) -> Text? {
  person = try db.person_row(recipe_id, shown.person_id)
  if holder_of(shown.person_id, person) == shown { person.account_id } else { none }
}

// Whatever is done to someone who has an account finds them by this. They may have left since, but
// nobody else has their place.
fn Viewer.person_shown(self, db: State, seen: Seen<Holder>) -> Person? {
  person = try db.person(@reader, seen.value.person_id)
  if person.account_id is not none {
    seen.check_unchanged(
      holder_of(seen.value.person_id, person),
      message: "Someone else has taken that name since it was shown, so nothing was changed.",
    )
  }

  person
}

// ## Roles

// Someone who has an account, with their place in the tree. They may have been removed.
pub data Joined { account_id: Text, role: Role, person_id: Text, person: Person }

pub fn Viewer.may_set_role(self, person: Person) -> Bool {
  @is_organizer() and person.account_id is not none and not @is_me(person)
}

// Someone whose role the viewer may change.
pub fn Viewer.other_member(self, db: State, seen: Seen<Holder>) -> Joined {
  not_joined = calls.not_found("That person hasn't joined this recipe, or has left it.")
  person = @person_shown(db, seen) else fail not_joined
  account_id = person.account_id else fail not_joined
  if not @may_set_role(person) {
    fail calls.forbidden("Only another organizer can change your role.")
  }

  member = db.member(@reader, account_id) else fail not_joined
  Joined { account_id, role: member.role, person_id: seen.value.person_id, person }
}

// Someone who was removed and has no version.
pub fn Viewer.member_to_free(self, db: State, seen: Seen<Holder>) -> Joined {
  other = @other_member(db, seen)
  if other.role != :removed {
    fail calls.invalid("That person is in the family now, so their name can't be freed.")
  }

  if @version_of(db, other.person) is not none {
    fail calls.invalid(
      "{isolated(other.person.name)} has a version, so their name can't be freed. If you let them back in, they can withdraw it while reporting is open."
    )
  }

  other
}

// The viewer, if they aren't an organizer and have no version.
pub fn Viewer.member_to_leave(self, db: State) -> Joined {
  if @is_organizer() {
    fail calls.forbidden(
      "An organizer can't leave. Ask another organizer to make you a relative first."
    )
  }

  if @own_version(db) is not none {
    fail calls.invalid("Withdraw your version first. Once you've left, nobody could change it.")
  }

  person = db.person(@reader, @person_id) else fail no_such_person()

  // A member's place is always their own, but the rule on places is proved without assuming that.
  if not @is_me(person) { fail no_such_person() }
  Joined { account_id: @account_id, role: @role, person_id: @person_id, person }
}

// ## Versions

pub fn Viewer.own_version(self, db: State) -> Version? { db.version(@reader, @account_id) }

// Everyone in the family may read every version.
pub fn Viewer.version_of(self, db: State, person: Person) -> Version? {
  db.version(@reader, try person.account_id)
}

// ## The party

pub fn Viewer.may_set_guests(self) -> Bool { @is_organizer() }

pub fn Viewer.may_cancel_offer(self, person: Person) -> Bool { @is_organizer() or @is_me(person) }

// The account of someone whose offer the viewer may cancel, or none if they've left.
pub fn Viewer.cook_to_cancel(self, db: State, seen: Seen<Holder>) -> Text? {
  person = @person_shown(db, seen) else fail no_such_person()
  if not @may_cancel_offer(person) {
    fail calls.forbidden("Only {isolated(person.name)} or an organizer can cancel that offer.")
  }

  person.account_id
}
