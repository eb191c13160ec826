// Joining a recipe by its link, which has the recipe's id and a secret code.
import calls { Seen }
import server/backend { Tx, User }
import ../share/names { PersonName }
import ./access
import ./account
import ./family
import ./state { Person, Recipe, State }

// A name that a relative has put in the tree, and that nobody has claimed.
pub data Unclaimed { key id: Text, name: Text }

pub type Guest = visitor | newcomer(name: Text, unclaimed: List<Unclaimed>) | member | removed

pub data Invitation { dish: Text, grandma: Text, guest: Guest }

// Returns none unless the user is an organizer.
export query code(user: User, db: State, id: Text) -> Text? {
  claim if succeeds {
    (result is not none) == (db.member_row(id, user.id)?.role == :organizer)
  }

  viewer = access.viewer(db, user, id)
  if viewer.may_see_link() { viewer.recipe(db).invitation_code } else { none }
}

// The old link stops working. Those who have joined by it stay.
export mutation replace_code(user: User, edit db: State, edit tx: Tx, id: Text) {
  set_code(edit db, access.organizer(db, user, id), tx.new_id())
}

pub fn set_code(edit db: State, viewer: access.Viewer, invitation_code: Str) {
  claim if (old db).is_valid() { db.is_valid() }
  claim if succeeds { db.differs_only_in_access(old db, viewer.recipe_id()) }

  db.put_recipe(viewer.reader, Recipe { ..viewer.recipe(db), invitation_code })
}

export query open(user: User?, db: State, id: Text, code: Text) -> Invitation by anyone {
  invitee = access.invitee(db, id, code)
  guest: Guest = if user is some(known) { guest_for(db, invitee, known) } else { :visitor }
  Invitation { dish: invitee.details.dish, grandma: invitee.details.grandma, guest }
}

fn guest_for(db: State, invitee: access.Invitee, user: User) -> Guest {
  match invitee.role(db, user) {
    some(:removed) => :removed
    some(_) => :member
    none => {
      unclaimed = invitee.unclaimed(db).map((person_id, name) => Unclaimed { id: person_id, name })
      :newcomer(account.name_of(db, user.id), unclaimed)
    }
  }
}

export mutation accept(
  user: User,
  edit db: State,
  edit tx: Tx,
  id: Text,
  code: Text,
  name: PersonName,
) {
  claim if succeeds { access.is_link(old db, id, code) }

  invitee = access.invitee(db, id, code)
  person_id = tx.new_id()
  viewer = invitee.join(edit db, user, person_id)
  family.add_person(edit db, viewer, person_id, Person {
    name,
    account_id: user.id,
    added_by: user.id,
  })
}

// Joins as someone who is already in the tree, with their teacher and their students.
export mutation accept_as(user: User, edit db: State, id: Text, code: Text, seen: Seen<Unclaimed>) {
  claim if succeeds { access.is_link(old db, id, code) }

  invitee = access.invitee(db, id, code)
  person_id = seen.value.id
  viewer = invitee.join(edit db, user, person_id)
  person = invitee.person_to_claim(db, person_id)
  seen.check_unchanged(Unclaimed { id: person_id, name: person.name })
  db.put_person(viewer.reader, person_id, Person { ..person, account_id: user.id })
}
