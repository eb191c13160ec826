// Joining a recipe by its link, which has the recipe's id and a secret code.
import calls { Seen }
import server/backend { Tx, User }
import ../share/names { PersonName }
import ./access
import ./account
import ./family
import ./state { Member, Person, Recipe, State }

// A name that a relative has put in the tree, and that nobody has claimed.
pub data Unclaimed { key id: Text, name: Text }

pub type Guest = visitor | newcomer(name: Text, unclaimed: List<Unclaimed>) | member | removed

pub data Invitation { dish: Text, grandma: Text, guest: Guest }

// Returns none unless the user is an organizer.
export query code(user: User, db: State, id: Text) -> Text? {
  viewer = access.viewer(db, user, id)
  if viewer.role == :organizer { viewer.recipe(db).invitation_code } else { none }
}

// The old link stops working. Those who have joined by it stay.
export mutation replace_code(user: User, edit db: State, edit tx: Tx, id: Text) {
  viewer = access.organizer(db, user, id)
  viewer.save_recipe(edit db, Recipe { ..viewer.recipe(db), invitation_code: tx.new_id() })
}

export query open(user: User?, db: State, id: Text, code: Text) -> Invitation by anyone {
  details = access.invited_to(db, id, code)
  guest: Guest = if user is some(known) { guest_for(db, known, id) } else { :visitor }
  Invitation { dish: details.dish, grandma: details.grandma, guest }
}

fn guest_for(db: State, user: User, recipe_id: Str) -> Guest {
  if db.members.get((recipe_id, user.id)) is some(member) {
    return if member.role == :removed { :removed } else { :member }
  }

  var unclaimed = List<Unclaimed>()
  for row in db.people.all().under(recipe_id) {
    person = row.value()
    if person.account_id is none {
      unclaimed.push(Unclaimed { id: row.key().1, name: person.name })
    }
  }

  :newcomer(account.name_of(db, user.id), unclaimed)
}

export mutation accept(
  user: User,
  edit db: State,
  edit tx: Tx,
  id: Text,
  code: Text,
  name: PersonName,
) {
  access.check_may_join(db, user, id, code)
  person_id = tx.new_id()
  family.add_person(edit db, id, person_id, Person { name, account_id: user.id, added_by: user.id })
  db.members.insert((id, user.id), Member { role: :relative, person_id })
}

// Joins as someone who is already in the tree, with their teacher and their students.
export mutation accept_as(user: User, edit db: State, id: Text, code: Text, seen: Seen<Unclaimed>) {
  access.check_may_join(db, user, id, code)
  person_id = seen.value.id
  person =
    db.people.get((id, person_id)) else fail calls.not_found("That name is no longer in the tree.")
  if person.account_id is not none {
    fail calls.invalid("Someone has already joined as {person.name}.")
  }

  seen.check_unchanged(Unclaimed { id: person_id, name: person.name })
  db.people.put((id, person_id), Person { ..person, account_id: user.id })
  db.members.insert((id, user.id), Member { role: :relative, person_id })
}
