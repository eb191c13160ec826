// The people in a recipe's tree, and whom each learned from. Some have no account, such as an aunt
// who has died or a cousin who hasn't joined yet.
import calls { Edit, Seen }
import unicode
import server/backend { Tx, User }
import ../share/direction { isolated }
import ../share/limits { max_relatives }
import ../share/names { PersonName, check_not_blank, is_same_name }
import ../share/people { grandma_id }
import ./access
import ./access { Holder, Viewer }
import ./state { Person, State }

// What a form says of someone. `teacher_id` is none if nobody knows whom they learned from.
pub data Entry { name: PersonName, teacher_id: Text? }

// `role` is none for someone who has no account.
pub data Relative {
  key id: Text,
  holder: Holder,
  entry: Entry,
  role: state.Role?,
  is_me: Bool,
  has_version: Bool,
  may_correct: Bool,
  may_set_role: Bool,
}

pub data Family { grandma: Text, relatives: List<Relative> }

export query list(user: User, db: State, id: Text) -> Family {
  viewer = access.viewer(db, user, id)
  lineage = db.lineage(viewer.reader)
  relatives = db.people_in(viewer.reader).map((person_id, person) => Relative {
    id: person_id,
    holder: access.holder_of(person_id, person),
    entry: Entry { name: person.name, teacher_id: lineage.teacher_of(person_id) },
    role: viewer.role_of(db, person),
    is_me: viewer.is_me(person),
    has_version: viewer.version_of(db, person) is not none,
    may_set_role: viewer.may_set_role(person),
    may_correct: viewer.correction_refusal(person) is none,
  })

  Family { grandma: viewer.recipe(db).details.grandma, relatives }
}

// Adds someone who has no account, and returns their id.
export mutation add(user: User, edit db: State, edit tx: Tx, id: Text, entry: Entry) -> Text {
  viewer = access.viewer(db, user, id)
  person_id = tx.new_id()
  add_person(edit db, viewer, person_id, Person {
    name: entry.name,
    account_id: none,
    added_by: user.id,
  })

  set_teacher(edit db, viewer, person_id, entry.teacher_id)
  person_id
}

export mutation correct(
  user: User,
  edit db: State,
  id: Text,
  person_id: Text,
  change: Edit<Entry>,
) -> Entry {
  viewer = access.viewer(db, user, id)
  person = viewer.person_to_correct(db, person_id)
  entry = change.over(Entry {
    name: person.name,
    teacher_id: db.lineage(viewer.reader).teacher_of(person_id),
  })

  // An earlier release may have saved a blank name, or one that reads like another's, and that
  // mustn't stop a change of teacher. So a name that stays as it was isn't checked.
  if entry.name != person.name {
    check_new_name(db.people_in(viewer.reader), person_id, entry.name)
  }

  set_teacher(edit db, viewer, person_id, entry.teacher_id)
  db.put_person(viewer.reader, person_id, Person { ..person, name: entry.name })
  entry
}

// Takes a name that was added by mistake out of the tree.
export mutation erase(
  user: User,
  edit db: State,
  id: Text,
  person_id: Text,
  seen_name: Seen<Text>,
) {
  viewer = access.viewer(db, user, id)
  person = viewer.person_to_correct(db, person_id)
  seen_name.check_unchanged(person.name)
  if person.account_id is not none {
    fail calls.invalid("{isolated(person.name)} has joined, so they stay in the tree.")
  }

  if db.lineage(viewer.reader).has_students(person_id) {
    fail calls.invalid("Someone learned from {isolated(person.name)}, so they stay in the tree.")
  }

  set_teacher(edit db, viewer, person_id, none)
  db.remove_person(viewer.reader, person_id)
}

pub fn add_person(edit db: State, viewer: Viewer, person_id: Str, take person: Person) {
  if db.person_count(viewer.reader) >= max_relatives {
    fail calls.invalid("This tree is full. It has room for {max_relatives} relatives.")
  }

  check_new_name(db.people_in(viewer.reader), person_id, person.name)
  db.insert_person(viewer.reader, person_id, person)
}

// People pick their teacher by name, so two with the same one would be mixed up.
fn check_new_name(people: Map<Text, Person>, person_id: Str, name: Str) {
  check_not_blank(name, :person)
  for other_id, other in people {
    if other_id != person_id and is_same_name(other.name, name) {
      fail calls.invalid(
        "Someone called {isolated(unicode.trim(name))} is already in the tree. Add a surname or a nickname.",
        field: "name",
      )
    }
  }
}

pub fn set_teacher(edit db: State, viewer: Viewer, student_id: Str, teacher_id: Str?) {
  _ = viewer.person_to_correct(db, student_id)
  if teacher_id is some(chosen)
      and chosen != grandma_id
      and db.person(viewer.reader, chosen) is none {
    fail calls.invalid(
      "That teacher is no longer in the tree. Choose another.",
      field: "teacher_id",
    )
  }

  changed = db.lineage(viewer.reader).with_teacher(student_id, teacher_id)
    else fail calls.invalid(own_teacher, field: "teacher_id")
  db.put_lineage(viewer.reader, changed)
}

const own_teacher = "Nobody can be their own teacher, even through other people. Choose someone from further up the tree."
