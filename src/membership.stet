// Changing who belongs to a recipe. Nobody changes their own role, so an organizer is always left.
import calls { Seen }
import server/backend { Tx, User }
import ./access
import ./access { Holder, Joined, Viewer }
import ./invitations
import ./state { Member, Person, State }

pub type Role = state.Role

// Someone who is removed can no longer see the recipe, and their offer to cook ends. Their version
// stays, since only its cook may change it.
export mutation set_role(
  user: User,
  edit db: State,
  edit tx: Tx,
  id: Text,
  seen_holder: Seen<Holder>,
  seen_role: Seen<Role?>,
  role: Role,
) {
  claim if succeeds {
    access.account_shown(old db, id, seen_holder.value) is some(meant)
      and db.member_row(id, meant)?.role == role
      and every other: Text {
        other == meant or db.member_row(id, other) == (old db).member_row(id, other)
      }
  }

  viewer = access.organizer(db, user, id)
  other = viewer.other_member(db, seen_holder)
  seen_role.check_unchanged(other.role)
  db.put_member(viewer.reader, other.account_id, Member { role, person_id: other.person_id })

  if role == :removed {
    db.end_offer(viewer.reader, other.account_id)

    // Otherwise they could come back by the old link, with a new account.
    invitations.set_code(edit db, viewer, tx.new_id())
  }
}

export mutation leave(user: User, edit db: State, id: Text) {
  viewer = access.viewer(db, user, id)
  give_up_place(edit db, viewer, viewer.member_to_leave(db))
  db.end_offer(viewer.reader, user.id)
}

// Makes it as if someone who was removed had left, so that their name can be corrected or taken.
export mutation free_name(
  user: User,
  edit db: State,
  id: Text,
  seen_holder: Seen<Holder>,
  seen_name: Seen<Text>,
) {
  claim if succeeds {
    place = seen_holder.value.person_id
    (old db).member_row(id, user.id)?.role == :organizer
      and (old db).person_row(id, place) is some(was)
      and was.account_id is some(freed)
      and access.account_shown(old db, id, seen_holder.value) == freed
      and (old db).member_row(id, freed)?.role == :removed
      and (old db).version_row(id, freed) is none
      and db.member_row(id, freed) is none
      and db.person_row(id, place) == Person { ..was, account_id: none }
      and db.differs_only_at(old db, id, place, freed)
  }

  // So the same cook is chosen, as `a_choice_stays` in closed_choice.stet proves.
  claim if (old db).is_valid() { db.holds_recipe_still(old db, id) }

  viewer = access.organizer(db, user, id)
  removed = viewer.member_to_free(db, seen_holder)
  seen_name.check_unchanged(removed.person.name)
  give_up_place(edit db, viewer, removed)  // Any offer of theirs ended when they were removed.
}

// Their name stays in the tree with no account, since others may have learned from them.
fn give_up_place(edit db: State, viewer: Viewer, joined: Joined) {
  db.put_person(viewer.reader, joined.person_id, Person { ..joined.person, account_id: none })
  db.remove_member(viewer.reader, joined.account_id)
}
