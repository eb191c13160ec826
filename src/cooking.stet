// The party's guests, and who cooks for them. None of it needs a version, or reporting to be open.
// Each mutation claims to hold its recipe still, so the same cook stays chosen, as `a_choice_stays`
// in closed_choice.stet proves.
import calls { Edit, Seen }
import server/backend { User }
import ../share/servings { Headcount, left_text }
import ./access
import ./access { Holder }
import ./plan { Plan }
import ./state { State }

// This has no upper limit, so that an offer that's too large is always told how many are left.
pub type OfferSize = Int where it >= 1, "Offer to cook for at least one guest."

pub data Offer {
  key person_id: Text,
  holder: Holder,
  name: Text,
  guests: Headcount,
  is_mine: Bool,
  may_cancel: Bool,
}

// `left` is how many guests nobody has offered to cook for.
pub data Cooking { guests: Headcount?, left: Int, offers: List<Offer>, may_set_guests: Bool }

// The offers are in the order that their people were added to the tree.
export query of_party(user: User, db: State, id: Text) -> Cooking {
  viewer = access.viewer(db, user, id)
  saved = db.plan(viewer.reader)
  var offers = List<Offer>()
  for person_id, person in db.people_in(viewer.reader) {
    account_id = person.account_id else continue
    offers.push(Offer {
      person_id,
      holder: access.holder_of(person_id, person),
      name: person.name,
      guests: saved.offer_of(account_id) else continue,
      is_mine: viewer.is_me(person),
      may_cancel: viewer.may_cancel_offer(person),
    })
  }

  Cooking {
    guests: saved.guests,
    left: saved.left(),
    offers,
    may_set_guests: viewer.may_set_guests(),
  }
}

// None clears them.
export mutation set_guests(
  user: User,
  edit db: State,
  id: Text,
  change: Edit<Headcount?>,
) -> Headcount? {
  claim db.differs_only_in_plan(old db, id) and db.holds_recipe_still(old db, id)
  claim if succeeds {
    (was, now) = ((old db).plan_row(id), db.plan_row(id))
    change.over(was.guests) returns typed
      and now.guests == typed
      and every cook: Text { now.offer_of(cook) == was.offer_of(cook) }
  }

  viewer = access.organizer(db, user, id)
  saved = db.plan(viewer.reader)
  guests = change.over(saved.guests)
  changed = saved.with_guests(guests) else {
    limit = if guests is none { "be cleared" } else { "go below {saved.offered().with_commas()}" }
    fail calls.invalid(
      "The guests can't {limit} until an offer is changed or cancelled. {left_text(saved.left())}"
    )
  }

  db.put_plan(viewer.reader, changed)
  guests
}

// Makes or changes the user's own offer. None takes it back.
export mutation offer(
  user: User,
  edit db: State,
  id: Text,
  change: Edit<OfferSize?>,
) -> OfferSize? {
  claim db.differs_only_in_plan(old db, id) and db.holds_recipe_still(old db, id)
  claim if succeeds {
    (was, now) = ((old db).plan_row(id), db.plan_row(id))
    change.over(was.offer_of(user.id)) returns typed
      and now.offer_of(user.id) == typed
      and now.differs_only_for(was, user.id)
  }

  viewer = access.viewer(db, user, id)
  saved = db.plan(viewer.reader)
  own: OfferSize? = saved.offer_of(user.id)
  guests = change.over(own) else {
    db.end_offer(viewer.reader, user.id)
    return none
  }

  changed = saved.with_offer(user.id, guests) else fail calls.invalid(too_many(saved, own))
  db.put_plan(viewer.reader, changed)
  guests
}

// Cancelling an offer that has already ended changes nothing.
export mutation cancel_offer(
  user: User,
  edit db: State,
  id: Text,
  seen_holder: Seen<Holder>,
  seen_guests: Seen<Headcount>,
) {
  claim db.differs_only_in_plan(old db, id) and db.holds_recipe_still(old db, id)
  claim if succeeds and db.person_row(id, seen_holder.value.person_id)?.account_id is some(cook) {
    db.plan_row(id).offer_of(cook) is none
      and db.plan_row(id).differs_only_for((old db).plan_row(id), cook)
  }

  // Nobody's offer ends in place of someone who has gone.
  claim if access.account_shown(old db, id, seen_holder.value) is none { identical(db, old db) }

  viewer = access.viewer(db, user, id)
  account_id = viewer.cook_to_cancel(db, seen_holder) else return
  guests = db.plan(viewer.reader).offer_of(account_id) else return
  seen_guests.check_unchanged(guests)
  db.end_offer(viewer.reader, account_id)
}

fn too_many(saved: Plan, own: Int?) -> Text {
  if saved.guests is none {
    return "Nobody can offer to cook until an organizer sets the guests."
  }

  if own is some(guests) {
    "That's too many. {left_text(saved.left())} With your {guests.with_commas()}, you can cook for up to {(guests + saved.left()).with_commas()}."
  } else {
    "That's too many. {left_text(saved.left())}"
  }
}
