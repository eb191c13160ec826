// Proves that someone outside a family learns nothing by naming its recipe. Nothing calls this
// code. access.tests finds every export by itself, and also tries the ones that name no recipe.
import calls { Edit, Seen }
import server/backend { Tx, User }
import ../share/choice { Choice }
import ../share/details { Details }
import ../share/names { IngredientName, PersonName }
import ../share/servings { Headcount }
import ./access { Holder }
import ./cooking { OfferSize }
import ./drift
import ./family { Entry }
import ./ingredients
import ./invitations { Unclaimed }
import ./membership
import ./party
import ./recipes
import ./requests
import ./state { Role, State }
import ./versions { Report }

// Every export that takes a recipe's id, with its other arguments. Add a case for each new one.
pub type MemberCall =
  | see_cooking
  | set_guests(Edit<Headcount?>)
  | offer(Edit<OfferSize?>)
  | cancel_offer(Seen<Holder>, Seen<Headcount>)
  | see_drift
  | see_family
  | add_person(Entry)
  | correct_person(Text, Edit<Entry>)
  | erase_person(Text, Seen<Text>)
  | see_ingredients
  | add_ingredient(IngredientName)
  | remove_ingredient(Text)
  | make_main(Text)
  | move_ingredient(Text, Text?)
  | see_code
  | replace_code
  | set_role(Seen<Holder>, Seen<Role?>, Role)
  | leave
  | free_name(Seen<Holder>, Seen<Text>)
  | close(Seen<Choice>)
  | reopen
  | see_summary
  | change_details(Edit<Details>)
  | delete
  | see_requests
  | ask(IngredientName)
  | decline(Text)
  | see_version
  | save_version(Edit<Report>)
  | withdraw(Seen<Report>)
  | put_back(Text)

fn send(call: MemberCall, user: User, edit db: State, edit tx: Tx, id: Text) {
  match call {
    :see_cooking => { _ = cooking.of_party(user, db, id) }
    :set_guests(change) => { _ = cooking.set_guests(user, edit db, id, change) }
    :offer(change) => { _ = cooking.offer(user, edit db, id, change) }
    :cancel_offer(holder, seen) => cooking.cancel_offer(user, edit db, id, holder, seen)
    :see_drift => { _ = drift.of_recipe(user, db, id) }
    :see_family => { _ = family.list(user, db, id) }
    :add_person(entry) => { _ = family.add(user, edit db, edit tx, id, entry) }
    :correct_person(person_id, change) => {
      _ = family.correct(user, edit db, id, person_id, change)
    }
    :erase_person(person_id, seen) => family.erase(user, edit db, id, person_id, seen)
    :see_ingredients => { _ = ingredients.list(user, db, id) }
    :add_ingredient(name) => ingredients.add(user, edit db, id, name)
    :remove_ingredient(name) => ingredients.remove(user, edit db, id, name)
    :make_main(name) => ingredients.make_main(user, edit db, id, name)
    :move_ingredient(name, before) => ingredients.move(user, edit db, id, name, before)
    :see_code => { _ = invitations.code(user, db, id) }
    :replace_code => invitations.replace_code(user, edit db, edit tx, id)
    :set_role(holder, seen, role) =>
      membership.set_role(user, edit db, edit tx, id, holder, seen, role)
    :leave => membership.leave(user, edit db, id)
    :free_name(holder, seen) => membership.free_name(user, edit db, id, holder, seen)
    :close(seen) => party.close(user, edit db, id, seen)
    :reopen => party.reopen(user, edit db, id)
    :see_summary => { _ = recipes.summary(user, db, id) }
    :change_details(change) => { _ = recipes.change_details(user, edit db, id, change) }
    :delete => recipes.delete(user, edit db, id)
    :see_requests => { _ = requests.list(user, db, id) }
    :ask(name) => requests.ask(user, edit db, id, name)
    :decline(name) => requests.decline(user, edit db, id, name)
    :see_version => { _ = versions.mine(user, db, id) }
    :save_version(change) => { _ = versions.save(user, edit db, edit tx, id, change) }
    :withdraw(seen) => versions.withdraw(user, edit db, edit tx, id, seen)
    :put_back(withdrawal_id) => versions.put_back(user, edit db, id, withdrawal_id)
  }
}

// A stranger, or someone who was removed, gets the same refusal whatever the server holds, and
// whether or not the recipe exists.
pub fn outsider_learns_nothing(
  call: MemberCall,
  user: User,
  id: Text,
  edit db: State,
  edit other_db: State,
  edit tx: Tx,
) -> ProofOnly<Bool> fails nothing {
  claim result

  if is_inside(db, user, id) or is_inside(other_db, user, id) { return proof_only(true) }
  one = refusal(() => send(call, user, edit db, edit tx, id))
  other = refusal(() => send(call, user, edit other_db, edit tx, id))
  proof_only(one is not none and identical(one, other))
}

// This doesn't ask access.stet, or a mistake there would change the rule along with the code.
fn is_inside(db: State, user: User, id: Str) -> Bool {
  db.own_membership(user, id)?.role is some(:organizer | :relative)
}

// Every export that takes an invitation's code.
pub type LinkCall = open_as_visitor | open | accept(PersonName) | accept_as(Seen<Unclaimed>)

fn follow(call: LinkCall, user: User, edit db: State, edit tx: Tx, id: Text, code: Text) {
  match call {
    :open_as_visitor => { _ = invitations.open(none, db, id, code) }
    :open => { _ = invitations.open(user, db, id, code) }
    :accept(name) => invitations.accept(user, edit db, edit tx, id, code, name)
    :accept_as(seen) => invitations.accept_as(user, edit db, id, code, seen)
  }
}

// So does anyone whose link is wrong, or has been replaced.
pub fn wrong_link_learns_nothing(
  call: LinkCall,
  user: User,
  id: Text,
  code: Text,
  edit db: State,
  edit other_db: State,
  edit tx: Tx,
) -> ProofOnly<Bool> fails nothing {
  proved require db.recipe_row(id)?.invitation_code != code
  proved require other_db.recipe_row(id)?.invitation_code != code
  claim result

  one = refusal(() => follow(call, user, edit db, edit tx, id, code))
  other = refusal(() => follow(call, user, edit other_db, edit tx, id, code))
  proof_only(one is not none and identical(one, other))
}

fn refusal<E>(call: fn() fails E) -> E? {
  call() catch failure { return failure }
  none
}
