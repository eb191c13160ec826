// What someone can do in a recipe or ask of it, with no page. A function whose name ends in "ing"
// makes a call from what they'd be shown now, for a test to send at once, late or in a race.
//
// `Server.FILE.NAME(…)` makes the call that the page would. A client's `send` sends it and returns
// the result, or fails as it would on the page. `post_call` returns the whole reply.
import calls { Edit, Seen }
import server/scenarios { TestClient }
import ../../share/choice { choice_in }
import ../../share/details { Details }
import ../../share/grams { Amount, Grams }
import ../../share/names { IngredientName, PersonName }
import ../../share/servings { Headcount }
import ../cooking { Cooking, OfferSize }
import ../drift
import ../family { Entry, Relative }
import ../invitations { Unclaimed }
import ../membership { Role }
import ../party
import ../recipes { NewRecipe }
import ../versions { Report, Story }
import ./accounts { joined }

// ## The recipe

pub fn dumplings() -> Details {
  Details { dish: "Dumplings", grandma: "Oma", party_on: none }
}

pub fn starting(
  details: Details,
  ingredients: List<IngredientName>,
  main: Str,
) -> calls.ExportCall<Text> {
  Server.recipes.start(NewRecipe { details, ingredients, main })
}

// Returns the id of a recipe whose main ingredient is flour, which is scaled to 500 g.
pub fn start_dumplings(organizer: TestClient) -> Text {
  organizer.send(starting(dumplings(), ["Flour", "Water", "Butter", "Salt"], "Flour"))
}

pub fn change_details(organizer: TestClient, id: Str, details: Details) {
  was = organizer.send(Server.recipes.summary(id)).details
  _ = organizer.send(Server.recipes.change_details(id, Edit.of(was, details)))
}

// ## Joining and roles

pub fn code_of(organizer: TestClient, id: Str) -> Text {
  organizer.send(Server.invitations.code(id)) else panic("they aren't an organizer")
}

// Has someone make an account and join the recipe.
pub fn invited(organizer: TestClient, id: Str, name: PersonName) -> TestClient {
  relative = joined(name)
  relative.send(Server.invitations.accept(id, code_of(organizer, id), name))
  relative
}

// Joins under a name that's in the tree and has no account.
pub fn taking_name(organizer: TestClient, id: Str, name: Str) -> calls.ExportCall<()> {
  place = Unclaimed { id: relative_named(organizer, id, name).id, name }
  Server.invitations.accept_as(id, code_of(organizer, id), Seen.of(place))
}

pub fn take_name(newcomer: TestClient, organizer: TestClient, id: Str, name: Str) {
  newcomer.send(taking_name(organizer, id, name))
}

pub fn giving_role(member: TestClient, id: Str, name: Str, role: Role) -> calls.ExportCall<()> {
  relative = relative_named(member, id, name)
  Server.membership.set_role(id, Seen.of(relative.holder), Seen.of(relative.role), role)
}

pub fn freeing(member: TestClient, id: Str, name: Str) -> calls.ExportCall<()> {
  Server.membership.free_name(
    id,
    Seen.of(relative_named(member, id, name).holder),
    Seen.of(Text(name)),
  )
}

// ## The tree

pub fn relative_named(member: TestClient, id: Str, name: Str) -> Relative {
  family = member.send(Server.family.list(id))
  family.relatives.first_where(it => it.entry.name == name) else panic("they aren't in the tree")
}

pub fn add_elder(member: TestClient, id: Str, name: PersonName, teacher_id: Text?) -> Text {
  member.send(Server.family.add(id, Entry { name, teacher_id }))
}

pub fn choose_teacher(member: TestClient, id: Str, name: Str, teacher_id: Text?) {
  was = relative_named(member, id, name)
  change = Edit.of(was.entry, Entry { ..was.entry, teacher_id })
  _ = member.send(Server.family.correct(id, was.id, change))
}

pub fn rename(member: TestClient, id: Str, name: Str, new_name: PersonName) {
  was = relative_named(member, id, name)
  change = Edit.of(was.entry, Entry { ..was.entry, name: new_name })
  _ = member.send(Server.family.correct(id, was.id, change))
}

// ## Versions

pub fn report_of(cook: TestClient, id: Str) -> Report { cook.send(Server.versions.mine(id)).report }

// The amounts are in the order of the recipe's list.
pub fn reporting(
  cook: TestClient,
  id: Str,
  amounts: [Amount],
  teacher_id: Text? = none,
) -> calls.ExportCall<Report> {
  was = report_of(cook, id)
  var now = Report { ..was, teacher_id }
  for i, amount in amounts { now.amounts[i].grams = amount }
  Server.versions.save(id, Edit.of(was, now))
}

pub fn report(cook: TestClient, id: Str, amounts: [Amount], teacher_id: Text? = none) {
  _ = cook.send(reporting(cook, id, amounts, teacher_id))
}

// Changes the servings, the method or both, and leaves the rest of the version.
pub fn describe(cook: TestClient, id: Str, servings: Headcount?, steps: Text? = none) {
  was = report_of(cook, id)
  now = Report { ..was, servings, method: steps else was.method }
  _ = cook.send(Server.versions.save(id, Edit.of(was, now)))
}

pub fn tell_story(cook: TestClient, id: Str, story: Story) {
  was = report_of(cook, id)
  _ = cook.send(Server.versions.save(id, Edit.of(was, Report { ..was, story })))
}

pub fn withdraw_version(cook: TestClient, id: Str) {
  cook.send(Server.versions.withdraw(id, Seen.of(report_of(cook, id))))
}

pub fn has_withdrawal(cook: TestClient, id: Str) -> Bool {
  cook.send(Server.versions.mine(id)).withdrawal_id is not none
}

pub fn putting_back(cook: TestClient, id: Str) -> calls.ExportCall<()> {
  Server.versions.put_back(id, cook.send(Server.versions.mine(id)).withdrawal_id else "made-up")
}

pub fn put_back_version(cook: TestClient, id: Str) { cook.send(putting_back(cook, id)) }

// ## The choice

pub fn chosen_name(member: TestClient, id: Str) -> Text? {
  drift = member.send(Server.drift.of_recipe(id))
  drift.cooks.first_where(cook => cook.id == drift.chosen_id)?.name
}

pub fn totals_in(member: TestClient, id: Str) -> List<Grams> {
  member.send(Server.drift.of_recipe(id)).cooks.filter_map(cook => cook.version?.total)
}

pub fn closing(member: TestClient, id: Str) -> calls.ExportCall<()> {
  choice = choice_in(member.send(Server.drift.of_recipe(id))) else panic("nobody has reported")
  Server.party.close(id, Seen.of(choice))
}

// ## Guests and offers

pub fn cooking_of(member: TestClient, id: Str) -> Cooking {
  member.send(Server.cooking.of_party(id))
}

pub fn planning(member: TestClient, id: Str, guests: Headcount?) -> calls.ExportCall<Headcount?> {
  Server.cooking.set_guests(id, Edit.of(cooking_of(member, id).guests, guests))
}

pub fn plan_for(member: TestClient, id: Str, guests: Headcount?) {
  _ = member.send(planning(member, id, guests))
}

pub fn offering(cook: TestClient, id: Str, guests: OfferSize?) -> calls.ExportCall<OfferSize?> {
  was: OfferSize? = cooking_of(cook, id).offers.first_where(it => it.is_mine)?.guests
  Server.cooking.offer(id, Edit.of(was, guests))
}

pub fn offer_to_cook(cook: TestClient, id: Str, guests: OfferSize?) {
  _ = cook.send(offering(cook, id, guests))
}

pub fn cancelling(member: TestClient, id: Str, name: Str) -> calls.ExportCall<()> {
  shown = cooking_of(member, id).offers.first_where(it => it.name == name)?.guests else 1
  Server.cooking.cancel_offer(id, Seen.of(relative_named(member, id, name).holder), Seen.of(shown))
}
