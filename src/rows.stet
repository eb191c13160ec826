// The only way to a family's rows from outside this module. Each function takes a Reader, and
// reaches just the rows of the recipe that it's for, so without one no code can even count them.
// access.stet says who gets a Reader. The one other way is namesakes.stet, which returns nothing.
part of state

// ## What needs no Reader

pub fn State.own_membership(self, user: User, recipe_id: Str) -> Member? {
  @members.get((recipe_id, user.id))
}

// The recipes that the user has joined, with the oldest first. They may have been removed since.
pub fn State.own_memberships(self, user: User) -> List<(Text, Member)> {
  @members.all_with_key(it => it.account, user.id).map(row => (row.key().0, row.value()))
}

pub fn State.own_membership_count(self, user: User) -> Int {
  @members.count_by(it => it.account, user.id)
}

// The id has to be new, so this lets nobody into a recipe that's already there.
pub fn State.start_recipe(edit self, user: User, id: Str, take recipe: Recipe, person_id: Str) {
  @recipes.insert(id, Private(id, recipe))
  @members.insert((id, user.id), Member { role: :organizer, person_id })
}

// ## The recipe

pub fn State.recipe(self, reader: Reader) -> Recipe? {
  contents(@recipes.get(reader.owner), reader)
}

pub fn State.put_recipe(edit self, reader: Reader, take recipe: Recipe) {
  @recipes.put(reader.owner, Private(reader.owner, recipe))
}

// Removes the recipe with its tree, its requests and its plan, but not its members or their
// versions.
pub fn State.remove_recipe(edit self, reader: Reader) {
  id = reader.owner
  _ = @people.remove_range(:under(id))
  _ = @requests.remove_range(:under(id))
  @lineages.remove(id)
  @plans.remove(id)
  @recipes.remove(id)
}

// ## Members

pub fn State.member(self, reader: Reader, account_id: Str) -> Member? {
  @members.get((reader.owner, account_id))
}

pub fn State.put_member(edit self, reader: Reader, account_id: Str, take member: Member) {
  @members.put((reader.owner, account_id), member)
}

// A version that they had withdrawn goes with them.
pub fn State.remove_member(edit self, reader: Reader, account_id: Str) {
  @members.remove((reader.owner, account_id))
  @withdrawals.remove((reader.owner, account_id))
}

// ## The tree

pub fn State.person(self, reader: Reader, person_id: Str) -> Person? {
  @people.get((reader.owner, person_id))
}

// Everyone in the tree, by their id, in the order that they were added.
pub fn State.people_in(self, reader: Reader) -> Map<Text, Person> {
  claim every id: Text { result.get(id) == @person_row(reader.owner, id) }

  var people = Map<Text, Person>()
  for row in @people.all().under(reader.owner) {
    invariant every id: Text {
      people.get(id)
        == if _rest.rows_left().get((reader.owner, id)) is none {
          @person_row(reader.owner, id)
        } else {
          none
        }
    }

    people[row.key().1] = row.value()
  }

  people
}

pub fn State.person_count(self, reader: Reader) -> Int { @people.count_under(reader.owner) }

pub fn State.insert_person(edit self, reader: Reader, person_id: Str, take person: Person) {
  @people.insert((reader.owner, person_id), person)
}

pub fn State.put_person(edit self, reader: Reader, person_id: Str, take person: Person) {
  @people.put((reader.owner, person_id), person)
}

pub fn State.remove_person(edit self, reader: Reader, person_id: Str) {
  @people.remove((reader.owner, person_id))
}

pub fn State.lineage(self, reader: Reader) -> Lineage { @lineages.get(reader.owner) else Lineage() }

pub fn State.put_lineage(edit self, reader: Reader, take lineage: Lineage) {
  @lineages.put(reader.owner, lineage)
}

// ## Versions

pub fn State.version(self, reader: Reader, account_id: Str) -> Version? {
  contents(@versions.get((reader.owner, account_id)), reader)
}

pub fn State.versions_in(self, reader: Reader) -> List<Version> {
  claim every account_id: Text {
    if @version_row(reader.owner, account_id) is some(version) {
      any it in result { identical(it, version) }
    }
  }

  @versions.all().under(reader.owner).values().filter_map(stored => copy stored.read(reader))
}

pub fn State.version_count(self, reader: Reader) -> Int { @versions.count_under(reader.owner) }

// This takes the place of one that they had withdrawn.
pub fn State.put_version(edit self, reader: Reader, account_id: Str, take version: Version) {
  @versions.put((reader.owner, account_id), Private(reader.owner, version))
  @withdrawals.remove((reader.owner, account_id))
}

pub fn State.remove_version(edit self, reader: Reader, account_id: Str) {
  @versions.remove((reader.owner, account_id))
}

// This takes a User, and not an account's id, so that no code can ask for someone else's.
pub fn State.own_withdrawal(self, reader: Reader, user: User) -> Withdrawal? {
  contents(@withdrawals.get((reader.owner, user.id)), reader)
}

pub fn State.withdraw_version(edit self, reader: Reader, account_id: Str, take kept: Withdrawal) {
  @remove_version(reader, account_id)
  @withdrawals.put((reader.owner, account_id), Private(reader.owner, kept))
}

// ## Requests

pub fn State.requests_in(self, reader: Reader) -> List<Request> {
  @requests.all().under(reader.owner).values()
}

pub fn State.insert_request(edit self, reader: Reader, take request: Request) {
  @requests.insert((reader.owner, copy request.ingredient), request)
}

pub fn State.remove_request(edit self, reader: Reader, ingredient: Str) {
  @requests.remove((reader.owner, ingredient))
}

// ## The party

pub fn State.plan(self, reader: Reader) -> Plan { @plans.get(reader.owner) else Plan() }

pub fn State.put_plan(edit self, reader: Reader, take planned: Plan) {
  @plans.put(reader.owner, planned)
}

// This changes nothing if the account has no offer.
pub fn State.end_offer(edit self, reader: Reader, account_id: Str) {
  saved = @plan(reader)
  if saved.offer_of(account_id) is not none { @put_plan(reader, saved.without_offer(account_id)) }
}

fn contents<T: Copy + Owned>(stored: Private<T>?, reader: Reader) -> T? {
  (try stored).read(reader)
}

// ## The rows as a claim sees them, which takes no Reader since a claim never runs

pub spec fn State.recipe_row(self, recipe_id: Str) -> Recipe? {
  contents(@recipes.row(recipe_id), private_rows.read_as(recipe_id))
}

pub spec fn State.member_row(self, recipe_id: Str, account_id: Str) -> Member? {
  @members.row((recipe_id, account_id))
}

pub spec fn State.person_row(self, recipe_id: Str, person_id: Str) -> Person? {
  @people.row((recipe_id, person_id))
}

pub spec fn State.version_row(self, recipe_id: Str, account_id: Str) -> Version? {
  contents(@versions.row((recipe_id, account_id)), private_rows.read_as(recipe_id))
}

pub spec fn State.withdrawal_row(self, recipe_id: Str, account_id: Str) -> Withdrawal? {
  contents(@withdrawals.row((recipe_id, account_id)), private_rows.read_as(recipe_id))
}

pub spec fn State.lineage_row(self, recipe_id: Str) -> Lineage {
  @lineages.row(recipe_id) else Lineage()
}

pub spec fn State.plan_row(self, recipe_id: Str) -> Plan { @plans.row(recipe_id) else Plan() }

// Nothing has changed but one recipe's guests and offers.
pub spec fn State.differs_only_in_plan(self, before: State, recipe_id: Text) -> Bool {
  identical(self, State { ..before, plans: @plans })
    and @plans.differs_only_at(before.plans, recipe_id)
}

// Nothing has changed but whether a recipe is closed, and its link.
pub spec fn State.differs_only_in_access(self, before: State, recipe_id: Text) -> Bool {
  identical(self, State { ..before, recipes: @recipes })
    and @recipes.differs_only_at(before.recipes, recipe_id)
    and before.recipe_row(recipe_id) is some(was)
    and @recipe_row(recipe_id) is some(now)
    and now.details == was.details
    and now.ingredients == was.ingredients
    and now.main == was.main
}

// Nothing has changed but one cook's version, in the tree or withdrawn.
pub spec fn State.differs_only_in_version(
  self,
  before: State,
  recipe_id: Text,
  account_id: Text,
) -> Bool {
  identical(self, State { ..before, versions: @versions, withdrawals: @withdrawals })
    and @versions.differs_only_at(before.versions, (recipe_id, account_id))
    and @withdrawals.differs_only_at(before.withdrawals, (recipe_id, account_id))
}

// Nothing has changed but one place in a tree, and one account's membership of that recipe and what
// it had withdrawn from it.
pub spec fn State.differs_only_at(
  self,
  before: State,
  recipe_id: Text,
  person_id: Text,
  account_id: Text,
) -> Bool {
  identical(self, State { ..before, people: @people, members: @members, withdrawals: @withdrawals })
    and @people.differs_only_at(before.people, (recipe_id, person_id))
    and @members.differs_only_at(before.members, (recipe_id, account_id))
    and @withdrawals.differs_only_at(before.withdrawals, (recipe_id, account_id))
}
