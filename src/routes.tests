// The server against a plain model of NOTES.md. A server that refused everything would keep every
// saved rule, so this also expects each fair request to be accepted, and to do what it says.
import calls { Edit }
import server/scenarios { TestClient, kill, start }
import ../share/details { Details }
import ../share/grams { Amount, Grams }
import ../share/names { IngredientName }
import ../share/people { grandma_id }
import ../share/survey { Drift }
import ./helpers/accounts { joined }
import ./helpers/actions {
  cancelling, closing, cooking_of, describe, dumplings, freeing, giving_role, has_withdrawal,
  invited, offer_to_cook, plan_for, put_back_version, report_of, starting, take_name,
  withdraw_version,
}
import ./main { play }
import ./membership { Role }
import ./versions { Line, Report }

type Cook = ann | bo | cy | di
type Food = flour | water | salt | rum
type Teacher = unknown | grandma | cook(Cook)

// In hundreds of grams. Each divides the batch of 600 g, so the model has no fractions.
type Hundreds = Int where 0 <= it <= 3
data Mix { flour: Hundreds, water: Hundreds, salt: Hundreds, rum: Hundreds = 0 }

// Few enough that offers often run out of guests.
type Few = Int where 1 <= it <= 6

type Action =
  | report(Mix, Teacher)
  | withdraw
  | put_back
  | add(Food)
  | remove(Food)
  | make_main(Food)
  | move_last(Food)
  | close
  | reopen
  | set_role(Cook, Role)
  | leave
  | free_name(Cook)
  | come_back
  | describe(Few?)
  | set_guests(Few?)
  | offer(Few?)
  | cancel_offer(Cook)

type Turns = List<(Cook, Action)> where it.size <= 16

// ## The model

// A cook who has left, or whose name was freed, has no role. `tie_order` is the order that the
// versions were first reported in, including any that have been withdrawn.
type Model {
  roles: List<Role?> = [:organizer, :organizer, :relative, :relative],
  teachers: List<Teacher> = [:unknown, :unknown, :unknown, :unknown],
  foods: List<Food> = [:flour, :water, :salt],
  main: Food = :flour,
  versions: Map<Cook, Mix> = Map(),
  withdrawn: Map<Cook, Mix> = Map(),
  tie_order: List<Cook> = [],
  is_closed: Bool = false,
  servings: List<Int?> = [none, none, none, none],
  guests: Int? = none,
  offers: List<Int> = [0, 0, 0, 0],
}

fn Mix.of(self, food: Food) -> Int { [@flour, @water, @salt, @rum][Int(food)] }

fn Model.allows(self, cook: Cook, action: Action) -> Bool {
  role = @roles[Int(cook)]
  if role is none or role == :removed { return role is none and action is :come_back }
  is_organizer = role == :organizer
  match action {
    :report(mix, teacher) => not @is_closed and @fits(mix) and not @leads_to(teacher, cook)
    :withdraw => not @is_closed or not @versions.has(cook)
    :put_back => not @is_closed and @withdrawn.get(cook) is some(mix) and @fits(mix)
    :add(food) => is_organizer and not @foods.has(food)
    :remove(food) => is_organizer
      and food != @main
      and @users_of(food) == 0
      and @foods.count(it => it != food) >= 2
    :make_main(food) =>
      is_organizer and not @is_closed and @foods.has(food) and @users_of(food) == @versions.size
    :move_last(food) => is_organizer and @foods.has(food)
    :close => is_organizer and @versions.size > 0
    :reopen => is_organizer
    :set_role(other, _) => is_organizer and other != cook and @roles[Int(other)] is not none
    :leave => not is_organizer and not @versions.has(cook)
    :free_name(other) =>
      is_organizer and @roles[Int(other)] == :removed and not @versions.has(other)
    :come_back => false
    :describe(_) => not @is_closed and @versions.has(cook)
    :set_guests(guests) => is_organizer and @offers.sum() <= (guests else 0)
    :offer(guests) => @offers.sum() - @offers[Int(cook)] + (guests else 0) <= (@guests else 0)
    :cancel_offer(other) => is_organizer or other == cook
  }
}

fn Model.fits(self, mix: Mix) -> Bool {
  mix.of(@main) > 0 and Food.all.all(food => mix.of(food) == 0 or @foods.has(food))
}

fn Model.users_of(self, food: Food) -> Int { @versions.count((_, mix) => mix.of(food) > 0) }

fn Model.leads_to(self, teacher: Teacher, cook: Cook) -> Bool {
  teacher is :cook(elder) and (elder == cook or @leads_to(@teachers[Int(elder)], cook))
}

fn Model.apply(edit self, cook: Cook, action: Action) {
  match action {
    :report(mix, teacher) => {
      if not @versions.has(cook) { @tie_order = @tie_order.filter(it => it != cook) + [cook] }
      _ = @withdrawn.swap_remove(cook)
      @versions[cook] = mix
      @teachers[Int(cook)] = teacher
      @servings[Int(cook)] = none
    }
    :withdraw => if @versions.swap_remove(cook) is some(mix) { @withdrawn[cook] = mix }
    :put_back => @versions[cook] = @withdrawn.swap_remove(cook) else never
    :add(food) | :move_last(food) => @foods = @foods.filter(it => it != food) + [food]
    :remove(food) => @foods.retain(it => it != food)
    :make_main(food) => @main = food
    :close => @is_closed = true
    :reopen => @is_closed = false
    :set_role(other, role) => @roles[Int(other)] = role
    :leave => @roles[Int(cook)] = none
    :free_name(other) => @roles[Int(other)] = none
    :come_back => @roles[Int(cook)] = :relative
    :describe(servings) => @servings[Int(cook)] = servings
    :set_guests(guests) => @guests = guests
    :offer(guests) => @offers[Int(cook)] = guests else 0
    :cancel_offer(other) => @offers[Int(other)] = 0
  }

  for i, role in @roles {
    if role is none or role == :removed { @offers[i] = 0 }
    if role is none { _ = @withdrawn.swap_remove(Cook.all[i]) }
  }
}

fn Model.scaled(self, mix: Mix, food: Food) -> Int { 600 * mix.of(food) / mix.of(@main) }

fn Model.total_of(self, mix: Mix) -> Int {
  @versions.values().sum(other => Food.all.sum(it => (@scaled(mix, it) - @scaled(other, it)).abs()))
}

fn Model.chosen(self) -> Cook? {
  least = try @versions.values().map(mix => @total_of(mix)).min()
  @tie_order.first_where(cook => @versions.get(cook) is some(mix) and @total_of(mix) == least)
}

// ## The server

type Family { id: Text, clients: List<TestClient>, places: List<Text> }

fn gather() -> Family {
  ann = joined("ann")
  details = Details { ..dumplings(), batch: 600 }
  id = ann.send(starting(details, ["flour", "water", "salt"], "flour"))
  clients = [copy ann, invited(ann, id, "bo"), invited(ann, id, "cy"), invited(ann, id, "di")]
  ann.send(giving_role(ann, id, "bo", :organizer))
  Family { id, clients, places: ann.send(Server.drift.of_recipe(id)).cooks.map(it => copy it.id) }
}

fn Family.id_of(self, teacher: Teacher) -> Text? {
  match teacher {
    :unknown => none
    :grandma => grandma_id
    :cook(cook) => @places[Int(cook)]
  }
}

// What a cook's own screens wouldn't tell them comes from the organizer's.
fn Family.send(self, cook: Cook, action: Action, organizer: TestClient) {
  (id, client) = (@id, @clients[Int(cook)])
  match action {
    :report(mix, teacher) => {
      amounts =
        Food.all.map(it => Line { ingredient: it.name, grams: Amount.of(Grams(mix.of(it) * 100)) })
      now = Report { teacher_id: @id_of(teacher), amounts, story: "" }
      _ = client.send(Server.versions.save(id, Edit.of(report_of(client, id), now)))
    }
    :withdraw => withdraw_version(client, id)
    :put_back => put_back_version(client, id)
    :add(food) => client.send(Server.ingredients.add(id, IngredientName.of(food.name) else never))
    :remove(food) => client.send(Server.ingredients.remove(id, food.name))
    :make_main(food) => client.send(Server.ingredients.make_main(id, food.name))
    :move_last(food) => client.send(Server.ingredients.move(id, food.name, none))
    :close => client.send(closing(organizer, id))
    :reopen => client.send(Server.party.reopen(id))
    :set_role(other, role) => client.send(giving_role(organizer, id, other.name, role))
    :leave => client.send(Server.membership.leave(id))
    :free_name(other) => client.send(freeing(organizer, id, other.name))
    :come_back => take_name(client, organizer, id, cook.name)
    :describe(servings) => describe(client, id, servings, steps: "Stir, says {cook.name}.")
    :set_guests(guests) => plan_for(client, id, guests)
    :offer(guests) => offer_to_cook(client, id, guests)
    :cancel_offer(other) => client.send(cancelling(organizer, id, other.name))
  }
}

fn Family.expect_to_match(self, model: Model, drift: Drift) {
  expect drift.ingredients == model.foods.map(it => Text(it.name)) and drift.main == model.main.name
  expect drift.chosen_id == model.chosen().map(cook => copy @places[Int(cook)])
  expect drift.cooks.size == 4
  for cook in Cook.all {
    (shown, mix) = (drift.cooks[Int(cook)], model.versions.get(cook))
    expect shown.teacher_id == @id_of(model.teachers[Int(cook)])
    expect shown.version?.total == mix.map(it => Grams(model.total_of(it)))
    expect shown.version?.portions.map(it => it.reported)
      == mix.map(it => model.foods.map(food => Grams(it.of(food) * 100)))
    expect mix is none or shown.version?.servings == model.servings[Int(cook)]
    if model.roles[Int(cook)] is some(:organizer | :relative) {
      expect has_withdrawal(@clients[Int(cook)], @id) == model.withdrawn.has(cook)
    }
  }

  party = cooking_of(@organizer(model), @id)
  expect party.guests == model.guests and party.left == (model.guests else 0) - model.offers.sum()
  expect party.offers.map(it => (copy it.name, Int(it.guests)))
    == Cook.all.map(it => (Text(it.name), model.offers[Int(it)])).filter(it => it.1 > 0)
}

fn Family.organizer(self, model: Model) -> TestClient {
  @clients[model.roles.find_where(role => role == :organizer) else panic("there's no organizer")]
}

fn play_against_model(turns: [(Cook, Action)]) {
  play(() => {
    family = gather()
    var model = Model {}
    for (cook, action) in turns {
      if action is :close and model.versions.size == 0 { continue }  // There's no choice to send.
      (is_fair, closed_on) =
        (model.allows(cook, action), if model.is_closed { model.chosen() } else { none })
      if is_fair {
        family.send(cook, action, family.organizer(model))
        model.apply(cook, action)
      } else {
        expect family.send(cook, action, family.organizer(model)) fails e
          and e.kind is (:invalid | :forbidden | :not_found)
      }

      family.expect_to_match(model, family.organizer(model).send(Server.drift.of_recipe(family.id)))
      listed = family.organizer(model).send(Server.family.list(family.id)).relatives
      expect listed.map(it => it.role) == model.roles
      expect closed_on is none or model.chosen() == closed_on
    }

    kill()
    start([])
    family.expect_to_match(model, family.organizer(model).send(Server.drift.of_recipe(family.id)))
  })
}

const reports: List<(Cook, Action)> = [
  (:cy, :report(Mix { flour: 2, water: 1, salt: 0 }, :grandma)),
  (:ann, :report(Mix { flour: 3, water: 2, salt: 0 }, :cook(:cy))),
  (:bo, :report(Mix { flour: 1, water: 2, salt: 0 }, :cook(:ann))),
]

test "the server agrees with a plain model" (has_reports: Bool, turns: Turns) with scenarios {
  set_time_limit(5m)
  play_against_model(if has_reports { reports + turns } else { turns })
}

const offers: List<(Cook, Action)> = [
  (:ann, :set_guests(6)),
  (:bo, :offer(1)),
  (:cy, :offer(2)),
  (:di, :offer(2)),
]

test "the server agrees with the model once there are offers to cook" (turns: Turns)
    with scenarios {
  set_time_limit(5m)
  play_against_model(reports + offers + turns)
}

// Di ties with Ann, and only Bo's version has salt.
const withdrawals: List<(Cook, Action)> = [
  (:di, :report(Mix { flour: 3, water: 2, salt: 0 }, :unknown)),
  (:bo, :report(Mix { flour: 1, water: 0, salt: 1 }, :unknown)),
  (:ann, :describe(4)),
  (:ann, :withdraw),
  (:bo, :withdraw),
  (:cy, :withdraw),
]

test "the server agrees with the model on what can be put back, whatever has happened since" (
  turns: Turns,
) with scenarios {
  set_time_limit(5m)
  play_against_model(reports + withdrawals + turns + Cook.all.map(cook => (cook, Action.put_back)))
}

test "a closed choice outlasts all that a family may still do" with scenarios {
  play_against_model(
    reports + [
      (:bo, :close),
      (:ann, :add(:rum)),
      (:ann, :remove(:salt)),
      (:bo, :move_last(:flour)),
      (:bo, :make_main(:water)),
      (:di, :leave),
      (:di, :come_back),
      (:di, :report(Mix { flour: 1, water: 2, salt: 0 }, :unknown)),
      (:bo, :set_role(:ann, :removed)),
      (:ann, :reopen),
      (:cy, :withdraw),
      (:cy, :leave),
      (:bo, :reopen),
      (:bo, :make_main(:water)),
      (:cy, :withdraw),
    ]
  )
}

// Generated turns seldom remove someone and then try to free that same person's name.
test "a name is freed just when the model says, whoever asks and whoever's it is" with scenarios {
  set_time_limit(2m)
  (target, closings) = (each(Cook.bo, Cook.cy, Cook.di), each(0, 1))
  var turns = reports + [(:bo, :withdraw)] + List.filled(closings, (Cook.ann, Action.close))
  for role in [Role.relative, Role.organizer, Role.removed] {
    turns.push((:ann, :set_role(target, role)))
    for asker in reverse Cook.all { turns.push((asker, :free_name(target))) }
  }

  play_against_model(turns + [(:ann, :set_role(target, :relative)), (target, :come_back)])
}
