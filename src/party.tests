import calls { Edit }
import test_tabs { BrowserTab, css }
import server/scenarios { TestClient, kill, start, wait }
import ../share/details { Details }
import ../share/grams { Grams }
import ./helpers/accounts { joined }
import ./helpers/actions {
  change_details, chosen_name, closing, cooking_of, describe, dumplings, giving_role, invited,
  offer_to_cook, offering, plan_for, planning, relative_named, rename, report, report_of,
  start_dumplings, starting, tell_story, totals_in, withdraw_version,
}
import ./helpers/families { Kitchen, dumpling_family, family_with_offers, party_family }
import ./helpers/screens { card_on, estimated, offer_field, story_field }
import ./ingredients
import ./main { play }
import ./recipes
import ./versions { Report }
import ./membership
import ./family

with scenarios

test "the party's recipe is the chosen version, for any size of batch" with test_tabs {
  play(() => {
    kitchen = dumpling_family()
    tab = kitchen.bo.open_tab("/recipes/{kitchen.id}")
    tab.click("See the party recipe")
    expect tab.is_visible("Oma → Ann → Rosa → Bo → Cy")
    expect tab.texts(css(".index-card dt")) == ["Flour", "Water", "Butter", "Salt"]
    expect tab.texts(css(".index-card dd")) == ["500 g", "250 g", "30 g", "8 g"]

    tab.type("Flour for the party, in grams", "3200")
    expect tab.texts(css(".index-card dd")) == ["3,200 g", "1,600 g", "192 g", "51.2 g"]
    expect not tab.is_visible("Close reporting")
  })
}

test "a large batch is scaled from what the cook reported, with no rounding on the way"
    with test_tabs {
  play(() => {
    ann = joined("Ann")
    id = start_dumplings(ann)
    expect ann.open_tab("/recipes/{id}/party").screen().contains("once someone reports a version")

    report(ann, id, [300, 0, 0, 1])
    tab = ann.open_tab("/recipes/{id}/party?batch=30000")
    expect tab.texts(css(".index-card dd")) == ["30,000 g", "100 g"]
  })
}

const flour_field = "Flour for the party, in grams"

test "an entry that isn't an amount for the party has a message for as long as it's there"
    with test_tabs {
  entry = each("3 kg", "0", "-1", "100001", "20.55")
  play(() => {
    kitchen = dumpling_family()
    tab = kitchen.bo.open_tab("/recipes/{kitchen.id}/party?batch=2000")
    expect tab.value(flour_field) == "2000" and tab.count(css(".field-error")) == 0

    tab.type(flour_field, entry)
    tab.click("Print the card")
    wait(1m)
    expect tab.value(flour_field) == entry
    expect tab.texts(css(".field-error"))
      == ["Enter just a number, from 1 to 100,000 grams, with at most one decimal place."]
    expect tab.texts(css(".index-card dd")) == ["500 g", "250 g", "30 g", "8 g"]

    tab.type(flour_field, each("", "1,000"))
    expect tab.count(css(".field-error")) == 0
  })
}

test "the amount for the party is kept in the address, and follows it" with test_tabs {
  play(() => {
    kitchen = dumpling_family()
    tab = kitchen.bo.open_tab("/recipes/{kitchen.id}/party")
    tab.type(flour_field, "1000.0")
    expect tab.value(flour_field) == "1000.0"
    tab.type(flour_field, "1000")
    tab.reload()
    expect tab.value(flour_field) == "1000" and tab.texts(css(".index-card dd"))[0] == "1,000 g"

    tab.click("Party")
    expect tab.value(flour_field) == "" and tab.texts(css(".index-card dd"))[0] == "500 g"
    tab.back()
    expect tab.value(flour_field) == "1000" and tab.texts(css(".index-card dd"))[0] == "1,000 g"
  })
}

test "while reporting is closed, no version is added, changed or withdrawn" with test_tabs {
  play(() => {
    Kitchen { id, ann, cy, .. } = dumpling_family()
    organizer = ann.open_tab("/recipes/{id}/party")
    organizer.click("Close reporting")

    for cook in [copy ann, copy cy, invited(ann, id, "Ed")] {
      expect report(cook, id, [500, 900]) fails e and e.message.starts_with("Reporting is closed")
    }

    expect withdraw_version(cy, id) fails e and e.message.starts_with("Reporting is closed")
    expect chosen_name(ann, id) == "Cy"
    expect cy.open_tab("/recipes/{id}/mine").is_disabled("Save my version")

    wait(1s)
    organizer.click("Reopen reporting")
    withdraw_version(cy, id)
    expect chosen_name(ann, id) == "Bo"
  })
}

test "only an organizer closes or reopens, and not on a choice that they haven't seen" {
  play(() => {
    Kitchen { id, ann, bo, cy, .. } = dumpling_family()
    expect bo.send(closing(bo, id)) fails e and e.kind is :forbidden

    out_of_date = closing(ann, id)
    report(cy, id, [250, 126, 15, 4])
    expect chosen_name(ann, id) == "Cy"
    expect ann.send(out_of_date) fails e
      and e.message.starts_with("The chosen recipe has just changed.")

    ann.send(closing(ann, id))
    expect bo.send(Server.party.reopen(id)) fails e and e.kind is :forbidden
  })
}

test "a cook's story is on their version's sheet, and on the card if they're chosen"
    with test_tabs {
  play(() => {
    Kitchen { id, ann, cy, .. } = dumpling_family()
    story = "The dough should feel like an <earlobe>."
    form = cy.open_tab("/recipes/{id}/mine")
    form.type(story_field, story)
    form.click("Save my version")
    form.click("Cy's version")
    expect form.texts(css(".story")) == [story]
    expect ann.open_tab("/recipes/{id}/party").texts(css(".story")) == [story]
  })
}

// ## The card for the guests

const bo_steps: List<Text> = ["Knead.", "Rest for an hour.", "Boil until they float."]
const may_change = "Reporting is still open, so this recipe may still change."

fn steps_on(tab: BrowserTab) -> List<Text> { tab.texts(css(".index-card ol > li")) }

test "the card is scaled for the guests, unless a viewer types an amount" with test_tabs {
  play(() => {
    Kitchen { id, ann, di, .. } = party_family()
    if each(false, true) {
      kill()
      start([])
    }

    (his, hers) = (di.open_tab("/recipes/{id}/party"), ann.open_tab("/recipes/{id}/party"))
    for_all: List<Text> = ["For 40 guests", "6,666.7 g", "3,333.3 g", "100 g"]
    expect card_on(his) == for_all and steps_on(his) == bo_steps
    expect his.attribute(flour_field, "placeholder") == "6,666.7"
    expect his.count(css(".missing")) == 0 and his.is_visible(may_change)

    his.type(flour_field, "2000")
    wait(5s)
    expect card_on(his) == ["2,000 g", "1,000 g", "30 g"] and card_on(hers) == for_all
    his.type(flour_field, "3 kg")
    expect card_on(his) == for_all and his.count(css(".field-error")) == 1

    plan_for(ann, id, none)
    wait(5s)
    expect card_on(hers) == ["500 g", "250 g", "7.5 g"] and steps_on(hers) == bo_steps
    expect hers.texts(css(".missing"))
      == ["The card can't be scaled for the guests yet, since no guests are set."]
  })
}

test "if the chosen version gives no servings, the card is estimated from those that do"
    with test_tabs {
  play(() => {
    Kitchen { id, ann, bo, cy, di } = party_family()
    tab = cy.open_tab("/recipes/{id}/party")
    describe(bo, id, none)
    wait(5s)
    expect card_on(tab) == ["For 40 guests", estimated, "6,000 g", "3,000 g", "90 g"]
    expect totals_in(ann, id) == [157.5, 110, 162.5]

    report(di, id, [1000, 500, 15])
    describe(di, id, 10, steps: "Fry.")
    wait(5s)
    expect chosen_name(ann, id) == "Bo" and steps_on(tab) == bo_steps
    expect card_on(tab) == ["For 40 guests", estimated, "5,000 g", "2,500 g", "75 g"]

    for cook in [copy ann, copy cy, copy di] { describe(cook, id, none) }
    wait(5s)
    expect card_on(tab) == ["500 g", "250 g", "7.5 g"] and cooking_of(cy, id).guests == 40
    expect tab.texts(css(".missing"))
      == ["The card can't be scaled for the guests yet, since no version gives servings."]
  })
}

test "a line of a method that has only an invisible character isn't a step" with test_tabs {
  play(() => {
    Kitchen { id, bo, .. } = party_family()
    describe(bo, id, 6, steps: "Knead.\n\u{200b}\nBoil.")
    expect steps_on(bo.open_tab("/recipes/{id}/party")) == ["Knead.", "Boil."]
  })
}

test "a card may exceed 100 kg" with test_tabs {
  play(() => {
    Kitchen { id, ann, bo, .. } = party_family()
    report(bo, id, [100_000, 50_000, 1_500])
    describe(bo, id, 1, steps: "Knead.\n\nBoil.")
    plan_for(ann, id, 1000)
    tab = ann.open_tab("/recipes/{id}/party")
    expect totals_in(ann, id) == [157.5, 110, 162.5] and steps_on(tab) == ["Knead.", "Boil."]
    expect card_on(tab) == ["For 1,000 guests", "100,000,000 g", "50,000,000 g", "1,500,000 g"]
  })
}

test "the largest and smallest amounts that a card can have are shown in full" with test_tabs {
  play(() => {
    ann = joined("Ann")
    id = ann.send(starting(dumplings(), ["Flour", "Water"], "Flour"))
    bo = invited(ann, id, "Bo")
    report(ann, id, [0.1, 99_999.9])
    report(bo, id, [99_999.9, 1])
    describe(bo, id, 1)
    plan_for(ann, id, 999)
    tab = ann.open_tab("/recipes/{id}/party")
    expect card_on(tab) == ["For 999 guests", estimated, "99,899,900.1 g", "99,899,800,200,099.9 g"]

    describe(ann, id, 1000)
    plan_for(ann, id, 1)
    wait(5s)
    expect card_on(tab) == ["For 1 guest", "under 0.1 g", "100 g"]
  })
}

// ## A cook's own card

fn own_card_tab(cook: TestClient, id: Str) -> BrowserTab {
  tab = cook.open_tab("/recipes/{id}/party")
  tab.click("My card")
  tab
}

test "each cook's own card is for their guests, and prints alone" with test_tabs {
  play(() => {
    Kitchen { id, bo, cy, di, .. } = family_with_offers()
    expect not cy.open_tab("/recipes/{id}/party").is_visible("My card")

    (bos, dis) = (own_card_tab(bo, id), own_card_tab(di, id))
    for tab in [copy bos, copy dis] {
      tab.set_printing(true)
      expect tab.count(css(".index-card")) == 1
      expect steps_on(tab) == bo_steps and tab.is_visible(may_change)
      expect ["My card", "Who cooks", "Print"].all(words => not tab.screen().contains(words))
    }

    expect card_on(bos) == ["Bo cooks for 25 guests", "4,166.7 g", "2,083.3 g", "62.5 g"]
    expect card_on(dis) == ["Di cooks for 10 guests", "1,666.7 g", "833.3 g", "25 g"]

    dis.set_printing(false)
    dis.click("The whole party's card")
    dis.set_printing(true)
    expect card_on(dis) == ["For 40 guests", "6,666.7 g", "3,333.3 g", "100 g"]
  })
}

test "an offer that was left half done isn't printed under the card" with test_tabs {
  play(() => {
    Kitchen { id, ann, di, .. } = party_family()
    tab = di.open_tab("/recipes/{id}/party")
    tab.type(offer_field, "9")
    wait(2s)
    plan_for(ann, id, none)
    tab.reload()
    wait(2s)
    expect tab.screen().contains("it hasn't been saved")
    tab.set_printing(true)
    expect steps_on(tab) == bo_steps and not tab.screen().contains("it hasn't been saved")
  })
}

test "an amount that's typed for the party leaves a cook's own card alone" with test_tabs {
  play(() => {
    kitchen = family_with_offers()
    tab = own_card_tab(kitchen.di, kitchen.id)
    tab.type(flour_field, "2000")
    expect card_on(tab) == ["2,000 g", "1,000 g", "30 g"]
    tab.click("My card")
    expect card_on(tab) == ["Di cooks for 10 guests", "1,666.7 g", "833.3 g", "25 g"]

    tab.click("Take back my offer")
    expect card_on(tab) == ["2,000 g", "1,000 g", "30 g"] and not tab.is_visible("My card")
  })
}

test "a cook's own card is an estimate too, and they're told if no version gives servings"
    with test_tabs {
  play(() => {
    Kitchen { id, ann, bo, cy, di } = family_with_offers()
    tab = own_card_tab(di, id)
    describe(bo, id, none)
    ann.send(giving_role(ann, id, "Bo", :removed))
    wait(5s)
    expect card_on(tab) == ["Di cooks for 10 guests", estimated, "1,500 g", "750 g", "22.5 g"]
    expect tab.count(css(".no-own-card")) == 0

    for cook in [copy ann, copy cy] { describe(cook, id, none) }
    wait(5s)
    expect card_on(tab) == ["500 g", "250 g", "7.5 g"] and not tab.is_visible("My card")
    expect tab.is_visible("You'll have your own card once a version gives servings. None does yet.")
  })
}

test "when the choice moves, the offers stay and the cards follow it" with test_tabs {
  play(() => {
    Kitchen { id, ann, di, .. } = party_family()
    offer_to_cook(di, id, 10)
    tab = own_card_tab(di, id)
    report(ann, id, [500, 260, 5])
    wait(5s)
    expect totals_in(ann, id) == [57.5, 70, 102.5] and tab.is_visible("in Ann's version")
    expect card_on(tab) == ["Di cooks for 10 guests", "1,250 g", "650 g", "12.5 g"]
    expect steps_on(tab).is_empty()

    tab.click("The whole party's card")
    expect card_on(tab) == ["For 40 guests", "5,000 g", "2,600 g", "50 g"]
    expect steps_on(tab).is_empty()
  })
}

test "the card follows the choice even if its cook has gone from the tree, or nobody is left"
    with test_tabs {
  play(() => {
    Kitchen { id, ann, bo, cy, di } = party_family()
    tab = di.open_tab("/recipes/{id}/party")
    tab.set_network(:offline)
    withdraw_version(bo, id)
    bo.send(Server.membership.leave(id))
    ann.send(Server.family.erase(id, relative_named(ann, id, "Bo").id, Seen.of("Bo")))
    tab.set_network(:ok)
    wait(1m)
    expect tab.is_visible("in Ann's version")
    expect card_on(tab) == ["For 40 guests", "5,000 g", "2,000 g", "50 g"]

    for cook in [copy cy, copy ann] { withdraw_version(cook, id) }
    wait(5s)
    expect card_on(tab).is_empty() and not tab.is_visible("Print the card")
    expect tab.is_visible("The party's recipe will be here once someone reports a version.")
  })
}

test "guests and offers work while reporting is closed, and no card says that it may change"
    with test_tabs {
  play(() => {
    Kitchen { id, ann, cy, di, .. } = party_family()
    offer_to_cook(di, id, 10)
    ann.send(closing(ann, id))
    plan_for(ann, id, 60)
    offer_to_cook(cy, id, 20)
    tab = cy.open_tab("/recipes/{id}/party")
    expect card_on(tab) == ["For 60 guests", "10,000 g", "5,000 g", "150 g"]
    expect tab.is_visible("The party has 60 guests. 30 guests are left.")
    expect not tab.screen().contains("may still change")
    tab.click("My card")
    expect not tab.screen().contains("may still change")

    for role in [state.Role.removed, :relative] {
      ann.send(giving_role(ann, id, "Di", role))
      expect cooking_of(ann, id).left == 40
    }
  })
}

// ## Closing on what the organizer was shown

const just_changed = "The chosen recipe has just changed. Look it over, and then close again."

fn is_closed(member: TestClient, id: Str) -> Bool {
  member.send(Server.recipes.summary(id)).is_closed
}

// Ann presses "Close reporting", and `meanwhile` happens before that arrives.
fn close_slowly(kitchen: Kitchen, meanwhile: fn()) -> BrowserTab {
  tab = kitchen.ann.open_tab("/recipes/{kitchen.id}/party")
  tab.set_network(:late_request(3s))
  tab.click("Close reporting")
  meanwhile()
  tab.set_network(:ok)
  wait(10s)
  tab
}

test "reporting doesn't close on servings, a step or a story that the organizer hasn't seen"
    with test_tabs {
  changed = each("servings", "step", "story")
  play(() => {
    kitchen = party_family()
    Kitchen { id, ann, bo, .. } = kitchen
    tab = close_slowly(kitchen, () => match changed {
      "servings" => describe(bo, id, 60)
      "step" => describe(bo, id, 6, steps: "Knead.\nRest for an hour.\nFry them.")
      else => tell_story(bo, id, "Cold hands.")
    })

    expect not is_closed(ann, id) and tab.screen().contains(just_changed)
    expect changed != "servings" or card_on(tab) == ["For 40 guests", "666.7 g", "333.3 g", "10 g"]
    tab.click("Close reporting")
    expect is_closed(ann, id)
  })
}

test "reporting doesn't close on an estimate that another cook has just moved" with test_tabs {
  play(() => {
    kitchen = party_family()
    Kitchen { id, ann, bo, cy, .. } = kitchen
    describe(bo, id, none)
    tab = close_slowly(kitchen, () => describe(cy, id, 1))
    expect not is_closed(ann, id) and tab.screen().contains(just_changed)
    expect card_on(tab) == ["For 40 guests", estimated, "12,000 g", "6,000 g", "180 g"]
    tab.click("Close reporting")
    expect is_closed(ann, id)
  })
}

test "another cook's servings and steps, or an offer, don't stop the closing" with test_tabs {
  is_offer = each(false, true)
  play(() => {
    kitchen = party_family()
    Kitchen { id, ann, cy, di, .. } = kitchen
    _ = close_slowly(kitchen, () => {
      if is_offer { offer_to_cook(di, id, 10) } else { describe(cy, id, 1, steps: "Fry them.") }
    })

    expect is_closed(ann, id)
  })
}

test "reporting doesn't close on a list, a batch or a main ingredient that has just changed"
    with test_tabs {
  changed = each("list", "batch", "main")
  play(() => {
    kitchen = party_family()
    Kitchen { id, ann, .. } = kitchen
    tab = close_slowly(kitchen, () => match changed {
      "list" => ann.send(Server.ingredients.add(id, "Egg"))
      "batch" => change_details(ann, id, Details { ..dumplings(), batch: 1000 })
      else => ann.send(Server.ingredients.make_main(id, "Water"))
    })

    expect not is_closed(ann, id) and tab.screen().contains(just_changed)
    expect card_on(tab) == ["For 40 guests", "6,666.7 g", "3,333.3 g", "100 g"]
    expect changed != "main" or totals_in(ann, id) == [681.7, 434.2, 610.8]
    tab.click("Close reporting")
    expect is_closed(ann, id)
  })
}

test "a new name for the dish doesn't stop the closing" with test_tabs {
  play(() => {
    kitchen = party_family()
    Kitchen { id, ann, .. } = kitchen
    renamed = Details { ..dumplings(), dish: "Pierogi" }
    tab = close_slowly(kitchen, () => change_details(ann, id, renamed))
    expect is_closed(ann, id) and tab.is_visible("in Bo's version")
    expect tab.texts(css(".index-card h2")) == ["Pierogi"]
  })
}

type Cook = ann | bo | cy
type Few = Int where 1 <= it <= 6

// `double` reports twice as much for twice as many, which is the same helping.
type Revision =
  | servings(Few?)
  | steps(Bool)
  | story(Bool)
  | water(Few)
  | double
  | name
  | guests(Few?)
  | offer

type Revisions = List<(Cook, Revision)> where it.size <= 3

fn revise(kitchen: Kitchen, who: Cook, revision: Revision) {
  Kitchen { id, ann, bo, cy, .. } = kitchen
  cook = [copy ann, bo, cy][Int(who)]
  was = report_of(cook, id)
  var now = copy was
  match revision {
    :servings(servings) => now.servings = servings
    :steps(is_boiled) => now.method = if is_boiled { "Boil." } else { "" }
    :story(is_told) => now.story = if is_told { "Cold hands." } else { "" }
    :water(hundreds) => now.amounts[1].grams = Grams(hundreds * 100)
    :double => {
      for edit line in now.amounts { line.grams = line.grams.map(it => it * 2) }
      now.servings = was.servings.map(it => it * 2)
    }
    :name => {
      me = cook.send(Server.drift.of_recipe(id)).cooks[Int(who)]
      rename(cook, id, me.name, "{me.name}!")
    }
    :guests(tens) => _ = ann.post_call(planning(ann, id, tens.map(it => it * 10)))
    :offer => _ = cook.post_call(offering(cook, id, 1))
  }

  _ = cook.send(Server.versions.save(id, Edit.of(was, now)))
}

// What closing would lock in, from the cooks' own forms: who is chosen, all that they reported, and
// the flour for 480 guests. Every number of servings here divides that.
fn at_stake(kitchen: Kitchen) -> (Int, Report, Int?) {
  Kitchen { id, ann, bo, cy, .. } = kitchen
  drift = ann.send(Server.drift.of_recipe(id))
  chosen = drift.cooks.find_where(it => it.id == drift.chosen_id) else never
  reports = [ann, bo, cy].map(cook => report_of(cook, id))
  needs = reports.map(it => it.servings.map(n => (it.amounts[0].grams else 0).units * 480 / n))
  given = needs.filter_map(it => it).sorted()
  (chosen, reports[chosen], needs[chosen] else given.get(given.size / 2))
}

fn expect_to_close_just_if_unchanged(is_estimate: Bool, revisions: [(Cook, Revision)]) {
  play(() => {
    kitchen = party_family()
    if is_estimate { describe(kitchen.bo, kitchen.id, none) }
    shown = at_stake(kitchen)
    tab = close_slowly(kitchen, () => {
      for (cook, revision) in revisions { revise(kitchen, cook, revision) }
    })

    is_unchanged = at_stake(kitchen) == shown
    expect is_closed(kitchen.ann, kitchen.id) == is_unchanged
    expect tab.screen().contains(just_changed) != is_unchanged
  })
}

test "reporting closes just if the recipe is as it was shown, whatever has happened meanwhile" (
  is_estimate: Bool,
  revisions: Revisions,
) with test_tabs {
  set_time_limit(5m)
  expect_to_close_just_if_unchanged(is_estimate, revisions)
}

test "an estimate that's the same helping from other figures doesn't stop the closing"
    with test_tabs {
  expect_to_close_just_if_unchanged(true, [(:cy, :double)])
}
