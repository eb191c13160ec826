import test_tabs { css }
import time
import server/scenarios
import ./drift
import ./helpers/accounts { joined }
import ./helpers/actions {
  add_elder, closing, code_of, dumplings, freeing, giving_role, invited, report, start_dumplings,
  starting, take_name, withdraw_version,
}
import ./helpers/families { Kitchen, dumpling_family, party_family }
import ./helpers/screens { fill_in_start_form }
import ./main { play }
import ./invitations

with scenarios

test "someone starts a recipe, which only they then see" with test_tabs {
  play(() => {
    tab = joined("Ann").open_tab("/")
    tab.click("Start a recipe")
    fill_in_start_form(
      tab,
      dish: "Plum dumplings",
      grandma: "Oma Resi",
      ingredients: "Plums, Flour, Butter,",
    )
    tab.click("Start the recipe")

    tab.visit("/")
    expect tab.texts(css(".recipe-card h2")) == ["Plum dumplings"]
    expect joined("Bo").open_tab("/").count(css(".recipe-card")) == 0
  })
}

test "names that are shown from right to left are saved just as they were typed" with test_tabs {
  play(() => {
    ann = joined("Ann")
    tab = ann.open_tab("/start")
    fill_in_start_form(
      tab,
      dish: "כיסונים",
      grandma: "جدتي",
      ingredients: "קמח, מים,",
      main: isolated("קמח"),
    )
    tab.paste("Ingredients", "מים, Salt,")
    tab.click("Start the recipe")
    tab.click("Report my version")
    tab.type(isolated("קמח"), "500")
    tab.click("Save my version")

    saved = ann.send(Server.drift.of_recipe(ann.send(Server.recipes.mine())[0].id))
    expect saved.details == Details { dish: "כיסונים", grandma: "جدتي", party_on: none }
    expect saved.ingredients == ["קמח", "מים", "Salt"] and saved.main == "קמח"
    expect saved.chosen_id is not none
  })
}

test "the ingredients of a recipe that's being started last through a reload" with test_tabs {
  play(() => {
    tab = joined("Ann").open_tab("/start")
    tab.type("The dish", "Plum dumplings")
    tab.paste("Ingredients", "Plums, Flour, Butter,")
    tab.reload()
    expect tab.texts(css("option")) == ["Choose…", "Plums", "Flour", "Butter"]
  })
}

test "a new recipe needs two different ingredients, one of which is the main one" {
  play(() => {
    ann = joined("Ann")
    expect ann.send(starting(dumplings(), ["Flour"], "Flour")) fails e
      and e.message == "List from 2 to 30 ingredients."
    expect ann.send(starting(dumplings(), ["Flour", "flour "], "Flour")) fails e
      and e.message == "“flour ” is on the list twice."
    expect ann.send(starting(dumplings(), ["Flour", "Salt"], "Rice")) fails e
      and e.message == "Pick the main ingredient from your list."
    expect ann.send(Server.recipes.mine()).is_empty()
  })
}

test "an organizer changes the details, and the family sees them" with test_tabs {
  play(() => {
    Kitchen { id, ann, bo, .. } = dumpling_family()
    tab = ann.open_tab("/recipes/{id}/settings")
    tab.type("The dish", "Pierogi")
    tab.type("Grams of Flour to scale every version to", "1000")
    tab.type("Date of the party (optional)", "2027-03-11")
    tab.click("Save the details")

    theirs = bo.open_tab("/recipes/{id}/compare")
    expect theirs.texts(css("h1")) == ["Pierogi"]
    expect theirs.texts(css(".party-date")) == ["Party in 10 days, on Mar 11, 2027"]
    expect theirs.texts(css(".total")) == ["286 g", "306 g", "454 g", "486 g"]

    details = bo.send(Server.recipes.summary(id)).details
    expect bo.send(Server.recipes.change_details(id, Edit.of(details, dumplings()))) fails e
      and e.kind is :forbidden
    expect ann.send(Server.recipes.change_details(id, Edit.of(dumplings(), dumplings()))) fails e
      and e.code == "changed_elsewhere"
  })
}

test "a party that has passed is shown as past, and versions can still be reported" with test_tabs {
  play(() => {
    (day, words) = each(
      ("2027-03-02", "The party is tomorrow"),
      ("2027-03-01", "The party is today"),
      ("2027-02-28", "The party was on Feb 28, 2027"),
    )

    ann = joined("Ann")
    details = Details { ..dumplings(), party_on: time.Date.parse(day) }
    id = ann.send(starting(details, ["Flour", "Water"], "Flour"))
    expect ann.open_tab("/").texts(css(".party-date")) == [words]
    report(ann, id, [500, 200])
  })
}

test "a recipe can be deleted only while nobody else has joined" with test_tabs {
  play(() => {
    ann = joined("Ann")
    (id, shared_id) = (start_dumplings(ann), start_dumplings(ann))
    report(ann, id, [500, 200], add_elder(ann, id, "Rosa", none))
    if each(false, true) { withdraw_version(ann, id) }
    tab = ann.open_tab("/recipes/{id}/settings")
    tab.click("Delete this recipe")
    tab.click("Delete")
    expect tab.address() == "/" and tab.count(css(".recipe-card")) == 1

    bo = invited(ann, shared_id, "Bo")
    expect not ann.open_tab("/recipes/{shared_id}/settings").is_visible("Delete this recipe")
    expect ann.send(Server.recipes.delete(shared_id)) fails e
      and e.message.starts_with("Other people")
    expect bo.send(Server.recipes.delete(shared_id)) fails e and e.kind is :forbidden
  })
}

test "each recipe's card says how far it has got, with the newest first" with test_tabs {
  play(() => {
    Kitchen { id, ann, bo, .. } = dumpling_family()
    ann.send(closing(ann, id))
    _ = start_dumplings(bo)
    tab = bo.open_tab("/")
    expect tab.texts(css(".recipe-card .muted"))
      == ["As Oma made it · 0 versions", "As Oma made it · 4 versions"]
    expect tab.texts(css(".recipe-card .badge"))
      == ["You organize this", "Waiting for your version", "Recipe chosen"]
  })
}

test "an account has room for 200 recipes, whether it starts them or joins them" {
  set_time_limit(2m)
  play(() => {
    (ann, bo) = (joined("Ann"), joined("Bo"))
    ids = List.filled_by(200, _ => start_dumplings(ann))
    expect ann.send(Server.recipes.mine()).size == 200

    full = "One account can't be in more than 200 recipes."
    expect start_dumplings(ann) fails e and e.message == full

    // Otherwise several accounts could take turns to start recipes, and hand them all to one.
    id = start_dumplings(bo)
    _ = add_elder(bo, id, "Rosa", none)
    joining = Server.invitations.accept(id, code_of(bo, id), "Ann")
    expect ann.send(joining) fails e and e.message == full
    expect take_name(ann, bo, id, "Rosa") fails e and e.message == full

    ann.send(Server.recipes.delete(ids[0]))
    ann.send(joining)

    // A recipe that she's removed from counts until her name there is freed.
    bo.send(giving_role(bo, id, "Ann", :removed))
    expect start_dumplings(ann) fails e and e.message == full
    bo.send(freeing(bo, id, "Ann"))
    _ = start_dumplings(ann)
  })
}

test "the details show a whole batch with no decimal, before and after saving" with test_tabs {
  (typed, shown) = each(("2000", "2000"), ("2000.0", "2000"), ("20.5", "20.5"))
  play(() => {
    ann = joined("Ann")
    tab = ann.open_tab("/recipes/{start_dumplings(ann)}/settings")
    field = "Grams of Flour to scale every version to"
    expect tab.value(field) == "500"
    tab.type(field, typed)
    if each(true, false) { tab.press("enter") } else { tab.click("Save the details") }
    expect tab.is_visible("The details are saved.") and tab.value(field) == shown
    tab.reload()
    expect tab.value(field) == shown
  })
}

test "the dish has up to 80 characters, and the great-grandmother up to 60" with test_tabs {
  play(() => {
    Kitchen { id, ann, .. } = party_family()
    tab = ann.open_tab("/recipes/{id}/settings")
    tab.type("The dish", "d".repeat(81))
    tab.type("Whose recipe was it?", "g".repeat(61))
    tab.click("Save the details")
    expect tab.texts(css(".field-error"))
      == ["Name the dish, in up to 80 characters.", "Enter a name of up to 60 characters."]
    expect ann.send(Server.recipes.summary(id)).details == dumplings()

    tab.type("The dish", "d".repeat(80))
    tab.type("Whose recipe was it?", "g".repeat(60))
    tab.click("Save the details")
    saved = ann.send(Server.recipes.summary(id)).details
    expect saved.dish == "d".repeat(80) and saved.grandma == "g".repeat(60)
  })
}
