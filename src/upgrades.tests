// Today's server, started on rows that an earlier release saved.
import test_tabs { css, in_row }
import server/scenarios { wait }
import ../share/details { Details }
import ../share/grams { Amount }
import ../share/names { IngredientName, PersonName }
import ../share/people { grandma_id }
import ./drift
import ./helpers/accounts { signed_in }
import ./helpers/actions {
  change_details, choose_teacher, chosen_name, closing, cooking_of, describe, dumplings, freeing,
  plan_for, put_back_version, relative_named, report_of, start_dumplings, totals_in,
  withdraw_version,
}
import ./helpers/releases { Release, Rows, save_as, start_on_saved }
import ./helpers/screens { card_on, estimated, fill_in_start_form, put_back_button }
import ./ingredients
import ./lineage { lineage_of }
import ./main { play }
import ./plan { plan_of }
import ./recipes
import ./requests
import ./state { Member, Person, Recipe, Request, Role, Version, Withdrawal }
import ./versions

with scenarios

fn recipe_of(ingredients: List<IngredientName>) -> Recipe {
  Recipe { details: dumplings(), ingredients, main: "Flour", invitation_code: "secret" }
}

// Adds a member to the recipe "r". Their name is also the id of their place in the tree.
fn seat(edit rows: Rows, account_id: Str, name: PersonName, role: Role) {
  rows.members[("r", account_id)] = Member { role, person_id: name }
  rows.people[("r", name)] = Person { name, account_id, added_by: account_id }
}

fn put_version(edit rows: Rows, account_id: Str, lines: [(Text, Amount)]) {
  rows.versions[("r", account_id)] = Version {
    id: account_id,
    amounts: Map.of(lines, line => line),
    story: "",
  }
}

// ## Names that read the same

// `family_without_rosa` in membership.tests, with more names. Each of those people's ids is
// "added-" and their position.
fn save_with_names(people: [PersonName] = [], ingredients: List<IngredientName> = []) {
  save_as(:before_planning, ["ann"], ids => {
    var rows = Rows {}
    rows.recipes["r"] = recipe_of(["Flour", "Water"] + ingredients)
    seat(edit rows, ids[0], "Ann", :organizer)
    seat(edit rows, "Bo", "Bo", :relative)
    seat(edit rows, "Cy", "Cy", :relative)
    seat(edit rows, "Nobody", "Nobody", :removed)
    rows.lineages["r"] = lineage_of([("Ann", "Nobody"), ("Bo", "Nobody"), ("Cy", grandma_id)])
    put_version(edit rows, ids[0], [("Flour", 500), ("Water", 200)])
    put_version(edit rows, "Bo", [("Flour", 500), ("Water", 250)])
    put_version(edit rows, "Cy", [("Flour", 500), ("Water", 300)])
    for i, name in people {
      rows.people[("r", "added-{i}")] = Person { name, account_id: none, added_by: "Bo" }
    }

    // Another family's Cy, Flour and Water are no namesakes of these.
    rows.recipes["other"] = recipe_of(["Flour", "Water", "Salt"])
    rows.people[("other", "Cy")] = Person { name: "Cy", account_id: none, added_by: "Bo" }
    rows
  })
}

test "a start logs no names if they all differ" {
  play(() => {
    save_with_names(people: ["Cyrus"], ingredients: ["Rose water"])
    expect start_on_saved().is_empty()
  })
}

test "a start logs which recipe has two relatives with the same name" {
  name: PersonName = each("CY", " Cy ")
  play(() => {
    save_with_names(people: [name])
    expect start_on_saved() == ["recipe r has two relatives with the same name, Cy and added-0"]
  })
}

test "every start logs which recipe has two ingredients with the same name" {
  play(() => {
    line = "recipe r has two ingredients with the same name, numbers 2 and 3"
    save_with_names(ingredients: ["WATER"])
    expect start_on_saved() == [line]
    expect start_on_saved() == [line]
  })
}

test "a family whose names an earlier release let differ by a no-break space carries on" {
  play(() => {
    save_with_names(["Uncle Joe", "Uncle\u{a0}Joe"], ["Plum jam", "Plum\u{a0}jam"])
    expect start_on_saved().size == 2

    ann = signed_in("Ann")
    ann.send(freeing(ann, "r", "Nobody"))
    ann.send(closing(ann, "r"))
    expect relative_named(ann, "r", "Nobody").role is none
    expect ann.send(Server.recipes.summary("r")).is_closed and chosen_name(ann, "r") == "Bo"
  })
}

// ## Older shapes of the data

const mailboxes: [Str] = ["ann", "bo", "cy", "di"]

// `party_family`, but with no steps. `ids` are the accounts of `mailboxes`.
fn party_rows(ids: [Text]) -> Rows {
  var rows = Rows {}
  rows.recipes["r"] = recipe_of(["Flour", "Water", "Salt"])
  names: List<PersonName> = ["Ann", "Bo", "Cy", "Di"]
  for i, name in names {
    rows.names[ids[i]] = name
    seat(edit rows, ids[i], name, if i == 0 { :organizer } else { :relative })
  }

  put_version(edit rows, ids[0], [("Flour", 500), ("Water", 200), ("Salt", 5)])
  put_version(edit rows, ids[1], [("Flour", 1000), ("Water", 500), ("Salt", 15)])
  put_version(edit rows, ids[2], [("Flour", 300), ("Water", 180)])
  for i, servings in [4, 6, 2] { rows.versions[("r", ids[i])].servings = servings }
  rows.plans["r"] = plan_of(40)
  rows
}

test "a family that was saved before there were guests, servings or steps carries on"
    with test_tabs {
  play(() => {
    save_as(:before_planning, mailboxes, ids => party_rows(ids))
    _ = start_on_saved()
    (ann, bo, cy) = (signed_in("Ann"), signed_in("Bo"), signed_in("Cy"))
    expect totals_in(ann, "r") == [157.5, 110, 162.5] and cooking_of(ann, "r").guests is none
    expect report_of(bo, "r").method == "" and report_of(bo, "r").servings is none
    expect bo.open_tab("/recipes/r/mine").value("Flour") == "1000"

    tab = ann.open_tab("/recipes/r/party")
    expect card_on(tab) == ["500 g", "250 g", "7.5 g"]
    expect tab.has_text(css(".missing"), "no guests are set and no version gives servings.")

    describe(cy, "r", 2)
    plan_for(ann, "r", 40)
    wait(5s)
    expect card_on(tab) == ["For 40 guests", estimated, "6,000 g", "3,000 g", "90 g"]
  })
}

test "a version that was withdrawn before they were kept is gone, and the rest can be put back"
    with test_tabs {
  play(() => {
    save_as(:before_withdrawals, mailboxes, ids => {
      // Ann reported before Bo, and Cy has withdrawn.
      var rows = party_rows(ids)
      rows.versions[("r", ids[0])].id = "1"
      rows.versions[("r", ids[1])].id = "2"
      rows.versions[("r", ids[1])].steps = ["Knead."]
      _ = rows.versions.swap_remove(("r", ids[2]))
      rows
    })

    _ = start_on_saved()
    (ann, cys_tab) = (signed_in("Ann"), signed_in("Cy").open_tab("/recipes/r/mine"))
    expect cys_tab.is_visible("Save my version") and not cys_tab.is_visible(put_back_button)
    expect totals_in(ann, "r") == [52.5, 52.5] and chosen_name(ann, "r") == "Ann"

    withdraw_version(ann, "r")
    expect chosen_name(ann, "r") == "Bo"
    ann.open_tab("/recipes/r/mine").click(put_back_button)
    expect totals_in(ann, "r") == [52.5, 52.5] and chosen_name(ann, "r") == "Ann"
  })
}

// ## Blank names

const unseen = "\u{200b}"

// The blank ones are Bo's name in the tree, Di's account's, a listed ingredient, a request, and
// Bo's second step.
fn rows_with_blanks(ids: [Text]) -> Rows {
  var rows = party_rows(ids)
  rows.people[("r", "Bo")].name = unseen
  rows.names[ids[3]] = unseen
  rows.recipes["r"].ingredients.push(unseen)
  rows.requests[("r", "\u{ad}")] = Request { ingredient: "\u{ad}", person_id: "Cy" }
  rows.versions[("r", ids[1])].steps = ["Knead.", unseen, "Boil."]
  rows
}

test "a family that already has blank names opens, and carries on" with test_tabs {
  set_time_limit(5m)
  play(() => {
    save_as(:before_blank_rule, mailboxes, ids => rows_with_blanks(ids))
    _ = start_on_saved()
    (ann, bo, di) = (signed_in("Ann"), signed_in("Bo"), signed_in("Di"))
    for member in [copy ann, copy bo, signed_in("Cy"), copy di] {
      tab = member.open_tab("/account")
      expect tab.is_visible("Change password")
      tab.visit("/")
      tab.click(css(".recipe-card"))
      for link in ["Compare", "Family", "Party"] { tab.click(link) }
      expect card_on(tab) == ["For 40 guests", "6,666.7 g", "3,333.3 g", "100 g"]
    }

    dis = di.open_tab("/recipes/r/mine")
    dis.type("Flour", "500")
    dis.click("Save my version")
    expect di.send(Server.versions.mine("r")).is_reported

    bos = bo.open_tab("/recipes/r/family")
    bos.click(in_row("You", css("button")))
    bos.click("Edit name or teacher")
    bos.type("Name", "Bo")
    bos.click("Save")
    expect relative_named(ann, "r", "Bo").has_version

    anns = ann.open_tab("/recipes/r/settings")
    anns.click(css(".ingredient button.icon"))
    expect ann.send(Server.drift.of_recipe("r")).ingredients == ["Flour", "Water", "Salt"]
    anns.click(css(".requests button", text: "Add"))
    expect anns.screen().contains("Name the ingredient, in up to 40 characters.")
    anns.click(css(".requests button", text: "Decline"))
    expect ann.send(Server.requests.list("r")).is_empty()
  })
}

test "a blank name or step that's already saved holds nothing else up" {
  release = each(Release.before_withdrawals, Release.before_blank_rule)
  play(() => {
    details = Details { dish: unseen, grandma: unseen, party_on: none }
    save_as(release, mailboxes, ids => {
      var rows = rows_with_blanks(ids)
      rows.recipes["r"].details = details
      rows
    })

    _ = start_on_saved()
    (ann, bo) = (signed_in("Ann"), signed_in("Bo"))
    change_details(ann, "r", Details { ..details, batch: 1 })
    ann.send(Server.ingredients.add("r", "Egg"))
    ann.send(Server.ingredients.move("r", unseen, "Flour"))
    choose_teacher(bo, "r", unseen, grandma_id)
    withdraw_version(bo, "r")
    put_back_version(bo, "r")
    ann.send(closing(ann, "r"))
    expect report_of(bo, "r").method == "Knead.\n{unseen}\nBoil."
  })
}

test "a withdrawn version that an earlier release kept is put back, even with a blank step" {
  play(() => {
    save_as(:before_blank_rule, mailboxes, ids => {
      var rows = rows_with_blanks(ids)
      version = rows.versions.swap_remove(("r", ids[1])) else never
      rows.withdrawals[("r", ids[1])] = Withdrawal { id: "w", version }
      rows
    })

    _ = start_on_saved()
    bo = signed_in("Bo")
    expect totals_in(bo, "r") == [105, 105]
    put_back_version(bo, "r")
    expect totals_in(bo, "r") == [157.5, 110, 162.5]
    expect report_of(bo, "r").method == "Knead.\n{unseen}\nBoil."
  })
}

test "someone whose account has a blank name gives another to start a recipe" with test_tabs {
  play(() => {
    save_as(:before_blank_rule, mailboxes, ids => rows_with_blanks(ids))
    _ = start_on_saved()
    di = signed_in("Di")
    expect start_dumplings(di) fails e and e.message == "Enter a name of up to 60 characters."

    tab = di.open_tab("/start")
    fill_in_start_form(tab)
    tab.type("Your name in the tree", "Di")
    tab.click("Start the recipe")
    tab.click("Family")
    expect tab.texts(css(".person-name")) == ["Di"]
  })
}
