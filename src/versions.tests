import test_tabs { css }
import server/scenarios { TestClient, kill, start, wait }
import ../share/people { grandma_id }
import ./cooking
import ./drift
import ./helpers/accounts { joined, signed_in }
import ./helpers/actions {
  choose_teacher, chosen_name, closing, code_of, describe, freeing, giving_role, has_withdrawal,
  invited, put_back_version, putting_back, relative_named, report, report_of, start_dumplings,
  take_name, totals_in, withdraw_version,
}
import ./helpers/families { Kitchen, dumpling_family, family_with_story, party_family }
import ./helpers/screens { card_on, method_field, put_back_button, servings_field, story_field }
import ./ingredients
import ./main { play }
import ./membership
import ./party
import ./recipes
import ./invitations

with scenarios

fn amounts_of(cook: TestClient, id: Str) -> List<Amount?> {
  report_of(cook, id).amounts.map(line => line.grams)
}

test "a cook reports a version, sees it scaled, changes it and withdraws it" with test_tabs {
  play(() => {
    ann = joined("Ann")
    id = start_dumplings(ann)
    tab = ann.open_tab("/recipes/{id}/family")
    tab.click("Report my version")
    tab.type("Who taught you?", "Oma herself")
    tab.type("Flour", "300")
    tab.type("Water", "100")
    tab.type("Salt", "1.5")
    expect tab.texts(css(".scaled")) == ["500 g", "166.7 g", "Left out", "2.5 g"]
    tab.click("Save my version")
    expect amounts_of(ann, id) == [300, 100, none, 1.5]
    expect report_of(ann, id).teacher_id == grandma_id

    tab.click("Edit my version")
    tab.type("Water", "0")
    tab.click("Save my version")
    expect amounts_of(ann, id) == [300, none, none, 1.5]

    tab.click("Edit my version")
    tab.click("Withdraw my version")
    tab.click("Withdraw")
    expect not ann.send(Server.versions.mine(id)).is_reported
  })
}

test "a mistake in an amount is explained, and what was typed stays" with test_tabs {
  play(() => {
    ann = joined("Ann")
    id = start_dumplings(ann)
    tab = ann.open_tab("/recipes/{id}/mine")
    tab.type("Flour", "0")
    tab.type("Water", "-5")
    tab.click("Save my version")
    expect tab.is_visible("Enter an amount from 0 to 100,000 grams.")

    tab.type("Water", "120")
    tab.click("Save my version")
    expect tab.is_visible("Say how much Flour you use. Every version is scaled by it.")
    expect tab.value("Water") == "120" and not ann.send(Server.versions.mine(id)).is_reported
  })
}

test "an entry that isn't an amount doesn't preview as left out" with test_tabs {
  play(() => {
    ann = joined("Ann")
    tab = ann.open_tab("/recipes/{start_dumplings(ann)}/mine")
    tab.type("Flour", "500")
    tab.type("Water", each("200 g", "-5", "100001"))
    tab.type("Butter", "0")
    expect tab.texts(css(".scaled")) == ["500 g", "Check this", "Left out", "Left out"]
  })
}

test "the form shows a saved whole amount with no decimal, and that isn't an edit" with test_tabs {
  play(() => {
    ann = joined("Ann")
    id = start_dumplings(ann)
    report(ann, id, [2000, 100, 0, 1.5])
    tab = ann.open_tab("/recipes/{id}/mine")
    expect ["Flour", "Water", "Butter", "Salt"].map(name => tab.value(name))
      == ["2000", "100", "", "1.5"]

    // If it were, this change from elsewhere would stop the next save.
    report(ann, id, [3000, 100, 0, 1.5])
    wait(5s)
    expect tab.value("Flour") == "3000" and tab.stored_keys(:unsent).is_empty()
    tab.type("Water", "2,000.0")
    expect tab.value("Water") == "2,000.0"
    tab.click("Save my version")
    expect amounts_of(ann, id) == [3000, 2000, none, 1.5]
  })
}

test "a version can't have an ingredient that isn't listed, or one twice" {
  play(() => {
    ann = joined("Ann")
    id = start_dumplings(ann)
    was = report_of(ann, id)
    var now = copy was
    now.amounts[0].grams = 500
    (ingredient, reason) = each(
      ("Rum", "Rum isn't on the list of ingredients, so leave it blank."),
      ("Flour", "Give just one amount for Flour."),
    )

    now.amounts[1] = Line { ingredient, grams: 20 }
    expect ann.send(Server.versions.save(id, Edit.of(was, now))) fails e and e.message == reason
  })
}

test "a version whose teacher would make a loop isn't saved at all" {
  play(() => {
    ann = joined("Ann")
    id = start_dumplings(ann)
    bo = invited(ann, id, "Bo")
    report(bo, id, [500, 200], relative_named(ann, id, "Ann").id)
    expect report(ann, id, [500, 180], relative_named(ann, id, "Bo").id) fails e
      and e.message.starts_with("Nobody can be their own teacher")
    expect not ann.send(Server.versions.mine(id)).is_reported
  })
}

test "an organizer can't change a cook's version or their teacher" {
  play(() => {
    ann = joined("Ann")
    id = start_dumplings(ann)
    bo = invited(ann, id, "Bo")
    report(bo, id, [500, 200], grandma_id)
    as_reported = report_of(bo, id)

    expect choose_teacher(ann, id, "Bo", none) fails e and e.message == "Only Bo can change that."
    ann.send(Server.versions.withdraw(id, Seen.of(as_reported)))
    expect ann.send(Server.versions.save(id, Edit.of(as_reported, Report {
      ..as_reported,
      story: "Mine",
    }))) fails _

    expect report_of(bo, id) == as_reported
  })
}

test "a cook adds a teacher who isn't listed, without losing what they've typed" with test_tabs {
  play(() => {
    ann = joined("Ann")
    id = start_dumplings(ann)
    tab = ann.open_tab("/recipes/{id}/mine")
    tab.type("Flour", "300")
    tab.click("My teacher isn't listed")
    tab.type("Name", "Rosa")
    tab.click("Add to the tree")
    tab.click("Save my version")
    expect report_of(ann, id).teacher_id == relative_named(ann, id, "Rosa").id
    expect amounts_of(ann, id) == [300, none, none, none]
  })
}

test "a story has up to 2,000 characters, and a longer one stays in its field" with test_tabs {
  play(() => {
    Kitchen { id, bo, .. } = party_family()
    tab = bo.open_tab("/recipes/{id}/mine")
    tab.paste(story_field, "é".repeat(2_001))
    tab.click("Save my version")
    expect tab.texts(css(".field-error")) == ["Keep the story to 2,000 characters."]
    expect tab.value(story_field) == "é".repeat(2_001) and report_of(bo, id).story == ""

    tab.type(story_field, "é".repeat(2_000))
    tab.click("Save my version")
    expect report_of(bo, id).story == "é".repeat(2_000)
  })
}

// ## The method and the servings

test "the family sees a method and servings with their version, until they're cleared"
    with test_tabs {
  play(() => {
    Kitchen { id, ann, bo, .. } = dumpling_family()
    form = bo.open_tab("/recipes/{id}/mine")
    expect form.value(servings_field) == "" and form.value(method_field) == ""
    form.type(servings_field, "1000")
    form.type(method_field, "Knead.\n\nBoil.")
    form.click("Save my version")

    tab = ann.open_tab("/recipes/{id}")
    tab.click("Cy's version")
    expect tab.count(css(".steps, .servings")) == 0
    tab.click("Close")
    tab.click("Bo's version")
    expect tab.texts(css("ol.steps li")) == ["Knead.", "Boil."]
    expect tab.texts(css(".servings")) == ["As reported, it serves 1,000."]

    form.click("Edit my version")
    expect form.value(method_field) == "Knead.\nBoil."
    form.type(servings_field, "")
    form.type(method_field, "")
    form.click("Save my version")
    wait(5s)
    expect tab.count(css(".steps, .servings")) == 0
  })
}

test "a pasted step's number is shown once, and is saved as it was typed" with test_tabs {
  play(() => {
    Kitchen { id, ann, bo, .. } = party_family()
    pasted = "1. Knead.\n2) Rest.\n3.5 hours later, boil."
    form = bo.open_tab("/recipes/{id}/mine")
    form.type(method_field, pasted)
    form.click("Save my version")

    shown: List<Text> = ["Knead.", "Rest.", "3.5 hours later, boil."]
    expect ann.open_tab("/recipes/{id}/party").texts(css(".index-card ol li")) == shown
    form.click("Bo's version")
    expect form.texts(css(".version-sheet ol li")) == shown
    expect bo.open_tab("/recipes/{id}/mine").value(method_field) == pasted
  })
}

test "servings or a method that don't fit are explained, and nothing is saved" with test_tabs {
  (field, entry, reason) = each(
    (servings_field, Text("0"), "Enter a whole number from 1 to 1,000."),
    (servings_field, Text("1,001"), "Enter a whole number from 1 to 1,000."),
    (servings_field, Text("2.5"), "Enter a whole number."),
    (method_field, "Stir.\n".repeat(21), "Keep the method to 20 steps."),
    (method_field, "x".repeat(501), "Keep step 1 to 500 characters."),
  )

  play(() => {
    ann = joined("Ann")
    id = start_dumplings(ann)
    tab = ann.open_tab("/recipes/{id}/mine")
    tab.type("Flour", "500")
    tab.paste(field, entry)
    tab.click("Save my version")
    expect tab.texts(css(".field-error")) == [reason]
    expect tab.value(field) == entry and not ann.send(Server.versions.mine(id)).is_reported
  })
}

test "a method and servings are held by closing, and go when their version is withdrawn" {
  play(() => {
    Kitchen { id, ann, bo, .. } = dumpling_family()
    describe(bo, id, 6, steps: "Knead.")
    saved = report_of(bo, id)
    ann.send(closing(ann, id))
    expect describe(bo, id, 6, steps: "Boil.") fails e
      and e.message.starts_with("Reporting is closed")
    expect describe(bo, id, 7) fails e and e.message.starts_with("Reporting is closed")
    expect report_of(bo, id) == saved

    ann.send(Server.party.reopen(id))
    withdraw_version(bo, id)
    report(bo, id, [500])
    expect report_of(bo, id).method == "" and report_of(bo, id).servings is none
  })
}

// ## Putting back a version

const nothing_kept = "You have no withdrawn version to put back."

test "a withdrawn version counts for nothing, until one press on any device brings it all back"
    with test_tabs {
  play(() => {
    Kitchen { id, ann, bo, .. } = family_with_story()
    (card, laptop) = (ann.open_tab("/recipes/{id}/party"), bo.open_tab("/recipes/{id}/mine"))
    expect not laptop.is_visible(put_back_button)
    laptop.click("Withdraw my version")
    expect laptop.screen().contains("The family will no longer see it. It's kept for you")
    laptop.click("Withdraw")
    wait(5s)
    expect totals_in(ann, id) == [105, 105] and chosen_name(ann, id) == "Ann"
    expect card_on(card) == ["For 40 guests", "5,000 g", "2,000 g", "50 g"]
    expect card.count(css(".steps, .story")) == 0

    kill()
    start([])
    phone = signed_in("Bo").open_tab("/recipes/{id}/mine", browser: "phone")
    expect phone.value("Flour") == ""
    phone.click(put_back_button)
    card.reload()
    expect totals_in(ann, id) == [157.5, 110, 162.5]
    expect card_on(card) == ["For 40 guests", "6,666.7 g", "3,333.3 g", "100 g"]
    expect card.texts(css(".steps li, .story"))
      == ["Knead.", "Rest for an hour.", "Boil until they float.", "Sundays."]

    phone.click("Edit my version")
    expect phone.value("Flour") == "1000" and not phone.is_visible(put_back_button)
  })
}

test "a press in a tab that's out of date says why nothing happens" with test_tabs {
  play(() => {
    Kitchen { id, ann, bo, .. } = family_with_story()
    withdraw_version(bo, id)
    (fresh, stale) =
      (bo.open_tab("/recipes/{id}/mine"), bo.open_tab("/recipes/{id}/mine", browser: "other"))
    stale.set_network(:offline)
    for (name, amount) in [("Flour", "500"), ("Water", "260"), ("Salt", "5")] {
      fresh.type(name, amount)
    }

    fresh.click("Save my version")
    stale.click(put_back_button)
    stale.set_network(:ok)
    wait(10s)
    expect stale.is_visible(
      "You already have a version in the tree, so there's nothing to put back."
    )
    expect stale.value("Water") == "260" and not stale.is_visible(put_back_button)

    stale.click("Withdraw my version")
    stale.click("Withdraw")
    stale.click("Report my version")
    stale.click(put_back_button)
    expect amounts_of(bo, id) == [500, 260, 5] and report_of(bo, id).method == ""
    expect totals_in(ann, id) == [165, 105, 150]
  })
}

test "a version that's put back has its cook's new teacher, and leaves out a new ingredient"
    with test_tabs {
  play(() => {
    Kitchen { id, ann, bo, .. } = family_with_story()
    withdraw_version(bo, id)
    choose_teacher(bo, id, "Bo", relative_named(bo, id, "Cy").id)
    ann.send(Server.ingredients.add(id, "Egg"))

    tab = bo.open_tab("/recipes/{id}/mine")
    tab.click(put_back_button)
    expect amounts_of(bo, id) == [1000, 500, 15, none] and totals_in(ann, id) == [157.5, 110, 162.5]
    expect tab.texts(css(".branch .branch .name")) == ["Bo"] and tab.is_visible("Compared with Cy")
    expect tab.texts(css(".change")) == ["Water −50 g", "Adds Salt, 7.5 g"]
  })
}

test "what's half typed outlasts a refusal, and isn't laid over a version that's put back"
    with test_tabs {
  play(() => {
    Kitchen { id, ann, cy, .. } = family_with_story()
    withdraw_version(cy, id)
    ann.send(Server.ingredients.make_main(id, "Salt"))
    ann.send(closing(ann, id))
    tab = cy.open_tab("/recipes/{id}/mine")
    expect tab.is_disabled(put_back_button)

    ann.send(Server.party.reopen(id))
    tab.type("Water", "999")
    wait(5s)
    tab.click(put_back_button)
    expect tab.screen().contains("Your version has no Salt") and tab.value("Water") == "999"

    ann.send(Server.ingredients.make_main(id, "Flour"))
    wait(5s)
    tab.click(put_back_button)
    tab.click("Edit my version")
    wait(2s)
    expect tab.value("Water") == "180" and tab.stored_keys(:unsent).is_empty()
  })
}

test "a press is answered once, whatever the network does" with test_tabs {
  play(() => {
    Kitchen { id, bo, .. } = family_with_story()
    withdraw_version(bo, id)
    tab = bo.open_tab("/recipes/{id}/mine")
    tab.set_network(each(:lost_request(1), :lost_reply(1), :repeat(5s)))
    tab.click(put_back_button)
    wait(45s)
    expect tab.address() == "/recipes/{id}" and tab.texts(css(".chosen .name")) == ["Bo"]
    expect not tab.screen().contains("nothing to put back")
  })
}

test "a version that's put back has its old place in a tie, and one that's typed again goes last" {
  play(() => {
    Kitchen { id, ann, bo, di, .. } = family_with_story()
    report(di, id, [1000, 500, 15])
    expect totals_in(ann, id) == [210, 110, 220, 110] and chosen_name(ann, id) == "Bo"
    withdraw_version(bo, id)
    expect chosen_name(ann, id) == "Di"
    put_back_version(bo, id)
    expect chosen_name(ann, id) == "Bo"

    withdraw_version(bo, id)
    report(bo, id, [1000, 500, 15])
    expect chosen_name(ann, id) == "Di" and not has_withdrawal(bo, id)
  })
}

test "nobody else is offered a withdrawn version, and its request does nothing for them"
    with test_tabs {
  play(() => {
    Kitchen { id, ann, bo, cy, di } = family_with_story()
    withdraw_version(bo, id)
    (press, without_bo) = (putting_back(bo, id), ann.send(Server.drift.of_recipe(id)))
    for other in [copy ann, copy cy, copy di] {
      expect not other.open_tab("/recipes/{id}/mine").is_visible(put_back_button)
      expect other.send(press) fails e and e.kind is :invalid
      sent = [
        other.post_call(Server.drift.of_recipe(id)),
        other.post_call(Server.versions.mine(id)),
        other.post_call(Server.cooking.of_party(id)),
        other.post_call(Server.family.list(id)),
      ]

      expect not sent.any(reply => reply.contains("Knead.") or reply.contains("Sundays."))
    }

    stranger = joined("Mal")
    expect stranger.send(press) fails real
      and stranger.send(Server.versions.put_back("made-up", "made-up")) fails made_up
      and real.kind is :not_found
      and (made_up.kind, made_up.message) == (real.kind, real.message)
    expect ann.send(Server.drift.of_recipe(id)) == without_bo and has_withdrawal(bo, id)
    expect without_bo.cooks[1].name == "Bo" and without_bo.cooks[1].version is none
  })
}

test "a withdrawn version outlasts its cook's removal, but not the freeing of their name" {
  play(() => {
    Kitchen { id, ann, bo, .. } = family_with_story()
    as_reported = report_of(bo, id)
    withdraw_version(bo, id)
    press = putting_back(bo, id)
    ann.send(giving_role(ann, id, "Bo", :removed))
    expect bo.send(press) fails e
      and e.kind is :not_found
      and e.message.starts_with("That recipe isn't one of yours.")

    ann.send(giving_role(ann, id, "Bo", :relative))
    bo.send(press)
    expect report_of(bo, id) == as_reported

    withdraw_version(bo, id)
    last_press = putting_back(bo, id)
    ann.send(giving_role(ann, id, "Bo", :removed))
    ann.send(freeing(ann, id, "Bo"))
    take_name(bo, ann, id, "Bo")
    expect not has_withdrawal(bo, id)
    expect bo.send(last_press) fails e and e.message == nothing_kept
  })
}

test "a cook who leaves takes nothing with them, and leaves nothing for whoever has their name" {
  play(() => {
    (kitchen, ed) = (family_with_story(), joined("Ed"))
    Kitchen { id, ann, bo, .. } = kitchen
    withdraw_version(bo, id)
    press = putting_back(bo, id)
    bo.send(Server.membership.leave(id))
    take_name(ed, ann, id, "Bo")
    bo.send(Server.invitations.accept(id, code_of(ann, id), "Robert"))
    for cook in [copy ed, copy bo] {
      expect not has_withdrawal(cook, id)
      expect cook.send(press) fails e and e.message == nothing_kept
    }
  })
}

test "each recipe keeps its own withdrawn version, and withdrawing twice doesn't lose it" {
  play(() => {
    ann = joined("Ann")
    (id, other_id) = (start_dumplings(ann), start_dumplings(ann))
    report(ann, id, [500, 200])
    withdraw_version(ann, id)
    withdraw_version(ann, id)
    expect not has_withdrawal(ann, other_id)

    report(ann, other_id, [300, 100])
    withdraw_version(ann, other_id)
    ann.send(Server.recipes.delete(other_id))
    put_back_version(ann, id)
    expect amounts_of(ann, id) == [500, 200, none, none]
  })
}

test "a press that's meant for an earlier withdrawal doesn't undo a later one" {
  play(() => {
    Kitchen { id, bo, .. } = family_with_story()
    withdraw_version(bo, id)
    late_press = putting_back(bo, id)
    if each(true, false) { put_back_version(bo, id) } else { report(bo, id, [500, 260, 5]) }
    withdraw_version(bo, id)
    expect bo.send(late_press) fails e and e.message.starts_with("You've withdrawn a version since")
    expect has_withdrawal(bo, id)
  })
}

test "a withdrawn version doesn't hold up the list or the closing, and waits until it fits again" {
  play(() => {
    Kitchen { id, ann, bo, cy, .. } = family_with_story()
    (bos, cys) = (report_of(bo, id), report_of(cy, id))
    withdraw_version(bo, id)
    withdraw_version(cy, id)

    ann.send(closing(ann, id))
    expect put_back_version(bo, id) fails e and e.message.starts_with("Reporting is closed")
    ann.send(Server.party.reopen(id))

    ann.send(Server.ingredients.make_main(id, "Salt"))
    expect put_back_version(cy, id) fails e
      and e.message.starts_with("Your version has no Salt, which is now the main ingredient.")
    ann.send(Server.ingredients.make_main(id, "Flour"))

    withdraw_version(ann, id)
    ann.send(Server.ingredients.remove(id, "Salt"))
    ann.send(Server.ingredients.add(id, "salt"))
    expect put_back_version(bo, id) fails e
      and e.message.starts_with("Your version has “Salt”, which is no longer on the list.")
    ann.send(Server.ingredients.remove(id, "salt"))
    ann.send(Server.ingredients.add(id, "Salt"))

    for cook in [copy cy, copy bo, copy ann] { put_back_version(cook, id) }
    expect report_of(bo, id) == bos and report_of(cy, id) == cys
    expect totals_in(ann, id) == [157.5, 110, 162.5]
  })
}
