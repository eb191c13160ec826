import test_tabs { css }
import server/scenarios { TestClient, wait }
import ./drift
import ./helpers/accounts { joined }
import ./helpers/actions { chosen_name, closing, invited, report_of, start_dumplings }
import ./helpers/families { Kitchen, dumpling_family, party_family }
import ./main { play }

with scenarios

fn listed(organizer: TestClient, id: Str) -> List<Text> {
  organizer.send(Server.ingredients.list(id)).map(ingredient => copy ingredient.name)
}

test "an organizer adds, removes and reorders ingredients" with test_tabs {
  play(() => {
    Kitchen { id, ann, .. } = dumpling_family()
    tab = ann.open_tab("/recipes/{id}/settings")
    for name in ["Nutmge", "Nutmeg", "nutmeg"] {
      tab.type("Another ingredient", name)
      tab.click("Add")
    }

    expect tab.is_visible("Nutmeg is already on the list.")
    tab.click("Remove Nutmge")
    expect tab.texts(css(".ingredient small"))
      == ["In 4 versions", "In 4 versions", "In 3 versions", "In 3 versions", "In no version"]

    tab.focus(css("li:has([aria-label='Remove Nutmeg']) button:first-of-type:not(.ghost)"))
    for key in ["enter", "arrowup", "enter"] { tab.press(key) }
    expect listed(ann, id) == ["Flour", "Water", "Butter", "Nutmeg", "Salt"]
    expect chosen_name(ann, id) == "Cy"
  })
}

test "another main ingredient scales every version afresh" with test_tabs {
  play(() => {
    Kitchen { id, ann, .. } = dumpling_family()
    ann.open_tab("/recipes/{id}/settings").click("Make Water the main ingredient")

    // With 500 g of water, Ann has 1,250 g of flour, 125 g of butter and 12.5 g of salt.
    portions = ann.send(Server.drift.of_recipe(id)).cooks[0].version?.portions else []
    expect portions.map(portion => portion.scaled) == [1250, 500, 125, 12.5]
  })
}

test "the list offers just the changes that leave every version whole" {
  play(() => {
    Kitchen { id, ann, .. } = dumpling_family()
    ann.send(Server.ingredients.add(id, "Nutmeg"))
    ingredient = copy ann.send(Server.ingredients.list(id))[each(1..5)]
    expect ingredient.may_be_main == (ingredient.name == "Water")
    expect ingredient.may_remove == (ingredient.name == "Nutmeg")
    if not ingredient.may_be_main {
      expect ann.send(Server.ingredients.make_main(id, ingredient.name)) fails e
        and e.message.starts_with("Someone's version has no {ingredient.name}")
    }

    if not ingredient.may_remove {
      expect ann.send(Server.ingredients.remove(id, ingredient.name)) fails e
        and e.message == "Someone's version has {ingredient.name} in it, so it has to stay."
    }
  })
}

test "a list keeps its main ingredient, and has from 2 to 30" {
  play(() => {
    ann = joined("Ann")
    id = start_dumplings(ann)
    expect ann.send(Server.ingredients.remove(id, "Flour")) fails e
      and e.message.contains("main ingredient")
    for name in ["Water", "Butter"] { ann.send(Server.ingredients.remove(id, name)) }
    expect ann.send(Server.ingredients.remove(id, "Salt")) fails e
      and e.message.contains("at least two")
    expect ann.send(Server.ingredients.make_main(id, "Water")) fails e
      and e.message.contains("no longer")

    for number in 3..=30 { ann.send(Server.ingredients.add(id, "Spice {number}")) }
    expect ann.send(Server.ingredients.add(id, "Rum")) fails e
      and e.message.starts_with("The list is full.")
  })
}

test "an ingredient's name has up to 40 characters" with test_tabs {
  play(() => {
    Kitchen { id, ann, .. } = party_family()
    tab = ann.open_tab("/recipes/{id}/settings")
    tab.type("Another ingredient", "i".repeat(41))
    tab.click("Add")
    expect tab.texts(css(".field-error")) == ["Name the ingredient, in up to 40 characters."]

    tab.type("Another ingredient", "i".repeat(40))
    tab.click("Add")
    expect listed(ann, id) == ["Flour", "Water", "Salt", "i".repeat(40)]
  })
}

test "a relative can't change the list, and nobody changes a closed recipe's main ingredient" {
  play(() => {
    Kitchen { id, ann, bo, .. } = dumpling_family()
    for call in [
      Server.ingredients.add(id, "Rum"),
      Server.ingredients.remove(id, "Salt"),
      Server.ingredients.make_main(id, "Water"),
      Server.ingredients.move(id, "Salt", "Flour"),
    ] {
      expect bo.send(call) fails e and e.message == "Only an organizer can do that."
    }

    ann.send(closing(ann, id))
    expect ann.send(Server.ingredients.make_main(id, "Water")) fails e
      and e.message.starts_with("Reporting is closed")
  })
}

test "a cook's open form keeps their typing while the list changes under it" with test_tabs {
  play(() => {
    ann = joined("Ann")
    id = start_dumplings(ann)
    bo = invited(ann, id, "Bo")
    tab = bo.open_tab("/recipes/{id}/mine")
    tab.type("Flour", "400")
    tab.type("Salt", "6")

    ann.send(Server.ingredients.remove(id, "Water"))
    ann.send(Server.ingredients.add(id, "Egg"))
    wait(2s)
    tab.type("Egg", "55")
    tab.click("Save my version")

    // The first press points out the change.
    tab.click("Keep mine")
    tab.click("Save my version")
    expect report_of(bo, id).amounts.map(line => "{line.ingredient} {line.grams else 0}")
      == ["Flour 400.0", "Butter 0.0", "Salt 6.0", "Egg 55.0"]
  })
}

test "an amount isn't saved for an ingredient that was removed while it was being typed"
    with test_tabs {
  play(() => {
    ann = joined("Ann")
    id = start_dumplings(ann)
    tab = ann.open_tab("/recipes/{id}/mine")
    tab.type("Flour", "400")
    tab.type("Salt", "6")

    ann.send(Server.ingredients.remove(id, "Salt"))
    wait(2s)
    tab.click("Save my version")
    tab.click("Keep mine")
    tab.click("Save my version")
    expect tab.is_visible("Salt isn't on the list of ingredients, so leave it blank.")

    tab.type("Salt", "")
    tab.click("Save my version")
    expect report_of(ann, id).amounts.map(line => line.grams) == [400, none, none]
  })
}
