import test_tabs { css }
import server/scenarios { becomes_true }
import ./drift { Kitchen, dumpling_family }
import ./main { play }

with scenarios

test "a cook asks for a missing ingredient, and gets a field once it's added" with test_tabs {
  play(() => {
    Kitchen { id, ann, bo, .. } = dumpling_family()
    cook = bo.open_tab("/recipes/{id}/mine")
    for name in ["Rum", "Ketchup"] {
      cook.click("An ingredient is missing")
      cook.type("Ingredient", name)
      cook.click("Ask for it")
    }

    expect cook.texts(css(".waiting")) == ["Waiting for an organizer: Ketchup and Rum"]

    organizer = ann.open_tab("/recipes/{id}/settings")
    expect organizer.texts(css(".recipe-nav .badge")) == ["2"]
    expect organizer.texts(css(".requests p")) == ["Bo asks for Ketchup", "Bo asks for Rum"]
    organizer.click("Add Rum")
    organizer.click("Decline Ketchup")
    expect organizer.count(css(".requests p, .recipe-nav .badge")) == 0

    expect becomes_true(5s, () => cook.count(css(".waiting")) == 0)
    expect cook.texts(css(".amount label")) == ["Flour", "Water", "Butter", "Salt", "Rum"]
  })
}

test "an ingredient is asked for once, and only an organizer declines it" {
  play(() => {
    Kitchen { id, ann, bo, cy, .. } = dumpling_family()
    expect bo.send(Server.requests.ask(id, "salt")) fails e
      and e.message == "Salt is already on the list."
    bo.send(Server.requests.ask(id, "Rum"))
    cy.send(Server.requests.ask(id, "rum"))
    expect cy.send(Server.requests.list(id)) == [Request { ingredient: "Rum", asked_by: "Bo" }]
    expect cy.send(Server.requests.decline(id, "Rum")) fails e and e.kind is :forbidden

    ann.send(Server.ingredients.add(id, "RUM"))
    expect cy.send(Server.requests.list(id)).is_empty()
  })
}
