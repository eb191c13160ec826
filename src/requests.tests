import test_tabs { css }
import server/scenarios { becomes_true, wait }
import ./family
import ./helpers/accounts { joined }
import ./helpers/actions { code_of }
import ./helpers/families { Kitchen, dumpling_family, party_family }
import ./main { play }
import ./membership

with scenarios

test "a cook asks for a missing ingredient, and gets a field once it's added" with test_tabs {
  play(() => {
    Kitchen { id, ann, bo, .. } = dumpling_family()
    cook = bo.open_tab("/recipes/{id}/mine")
    for name in ["Rum", "Ketchup"] {
      cook.click("An ingredient is missing")
      cook.type("Ingredient", name)
      cook.click("Ask for it")
    }

    expect cook.texts(css(".waiting")) == ["Waiting for an organizer: Ketchup and Rum"]

    organizer = ann.open_tab("/recipes/{id}/settings")
    expect organizer.texts(css(".recipe-nav .badge")) == ["2"]
    expect organizer.texts(css(".requests p")) == ["Bo asks for Ketchup", "Bo asks for Rum"]
    organizer.click("Add Rum")
    organizer.click("Decline Ketchup")
    expect organizer.count(css(".requests p, .recipe-nav .badge")) == 0

    expect becomes_true(5s, () => cook.count(css(".waiting")) == 0)
    expect cook.texts(css(".amount label")) == ["Flour", "Water", "Butter", "Salt", "Rum"]
  })
}

test "an ingredient is asked for once, and only an organizer declines it" {
  play(() => {
    Kitchen { id, ann, bo, cy, .. } = dumpling_family()
    expect bo.send(Server.requests.ask(id, "salt")) fails e
      and e.message == "Salt is already on the list."
    bo.send(Server.requests.ask(id, "Rum"))
    cy.send(Server.requests.ask(id, "rum"))
    expect cy.send(Server.requests.list(id)) == [Request { ingredient: "Rum", asked_by: "Bo" }]
    expect cy.send(Server.requests.decline(id, "Rum")) fails e and e.kind is :forbidden

    ann.send(Server.ingredients.add(id, "RUM"))
    expect cy.send(Server.requests.list(id)).is_empty()
  })
}

test "a request outlasts its asker's name, which nobody can take once it's erased" with test_tabs {
  play(() => {
    Kitchen { id, ann, di, .. } = party_family()
    di.send(Server.requests.ask(id, "Lard"))
    di.send(Server.membership.leave(id))
    hers = ann.open_tab("/recipes/{id}/settings")
    expect hers.texts(css(".requests p")) == ["Di asks for Lard"]

    eds = joined("Ed").open_tab("/join/{id}/{code_of(ann, id)}")
    eds.set_network(:offline)
    hers.click("Family")
    hers.click("Change Di")
    hers.click("Erase from the tree")
    hers.click("Erase")
    hers.click(css(".recipe-nav a:last-child"))
    expect hers.texts(css(".requests p")) == ["Someone asks for Lard"]

    eds.click("I'm Di")
    eds.set_network(:ok)
    wait(10s)
    expect eds.screen().contains("That name is no longer in the tree.")
    expect ann.send(Server.family.list(id)).relatives.map(it => Text(it.entry.name))
      == ["Ann", "Bo", "Cy"]
  })
}

test "a 31st request waits until one of the 30 is declined" {
  play(() => {
    Kitchen { id, ann, bo, cy, .. } = party_family()
    for number in 1..=30 { bo.send(Server.requests.ask(id, "Spice {number}")) }
    waiting = cy.send(Server.requests.list(id))
    expect cy.send(Server.requests.ask(id, "Rum")) fails e
      and e.message == "Too many ingredients are waiting. Ask an organizer to go through them."
    cy.send(Server.requests.ask(id, "spice 1"))
    expect waiting.size == 30 and cy.send(Server.requests.list(id)) == waiting

    ann.send(Server.requests.decline(id, "Spice 1"))
    cy.send(Server.requests.ask(id, "Rum"))
    expect cy.send(Server.requests.list(id)).has(Request { ingredient: "Rum", asked_by: "Cy" })
  })
}
