import test_tabs { css }
import server/scenarios { TestClient }
import ./account { joined }
import ./main { play }

with scenarios

pub fn dumplings() -> Details {
  Details { dish: "Dumplings", grandma: "Oma", party_on: none }
}

// Returns the id of a recipe whose main ingredient is flour, which is scaled to 500 g.
pub fn start_dumplings(organizer: TestClient) -> Text {
  organizer.send(Server.recipes.start(dumplings(), ["Flour", "Water", "Butter", "Salt"], "Flour"))
}

test "someone starts a recipe, which only they then see" with test_tabs {
  play(() => {
    tab = joined("Ann").open_tab("/")
    tab.click("Start a recipe")
    tab.type("The dish", "Plum dumplings")
    tab.type("Whose recipe was it?", "Oma Resi")
    tab.paste("Ingredients", "Plums, Flour, Butter,")
    tab.type("Main ingredient", "Flour")
    tab.click("Start the recipe")

    tab.visit("/")
    expect tab.texts(css(".recipe-card h2")) == ["Plum dumplings"]
    expect joined("Bo").open_tab("/").count(css(".recipe-card")) == 0
  })
}

test "a new recipe needs two different ingredients, one of which is the main one" {
  play(() => {
    ann = joined("Ann")
    expect ann.send(Server.recipes.start(dumplings(), ["Flour"], "Flour")) fails e
      and e.message == "List from 2 to 30 ingredients."
    expect ann.send(Server.recipes.start(dumplings(), ["Flour", "flour "], "Flour")) fails e
      and e.message == "“flour ” is on the list twice."
    expect ann.send(Server.recipes.start(dumplings(), ["Flour", "Salt"], "Rice")) fails e
      and e.message == "Pick the main ingredient from your list."
    expect ann.send(Server.recipes.mine()).is_empty()
  })
}
