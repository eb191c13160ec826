// A made-up family, so that a visitor can see what they'd get. None of it is saved.
import ../share/details { Details }
import ../share/grams { Amount, Amounts }
import ../share/people { grandma_id }
import ../share/survey { Drift }
import ./drift
import ./drift { Source }
import ./lineage { Lineage }
import ./state { Recipe, Story, Version }

const recipe = Recipe {
  details: Details { dish: "Plum dumplings", grandma: "Oma Resi", party_on: none, batch: 1000 },
  ingredients: ["Potatoes", "Flour", "Butter", "Egg", "Semolina", "Quark", "Salt", "Nutmeg"],
  main: "Potatoes",
  invitation_code: "",
}

// A name serves as an id. `amounts` are in the recipe's order, or empty if there's no version.
data Cook { name: Text, teacher: Text?, amounts: List<Amount> = [], story: Story = "" }

const cooks: List<Cook> = [
  Cook {
    name: "Hedi",
    teacher: grandma_id,
    amounts: [1000, 300, 50, 60, 50, 0, 8, 0],
    story: "I stood on a stool beside her every September. She never weighed a thing, so I once made her tip each handful onto the scales.",
  },
  Cook { name: "Uncle Franz", teacher: grandma_id },
  Cook {
    name: "Greta",
    teacher: grandma_id,
    amounts: [2000, 500, 160, 120, 100, 0, 16, 2],
    story: "Hedi will tell you that there was no nutmeg. Hedi was out picking the plums.",
  },
  Cook {
    name: "Martin",
    teacher: "Hedi",
    amounts: [500, 140, 30, 30, 25, 0, 4, 0],
    story: "Mom's recipe, with the butter that she says she doesn't add.",
  },
  Cook { name: "Lena", teacher: "Martin", amounts: [750, 210, 45, 45, 37.5, 0, 3, 0] },
  Cook {
    name: "Emil",
    teacher: "Lena",
    amounts: [250, 70, 25, 15, 12.5, 0, 1, 0],
    story: "I am nine. More butter is better.",
  },
  Cook {
    name: "Jonas",
    teacher: "Martin",
    amounts: [500, 160, 30, 0, 25, 0, 4, 0],
    story: "Our youngest can't have eggs. A bit more flour holds them together.",
  },
  Cook {
    name: "Sofia",
    teacher: "Hedi",
    amounts: [800, 240, 40, 48, 0, 200, 6.4, 0],
    story: "I ran out of semolina in 1994, and never went back.",
  },
  Cook { name: "Paul", teacher: "Uncle Franz", amounts: [1200, 400, 60, 60, 80, 0, 12, 0] },
  Cook { name: "Mia", teacher: "Paul", amounts: [600, 180, 45, 30, 40, 0, 6, 0.5] },
  Cook { name: "Clara", teacher: "Greta", amounts: [1000, 250, 100, 60, 50, 0, 5, 1] },
]

export query family() -> Drift by anyone {
  var lineage = Lineage()
  for cook in cooks {
    lineage = lineage.with_teacher(cook.name, cook.teacher) else panic("the example has no loop")
  }

  drift.survey(recipe, cooks.map(source_for), lineage)
}

fn source_for(cook: Cook) -> Source {
  var amounts = Amounts()
  for i, amount in cook.amounts { amounts[recipe.ingredients[i]] = amount }

  version = if amounts.is_empty() {
    none
  } else {
    some(Version { id: cook.name, amounts, story: cook.story })
  }

  Source { id: cook.name, name: cook.name, version }
}
