// What an organizer says of a recipe, apart from its ingredients.
import time
import ./grams { Batch }
import ./names { DishName, PersonName }

// Every version is scaled to `batch` grams of the main ingredient.
pub data Details { dish: DishName, grandma: PersonName, party_on: time.Date?, batch: Batch = 500 }
