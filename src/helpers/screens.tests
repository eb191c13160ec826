// What more than one file's scenes type, press or read on a screen.
import test_tabs { BrowserTab, css }

pub const guests_field = "Number of guests"
pub const offer_field = "How many guests can you cook for?"
pub const servings_field = "How many people does your batch serve? (optional)"
pub const method_field = "The method (optional)"
pub const story_field = "The story behind it (optional)"
pub const put_back_button = "Put back my version"

pub const name_has_passed =
  "Someone else has taken that name since it was shown, so nothing was changed."

pub const estimated = "This is an estimate, from how many the other versions serve."

// The card's amounts, after whom it's for if it says.
pub fn card_on(tab: BrowserTab) -> List<Text> {
  tab.texts(css(".guests, .estimate, .index-card dd"))
}

// The tab has to be showing the Start screen. Each ingredient is followed by a comma.
pub fn fill_in_start_form(
  tab: BrowserTab,
  dish: Str = "Pierogi",
  grandma: Str = "Babcia",
  ingredients: Str = "Flour, Egg,",
  main: Str = "Flour",
) {
  tab.type("The dish", dish)
  tab.type("Whose recipe was it?", grandma)
  tab.paste("Ingredients", ingredients)
  tab.type("Main ingredient", main)
}
