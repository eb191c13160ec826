// What more than one file's scenes type, press or read on a screen.
import test_tabs { BrowserTab, css }

pub const put_back_button = "Put back my version"

pub const name_has_passed =
  "Someone else has taken that name since it was shown, so nothing was changed."

pub const estimated = "This is an estimate, from how many the other versions serve."

// The card's amounts, after whom it's for if it says.
pub fn card_on(tab: BrowserTab) -> List<Text> {
  tab.texts(css(".guests, .estimate, .index-card dd"))
}
