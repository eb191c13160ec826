// How weights are written on the page.
import locale
import ../../share/grams { Grams }

// The space doesn't break, so a number is never parted from its unit.
pub fn weight(grams: Grams) -> Text { "{locale.number(grams, max_decimals: 1)}\u{a0}g" }

// For an amount that's known to be more than nothing, though it may have been rounded to 0.
pub fn some_weight(grams: Grams) -> Text {
  if grams == 0 { "under {weight(0.1)}" } else { weight(grams) }
}
