// How many people a batch feeds.

pub type Headcount = Int where 1 <= it <= 1_000, "Enter a whole number from 1 to 1,000."

// Says how many guests nobody has offered to cook for.
pub fn left_text(left: Int) -> Text {
  match left {
    0 => "No guests are left."
    1 => "1 guest is left."
    else => "{left.with_commas()} guests are left."
  }
}
