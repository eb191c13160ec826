// How many people a batch feeds.

pub type Headcount = Int where 1 <= it <= 1_000, "Enter a whole number from 1 to 1,000."
