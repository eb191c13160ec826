// Weights, which are kept to a tenth of a gram.

pub type Grams = Decimal(1)

// How much of the main ingredient a version is scaled to.
pub type Batch = Grams where 1 <= it <= 100_000, "Enter an amount from 1 to 100,000 grams."
