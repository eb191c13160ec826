// Weights, which are kept to a tenth of a gram.

pub type Grams = Decimal(1)

pub type Amount = Grams where 0 <= it <= 100_000, "Enter an amount from 0 to 100,000 grams."

// How much of the main ingredient a version is scaled to.
pub type Batch = Grams where 1 <= it <= 100_000, "Enter an amount from 1 to 100,000 grams."

// What goes into one version, by the ingredient's name.
pub type Amounts = Map<Text, Amount>

// How many tenths of a gram of an ingredient there are. One that's omitted counts as zero.
pub fn tenths(amounts: Amounts, ingredient: Str) -> Int {
  claim if amounts.get(ingredient) is some(amount) { result == amount.units } else { result == 0 }

  amounts.get(ingredient)?.units else 0
}
