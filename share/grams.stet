// Weights, which are kept to a tenth of a gram.

pub type Grams = Decimal(1)

pub type Amount = Grams where 0 <= it <= 100_000, "Enter an amount from 0 to 100,000 grams."

// How much of the main ingredient a version is scaled to.
pub type Batch = Grams where 1 <= it <= 100_000, "Enter an amount from 1 to 100,000 grams."

// What goes into one version, by the ingredient's name.
pub type Amounts = Map<Text, Amount>

// How many tenths of a gram of an ingredient there are. One that's omitted counts as zero.
pub fn tenths(amounts: Amounts, ingredient: Str) -> Int {
  claim if amounts.get(ingredient) is some(amount) { result == amount.units } else { result == 0 }

  amounts.get(ingredient)?.units else 0
}

// Whether `shown` is `numerator / denominator` tenths of a gram, to the nearest one. A half goes
// up.
pub spec fn is_nearest(shown: Grams, numerator: Int, denominator: Int) -> Bool {
  -denominator < 2 * (shown.units * denominator - numerator) <= denominator
}

// What `amount` comes to if `main` is scaled to `batch`, to the nearest tenth of a gram. This is
// only for showing, since versions are compared with no rounding.
pub fn scale(amount: Grams, main: Grams, batch: Grams) -> Grams {
  require main > 0
  claim if amount >= 0 and batch >= 0 { is_nearest(result, amount.units * batch.units, main.units) }

  amount.mul_div(batch.units, main.units, :half_up) else panic("amounts are limited to 100 kg")
}

expect scale(100, 300, 500) == 166.7
expect scale(100_000, 0.1, 100_000) == 100_000_000_000

// How far apart two versions are once they're scaled, to the nearest tenth of a gram. Each pair has
// the two versions' amounts of one ingredient, in tenths, and `mains` is the main ingredient's.
pub fn scaled_difference(pairs: [(Int, Int)], mains: (Int, Int), batch: Grams) -> Grams {
  require mains.0 > 0 and mains.1 > 0
  spec exact = pairs.sum(((a, b)) => (a * mains.1 - b * mains.0).abs())
  claim if batch >= 0 { is_nearest(result, exact * batch.units, mains.0 * mains.1) }

  apart = Grams.units(pairs.sum(((a, b)) => (a * mains.1 - b * mains.0).abs()))
  apart.mul_div(batch.units, mains.0 * mains.1, :half_up)
    else panic("amounts are limited to 100 kg")
}

expect scaled_difference([(1000, 3000), (60, 0)], (3000, 6000), 500) == 93.3
expect scaled_difference([(1_000_000, 0)], (1, 1_000_000), 100_000) == 100_000_000_000
