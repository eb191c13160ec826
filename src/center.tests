import ../share/grams { Amount }

const pantry: List<Text> = ["flour", "water", "salt"]

// An amount of 0 is left out, as it is in a saved version.
pub fn mix(flour: Amount, water: Amount, salt: Amount = 0) -> Amounts {
  var amounts = Amounts()
  for i, amount in [flour, water, salt] {
    if amount > 0 { amounts[pantry[i]] = amount }
  }

  amounts
}

fn compared(versions: [Amounts]) -> Comparison { compare(versions, pantry, "flour") }

test "nothing is chosen from no versions, and a lone version is chosen" {
  expect compared([]).center is none
  expect compared([mix(500, 200)]).center == 0
}

test "versions are scaled before they're compared" {
  // With 500 g of flour these have 100, 200 and 350 g of water. Unscaled, the first would win.
  comparison = compared([mix(1000, 200), mix(100, 40), mix(2000, 1400)])
  expect comparison.center == 1
  expect [0, 1, 2].map(i => comparison.total_in(i, 500)) == [350, 250, 400]
  expect [0, 1, 2].map(i => comparison.rank_of(i)) == [2, 1, 3]
}

test "an omitted ingredient counts as zero" {
  // If an omission were skipped, the first version would differ from nobody.
  comparison = compared([mix(500, 200), mix(500, 200, 10), mix(500, 200, 12)])
  expect comparison.center == 1
  expect [0, 1, 2].map(i => comparison.total_in(i, 500)) == [22, 12, 14]
}

test "a tie goes to the earliest version, and those in it share a rank" {
  comparison = compared([mix(300, 0), mix(700, 300), mix(300, 100), mix(900, 800)])
  expect comparison.center == 1
  expect [0, 1, 2, 3].map(i => comparison.rank_of(i)) == [3, 1, 1, 4]
}

test "a difference that's too small to show still decides" {
  comparison = compared([mix(99_999.8, 0.1), mix(100_000, 0.1), mix(99_999.9, 0.1)])
  expect comparison.center == 2
  expect comparison.total_in(each(0..3), 500) == 0
}

test "the largest family, with the most awkward amounts, is compared" {
  ingredients = List.filled_by(30, k => "{k}")
  versions = List.filled_by(100, i => Map.of(ingredients, name => {
    (name, Amount.of(Grams.units(if name == "0" { 999_901 + i } else { 1_000_000 })) else never)
  }))

  expect compare(versions, ingredients, "0").center == 49
}

type Small = Int where 0 <= it <= 12
data Drawn { flour: Small, water: Small, salt: Small }

fn Drawn.times(self, factor: Int) -> Amounts {
  mix(whole((@flour + 1) * factor), whole(@water * factor), whole(@salt * factor))
}

// Any amount of flour from 1 to 13 divides 360,360, so the model needs no big numbers.
test "it agrees with a plain model" (drawn: List<Drawn>) {
  versions = drawn.map(it => it.times(1))
  totals = drawn.map(a => drawn.sum(b => {
    (a_factor, b_factor) = (360_360 / (a.flour + 1), 360_360 / (b.flour + 1))
    (a.water * a_factor - b.water * b_factor).abs() + (a.salt * a_factor - b.salt * b_factor).abs()
  }))

  comparison = compared(versions)
  expect comparison.center == totals.find_where(total => total == totals.min())
  for i, total in totals { expect comparison.total_in(i, 36_036).units == total }
}

fn whole(count: Int) -> Amount { Amount.of(Grams(count)) else never }

// ## What would be unfair

test "cooking a larger batch gains nobody anything" (
  drawn: List<Drawn>,
  cook: Small,
  factor: Small,
) {
  usual = drawn.map(it => it.times(1))
  var enlarged = copy usual
  if cook < drawn.size { enlarged[cook] = drawn[cook].times(factor + 2) }
  expect compared(enlarged).center == compared(usual).center
}

test "a version that most of the family shares is never beaten" (
  shared: Drawn,
  others: List<Drawn>,
) {
  versions = others.map(it => it.times(1)) + List.filled(others.size + 1, shared.times(1))
  chosen = others.get(compared(versions).center else never) else shared
  expect chosen.water * (shared.flour + 1) == shared.water * (chosen.flour + 1)
  expect chosen.salt * (shared.flour + 1) == shared.salt * (chosen.flour + 1)
}
