// How many people a batch feeds, and how much to cook for a number of guests.
import ./grams { Grams, is_nearest }

pub type Headcount = Int where 1 <= it <= 1_000, "Enter a whole number from 1 to 1,000."

// Says how many guests nobody has offered to cook for.
pub fn left_text(left: Int) -> Text {
  match left {
    0 => "No guests are left."
    1 => "1 guest is left."
    else => "{left.with_commas()} guests are left."
  }
}

// A reported batch, which has `main` grams of the main ingredient. One guest needs that divided by
// the servings, which is kept as a fraction so that nothing is rounded.
pub data Yield { main: Grams, servings: Headcount } where 0 < main <= 100_000

// Two batches give a guest the same helping just if these are equal.
pub fn Yield.in_lowest_terms(self) -> Yield {
  common = @main.units.gcd(@servings)
  Yield { main: Grams.units(@main.units / common), servings: @servings / common }
}

// What one guest needs, and whether that's from versions other than the chosen one.
pub data Helping { basis: Yield, is_estimate: Bool }

// `reported` has every version that gives servings, and `chosen` is none if that one doesn't.
pub fn helping(chosen: Yield?, reported: [Yield]) -> Helping? {
  claim if chosen is some(basis) {
    result == Helping { basis, is_estimate: false }
  } else if result is some(it) {
    it.is_estimate and is_middle(it.basis, reported)
  } else {
    reported.is_empty()
  }

  if chosen is some(basis) { return Helping { basis, is_estimate: false } }
  var sorted: List<Yield> = copy reported
  sorted.sort_with((a, b) => a.main.units * b.servings < b.main.units * a.servings)
  Helping { basis: try sorted.get(sorted.size / 2), is_estimate: true }
}

// Whether it's the middle one, or the larger of the middle two.
spec fn is_middle(middle: Yield, reported: [Yield]) -> Bool {
  reported.has(middle)
    and reported.count(it => needs_less(it, middle)) <= reported.size / 2
    and reported.count(it => needs_less(middle, it)) <= (reported.size - 1) / 2
}

spec fn needs_less(a: Yield, b: Yield) -> Bool {
  a.main.units * b.servings < b.main.units * a.servings
}

// What `amount` comes to, to the nearest tenth of a gram, if `main` is scaled to what the guests
// need.
pub fn for_guests(amount: Grams, main: Grams, basis: Yield, guests: Headcount) -> Grams {
  require main > 0
  claim if amount >= 0 {
    is_nearest(result, amount.units * basis.main.units * guests, main.units * basis.servings)
  }

  // Cooking for as many as a version serves takes just what its cook reported.
  claim if amount >= 0 and basis.main == main and basis.servings == guests { result == amount }

  amount.mul_div(basis.main.units * guests, main.units * basis.servings, :half_up)
    else panic("amounts are limited to 100 kg")
}

// Sharing out the guests doesn't leave the party short, by more than the last digit that's shown.
pub proof fn shares_add_up(
  amount: Grams,
  main: Grams,
  basis: Yield,
  a: Headcount,
  b: Headcount,
  both: Headcount,
) {
  require 0 <= amount <= 100_000, 0 < main <= 100_000, both == a + b

  spec shared = for_guests(amount, main, basis, a) + for_guests(amount, main, basis, b)
  claim (shared.units - for_guests(amount, main, basis, both).units).abs() <= 1
}
