// Finds the version that's closest to all the others.
//
// Scaling makes fractions, and rounding those could pick the wrong version or hide a tie. So the
// versions are compared at an amount of the main ingredient that each of theirs divides, where
// every scaled amount is whole. That amount can outgrow an Int.
import big { Integer }
import ../share/grams { Amounts, Batch, Grams, is_nearest, tenths }

// `totals` has each version's difference from all the others, once they're scaled to `common`
// tenths of a gram of the main ingredient. `center` is the position of the chosen one.
pub type Comparison { common: Integer, totals: List<Integer>, pub readonly center: Size? }
  claim @common.value() > 0 and every total in @totals { total.value() >= 0 }

// ## The brief's rule

pub spec fn scaled(version: Amounts, ingredient: Str, main: Str, common: Int) -> Int {
  size = tenths(version, main)
  if size > 0 { tenths(version, ingredient) * (common / size) } else { 0 }
}

pub spec fn difference(a: Amounts, b: Amounts, ingredients: [Text], main: Str, common: Int) -> Int {
  ingredients.sum(name => (scaled(a, name, main, common) - scaled(b, name, main, common)).abs())
}

pub spec fn total_difference(
  version: Amounts,
  versions: [Amounts],
  ingredients: [Text],
  main: Str,
  common: Int,
) -> Int {
  versions.sum(other => difference(version, other, ingredients, main, common))
}

// An amount of the main ingredient, in tenths of a gram, that may be larger than any Int.
pub spec data Scale { common: Int }

// Whether every version can be scaled to it with no rounding.
pub spec fn Scale.suits(self, versions: [Amounts], main: Str) -> Bool {
  @common > 0 and every version in versions {
    tenths(version, main) > 0 and @common % tenths(version, main) == 0
  }
}

// ## Working it out

// Of several versions that tie, the earliest in the list is chosen.
pub fn compare(versions: [Amounts], ingredients: [Text], main: Str) -> Comparison {
  proved require every version in versions { tenths(version, main) > 0 }

  // No scaled amount is rounded.
  claim every version in versions { result.common.value() % tenths(version, main) == 0 }
  claim result.totals.size == versions.size
  claim every i, version in versions {
    result.totals[i].value()
      == total_difference(version, versions, ingredients, main, result.common.value())
  }

  // The chosen version is one of those that were given, and none has a smaller total.
  claim (result.center is none) == versions.is_empty()
  claim if result.center is some(chosen) { is_first_smallest(result.exact_totals(), chosen) }

  common = common_multiple(versions, main)
  var totals = List<Integer>()
  for version in versions {
    var total = Integer.from_int(0)
    for at, other in versions {
      invariant total.value()
        == total_difference(version, versions[..at], ingredients, main, common.value())

      total = total.add(distance(version, other, ingredients, main, common))
    }

    totals.push(total)
  }

  center = first_smallest(totals)
  Comparison { common, totals, center }
}

// Families weigh in round numbers, so most amounts already divide it, and it stays small.
fn common_multiple(versions: [Amounts], main: Str) -> Integer {
  proved require every version in versions { tenths(version, main) > 0 }
  claim result.value() > 0
  claim every version in versions { result.value() % tenths(version, main) == 0 }

  var common = Integer.from_int(1)
  for at, version in versions {
    invariant common.value() > 0
    invariant every done in versions[..at] { common.value() % tenths(done, main) == 0 }

    size = tenths(version, main)
    if divide(common, size).remainder.is_zero() { continue }

    prove every done in versions[..at + 1] {
      (common.value() * size) % tenths(done, main) == 0
    } by {
      multiples_divide(common.value(), size, tenths(done, main))
    }

    common = common.mul_int(size)
  }

  common
}

proof fn multiples_divide(number: Int, factor: Int, divisor: Int) {
  require divisor > 0 and number > 0 and factor > 0
  claim if number % divisor == 0 or factor == divisor { (number * factor) % divisor == 0 }

  if number % divisor == 0 {
    prove number * factor == (number / divisor * factor) * divisor
  }
}

fn distance(a: Amounts, b: Amounts, ingredients: [Text], main: Str, common: Integer) -> Integer {
  proved require tenths(a, main) > 0 and tenths(b, main) > 0
  claim result.value() == difference(a, b, ingredients, main, common.value())

  a_factor = divide(common, tenths(a, main)).quotient
  b_factor = divide(common, tenths(b, main)).quotient
  var sum = Integer.from_int(0)
  for at, name in ingredients {
    invariant sum.value() == difference(a, b, ingredients[..at], main, common.value())

    (in_a, in_b) = (a_factor.mul_int(tenths(a, name)), b_factor.mul_int(tenths(b, name)))
    prove in_a.value() == scaled(a, name, main, common.value())
    prove in_b.value() == scaled(b, name, main, common.value())
    sum = sum.add(in_a.sub(in_b).abs())
  }

  sum
}

spec fn is_first_smallest(totals: [Int], at: Int) -> Bool {
  0 <= at < totals.size
    and every i, total in totals { totals[at] <= total and (i >= at or totals[at] < total) }
}

fn first_smallest(totals: [Integer]) -> Size? {
  claim if result is some(at) {
    is_first_smallest(totals.map(it => it.value()), at)
  } else {
    totals.is_empty()
  }

  if totals.is_empty() { return none }
  var best: Size = 0
  for i, total in totals {
    if total.compare(totals[best]) < 0 { best = i }
  }

  best
}

fn divide(number: Integer, divisor: Int) -> big.Division {
  require divisor > 0
  claim result.quotient.value() == number.value() / divisor
  claim result.remainder.value() == number.value() % divisor

  number.div_rem_truncated(Integer.from_int(divisor)) else never
}

// ## Reading the result

// What `compare` claims, for a caller that keeps its answer.
pub spec fn Comparison.is_of(self, versions: [Amounts], ingredients: [Text], main: Str) -> Bool {
  @scale().suits(versions, main)
    and @exact_totals()
      == versions.map(it => total_difference(it, versions, ingredients, main, @common.value()))
    and if @center is some(chosen) {
      is_first_smallest(@exact_totals(), chosen)
    } else {
      versions.is_empty()
    }
}

pub spec fn Comparison.scale(self) -> Scale { Scale { common: @common.value() } }

pub spec fn Comparison.exact_totals(self) -> [Int] { @totals.map(total => total.value()) }

// A version's total difference in a batch of this size, to the nearest tenth of a gram.
pub fn Comparison.total_in(self, position: Size, batch: Batch) -> Grams {
  claim is_nearest(result, @exact_totals()[position] * batch.units, @common.value())

  rounded = @totals[position].mul_int(batch.units).div_rounded(@common, :half_up)
  Grams.units(rounded?.to_int() else panic("the limits on amounts keep a total within an Int"))
}

// Counts from 1, and versions that tie exactly share a rank.
pub fn Comparison.rank_of(self, position: Size) -> Int {
  claim result == 1 + @exact_totals().count(total => total < @exact_totals()[position])

  1 + @totals.count(total => total.compare(@totals[position]) < 0)
}

// ## Why any order, and any common amount, will do

pub proof fn order_does_not_matter(
  a: [Amounts],
  b: [Amounts],
  version: Amounts,
  ingredients: [Text],
  main: Str,
  common: Int,
) {
  require is_permutation(a, b)
  claim total_difference(version, a, ingredients, main, common)
    == total_difference(version, b, ingredients, main, common)
}

pub proof fn totals_scale(
  version: Amounts,
  versions: [Amounts],
  ingredients: [Text],
  main: Str,
  common: Int,
  factor: Int,
) {
  require Scale { common }.suits(versions, main),
    versions.any(it => identical(it, version)),
    factor > 0
  claim total_difference(version, versions, ingredients, main, common * factor)
    == total_difference(version, versions, ingredients, main, common) * factor

  prove every other in versions {
    difference(version, other, ingredients, main, common * factor)
      == factor * difference(version, other, ingredients, main, common)
  } by {
    differences_scale(version, other, ingredients, main, common, factor)
  }

  sum_scaled(
    versions,
    factor,
    other => difference(version, other, ingredients, main, common),
    other => difference(version, other, ingredients, main, common * factor),
  )
}

proof fn differences_scale(
  a: Amounts,
  b: Amounts,
  ingredients: [Text],
  main: Str,
  common: Int,
  factor: Int,
) {
  require Scale { common }.suits([a, b], main), factor > 0
  claim difference(a, b, ingredients, main, common * factor)
    == factor * difference(a, b, ingredients, main, common)

  prove every name in ingredients {
    (scaled(a, name, main, common * factor) - scaled(b, name, main, common * factor)).abs()
      == factor * (scaled(a, name, main, common) - scaled(b, name, main, common)).abs()
  } by {
    amounts_scale(a, name, main, common, factor)
    amounts_scale(b, name, main, common, factor)
  }

  sum_scaled(
    ingredients,
    factor,
    name => (scaled(a, name, main, common) - scaled(b, name, main, common)).abs(),
    name => (scaled(a, name, main, common * factor) - scaled(b, name, main, common * factor)).abs(),
  )
}

proof fn amounts_scale(version: Amounts, name: Str, main: Str, common: Int, factor: Int) {
  require Scale { common }.suits([version], main), factor > 0
  claim scaled(version, name, main, common * factor) == factor * scaled(version, name, main, common)

  size = tenths(version, main)
  prove common * factor == (common / size * factor) * size
  prove common * factor / size == common / size * factor
}
