fn estimate(batches: [(Grams, Headcount)]) -> (Grams, Int)? {
  basis = try helping(none, batches.map(it => Yield { main: it.0, servings: it.1 }))?.basis
  (basis.main, basis.servings)
}

test "the estimate is the middle helping, or the larger of the middle two, in any order" {
  expect estimate([]) is none
  expect estimate([(300, 2)]) == (300, 2)
  expect estimate(each([(500, 4), (300, 2)], [(300, 2), (500, 4)])) == (300, 2)
  expect estimate([(500, 4), (300, 2), (1000, 10)]) == (500, 4)
  expect estimate([(900, 1), (100, 1), (100, 1), (200, 1)]) == (200, 1)

  // These three helpings all round to the same tenth of a gram.
  expect estimate([(100, 998), (100, 1000), (100, 999)]) == (100, 999)
}

test "only the answer is rounded, however large or small it is" {
  sixth = Yield { main: 1000, servings: 6 }
  expect for_guests(1000, 1000, sixth, 40) == 6666.7 and for_guests(15, 1000, sixth, 25) == 62.5
  expect for_guests(100_000, 0.1, Yield { main: 0.1, servings: 3 }, 1) == 33_333.3
  expect for_guests(100_000, 0.1, Yield { main: 100_000, servings: 1 }, 1000) == 100_000_000_000_000
  expect for_guests(0.1, 100_000, Yield { main: 0.1, servings: 1000 }, 1) == 0
}

type Small = Int where 1 <= it <= 12

test "lowest terms are equal just for the same helping" (a: (Small, Small), b: (Small, Small)) {
  (one, other) = (
    Yield { main: Grams.units(a.0), servings: a.1 },
    Yield { main: Grams.units(b.0), servings: b.1 },
  )
  expect (one.in_lowest_terms() == other.in_lowest_terms()) == (a.0 * b.1 == b.0 * a.1)
  expect Yield { main: one.main * b.0, servings: a.1 * b.0 }.in_lowest_terms()
    == one.in_lowest_terms()
}
