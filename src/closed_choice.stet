// Proves that a closed recipe's choice can't move. While it's closed, people may still join or
// leave the tree, and unused ingredients may be added, removed or reordered. Nor can freeing
// a name move any recipe's choice. None of this runs.
part of drift

// rules.stet proves that every mutation meets the first `require`, and `of_recipe` claims the
// second.
pub proof fn a_closed_choice_stays(before: State, after: State, id: Text, was: Drift, now: Drift) {
  require before.is_valid(), after.is_valid(), after.holds_closed_recipes_still(before)
  require is_survey_of_saved(was, before, id), is_survey_of_saved(now, after, id)
  require before.recipe_row(id)?.is_closed == true, has_own_ids(before, id)
  claim now.chosen_id == was.chosen_id

  a_choice_stays(before, after, id, was, now)
}

// `membership.free_name` and the mutations in cooking.stet claim to hold their recipe still too,
// even while it's open.
pub proof fn a_choice_stays(before: State, after: State, id: Text, was: Drift, now: Drift) {
  require before.is_valid(), after.is_valid(), after.holds_recipe_still(before, id)
  require is_survey_of_saved(was, before, id), is_survey_of_saved(now, after, id)
  require has_own_ids(before, id)
  claim now.chosen_id == was.chosen_id

  prove every earlier: Contest {
    every later: Contest {
      if earlier.is_saved_in(before, id)
          and earlier.is_shown_by(was)
          and later.is_saved_in(after, id)
          and later.is_shown_by(now) {
        now.chosen_id == was.chosen_id
      }
    }
  } by {
    the_versions_stay(before, after, id, earlier, later)
    same_versions_same_center(earlier, later, was.chosen_id, now.chosen_id)
  }
}

// The store never gives out an id twice, which a proof doesn't know.
spec fn has_own_ids(db: State, id: Text) -> Bool {
  every a: Text {
    every b: Text {
      if db.version_row(id, a) is some(one)
          and db.version_row(id, b) is some(other)
          and one.id == other.id {
        a == b
      }
    }
  }
}

proof fn the_versions_stay(before: State, after: State, id: Text, was: Contest, now: Contest) {
  require before.is_valid(), after.is_valid(), after.holds_recipe_still(before, id)
  require has_own_ids(before, id)
  require was.is_saved_in(before, id), now.is_saved_in(after, id), was.is_exact(), now.is_exact()
  claim was.has_same_versions(now) and was.breaks_every_tie()
}

spec fn Contest.breaks_every_tie(self) -> Bool {
  every a in @sources {
    every b in @sources {
      a.version is none or a.version?.id != b.version?.id or a.id == b.id
    }
  }
}

proof fn same_versions_same_center(was: Contest, now: Contest, old_choice: Text?, choice: Text?) {
  require was.has_same_versions(now),
    was.breaks_every_tie(),
    was.has_center(old_choice),
    now.has_center(choice)
  claim choice == old_choice

  prove every a in was.sources {
    every b in was.sources {
      if a.version is some(one) and b.version is some(other) {
        was.is_ahead(one, other) == now.is_ahead(one, other)
      }
    }
  } by {
    if a.version is some(one) and b.version is some(other) { order_stays(was, now, one, other) }
  }
}

proof fn order_stays(was: Contest, now: Contest, one: Version, other: Version) {
  require was.has_same_versions(now),
    was.entries().any(it => identical(it, one.amounts)),
    was.entries().any(it => identical(it, other.amounts))
  claim was.is_ahead(one, other) == now.is_ahead(one, other)

  totals_are_in_proportion(was, now, one.amounts)
  totals_are_in_proportion(was, now, other.amounts)
}

// Both have the same versions at the same places, and their lists differ only in what nobody uses.
spec fn Contest.has_same_versions(self, other: Contest) -> Bool {
  @recipe.main == other.recipe.main and @is_within(other) and other.is_within(self)
}

spec fn Contest.is_within(self, other: Contest) -> Bool {
  @is_exact()
    and @recipe.lists_each_once()
    and @sources.all_distinct(it => it.id)
    and every source in @sources {
      if source.version is some(version) {
        @recipe.allows(version.amounts)
          and other.recipe.allows(version.amounts)
          and any it in other.sources {
            it.id == source.id and identical(it.version, source.version)
          }
      }
    }
}

// The two may be compared at different amounts of the main ingredient.
proof fn totals_are_in_proportion(was: Contest, now: Contest, amounts: Amounts) {
  require was.has_same_versions(now), was.entries().any(it => identical(it, amounts))
  claim was.total_of(amounts) * now.scale.common == now.total_of(amounts) * was.scale.common

  (a, b) = (was.scale.common, now.scale.common)
  (main, old_list, list) = (was.recipe.main, was.recipe.ingredients, now.recipe.ingredients)
  center.totals_scale(amounts, was.entries(), old_list, main, a, b)
  center.totals_scale(amounts, now.entries(), list, main, b, a)
  prove every other in was.entries() {
    center.difference(amounts, other, old_list, main, a * b)
      == center.difference(amounts, other, list, main, a * b)
  } by {
    unused_ingredients_add_nothing(was.recipe, now.recipe, amounts, other, a * b)
  }

  sum_same(
    was.entries(),
    other => center.difference(amounts, other, old_list, main, a * b),
    other => center.difference(amounts, other, list, main, a * b),
  )
  sums_are_the_same(was, now, other => center.difference(amounts, other, list, main, a * b))
}

proof fn sums_are_the_same(was: Contest, now: Contest, term: fn(Amounts) -> Int) {
  require was.has_same_versions(now)
  claim was.entries().sum(term) == now.entries().sum(term)

  sum_by_place(was.sources, term)
  sum_by_place(now.sources, term)
  same_terms_same_sum(
    was.sources,
    now.sources,
    it => it.id,
    it => if it.version is some(version) { term(version.amounts) } else { 0 },
  )
}

proof fn sum_by_place(sources: [Source], term: fn(Amounts) -> Int) {
  claim sources.filter_map(it => it.version?.amounts).sum(term)
    == sources.sum(it => if it.version is some(version) { term(version.amounts) } else { 0 })

  if not sources.is_empty() { sum_by_place(sources[..sources.size - 1], term) }
}

proof fn unused_ingredients_add_nothing(
  was: Recipe,
  now: Recipe,
  a: Amounts,
  b: Amounts,
  common: Int,
) {
  require was.lists_each_once(), now.lists_each_once()
  require was.allows(a), was.allows(b), now.allows(a), now.allows(b)
  claim center.difference(a, b, was.ingredients, was.main, common)
    == center.difference(a, b, now.ingredients, was.main, common)

  same_terms_same_sum<Text, Text>(
    was.ingredients,
    now.ingredients,
    name => name,
    name => (
      center.scaled(a, name, was.main, common) - center.scaled(b, name, was.main, common)
    ).abs(),
  )
}

// Two sums are equal if their terms, apart from zeros, can be paired off by a key.
proof fn same_terms_same_sum<T: Exact, K: Exact + Equal>(
  xs: [T],
  ys: [T],
  key: fn(T) -> K,
  term: fn(T) -> Int,
) {
  require xs.all_distinct(key), ys.all_distinct(key)
  require every x in xs {
    term(x) == 0 or any y in ys { key(y) == key(x) and term(y) == term(x) }
  }

  require every y in ys {
    term(y) == 0 or any x in xs { key(y) == key(x) and term(y) == term(x) }
  }

  decreases xs.size
  claim xs.sum(term) == ys.sum(term)

  if xs.last() is some(last) {
    rest = xs[..xs.size - 1]
    if term(last) != 0 and ys.find_where(y => key(y) == key(last)) is some(at) {
      distinct_without(ys, at, key)
      sum_without(ys, at, term)
      same_terms_same_sum(rest, ys.without(at), key, term)
    } else {
      same_terms_same_sum(rest, ys, key, term)
    }
  } else {
    sum_bounds(ys, term, 0, 0)
  }
}
