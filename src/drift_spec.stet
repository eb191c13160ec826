// What the screens have to be sent, in the brief's terms. None of this runs, and drift.stet claims
// to meet it.
part of drift

// ## What's saved

spec fn is_survey_of_saved(drift: Drift, db: State, id: Str) -> Bool {
  any contest: Contest { contest.is_saved_in(db, id) and contest.is_shown_by(drift) }
}

spec fn Contest.is_saved_in(self, db: State, id: Str) -> Bool {
  identical(db.recipe_row(id), some(@recipe))
    and identical(db.lineage_row(id), @lineage)
    and are_the_tree(@sources, db, id)
    and have_each_version_once(@sources, db, id)
}

// These are the people in the tree, once each, with the versions that their accounts have saved.
spec fn are_the_tree(sources: [Source], db: State, id: Str) -> Bool {
  sources.all_distinct(source => source.id)
    and (every person_id: Text {
      db.person_row(id, person_id) is none or any it in sources { it.id == person_id }
    })
    and every source in sources {
      db.person_row(id, source.id) is some(person)
        and source.name == person.name
        and if person.account_id is some(cook) {
          identical(source.version, db.version_row(id, cook))
        } else {
          source.version is none
        }
    }
}

// No saved version is left out of the comparison, and none is counted twice.
spec fn have_each_version_once(sources: [Source], db: State, id: Str) -> Bool {
  every cook: Text {
    if db.version_row(id, cook) is not none {
      sources.count(source => db.person_row(id, source.id)?.account_id == cook) == 1
    }
  }
}

// ## The survey

// The brief lets the versions be compared at any amount of the main ingredient.
spec fn is_survey_of(drift: Drift, recipe: Recipe, sources: [Source], lineage: Lineage) -> Bool {
  any scale: Scale {
    Contest { recipe, sources, lineage, scale }.is_shown_by(drift)
  }
}

// One recipe's tree, with all its versions scaled to the same amount of the main ingredient.
spec data Contest { recipe: Recipe, sources: List<Source>, lineage: Lineage, scale: Scale }

spec fn Contest.entries(self) -> [Amounts] { @sources.filter_map(it => it.version?.amounts) }

spec fn Contest.is_exact(self) -> Bool { @scale.suits(@entries(), @recipe.main) }

spec fn Contest.total_of(self, amounts: Amounts) -> Int {
  center.total_difference(amounts, @entries(), @recipe.ingredients, @recipe.main, @scale.common)
}

spec fn Contest.is_shown_by(self, drift: Drift) -> Bool {
  drift.details == @recipe.details
    and drift.ingredients == @recipe.ingredients
    and drift.main == @recipe.main
    and @is_exact()
    and @has_center(drift.chosen_id)
    and @lists(drift.cooks)
}

// ## The choice

// Its total is smaller, or they tie and it wasn't reported later.
spec fn Contest.is_ahead(self, version: Version, rival: Version) -> Bool {
  (own, theirs) = (@total_of(version.amounts), @total_of(rival.amounts))
  own < theirs or (own == theirs and version.id <= rival.id)
}

spec fn Contest.is_won_by(self, version: Version) -> Bool {
  every source in @sources {
    if source.version is some(rival) { @is_ahead(version, rival) }
  }
}

spec fn Contest.has_center(self, chosen_id: Text?) -> Bool {
  if chosen_id is some(chosen) {
    any source in @sources {
      source.id == chosen and source.version is some(it) and @is_won_by(it)
    }
  } else {
    every source in @sources { source.version is none }
  }
}

// ## Each cook's card

// Everyone is listed, in order, with their own name, teacher and version.
spec fn Contest.lists(self, cooks: [Cook]) -> Bool {
  cooks.size == @sources.size and every i, source in @sources { @describes(cooks[i], source) }
}

spec fn Contest.describes(self, cook: Cook, source: Source) -> Bool {
  cook.id == source.id
    and cook.name == source.name
    and cook.teacher_id == @lineage.teacher_of(source.id)
    and if source.version is some(version) {
      cook.version is some(shown) and @shows(shown, source.id, version)
    } else {
      cook.version is none
    }
}

spec fn Contest.shows(self, shown: ScaledVersion, cook_id: Str, version: Version) -> Bool {
  opaque
  total = @total_of(version.amounts)
  shown.story == version.story
    and shown.steps == version.steps
    and shown.servings == version.servings
    and are_portions_of(shown.portions, version.amounts, @recipe)
    and grams.is_nearest(shown.total, total * @recipe.details.batch.units, @scale.common)
    and shown.rank == 1 + @entries().count(other => @total_of(other) < total)
    and @marks_changes(shown.inheritance, cook_id, version)
}

pub spec fn are_portions_of(portions: [Portion], amounts: Amounts, recipe: Recipe) -> Bool {
  portions.size == recipe.ingredients.size
    and every i, name in recipe.ingredients { is_portion_of(portions[i], name, amounts, recipe) }
}

spec fn is_portion_of(portion: Portion, name: Str, amounts: Amounts, recipe: Recipe) -> Bool {
  (amount, main) = (tenths(amounts, name), tenths(amounts, recipe.main))
  portion.ingredient == name
    and portion.reported.units == amount
    and grams.is_nearest(portion.scaled, amount * recipe.details.batch.units, main)
}

spec fn Contest.marks_changes(self, shown: Inheritance?, cook_id: Str, version: Version) -> Bool {
  Recipe { ingredients, main, details, .. } = @recipe
  if @reporter_above(cook_id) is some(teacher) and teacher.version is some(taught) {
    shown is some(it)
      and it.since == teacher.name
      and changes.marks_each_change(
        it.changes, taught.amounts, version.amounts, ingredients, main, details.batch,
      )
  } else {
    shown is none
  }
}

// The nearest teacher up the chain who has a version.
spec fn Contest.reporter_above(self, person_id: Str) -> Source? {
  decreases @lineage.generation_of(person_id)

  teacher_id = try @lineage.teacher_of(person_id)
  found = @sources.first_where(it => it.id == teacher_id and it.version is not none)
  if found is not none { found } else { @reporter_above(teacher_id) }
}
