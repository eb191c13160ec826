// How a recipe has drifted: every version scaled, what each cook changed, and which version is at
// the center. The tree, the comparison and the party's recipe are all drawn from this.
part closed_choice
part drift_spec

import server/backend { User }
import ../share/grams
import ../share/grams { Amounts, Grams, tenths }
import ../share/servings
import ../share/servings { Helping, Yield }
import ../share/survey { Cook, Drift, Inheritance, Portion, ScaledVersion }
import ./access
import ./access { Viewer }
import ./center { Comparison, Scale }
import ./changes
import ./lineage { Lineage }
import ./state { Recipe, State, Version }

// Someone in the tree, and what they've reported.
pub data Source { id: Text, name: Text, version: Version? }

export query of_recipe(user: User, db: State, id: Text) -> Drift {
  claim if db.is_valid() { succeeds == access.is_family(db, user, id) }
  claim if db.is_valid() and succeeds { is_survey_of_saved(result, db, id) }

  seen_by(db, access.viewer(db, user, id))
}

pub fn seen_by(db: State, viewer: Viewer) -> Drift {
  claim succeeds == (db.recipe_row(viewer.recipe_id()) is not none)
  claim if db.is_valid() and succeeds { is_survey_of_saved(result, db, viewer.recipe_id()) }

  survey(
    viewer.recipe(db),
    sources_in(db, viewer),
    db.lineage(viewer.reader),
    my_id: viewer.person_id,
  )
}

fn sources_in(db: State, viewer: Viewer) -> List<Source> {
  spec id = viewer.recipe_id()
  claim are_the_tree(result, db, id)
  claim if db.is_valid() { have_each_version_once(result, db, id) }

  // So the test at the top of `survey` can't fail.
  claim if db.is_valid() and db.recipe_row(id) is some(recipe) { can_compare(result, recipe) }

  db.people_in(viewer.reader).map((person_id, person) => Source {
    id: person_id,
    name: person.name,
    version: viewer.version_of(db, person),
  })
}

data Submission { cook_id: Text, version: Version }

// The submissions are in the order that they were first reported, as the comparison's are.
type Survey {
  recipe: Recipe,
  sources: [Source],
  lineage: Lineage,
  submissions: List<Submission>,
  comparison: Comparison,
}
  claim can_compare(@sources, @recipe)
  claim are_all_reports(@submissions, @sources)
  claim @comparison.is_of(
    @submissions.map(it => it.version.amounts),
    @recipe.ingredients,
    @recipe.main,
  )

// Nobody is listed twice, and every version can be scaled.
fn can_compare(sources: [Source], recipe: Recipe) -> Bool {
  every i, source in sources {
    (every earlier in 0..i { sources[earlier].id != source.id })
      and (source.version is not some(it) or tenths(it.amounts, recipe.main) > 0)
  }
}

pub fn survey(recipe: Recipe, sources: [Source], lineage: Lineage, my_id: Str = "") -> Drift {
  require can_compare(sources, recipe)  // `sources_in` proves this of a valid State.
  claim is_survey_of(result, recipe, sources, lineage)

  // The family never gets a recipe that nobody submitted, or no recipe when somebody did.
  claim if result.chosen_id is some(chosen) {
    any source in sources { source.id == chosen and source.version is not none }
  } else {
    every source in sources { source.version is none }
  }

  submissions = in_order_reported(sources)
  ingredients: List<Text> = recipe.ingredients.map(name => Text(name))
  prove ingredients == recipe.ingredients
  comparison =
    center.compare(submissions.map(it => copy it.version.amounts), ingredients, recipe.main)

  surveyed = Survey { recipe, sources, lineage, submissions, comparison }
  cooks = sources.map(source => surveyed.cook(source, my_id))
  chosen_id = surveyed.chosen_id()
  helping = helping_in(submissions, chosen_id, recipe.main)
  drift = Drift {
    details: recipe.details,
    ingredients,
    main: recipe.main,
    cooks,
    chosen_id,
    helping,
  }

  prove surveyed.contest().is_shown_by(drift)
  drift
}

fn in_order_reported(sources: [Source]) -> List<Submission> {
  claim are_all_reports(result, sources)

  found = sources.filter_map(it => Submission { cook_id: it.id, version: try it.version })
  spec unsorted = found
  sorted = found.sorted_by(it => it.version.id[..])
  proof permutation_map(sorted, unsorted, it => it.version.amounts)
  prove identical(
    unsorted.map(it => it.version.amounts),
    sources.filter_map(it => it.version?.amounts),
  )
  sorted
}

fn helping_in(submissions: [Submission], chosen_id: Text?, main: Str) -> Helping? {
  chosen = try submissions.first_where(it => it.cook_id == chosen_id)
  reported = submissions.filter_map(it => yield_of(it.version, main))
  servings.helping(yield_of(chosen.version, main), reported)
}

fn yield_of(version: Version, main: Str) -> Yield? {
  Yield { main: Grams.units(tenths(version.amounts, main)), servings: try version.servings }
}

fn Survey.chosen_id(self) -> Text? {
  claim @contest().is_exact() and @contest().has_center(result)

  proof totals_are_the_contests(self)
  position = try @comparison.center
  spec totals = @comparison.exact_totals()
  prove every i, it in @submissions { totals[i] == @contest().total_of(it.version.amounts) }
  prove every it in @submissions {
    @contest().is_ahead(@submissions[position].version, it.version)
  }

  prove @contest().is_won_by(@submissions[position].version)
  @submissions[position].cook_id
}

fn Survey.cook(self, source: Source, my_id: Str) -> Cook {
  proved require any it in @sources { identical(it, source) }
  claim @contest().describes(result, source)

  Cook {
    id: source.id,
    name: source.name,
    teacher_id: @lineage.teacher_of(source.id),
    is_me: source.id == my_id,
    version: @submissions.find_where(it => it.cook_id == source.id).map(at => @version_at(at)),
  }
}

fn Survey.version_at(self, position: Size) -> ScaledVersion {
  proved require position < @submissions.size
  claim @contest().shows(result, @submissions[position].cook_id, @submissions[position].version)

  proof totals_are_the_contests(self)
  Submission { cook_id, version } = @submissions[position]
  spec total = @contest().total_of(version.amounts)
  spec versions = @submissions.map(it => it.version.amounts)
  prove @comparison.exact_totals()[position] == total
  prove @comparison.exact_totals().count(it => it < total)
    == versions.count(it => @contest().total_of(it) < total)
  proof permutation_filter(versions, @contest().entries(), it => @contest().total_of(it) < total)
  proof permutation_size(
    versions.filter(it => @contest().total_of(it) < total),
    @contest().entries().filter(it => @contest().total_of(it) < total),
  )
  ScaledVersion {
    portions: @recipe.ingredients.map(name => portion(@recipe, version, name)),
    story: version.story,
    steps: version.steps,
    servings: version.servings,
    total: @comparison.total_in(position, @recipe.details.batch),
    rank: @comparison.rank_of(position),
    inheritance: @inheritance(cook_id, version),
  }
}

fn portion(recipe: Recipe, version: Version, ingredient: Str) -> Portion {
  proved require tenths(version.amounts, recipe.main) > 0
  claim is_portion_of(result, ingredient, version.amounts, recipe)

  reported = Grams.units(tenths(version.amounts, ingredient))
  main = Grams.units(tenths(version.amounts, recipe.main))
  Portion { ingredient, reported, scaled: grams.scale(reported, main, recipe.details.batch) }
}

// Looks up the chain from `person_id`, past any teachers who have no version.
fn Survey.nearest_reporter(self, person_id: Str) -> read Source? {
  from self
  claim identical(result, @contest().reporter_above(person_id))
  claim if result is some(found) {
    any it in @sources { identical(it, found) }
  }

  var current = person_id
  while @lineage.teacher_of(current) is some(teacher_id) {
    invariant identical(@contest().reporter_above(current), @contest().reporter_above(person_id))

    if @sources.first_where(it => it.id == teacher_id and it.version is not none) is some(found) {
      return found
    }

    current = teacher_id
  }

  none
}

fn Survey.inheritance(self, cook_id: Str, version: Version) -> Inheritance? {
  proved require tenths(version.amounts, @recipe.main) > 0
  claim @contest().marks_changes(result, cook_id, version)

  teacher = try @nearest_reporter(cook_id)
  Recipe { ingredients, main, details, .. } = @recipe
  Inheritance {
    since: teacher.name,
    changes: changes.between(
      try teacher.version?.amounts,
      version.amounts,
      ingredients,
      main,
      details.batch,
    ),
  }
}

// ## For the proofs

spec fn Survey.contest(self) -> Contest {
  Contest { recipe: @recipe, sources: @sources, lineage: @lineage, scale: @comparison.scale() }
}

// Whether these are just the versions in `sources`, in the order that they were first reported.
spec fn are_all_reports(submissions: [Submission], sources: [Source]) -> Bool {
  is_permutation(
    submissions.map(it => it.version.amounts),
    sources.filter_map(it => it.version?.amounts),
  )
    and (every it in submissions {
      any source in sources {
        source.id == it.cook_id and identical(source.version, some(it.version))
      }
    })
    and (every source in sources {
      if source.version is some(version) {
        any it in submissions { source.id == it.cook_id and identical(version, it.version) }
      }
    })
    and every i, a in submissions {
      every j, b in submissions {
        if i <= j { a.version.id <= b.version.id }
      }
    }
}

// Sorting the versions changes nobody's total.
proof fn totals_are_the_contests(surveyed: Survey) {
  spec contest = surveyed.contest()
  spec versions = surveyed.submissions.map(it => it.version.amounts)
  claim contest.is_exact()
  claim surveyed.comparison.exact_totals() == versions.map(it => contest.total_of(it))

  prove every it in versions {
    contest.total_of(it) == center.total_difference(
      it, versions, contest.recipe.ingredients, contest.recipe.main, contest.scale.common,
    )
  } by {
    center.order_does_not_matter(
      versions,
      contest.entries(),
      it,
      contest.recipe.ingredients,
      contest.recipe.main,
      contest.scale.common,
    )
  }
}
