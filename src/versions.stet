// A cook's own version. No export here takes a cook's id, so each can reach only the caller's.
import calls { Edit, Seen }
import server/backend { Tx, User }
import ../share/direction { isolated }
import ../share/grams { Amount, Amounts, Batch, tenths }
import ../share/servings { Headcount }
import ./access
import ./access { Viewer }
import ./family
import ./method
import ./state { Recipe, State, Version, Withdrawal }

pub type Story = state.Story

// `grams` is none for an ingredient that the cook leaves out.
pub data Line { key ingredient: Text, grams: Amount? }

// What the form holds. It has a line for each ingredient on the list, and `method` has one for
// each step.
pub data Report {
  teacher_id: Text?,
  amounts: List<Line>,
  story: Story,
  method: Text = "",
  servings: Headcount? = none,
}

// `withdrawal_id` is none unless the cook has a version to put back.
pub data MyVersion {
  report: Report,
  is_reported: Bool,
  withdrawal_id: Text?,
  is_closed: Bool,
  is_organizer: Bool,
  person_id: Text,
  main: Text,
  batch: Batch,
}

export query mine(user: User, db: State, id: Text) -> MyVersion {
  claim if succeeds { result.withdrawal_id == db.withdrawal_row(id, user.id)?.id }

  viewer = access.viewer(db, user, id)
  recipe = viewer.recipe(db)
  MyVersion {
    report: saved_report(db, viewer),
    is_reported: viewer.own_version(db) is not none,
    withdrawal_id: db.own_withdrawal(viewer.reader, user)?.id,
    is_closed: recipe.is_closed,
    is_organizer: viewer.is_organizer(),
    person_id: viewer.person_id,
    main: recipe.main,
    batch: recipe.details.batch,
  }
}

fn saved_report(db: State, viewer: Viewer) -> Report {
  version = viewer.own_version(db)
  Report {
    teacher_id: db.lineage(viewer.reader).teacher_of(viewer.person_id),
    amounts: viewer.recipe(db).ingredients
      .map(name => Line { ingredient: name, grams: version?.amounts.get(name) }),
    story: version?.story else "",
    method: method.text_of(version?.steps else []),
    servings: version?.servings,
  }
}

// Reports a version, or changes it.
export mutation save(
  user: User,
  edit db: State,
  edit tx: Tx,
  id: Text,
  change: Edit<Report>,
) -> Report {
  claim if succeeds {
    change.over(saved_report(old db, access.viewer(old db, user, id))) returns typed
      and is_saved(db, id, user, typed)
  }

  // Editing a version keeps its place in a tie.
  claim if succeeds and (old db).version_row(id, user.id) is some(was) {
    db.version_row(id, user.id)?.id == was.id
  }

  viewer = access.viewer(db, user, id)
  recipe = viewer.open_recipe(db)
  report = change.over(saved_report(db, viewer))
  amounts = amounts_in(report.amounts, recipe)
  steps = method.steps_in(report.method)
  family.set_teacher(edit db, viewer, viewer.person_id, report.teacher_id)

  version_id = viewer.own_version(db)?.id else tx.new_id()
  db.put_version(viewer.reader, user.id, Version {
    id: version_id,
    amounts,
    story: report.story,
    steps,
    servings: report.servings,
  })

  saved_report(db, viewer)
}

spec fn is_saved(db: State, id: Str, user: User, report: Report) -> Bool {
  db.version_row(id, user.id) is some(version)
    and are_typed(version.amounts, report.amounts)
    and version.story == report.story
    and (method.steps_in(report.method) returns steps and version.steps == steps)
    and version.servings == report.servings
    and db.member_row(id, user.id) is some(member)
    and db.lineage_row(id).teacher_of(member.person_id) == report.teacher_id
}

// The list may have changed under the form, so a line can be missing, or be for an ingredient that
// has gone.
fn amounts_in(lines: [Line], recipe: Recipe) -> Amounts {
  claim if succeeds { recipe.allows(result) and are_typed(result, lines) }

  var amounts = Amounts()
  for i, line in lines {
    invariant every name, amount in amounts {
      amount > 0 and recipe.ingredients.any(listed => listed == name)
    }

    invariant are_typed(amounts, lines[..i])

    (name, amount) = (line.ingredient, line.grams else 0)
    if amount == 0 { continue }
    if not recipe.ingredients.any(listed => listed == name) {
      fail refusal_at(i, "{isolated(name)} isn't on the list of ingredients, so leave it blank.")
    }

    if amounts.has(name) {
      fail refusal_at(i, "Give just one amount for {isolated(name)}.")
    }

    amounts[name] = amount
  }

  if not amounts.has(recipe.main) {
    position = lines.find_where(line => line.ingredient == recipe.main) else 0
    fail refusal_at(
      position,
      "Say how much {isolated(recipe.main)} you use. Every version is scaled by it.",
    )
  }

  amounts
}

// Whether these are just the amounts in the form. A blank and 0 both leave an ingredient out.
spec fn are_typed(amounts: Amounts, lines: [Line]) -> Bool {
  (every line in lines {
    (line.grams else 0) == 0 or amounts.get(line.ingredient) == line.grams
  })
    and every name, amount in amounts {
      any line in lines { line.ingredient == name and line.grams == amount }
    }
}

fn refusal_at(position: Int, message: Str) -> calls.CallError {
  calls.invalid(message, field: "amounts[{position}].grams")
}

// The cook stays in the tree, with their teacher and their students, and the version is kept for
// them alone.
export mutation withdraw(user: User, edit db: State, edit tx: Tx, id: Text, seen: Seen<Report>) {
  claim if succeeds and (old db).version_row(id, user.id) is some(was) {
    db.version_row(id, user.id) is none
      and db.withdrawal_row(id, user.id) is some(kept)
      and identical(kept.version, was)
      and db.differs_only_in_version(old db, id, user.id)
  }

  viewer = access.viewer(db, user, id)
  version = viewer.own_version(db) else return
  _ = viewer.open_recipe(db)
  seen.check_unchanged(saved_report(db, viewer))
  db.withdraw_version(viewer.reader, user.id, Withdrawal { id: tx.new_id(), version })
}

// The version keeps its id, and so its place in a tie.
export mutation put_back(user: User, edit db: State, id: Text, withdrawal_id: Text) {
  claim if (old db).is_valid() { succeeds == can_put_back(old db, user, id, withdrawal_id) }
  claim if succeeds {
    (old db).withdrawal_row(id, user.id) is some(kept)
      and identical(db.version_row(id, user.id), some(kept.version))
      and db.withdrawal_row(id, user.id) is none
      and db.differs_only_in_version(old db, id, user.id)
  }

  // It never overwrites what the cook has saved since.
  claim if (old db).version_row(id, user.id) is not none { fails }

  viewer = access.viewer(db, user, id)
  if viewer.own_version(db) is not none {
    fail calls.invalid("You already have a version in the tree, so there's nothing to put back.")
  }

  kept = db.own_withdrawal(viewer.reader, user)
    else fail calls.invalid("You have no withdrawn version to put back.")
  if kept.id != withdrawal_id {
    fail calls.invalid(
      "You've withdrawn a version since this was shown. Press again to put that one back."
    )
  }

  check_still_fits(kept.version.amounts, viewer.open_recipe(db))
  db.put_version(viewer.reader, user.id, kept.version)
}

spec fn can_put_back(db: State, user: User, id: Str, withdrawal_id: Str) -> Bool {
  access.is_family(db, user, id)
    and db.withdrawal_row(id, user.id) is some(kept)
    and kept.id == withdrawal_id
    and db.recipe_row(id) is some(recipe)
    and not recipe.is_closed
    and recipe.allows(kept.version.amounts)
}

// A withdrawn version doesn't hold up a change to the list, and can't be altered to suit one.
fn check_still_fits(amounts: Amounts, recipe: Recipe) {
  claim succeeds == recipe.allows(amounts)

  if tenths(amounts, recipe.main) <= 0 {
    fail calls.invalid(
      "Your version has no {isolated(recipe.main)}, which is now the main ingredient. It can be put back if an organizer picks one that it has."
    )
  }

  for name, _ in amounts {
    if not recipe.ingredients.any(listed => listed == name) {
      fail calls.invalid(
        "Your version has “{isolated(name)}”, which is no longer on the list. It can be put back if an organizer lists that again, spelled the same way."
      )
    }
  }
}
