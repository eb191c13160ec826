// The rules that run after every change, whichever mutation made it. If one is broken, nothing is
// saved. `stet prove` shows that no mutation can break one that has a `proved require`.
part of state

pub State is saved_state.Stored {
  keeps_members = true
  keeps_jobs = true

  fn rules(before: State, after: State, edit tx: saved_state.Tx) {
    // A new table won't compile until it's listed here.
    State { names, recipes, members: _ } = after
    user_id = copy tx.user_id

    own_name = names.all_changes(before.names, (account_id, _, _) => account_id == user_id)
    kept_names = tx.keeps_rule("nobody names someone else's account", own_name)
    proved require kept_names

    by_organizer = recipes.all_changes(before.recipes, (recipe_id, old_recipe, _) => {
      old_recipe is none or before.is_organizer(recipe_id, user_id)
    })

    kept_recipes = tx.keeps_rule("only an organizer changes a recipe", by_organizer)
    proved require kept_recipes
  }
}

fn State.is_organizer(self, recipe_id: Str, account_id: Str) -> Bool {
  @members.get((recipe_id, account_id))?.role == :organizer
}
