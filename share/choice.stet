// What closing the reporting compares. The page draws its card from a Choice and sends that with
// the request, and the server refuses unless it makes the same one from what's saved.
import ./servings { Headcount, Yield }
import ./steps { Steps }
import ./survey { Drift, Portion }

// The chosen recipe, without the names and the guests, which can still change after closing.
// `helping` is in lowest terms, since an estimate can come to the same from other figures.
pub data Choice {
  cook_id: Text,
  main: Text,
  portions: List<Portion>,
  story: Text,
  steps: Steps,
  servings: Headcount?,
  helping: Yield?,
}

// Returns none if nobody has reported.
pub fn choice_in(drift: Drift) -> Choice? {
  cook = try drift.cooks.first_where(it => it.id == drift.chosen_id)
  version = try cook.version
  Choice {
    cook_id: cook.id,
    main: drift.main,
    portions: version.portions,
    story: version.story,
    steps: version.steps,
    servings: version.servings,
    helping: drift.helping?.basis.in_lowest_terms(),
  }
}
