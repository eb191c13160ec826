// What the screens are told of a recipe's versions. src/drift.stet works it out.
import ./details { Details }
import ./grams { Grams }
import ./servings { Headcount, Helping }
import ./steps { Steps }

// `reported` is 0 for an ingredient that's left out.
pub data Portion { key ingredient: Text, reported: Grams, scaled: Grams }

pub type ChangeKind = added | dropped | more | less

// `grams` is the size of the change. It's rounded, so a very small change has 0.
pub data Change { key ingredient: Text, kind: ChangeKind, grams: Grams }

// `since` names the nearest teacher up the chain who has a version.
pub data Inheritance { since: Text, changes: List<Change> }

// `total` is its difference from all the others. Versions that tie share a rank, and the best is 1.
pub data ScaledVersion {
  portions: List<Portion>,
  story: Text,
  steps: Steps,
  servings: Headcount?,
  total: Grams,
  rank: Int,
  inheritance: Inheritance?,
}

pub data Cook { key id: Text, name: Text, teacher_id: Text?, is_me: Bool, version: ScaledVersion? }

// `chosen_id` is the cook whose version is at the center, or none if nobody has reported. `helping`
// is none if no version gives servings.
pub data Drift {
  details: Details,
  ingredients: List<Text>,
  main: Text,
  cooks: List<Cook>,
  chosen_id: Text?,
  helping: Helping?,
}
