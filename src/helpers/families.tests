// The families that scenes start from. Their figures were worked out by hand.
import server/scenarios { TestClient }
import ../../share/people { grandma_id }
import ../membership
import ./accounts { joined }
import ./actions {
  add_elder, describe, dumplings, invited, offer_to_cook, plan_for, relative_named, report,
  start_dumplings, starting, take_name, tell_story,
}

pub type Kitchen {
  pub id: Text,
  pub ann: TestClient,
  pub bo: TestClient,
  pub cy: TestClient,
  pub di: TestClient,
}

// The family that the screens' tests read back. Ann is the organizer, and Rosa has no account.
//
//     Oma → Ann → Rosa → Bo → Cy, and Di, whose teacher isn't known
//
//           With 500 g of flour      Difference from
//           Water  Butter  Salt      Ann   Bo   Cy   Di   Total
//     Ann     200      50     5        -   55   73  115     243
//     Bo      250      50     0       55    -   28   70     153
//     Cy      250      30     8       73   28    -   42     143
//     Di      260       0    10      115   70   42    -     227
pub fn dumpling_family() -> Kitchen {
  ann = joined("Ann")
  id = start_dumplings(ann)
  (bo, cy, di) = (invited(ann, id, "Bo"), invited(ann, id, "Cy"), invited(ann, id, "Di"))
  rosa_id = add_elder(ann, id, "Rosa", relative_named(ann, id, "Ann").id)
  report(ann, id, [1000, 400, 100, 10], grandma_id)
  report(cy, id, [250, 125, 15, 4], relative_named(ann, id, "Bo").id)
  report(bo, id, [2000, 1000, 200, 0], rosa_id)
  report(di, id, [300, 156, 0, 6], none)
  Kitchen { id, ann, bo, cy, di }
}

// Ann is the organizer, and has set 40 guests. Di has no version. Only Bo gave any steps, and his
// version is chosen.
//
//          Flour  Water  Salt  Serves  Total
//     Ann    500    200     5       4  157.5
//     Bo   1,000    500    15       6  110
//     Cy     300    180     -       2  162.5
pub fn party_family() -> Kitchen {
  ann = joined("Ann")
  id = ann.send(starting(dumplings(), ["Flour", "Water", "Salt"], "Flour"))
  (bo, cy, di) = (invited(ann, id, "Bo"), invited(ann, id, "Cy"), invited(ann, id, "Di"))
  report(ann, id, [500, 200, 5])
  report(bo, id, [1000, 500, 15])
  report(cy, id, [300, 180])
  describe(ann, id, 4)
  describe(bo, id, 6, steps: "Knead.\nRest for an hour.\nBoil until they float.")
  describe(cy, id, 2)
  plan_for(ann, id, 40)
  Kitchen { id, ann, bo, cy, di }
}

// Bo has also offered to cook for 25 and Di for 10, which leaves 5.
pub fn family_with_offers() -> Kitchen {
  kitchen = party_family()
  offer_to_cook(kitchen.bo, kitchen.id, 25)
  offer_to_cook(kitchen.di, kitchen.id, 10)
  kitchen
}

// `party_family`, where Bo's version also has a story.
pub fn family_with_story() -> Kitchen {
  kitchen = party_family()
  tell_story(kitchen.bo, kitchen.id, "Sundays.")
  kitchen
}

// Di leaves, and Ed joins under her name. Returns Ed.
pub fn ed_in_place_of_di(kitchen: Kitchen) -> TestClient {
  ed = joined("Ed")
  kitchen.di.send(Server.membership.leave(kitchen.id))
  take_name(ed, kitchen.ann, kitchen.id, "Di")
  ed
}
