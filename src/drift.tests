import server/scenarios { TestClient }
import ../share/people { grandma_id }
import ./account { joined }
import ./family { add_elder, relative_named }
import ./invitations { invited }
import ./main { play }
import ./recipes { start_dumplings }
import ./versions { report, withdraw_version }

with scenarios

pub type Kitchen {
  pub id: Text,
  pub ann: TestClient,
  pub bo: TestClient,
  pub cy: TestClient,
  pub di: TestClient,
}

// The family that the screens' tests read back. Ann is the organizer, and Rosa has no account.
//
//     Oma → Ann → Rosa → Bo → Cy, and Di, whose teacher isn't known
//
//           With 500 g of flour      Difference from
//           Water  Butter  Salt      Ann   Bo   Cy   Di   Total
//     Ann     200      50     5        -   55   73  115     243
//     Bo      250      50     0       55    -   28   70     153
//     Cy      250      30     8       73   28    -   42     143
//     Di      260       0    10      115   70   42    -     227
pub fn dumpling_family() -> Kitchen {
  ann = joined("Ann")
  id = start_dumplings(ann)
  (bo, cy, di) = (invited(ann, id, "Bo"), invited(ann, id, "Cy"), invited(ann, id, "Di"))
  rosa_id = add_elder(ann, id, "Rosa", relative_named(ann, id, "Ann").id)
  report(ann, id, [1000, 400, 100, 10], grandma_id)
  report(cy, id, [250, 125, 15, 4], relative_named(ann, id, "Bo").id)
  report(bo, id, [2000, 1000, 200, 0], rosa_id)
  report(di, id, [300, 156, 0, 6], none)
  Kitchen { id, ann, bo, cy, di }
}

pub fn chosen_name(member: TestClient, id: Str) -> Text? {
  drift = member.send(Server.drift.of_recipe(id))
  drift.cooks.first_where(cook => cook.id == drift.chosen_id)?.name
}

test "the totals and the choice follow the versions as they change" {
  play(() => {
    Kitchen { id, ann, bo, cy, .. } = dumpling_family()
    drift = bo.send(Server.drift.of_recipe(id))
    expect drift.cooks.map(cook => cook.version?.total) == [243, 153, 143, 227, none]
    expect chosen_name(bo, id) == "Cy"

    withdraw_version(cy, id)
    expect chosen_name(bo, id) == "Bo"
    report(ann, id, [500, 255, 25, 5], grandma_id)
    expect chosen_name(bo, id) == "Ann"
  })
}

test "a tie goes to whoever reported first, even if they joined later or edit afterward" {
  play(() => {
    ann = joined("Ann")
    id = start_dumplings(ann)
    expect chosen_name(ann, id) is none

    bo = invited(ann, id, "Bo")
    report(bo, id, [500, 200])
    report(ann, id, [500, 300])
    report(bo, id, [500, 210])
    expect chosen_name(ann, id) == "Bo"

    withdraw_version(bo, id)
    report(bo, id, [500, 210])
    expect chosen_name(ann, id) == "Ann"
  })
}
