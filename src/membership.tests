import calls { Edit }
import tasks
import test_tabs { css }
import server/scenarios { TestClient, becomes_true, wait }
import ../share/people { grandma_id }
import ./account { joined }
import ./drift { Kitchen, chosen_name, dumpling_family }
import ./family { Entry, add_elder, relative_named }
import ./invitations { Unclaimed, code_of, invited }
import ./main { play }
import ./versions { report, reporting, withdraw_version }
import ./recipes { dumplings, starting }

with scenarios

pub fn giving_role(member: TestClient, id: Str, name: Str, role: Role) -> calls.ExportCall<()> {
  relative = relative_named(member, id, name)
  Server.membership.set_role(id, relative.id, Seen.of(relative.role), role)
}

test "an organizer shares the job, and removes someone and lets them back" with test_tabs {
  play(() => {
    Kitchen { id, ann, cy, .. } = dumpling_family()
    (tab, theirs) = (ann.open_tab("/recipes/{id}/family"), cy.open_tab("/recipes/{id}"))
    tab.click("Change Bo")
    tab.click("Make an organizer")
    tab.click("Change Cy")
    tab.click("Remove from the recipe")
    tab.click("Remove")
    expect tab.texts(css("td.standing"))
      == ["Organizer", "Organizer", "Removed", "Relative", "No account"]
    expect becomes_true(5s, () => theirs.screen().contains("That recipe isn't one of yours."))

    tab.click("Change Cy")
    tab.click("Let back in")
    expect cy.send(Server.recipes.mine()).size == 1
  })
}

test "someone who was removed can't get back in, but their version still counts" {
  play(() => {
    Kitchen { id, ann, cy, .. } = dumpling_family()
    old_code = code_of(ann, id)
    ann.send(giving_role(ann, id, "Cy", :removed))
    expect chosen_name(ann, id) == "Cy"

    expect cy.send(Server.recipes.mine()).is_empty()
    expect cy.send(Server.drift.of_recipe(id)) fails e and e.kind is :not_found
    expect cy.send(Server.membership.leave(id)) fails e and e.kind is :not_found
    expect cy.send(Server.invitations.accept(id, code_of(ann, id), "Cyrus")) fails e
      and e.message == "Only an organizer can let you back in."
    rosa = Seen.of(Unclaimed { id: relative_named(ann, id, "Rosa").id, name: "Rosa" })
    expect cy.send(Server.invitations.accept_as(id, code_of(ann, id), rosa)) fails e
      and e.message == "Only an organizer can let you back in."
    expect cy.send(Server.invitations.open(id, old_code)) fails e and e.kind is :not_found
    expect joined("Cy2").send(Server.invitations.accept(id, old_code, "Cyrus")) fails e
      and e.kind is :not_found
  })
}

test "a relative gives no roles, and an organizer can't change their own or leave" {
  play(() => {
    Kitchen { id, ann, bo, .. } = dumpling_family()
    for name in ["Bo", "Cy"] {
      expect bo.send(giving_role(bo, id, name, :organizer)) fails e and e.kind is :forbidden
    }

    expect ann.send(giving_role(ann, id, "Ann", :relative)) fails e and e.kind is :forbidden
    expect ann.send(giving_role(ann, id, "Rosa", :organizer)) fails e and e.kind is :not_found
    withdraw_version(ann, id)
    expect ann.send(Server.membership.leave(id)) fails e and e.kind is :forbidden
  })
}

test "when two organizers remove each other at once, one is left" {
  play(() => {
    Kitchen { id, ann, bo, .. } = dumpling_family()
    ann.send(giving_role(ann, id, "Bo", :organizer))
    rivals = [
      (copy ann, giving_role(ann, id, "Bo", :removed)),
      (copy bo, giving_role(bo, id, "Ann", :removed)),
    ]
    _ = simulate(only: [], () => tasks.map_index(2, i => rivals[i].0.post_call(rivals[i].1)))
    expect ann.send(Server.recipes.mine()).size + bo.send(Server.recipes.mine()).size == 1
  })
}

test "a relative leaves once they've withdrawn, and their students keep their teacher"
    with test_tabs {
  play(() => {
    Kitchen { id, ann, bo, .. } = dumpling_family()
    expect bo.send(Server.membership.leave(id)) fails e
      and e.message.starts_with("Withdraw your version")

    withdraw_version(bo, id)
    tab = bo.open_tab("/recipes/{id}/family")
    tab.click("Change Bo")
    tab.click("Leave this recipe")
    tab.click("Leave")
    expect tab.address() == "/" and tab.count(css(".recipe-card")) == 0

    place = relative_named(ann, id, "Bo")
    expect place.role is none and relative_named(ann, id, "Cy").entry.teacher_id == place.id
  })
}

test "an organizer who has been removed can no longer give roles or report" {
  play(() => {
    Kitchen { id, ann, bo, .. } = dumpling_family()
    ann.send(giving_role(ann, id, "Bo", :organizer))
    (promoting, changing) = (giving_role(bo, id, "Cy", :organizer), reporting(bo, id, [500, 1]))
    ann.send(giving_role(ann, id, "Bo", :removed))
    expect bo.send(promoting) fails e and e.kind is :not_found
    expect bo.send(changing) fails e and e.kind is :not_found
  })
}

// ## Freeing a name

pub fn freeing(member: TestClient, id: Str, name: Str) -> calls.ExportCall<()> {
  Server.membership.free_name(id, relative_named(member, id, name).id, Seen.of(Text(name)))
}

// Ann is the organizer. She and Bo learned from Rosa, who had no account. Di has joined as Rosa,
// and hasn't yet changed anything.
//
//          Water   Total
//     Ann    200     150
//     Bo     250     100
//     Cy     300     150
fn family_with_impostor() -> Kitchen {
  ann = joined("Ann")
  id = ann.send(starting(dumplings(), ["Flour", "Water"], "Flour"))
  (bo, cy, di) = (invited(ann, id, "Bo"), invited(ann, id, "Cy"), joined("Di"))
  rosa = Unclaimed { id: add_elder(ann, id, "Rosa", grandma_id), name: "Rosa" }
  report(ann, id, [500, 200], rosa.id)
  report(bo, id, [500, 250], rosa.id)
  report(cy, id, [500, 300], grandma_id)
  di.send(Server.invitations.accept_as(id, code_of(ann, id), Seen.of(rosa)))
  Kitchen { id, ann, bo, cy, di }
}

fn rename_rosa(di: TestClient, id: Str) {
  rosa = relative_named(di, id, "Rosa")
  change = Edit.of(rosa.entry, Entry { name: "Nobody", teacher_id: none })
  _ = di.send(Server.family.correct(id, rosa.id, change))
}

// Di has since renamed Rosa "Nobody" and cleared her teacher, and Ann has removed him.
pub fn family_without_rosa() -> Kitchen {
  kitchen = family_with_impostor()
  rename_rosa(kitchen.di, kitchen.id)
  kitchen.ann.send(giving_role(kitchen.ann, kitchen.id, "Nobody", :removed))
  kitchen
}

test "someone whose name was freed is a stranger, who can join by the current link" {
  play(() => {
    Kitchen { id, ann, di, .. } = family_with_impostor()
    first_code = code_of(ann, id)
    rename_rosa(di, id)
    ann.send(giving_role(ann, id, "Nobody", :removed))
    letting_back = giving_role(ann, id, "Nobody", :relative)
    ann.send(freeing(ann, id, "Nobody"))

    asking = Server.drift.of_recipe(id)
    expect di.send(asking) fails his
      and joined("Mal").send(asking) fails theirs
      and (his.kind, his.message) == (theirs.kind, theirs.message)
    expect di.send(Server.recipes.mine()).is_empty()
    expect ann.send(letting_back) fails e and e.kind is :not_found
    expect di.send(Server.invitations.accept(id, first_code, "Di")) fails e and e.kind is :not_found

    di.send(Server.invitations.accept(id, code_of(ann, id), "Di"))
    place = relative_named(di, id, "Di")
    expect place.is_me and place.role == :relative and place.entry.teacher_id is none
    expect di.send(Server.family.list(id)).relatives.all(it => it.entry.teacher_id != place.id)
    expect not relative_named(di, id, "Nobody").may_correct
  })
}

test "a relative can't free a name, and someone who was removed is refused as a stranger is" {
  play(() => {
    Kitchen { id, ann, bo, di, .. } = family_without_rosa()
    (before, call) = (ann.send(Server.family.list(id)), freeing(ann, id, "Nobody"))
    expect bo.send(call) fails e and e.message == "Only an organizer can do that."
    expect di.send(call) fails his
      and joined("Mal").send(call) fails theirs
      and (his.kind, his.message) == (theirs.kind, theirs.message)
    expect ann.send(Server.family.list(id)) == before
  })
}

test "a name isn't freed if it has changed since it was shown" {
  play(() => {
    Kitchen { id, ann, di, .. } = family_with_impostor()
    out_of_date = freeing(ann, id, "Rosa")
    rename_rosa(di, id)
    ann.send(giving_role(ann, id, "Nobody", :removed))
    expect ann.send(out_of_date) fails e and e.code == "changed_elsewhere"
    expect relative_named(ann, id, "Nobody").role == :removed
  })
}

test "a freed name that nobody learned from can be erased" {
  play(() => {
    Kitchen { id, ann, .. } = family_without_rosa()
    _ = invited(ann, id, "Ed")
    ann.send(giving_role(ann, id, "Ed", :removed))
    ann.send(freeing(ann, id, "Ed"))
    ann.send(Server.family.erase(id, relative_named(ann, id, "Ed").id, Seen.of("Ed")))
    expect ann.send(Server.family.list(id)).relatives.map(it => Text(it.entry.name))
      == ["Ann", "Bo", "Cy", "Nobody"]
  })
}

test "when one organizer frees a name just as another lets them back in, only one does" {
  play(() => {
    Kitchen { id, ann, cy, di, .. } = family_without_rosa()
    ann.send(giving_role(ann, id, "Cy", :organizer))
    rivals = [
      (copy ann, freeing(ann, id, "Nobody")),
      (copy cy, giving_role(cy, id, "Nobody", :relative)),
    ]
    statuses = simulate(only: [], () => {
      tasks.map_index(2, i => rivals[i].0.post_call(rivals[i].1).status())
    })

    is_back = statuses[1] == 200
    expect statuses.count(status => status == 200) == 1 and statuses.all(status => status < 500)
    expect relative_named(ann, id, "Nobody").role
      == if is_back { some(Role.relative) } else { none }
    expect di.send(Server.recipes.mine()).is_empty() != is_back
  })
}
