import tasks
import test_tabs { css }
import server/scenarios { TestClient, becomes_true, wait }
import ./account { joined }
import ./drift { Kitchen, chosen_name, dumpling_family }
import ./family { relative_named }
import ./invitations { Unclaimed, code_of }
import ./main { play }
import ./versions { reporting, withdraw_version }
import ./recipes

with scenarios

pub fn giving_role(member: TestClient, id: Str, name: Str, role: Role) -> calls.ExportCall<()> {
  relative = relative_named(member, id, name)
  Server.membership.set_role(id, relative.id, Seen.of(relative.role), role)
}

test "an organizer shares the job, and removes someone and lets them back" with test_tabs {
  play(() => {
    Kitchen { id, ann, cy, .. } = dumpling_family()
    (tab, theirs) = (ann.open_tab("/recipes/{id}/family"), cy.open_tab("/recipes/{id}"))
    tab.click("Change Bo")
    tab.click("Make an organizer")
    tab.click("Change Cy")
    tab.click("Remove from the recipe")
    tab.click("Remove")
    expect tab.texts(css("td.standing"))
      == ["Organizer", "Organizer", "Removed", "Relative", "No account"]
    expect becomes_true(5s, () => theirs.screen().contains("That recipe isn't one of yours."))

    tab.click("Change Cy")
    tab.click("Let back in")
    expect cy.send(Server.recipes.mine()).size == 1
  })
}

test "someone who was removed can't get back in, but their version still counts" {
  play(() => {
    Kitchen { id, ann, cy, .. } = dumpling_family()
    old_code = code_of(ann, id)
    ann.send(giving_role(ann, id, "Cy", :removed))
    expect chosen_name(ann, id) == "Cy"

    expect cy.send(Server.recipes.mine()).is_empty()
    expect cy.send(Server.drift.of_recipe(id)) fails e and e.kind is :not_found
    expect cy.send(Server.membership.leave(id)) fails e and e.kind is :not_found
    expect cy.send(Server.invitations.accept(id, code_of(ann, id), "Cyrus")) fails e
      and e.message == "Only an organizer can let you back in."
    rosa = Seen.of(Unclaimed { id: relative_named(ann, id, "Rosa").id, name: "Rosa" })
    expect cy.send(Server.invitations.accept_as(id, code_of(ann, id), rosa)) fails e
      and e.message == "Only an organizer can let you back in."
    expect cy.send(Server.invitations.open(id, old_code)) fails e and e.kind is :not_found
    expect joined("Cy2").send(Server.invitations.accept(id, old_code, "Cyrus")) fails e
      and e.kind is :not_found
  })
}

test "a relative gives no roles, and an organizer can't change their own or leave" {
  play(() => {
    Kitchen { id, ann, bo, .. } = dumpling_family()
    for name in ["Bo", "Cy"] {
      expect bo.send(giving_role(bo, id, name, :organizer)) fails e and e.kind is :forbidden
    }

    expect ann.send(giving_role(ann, id, "Ann", :relative)) fails e and e.kind is :forbidden
    expect ann.send(giving_role(ann, id, "Rosa", :organizer)) fails e and e.kind is :not_found
    withdraw_version(ann, id)
    expect ann.send(Server.membership.leave(id)) fails e and e.kind is :forbidden
  })
}

test "when two organizers remove each other at once, one is left" {
  play(() => {
    Kitchen { id, ann, bo, .. } = dumpling_family()
    ann.send(giving_role(ann, id, "Bo", :organizer))
    rivals = [
      (copy ann, giving_role(ann, id, "Bo", :removed)),
      (copy bo, giving_role(bo, id, "Ann", :removed)),
    ]
    _ = simulate(only: [], () => tasks.map_index(2, i => rivals[i].0.post_call(rivals[i].1)))
    expect ann.send(Server.recipes.mine()).size + bo.send(Server.recipes.mine()).size == 1
  })
}

test "a relative leaves once they've withdrawn, and their students keep their teacher"
    with test_tabs {
  play(() => {
    Kitchen { id, ann, bo, .. } = dumpling_family()
    expect bo.send(Server.membership.leave(id)) fails e
      and e.message.starts_with("Withdraw your version")

    withdraw_version(bo, id)
    tab = bo.open_tab("/recipes/{id}/family")
    tab.click("Change Bo")
    tab.click("Leave this recipe")
    tab.click("Leave")
    expect tab.address() == "/" and tab.count(css(".recipe-card")) == 0

    place = relative_named(ann, id, "Bo")
    expect place.role is none and relative_named(ann, id, "Cy").entry.teacher_id == place.id
  })
}

test "an organizer who has been removed can no longer give roles or report" {
  play(() => {
    Kitchen { id, ann, bo, .. } = dumpling_family()
    ann.send(giving_role(ann, id, "Bo", :organizer))
    (promoting, changing) = (giving_role(bo, id, "Cy", :organizer), reporting(bo, id, [500, 1]))
    ann.send(giving_role(ann, id, "Bo", :removed))
    expect bo.send(promoting) fails e and e.kind is :not_found
    expect bo.send(changing) fails e and e.kind is :not_found
  })
}
