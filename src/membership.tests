import calls { Edit }
import tasks
import test_tabs { BrowserTab, css }
import server/scenarios { Reply, TestClient, becomes_true, wait }
import ../share/names { PersonName }
import ../share/people { grandma_id }
import ./cooking { Cooking }
import ./drift
import ./family { Entry, Family }
import ./helpers/accounts { joined }
import ./helpers/actions {
  add_elder, cancelling, chosen_name, closing, code_of, cooking_of, dumplings, freeing, giving_role,
  invited, offer_to_cook, plan_for, relative_named, rename, report, reporting, starting, take_name,
  withdraw_version,
}
import ./helpers/families { Kitchen, dumpling_family, ed_in_place_of_di, party_family }
import ./helpers/screens { name_has_passed }
import ./main { play }
import ./recipes

with scenarios

test "an organizer shares the job, and removes someone and lets them back" with test_tabs {
  play(() => {
    Kitchen { id, ann, cy, .. } = dumpling_family()
    (tab, theirs) = (ann.open_tab("/recipes/{id}/family"), cy.open_tab("/recipes/{id}"))
    tab.click("Change Bo")
    tab.click("Make an organizer")
    tab.click("Change Cy")
    tab.click("Remove from the recipe")
    tab.click("Remove")
    expect tab.texts(css("td.standing"))
      == ["Organizer", "Organizer", "Removed", "Relative", "No account"]
    expect becomes_true(5s, () => theirs.screen().contains("That recipe isn't one of yours."))

    tab.click("Change Cy")
    tab.click("Let back in")
    expect cy.send(Server.recipes.mine()).size == 1
  })
}

test "an organizer who is made a relative loses the link and Settings, with no reload"
    with test_tabs {
  play(() => {
    Kitchen { id, ann, bo, .. } = party_family()
    ann.send(giving_role(ann, id, "Bo", :organizer))
    (hers, his) = (ann.open_tab("/recipes/{id}/family"), bo.open_tab("/recipes/{id}/family"))
    code = code_of(ann, id)
    expect his.value("Invitation link").ends_with(code) and his.is_visible("Settings")

    hers.click("Change Bo")
    hers.click("Make a relative")
    wait(5s)
    expect not his.is_visible("Invitation link") and not his.is_visible("Settings")
    expect his.is_visible("In the tree") and code_of(ann, id) == code
  })
}

test "someone who was removed can't get back in, but their version still counts" {
  play(() => {
    Kitchen { id, ann, cy, .. } = dumpling_family()
    old_code = code_of(ann, id)
    ann.send(giving_role(ann, id, "Cy", :removed))
    expect chosen_name(ann, id) == "Cy"

    expect cy.send(Server.recipes.mine()).is_empty()
    expect cy.send(Server.drift.of_recipe(id)) fails e and e.kind is :not_found
    expect cy.send(Server.membership.leave(id)) fails e and e.kind is :not_found
    expect cy.send(Server.invitations.accept(id, code_of(ann, id), "Cyrus")) fails e
      and e.message == "Only an organizer can let you back in."
    expect take_name(cy, ann, id, "Rosa") fails e
      and e.message == "Only an organizer can let you back in."
    expect cy.send(Server.invitations.open(id, old_code)) fails e and e.kind is :not_found
    expect joined("Cy2").send(Server.invitations.accept(id, old_code, "Cyrus")) fails e
      and e.kind is :not_found
  })
}

test "a relative gives no roles, and an organizer can't change their own or leave" {
  play(() => {
    Kitchen { id, ann, bo, .. } = dumpling_family()
    for name in ["Bo", "Cy"] {
      expect bo.send(giving_role(bo, id, name, :organizer)) fails e and e.kind is :forbidden
    }

    expect ann.send(giving_role(ann, id, "Ann", :relative)) fails e and e.kind is :forbidden
    expect ann.send(giving_role(ann, id, "Rosa", :organizer)) fails e and e.kind is :not_found
    withdraw_version(ann, id)
    expect ann.send(Server.membership.leave(id)) fails e and e.kind is :forbidden
  })
}

test "when two organizers remove each other at once, one is left" {
  play(() => {
    Kitchen { id, ann, bo, .. } = dumpling_family()
    ann.send(giving_role(ann, id, "Bo", :organizer))
    rivals = [
      (copy ann, giving_role(ann, id, "Bo", :removed)),
      (copy bo, giving_role(bo, id, "Ann", :removed)),
    ]
    _ = simulate(only: [], () => tasks.map_index(2, i => rivals[i].0.post_call(rivals[i].1)))
    expect ann.send(Server.recipes.mine()).size + bo.send(Server.recipes.mine()).size == 1
  })
}

test "a relative leaves once they've withdrawn, and their students keep their teacher"
    with test_tabs {
  play(() => {
    Kitchen { id, ann, bo, .. } = dumpling_family()
    expect bo.send(Server.membership.leave(id)) fails e
      and e.message.starts_with("Withdraw your version")

    withdraw_version(bo, id)
    tab = bo.open_tab("/recipes/{id}/family")
    tab.click("Change Bo")
    tab.click("Leave this recipe")
    tab.click("Leave")
    expect tab.address() == "/" and tab.count(css(".recipe-card")) == 0

    place = relative_named(ann, id, "Bo")
    expect place.role is none and relative_named(ann, id, "Cy").entry.teacher_id == place.id
  })
}

test "an organizer who has been removed can no longer give roles or report" {
  play(() => {
    Kitchen { id, ann, bo, .. } = dumpling_family()
    ann.send(giving_role(ann, id, "Bo", :organizer))
    (promoting, changing) = (giving_role(bo, id, "Cy", :organizer), reporting(bo, id, [500, 1]))
    ann.send(giving_role(ann, id, "Bo", :removed))
    expect bo.send(promoting) fails e and e.kind is :not_found
    expect bo.send(changing) fails e and e.kind is :not_found
  })
}

// ## Freeing a name

// Ann is the organizer. She and Bo learned from Rosa, who had no account. Di has joined as Rosa,
// and hasn't yet changed anything.
//
//          Water   Total
//     Ann    200     150
//     Bo     250     100
//     Cy     300     150
fn family_with_impostor() -> Kitchen {
  ann = joined("Ann")
  id = ann.send(starting(dumplings(), ["Flour", "Water"], "Flour"))
  (bo, cy, di) = (invited(ann, id, "Bo"), invited(ann, id, "Cy"), joined("Di"))
  rosa_id = add_elder(ann, id, "Rosa", grandma_id)
  report(ann, id, [500, 200], rosa_id)
  report(bo, id, [500, 250], rosa_id)
  report(cy, id, [500, 300], grandma_id)
  take_name(di, ann, id, "Rosa")
  Kitchen { id, ann, bo, cy, di }
}

fn rename_rosa(di: TestClient, id: Str) {
  rosa = relative_named(di, id, "Rosa")
  change = Edit.of(rosa.entry, Entry { name: "Nobody", teacher_id: none })
  _ = di.send(Server.family.correct(id, rosa.id, change))
}

// Di has since renamed Rosa "Nobody" and cleared her teacher, and Ann has removed him.
fn family_without_rosa() -> Kitchen {
  kitchen = family_with_impostor()
  rename_rosa(kitchen.di, kitchen.id)
  kitchen.ann.send(giving_role(kitchen.ann, kitchen.id, "Nobody", :removed))
  kitchen
}

test "someone whose name was freed is a stranger, who can join by the current link" {
  play(() => {
    Kitchen { id, ann, di, .. } = family_with_impostor()
    first_code = code_of(ann, id)
    rename_rosa(di, id)
    ann.send(giving_role(ann, id, "Nobody", :removed))
    letting_back = giving_role(ann, id, "Nobody", :relative)
    ann.send(freeing(ann, id, "Nobody"))

    asking = Server.drift.of_recipe(id)
    expect di.send(asking) fails his
      and joined("Mal").send(asking) fails theirs
      and (his.kind, his.message) == (theirs.kind, theirs.message)
    expect di.send(Server.recipes.mine()).is_empty()
    expect ann.send(letting_back) fails e and e.kind is :not_found
    expect di.send(Server.invitations.accept(id, first_code, "Di")) fails e and e.kind is :not_found

    di.send(Server.invitations.accept(id, code_of(ann, id), "Di"))
    place = relative_named(di, id, "Di")
    expect place.is_me and place.role == :relative and place.entry.teacher_id is none
    expect di.send(Server.family.list(id)).relatives.all(it => it.entry.teacher_id != place.id)
    expect not relative_named(di, id, "Nobody").may_correct
  })
}

test "a relative can't free a name, and someone who was removed is refused as a stranger is" {
  play(() => {
    Kitchen { id, ann, bo, di, .. } = family_without_rosa()
    (before, call) = (ann.send(Server.family.list(id)), freeing(ann, id, "Nobody"))
    expect bo.send(call) fails e and e.message == "Only an organizer can do that."
    expect di.send(call) fails his
      and joined("Mal").send(call) fails theirs
      and (his.kind, his.message) == (theirs.kind, theirs.message)
    expect ann.send(Server.family.list(id)) == before
  })
}

test "a name isn't freed if it has changed since it was shown" {
  play(() => {
    Kitchen { id, ann, di, .. } = family_with_impostor()
    out_of_date = freeing(ann, id, "Rosa")
    rename_rosa(di, id)
    ann.send(giving_role(ann, id, "Nobody", :removed))
    expect ann.send(out_of_date) fails e and e.code == "changed_elsewhere"
    expect relative_named(ann, id, "Nobody").role == :removed
  })
}

test "a freed name that nobody learned from can be erased" {
  play(() => {
    Kitchen { id, ann, .. } = family_without_rosa()
    _ = invited(ann, id, "Ed")
    ann.send(giving_role(ann, id, "Ed", :removed))
    ann.send(freeing(ann, id, "Ed"))
    ann.send(Server.family.erase(id, relative_named(ann, id, "Ed").id, Seen.of("Ed")))
    expect ann.send(Server.family.list(id)).relatives.map(it => Text(it.entry.name))
      == ["Ann", "Bo", "Cy", "Nobody"]
  })
}

test "when one organizer frees a name just as another lets them back in, only one does" {
  play(() => {
    Kitchen { id, ann, cy, di, .. } = family_without_rosa()
    ann.send(giving_role(ann, id, "Cy", :organizer))
    rivals = [
      (copy ann, freeing(ann, id, "Nobody")),
      (copy cy, giving_role(cy, id, "Nobody", :relative)),
    ]
    statuses = simulate(only: [], () => {
      tasks.map_index(2, i => rivals[i].0.post_call(rivals[i].1).status())
    })

    is_back = statuses[1] == 200
    expect statuses.count(status => status == 200) == 1 and statuses.all(status => status < 500)
    expect relative_named(ann, id, "Nobody").role
      == if is_back { some(Role.relative) } else { none }
    expect di.send(Server.recipes.mine()).is_empty() != is_back
  })
}

// ## Freeing a name on the Family screen

fn ask_to_free(tab: BrowserTab, name: Str) {
  tab.click("Change {name}")
  tab.click("Free this name")
}

fn expect_bo_to_be_chosen(member: TestClient, id: Str) {
  drift = member.send(Server.drift.of_recipe(id))
  expect drift.cooks.map(cook => cook.version?.total) == [150, 100, 150, none]
  expect chosen_name(member, id) == "Bo"
}

test "an organizer frees a name and corrects it, and its real owner takes it" with test_tabs {
  play(() => {
    Kitchen { id, ann, .. } = family_without_rosa()
    (tab, code) = (ann.open_tab("/recipes/{id}/family"), code_of(ann, id))
    ask_to_free(tab, "Nobody")
    expect tab.screen().contains("could then join again if they had the current link")
    tab.click("Cancel")
    expect relative_named(ann, id, "Nobody").role == :removed

    ask_to_free(tab, "Nobody")
    tab.click("Free the name")
    expect tab.texts(css(".person-name")) == ["Ann", "Bo", "Cy", "Nobody"]
    expect tab.texts(css("td.standing")) == ["Organizer", "Relative", "Relative", "No account"]
    expect tab.texts(css("td.teacher")) == ["Nobody", "Nobody", "Oma", "Not known"]
    expect_bo_to_be_chosen(ann, id)
    expect code_of(ann, id) == code

    tab.click("Change Nobody")
    expect tab.texts(css("[role=menuitem]")) == ["Edit name or teacher", "Erase from the tree"]
    tab.click("Edit name or teacher")
    tab.type("Name", "Rosa")
    tab.type("Learned from", "Oma herself")
    tab.click("Save")

    hers = joined("Rosa").open_tab("/join/{id}/{code}")
    hers.click("I'm Rosa")
    hers.click("Family")
    expect hers.texts(css("td.standing")) == ["Organizer", "Relative", "Relative", "Relative"]
    expect hers.texts(css("td.teacher")) == ["Rosa", "Rosa", "Oma", "Oma"]
  })
}

test "an organizer who watched the renaming can remove that person and free the name"
    with test_tabs {
  play(() => {
    Kitchen { id, ann, di, .. } = family_with_impostor()
    tab = ann.open_tab("/recipes/{id}/family")
    rename_rosa(di, id)
    expect becomes_true(5s, () => tab.is_visible("Change Nobody"))
    tab.click("Change Nobody")
    expect not tab.is_visible("Free this name")
    tab.click("Remove from the recipe")
    tab.click("Remove")
    ask_to_free(tab, "Nobody")
    tab.click("Free the name")
    expect relative_named(ann, id, "Nobody").role is none
  })
}

test "a relative isn't offered to free a name" with test_tabs {
  play(() => {
    Kitchen { id, bo, .. } = family_without_rosa()
    tab = bo.open_tab("/recipes/{id}/family")
    expect tab.count(css("tbody button")) == 1
    tab.click("Change Bo")
    expect tab.is_visible("Leave this recipe") and not tab.is_visible("Free this name")
  })
}

test "a yes is refused if the person was let back in while the question was open" with test_tabs {
  has_screen_caught_up = each(true, false)
  play(() => {
    Kitchen { id, ann, cy, di, .. } = family_without_rosa()
    ann.send(giving_role(ann, id, "Cy", :organizer))
    tab = ann.open_tab("/recipes/{id}/family")
    ask_to_free(tab, "Nobody")
    if not has_screen_caught_up { tab.set_network(:offline) }
    cy.send(giving_role(cy, id, "Nobody", :relative))
    wait(3s)
    expect tab.texts(css("td.standing"))[3]
      == if has_screen_caught_up { "Relative" } else { "Removed" }

    tab.set_network(:ok)
    tab.click("Free the name")
    expect tab.screen().contains("That person is in the family now, so their name can't be freed.")
    place = relative_named(di, id, "Nobody")
    expect place.is_me and place.role == :relative
  })
}

test "a removed cook's name isn't freed until they've withdrawn, and the organizer is told so"
    with test_tabs {
  play(() => {
    Kitchen { id, ann, bo, .. } = family_without_rosa()
    ann.send(giving_role(ann, id, "Bo", :removed))
    tab = ann.open_tab("/recipes/{id}/family")
    ask_to_free(tab, "Bo")
    tab.click("Free the name")
    expect tab.screen().contains("Bo has a version, so their name can't be freed.")
    expect tab.screen().contains("If you let them back in, they can withdraw it")
    expect tab.texts(css("td.standing")) == ["Organizer", "Removed", "Relative", "Removed"]
    expect_bo_to_be_chosen(ann, id)

    ann.send(giving_role(ann, id, "Bo", :relative))
    withdraw_version(bo, id)
    ann.send(giving_role(ann, id, "Bo", :removed))
    ann.send(freeing(ann, id, "Bo"))
  })
}

test "a name is freed while reporting is closed, and the party's card holds" with test_tabs {
  play(() => {
    Kitchen { id, ann, .. } = family_without_rosa()
    ann.send(closing(ann, id))
    tab = ann.open_tab("/recipes/{id}/family")
    ask_to_free(tab, "Nobody")
    tab.click("Free the name")
    tab.click("Change Nobody")
    tab.click("Erase from the tree")
    tab.click("Erase")
    expect tab.screen().contains("Someone learned from Nobody, so they stay in the tree.")

    tab.click("Party")
    expect tab.is_visible("Reporting is closed")
    expect tab.texts(css(".index-card dd")) == ["500 g", "250 g"]
    expect_bo_to_be_chosen(ann, id)
  })
}

// ## A name that passes to someone else

test "what was chosen for Di while offline isn't done to Ed, who has taken her name"
    with test_tabs {
  (eds_name, is_removal) = (each("Ed", "Di"), each(false, true))
  play(() => {
    kitchen = party_family()
    Kitchen { id, ann, .. } = kitchen
    (tab, code) = (ann.open_tab("/recipes/{id}/family"), code_of(ann, id))
    tab.set_network(:offline)
    ed = ed_in_place_of_di(kitchen)
    rename(ed, id, "Di", PersonName.of(eds_name) else never)

    tab.click("Change Di")
    tab.click(if is_removal { "Remove from the recipe" } else { "Make an organizer" })
    if is_removal { tab.click("Remove") }
    tab.set_network(:ok)
    wait(10s)
    expect relative_named(ann, id, eds_name).role == :relative and code_of(ann, id) == code
    expect ed.send(Server.invitations.code(id)) is none
    expect tab.screen().contains(name_has_passed)

    tab.click("Change {eds_name}")
    tab.click("Make an organizer")
    expect relative_named(ann, id, eds_name).role == :organizer
  })
}

test "someone who has only changed their own name still gets the role" with test_tabs {
  is_offline = each(true, false)
  play(() => {
    Kitchen { id, ann, di, .. } = party_family()
    tab = ann.open_tab("/recipes/{id}/family")
    tab.click("Change Di")
    if is_offline { tab.set_network(:offline) }
    rename(di, id, "Di", "Diana")
    wait(3s)
    tab.click("Make an organizer")
    tab.set_network(:ok)
    wait(10s)
    expect relative_named(ann, id, "Diana").role == :organizer
  })
}

test "a yes to a question about Di isn't taken for Ed, though the screen has caught up behind it"
    with test_tabs {
  is_freeing = each(false, true)
  play(() => {
    Kitchen { id, ann, cy, di, .. } = party_family()
    (ed, role) = (joined("Ed"), if is_freeing { Role.removed } else { Role.relative })
    if is_freeing { ann.send(giving_role(ann, id, "Di", :removed)) }
    tab = ann.open_tab("/recipes/{id}/family")

    // A page takes whatever comes with the answer to its own save for something that she has seen.
    tab.set_network(:offline)
    tab.click("Change Cy")
    tab.click("Make an organizer")
    tab.click("Change Di")
    tab.click(if is_freeing { "Free this name" } else { "Remove from the recipe" })
    if is_freeing { ann.send(freeing(ann, id, "Di")) } else { di.send(Server.membership.leave(id)) }
    take_name(ed, ann, id, "Di")
    if is_freeing { ann.send(giving_role(ann, id, "Di", :removed)) }
    tab.set_network(:ok)
    wait(10s)

    tab.click(if is_freeing { "Free the name" } else { "Remove" })
    expect relative_named(cy, id, "Di").role == role
    expect tab.screen().contains(name_has_passed)
  })
}

test "a yes doesn't erase or free a name that was changed while the question was open"
    with test_tabs {
  is_freeing = each(false, true)
  play(() => {
    Kitchen { id, ann, di, .. } = party_family()
    if is_freeing {
      ann.send(giving_role(ann, id, "Di", :removed))
    } else {
      di.send(Server.membership.leave(id))
    }

    tab = ann.open_tab("/recipes/{id}/family")
    tab.click("Change Di")
    tab.click(if is_freeing { "Free this name" } else { "Erase from the tree" })
    if is_freeing {
      ann.send(giving_role(ann, id, "Di", :relative))
      rename(di, id, "Di", "Dina")
      ann.send(giving_role(ann, id, "Dina", :removed))
    } else {
      rename(ann, id, "Di", "Dina")
    }

    wait(5s)
    before = relative_named(ann, id, "Dina")
    tab.click(if is_freeing { "Free the name" } else { "Erase" })
    expect tab.screen().contains("this has changed since you")
    expect relative_named(ann, id, "Dina") == before
  })
}

// All that an organizer can do to one person. Add each new one here.
type Act = promote | demote | remove | let_back_in | free_name | cancel_offer | correct | erase

// What someone has to be, for the organizer to be offered this. None has no account.
table offered_for(act: Act) -> Role? {
  :promote or :remove or :cancel_offer => some(:relative)
  :demote                              => some(:organizer)
  :let_back_in or :free_name           => some(:removed)
  :correct or :erase                   => none
}

// Makes Ann's request from what she's shown now, and sends it once `meanwhile` has happened.
fn send_late(act: Act, ann: TestClient, id: Str, meanwhile: fn()) -> Reply {
  shown = relative_named(ann, id, "Di")
  call = match act {
    :promote => giving_role(ann, id, "Di", :organizer)
    :demote | :let_back_in => giving_role(ann, id, "Di", :relative)
    :remove => giving_role(ann, id, "Di", :removed)
    :free_name => freeing(ann, id, "Di")
    :cancel_offer => cancelling(ann, id, "Di")
    :erase => Server.family.erase(id, shown.id, Seen.of("Di"))
    :correct => {
      meanwhile()
      change = Edit.of(shown.entry, Entry { name: "Diana", teacher_id: grandma_id })
      return ann.post_call(Server.family.correct(id, shown.id, change))
    }
  }

  meanwhile()
  ann.post_call(call)
}

// Frees the name Di and gives it to `heir`, who then looks just as anyone before them did.
fn hand_on(ann: TestClient, id: Str, heir: TestClient, role: Role) {
  if relative_named(ann, id, "Di").role is not none {
    ann.send(giving_role(ann, id, "Di", :removed))
    ann.send(freeing(ann, id, "Di"))
  }

  take_name(heir, ann, id, "Di")
  offer_to_cook(heir, id, 10)
  ann.send(giving_role(ann, id, "Di", role))
}

type Heir = di | ed | flo
type Heirs = List<Heir> where it.size <= 3

test "what an organizer does lands on the person who was shown, or on nobody" (heirs: Heirs) {
  set_time_limit(5m)
  act = each(Act.all)
  play(() => {
    ann = joined("Ann")
    id = ann.send(starting(dumplings(), ["Flour", "Water"], "Flour"))
    people = [joined("Di"), joined("Ed"), joined("Flo")]
    plan_for(ann, id, 40)
    _ = add_elder(ann, id, "Di", none)
    if offered_for(act) is some(role) { hand_on(ann, id, people[0], role) }

    var before = all_about(ann, id)
    reply = send_late(act, ann, id, () => {
      for heir in heirs {
        hand_on(ann, id, people[Int(heir)], offered_for(act) else :relative)
      }

      before = all_about(ann, id)
    })

    has_account = offered_for(act) is not none
    if heirs.is_empty() or (has_account and heirs.last() == :di) {
      expect reply.status() == 200 and all_about(ann, id) != before
    } else {
      expect all_about(ann, id) == before
      expect reply.contains(if has_account { name_has_passed } else { "Only Di can change that." })
    }
  })
}

fn all_about(organizer: TestClient, id: Str) -> (Family, Cooking, Text) {
  (organizer.send(Server.family.list(id)), cooking_of(organizer, id), code_of(organizer, id))
}
