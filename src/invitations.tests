import calls { Edit }
import tasks
import test_tabs { css, open_tab }
import server/scenarios { anonymous }
import ../share/people { grandma_id }
import ./helpers/accounts { join_by_form, joined }
import ./helpers/actions {
  add_elder, code_of, giving_role, invited, relative_named, start_dumplings, taking_name,
}
import ./helpers/families { Kitchen, dumpling_family, party_family }
import ./main { play }
import ./recipes

with scenarios

test "a relative follows the organizer's link, makes an account and joins" with test_tabs {
  play(() => {
    ann = joined("Ann")
    id = start_dumplings(ann)
    organizer = ann.open_tab("/recipes/{id}/family")
    organizer.click("Copy link")
    path = "/join/{id}/{code_of(ann, id)}"
    expect organizer.copied()?.ends_with(path) == true

    tab = open_tab(path)
    expect tab.is_visible("How did Oma really make it?")
    join_by_form(tab, "Bo")
    expect tab.value("Your name in the tree") == "Bo"
    tab.type("Your name in the tree", "Cousin Bo")
    tab.click("Join the family")
    tab.visit("/recipes/{id}/family")
    expect tab.texts(css(".person-name")) == ["Ann", "Cousin Bo"]
    expect not tab.is_visible("Copy link")
  })
}

test "someone who is already in the tree takes their place, with its teacher" with test_tabs {
  play(() => {
    (ann, rosa) = (joined("Ann"), joined("Rosa"))
    id = start_dumplings(ann)
    _ = add_elder(ann, id, "Aunt Rosa", grandma_id)
    rosa.open_tab("/join/{id}/{code_of(ann, id)}").click("I'm Aunt Rosa")

    place = relative_named(rosa, id, "Aunt Rosa")
    expect place.is_me and place.entry.teacher_id == grandma_id
    expect not relative_named(ann, id, "Aunt Rosa").may_correct
  })
}

test "of three people who claim one name at once, just one gets it" {
  play(() => {
    simulate(only: [], () => {
      ann = joined("Ann")
      id = start_dumplings(ann)
      _ = add_elder(ann, id, "Rosa", none)
      claiming = taking_name(ann, id, "Rosa")
      rivals = ["Bo", "Cy", "Di"].map(name => joined(name))
      replies = tasks.map_index(rivals.size, i => rivals[i].post_call(claiming))
      expect replies.count(reply => reply.contains("Someone has already joined as Rosa.")) == 2
      expect rivals.sum(rival => rival.send(Server.recipes.mine()).size) == 1
    })
  })
}

test "a link that has been replaced lets nobody in, and only an organizer can replace it" {
  play(() => {
    ann = joined("Ann")
    id = start_dumplings(ann)
    (bo, cy, old_code) = (invited(ann, id, "Bo"), joined("Cy"), code_of(ann, id))
    expect bo.send(Server.invitations.code(id)) is none
    expect bo.send(Server.invitations.replace_code(id)) fails e and e.kind is :forbidden

    ann.send(Server.invitations.replace_code(id))
    for code in [old_code, ""] {
      expect anonymous().send(Server.invitations.open(id, code)) fails e and e.kind is :not_found
      expect cy.send(Server.invitations.accept(id, code, "Cy")) fails e and e.kind is :not_found
    }

    expect bo.send(Server.recipes.mine()).size == 1
  })
}

test "nobody joins twice, so an organizer who opens their own link stays one" {
  play(() => {
    ann = joined("Ann")
    id = start_dumplings(ann)
    expect ann.send(Server.invitations.open(id, code_of(ann, id))).guest == :member
    expect ann.send(Server.invitations.accept(id, code_of(ann, id), "Annie")) fails e
      and e.message == "You've already joined this recipe."
  })
}

test "the new link takes a relative to the tree, and tells someone who was removed so"
    with test_tabs {
  play(() => {
    Kitchen { id, ann, bo, cy, .. } = party_family()
    ann.send(giving_role(ann, id, "Cy", :removed))
    link = "/join/{id}/{code_of(ann, id)}"
    bos = bo.open_tab(link)
    expect bos.is_visible("You're already in")
    bos.click("Open the recipe")
    expect bos.address() == "/recipes/{id}" and bos.texts(css(".chosen .name")) == ["Bo"]
    expect cy.open_tab(link).is_visible(
      "An organizer has removed you from this recipe. Only an organizer can let you back in."
    )
  })
}

test "a relative can correct only themselves and those whom they added" {
  play(() => {
    ann = joined("Ann")
    id = start_dumplings(ann)
    bo = invited(ann, id, "Bo")
    _ = (add_elder(ann, id, "Rosa", none), add_elder(bo, id, "Karl", none))
    for (member, allowed) in [(ann, "Ann Rosa Karl"), (bo, "Bo Karl")] {
      for relative in member.send(Server.family.list(id)).relatives {
        change = Server.family.correct(id, relative.id, Edit.of(relative.entry, relative.entry))
        expect relative.may_correct == allowed.contains(relative.entry.name)
        expect relative.may_correct != (member.send(change) fails _)
      }
    }
  })
}

test "an organizer replaces the link, and the old one then says so" with test_tabs {
  play(() => {
    ann = joined("Ann")
    id = start_dumplings(ann)
    (tab, old_path) = (ann.open_tab("/recipes/{id}/family"), "/join/{id}/{code_of(ann, id)}")
    tab.click("Replace link")
    tab.click("Replace")
    expect tab.value("Invitation link").ends_with(code_of(ann, id))
    expect open_tab(old_path).screen().contains("That invitation link doesn't work.")
  })
}

test "the link offers just the names that have no account, and only to someone who is signed in" {
  play(() => {
    ann = joined("Ann")
    id = start_dumplings(ann)
    rosa = Unclaimed { id: add_elder(ann, id, "Rosa", none), name: "Rosa" }
    opening = Server.invitations.open(id, code_of(ann, id))
    expect joined("Bo").send(opening).guest == :newcomer("Bo", [rosa])
    expect anonymous().send(opening)
      == Invitation { dish: "Dumplings", grandma: "Oma", guest: :visitor }
  })
}

type NewLink = started | replaced | after_removal

// Two worlds can't tell if a link is made from something that's the same in both, such as an id.
test "a new link isn't anything that a relative has been sent" with test_tabs {
  occasion = each(NewLink.all)
  play(() => {
    Kitchen { id, ann, bo, .. } = dumpling_family()
    first_code = code_of(ann, id)
    tab = bo.open_tab("/recipes/{id}")
    for screen in ["Compare", "Party", "Family", "Edit my version"] { tab.click(screen) }
    sent = tab.received_text()
    expect sent.contains(relative_named(ann, id, "Ann").id)

    match occasion {
      :started => {}
      :replaced => ann.send(Server.invitations.replace_code(id))
      :after_removal => ann.send(giving_role(ann, id, "Bo", :removed))
    }

    code = code_of(ann, id)
    expect not sent.contains(code) and (code == first_code) == (occasion == :started)
  })
}
