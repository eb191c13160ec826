import tasks
import test_tabs { BrowserTab, css }
import server/scenarios { TestClient, wait }
import ./helpers/accounts { joined }
import ./helpers/actions {
  cancelling, cooking_of, giving_role, invited, offer_to_cook, offering, plan_for, planning,
  relative_named, start_dumplings, take_name,
}
import ./helpers/families { Kitchen, ed_in_place_of_di, family_with_offers, party_family }
import ./helpers/screens { guests_field, name_has_passed, offer_field }
import ./main { play }
import ./membership
import ./recipes

with scenarios

fn offers_in(member: TestClient, id: Str) -> List<Text> {
  cooking_of(member, id).offers.map(it => "{it.name} {it.guests}")
}

test "an offer for more than are left is refused, and says how many are" {
  play(() => {
    Kitchen { id, bo, cy, .. } = family_with_offers()
    expect offer_to_cook(cy, id, each(6, 1001, Int.max_value())) fails e
      and e.message == "That's too many. 5 guests are left."
    expect offer_to_cook(bo, id, 31) fails e
      and e.message
        == "That's too many. 5 guests are left. With your 25, you can cook for up to 30."
    expect offers_in(cy, id) == ["Bo 25", "Di 10"] and cooking_of(cy, id).left == 5
  })
}

test "when two people offer for the last guests at once, exactly one has them" {
  play(() => {
    Kitchen { id, bo, cy, .. } = family_with_offers()
    rivals = [(copy cy, offering(cy, id, 5)), (copy bo, offering(bo, id, 30))]
    replies = simulate(only: [], () => tasks.map_index(2, i => rivals[i].0.post_call(rivals[i].1)))
    expect replies.count(reply => reply.status() == 200) == 1
    expect replies.count(reply => reply.contains("No guests are left.")) == 1
    expect cooking_of(cy, id).left == 0
    expect offers_in(cy, id).join(", ")
      == if replies[0].status() == 200 { "Bo 25, Cy 5, Di 10" } else { "Bo 30, Di 10" }
  })
}

test "an offer that races fewer guests and its cook's removal leaves a plan that adds up" {
  play(() => {
    Kitchen { id, ann, bo, cy, .. } = family_with_offers()
    ann.send(giving_role(ann, id, "Bo", :organizer))
    (offered, lowering) = (offering(cy, id, 5), planning(bo, id, 35))
    removing = giving_role(ann, id, "Cy", :removed)
    statuses = simulate(only: [], () => tasks.map_index(3, i => match i {
      0 => cy.post_call(offered).status()
      1 => bo.post_call(lowering).status()
      else => ann.post_call(removing).status()
    }))

    expect statuses.all(status => status < 500) and statuses[2] == 200
    expect statuses[0] == 200 or statuses[1] == 200
    expect offers_in(ann, id) == ["Bo 25", "Di 10"]
    expect cooking_of(ann, id).left == if statuses[1] == 200 { 0 } else { 5 }
  })
}

test "the guests aren't lowered below the offers, or cleared while there are any" {
  play(() => {
    Kitchen { id, ann, .. } = family_with_offers()
    until = "until an offer is changed or cancelled. 5 guests are left."
    expect plan_for(ann, id, 34) fails e and e.message == "The guests can't go below 35 {until}"
    expect plan_for(ann, id, none) fails e and e.message == "The guests can't be cleared {until}"
    plan_for(ann, id, 35)
    expect cooking_of(ann, id).left == 0

    ann.send(cancelling(ann, id, "Di"))
    expect cooking_of(ann, id).left == 10 and offers_in(ann, id) == ["Bo 25"]
  })
}

test "a relative doesn't set the guests or cancel another's offer, and a stranger learns nothing" {
  play(() => {
    Kitchen { id, ann, bo, .. } = family_with_offers()
    (before, stranger) = (cooking_of(ann, id), joined("Mal"))
    expect plan_for(bo, id, 50) fails e and e.kind is :forbidden
    expect bo.send(cancelling(bo, id, "Di")) fails e and e.kind is :forbidden

    di = Seen.of(relative_named(ann, id, "Di").holder)
    expect cooking_of(stranger, "made-up") fails unknown and [id, "made-up"].all(asked => {
      replies = [
        stranger.post_call(Server.cooking.set_guests(asked, Edit<Headcount?>.of(40, 50))),
        stranger.post_call(Server.cooking.offer(asked, Edit<OfferSize?>.of(none, 1))),
        stranger.post_call(Server.cooking.cancel_offer(asked, di, Seen<Headcount>.of(10))),
      ]
      replies.all(reply => reply.status() == 404 and reply.contains(unknown.message))
    })

    expect cooking_of(ann, id) == before
  })
}

test "an offer isn't cancelled, nor are the guests set, by someone who hasn't seen a change" {
  play(() => {
    Kitchen { id, ann, di, .. } = family_with_offers()
    (late_cancel, late_guests) = (cancelling(ann, id, "Di"), planning(ann, id, 45))
    offer_to_cook(di, id, 12)
    plan_for(ann, id, 50)
    expect ann.send(late_cancel) fails e and e.code == "changed_elsewhere"
    expect ann.send(late_guests) fails e and e.code == "changed_elsewhere"
    expect cooking_of(ann, id).left == 13
  })
}

test "an offer ends when its person is removed or leaves, and nobody gets it back" {
  play(() => {
    Kitchen { id, ann, di, .. } = family_with_offers()
    ann.send(giving_role(ann, id, "Di", :removed))
    expect cooking_of(ann, id).left == 15
    ann.send(giving_role(ann, id, "Di", :relative))
    expect cooking_of(di, id).left == 15 and offers_in(di, id) == ["Bo 25"]

    offer_to_cook(di, id, 10)
    di.send(Server.membership.leave(id))
    successor = if each(true, false) { joined("Ed") } else { copy di }
    take_name(successor, ann, id, "Di")
    expect cooking_of(successor, id).left == 15 and offers_in(successor, id) == ["Bo 25"]
  })
}

test "a recipe that has guests and its organizer's offer can be deleted" {
  play(() => {
    ann = joined("Ann")
    id = start_dumplings(ann)
    plan_for(ann, id, 40)
    offer_to_cook(ann, id, 40)
    ann.send(Server.recipes.delete(id))
    expect ann.send(Server.recipes.mine()).is_empty()
  })
}

// ## On the Party screen

fn who_cooks(tab: BrowserTab) -> List<Text> { tab.texts(css(".tally, .offers li > div")) }

test "guests are set, and offers made, changed and ended, before any version is in" with test_tabs {
  play(() => {
    ann = joined("Ann")
    id = start_dumplings(ann)
    (hers, his) =
      (ann.open_tab("/recipes/{id}/party"), invited(ann, id, "Bo").open_tab("/recipes/{id}/party"))
    expect not his.is_visible(guests_field) and not his.is_visible(offer_field)

    hers.type(guests_field, "40")
    hers.click("Save the guests")
    expect who_cooks(hers) == ["The party has 40 guests. 40 guests are left."]
    hers.type(offer_field, "12")
    hers.click("Offer to cook")
    hers.type(offer_field, "14")
    hers.click("Change my offer")
    wait(5s)
    his.type(offer_field, "10")
    his.click("Offer to cook")
    his.type(offer_field, "25")
    his.click("Change my offer")
    expect who_cooks(his)
      == ["The party has 40 guests. 1 guest is left.", "Ann 14 guests", "Bo 25 guests"]
    expect his.count(css(".offers button")) == 1

    wait(5s)
    hers.click("Take back my offer")
    expect hers.value(offer_field) == "" and offers_in(ann, id) == ["Bo 25"]

    // Bo changed his offer while her screen was open, so her first press is stopped.
    hers.click("Cancel Bo's offer")
    expect hers.screen().contains("this has changed since you opened it")
    wait(1s)
    hers.click("Cancel Bo's offer")
    wait(5s)
    expect who_cooks(his) == ["The party has 40 guests. 40 guests are left."]
    expect his.value(offer_field) == "" and his.is_visible("Offer to cook")

    hers.type(guests_field, "")
    hers.click("Save the guests")
    expect cooking_of(ann, id).guests is none and not hers.is_visible(offer_field)
    expect offer_to_cook(ann, id, 1) fails e
      and e.message == "Nobody can offer to cook until an organizer sets the guests."
  })
}

test "cancelling Di's offer while offline doesn't cancel Ed's, who has taken her name"
    with test_tabs {
  play(() => {
    kitchen = party_family()
    Kitchen { id, ann, di, .. } = kitchen
    offer_to_cook(di, id, 10)
    tab = ann.open_tab("/recipes/{id}/party")
    tab.set_network(:offline)
    offer_to_cook(ed_in_place_of_di(kitchen), id, 10)

    tab.click("Cancel Di's offer")
    tab.set_network(:ok)
    wait(10s)
    expect who_cooks(tab) == ["The party has 40 guests. 30 guests are left.", "Di 10 guests"]
    expect tab.screen().contains(name_has_passed)

    tab.click("Cancel Di's offer")
    expect offers_in(ann, id).is_empty()
  })
}

test "guests or an offer that don't fit are explained, and nothing is saved" with test_tabs {
  (field, entry, reason) = each(
    (guests_field, "0", "Enter a whole number from 1 to 1,000."),
    (guests_field, "1,001", "Enter a whole number from 1 to 1,000."),
    (guests_field, "2.5", "Enter a whole number."),
    (guests_field, "34", "The guests can't go below 35"),
    (guests_field, "", "The guests can't be cleared"),
    (offer_field, "0", "Offer to cook for at least one guest."),
    (offer_field, "2.5", "Enter a whole number."),
    (offer_field, "6", "That's too many. 5 guests are left."),
  )

  play(() => {
    Kitchen { id, ann, .. } = family_with_offers()
    (before, tab) = (cooking_of(ann, id), ann.open_tab("/recipes/{id}/party"))
    tab.type(field, entry)
    tab.press_in(field, "enter")
    expect tab.texts(css(".field-error, .form-error")) is [message] and message.starts_with(reason)
    expect tab.value(field) == entry and cooking_of(ann, id) == before
  })
}
