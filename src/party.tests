import test_tabs { css }
import server/scenarios { TestClient, wait }
import ./account { joined }
import ./drift { Kitchen, chosen_name, dumpling_family }
import ./invitations { invited }
import ./main { play }
import ./recipes { start_dumplings }
import ./versions { report, withdraw_version }

with scenarios

pub fn closing(member: TestClient, id: Str) -> calls.ExportCall<()> {
  choice = choice_in(member.send(Server.drift.of_recipe(id))) else panic("nobody has reported")
  Server.party.close(id, Seen.of(choice))
}

test "the party's recipe is the chosen version, for any size of batch" with test_tabs {
  play(() => {
    kitchen = dumpling_family()
    tab = kitchen.bo.open_tab("/recipes/{kitchen.id}")
    tab.click("See the party recipe")
    expect tab.is_visible("Oma → Ann → Rosa → Bo → Cy")
    expect tab.texts(css(".index-card dt")) == ["Flour", "Water", "Butter", "Salt"]
    expect tab.texts(css(".index-card dd")) == ["500 g", "250 g", "30 g", "8 g"]

    tab.type("Flour for the party, in grams", "3200")
    expect tab.texts(css(".index-card dd")) == ["3,200 g", "1,600 g", "192 g", "51.2 g"]
    expect not tab.is_visible("Close reporting")
  })
}

test "a large batch is scaled from what the cook reported, with no rounding on the way"
    with test_tabs {
  play(() => {
    ann = joined("Ann")
    id = start_dumplings(ann)
    expect ann.open_tab("/recipes/{id}/party").screen().contains("once someone reports a version")

    report(ann, id, [300, 0, 0, 1])
    tab = ann.open_tab("/recipes/{id}/party?batch=30000")
    expect tab.texts(css(".index-card dd")) == ["30,000 g", "100 g"]
  })
}

const flour_field = "Flour for the party, in grams"

test "an entry that isn't an amount for the party has a message for as long as it's there"
    with test_tabs {
  entry = each("3 kg", "0", "-1", "100001", "20.55")
  play(() => {
    kitchen = dumpling_family()
    tab = kitchen.bo.open_tab("/recipes/{kitchen.id}/party?batch=2000")
    expect tab.value(flour_field) == "2000" and tab.count(css(".field-error")) == 0

    tab.type(flour_field, entry)
    tab.click("Print the card")
    wait(1m)
    expect tab.value(flour_field) == entry
    expect tab.texts(css(".field-error"))
      == ["Enter just a number, from 1 to 100,000 grams, with at most one decimal place."]
    expect tab.texts(css(".index-card dd")) == ["500 g", "250 g", "30 g", "8 g"]

    tab.type(flour_field, each("", "1,000"))
    expect tab.count(css(".field-error")) == 0
  })
}

test "the amount for the party is kept in the address, and follows it" with test_tabs {
  play(() => {
    kitchen = dumpling_family()
    tab = kitchen.bo.open_tab("/recipes/{kitchen.id}/party")
    tab.type(flour_field, "1000.0")
    expect tab.value(flour_field) == "1000.0"
    tab.type(flour_field, "1000")
    tab.reload()
    expect tab.value(flour_field) == "1000" and tab.texts(css(".index-card dd"))[0] == "1,000 g"

    tab.click("Party")
    expect tab.value(flour_field) == "" and tab.texts(css(".index-card dd"))[0] == "500 g"
    tab.back()
    expect tab.value(flour_field) == "1000" and tab.texts(css(".index-card dd"))[0] == "1,000 g"
  })
}

test "while reporting is closed, no version is added, changed or withdrawn" with test_tabs {
  play(() => {
    Kitchen { id, ann, cy, .. } = dumpling_family()
    organizer = ann.open_tab("/recipes/{id}/party")
    organizer.click("Close reporting")

    for cook in [copy ann, copy cy, invited(ann, id, "Ed")] {
      expect report(cook, id, [500, 900]) fails e and e.message.starts_with("Reporting is closed")
    }

    expect withdraw_version(cy, id) fails e and e.message.starts_with("Reporting is closed")
    expect chosen_name(ann, id) == "Cy"
    expect cy.open_tab("/recipes/{id}/mine").is_disabled("Save my version")

    wait(1s)
    organizer.click("Reopen reporting")
    withdraw_version(cy, id)
    expect chosen_name(ann, id) == "Bo"
  })
}

test "only an organizer closes or reopens, and not on a choice that they haven't seen" {
  play(() => {
    Kitchen { id, ann, bo, cy, .. } = dumpling_family()
    expect bo.send(closing(bo, id)) fails e and e.kind is :forbidden

    out_of_date = closing(ann, id)
    report(cy, id, [250, 126, 15, 4])
    expect chosen_name(ann, id) == "Cy"
    expect ann.send(out_of_date) fails e
      and e.message.starts_with("The chosen recipe has just changed.")

    ann.send(closing(ann, id))
    expect bo.send(Server.party.reopen(id)) fails e and e.kind is :forbidden
  })
}

test "a cook's story is on their version's sheet, and on the card if they're chosen"
    with test_tabs {
  play(() => {
    Kitchen { id, ann, cy, .. } = dumpling_family()
    story = "The dough should feel like an <earlobe>."
    form = cy.open_tab("/recipes/{id}/mine")
    form.type("The story behind it (optional)", story)
    form.click("Save my version")
    form.click("Cy's version")
    expect form.texts(css(".story")) == [story]
    expect ann.open_tab("/recipes/{id}/party").texts(css(".story")) == [story]
  })
}
