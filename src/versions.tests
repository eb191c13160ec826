import test_tabs { css }
import server/scenarios { TestClient, wait }
import ../share/people { grandma_id }
import ./account { joined }
import ./family { choose_teacher, relative_named }
import ./invitations { invited }
import ./main { play }
import ./recipes { start_dumplings }

with scenarios

pub fn report_of(cook: TestClient, id: Str) -> Report { cook.send(Server.versions.mine(id)).report }

// The amounts are in the order of the recipe's list.
pub fn reporting(
  cook: TestClient,
  id: Str,
  amounts: [Amount],
  teacher_id: Text? = none,
) -> calls.ExportCall<Report> {
  was = report_of(cook, id)
  var now = Report { ..was, teacher_id }
  for i, amount in amounts { now.amounts[i].grams = amount }
  Server.versions.save(id, Edit.of(was, now))
}

pub fn report(cook: TestClient, id: Str, amounts: [Amount], teacher_id: Text? = none) {
  _ = cook.send(reporting(cook, id, amounts, teacher_id))
}

pub fn withdraw_version(cook: TestClient, id: Str) {
  cook.send(Server.versions.withdraw(id, Seen.of(report_of(cook, id))))
}

fn amounts_of(cook: TestClient, id: Str) -> List<Amount?> {
  report_of(cook, id).amounts.map(line => line.grams)
}

test "a cook reports a version, sees it scaled, changes it and withdraws it" with test_tabs {
  play(() => {
    ann = joined("Ann")
    id = start_dumplings(ann)
    tab = ann.open_tab("/recipes/{id}/family")
    tab.click("Report my version")
    tab.type("Who taught you?", "Oma herself")
    tab.type("Flour", "300")
    tab.type("Water", "100")
    tab.type("Salt", "1.5")
    expect tab.texts(css(".scaled")) == ["500 g", "166.7 g", "Left out", "2.5 g"]
    tab.click("Save my version")
    expect amounts_of(ann, id) == [300, 100, none, 1.5]
    expect report_of(ann, id).teacher_id == grandma_id

    tab.click("Edit my version")
    tab.type("Water", "0")
    tab.click("Save my version")
    expect amounts_of(ann, id) == [300, none, none, 1.5]

    tab.click("Edit my version")
    tab.click("Withdraw my version")
    tab.click("Withdraw")
    expect not ann.send(Server.versions.mine(id)).is_reported
  })
}

test "a mistake in an amount is explained, and what was typed stays" with test_tabs {
  play(() => {
    ann = joined("Ann")
    id = start_dumplings(ann)
    tab = ann.open_tab("/recipes/{id}/mine")
    tab.type("Flour", "0")
    tab.type("Water", "-5")
    tab.click("Save my version")
    expect tab.is_visible("Enter an amount from 0 to 100,000 grams.")

    tab.type("Water", "120")
    tab.click("Save my version")
    expect tab.is_visible("Say how much Flour you use. Every version is scaled by it.")
    expect tab.value("Water") == "120" and not ann.send(Server.versions.mine(id)).is_reported
  })
}

test "an entry that isn't an amount doesn't preview as left out" with test_tabs {
  play(() => {
    ann = joined("Ann")
    tab = ann.open_tab("/recipes/{start_dumplings(ann)}/mine")
    tab.type("Flour", "500")
    tab.type("Water", each("200 g", "-5", "100001"))
    tab.type("Butter", "0")
    expect tab.texts(css(".scaled")) == ["500 g", "Check this", "Left out", "Left out"]
  })
}

test "the form shows a saved whole amount with no decimal, and that isn't an edit" with test_tabs {
  play(() => {
    ann = joined("Ann")
    id = start_dumplings(ann)
    report(ann, id, [2000, 100, 0, 1.5])
    tab = ann.open_tab("/recipes/{id}/mine")
    expect ["Flour", "Water", "Butter", "Salt"].map(name => tab.value(name))
      == ["2000", "100", "", "1.5"]

    // If it were, this change from elsewhere would stop the next save.
    report(ann, id, [3000, 100, 0, 1.5])
    wait(5s)
    expect tab.value("Flour") == "3000" and tab.stored_keys(:unsent).is_empty()
    tab.type("Water", "2,000.0")
    expect tab.value("Water") == "2,000.0"
    tab.click("Save my version")
    expect amounts_of(ann, id) == [3000, 2000, none, 1.5]
  })
}

test "a version can't have an ingredient that isn't listed, or one twice" {
  play(() => {
    ann = joined("Ann")
    id = start_dumplings(ann)
    was = report_of(ann, id)
    var now = copy was
    now.amounts[0].grams = 500
    (ingredient, reason) = each(
      ("Rum", "Rum isn't on the list of ingredients, so leave it blank."),
      ("Flour", "Give just one amount for Flour."),
    )

    now.amounts[1] = Line { ingredient, grams: 20 }
    expect ann.send(Server.versions.save(id, Edit.of(was, now))) fails e and e.message == reason
  })
}

test "a version whose teacher would make a loop isn't saved at all" {
  play(() => {
    ann = joined("Ann")
    id = start_dumplings(ann)
    bo = invited(ann, id, "Bo")
    report(bo, id, [500, 200], relative_named(ann, id, "Ann").id)
    expect report(ann, id, [500, 180], relative_named(ann, id, "Bo").id) fails e
      and e.message.starts_with("Nobody can be their own teacher")
    expect not ann.send(Server.versions.mine(id)).is_reported
  })
}

test "an organizer can't change a cook's version or their teacher" {
  play(() => {
    ann = joined("Ann")
    id = start_dumplings(ann)
    bo = invited(ann, id, "Bo")
    report(bo, id, [500, 200], grandma_id)
    as_reported = report_of(bo, id)

    expect choose_teacher(ann, id, "Bo", none) fails e and e.message == "Only Bo can change that."
    ann.send(Server.versions.withdraw(id, Seen.of(as_reported)))
    expect ann.send(Server.versions.save(id, Edit.of(as_reported, Report {
      ..as_reported,
      story: "Mine",
    }))) fails _

    expect report_of(bo, id) == as_reported
  })
}

test "a cook adds a teacher who isn't listed, without losing what they've typed" with test_tabs {
  play(() => {
    ann = joined("Ann")
    id = start_dumplings(ann)
    tab = ann.open_tab("/recipes/{id}/mine")
    tab.type("Flour", "300")
    tab.click("My teacher isn't listed")
    tab.type("Name", "Rosa")
    tab.click("Add to the tree")
    tab.click("Save my version")
    expect report_of(ann, id).teacher_id == relative_named(ann, id, "Rosa").id
    expect amounts_of(ann, id) == [300, none, none, none]
  })
}
