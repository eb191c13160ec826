import test_tabs { css }
import server/scenarios { TestClient, wait }
import ../share/people { grandma_id }
import ./account { joined }
import ./cooking { party_family }
import ./drift { Kitchen, dumpling_family }
import ./family { choose_teacher, relative_named }
import ./invitations { invited }
import ./main { play }
import ./party { closing }
import ./recipes { start_dumplings }

with scenarios

pub fn report_of(cook: TestClient, id: Str) -> Report { cook.send(Server.versions.mine(id)).report }

// The amounts are in the order of the recipe's list.
pub fn reporting(
  cook: TestClient,
  id: Str,
  amounts: [Amount],
  teacher_id: Text? = none,
) -> calls.ExportCall<Report> {
  was = report_of(cook, id)
  var now = Report { ..was, teacher_id }
  for i, amount in amounts { now.amounts[i].grams = amount }
  Server.versions.save(id, Edit.of(was, now))
}

pub fn report(cook: TestClient, id: Str, amounts: [Amount], teacher_id: Text? = none) {
  _ = cook.send(reporting(cook, id, amounts, teacher_id))
}

// Changes the servings, the method or both, and leaves the rest of the version.
pub fn describe(cook: TestClient, id: Str, servings: Headcount?, steps: Text? = none) {
  was = report_of(cook, id)
  now = Report { ..was, servings, method: steps else was.method }
  _ = cook.send(Server.versions.save(id, Edit.of(was, now)))
}

pub fn withdraw_version(cook: TestClient, id: Str) {
  cook.send(Server.versions.withdraw(id, Seen.of(report_of(cook, id))))
}

fn amounts_of(cook: TestClient, id: Str) -> List<Amount?> {
  report_of(cook, id).amounts.map(line => line.grams)
}

test "a cook reports a version, sees it scaled, changes it and withdraws it" with test_tabs {
  play(() => {
    ann = joined("Ann")
    id = start_dumplings(ann)
    tab = ann.open_tab("/recipes/{id}/family")
    tab.click("Report my version")
    tab.type("Who taught you?", "Oma herself")
    tab.type("Flour", "300")
    tab.type("Water", "100")
    tab.type("Salt", "1.5")
    expect tab.texts(css(".scaled")) == ["500 g", "166.7 g", "Left out", "2.5 g"]
    tab.click("Save my version")
    expect amounts_of(ann, id) == [300, 100, none, 1.5]
    expect report_of(ann, id).teacher_id == grandma_id

    tab.click("Edit my version")
    tab.type("Water", "0")
    tab.click("Save my version")
    expect amounts_of(ann, id) == [300, none, none, 1.5]

    tab.click("Edit my version")
    tab.click("Withdraw my version")
    tab.click("Withdraw")
    expect not ann.send(Server.versions.mine(id)).is_reported
  })
}

test "a mistake in an amount is explained, and what was typed stays" with test_tabs {
  play(() => {
    ann = joined("Ann")
    id = start_dumplings(ann)
    tab = ann.open_tab("/recipes/{id}/mine")
    tab.type("Flour", "0")
    tab.type("Water", "-5")
    tab.click("Save my version")
    expect tab.is_visible("Enter an amount from 0 to 100,000 grams.")

    tab.type("Water", "120")
    tab.click("Save my version")
    expect tab.is_visible("Say how much Flour you use. Every version is scaled by it.")
    expect tab.value("Water") == "120" and not ann.send(Server.versions.mine(id)).is_reported
  })
}

test "an entry that isn't an amount doesn't preview as left out" with test_tabs {
  play(() => {
    ann = joined("Ann")
    tab = ann.open_tab("/recipes/{start_dumplings(ann)}/mine")
    tab.type("Flour", "500")
    tab.type("Water", each("200 g", "-5", "100001"))
    tab.type("Butter", "0")
    expect tab.texts(css(".scaled")) == ["500 g", "Check this", "Left out", "Left out"]
  })
}

test "the form shows a saved whole amount with no decimal, and that isn't an edit" with test_tabs {
  play(() => {
    ann = joined("Ann")
    id = start_dumplings(ann)
    report(ann, id, [2000, 100, 0, 1.5])
    tab = ann.open_tab("/recipes/{id}/mine")
    expect ["Flour", "Water", "Butter", "Salt"].map(name => tab.value(name))
      == ["2000", "100", "", "1.5"]

    // If it were, this change from elsewhere would stop the next save.
    report(ann, id, [3000, 100, 0, 1.5])
    wait(5s)
    expect tab.value("Flour") == "3000" and tab.stored_keys(:unsent).is_empty()
    tab.type("Water", "2,000.0")
    expect tab.value("Water") == "2,000.0"
    tab.click("Save my version")
    expect amounts_of(ann, id) == [3000, 2000, none, 1.5]
  })
}

test "a version can't have an ingredient that isn't listed, or one twice" {
  play(() => {
    ann = joined("Ann")
    id = start_dumplings(ann)
    was = report_of(ann, id)
    var now = copy was
    now.amounts[0].grams = 500
    (ingredient, reason) = each(
      ("Rum", "Rum isn't on the list of ingredients, so leave it blank."),
      ("Flour", "Give just one amount for Flour."),
    )

    now.amounts[1] = Line { ingredient, grams: 20 }
    expect ann.send(Server.versions.save(id, Edit.of(was, now))) fails e and e.message == reason
  })
}

test "a version whose teacher would make a loop isn't saved at all" {
  play(() => {
    ann = joined("Ann")
    id = start_dumplings(ann)
    bo = invited(ann, id, "Bo")
    report(bo, id, [500, 200], relative_named(ann, id, "Ann").id)
    expect report(ann, id, [500, 180], relative_named(ann, id, "Bo").id) fails e
      and e.message.starts_with("Nobody can be their own teacher")
    expect not ann.send(Server.versions.mine(id)).is_reported
  })
}

test "an organizer can't change a cook's version or their teacher" {
  play(() => {
    ann = joined("Ann")
    id = start_dumplings(ann)
    bo = invited(ann, id, "Bo")
    report(bo, id, [500, 200], grandma_id)
    as_reported = report_of(bo, id)

    expect choose_teacher(ann, id, "Bo", none) fails e and e.message == "Only Bo can change that."
    ann.send(Server.versions.withdraw(id, Seen.of(as_reported)))
    expect ann.send(Server.versions.save(id, Edit.of(as_reported, Report {
      ..as_reported,
      story: "Mine",
    }))) fails _

    expect report_of(bo, id) == as_reported
  })
}

test "a cook adds a teacher who isn't listed, without losing what they've typed" with test_tabs {
  play(() => {
    ann = joined("Ann")
    id = start_dumplings(ann)
    tab = ann.open_tab("/recipes/{id}/mine")
    tab.type("Flour", "300")
    tab.click("My teacher isn't listed")
    tab.type("Name", "Rosa")
    tab.click("Add to the tree")
    tab.click("Save my version")
    expect report_of(ann, id).teacher_id == relative_named(ann, id, "Rosa").id
    expect amounts_of(ann, id) == [300, none, none, none]
  })
}

// ## The method and the servings

const servings_field = "How many people does your batch serve? (optional)"
const method_field = "The method (optional)"

test "the family sees a method and servings with their version, until they're cleared"
    with test_tabs {
  play(() => {
    Kitchen { id, ann, bo, .. } = dumpling_family()
    form = bo.open_tab("/recipes/{id}/mine")
    expect form.value(servings_field) == "" and form.value(method_field) == ""
    form.type(servings_field, "1000")
    form.type(method_field, "Knead.\n\nBoil.")
    form.click("Save my version")

    tab = ann.open_tab("/recipes/{id}")
    tab.click("Cy's version")
    expect tab.count(css(".steps, .servings")) == 0
    tab.click("Close")
    tab.click("Bo's version")
    expect tab.texts(css("ol.steps li")) == ["Knead.", "Boil."]
    expect tab.texts(css(".servings")) == ["As reported, it serves 1,000."]

    form.click("Edit my version")
    expect form.value(method_field) == "Knead.\nBoil."
    form.type(servings_field, "")
    form.type(method_field, "")
    form.click("Save my version")
    wait(5s)
    expect tab.count(css(".steps, .servings")) == 0
  })
}

test "a pasted step's number is shown once, and is saved as it was typed" with test_tabs {
  play(() => {
    Kitchen { id, ann, bo, .. } = party_family()
    pasted = "1. Knead.\n2) Rest.\n3.5 hours later, boil."
    form = bo.open_tab("/recipes/{id}/mine")
    form.type(method_field, pasted)
    form.click("Save my version")

    shown: List<Text> = ["Knead.", "Rest.", "3.5 hours later, boil."]
    expect ann.open_tab("/recipes/{id}/party").texts(css(".index-card ol li")) == shown
    form.click("Bo's version")
    expect form.texts(css(".version-sheet ol li")) == shown
    expect bo.open_tab("/recipes/{id}/mine").value(method_field) == pasted
  })
}

test "servings or a method that don't fit are explained, and nothing is saved" with test_tabs {
  (field, entry, reason) = each(
    (servings_field, Text("0"), "Enter a whole number from 1 to 1,000."),
    (servings_field, Text("1,001"), "Enter a whole number from 1 to 1,000."),
    (servings_field, Text("2.5"), "Enter a whole number."),
    (method_field, "Stir.\n".repeat(21), "Keep the method to 20 steps."),
    (method_field, "x".repeat(501), "Keep step 1 to 500 characters."),
  )

  play(() => {
    ann = joined("Ann")
    id = start_dumplings(ann)
    tab = ann.open_tab("/recipes/{id}/mine")
    tab.type("Flour", "500")
    tab.paste(field, entry)
    tab.click("Save my version")
    expect tab.texts(css(".field-error")) == [reason]
    expect tab.value(field) == entry and not ann.send(Server.versions.mine(id)).is_reported
  })
}

test "a method and servings are held by closing, and go when their version is withdrawn" {
  play(() => {
    Kitchen { id, ann, bo, .. } = dumpling_family()
    describe(bo, id, 6, steps: "Knead.")
    saved = report_of(bo, id)
    ann.send(closing(ann, id))
    expect describe(bo, id, 6, steps: "Boil.") fails e
      and e.message.starts_with("Reporting is closed")
    expect describe(bo, id, 7) fails e and e.message.starts_with("Reporting is closed")
    expect report_of(bo, id) == saved

    ann.send(Server.party.reopen(id))
    withdraw_version(bo, id)
    report(bo, id, [500])
    expect report_of(bo, id).method == "" and report_of(bo, id).servings is none
  })
}
