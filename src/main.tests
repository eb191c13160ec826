// Scenes run the real main on a simulated network, disk and clock.
import calls { Seen }
import tasks
import test_tabs { BrowserTab, css }
import server/scenarios
import server/scenarios { TestClient, kill, start, wait }
import ../share/details { Details }
import ../share/people { grandma_id }
import ./drift
import ./helpers/accounts { joined, sign_in_by_form }
import ./helpers/actions {
  chosen_name, closing, cooking_of, dumplings, has_withdrawal, invited, plan_for, putting_back,
  relative_named, report, report_of, reporting, start_dumplings, starting, withdraw_version,
}
import ./helpers/families { Kitchen, dumpling_family }
import ./helpers/screens {
  fill_in_start_form, guests_field, method_field, offer_field, servings_field, story_field,
}
import ./ingredients
import ./recipes

// Starts the server and runs a scene.
pub fn play(scene: fn()) {
  settings: [Str] = [
    "SMTP={scenarios.mail_relay_address("smtp")}",
    "MAIL_FROM=app@example.com",
    "SITE_URL=https://app.example",
  ]

  scenarios.run(main, settings: settings, scene)
}

// ## What happens between people, and when things break

test "three cooks name each other in a ring at once, and one of them is refused" with scenarios {
  play(() => {
    ann = joined("Ann")
    id = start_dumplings(ann)
    cooks = [invited(ann, id, "Bo"), invited(ann, id, "Cy"), invited(ann, id, "Di")]
    teachers = ["Cy", "Di", "Bo"].map(name => copy relative_named(ann, id, name).id)
    reports = List.filled_by(3, i => reporting(cooks[i], id, [500, 200], teachers[i]))

    replies = simulate(only: [], () => tasks.map_index(3, i => cooks[i].post_call(reports[i])))
    expect replies.count(reply => reply.status() == 200) == 2
    expect replies.count(reply => reply.contains("Nobody can be their own teacher")) == 1
  })
}

test "a cook whose form is behind is told that their teacher has become their student"
    with scenarios, test_tabs {
  play(() => {
    ann = joined("Ann")
    id = start_dumplings(ann)
    bo = invited(ann, id, "Bo")
    tab = ann.open_tab("/recipes/{id}/mine")
    tab.type("Who taught you?", "Bo")
    tab.type("Flour", "500")

    tab.set_network(:late_request(3s))
    tab.click("Save my version")
    report(bo, id, [500, 200], relative_named(ann, id, "Ann").id)
    wait(20s)
    expect tab.screen().contains("Nobody can be their own teacher")
    expect tab.is_disabled(css("option", text: "Bo (a student)"))
    expect not ann.send(Server.versions.mine(id)).is_reported
    expect tab.value("Flour") == "500"
  })
}

test "a report that races the closing either stops it or is refused" with scenarios {
  play(() => {
    Kitchen { id, ann, cy, .. } = dumpling_family()
    (close, change) = (closing(ann, id), reporting(cy, id, [250, 900]))
    statuses = simulate(only: [], () => tasks.map_index(2, i => {
      if i == 0 { ann.post_call(close).status() } else { cy.post_call(change).status() }
    }))

    expect statuses.count(status => status == 200) == 1
    expect ann.send(Server.recipes.summary(id)).is_closed == (chosen_name(ann, id) == "Cy")
  })
}

test "an ingredient that's removed just as a cook uses it ends up in both places or neither"
    with scenarios {
  play(() => {
    ann = joined("Ann")
    id = start_dumplings(ann)
    bo = invited(ann, id, "Bo")
    (remove, use) = (Server.ingredients.remove(id, "Water"), reporting(bo, id, [500, 200]))
    statuses = simulate(only: [], () => tasks.map_index(2, i => {
      if i == 0 { ann.post_call(remove).status() } else { bo.post_call(use).status() }
    }))

    drift = ann.send(Server.drift.of_recipe(id))
    expect statuses.count(status => status == 200) == 1 and statuses.all(status => status < 500)
    expect drift.ingredients.any(name => name == "Water") == (drift.chosen_id is not none)
  })
}

test "of putting back and a change that it clashes with, at once, exactly one is saved"
    with scenarios {
  clash = each("a new version", "the list", "the closing")
  play(() => {
    ann = joined("Ann")
    id = start_dumplings(ann)
    bo = invited(ann, id, "Bo")
    report(bo, id, [500, 200])
    report(ann, id, [500])
    withdraw_version(bo, id)
    (press, saving, close) = (putting_back(bo, id), reporting(bo, id, [300]), closing(ann, id))
    statuses = simulate(only: [], () => tasks.map_index(2, i => match (i, clash) {
      (0, _) => bo.post_call(press).status()
      (_, "a new version") => bo.post_call(saving).status()
      (_, "the list") => ann.post_call(Server.ingredients.remove(id, "Water")).status()
      else => ann.post_call(close).status()
    }))

    is_back = report_of(bo, id).amounts[1].grams == 200
    expect statuses.count(status => status == 200) == 1 and statuses.all(status => status < 500)
    expect is_back == (statuses[0] == 200)
    expect has_withdrawal(bo, id) == (not is_back and clash != "a new version")
  })
}

test "an edit from one device doesn't overwrite another's until the cook says so"
    with scenarios, test_tabs {
  play(() => {
    Kitchen { id, bo, .. } = dumpling_family()
    (laptop, phone) =
      (bo.open_tab("/recipes/{id}/mine"), bo.open_tab("/recipes/{id}/mine", browser: "phone"))
    laptop.type("Water", "900")
    phone.type("Water", "800")
    laptop.click("Save my version")
    phone.click("Save my version")
    expect report_of(bo, id).amounts[1].grams == 900

    phone.click("Keep mine")
    phone.click("Save my version")
    expect report_of(bo, id).amounts[1].grams == 800
  })
}

test "a recipe is started once, whatever the network does" with scenarios, test_tabs {
  play(() => {
    ann = joined("Ann")
    tab = ann.open_tab("/start")
    fill_in_start_form(tab)
    tab.set_network(each(:lost_request(1), :lost_reply(1), :repeat(5s)))
    tab.click("Start the recipe")
    wait(45s)

    started = ann.send(Server.recipes.mine())
    expect started.size == 1 and tab.address() == "/recipes/{started[0].id}"
  })
}

test "a version and its teacher are saved together, even if the server crashes or its disk fails"
    with scenarios {
  play(() => {
    ann = joined("Ann")
    id = start_dumplings(ann)
    (same_call, saving) =
      (ann.with_header("idempotency-key", "first"), reporting(ann, id, [500, 200], grandma_id))
    _ = simulate(() => same_call.post_call(saving))

    mine = ann.send(Server.versions.mine(id))
    expect mine.is_reported == (mine.report.teacher_id == grandma_id)
    expect same_call.send(saving).teacher_id == grandma_id
  })
}

test "a version is either in the tree or kept, even if the server crashes or its disk fails"
    with scenarios {
  play(() => {
    ann = joined("Ann")
    id = start_dumplings(ann)
    report(ann, id, [500, 200])
    as_reported = report_of(ann, id)
    if each(true, false) {
      _ = simulate(() => ann.post_call(Server.versions.withdraw(id, Seen.of(as_reported))))
    } else {
      withdraw_version(ann, id)
      press = putting_back(ann, id)
      _ = simulate(() => ann.post_call(press))
    }

    if has_withdrawal(ann, id) { ann.send(putting_back(ann, id)) }
    expect report_of(ann, id) == as_reported
  })
}

test "the tree, the choice and the closing all last through a restart" with scenarios {
  play(() => {
    Kitchen { id, ann, bo, .. } = dumpling_family()
    ann.send(closing(ann, id))
    before = bo.send(Server.drift.of_recipe(id))
    kill()
    start([])
    expect bo.send(Server.drift.of_recipe(id)) == before
    expect bo.send(Server.recipes.summary(id)).is_closed
  })
}

test "the most lopsided amounts that anyone can enter are shown in full" with scenarios, test_tabs {
  play(() => {
    ann = joined("Ann")
    details = Details { ..dumplings(), batch: 100_000 }
    id = ann.send(starting(details, ["Flour", "Water"], "Flour"))
    report(ann, id, [0.1, 100_000])
    report(invited(ann, id, "Bo"), id, [100_000, 0.1], relative_named(ann, id, "Ann").id)

    tab = ann.open_tab("/recipes/{id}")
    expect tab.texts(css(".change")) == ["Water −99,999,999,999.9 g"]
    tab.click("Bo's version")
    expect tab.texts(css(".gaps li > :last-child")) == ["99,999,999,999.9 g", "99,999,999,999.9 g"]
  })
}

// ## Forms that are left half done

// Add each form here that's a screen's own, and not a dialog's.
type Form = new_recipe | first_version | changed_version | details | guests | offer
type Interruption = reload | back | link | closed_tab

test "a form that's interrupted comes back with all that was entered, and can then be saved"
    with scenarios, test_tabs {
  set_time_limit(2m)
  (form, interruption) = (each(Form.all), each(Interruption.all))
  play(() => {
    ann = joined("Ann")
    id = start_dumplings(ann)
    if form == :changed_version { report(ann, id, [500, 200, 30, 4]) }
    if form == :offer { plan_for(ann, id, 40) }

    tab = ann.open_tab("/")
    go_to(form, tab)
    fill_in(form, tab)
    wait(2s)
    resumed = interrupt(interruption, form, tab, ann)
    wait(2s)
    save_and_read_back(form, resumed, ann, id)
  })
}

test "nothing that was half done is left after withdrawing or signing out"
    with scenarios, test_tabs {
  play(() => {
    ann = joined("Ann")
    id = start_dumplings(ann)
    report(ann, id, [500, 200])
    tab = ann.open_tab("/recipes/{id}/mine")
    tab.type(story_field, "Cold hands.")
    if each(true, false) {
      tab.click("Withdraw my version")
      tab.click("Withdraw")
    } else {
      tab.click("Menu for Ann")
      tab.click("Sign out")
      sign_in_by_form(tab, "Ann", "a-password")
    }

    tab.visit("/recipes/{id}/mine")
    wait(2s)
    expect tab.value(story_field) == ""
    expect not tab.screen().contains("Cold hands.")
  })
}

// This starts from the list of recipes.
fn go_to(form: Form, tab: BrowserTab) {
  if form != :new_recipe { tab.click(css(".recipe-card")) }
  tab.click(match form {
    :new_recipe => "Start a recipe"
    :first_version => "Report my version"
    :changed_version => "Edit my version"
    :details => "Settings"
    :guests | :offer => "Party"
  })
}

fn fill_in(form: Form, tab: BrowserTab) {
  match form {
    :new_recipe => fill_in_start_form(tab, ingredients: "Egg, Flour, Quark,")
    :first_version | :changed_version => {
      tab.type("Flour", "300")
      tab.type("Water", "")
      tab.type("Butter", "20")
      tab.type("Salt", "1.5")
      tab.type(story_field, "Cold hands.")
      tab.type(servings_field, "6")
      tab.type(method_field, "Knead.\nBoil.")
      tab.click("My teacher isn't listed")
      tab.type("Name", "Rosa")
      tab.click("Add to the tree")
    }
    :details => {
      tab.type("The dish", "Pierogi")
      tab.type("Whose recipe was it?", "Babcia")
    }
    :guests => tab.type(guests_field, "60")
    :offer => tab.type(offer_field, "25")
  }
}

fn interrupt(how: Interruption, form: Form, tab: BrowserTab, owner: TestClient) -> BrowserTab {
  match how {
    :reload => tab.reload()
    :back => {
      tab.click("How Grandma Really Made It")
      tab.back()
    }
    :link => {
      tab.click("How Grandma Really Made It")
      go_to(form, tab)
    }
    :closed_tab => {
      address = tab.address()
      tab.close()
      return owner.open_tab(address)
    }
  }

  tab
}

fn save_and_read_back(form: Form, tab: BrowserTab, cook: TestClient, id: Str) {
  renamed = Details { ..dumplings(), dish: "Pierogi", grandma: "Babcia" }
  match form {
    :new_recipe => {
      tab.click("Start the recipe")
      started = cook.send(Server.drift.of_recipe(cook.send(Server.recipes.mine())[0].id))
      expect started.details == renamed
      expect started.ingredients == ["Egg", "Flour", "Quark"] and started.main == "Flour"
    }
    :first_version | :changed_version => {
      tab.click("Save my version")
      saved = report_of(cook, id)
      expect saved.amounts.map(line => line.grams) == [300, none, 20, 1.5]
      expect saved.method == "Knead.\nBoil." and saved.servings == 6
      expect saved.story == "Cold hands."
        and saved.teacher_id == relative_named(cook, id, "Rosa").id
    }
    :details => {
      tab.click("Save the details")
      expect cook.send(Server.recipes.summary(id)).details == renamed
    }
    :guests => {
      tab.click("Save the guests")
      expect cooking_of(cook, id).guests == 60
    }
    :offer => {
      tab.click("Offer to cook")
      expect cooking_of(cook, id).left == 15
    }
  }
}
