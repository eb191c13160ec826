import test_tabs { BrowserTab, css, open_tab }
import server/scenarios
import ./helpers/accounts { join_by_form }
import ./helpers/screens { card_on, fill_in_start_form, guests_field, servings_field }
import ./main { play }

test "a visitor can look at the example without an account" with scenarios, test_tabs {
  play(() => {
    tab = open_tab("/")
    tab.click("See an example family")
    expect tab.count(css(".cook")) == 11
    expect tab.texts(css(".verdict h2")) == ["Martin's version"]
  })
}

// Reports a row of README.md's table. The tab has to be showing the form.
fn report_by_form(tab: BrowserTab, row: [Str]) {
  for i, field in ["Flour", "Water", "Salt", servings_field] { tab.type(field, row[i]) }
  tab.click("Save my version")
}

fn sign_out(tab: BrowserTab, name: Str) {
  tab.click("Menu for {name}")
  tab.click("Sign out")
}

test "the steps in README.md lead to the card that it shows" with scenarios, test_tabs {
  play(() => {
    tab = open_tab("/")
    tab.click("Create an account")
    join_by_form(tab, "Ann")
    tab.click("Start a recipe")
    fill_in_start_form(tab, dish: "Dumplings", grandma: "Oma", ingredients: "Flour, Water, Salt,")
    tab.click("Start the recipe")
    tab.click("Report my version")
    report_by_form(tab, ["500", "200", "5", "4"])
    tab.click("Party")
    tab.type(guests_field, "40")
    tab.click("Save the guests")
    tab.click("Family")
    tab.click("Copy link")
    link = "/join/{tab.copied()?.cut_text("/join/").1 else panic("no link was copied")}"

    for (before, name, row) in [
      ("Ann", "Bo", ["1000", "500", "15", "6"]),
      ("Bo", "Cy", ["300", "180", "", "2"]),
    ] {
      sign_out(tab, before)
      tab.visit(link)
      join_by_form(tab, name)
      tab.click("Join the family")
      report_by_form(tab, row)
    }

    tab.click("Compare")
    expect tab.texts(css("tbody .link")) == ["Bo", "Ann", "Cy"]
    expect tab.texts(css(".total")) == ["110 g", "157.5 g", "162.5 g"]
    tab.click("Party")
    expect tab.texts(css(".index-card h2, .byline")) == ["Dumplings", "in Bo's version"]
    expect card_on(tab) == ["For 40 guests", "6,666.7 g", "3,333.3 g", "100 g"]
  })
}
