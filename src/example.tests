import test_tabs { css, open_tab }
import server/scenarios
import ./main { play }

test "a visitor can look at the example without an account" with scenarios, test_tabs {
  play(() => {
    tab = open_tab("/")
    tab.click("See an example family")
    expect tab.count(css(".cook")) == 11
    expect tab.texts(css(".verdict h2")) == ["Martin's version"]
  })
}
