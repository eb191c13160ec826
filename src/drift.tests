import random
import test_tabs { BrowserTab, css }
import server/scenarios { becomes_true, kill, move_clock, start, wait }
import ../share/grams { Amount }
import ../share/people { grandma_id }
import ./helpers/accounts { joined }
import ./helpers/actions {
  add_elder, choose_teacher, chosen_name, invited, relative_named, report, start_dumplings,
  withdraw_version,
}
import ./helpers/families { Kitchen, dumpling_family }
import ./ingredients
import ./main { play }

with scenarios

test "the totals and the choice follow the versions as they change" {
  play(() => {
    Kitchen { id, ann, bo, cy, .. } = dumpling_family()
    drift = bo.send(Server.drift.of_recipe(id))
    expect drift.cooks.map(cook => cook.version?.total) == [243, 153, 143, 227, none]
    expect chosen_name(bo, id) == "Cy"

    withdraw_version(cy, id)
    expect chosen_name(bo, id) == "Bo"
    report(ann, id, [500, 255, 25, 5], grandma_id)
    expect chosen_name(bo, id) == "Ann"
  })
}

test "a tie goes to whoever reported first, even if they joined later or edit afterward" {
  play(() => {
    ann = joined("Ann")
    id = start_dumplings(ann)
    expect chosen_name(ann, id) is none

    bo = invited(ann, id, "Bo")
    report(bo, id, [500, 200])
    report(ann, id, [500, 300])
    report(bo, id, [500, 210])
    expect chosen_name(ann, id) == "Bo"

    withdraw_version(bo, id)
    report(bo, id, [500, 210])
    expect chosen_name(ann, id) == "Ann"
  })
}

// The proof of a tie's winner trusts ids to sort in the order that they were made.
test "a tie goes to whoever reported first, even if the server restarts with its clock set back" {
  play(() => {
    ann = joined("Ann")
    id = start_dumplings(ann)
    bo = invited(ann, id, "Bo")
    report(bo, id, [500, 200])

    kill()
    move_clock(-1h)
    start([])
    report(ann, id, [500, 300])
    expect chosen_name(ann, id) == "Bo"
  })
}

// ## The tree

fn card_of(name: Str) -> Text { ".cook:has([aria-label=\"{name}'s version\"])" }

// Whether the bar inside `selector` is this full.
fn has_width(tab: BrowserTab, selector: Str, percent: Int) -> Bool {
  tab.attribute(css("{selector} .bar > span"), "style")?.contains("{percent}%") == true
}

test "the tree hangs each cook from their teacher, and marks each change" with test_tabs {
  play(() => {
    kitchen = dumpling_family()
    tab = kitchen.bo.open_tab("/recipes/{kitchen.id}")
    expect tab.texts(css(".grandma + .branches .name")) == ["Ann", "Rosa", "Bo", "Cy"]
    expect tab.texts(css(".branch .branch .branch .branch .name")) == ["Cy"]
    expect tab.texts(css(".unknown + .branches .name")) == ["Di"]
    expect tab.texts(css(".to-center > .cook .name")) == ["Ann", "Rosa", "Bo", "Cy"]
    expect tab.texts(css(".chosen .name")) == ["Cy"]
    expect tab.texts(css(".note")) == [
      "The oldest version in this line",
      "No version reported",
      "Compared with Ann",
      "Compared with Bo",
      "The oldest version in this line",
    ]

    expect tab.texts(css("{card_of("Di")} .baseline > *")) == ["Water 260 g", "Salt 10 g"]
    expect tab.texts(css("{card_of("Bo")} .change")) == ["Water +50 g", "Drops Salt"]
    expect tab.texts(css("{card_of("Cy")} .change")) == ["Butter −20 g", "Adds Salt, 8 g"]
    expect tab.texts(css("{card_of("Bo")} .badge")) == ["You"]
    expect tab.texts(css(".verdict h2, .why")) == [
      "Cy's version",
      "Of 4 versions, it's the closest to all the others, with a total difference of 143 g.",
    ]
  })
}

test "a change that's too small to weigh is marked in words" with test_tabs {
  play(() => {
    ann = joined("Ann")
    id = start_dumplings(ann)
    report(ann, id, [10_000, 100, 100, 0])
    report(
      invited(ann, id, "Bo"),
      id,
      [10_000, 100.1, 99.9, 0.1],
      relative_named(ann, id, "Ann").id,
    )
    expect ann.open_tab("/recipes/{id}").texts(css(".change"))
      == ["Water, a touch more", "Butter, a touch less", "Adds Salt, under 0.1 g"]
  })
}

test "one ingredient can be followed down the tree" with test_tabs {
  play(() => {
    kitchen = dumpling_family()
    tab = kitchen.bo.open_tab("/recipes/{kitchen.id}")
    tab.type("What to show", "Follow Butter")
    expect tab.texts(css(".followed")) == ["50 g", "50 g", "30 g", "None"]
    expect tab.texts(css(".change")) == ["Butter −20 g"]
    expect has_width(tab, card_of("Cy"), 60)
  })
}

test "a version's sheet has its amounts, and what its total is made of" with test_tabs {
  play(() => {
    kitchen = dumpling_family()
    tab = kitchen.ann.open_tab("/recipes/{kitchen.id}")
    tab.click("Bo's version")
    expect has_width(tab, ".gaps li:first-child", 40) and tab.count(css(".story")) == 0
    expect tab.is_visible("Oma → Ann → Rosa → Bo")
    expect tab.texts(css("dialog tbody tr > :nth-child(2)"))
      == ["2,000 g", "1,000 g", "200 g", "None"]
    expect tab.texts(css("dialog tbody tr > :nth-child(3)")) == ["500 g", "250 g", "50 g", "None"]
    expect tab.texts(css(".gaps li > :first-child")) == ["Cy", "Ann", "Di", "Total difference"]
    expect tab.texts(css(".gaps li > :last-child")) == ["28 g", "55 g", "70 g", "153 g"]
  })
}

test "the screens follow the list as ingredients come and go" with test_tabs {
  play(() => {
    Kitchen { id, ann, bo, .. } = dumpling_family()
    ann.send(Server.ingredients.add(id, "Rum"))
    tab = bo.open_tab("/recipes/{id}{each("?follow=Rum", "/compare")}")
    tab.click(css("button.name, button.link", text: "Cy"))

    ann.send(Server.ingredients.remove(id, "Rum"))
    ann.send(Server.ingredients.add(id, "Egg"))
    wait(3s)
    expect tab.texts(css("dialog tbody tr > :first-child"))
      == ["Flour", "Water", "Butter", "Salt", "Egg"]
    expect tab.texts(css(".gaps li > :last-child")) == ["28 g", "42 g", "73 g", "143 g"]
  })
}

test "the tree follows the first reports as they come in, and names a tie" with test_tabs {
  play(() => {
    ann = joined("Ann")
    id = start_dumplings(ann)
    tab = ann.open_tab("/recipes/{id}")
    expect tab.screen().contains("Nobody has reported a version yet.")
      and tab.is_visible("Copy link")

    report(invited(ann, id, "Bo"), id, [500, 200], grandma_id)
    expect becomes_true(5s, () => tab.screen().contains("It's the only one so far."))
    report(ann, id, [250, 100], relative_named(ann, id, "Bo").id)
    expect becomes_true(5s, () => tab.is_visible("Just as Bo makes it"))
    expect tab.texts(css(".verdict h2")) == ["Bo's version"]
    expect tab.screen().contains("It ties with Ann's, and was reported first.")
  })
}

// ## The comparison

test "the comparison ranks the scaled versions, and shows each ingredient's range" with test_tabs {
  play(() => {
    kitchen = dumpling_family()
    tab = kitchen.di.open_tab("/recipes/{kitchen.id}")
    tab.click("Compare")
    expect tab.texts(css("thead th")) == ["Cook", "Total difference", "Water", "Butter", "Salt"]
    expect tab.texts(css("tbody .link")) == ["Cy", "Bo", "Di", "Ann"]
    expect tab.texts(css(".rank")) == ["1", "2", "3", "4"]
    expect has_width(tab, ".total.chosen", 59)
    expect tab.texts(css(".total")) == ["143 g", "153 g", "227 g", "243 g"]
    expect tab.texts(css("tbody .amount")).join(" | ")
      == "250 g | 30 g | 8 g | 250 g | 50 g | None | 260 g | None | 10 g | 200 g | 50 g | 5 g"

    expect tab.texts(css(".spreads strong")) == ["Water", "Butter", "Salt"]
    expect tab.texts(css(".range"))
      == ["From 200 g to 260 g", "Up to 50 g, used by 3 of 4", "Up to 10 g, used by 3 of 4"]
    chosen_salt = css(".spreads li:last-child .dot.chosen")
    expect tab.attribute(chosen_salt, "style")?.contains("80%") == true
    expect tab.attribute(chosen_salt, "data-tip") == "Cy: 8\u{a0}g"
    expect tab.attribute(css(".spreads li:first-child .dot.chosen"), "data-tip")
      == "Bo and Cy: 250\u{a0}g"
  })
}

test "the comparison copes with no versions, with one, and with a tie" with test_tabs {
  play(() => {
    ann = joined("Ann")
    id = start_dumplings(ann)
    tab = ann.open_tab("/recipes/{id}/compare")
    expect tab.is_visible("There's nothing to compare until someone reports a version.")

    report(invited(ann, id, "Bo"), id, [500, 0, 40])
    tab.reload()
    expect tab.texts(css(".range")) == ["Nobody uses it", "Everyone uses 40 g", "Nobody uses it"]

    report(ann, id, [500, 0, 40, 3])
    tab.reload()
    expect tab.texts(css("tbody .link")) == ["Bo", "Ann"] and tab.texts(css(".rank")) == ["1", "1"]
    expect tab.texts(css(".spreads strong")) == ["Salt", "Water", "Butter"]
  })
}

test "a pinch that scales to less than a tenth of a gram isn't called 0 g" with test_tabs {
  play(() => {
    ann = joined("Ann")
    id = start_dumplings(ann)
    report(ann, id, [2000, 0.1, 0.1, 0.1])
    report(invited(ann, id, "Bo"), id, [2000, 40, 0.1, 0])
    expect ann.open_tab("/recipes/{id}/compare").texts(css(".range"))
      == ["From under 0.1 g to 10 g", "Everyone uses under 0.1 g", "Under 0.1 g, used by 1 of 2"]
  })
}

// With 2 kg of flour, these scale to nothing, to less than a tenth of a gram, and to 10 g.
const pinches: List<Amount> = [0, 0.1, 40]

test "no screen gives an ingredient's amount, or a change to it, as 0 g" with test_tabs {
  (taught, learned) = (each(pinches), each(pinches))
  play(() => {
    ann = joined("Ann")
    id = start_dumplings(ann)
    report(ann, id, [2000, taught, 200])
    bo = invited(ann, id, "Bo")

    // Their butter differs, so that no total is 0 g.
    report(bo, id, [2000, learned, 400], relative_named(ann, id, "Ann").id)
    tab = bo.open_tab("/recipes/{id}")
    tab.click("Bo's version")
    expect not says_zero_grams(tab)
    for screen in ["", "?follow=Water", "/compare", "/party", "/mine"] {
      tab.visit("/recipes/{id}{screen}")
      expect not says_zero_grams(tab)
    }
  })
}

fn says_zero_grams(tab: BrowserTab) -> Bool {
  before_each = tab.screen().replace("\u{a0}", " ").split_text("0 g").list()
  before_each[..before_each.size - 1].any(text => text.bytes.last()?.is_digit() != true)
}

// How long before each relative their teacher was added. Most of these mean the latest, for long
// lines.
type HowFarBack = Int where 0 <= it <= 4
type Shape = List<HowFarBack> where it.size <= 14

test "everyone is drawn once, whatever the shape of the tree" (shape: Shape) with test_tabs {
  set_time_limit(2m)
  play(() => {
    ann = joined("Ann")
    id = start_dumplings(ann)
    var teachers: List<Text?> = [none, some(grandma_id)], names: List<Text> = ["Ann"]
    for number, back in shape {
      teacher_id = teachers[max(teachers.size - max(back - 1, 1), 0)]
      teachers.push(add_elder(ann, id, "Elder {number}", teacher_id))
      names.push("Elder {number}")
    }

    report(ann, id, [500, 200], teachers[teachers.size / 2])
    expect ann.open_tab("/recipes/{id}").texts(css(".cook .name")).sorted() == names.sorted()
  })
}

// Elder 1 learned from Grandma, and each of the others from the one before. `numbers` is the order
// that they're added in. Returns their names as they're drawn, from the top.
fn drawn_line(numbers: [Int]) -> List<Text> {
  ann = joined("Ann")
  id = start_dumplings(ann)
  var places = Map<Int, Text>()
  for number in numbers { places[number] = add_elder(ann, id, "Elder {number}", none) }
  for number in numbers {
    choose_teacher(ann, id, "Elder {number}", places.get(number - 1) else grandma_id)
  }

  ann.open_tab("/recipes/{id}").texts(css(".cook .name")).filter(name => name != "Ann")
}

test "a long line that was filled in from the youngest continues further down" with test_tabs {
  play(() => {
    expect drawn_line(List.filled_by(11, i => 11 - i)) == List.filled_by(11, i => "Elder {i + 1}")
  })
}

test "a teacher is drawn above their students, whoever was added first" (seed: u64) with test_tabs {
  set_time_limit(2m)
  var numbers = List.filled_by(16, i => i + 1), rng = random.new(seed)
  rng.shuffle(edit numbers)
  play(() => {
    expect drawn_line(numbers) == numbers.sorted().map(number => "Elder {number}")
  })
}

test "the deepest tree that a family can make is drawn" with test_tabs {
  set_time_limit(2m)
  play(() => {
    ann = joined("Ann")
    id = start_dumplings(ann)
    var teacher_id: Text = grandma_id
    for number in 1..100 {
      teacher_id = add_elder(ann, id, "Elder {number}", teacher_id)
    }

    report(ann, id, [500, 200], teacher_id)
    tab = ann.open_tab("/recipes/{id}")
    expect tab.count(css(".to-center")) == 100 and tab.count(css(".continued")) == 19
    expect tab.texts(css(".continued"))[0] == "Taught by Elder 5"
    expect tab.texts(css(".continued + .branches > .branch > .cook .name"))[0] == "Elder 6"

    tab.click("Edit my version")
    expect tab.value("Who taught you?") == teacher_id
  })
}
