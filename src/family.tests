import test_tabs { BrowserTab, css, open_tab }
import server/scenarios
import ./drift
import ./helpers/accounts { joined }
import ./helpers/actions {
  add_elder, choose_teacher, code_of, relative_named, start_dumplings, starting, withdraw_version,
}
import ./helpers/families { Kitchen, dumpling_family, party_family }
import ./helpers/screens { fill_in_start_form }
import ./ingredients
import ./main { play }
import ./recipes

with scenarios

test "someone who has no account is added, corrected and erased" with test_tabs {
  play(() => {
    ann = joined("Ann")
    tab = ann.open_tab("/recipes/{start_dumplings(ann)}/family")
    tab.click("Add someone")
    tab.type("Name", "Aunt Rossa")
    tab.type("Learned from", "Oma herself")
    tab.click("Add to the tree")
    expect tab.texts(css(".person-name")) == ["Ann", "Aunt Rossa"]
    expect tab.texts(css("td.teacher")) == ["Not known", "Oma"]

    tab.click("Change Aunt Rossa")
    tab.click("Edit name or teacher")
    tab.type("Name", "Aunt Rosa")
    tab.type("Learned from", "Ann")
    tab.click("Save")
    expect tab.texts(css("td.teacher")) == ["Not known", "Ann"]

    tab.click("Change Aunt Rosa")
    tab.click("Erase from the tree")
    tab.click("Erase")
    expect tab.texts(css(".person-name")) == ["Ann"]
  })
}

test "editing someone marks their students, and leaves nothing behind in the form for adding"
    with test_tabs {
  play(() => {
    Kitchen { id, ann, bo, cy, .. } = party_family()
    choose_teacher(bo, id, "Bo", add_elder(ann, id, "Rosa", none))
    choose_teacher(cy, id, "Cy", relative_named(cy, id, "Bo").id)
    (tab, teachers) = (ann.open_tab("/recipes/{id}/family"), css("dialog option"))
    always: List<Text> = ["Not known, or self-taught", "Oma herself"]

    tab.click("Change Rosa")
    tab.click("Edit name or teacher")
    expect tab.texts(teachers) == always + ["Ann", "Bo (a student)", "Cy (a student)", "Di"]
    expect tab.texts(css("dialog option:disabled")) == ["Bo (a student)", "Cy (a student)"]
    tab.type("Name", "bo")
    tab.click("Save")
    expect tab.texts(css(".field-error"))
      == ["Someone called bo is already in the tree. Add a surname or a nickname."]

    tab.click("Cancel")
    tab.click("Add someone")
    expect tab.value("Name") == "" and tab.count(css("dialog option:disabled")) == 0
    expect tab.texts(teachers) == always + ["Ann", "Bo", "Cy", "Di", "Rosa"]
  })
}

test "nobody can be their own teacher, through a chain of any length" {
  play(() => {
    ann = joined("Ann")
    id = start_dumplings(ann)
    ann_id = relative_named(ann, id, "Ann").id
    bo_id = add_elder(ann, id, "Bo", ann_id)
    cy_id = add_elder(ann, id, "Cy", bo_id)
    for teacher_id in [ann_id, bo_id, cy_id] {
      expect choose_teacher(ann, id, "Ann", teacher_id) fails e and e.message == own_teacher
    }

    expect relative_named(ann, id, "Ann").entry.teacher_id is none
  })
}

test "a teacher has to be in the same tree, and stays there while they have a student" {
  play(() => {
    ann = joined("Ann")
    (id, other_id) = (start_dumplings(ann), start_dumplings(ann))
    rosa_id = add_elder(ann, id, "Rosa", grandma_id)
    expect choose_teacher(ann, other_id, "Ann", rosa_id) fails e
      and e.message == "That teacher is no longer in the tree. Choose another."

    choose_teacher(ann, id, "Ann", rosa_id)
    expect ann.send(Server.family.erase(id, rosa_id, Seen.of("Rosa"))) fails e
      and e.message == "Someone learned from Rosa, so they stay in the tree."
    expect ann.send(
      Server.family.erase(id, relative_named(ann, id, "Ann").id, Seen.of("Ann"))
    ) fails e and e.message == "Ann has joined, so they stay in the tree."
  })
}

test "a name is used once, and a tree has room for 100" {
  play(() => {
    ann = joined("Ann")
    id = start_dumplings(ann)
    expect add_elder(ann, id, " ANN", none) fails e and e.message.contains("already in the tree")
    for number in 2..=100 { _ = add_elder(ann, id, "Cousin {number}", none) }
    expect add_elder(ann, id, "Bo", none) fails e and e.message.starts_with("This tree is full.")
  })
}

test "nobody can take a name that reads just like a relative's, or list an ingredient again" {
  play(() => {
    ann = joined("Ann")
    id = start_dumplings(ann)
    _ = add_elder(ann, id, "Aunt Rosa", none)
    ann.send(Server.ingredients.add(id, "Plum jam"))

    gap = each("\u{a0}", "\t", " \u{200b}")
    expect add_elder(ann, id, "Aunt{gap}Rosa", none) fails e
      and e.message.contains("already in the tree")
    expect ann.send(Server.ingredients.add(id, "Plum{gap}jam")) fails e
      and e.message == "Plum jam is already on the list."
  })
}

test "the list says who has still to report" with test_tabs {
  play(() => {
    Kitchen { id, bo, di, .. } = dumpling_family()
    withdraw_version(di, id)
    tab = bo.open_tab("/recipes/{id}/family")
    expect tab.texts(css(".person-name")) == ["Ann", "Bo", "Cy", "Di", "Rosa"]
    expect tab.texts(css("td.teacher")) == ["Oma", "Rosa", "Bo", "Not known", "Ann"]
    expect tab.texts(css("td.version")) == ["Reported", "Reported", "Reported", "Not yet", "None"]
    expect tab.count(css("tbody button")) == 1 and tab.is_visible("Change Bo")
  })
}

// ## Blank names

// Everywhere that a name is typed. Add each new one here.
table Naming     | field: Str              | message: Str {
  own_name       | "Name"                  | "Enter a name of up to 60 characters."
  account        | "Name"                  | "Enter a name of up to 60 characters."
  joining        | "Your name in the tree" | "Enter a name of up to 60 characters."
  relative       | "Name"                  | "Enter a name of up to 60 characters."
  ingredient     | "Another ingredient"    | "Name the ingredient, in up to 40 characters."
  request        | "Ingredient"            | "Name the ingredient, in up to 40 characters."
  dish           | "The dish"              | "Name the dish, in up to 80 characters."
  grandma        | "Whose recipe was it?"  | "Enter a name of up to 60 characters."
  new_dish       | "The dish"              | "Name the dish, in up to 80 characters."
  new_grandma    | "Whose recipe was it?"  | "Enter a name of up to 60 characters."
  new_ingredient | "Ingredients"           | "Name the ingredient, in up to 40 characters."
}

// Opens the form, and fills in the rest of it.
fn open_form(naming: Naming, kitchen: Kitchen) -> BrowserTab {
  Kitchen { id, ann, bo, .. } = kitchen
  tab = match naming {
    :account => open_tab("/join/{id}/{code_of(ann, id)}")
    :joining => joined("Ed").open_tab("/join/{id}/{code_of(ann, id)}")
    :own_name | :relative => bo.open_tab("/recipes/{id}/family")
    :request => bo.open_tab("/recipes/{id}/mine")
    :ingredient | :dish | :grandma => ann.open_tab("/recipes/{id}/settings")
    :new_dish | :new_grandma | :new_ingredient => ann.open_tab("/start")
  }

  match naming {
    :own_name => {
      tab.click("Change Bo")
      tab.click("Edit name or teacher")
    }
    :account => {
      tab.type("Email", "ed@example.com")
      tab.type("Password", "a-password")
    }
    :relative => tab.click("Add someone")
    :request => tab.click("An ingredient is missing")
    :new_dish | :new_grandma | :new_ingredient => fill_in_start_form(tab)
    else => {}
  }

  tab
}

// Returns the messages that the form then shows.
fn give_name(naming: Naming, tab: BrowserTab, name: Str) -> List<Text> {
  if naming == :new_ingredient {
    tab.paste(naming.field, "{name},")
    tab.click("Start the recipe")
  } else {
    tab.type(naming.field, name)
    tab.press_in(naming.field, "enter")
  }

  tab.texts(css(".field-error"))
}

test "a name that's only an invisible character is refused wherever it's typed" with test_tabs {
  set_time_limit(5m)
  naming = each(Naming.all)
  blank = if naming == :new_ingredient { "\u{ad}" } else { "\u{200b}" }
  play(() => {
    kitchen = party_family()
    before = kitchen.ann.send(Server.drift.of_recipe(kitchen.id))
    expect give_name(naming, open_form(naming, kitchen), blank) == [naming.message]
    expect kitchen.ann.send(Server.drift.of_recipe(kitchen.id)) == before
  })
}

test "a new recipe's list drops a zero-width space, as it does a plain one" with test_tabs {
  play(() => {
    kitchen = party_family()
    tab = open_form(:new_ingredient, kitchen)
    expect give_name(:new_ingredient, tab, each("\u{200b}", " ")).is_empty()
    started = kitchen.ann.send(Server.recipes.mine())[0]
    expect kitchen.ann.send(Server.drift.of_recipe(started.id)).ingredients == ["Flour", "Egg"]

    sent_anyway = starting(started.details, ["Flour", "\u{200b}"], "Flour")
    expect kitchen.ann.send(sent_anyway) fails e and e.message == Naming.new_ingredient.message
  })
}

test "a name of spaces and invisible characters is refused, but one may have them too"
    with test_tabs {
  play(() => {
    kitchen = party_family()
    tab = open_form(:own_name, kitchen)
    for blank in ["\u{200b}", " \u{ad}\u{2060}"] {
      expect give_name(:own_name, tab, blank) == ["Enter a name of up to 60 characters."]
      expect relative_named(kitchen.bo, kitchen.id, "Bo").is_me
    }

    expect give_name(:own_name, tab, "Bo\u{200b}").is_empty()
    expect relative_named(kitchen.bo, kitchen.id, "Bo\u{200b}").is_me
  })
}
