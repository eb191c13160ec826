import test_tabs { css }
import server/scenarios { TestClient }
import ./account { joined }
import ./drift { Kitchen, dumpling_family }
import ./ingredients
import ./main { play }
import ./recipes { start_dumplings }
import ./versions { withdraw_version }

with scenarios

pub fn relative_named(member: TestClient, id: Str, name: Str) -> Relative {
  family = member.send(Server.family.list(id))
  family.relatives.first_where(it => it.entry.name == name) else panic("they aren't in the tree")
}

pub fn add_elder(member: TestClient, id: Str, name: PersonName, teacher_id: Text?) -> Text {
  member.send(Server.family.add(id, Entry { name, teacher_id }))
}

pub fn choose_teacher(member: TestClient, id: Str, name: Str, teacher_id: Text?) {
  was = relative_named(member, id, name)
  change = Edit.of(was.entry, Entry { ..was.entry, teacher_id })
  _ = member.send(Server.family.correct(id, was.id, change))
}

pub fn rename(member: TestClient, id: Str, name: Str, new_name: PersonName) {
  was = relative_named(member, id, name)
  change = Edit.of(was.entry, Entry { ..was.entry, name: new_name })
  _ = member.send(Server.family.correct(id, was.id, change))
}

test "someone who has no account is added, corrected and erased" with test_tabs {
  play(() => {
    ann = joined("Ann")
    tab = ann.open_tab("/recipes/{start_dumplings(ann)}/family")
    tab.click("Add someone")
    tab.type("Name", "Aunt Rossa")
    tab.type("Learned from", "Oma herself")
    tab.click("Add to the tree")
    expect tab.texts(css(".person-name")) == ["Ann", "Aunt Rossa"]
    expect tab.texts(css("td.teacher")) == ["Not known", "Oma"]

    tab.click("Change Aunt Rossa")
    tab.click("Edit name or teacher")
    tab.type("Name", "Aunt Rosa")
    tab.type("Learned from", "Ann")
    tab.click("Save")
    expect tab.texts(css("td.teacher")) == ["Not known", "Ann"]

    tab.click("Change Aunt Rosa")
    tab.click("Erase from the tree")
    tab.click("Erase")
    expect tab.texts(css(".person-name")) == ["Ann"]
  })
}

test "nobody can be their own teacher, through a chain of any length" {
  play(() => {
    ann = joined("Ann")
    id = start_dumplings(ann)
    ann_id = relative_named(ann, id, "Ann").id
    bo_id = add_elder(ann, id, "Bo", ann_id)
    cy_id = add_elder(ann, id, "Cy", bo_id)
    for teacher_id in [ann_id, bo_id, cy_id] {
      expect choose_teacher(ann, id, "Ann", teacher_id) fails e and e.message == own_teacher
    }

    expect relative_named(ann, id, "Ann").entry.teacher_id is none
  })
}

test "a teacher has to be in the same tree, and stays there while they have a student" {
  play(() => {
    ann = joined("Ann")
    (id, other_id) = (start_dumplings(ann), start_dumplings(ann))
    rosa_id = add_elder(ann, id, "Rosa", grandma_id)
    expect choose_teacher(ann, other_id, "Ann", rosa_id) fails e
      and e.message == "That teacher is no longer in the tree. Choose another."

    choose_teacher(ann, id, "Ann", rosa_id)
    expect ann.send(Server.family.erase(id, rosa_id, Seen.of("Rosa"))) fails e
      and e.message == "Someone learned from Rosa, so they stay in the tree."
    expect ann.send(
      Server.family.erase(id, relative_named(ann, id, "Ann").id, Seen.of("Ann"))
    ) fails e and e.message == "Ann has joined, so they stay in the tree."
  })
}

test "a name is used once, and a tree has room for 100" {
  play(() => {
    ann = joined("Ann")
    id = start_dumplings(ann)
    expect add_elder(ann, id, " ANN", none) fails e and e.message.contains("already in the tree")
    for number in 2..=100 { _ = add_elder(ann, id, "Cousin {number}", none) }
    expect add_elder(ann, id, "Bo", none) fails e and e.message.starts_with("This tree is full.")
  })
}

test "nobody can take a name that reads just like a relative's, or list an ingredient again" {
  play(() => {
    ann = joined("Ann")
    id = start_dumplings(ann)
    _ = add_elder(ann, id, "Aunt Rosa", none)
    ann.send(Server.ingredients.add(id, "Plum jam"))

    gap = each("\u{a0}", "\t", " \u{200b}")
    expect add_elder(ann, id, "Aunt{gap}Rosa", none) fails e
      and e.message.contains("already in the tree")
    expect ann.send(Server.ingredients.add(id, "Plum{gap}jam")) fails e
      and e.message == "Plum jam is already on the list."
  })
}

test "the list says who has still to report" with test_tabs {
  play(() => {
    Kitchen { id, bo, di, .. } = dumpling_family()
    withdraw_version(di, id)
    tab = bo.open_tab("/recipes/{id}/family")
    expect tab.texts(css(".person-name")) == ["Ann", "Bo", "Cy", "Di", "Rosa"]
    expect tab.texts(css("td.teacher")) == ["Oma", "Rosa", "Bo", "Not known", "Ann"]
    expect tab.texts(css("td.version")) == ["Reported", "Reported", "Reported", "Not yet", "None"]
    expect tab.count(css("tbody button")) == 1 and tab.is_visible("Change Bo")
  })
}
