#!/usr/bin/env python3
"""Measures where Chromium draws each letter of Hebrew and Arabic names, and of what's round them."""
from built_server import serving, sign_up
from chromium import open_tab

# Each character of a node that's drawn, with where it is.
LETTERS = r"""node => {
    const walker = document.createTreeWalker(node, NodeFilter.SHOW_TEXT), letters = []
    while (walker.nextNode()) {
        for (const found of walker.currentNode.data.matchAll(/[^\s\p{Default_Ignorable_Code_Point}]/gu)) {
            const range = new Range()
            range.setStart(walker.currentNode, found.index)
            range.setEnd(walker.currentNode, found.index + found[0].length)
            const box = [...range.getClientRects()].find(it => it.width > 0)
            if (box) letters.push({letter: found[0], x: box.x + box.width / 2, y: box.y})
        }
    }
    return letters
}"""


def expect_drawn(tab, selector, *parts):
    """`parts` are what the line has, from left to right, with no spaces."""
    letters = tab.run(f"selector => ({LETTERS})(document.querySelector(selector))", selector)
    drawn = "".join(it["letter"] for it in sorted(letters, key=lambda it: it["x"]))
    assert drawn == "".join(parts), f"{selector} is drawn as {list(drawn)}"


def leftward(name):
    return name[::-1]


class Family:
    """Ann organizes it, and has set 40 guests. Bo's version is chosen, and Di has none."""

    def __init__(self, accounts, dish, grandma, names, ingredients):
        self.ann, self.bo, self.cy, self.di = accounts
        new_recipe = {"details": {"dish": dish, "grandma": grandma}, "ingredients": ingredients}
        self.id = self.ann.call("recipes/start", new_recipe=new_recipe | {"main": ingredients[0]})
        self.path = f"/recipes/{self.id}"
        self.code = self.ann.call("invitations/code", id=self.id)
        for account, name in zip(accounts[1:], names):
            account.call("invitations/accept", id=self.id, code=self.code, name=name)
        self.report(self.ann, [500, 200, 5], servings=4)
        self.report(self.bo, [1000, 500, 15], servings=6)
        self.report(self.cy, [300, 180], servings=2)
        self.ann.call("cooking/set_guests", id=self.id, change={"was": None, "now": 40})

    def place_of(self, cook):
        return next(it for it in cook.call("family/list", id=self.id)["relatives"] if it["is_me"])

    def add(self, name, teacher_id):
        return self.ann.call("family/add", id=self.id, entry={"name": name, "teacher_id": teacher_id})

    def report(self, cook, grams=(), **changes):
        was = cook.call("versions/mine", id=self.id)["report"]
        if grams:
            changes["amounts"] = [line | {"grams": it} for line, it in zip(was["amounts"], grams)]
        cook.call("versions/save", id=self.id, change={"was": was, "now": was | changes})


def check_handing_down(tab, accounts, names, shapes):
    grandma, teacher, cook = names
    family = Family(accounts, "Dumplings", grandma, [cook, "Cy", "Di"], ["Flour", "Water", "Salt"])
    family.report(family.bo, teacher_id=family.add(teacher, "grandma"))
    line = "→".join(shapes)

    tab.visit(family.ann, f"{family.path}/party", ".handed-down")
    for media in ["print", "screen"]:
        tab.send("Emulation.setEmulatedMedia", media=media)
        expect_drawn(tab, ".handed-down span", line)

    tab.visit(family.ann, family.path, ".tree")
    tab.click(".cook.chosen button")
    tab.wait_for(".version-sheet hgroup p")
    expect_drawn(tab, ".version-sheet hgroup p", line)

    saved = family.ann.call("family/list", id=family.id)
    assert saved["grandma"] == grandma
    assert [it["entry"]["name"] for it in saved["relatives"]][1:] == [cook, "Cy", "Di", teacher]


def check_marks(tab, accounts):
    family = Family(accounts, "Dumplings", "Oma", ["Bo", "Cy", "Di"], ["Flour", "מים", "Salt"])
    family.report(family.bo, teacher_id=family.place_of(family.ann)["id"])
    tab.visit(family.ann, family.path, ".tree")
    expect_drawn(tab, ".change", leftward("מים"), "+50g")
    expect_drawn(tab, ".baseline > span", leftward("מים"), "200g")


with open_tab() as tab, serving() as log_path:
    accounts = sign_up(log_path, ["ann", "bo", "cy", "di"])
    for names in [["סבתא", "רחל", "דוד"], ["جدتي", "ليلى", "سمير"]]:
        check_handing_down(tab, accounts, names, map(leftward, names))
    check_marks(tab, accounts)
