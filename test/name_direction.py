#!/usr/bin/env python3
"""Measures where Chromium draws each letter of Hebrew and Arabic names, and of what's round them."""
import itertools
import json
import re
import urllib.error

from built_server import serving, sign_up
from chromium import open_tab

# Each character of a node that's drawn, with where it is, and which piece of text it's in.
LETTERS = r"""node => {
    const walker = document.createTreeWalker(node, NodeFilter.SHOW_TEXT), letters = []
    for (let piece = 0; walker.nextNode(); piece++) {
        for (const found of walker.currentNode.data.matchAll(/[^\s\p{Default_Ignorable_Code_Point}]/gu)) {
            const range = new Range()
            range.setStart(walker.currentNode, found.index)
            range.setEnd(walker.currentNode, found.index + found[0].length)
            const box = [...range.getClientRects()].find(it => it.width > 0)
            if (box) letters.push({letter: found[0], piece, x: box.x + box.width / 2, y: box.y})
        }
    }
    return letters
}"""


def expect_drawn(tab, selector, *parts):
    """`parts` are what the line has, from left to right, with no spaces."""
    letters = tab.run(f"selector => ({LETTERS})(document.querySelector(selector))", selector)
    drawn = "".join(it["letter"] for it in sorted(letters, key=lambda it: it["x"]))
    assert drawn == "".join(parts), f"{selector} is drawn as {list(drawn)}"


def leftward(name):
    return name[::-1]


class Family:
    """Ann organizes it, and has set 40 guests. Bo's version is chosen, and Di has none."""

    def __init__(self, accounts, dish, grandma, names, ingredients):
        self.ann, self.bo, self.cy, self.di = accounts
        new_recipe = {"details": {"dish": dish, "grandma": grandma}, "ingredients": ingredients}
        self.id = self.ann.call("recipes/start", new_recipe=new_recipe | {"main": ingredients[0]})
        self.path = f"/recipes/{self.id}"
        self.code = self.ann.call("invitations/code", id=self.id)
        for account, name in zip(accounts[1:], names):
            account.call("invitations/accept", id=self.id, code=self.code, name=name)
        self.report(self.ann, [500, 200, 5], servings=4)
        self.report(self.bo, [1000, 500, 15], servings=6)
        self.report(self.cy, [300, 180], servings=2)
        self.ann.call("cooking/set_guests", id=self.id, change={"was": None, "now": 40})

    def place_of(self, cook):
        return next(it for it in cook.call("family/list", id=self.id)["relatives"] if it["is_me"])

    def add(self, name, teacher_id):
        return self.ann.call("family/add", id=self.id, entry={"name": name, "teacher_id": teacher_id})

    def report(self, cook, grams=(), **changes):
        was = cook.call("versions/mine", id=self.id)["report"]
        if grams:
            changes["amounts"] = [line | {"grams": it} for line, it in zip(was["amounts"], grams)]
        cook.call("versions/save", id=self.id, change={"was": was, "now": was | changes})


def check_handing_down(tab, accounts, names, shapes):
    grandma, teacher, cook = names
    family = Family(accounts, "Dumplings", grandma, [cook, "Cy", "Di"], ["Flour", "Water", "Salt"])
    family.report(family.bo, teacher_id=family.add(teacher, "grandma"))
    line = "→".join(shapes)

    tab.visit(family.ann, f"{family.path}/party", ".handed-down")
    for media in ["print", "screen"]:
        tab.send("Emulation.setEmulatedMedia", media=media)
        expect_drawn(tab, ".handed-down span", line)

    tab.visit(family.ann, family.path, ".tree")
    tab.click(".cook.chosen button", "", ".version-sheet")
    expect_drawn(tab, ".version-sheet hgroup p", line)

    saved = family.ann.call("family/list", id=family.id)
    assert saved["grandma"] == grandma
    assert [it["entry"]["name"] for it in saved["relatives"]][1:] == [cook, "Cy", "Di", teacher]


def check_marks(tab, accounts):
    family = Family(accounts, "Dumplings", "Oma", ["Bo", "Cy", "Di"], ["Flour", "מים", "Salt"])
    family.report(family.bo, teacher_id=family.place_of(family.ann)["id"])
    tab.visit(family.ann, family.path, ".tree")
    expect_drawn(tab, ".change", leftward("מים"), "+50g")
    expect_drawn(tab, ".baseline > span", leftward("מים"), "200g")


# ## Every screen

# Each ends in a "!", which is drawn at its left only if the name has its own direction.
NAMES = ["כיסונים!", "סבתא!", "חנה!", "דוד!", "משה!", "לאה!", "שרה!", "רחל!", "יעל!", "קמח!", "מים!", "מלח!", "שמן!", "ביצה!"]
DISH, GRANDMA, ANN, BO, CY, DI, ED, AUNT, NIECE, FLOUR, WATER, SALT, OIL, EGG = NAMES

# What the browser draws by itself can't be measured, so this puts the same words on the page.
COPY_OUT = """refusals => {
    const all = selector => [...document.querySelectorAll(selector)]
    const texts = [document.title, ...all("option").map(it => it.text), ...all("[data-tip]").map(it => it.dataset.tip)]
    for (const text of [...texts, ...refusals]) {
        document.body.appendChild(document.createElement("p")).textContent = text
    }
}"""

FIELDS = "() => [...document.querySelectorAll('input')].map(it => [it.value, it.matches(':dir(rtl)')])"


def misdrawn(tab, refusals=()):
    """Each piece of text in which a name doesn't run leftward, or the rest doesn't run rightward."""
    on_page = tab.run(f"refusals => (({COPY_OUT})(refusals), ({LETTERS})(document.body))", refusals)
    wrong, has_name = [], False
    for _, piece in itertools.groupby(on_page, lambda it: it["piece"]):
        letters = list(piece)
        text = "".join(it["letter"] for it in letters)
        parts = [letters[it.start() : it.end()] for it in re.finditer("|".join(NAMES) + "|.", text)]
        expected = [letter for part in parts for letter in reversed(part)]
        if any(name in text for name in NAMES):
            has_name = True
            if any(abs(a["y"] - b["y"]) < 8 and a["x"] > b["x"] for a, b in itertools.pairwise(expected)):
                wrong.append(text)

    assert has_name
    return wrong + [f"a field with {value}" for value, is_rtl in tab.run(FIELDS) if value in NAMES and not is_rtl]


def refusals_with_names(family, newcomer):
    """This takes the family apart as it goes."""
    ann, bo, cy, di, found = family.ann, family.bo, family.cy, family.di, []

    def refuse(person, export, **arguments):
        try:
            person.call(export, id=family.id, **arguments)
        except urllib.error.HTTPError as refusal:
            found.append(re.search(r'"message":("(\\.|[^"\\])*")', refusal.read().decode())[1])
        else:
            raise AssertionError(f"{export} was accepted")

    def refuse_amounts(*lines):
        was = bo.call("versions/mine", id=family.id)["report"]
        amounts = [{"ingredient": name, "grams": 1} for name in lines]
        refuse(bo, "versions/save", change={"was": was, "now": was | {"amounts": amounts}})

    places = {it["entry"]["name"]: it for it in ann.call("family/list", id=family.id)["relatives"]}
    for person, name in [(ann, ANN), (ann, BO), (ann, AUNT), (bo, AUNT)]:
        refuse(person, "family/erase", person_id=places[name]["id"], seen_name=name)
    refuse(ann, "family/add", entry={"name": BO})
    refuse(bo, "cooking/cancel_offer", seen_holder=places[ANN]["holder"], seen_guests=10)
    refuse(newcomer, "invitations/accept_as", code=ann.call("invitations/code", id=family.id), seen={"id": places[BO]["id"], "name": BO})
    refuse(ann, "membership/free_name", seen_holder=places[CY]["holder"], seen_name=CY)
    for export, name in [("add", SALT), ("remove", FLOUR), ("remove", SALT), ("make_main", SALT)]:
        refuse(ann, f"ingredients/{export}", name=name)
    for lines in [[EGG], [FLOUR, FLOUR], [WATER]]:
        refuse_amounts(*lines)

    family.report(di, [1, 0, 0, 1])
    di.call("versions/withdraw", id=family.id, seen=di.call("versions/mine", id=family.id)["report"])
    for export, name in [("remove", OIL), ("make_main", WATER)]:
        ann.call(f"ingredients/{export}", id=family.id, name=name)
        refuse(di, "versions/put_back", withdrawal_id=di.call("versions/mine", id=family.id)["withdrawal_id"])
    return [json.loads(it) for it in found]


def check_every_screen(tab, accounts, newcomer):
    family = Family(accounts, DISH, GRANDMA, [BO, CY, DI], [FLOUR, WATER, SALT, OIL])
    ann, bo, cy, di, path = *accounts, family.path
    family.report(ann, teacher_id="grandma")
    family.report(bo, teacher_id=family.add(AUNT, family.place_of(ann)["id"]))
    family.report(cy, teacher_id=family.place_of(bo)["id"])
    family.report(di, [1000, 500, 15], teacher_id=family.place_of(cy)["id"])  # This ties with Bo's.
    family.add(NIECE, family.place_of(di)["id"])
    ann.call("cooking/offer", id=family.id, change={"was": None, "now": 10})
    bo.call("requests/ask", id=family.id, name=EGG)
    ann.call("membership/set_role", id=family.id, seen_holder=family.place_of(cy)["holder"], seen_role="relative", role="removed")
    alone = ann.call("recipes/start", new_recipe={"details": {"dish": DISH, "grandma": GRANDMA}, "ingredients": [FLOUR, OIL], "main": FLOUR})

    def menu(name, item):
        return [(f"[aria-label='Change {name}']", "", "[role=menuitem]"), ("[role=menuitem]", item, "dialog")]

    screens = [
        (ann, "/", ".recipe-card", []),
        (ann, "/account", "form", []),
        (ann, "/start", "form", []),
        (newcomer, f"/join/{family.id}/{ann.call('invitations/code', id=family.id)}", "form", []),
        (ann, path, ".tree", []),
        (ann, path, ".tree", [(".cook.chosen button", "", ".version-sheet")]),
        (ann, f"{path}/compare", ".spreads", []),
        (ann, f"{path}/party", ".index-card", []),
        (ann, f"{path}/party", ".index-card", [("[role=tab]", "My card", "[aria-selected=true]:last-child")]),
        (ann, f"{path}/mine", "form", []),
        (ann, f"{path}/settings", "form", []),
        (ann, f"/recipes/{alone}/settings", "form", [("button", "Delete this recipe", "dialog")]),
        (ann, f"{path}/family", "table", menu(AUNT, "Edit")),
        (ann, f"{path}/family", "table", menu(AUNT, "Erase")),
        (ann, f"{path}/family", "table", menu(BO, "Remove")),
        (ann, f"{path}/family", "table", menu(CY, "Free")),
    ]

    wrong = []
    for person, address, selector, presses in screens:
        tab.visit(person, address, selector)
        for press in presses:
            tab.click(*press)
        wrong += misdrawn(tab)

    tab.visit(ann, "/account", "form")
    wrong += misdrawn(tab, refusals_with_names(family, newcomer))
    assert not wrong, f"{len(set(wrong))} texts are drawn out of order: {sorted(set(wrong))}"


with open_tab() as tab, serving() as log_path:
    *accounts, newcomer = sign_up(log_path, [ANN, BO, CY, DI, ED])
    check_every_screen(tab, accounts, newcomer)
    for names in [["סבתא", "רחל", "דוד"], ["جدتي", "ليلى", "سمير"]]:
        check_handing_down(tab, accounts, names, map(leftward, names))

    # Stray marks of direction, as in a pasted name, reach no further than that name.
    pasted = ["\u2067סבתא", "\u2069\u202eRosa", "דוד"]
    check_handing_down(tab, accounts, pasted, map(leftward, ["סבתא", "Rosa", "דוד"]))
    check_marks(tab, accounts)
