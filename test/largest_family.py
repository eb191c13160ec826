#!/usr/bin/env python3
"""Runs the largest family that the app allows through the built server: 100 cooks in one chain,
each with 30 awkward amounts and the longest method. The answer is checked against Python's exact
fractions. Then they all offer at once to cook for 1,000 guests, they all withdraw and put back
their versions, reporting is closed and reopened, and a name in the middle of the chain is freed."""
import math
import random
import time
import urllib.error
from concurrent.futures import ThreadPoolExecutor
from fractions import Fraction

from built_server import serving, sign_up

COOKS = 100
INGREDIENTS = [f"Ingredient {number}" for number in range(30)]
BATCH = 500
STEPS = ["🥟" * 500] * 20


def report_all(cooks, versions):
    """Each cook learns from the one before. Returns the recipe's id."""
    details = {"dish": "Dumplings", "grandma": "Oma", "batch": BATCH}
    organizer = cooks[0]
    new_recipe = {"details": details, "ingredients": INGREDIENTS, "main": INGREDIENTS[0]}
    recipe = organizer.call("recipes/start", new_recipe=new_recipe)
    code = organizer.call("invitations/code", id=recipe)
    teacher = "grandma"
    for cook, tenths in zip(cooks, versions):
        if cook is not organizer:
            cook.call("invitations/accept", id=recipe, code=code, name=cook.name)
        mine = cook.call("versions/mine", id=recipe)
        amounts = [{"ingredient": name, "grams": t / 10} for name, t in zip(INGREDIENTS, tenths)]
        report = {"teacher_id": teacher, "amounts": amounts, "story": "é" * 2000}
        report |= {"method": "\n".join(STEPS), "servings": 1000}
        saved = cook.call("versions/save", id=recipe, change={"was": mine["report"], "now": report})
        cook.call("versions/save", id=recipe, change={"was": saved, "now": report})
        teacher = mine["person_id"]
    return recipe


def exact_totals(versions):
    def difference(a, b):
        return Fraction(BATCH * sum(abs(x * b[0] - y * a[0]) for x, y in zip(a, b)), a[0] * b[0])

    return [sum(difference(version, other) for other in versions) for version in versions]


def check_offers(cooks, recipe):
    """There are guests for 90 offers of 11, and then the rest offer one each."""

    def offer(cook, guests):
        try:
            return cook.call("cooking/offer", id=recipe, change={"was": None, "now": guests}) == guests
        except urllib.error.HTTPError as refusal:
            assert "10 guests are left." in refusal.read().decode()
            return False

    cooks[0].call("cooking/set_guests", id=recipe, change={"was": None, "now": 1000})
    began = time.monotonic()
    with ThreadPoolExecutor(10) as pool:
        accepted = list(pool.map(lambda cook: offer(cook, 11), cooks))
    print(f"{COOKS} offers were answered in {time.monotonic() - began:.2f} s")

    assert sum(accepted) == 90
    assert all(offer(cook, 1) for cook, has_offer in zip(cooks, accepted) if not has_offer)
    party = cooks[-1].call("cooking/of_party", id=recipe)
    assert [it["guests"] for it in party["offers"]] == [11 if it else 1 for it in accepted]
    assert party["left"] == 0


def check_putting_back(cooks, recipe):
    def withdraw(cook):
        cook.call("versions/withdraw", id=recipe, seen=cook.call("versions/mine", id=recipe)["report"])
        return cook.call("versions/mine", id=recipe)["withdrawal_id"]

    def put_back(cook, withdrawal_id):
        cook.call("versions/put_back", id=recipe, withdrawal_id=withdrawal_id)

    with ThreadPoolExecutor(10) as pool:
        withdrawals = list(pool.map(withdraw, cooks))
        assert not any(it.get("version") for it in cooks[0].call("drift/of_recipe", id=recipe)["cooks"])
        began = time.monotonic()
        list(pool.map(put_back, cooks, withdrawals))
    print(f"{COOKS} versions were put back in {time.monotonic() - began:.2f} s")


def check_closing(organizer, recipe, drift):
    version = next(it["version"] for it in drift["cooks"] if it["id"] == drift["chosen_id"])
    tenths = round(version["portions"][0]["reported"] * 10)
    common = math.gcd(tenths, version["servings"])
    seen = {part: version[part] for part in ["portions", "story", "steps", "servings"]}
    seen |= {"cook_id": drift["chosen_id"], "main": drift["main"]}
    seen["helping"] = {"main": tenths // common / 10, "servings": version["servings"] // common}

    began = time.monotonic()
    organizer.call("party/close", id=recipe, seen=seen)
    print(f"reporting was closed in {time.monotonic() - began:.2f} s")
    assert organizer.call("recipes/summary", id=recipe)["is_closed"]
    organizer.call("party/reopen", id=recipe)


def check_freeing(organizer, cook, recipe):
    mine = cook.call("versions/mine", id=recipe)
    shown = next(it for it in cook.call("family/list", id=recipe)["relatives"] if it["is_me"])
    place = {"id": recipe, "seen_holder": shown["holder"]}
    cook.call("versions/withdraw", id=recipe, seen=mine["report"])
    organizer.call("membership/set_role", **place, seen_role="relative", role="removed")
    before = organizer.call("drift/of_recipe", id=recipe)

    began = time.monotonic()
    organizer.call("membership/free_name", **place, seen_name=cook.name)
    print(f"a name was freed in {time.monotonic() - began:.2f} s")

    after = organizer.call("drift/of_recipe", id=recipe)
    assert after == before
    relatives = organizer.call("family/list", id=recipe)["relatives"]
    assert [it["id"] for it in relatives if it.get("role") is None] == [mine["person_id"]]


def check(log_path):
    draw = random.Random(100)
    versions = [
        [draw.randint(500_000, 1_000_000)] + [draw.choice([0, draw.randint(1, 1_000_000)]) for _ in INGREDIENTS[1:]]
        for _ in range(COOKS)
    ]
    cooks = sign_up(log_path, [f"cook{number}" for number in range(COOKS)])
    recipe = report_all(cooks, versions)

    began = time.monotonic()
    drift = cooks[-1].call("drift/of_recipe", id=recipe)
    print(f"{COOKS} versions were compared in {time.monotonic() - began:.2f} s")

    totals = exact_totals(versions)
    assert drift["chosen_id"] == drift["cooks"][totals.index(min(totals))]["id"]
    assert len(drift["cooks"]) == COOKS
    for cook, total in zip(drift["cooks"], totals):
        assert round(cook["version"]["total"] * 10) == int(total * 10 + Fraction(1, 2)), cook["name"]
        assert cook["version"]["rank"] == 1 + sum(other < total for other in totals), cook["name"]
        assert cook["version"]["steps"] == STEPS, cook["name"]

    check_offers(cooks, recipe)
    assert cooks[-1].call("drift/of_recipe", id=recipe) == drift
    check_putting_back(cooks, recipe)
    assert cooks[-1].call("drift/of_recipe", id=recipe) == drift
    check_closing(cooks[0], recipe, drift)
    check_freeing(cooks[0], cooks[COOKS // 2], recipe)
    assert len(cooks[0].call("cooking/of_party", id=recipe)["offers"]) == COOKS - 1


with serving() as log_path:
    check(log_path)
