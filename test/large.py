#!/usr/bin/env python3
"""Runs each command of the built program on a large game, in which every slot holds a full item.

It also makes the printed changes in the game file, as a modder would, and checks what they do.
"""
import random
import re

from helpers import KINDS, SLOTS, STATS, attempt, kind_of, run, save, sheet

rng = random.Random(1)


def make_effect():
    return {
        "stat": rng.choice(STATS),
        "kind": rng.choice(["flat", "percent"]),
        "amount": rng.randint(-999, 999),
        "group": rng.choice([None, None, "aura"]),
    }


def make_game(build_count, items_per_kind):
    items = [
        {"name": f"{kind}{n}", "kind": kind, "effects": [make_effect() for _ in range(8)]}
        for kind in KINDS
        for n in range(items_per_kind)
    ]
    builds = [
        {
            "name": f"build{n}",
            "level": 1,
            "base": {stat: rng.randrange(256) for stat in STATS[:4]},
            "wears": {slot: f"{kind_of(slot)}{rng.randrange(items_per_kind)}" for slot in SLOTS},
        }
        for n in range(build_count)
    ]
    return {"items": items, "builds": builds}


def names_in(report):
    return set(re.findall(r"build\d+", report))


# Returns each row of the table once for each state that its heading covers.
def differences(report):
    rows = set()
    for line in report.splitlines():
        if heading := re.fullmatch(r"(\w+)(.*) old +fixed +adjusted", line):
            name, label = heading.groups()
            times = re.findall("day|night", label) or ["day", "night"]
            wounds = re.findall("unhurt|wounded", label) or ["unhurt", "wounded"]
        elif row := re.fullmatch(r"  (\w+) .* \(([-+]\d+)\)", line):
            rows |= {(name, time, wound, row[1], int(row[2])) for time in times for wound in wounds}
    return rows


def test_largest():
    save("large.json", make_game(build_count=10_000, items_per_kind=200))
    assert run("survey", "large.json").count("  build") == 10_000
    assert len(run("compare", "large.json", "build9999").splitlines()) == 10
    assert "Rechecked" in run("restore", "large.json", "build9999", "--off", "all")


# Every full item has conditional effects. build0 wears three empty items and no wounded effect, so
# it has to be restored.
def test_largest_with_conditions():
    game = make_game(build_count=10_000, items_per_kind=3)
    for item in game["items"]:
        item["effects"][0]["when"] = rng.choice(["day", "night"])
    for slot in ["head", "body", "feet"]:
        game["items"].append({"name": f"plain_{slot}", "kind": slot})
        game["builds"][0]["wears"][slot] = f"plain_{slot}"
    for item in game["items"]:
        if "effects" in item and item["name"] not in game["builds"][0]["wears"].values():
            item["effects"][1]["when"] = "wounded"

    save("states.json", game)
    assert run("survey", "states.json").count("  build") == 10_000
    assert "build0 (night) " in run("compare", "states.json", "build0")
    report = run("restore", "states.json", "build0", "--off", "all")
    assert "match the old module in every state." in report
    assert report.count(" (night, wounded) ") > 1_000

    shorter = run("restore", "states.json", "build0", "--off", "all", "--min-diff", "500")
    every_row, shown = differences(report), differences(shorter)
    assert shown == {row for row in every_row if abs(row[-1]) >= 500}
    assert 0 < len(shown) < len(every_row)
    assert names_in(shorter) == names_in(report)


def test_printed_changes():
    game = make_game(build_count=30, items_per_kind=20)
    save("before.json", game)
    report = run("restore", "before.json", "build1", "--off", "all")

    items = {item["name"]: item for item in game["items"]}
    for name, number, amount in re.findall(r"  (\w+) +effect (\d) .* -> ([-+]\d+)", report):
        items[name]["effects"][int(number) - 1]["amount"] = int(amount)
    save("after.json", game)
    assert sheet("after.json", "build1", "--off", "all") == sheet("before.json", "build1")

    others = [build["name"] for build in game["builds"] if build["name"] != "build1"]
    changed = [
        name
        for name in others
        if sheet("after.json", name, "--off", "all") != sheet("before.json", name, "--off", "all")
    ]
    assert 0 < len(changed) < len(others)
    assert re.findall(r"^(\w+) +old +fixed", report, re.MULTILINE) == changed


# Its wit has to go from 188 to 220, which no whole percentage gives. It has no flat bonus to wit,
# and no room for one.
def test_impossible():
    save("full.json", make_game(build_count=30, items_per_kind=20))
    result = attempt("restore", "full.json", "build0", "--off", "all")
    assert (result.returncode, result.stdout) == (1, "")
    message = "bonuses: build0: found no item changes that restore wit"
    assert result.stderr == f"{message} in every state\n"


test_largest()
test_impossible()
test_printed_changes()
test_largest_with_conditions()
