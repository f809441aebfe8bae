#!/usr/bin/env python3
"""Restores several favorites of ordinary games with the built program."""
import json
import os
import random
import re
import subprocess
import time

STATS = "might agility vigor wit health mana attack dodge defense".split()
SLOTS = "weapon shield head body left_ring right_ring amulet feet".split()
REFUSAL = rf"bonuses: build\d+: found no item changes that restore .*({'|'.join(STATS)}).*\n"


def kind_of(slot):
    return slot.split("_")[-1]


def make_effect(rng):
    return {
        "stat": rng.choice(STATS),
        "kind": rng.choice(["flat", "percent"]),
        "amount": rng.randint(-10, 40),
        "when": rng.choices(["always", "day", "night", "wounded"], [55, 15, 15, 15])[0],
    }


def save_game(seed, build_count, items_per_kind):
    rng = random.Random(seed)
    items = [
        {
            "name": f"{kind}{n}",
            "kind": kind,
            "effects": [make_effect(rng) for _ in range(rng.randint(0, 3))],
        }
        for kind in sorted({kind_of(slot) for slot in SLOTS})
        for n in range(items_per_kind)
    ]
    builds = [
        {
            "name": f"build{n}",
            "level": 1,
            "base": {stat: rng.randint(10, 100) for stat in STATS[:4]},
            "wears": {
                slot: f"{kind_of(slot)}{rng.randrange(items_per_kind)}"
                for slot in SLOTS
                if rng.random() < 0.75
            },
        }
        for n in range(build_count)
    ]
    with open("ordinary.json", "w") as file:
        json.dump({"items": items, "builds": builds}, file)


def is_restored(favorite_count, *options, seconds=None):
    favorites = [f"build{n}" for n in range(favorite_count)]
    command = [os.environ["PROGRAM"], "restore", "ordinary.json", *favorites, *options]
    result = subprocess.run(command, capture_output=True, text=True, timeout=seconds)
    if result.returncode == 0:
        assert result.stdout.count("\nRechecked: all of ") == favorite_count, result
        return True

    assert (result.returncode, result.stdout) == (1, ""), result
    assert re.fullmatch(REFUSAL, result.stderr), result
    return False


def sheet(*arguments):
    command = [os.environ["PROGRAM"], "sheet", *arguments]
    result = subprocess.run(command, check=True, capture_output=True, text=True)
    return result.stdout.splitlines()[1:10]


# These games share as much as the owner's: keeping to the items that each favorite has to itself
# serves 132 of them with three favorites, and 42 with five.
def test_share_restored():
    with_three = with_five = 0
    for seed in range(150):
        save_game(seed, build_count=8, items_per_kind=3)
        with_three += is_restored(3, "--off", "all")
        with_five += is_restored(5, "--off", "all")
    assert with_three >= 140 and with_five >= 131, (with_three, with_five)


# With three items of each kind, twenty favorites share too much, and are refused.
def test_twenty_favorites():
    for items_per_kind, expected in [(3, False), (8, True), (30, True)]:
        save_game(0, build_count=10_000, items_per_kind=items_per_kind)
        mod = f"mod{items_per_kind}.json"
        start = time.monotonic()
        assert is_restored(20, "--off", "all", "--write", mod) == expected
        assert time.monotonic() - start < 30
        assert os.path.exists(mod) == expected
        if expected:
            assert sheet(mod, "build19", "--off", "all") == sheet("ordinary.json", "build19")


if __name__ == "__main__":
    test_share_restored()
    test_twenty_favorites()
