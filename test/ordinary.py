"""Saves a game of modest items as ordinary.json, and restores its first builds."""
import random
import re

from helpers import KINDS, SLOTS, STATS, attempt, kind_of, save

REFUSAL = rf"bonuses: build\d+: found no item changes that restore .*({'|'.join(STATS)}).*\n"


def make_effect(rng):
    return {
        "stat": rng.choice(STATS),
        "kind": rng.choice(["flat", "percent"]),
        "amount": rng.randint(-10, 40),
        "when": rng.choices(["always", "day", "night", "wounded"], [55, 15, 15, 15])[0],
    }


def save_game(seed, build_count, items_per_kind):
    rng = random.Random(seed)
    items = [
        {
            "name": f"{kind}{n}",
            "kind": kind,
            "effects": [make_effect(rng) for _ in range(rng.randint(0, 3))],
        }
        for kind in KINDS
        for n in range(items_per_kind)
    ]
    builds = [
        {
            "name": f"build{n}",
            "level": 1,
            "base": {stat: rng.randint(10, 100) for stat in STATS[:4]},
            "wears": {
                slot: f"{kind_of(slot)}{rng.randrange(items_per_kind)}"
                for slot in SLOTS
                if rng.random() < 0.75
            },
        }
        for n in range(build_count)
    ]
    save("ordinary.json", {"items": items, "builds": builds})


def is_restored(favorite_count, *options, seconds=None):
    favorites = [f"build{n}" for n in range(favorite_count)]
    result = attempt("restore", "ordinary.json", *favorites, *options, seconds=seconds)
    if result.returncode == 0:
        assert result.stdout.count("\nRechecked: all of ") == favorite_count, result
        return True

    assert (result.returncode, result.stdout) == (1, ""), result
    assert re.fullmatch(REFUSAL, result.stderr), result
    return False
