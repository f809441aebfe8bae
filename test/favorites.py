#!/usr/bin/env python3
"""Restores several favorites of ordinary games with the built program."""
import os
import time

from helpers import sheet
from ordinary import is_restored, save_game


# These games share enough to need the turns. Keeping to the items that each favorite has to itself
# serves 132 of them with three favorites, and 42 with five.
def test_share_restored():
    with_three = with_five = 0
    for seed in range(150):
        save_game(seed, build_count=8, items_per_kind=3)
        with_three += is_restored(3, "--off", "all")
        with_five += is_restored(5, "--off", "all")
    assert with_three >= 140 and with_five >= 131, (with_three, with_five)


# With three items of each kind, twenty favorites share too much, and are refused.
def test_twenty_favorites():
    for items_per_kind, expected in [(3, False), (8, True), (30, True)]:
        save_game(0, build_count=10_000, items_per_kind=items_per_kind)
        mod = f"mod{items_per_kind}.json"
        start = time.monotonic()
        assert is_restored(20, "--off", "all", "--write", mod) == expected
        assert time.monotonic() - start < 30
        assert os.path.exists(mod) == expected
        if expected:
            assert sheet(mod, "build19", "--off", "all") == sheet("ordinary.json", "build19")


test_share_restored()
test_twenty_favorites()
