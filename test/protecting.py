#!/usr/bin/env python3
"""Restores three favorites with the built program, and protects every other build."""
from ordinary import is_restored, save_game


def is_restored_for_all(seed, build_count, items_per_kind, *options):
    save_game(seed, build_count, items_per_kind)
    protect = [f"--protect=build{n}" for n in range(3, build_count)]
    return is_restored(3, *options, *protect, seconds=60)


# The turns start again most often where each item has a few wearers, but not quite few enough.
def test_protecting_everyone():
    assert not is_restored_for_all(2, 10_000, 2_000, "--off", "all")
    assert not is_restored_for_all(2, 10_000, 2_000, "--off", "all", "--as-saved")
    assert not is_restored_for_all(0, 10_000, 1_000, "--off", "rounding")
    for items_per_kind in [1, 30, 300, 1_000, 1_500, 2_500, 3_000, 20_000]:
        restored = is_restored_for_all(0, 10_000, items_per_kind, "--off", "all")
        assert restored == (items_per_kind >= 2_500), items_per_kind


# These are restored only after the turns have started again from 46 to 223 times.
def test_not_giving_up():
    for seed in [32, 45, 51, 69]:
        assert is_restored_for_all(seed, 500, 110, "--off", "all"), seed


test_protecting_everyone()
test_not_giving_up()
