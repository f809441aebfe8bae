"""What the scripts share: the game's vocabulary, and ways to run the built program."""
import json
import os
import subprocess

STATS = "might agility vigor wit health mana attack dodge defense".split()
SLOTS = "weapon shield head body left_ring right_ring amulet feet".split()
KINDS = "amulet body feet head ring shield weapon".split()


def kind_of(slot):
    return slot.split("_")[-1]


def save(name, game):
    with open(name, "w") as file:
        json.dump(game, file)


def attempt(*arguments, seconds=None):
    command = [os.environ["PROGRAM"], *arguments]
    return subprocess.run(command, capture_output=True, text=True, timeout=seconds)


# Returns the report of a command that has to succeed.
def run(*arguments):
    result = attempt(*arguments)
    assert result.returncode == 0, result
    return result.stdout


# Returns the line for each statistic.
def sheet(*arguments):
    return run("sheet", *arguments).splitlines()[1:10]
