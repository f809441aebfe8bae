#!/usr/bin/env python3
"""Checks that the built program exits with 3 if its output is lost, whatever it was printing."""
import json
import os
import subprocess

base = {"might": 200, "agility": 200, "vigor": 200, "wit": 200}
with open("lost.json", "w") as file:
    build = {"name": "Ann", "level": 1, "base": base, "wears": {"head": "Hat"}}
    json.dump({"items": [{"name": "Hat", "kind": "head"}], "builds": [build]}, file)

reports = [
    ["sheet", "lost.json", "Ann"],
    ["survey", "lost.json"],
    ["compare", "lost.json", "Ann"],
    ["restore", "lost.json", "Ann", "--off", "all"],
]
helps = [["--help"], ["-h"], ["help"]]
for command, *_ in reports:
    helps += [[command, "--help"], [command, "-h"], ["help", command]]


def run(arguments, stdout):
    command = [os.environ["PROGRAM"], *arguments]
    return subprocess.run(command, stdout=stdout, stderr=subprocess.PIPE, text=True)


def full_disk():
    return open("/dev/full", "w")


def closed_pipe():
    reader, writer = os.pipe()
    os.close(reader)
    return open(writer, "w")


for arguments in reports + helps:
    result = run(arguments, subprocess.PIPE)
    assert (result.returncode, result.stderr) == (0, ""), result
    assert result.stdout.endswith("\n"), result
    assert result.stdout.startswith("usage: bonuses ") == (arguments in helps), result

    for sink in [full_disk, closed_pipe]:
        with sink() as output:
            result = run(arguments, output)
        assert result.returncode == 3, (sink.__name__, result)
        assert result.stderr.startswith("bonuses: the output is incomplete: "), result

# The mod is saved before the report is printed, and stays.
with full_disk() as output:
    result = run([*reports[-1], "--write", "kept.json"], output)
assert result.returncode == 3, result
assert run(["survey", "kept.json"], subprocess.PIPE).returncode == 0
