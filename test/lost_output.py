#!/usr/bin/env python3
"""Checks that the built program exits with 3 if its output is lost."""
import os
import subprocess

with open("/dev/full", "w") as full:
    result = subprocess.run([os.environ["PROGRAM"], "--help"], stdout=full, stderr=subprocess.PIPE)
assert result.returncode == 3, result
