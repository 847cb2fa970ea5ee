#!/usr/bin/env python3
"""Checks that leveling at most doubles the time for 200 hikes of 10 km. Set PROGRAM to a build."""
import os
import sys
import tempfile

sys.path.insert(0, os.path.join(os.path.dirname(os.path.abspath(__file__)), "..", "test"))
import common
import devices

os.environ["PROGRAM"] = os.path.abspath(os.environ["PROGRAM"])
with tempfile.TemporaryDirectory() as folder:
    os.chdir(folder)

    # The gap is so large that the network is the same either way, so leveling saves no time.
    for name, trails, limit in [
        ("no trail is shared", 200, "1000"),
        ("they all share one trail", 1, "1000"),
        ("every pair is compared and refused", 1, "1"),
    ]:
        devices.write_hikes([2 * number for number in range(200)], trails)
        plain = common.run("--height-gap", "1000")
        leveled = common.run("--height-gap", "1000", "--level", limit)
        print(f"{name}: {plain:.1f} s, and {leveled:.1f} s with leveling")
        assert leveled <= 2 * plain
