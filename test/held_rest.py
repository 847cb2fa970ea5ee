#!/usr/bin/env python3
"""Runs the built program on rests of an hour, during which the device holds its position."""
import itertools
import random

import common

rng = random.Random(1)
SWAYS = {"held": lambda i: 0, "flickering": lambda i: i % 2 / 1e7, "creeping": lambda i: i / 1e9}
HEIGHTS = {
    "level": lambda i: 0,
    "flickering": lambda i: i % 2 / 5,
    "leaping": lambda i: i % 2 * 3.9,
    "random": lambda i: rng.gauss(0, 0.3),
    "drifting": lambda i: i / 1000,
}

for sway, height in itertools.product(SWAYS, HEIGHTS):
    rest = [[8.004 + SWAYS[sway](i), 47, 500 + HEIGHTS[height](i)] for i in range(3600)]
    lunch = common.hike("Lunch", [[8, 47, 500], *rest, [8.008, 47, 500]])
    bridge = common.hike("Bridge", [[8.004, 46.999, 510], [8.004, 47.001, 510]])
    common.write_input([lunch, bridge])

    seconds = common.run(timeout=30)
    print(f"{sway} position, {height} height: {seconds:.2f} s")
    assert seconds < 3

    walked, _ = common.read_features("segment")
    assert len(walked["coordinates"]) <= 5
    assert abs(walked["length_m"] - 608) < 1
