#!/usr/bin/env python3
"""Levels 200 hikes of 10 km, whose devices are up to 8 m off, into their 10 trails."""
import random

import common
import devices

rng = random.Random(2)
errors = [rng.uniform(-8, 8) for _ in range(200)]
devices.write_hikes(errors, trails=10)
common.run("--level", "20")

assert "Network: 10 segments, 20 junctions" in common.read_report()
for number, route in enumerate(common.read_routes()):
    # The first hike on each trail is its base. Rounding adds up along a chain of hikes.
    assert abs(route["height_offset_m"] + errors[number] - errors[number % 10]) < 0.3, route["name"]
