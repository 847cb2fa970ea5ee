#!/usr/bin/env python3
"""Runs the built program on an hour's recorded rest, whose heights jitter by more than the gap."""
import random

import common

rng = random.Random(1)
rest = [(200 + rng.uniform(-2, 2), rng.uniform(-2, 2), rng.uniform(97, 103)) for _ in range(3600)]
walk = [(0, 0, 100), (199, 0, 100), *rest, (201, 0, 100), (400, 0, 100)]
line = [common.position(east, north, round(up, 2)) for east, north, up in walk]

common.write_input([common.hike("Lunch", line)])
seconds = common.run(timeout=30)

report = common.read_report()
assert "1 segment, 2 junctions, 0.40 km" in report, report
assert seconds < 3, "it should take seconds at most"
assert report.endswith(" 6.0 m\n") and report.count("Lunch") == 2, "it should be listed once"
