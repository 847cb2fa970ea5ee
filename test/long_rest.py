#!/usr/bin/env python3
"""Runs the built program on an hour's recorded rest, whose heights jitter by more than the gap."""
import json
import os
import random
import resource
import subprocess

rng = random.Random(1)
rest = [(200 + rng.uniform(-2, 2), rng.uniform(-2, 2), rng.uniform(97, 103)) for _ in range(3600)]
walk = [(0, 0, 100), (199, 0, 100), *rest, (201, 0, 100), (400, 0, 100)]
line = [[8 + east / 76056, 47 + north / 111171, round(up, 2)] for east, north, up in walk]

with open("hike.geojson", "w") as file:
    geometry = {"type": "LineString", "coordinates": line}
    json.dump({"type": "Feature", "properties": {"name": "Lunch"}, "geometry": geometry}, file)
subprocess.run([os.environ["PROGRAM"], "hike.geojson", "--out", "map"], check=True, timeout=30)

report = open("map/report.txt").read()
assert "1 segment, 2 junctions, 0.40 km" in report, report
assert resource.getrusage(resource.RUSAGE_CHILDREN).ru_utime < 3, "it should take seconds at most"
assert report.endswith(" 6.0 m\n") and report.count("Lunch") == 2, "it should be listed once"
