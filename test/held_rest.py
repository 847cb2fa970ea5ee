#!/usr/bin/env python3
"""Runs the built program on rests of an hour, during which the device holds its position."""
import itertools
import json
import os
import random
import resource
import subprocess

rng = random.Random(1)
SWAYS = {"held": lambda i: 0, "flickering": lambda i: i % 2 / 1e7, "creeping": lambda i: i / 1e9}
HEIGHTS = {
    "level": lambda i: 0,
    "flickering": lambda i: i % 2 / 5,
    "leaping": lambda i: i % 2 * 3.9,
    "random": lambda i: rng.gauss(0, 0.3),
    "drifting": lambda i: i / 1000,
}


def feature(name, line):
    geometry = {"type": "LineString", "coordinates": line}
    return {"type": "Feature", "properties": {"name": name}, "geometry": geometry}


for sway, height in itertools.product(SWAYS, HEIGHTS):
    rest = [[8.004 + SWAYS[sway](i), 47, 500 + HEIGHTS[height](i)] for i in range(3600)]
    hike = feature("Lunch", [[8, 47, 500], *rest, [8.008, 47, 500]])
    bridge = feature("Bridge", [[8.004, 46.999, 510], [8.004, 47.001, 510]])
    with open("hikes.geojson", "w") as file:
        json.dump({"type": "FeatureCollection", "features": [hike, bridge]}, file)

    before = resource.getrusage(resource.RUSAGE_CHILDREN).ru_utime
    subprocess.run([os.environ["PROGRAM"], "hikes.geojson", "--out", "map"], check=True, timeout=30)
    seconds = resource.getrusage(resource.RUSAGE_CHILDREN).ru_utime - before
    print(f"{sway} position, {height} height: {seconds:.2f} s")
    assert seconds < 3

    features = json.load(open("map/network.geojson"))["features"]
    walked, _ = [f for f in features if f["properties"]["kind"] == "segment"]
    assert len(walked["geometry"]["coordinates"]) <= 5
    assert abs(walked["properties"]["length_m"] - 608) < 1
