#!/usr/bin/env python3
"""Runs the built program on a large club's hikes, and checks the files that it writes."""
import math
import os
import random

import common
from common import feature, meters

HIKES, TRAILS_PER_HIKE, SIDE, TRAIL_METERS = int(os.environ.get("HIKES", 200)), 25, 16, 400
rng = random.Random(1)


def position(x, y):
    """Returns a point of a winding grid of trails in hilly country, drawn up to 3 m off."""
    east = TRAIL_METERS * x + 30 * math.sin(7 * y) + rng.uniform(-2, 2)
    north = TRAIL_METERS * y + 30 * math.sin(5 * x) + rng.uniform(-2, 2)
    height = 1000 + 40 * math.sin(x) * math.cos(y) + rng.random()
    longitude, latitude, _ = common.position(east, north, height)
    return [round(longitude, 7), round(latitude, 7), round(height, 1)]


lines, features, trails = [], [], set()
for number in range(HIKES):
    x, y = rng.randrange(SIDE), rng.randrange(SIDE)
    line = [position(x, y)]
    for _ in range(TRAILS_PER_HIKE):
        ways = [(1, 0), (-1, 0), (0, 1), (0, -1)]
        dx, dy = rng.choice([(a, b) for a, b in ways if 0 <= x + a < SIDE and 0 <= y + b < SIDE])
        trails.add((2 * x + dx, 2 * y + dy))
        parts = rng.randint(20, 50)
        line += [position(x + dx * i / parts, y + dy * i / parts) for i in range(1, parts + 1)]
        x, y = x + dx, y + dy
    lines.append(line)
    features.append(common.hike(f"Hike {number}", line))
    features += [feature("Point", point, hike=f"Hike {number}") for point in rng.sample(line, 5)]

common.write_input(features)
common.run()

routes, notes = common.read_routes(), common.read_features("note")
segments = {segment["id"]: segment for segment in common.read_features("segment")}

assert len(routes) == HIKES and len(notes) == 5 * HIKES
for line, route in zip(lines, routes):
    walked = []
    for step in route["steps"]:
        points = segments[step["segment"]]["coordinates"]
        points = points if step["direction"] == "forward" else points[::-1]
        assert not walked or walked[-1] == points[0], "a route has a gap"
        walked += points
    assert meters(walked[0], line[0]) <= 10 and meters(walked[-1], line[-1]) <= 10

assert {step["segment"] for route in routes for step in route["steps"]} == set(segments)
for note in notes:
    assert note["hike"] in segments[note["segment"]]["hikes"]
    assert note["moved_m"] <= 10

# Winding makes a trail up to 15% longer than the distance between its crossroads.
length = sum(segment["length_m"] for segment in segments.values())
assert 1 <= length / (len(trails) * TRAIL_METERS) <= 1.15, "each trail should be there once"
print(f"{len(trails)} trails became {len(segments)} segments")
