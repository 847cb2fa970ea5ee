#!/usr/bin/env python3
"""Rounds 200 hikes of 10 km to five decimals, and checks the written network."""
import json
import math

import devices


def meters(a, b):
    """Within 2 km of latitude 47, this is right to 1 part in 2,000."""
    return math.hypot((a[0] - b[0]) * 76056, (a[1] - b[1]) * 111171)


devices.write_hikes([0] * 200, trails=10)
devices.run("--decimals", "5")

features = json.load(open("map/network.geojson"))["features"]
junctions = {f["properties"]["id"]: f["geometry"]["coordinates"] for f in features if f["geometry"]["type"] == "Point"}
segments = [f for f in features if f["properties"]["kind"] == "segment"]
for segment in segments:
    line, properties = segment["geometry"]["coordinates"], segment["properties"]
    assert all(round(degrees, 5) == degrees for position in line for degrees in position[:2])
    assert all(a != b for a, b in zip(line, line[1:])), "a position is repeated"
    assert [line[0], line[-1]] == [junctions[properties["from"]], junctions[properties["to"]]]
    assert math.isclose(properties["length_m"], sum(map(meters, line, line[1:])), rel_tol=0.0005)

kilometers = sum(segment["properties"]["length_m"] for segment in segments) / 1000
assert f"Network: 10 segments, 20 junctions, {kilometers:.2f} km" in open("map/report.txt").read()
