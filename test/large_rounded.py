#!/usr/bin/env python3
"""Rounds 200 hikes of 10 km to five decimals, and checks the written network."""
import math

import common
import devices

devices.write_hikes([0] * 200, trails=10)
common.run("--decimals", "5")

junctions = {junction["id"]: junction["coordinates"] for junction in common.read_features("junction")}
segments = common.read_features("segment")
for segment in segments:
    line = segment["coordinates"]
    assert all(round(degrees, 5) == degrees for position in line for degrees in position[:2])
    assert all(a != b for a, b in zip(line, line[1:])), "a position is repeated"
    assert [line[0], line[-1]] == [junctions[segment["from"]], junctions[segment["to"]]]
    assert math.isclose(segment["length_m"], sum(map(common.meters, line, line[1:])), rel_tol=0.0005)

kilometers = sum(segment["length_m"] for segment in segments) / 1000
assert f"Network: 10 segments, 20 junctions, {kilometers:.2f} km" in common.read_report()
