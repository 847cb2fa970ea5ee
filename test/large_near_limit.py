#!/usr/bin/env python3
"""Rounds 200 hikes of 10 km, which are nearly a tolerance apart here and there."""
import os
import re

import common
import devices


def summary(*options):
    """Returns the number of segments and the size of the download."""
    common.run("--tolerance", "5", *options)
    segments = re.search(r"Network: ([\d,]+) segment", common.read_report())[1]
    return int(segments.replace(",", "")), os.path.getsize("map/network.geojson")


devices.write_hikes([0] * 200, trails=10)
(segments, size), (rounded_segments, rounded_size) = summary(), summary("--decimals", "5")
print(f"{segments} segments and {size} bytes became {rounded_segments} and {rounded_size}")
assert segments == 10 and rounded_segments <= 30, "only a few places should be split"
assert rounded_size < size
