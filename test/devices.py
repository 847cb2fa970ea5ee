"""Records a large club's hikes with devices that read high or low, and runs the built program."""
import json
import math
import os
import random
import resource
import subprocess


def write_hikes(errors, trails):
    """Writes a hike of 10 km for each error in meters. They take turns on some winding trails."""
    rng, features = random.Random(1), []
    for number, error in enumerate(errors):
        line = []
        for along in range(0, 9600, 12):
            east = along + rng.uniform(-2, 2)
            north = 100 * (number % trails) + 60 * math.sin(along / 150) + rng.uniform(-2, 2)
            height = 1000 + 50 * math.sin(along / 700) + rng.random() + error
            line.append([8 + east / 76056, 47 + north / 111171, round(height, 1)])
        geometry = {"type": "LineString", "coordinates": line}
        features.append({"type": "Feature", "properties": {"name": f"H{number}"}, "geometry": geometry})

    with open("hikes.geojson", "w") as file:
        json.dump({"type": "FeatureCollection", "features": features}, file)


def run(*options):
    """Returns the processor's time in seconds."""
    before = resource.getrusage(resource.RUSAGE_CHILDREN).ru_utime
    subprocess.run([os.environ["PROGRAM"], "hikes.geojson", "--out", "map", *options], check=True)
    return resource.getrusage(resource.RUSAGE_CHILDREN).ru_utime - before
