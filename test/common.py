"""What the scripts share: writing hikes near 8°E 47°N, running the program and reading its map."""
import json
import math
import os
import resource
import subprocess

# Within 2 km of latitude 47, these meters to a degree are right to 1 part in 2,000.
METERS_EAST, METERS_NORTH = 76056, 111171


def position(east, north, height):
    return [8 + east / METERS_EAST, 47 + north / METERS_NORTH, height]


def meters(a, b):
    return math.hypot((a[0] - b[0]) * METERS_EAST, (a[1] - b[1]) * METERS_NORTH)


def feature(kind, coordinates, **properties):
    geometry = {"type": kind, "coordinates": coordinates}
    return {"type": "Feature", "properties": properties, "geometry": geometry}


def hike(name, line):
    return feature("LineString", line, name=name)


def write_input(features):
    with open("hikes.geojson", "w") as file:
        json.dump({"type": "FeatureCollection", "features": features}, file)


def run(*options, timeout=None):
    """Runs $PROGRAM on the input, and returns the processor's time in seconds."""
    command = [os.environ["PROGRAM"], "hikes.geojson", "--out", "map", *options]
    before = resource.getrusage(resource.RUSAGE_CHILDREN).ru_utime
    subprocess.run(command, check=True, timeout=timeout)
    return resource.getrusage(resource.RUSAGE_CHILDREN).ru_utime - before


def read(name):
    with open(f"map/{name}") as file:
        return file.read()


def read_features(kind):
    """Returns the properties of the network's features of one kind, each with its coordinates."""
    return [
        {**found["properties"], "coordinates": found["geometry"]["coordinates"]}
        for found in json.loads(read("network.geojson"))["features"]
        if found["properties"]["kind"] == kind
    ]


def read_routes():
    return json.loads(read("routes.json"))


def read_report():
    return read("report.txt")
