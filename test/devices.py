"""Records a large club's hikes with devices that read high or low."""
import math
import random

import common


def write_hikes(errors, trails):
    """Writes a hike of 10 km for each error in meters. They take turns on some winding trails."""
    rng, features = random.Random(1), []
    for number, error in enumerate(errors):
        line = []
        for along in range(0, 9600, 12):
            east = along + rng.uniform(-2, 2)
            north = 100 * (number % trails) + 60 * math.sin(along / 150) + rng.uniform(-2, 2)
            height = 1000 + 50 * math.sin(along / 700) + rng.random() + error
            line.append(common.position(east, north, round(height, 1)))
        features.append(common.hike(f"H{number}", line))

    common.write_input(features)
