#!/usr/bin/env python3
"""A few alerts with vague positions mustn't stall or change the linking of all the others."""
import json
import os
import random
import subprocess
import time

from survey import simulate

CENTER = (150, 20)
EXPOSURES = 20


def link(alerts, seconds=None):
    command = [os.environ["PROGRAM"], "exposures.csv", alerts, "--json"]
    return json.loads(subprocess.run(command, check=True, stdout=subprocess.PIPE, timeout=seconds).stdout)


def objects(report):
    """Returns the ids in each object, leaving out the vague alerts."""
    groups = [track["detections"] for track in report["tracks"]]
    groups += [[seen for episode in flare["episodes"] for seen in episode["detections"]]
               for flare in report["flares"]]
    return sorted([seen["id"] for seen in group if not seen["id"].startswith("v")] for group in groups)


def with_vague_alerts(error):
    """Writes the night's alerts, and one more in each exposure. Returns the file's name."""
    rng = random.Random(error)
    with open("alerts.csv") as sharp, open("vague.csv", "w") as alerts:
        alerts.write(sharp.read())
        for index in range(EXPOSURES):
            ra, dec = (middle + rng.uniform(-0.4, 0.4) for middle in CENTER)
            print(f"v{index},e{index},{ra},{dec},19,{error},0.1", file=alerts)
    return "vague.csv"


simulate(random.Random("vague"), CENTER, EXPOSURES, hours=4, movers=200, flares=200, noise=20)
started = time.monotonic()
plain = link("alerts.csv")
allowed = 2 + 30 * (time.monotonic() - started)

# These run up to the largest error that's accepted. Some tables give 999 for one that's unknown.
for error in [3, 10, 30, 60, 90, 150, 300, 999, 3600]:
    assert objects(link(with_vague_alerts(error), allowed)) == objects(plain), error
