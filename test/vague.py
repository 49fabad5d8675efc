#!/usr/bin/env python3
"""A few alerts with vague positions mustn't stall or change the linking of all the others."""
import csv
import json
import os
import random
import subprocess
import time

from survey import simulate

CENTER = (150, 0)  # On the equator, shrinking RA and Dec keeps every alert inside its field.
EXPOSURES = 20


def link(alerts, scale, seconds=None):
    command = [os.environ["PROGRAM"], "exposures.csv", alerts, "--json", "--max-speed", str(300 * scale)]
    return json.loads(subprocess.run(command, check=True, stdout=subprocess.PIPE, timeout=seconds).stdout)


def objects(report):
    """Returns the ids in each object, leaving out the vague alerts."""
    groups = [track["detections"] for track in report["tracks"]]
    groups += [[seen for episode in flare["episodes"] for seen in episode["detections"]]
               for flare in report["flares"]]
    return sorted([seen["id"] for seen in group if not seen["id"].startswith("v")] for group in groups)


def shrink(table, scale):
    """Scales every place, size and position error in a table, about the center of the night."""
    with open(table) as file:
        rows = list(csv.DictReader(file))
    origins = {"ra": CENTER[0], "dec": CENTER[1], "width": 0, "height": 0, "pos_err": 0}
    for row in rows:
        for column in origins.keys() & row.keys():
            row[column] = origins[column] + (float(row[column]) - origins[column]) * scale
    with open(table, "w") as file:
        writer = csv.DictWriter(file, rows[0].keys())
        writer.writeheader()
        writer.writerows(rows)


def with_vague_alerts(error, scale):
    """Writes the night's alerts, and one more in each exposure. Returns the file's name."""
    rng = random.Random(error)
    with open("alerts.csv") as sharp, open("vague.csv", "w") as alerts:
        alerts.write(sharp.read())
        for index in range(EXPOSURES):
            ra, dec = (middle + rng.uniform(-0.4, 0.4) * scale for middle in CENTER)
            print(f"v{index},e{index},{ra},{dec},19,{error * scale},0.1", file=alerts)
    return "vague.csv"


def check_night(scale, errors):
    simulate(random.Random("vague"), CENTER, EXPOSURES, hours=4, movers=200, flares=200, noise=20)
    for table in ["exposures.csv", "alerts.csv"]:
        shrink(table, scale)
    started = time.monotonic()
    plain = link("alerts.csv", scale)
    allowed = 2 + 30 * (time.monotonic() - started)
    for error in errors:
        vague = link(with_vague_alerts(error, scale), scale, allowed)
        assert objects(vague) == objects(plain), (scale, error)


# Both run up to 30, the largest error that's accepted. What slows a search is an error that's large
# beside the gaps between alerts, so the second night is shrunk until 30 is the width of its field.
check_night(1, [3, 10, 30])
check_night(1 / 120, [3, 10, 30, 60, 90, 150, 300, 999, 3600])
