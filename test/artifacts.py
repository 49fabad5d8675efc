#!/usr/bin/env python3
"""Artifacts that the survey doubts mustn't be linked, or change the objects that are real."""
import json
import math
import os
import random
import subprocess
import time

from survey import on_sky, simulate

CENTER = (150, 20)
EXPOSURES = 20


def link(alerts, *options):
    started = time.monotonic()
    command = [os.environ["PROGRAM"], "exposures.csv", alerts, "--json", *options]
    report = json.loads(subprocess.run(command, check=True, stdout=subprocess.PIPE).stdout)
    print(f"{' '.join([alerts, *options])}: {time.monotonic() - started:.1f} s")
    return report


def objects(report):
    """Returns each object's score and ids."""
    groups = [(track["score"], track["detections"]) for track in report["tracks"]]
    groups += [(flare["score"], [seen for episode in flare["episodes"] for seen in episode["detections"]])
               for flare in report["flares"]]
    return [(score, [seen["id"] for seen in group]) for score, group in groups]


def middle(rows):
    """Returns the RA and Dec of the alerts' mean direction."""
    places = [[math.radians(float(cell)) for cell in row.split(",")[2:4]] for row in rows]
    x = sum(math.cos(dec) * math.cos(ra) for ra, dec in places)
    y = sum(math.cos(dec) * math.sin(ra) for ra, dec in places)
    z = sum(math.sin(dec) for _, dec in places)
    return math.degrees(math.atan2(y, x)), math.degrees(math.atan2(z, math.hypot(x, y)))


def with_artifacts(rng, count):
    """Rates the night's alerts, and adds some that come back in each exposure. Returns their ids."""
    places = [(rng.gauss(0, 10), rng.gauss(0, 10)) for _ in range(count)]
    ids = []
    with open("alerts.csv") as real, open("rated.csv", "w") as alerts:
        header, *rows = real.read().splitlines()
        print(f"{header},reliability", file=alerts)
        for row in rows:
            print(f"{row},{rng.choice(['', 0.5, rng.uniform(0.5, 1)])}", file=alerts)

        # Artifacts count toward the middle of the map. Anywhere else, so many would move it, and
        # its stretch would then change a few scores in their last digit.
        star = middle(rows)
        for index in range(EXPOSURES):
            for east, north in places:
                ra, dec = on_sky(star, rng.gauss(east, 0.3), rng.gauss(north, 0.3))
                ids.append(f"x{len(ids)}")
                print(f"{ids[-1]},e{index},{ra},{dec},19,0.3,0.1,{rng.uniform(0, 0.49)}", file=alerts)
    return ids


def check_night(bands):
    rng = random.Random("artifacts")
    simulate(rng, CENTER, EXPOSURES, hours=4, movers=200, flares=200, noise=20, bands=bands)
    clean = link("alerts.csv")

    with_artifacts(rng, 4)
    unrated = link("rated.csv")
    assert len(objects(unrated)) > len(objects(clean))
    assert link("rated.csv", "--min-reliability", "0") == unrated

    # These outnumber the real alerts ten to one.
    artifacts = with_artifacts(rng, 3000)
    rated = link("rated.csv", "--min-reliability", "0.5")
    assert objects(rated) == objects(clean)
    assert sorted(seen["id"] for seen in rated["singles"]) == sorted(
        artifacts + [seen["id"] for seen in clean["singles"]])


check_night("")
check_night("ugr")
