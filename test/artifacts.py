#!/usr/bin/env python3
"""Artifacts that the survey doubts mustn't be linked, or change the objects that are real."""
import math
import random

from harness import alert, link, read_table, write_table
from survey import on_sky, simulate

CENTER = (150, 20)
EXPOSURES = 20


def scored_ids(run):
    """Returns each object's score and ids."""
    return [(found.entry["score"], found.ids()) for found in run.objects()]


def middle(rows):
    """Returns the RA and Dec of the alerts' mean direction."""
    places = [[math.radians(float(row[column])) for column in ["ra", "dec"]] for row in rows]
    x = sum(math.cos(dec) * math.cos(ra) for ra, dec in places)
    y = sum(math.cos(dec) * math.sin(ra) for ra, dec in places)
    z = sum(math.sin(dec) for _, dec in places)
    return math.degrees(math.atan2(y, x)), math.degrees(math.atan2(z, math.hypot(x, y)))


def with_artifacts(rng, count):
    """Rates the night's alerts, and adds some that come back in each exposure. Returns their ids."""
    places = [(rng.gauss(0, 10), rng.gauss(0, 10)) for _ in range(count)]
    real = [{**row, "reliability": rng.choice(["", 0.5, rng.uniform(0.5, 1)])} for row in read_table("alerts.csv")]

    # Artifacts count toward the middle of the map. Anywhere else, so many would move it, and its
    # stretch would then change a few scores in their last digit.
    star = middle(real)
    artifacts = []
    for index in range(EXPOSURES):
        for east, north in places:
            ra, dec = on_sky(star, rng.gauss(east, 0.3), rng.gauss(north, 0.3))
            artifacts.append(alert(f"x{len(artifacts)}", index, ra, dec, 19,
                                   pos_err=0.3, mag_err=0.1, reliability=rng.uniform(0, 0.49)))
    write_table("rated.csv", real + artifacts)
    return [row["id"] for row in artifacts]


def check_night(bands):
    rng = random.Random("artifacts")
    simulate(rng, CENTER, EXPOSURES, hours=4, movers=200, flares=200, noise=20, bands=bands)
    clean = link()

    with_artifacts(rng, 4)
    unrated = link(alerts="rated.csv")
    assert len(unrated.objects()) > len(clean.objects())
    assert link("--min-reliability", "0", alerts="rated.csv").report == unrated.report

    # These outnumber the real alerts ten to one.
    artifacts = with_artifacts(rng, 3000)
    rated = link("--min-reliability", "0.5", alerts="rated.csv")
    print(f"{len(artifacts)} artifacts: {rated.seconds:.1f} s, against {clean.seconds:.1f} s with none")
    assert scored_ids(rated) == scored_ids(clean)
    assert sorted(rated.single_ids()) == sorted(artifacts + clean.single_ids())


check_night("")
check_night("ugr")
