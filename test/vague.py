#!/usr/bin/env python3
"""A few alerts with vague positions mustn't stall or change the linking of all the others."""
import random

from harness import alert, link, read_table, write_table
from survey import simulate

CENTER = (150, 0)  # On the equator, shrinking RA and Dec keeps every alert inside its field.
EXPOSURES = 20


def sharp_ids(run):
    """Returns the ids in each object, leaving out the vague alerts."""
    return sorted([each for each in found.ids() if not each.startswith("v")] for found in run.objects())


def shrink(table, scale):
    """Scales every place, size and position error in a table, about the center of the night."""
    rows = read_table(table)
    origins = {"ra": CENTER[0], "dec": CENTER[1], "width": 0, "height": 0, "pos_err": 0}
    for row in rows:
        for column in origins.keys() & row.keys():
            row[column] = origins[column] + (float(row[column]) - origins[column]) * scale
    write_table(table, rows)


def with_vague_alerts(error, scale):
    """Writes the night's alerts, and one more in each exposure. Returns the file's name."""
    rng = random.Random(error)
    rows = read_table("alerts.csv")
    for index in range(EXPOSURES):
        ra, dec = (middle + rng.uniform(-0.4, 0.4) * scale for middle in CENTER)
        rows.append(alert(f"v{index}", index, ra, dec, 19, pos_err=error * scale, mag_err=0.1))
    write_table("vague.csv", rows)
    return "vague.csv"


def check_night(scale, errors):
    simulate(random.Random("vague"), CENTER, EXPOSURES, hours=4, movers=200, flares=200, noise=20)
    for table in ["exposures.csv", "alerts.csv"]:
        shrink(table, scale)
    options = ["--max-speed", str(300 * scale)]
    plain = link(*options)
    for error in errors:
        vague = link(*options, alerts=with_vague_alerts(error, scale), timeout=2 + 30 * plain.seconds)
        assert sharp_ids(vague) == sharp_ids(plain), (scale, error)


# Both run up to 30, the largest error that's accepted. What slows a search is an error that's large
# beside the gaps between alerts, so the second night is shrunk until 30 is the width of its field.
check_night(1, [3, 10, 30])
check_night(1 / 120, [3, 10, 30, 60, 90, 150, 300, 999, 3600])
