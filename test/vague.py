#!/usr/bin/env python3
"""A few alerts with vague positions mustn't stall the linking of all the others."""
import json
import os
import random
import subprocess
import time

from survey import simulate

CENTER = (150, 20)
EXPOSURES = 20


def link(alerts, seconds=None):
    command = [os.environ["PROGRAM"], "exposures.csv", alerts, "--json"]
    return json.loads(subprocess.run(command, check=True, stdout=subprocess.PIPE, timeout=seconds).stdout)


def with_vague_alerts(error):
    """Writes the night's alerts, and one more in each exposure. Returns the file's name."""
    with open("alerts.csv") as plain, open("vague.csv", "w") as alerts:
        alerts.write(plain.read())
        for index in range(EXPOSURES):
            print(f"v{index},e{index},{CENTER[0]},{CENTER[1] + 0.04 * index - 0.4},19,{error},0.1", file=alerts)
    return "vague.csv"


simulate(random.Random("vague"), CENTER, EXPOSURES, hours=4, movers=200, flares=200, noise=20)
started = time.monotonic()
link("alerts.csv")
allowed = 2 + 30 * (time.monotonic() - started)

# Some tables give 999 for an error that wasn't measured.
link(with_vague_alerts(999), allowed)
