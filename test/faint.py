#!/usr/bin/env python3
"""A few sources that are too faint for any absence mustn't take much longer to link than bright ones."""
import json
import os
import subprocess
import time

LIMIT = 21


def link(exposures, step, lights, seconds=None):
    """Links a night in which `lights(hour)` gives each alert's offsets in arcseconds and its magnitude."""
    with open("exposures.csv", "w") as pictures, open("alerts.csv", "w") as alerts:
        print("id,time,ra,dec,width,height,limit_mag", file=pictures)
        print("id,exposure,ra,dec,mag", file=alerts)
        for index in range(exposures):
            print(f"e{index},{61413 + step * index / 86400},150,0,1,1,{LIMIT}", file=pictures)
            for number, (east, north, magnitude) in enumerate(lights(step * index / 3600)):
                print(f"a{index}-{number},e{index},{150 + east / 3600},{north / 3600},{magnitude}", file=alerts)
    started = time.monotonic()
    command = [os.environ["PROGRAM"], "exposures.csv", "alerts.csv", "--json"]
    report = json.loads(subprocess.run(command, check=True, stdout=subprocess.PIPE, timeout=seconds).stdout)
    taken = time.monotonic() - started
    print(f"{exposures} exposures: {taken:.1f} s")
    return (len(report["tracks"]), len(report["flares"])), taken


def row_of_ten(magnitude):
    return lambda _hour: [(0, 360 * number - 1620, magnitude) for number in range(10)]


found, bright = link(1000, 20, row_of_ten(20.5))
assert found == (0, 10)
allowed = 10 + 20 * bright
assert link(1000, 20, row_of_ten(20.6), allowed)[0] == (0, 10)
