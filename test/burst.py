#!/usr/bin/env python3
"""Sources that are seen too briefly to be flares mustn't take longer to link than flares do."""
import json
import os
import subprocess
import time

EXPOSURES = 3000
SOURCES = 2


def link(span, seconds=None):
    """Links a burst of exposures over `span` seconds, each of which shows every source."""
    with open("exposures.csv", "w") as pictures, open("alerts.csv", "w") as alerts:
        print("id,time,ra,dec,width,height,limit_mag", file=pictures)
        print("id,exposure,ra,dec,mag", file=alerts)
        for index in range(EXPOSURES):
            print(f"e{index},{61413 + span * index / EXPOSURES / 86400},150,0,1,1,21", file=pictures)
            for source in range(SOURCES):
                print(f"s{source}-{index},e{index},{150 + source / 10},0,18", file=alerts)
    command = [os.environ["PROGRAM"], "exposures.csv", "alerts.csv", "--json"]
    report = json.loads(subprocess.run(command, check=True, stdout=subprocess.PIPE, timeout=seconds).stdout)
    return len(report["tracks"]), len(report["flares"]), len(report["singles"])


started = time.monotonic()
assert link(310) == (0, SOURCES, 0)
assert link(290, seconds=2 + 3 * (time.monotonic() - started)) == (0, 0, SOURCES * EXPOSURES)
