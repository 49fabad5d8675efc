"""What the scripts share: writing a night's tables, running the built program, and reading its report."""
import csv
import json
import os
import resource
import subprocess
import time
from typing import NamedTuple

MIDNIGHT = 61413  # As a Modified Julian Date.


def exposure(index, days, ra=150, dec=0, limit=21, band=""):
    """Returns the row of an exposure that covers a square degree, this long after midnight."""
    row = dict(id=f"e{index}", time=MIDNIGHT + days, ra=ra, dec=dec, width=1, height=1, limit_mag=limit)
    return {**row, "band": band} if band else row


def alert(name, index, ra, dec, magnitude, **other_columns):
    """Returns the row of an alert in the exposure with this index."""
    return dict(id=name, exposure=f"e{index}", ra=ra, dec=dec, mag=magnitude, **other_columns)


def write_table(path, rows):
    with open(path, "w", newline="") as file:
        writer = csv.DictWriter(file, rows[0].keys())
        writer.writeheader()
        writer.writerows(rows)


def read_table(path):
    with open(path, newline="") as file:
        return list(csv.DictReader(file))


def write_night(exposures, alerts):
    write_table("exposures.csv", exposures)
    write_table("alerts.csv", alerts)


class Object(NamedTuple):
    kind: str  # "track" or "flare"
    detections: list
    entry: dict  # All that the report says of it.

    def ids(self):
        return [seen["id"] for seen in self.detections]


class Run(NamedTuple):
    report: dict
    seconds: float
    cpu_seconds: float

    def objects(self):
        tracks = [Object("track", track["detections"], track) for track in self.report["tracks"]]
        flares = [Object("flare", [seen for episode in flare["episodes"] for seen in episode["detections"]], flare)
                  for flare in self.report["flares"]]
        return tracks + flares

    def single_ids(self):
        return [seen["id"] for seen in self.report["singles"]]


def link(*options, alerts="alerts.csv", timeout=None):
    """Runs the program on exposures.csv and the alerts. It fails if that takes over `timeout` seconds."""
    command = [os.environ["PROGRAM"], "exposures.csv", alerts, "--json", *options]
    started, cpu_before = time.monotonic(), children_cpu_seconds()
    output = subprocess.run(command, check=True, stdout=subprocess.PIPE, timeout=timeout).stdout
    return Run(json.loads(output), time.monotonic() - started, children_cpu_seconds() - cpu_before)


def children_cpu_seconds():
    return resource.getrusage(resource.RUSAGE_CHILDREN).ru_utime
