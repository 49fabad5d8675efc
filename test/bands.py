#!/usr/bin/env python3
"""A night in unrelated bands mustn't take much longer to link than the same night in none."""
import json
import os
import random
import resource
import subprocess

EXPOSURES = 30
MOVERS = 100
STRAYS = 300


def link(bands):
    """Links a night whose alerts are all bright. Returns how long that took, in seconds of CPU."""
    rng = random.Random("bands")
    movers = [(rng.uniform(-0.4, 0.4), rng.uniform(-0.4, 0.4), rng.uniform(16, 20)) for _ in range(MOVERS)]
    with open("exposures.csv", "w") as pictures, open("alerts.csv", "w") as alerts:
        print("id,time,ra,dec,width,height,limit_mag" + (bands and ",band"), file=pictures)
        print("id,exposure,ra,dec,mag", file=alerts)
        for index in range(EXPOSURES):
            band = bands and "," + bands[index % len(bands)]
            print(f"e{index},{61413 + index / 120},150,0,1,1,21{band}", file=pictures)
            lights = [(east + index / 500, north, magnitude) for east, north, magnitude in movers]
            lights += [(rng.uniform(-0.49, 0.49), rng.uniform(-0.49, 0.49), rng.uniform(16, 20))
                       for _ in range(STRAYS)]
            for number, (east, north, magnitude) in enumerate(lights):
                print(f"a{index}-{number},e{index},{150 + east},{north},{magnitude}", file=alerts)
    return min(run() for _ in range(3))


def run():
    started = resource.getrusage(resource.RUSAGE_CHILDREN).ru_utime
    command = [os.environ["PROGRAM"], "exposures.csv", "alerts.csv", "--json"]
    report = json.loads(subprocess.run(command, check=True, stdout=subprocess.PIPE).stdout)
    assert [len(track["detections"]) for track in report["tracks"]] == [EXPOSURES] * MOVERS
    return resource.getrusage(resource.RUSAGE_CHILDREN).ru_utime - started


# Six bands take about twice as long as none. Growing every pair that has at most one comparable
# exposure between them takes four or five times as long.
plain = link("")
for bands in ["ur", "ugrizy", "uuuuugggggrrrrriiiiizzzzzyyyyy"]:
    seconds = link(bands)
    print(f"{bands}: {seconds:.2f} s, against {plain:.2f} s")
    assert seconds <= 0.25 + 3 * plain
