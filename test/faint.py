#!/usr/bin/env python3
"""A few sources that are too faint for any absence mustn't take much longer to link than bright ones."""
import json
import math
import os
import random
import subprocess
import time

LIMIT = 21


def link(exposures, step, lights, seconds=None):
    """Links a night in which `lights(hour)` gives each alert's offsets in arcseconds and its magnitude."""
    with open("exposures.csv", "w") as pictures, open("alerts.csv", "w") as alerts:
        print("id,time,ra,dec,width,height,limit_mag", file=pictures)
        print("id,exposure,ra,dec,mag", file=alerts)
        for index in range(exposures):
            print(f"e{index},{61413 + step * index / 86400},150,0,1,1,{LIMIT}", file=pictures)
            for number, (east, north, magnitude) in enumerate(lights(step * index / 3600)):
                print(f"a{index}-{number},e{index},{150 + east / 3600},{north / 3600},{magnitude}", file=alerts)
    started = time.monotonic()
    command = [os.environ["PROGRAM"], "exposures.csv", "alerts.csv", "--json"]
    report = json.loads(subprocess.run(command, check=True, stdout=subprocess.PIPE, timeout=seconds).stdout)
    taken = time.monotonic() - started
    print(f"{exposures} exposures: {taken:.1f} s")

    # Of a thousand honest detections, two may be too far off for their flare, and make a second one.
    sizes = [sum(len(episode["detections"]) for episode in flare["episodes"]) for flare in report["flares"]]
    assert sizes.count(2) <= 1
    return (len(report["tracks"]), len(sizes) - sizes.count(2)), taken


def row_of_ten(magnitude):
    return lambda _hour: [(0, 360 * number - 1620, magnitude) for number in range(10)]


def observed(rng, lights):
    """Adds honest scatter. Half are found at the limit, and nearly all at the margin above it."""
    return [(rng.gauss(east, 0.3), rng.gauss(north, 0.3), rng.gauss(magnitude, 0.1))
            for east, north, magnitude in lights if rng.random() < 0.5 * math.erfc(3 * (magnitude - LIMIT))]


def draw_place(rng):
    return rng.uniform(-900, 900), rng.uniform(-900, 900)


def fading_flares(rng, count):
    flares = [(*draw_place(rng), rng.uniform(0, 3), rng.uniform(17, 20), rng.uniform(0.5, 3)) for _ in range(count)]
    return lambda hour: observed(rng, [(east, north, peak + fading * (hour - onset))
                                       for east, north, onset, peak, fading in flares if hour >= onset])


def faint_movers(rng, speeds):
    movers = [(*draw_place(rng), speed, rng.uniform(0, math.tau), rng.uniform(20.6, 21)) for speed in speeds]
    return lambda hour: observed(rng, [
        (east + speed * (hour - 2.8) * math.sin(angle), north + speed * (hour - 2.8) * math.cos(angle), magnitude)
        for east, north, speed, angle, magnitude in movers])


found, bright = link(1000, 20, row_of_ten(20.5))
assert found == (0, 10)
allowed = 10 + 20 * bright
assert link(1000, 20, row_of_ten(20.6), allowed)[0] == (0, 10)
assert link(2000, 11, fading_flares(random.Random("fading"), 30), allowed)[0] == (0, 30)
speeds = [0.5, 1, 2, 5, 10, 20, 50, 100, 200, 290]
assert link(1000, 20, faint_movers(random.Random("movers"), speeds), allowed)[0] == (len(speeds), 0)
