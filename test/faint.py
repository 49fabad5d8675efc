#!/usr/bin/env python3
"""A few sources that are too faint for any absence mustn't take much longer to link than bright ones."""
import math
import random

from harness import alert, exposure, link, write_night

LIMIT = 21


def link_lights(exposures, step, lights, timeout=None):
    """Links a night in which `lights(hour)` gives each alert's offsets in arcseconds and its magnitude."""
    write_night(
        [exposure(index, step * index / 86400, limit=LIMIT) for index in range(exposures)],
        [alert(f"a{index}-{number}", index, 150 + east / 3600, north / 3600, magnitude)
         for index in range(exposures)
         for number, (east, north, magnitude) in enumerate(lights(step * index / 3600))])
    run = link(timeout=timeout)
    print(f"{exposures} exposures: {run.seconds:.1f} s")

    # Of a thousand honest detections, two may be too far off for their flare, and make a second one.
    sizes = [len(found.detections) for found in run.objects() if found.kind == "flare"]
    assert sizes.count(2) <= 1
    return (len(run.report["tracks"]), len(sizes) - sizes.count(2)), run.seconds


def row_of_ten(magnitude):
    return lambda _hour: [(0, 360 * number - 1620, magnitude) for number in range(10)]


def observed(rng, lights):
    """Adds honest scatter. Half are found at the limit, and nearly all at the margin above it."""
    return [(rng.gauss(east, 0.3), rng.gauss(north, 0.3), rng.gauss(magnitude, 0.1))
            for east, north, magnitude in lights if rng.random() < 0.5 * math.erfc(3 * (magnitude - LIMIT))]


def draw_place(rng):
    return rng.uniform(-900, 900), rng.uniform(-900, 900)


def fading_flares(rng, count):
    flares = [(*draw_place(rng), rng.uniform(0, 3), rng.uniform(17, 20), rng.uniform(0.5, 3)) for _ in range(count)]
    return lambda hour: observed(rng, [(east, north, peak + fading * (hour - onset))
                                       for east, north, onset, peak, fading in flares if hour >= onset])


def faint_movers(rng, speeds):
    movers = [(*draw_place(rng), speed, rng.uniform(0, math.tau), rng.uniform(20.6, 21)) for speed in speeds]
    return lambda hour: observed(rng, [
        (east + speed * (hour - 2.8) * math.sin(angle), north + speed * (hour - 2.8) * math.cos(angle), magnitude)
        for east, north, speed, angle, magnitude in movers])


found, bright = link_lights(1000, 20, row_of_ten(20.5))
assert found == (0, 10)
allowed = 10 + 20 * bright
assert link_lights(1000, 20, row_of_ten(20.6), allowed)[0] == (0, 10)
assert link_lights(2000, 11, fading_flares(random.Random("fading"), 30), allowed)[0] == (0, 30)
speeds = [0.5, 1, 2, 5, 10, 20, 50, 100, 200, 290]
assert link_lights(1000, 20, faint_movers(random.Random("movers"), speeds), allowed)[0] == (len(speeds), 0)
