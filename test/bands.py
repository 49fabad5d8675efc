#!/usr/bin/env python3
"""A night in unrelated bands mustn't take much longer to link than the same night in none."""
import random

from harness import alert, exposure, link, write_night

EXPOSURES = 30
MOVERS = 100
STRAYS = 300


def time_night(bands):
    """Links a night whose alerts are all bright. Returns how long that took, in seconds of CPU."""
    rng = random.Random("bands")
    movers = [(rng.uniform(-0.4, 0.4), rng.uniform(-0.4, 0.4), rng.uniform(16, 20)) for _ in range(MOVERS)]
    exposures, alerts = [], []
    for index in range(EXPOSURES):
        exposures.append(exposure(index, index / 120, band=bands and bands[index % len(bands)]))
        lights = [(east + index / 500, north, magnitude) for east, north, magnitude in movers]
        lights += [(rng.uniform(-0.49, 0.49), rng.uniform(-0.49, 0.49), rng.uniform(16, 20))
                   for _ in range(STRAYS)]
        alerts += [alert(f"a{index}-{number}", index, 150 + east, north, magnitude)
                   for number, (east, north, magnitude) in enumerate(lights)]
    write_night(exposures, alerts)

    runs = [link() for _ in range(3)]
    for run in runs:
        assert [len(track["detections"]) for track in run.report["tracks"]] == [EXPOSURES] * MOVERS
    return min(run.cpu_seconds for run in runs)


# Six bands take about twice as long as none. Growing every pair that has at most one comparable
# exposure between them takes four or five times as long.
plain = time_night("")
for bands in ["ur", "ugrizy", "uuuuugggggrrrrriiiiizzzzzyyyyy"]:
    seconds = time_night(bands)
    print(f"{bands}: {seconds:.2f} s, against {plain:.2f} s")
    assert seconds <= 0.25 + 3 * plain
