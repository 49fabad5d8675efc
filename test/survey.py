#!/usr/bin/env python3
"""Simulates whole nights, runs the built program on them, and compares its report with the truth.

The sky here is plain spherical trigonometry, and shares nothing with the program's own map.
"""
import math
import random
from collections import Counter
from datetime import datetime

from harness import MIDNIGHT, alert, exposure, link, write_night

MARGIN = 0.5
SIDE = 3600  # A field is one degree square.
COLORS = {"u": 2.1, "g": 0.6, "r": 0, "i": -0.2, "z": -0.2, "y": -0.3}


def on_sky(center, east, north):
    """Returns the RA and Dec that lie at an offset in arcseconds from `center`."""
    ra, dec = map(math.radians, center)
    x, y = math.radians(east / 3600), math.radians(north / 3600)
    across = math.cos(dec) - y * math.sin(dec)
    new_ra = ra + math.atan2(x, across)
    new_dec = math.atan2(math.sin(dec) + y * math.cos(dec), math.hypot(x, across))
    return math.degrees(new_ra) % 360, math.degrees(new_dec)


def mover(rng, hours, is_bent):
    east, north = rng.uniform(-SIDE / 2, SIDE / 2), rng.uniform(-SIDE / 2, SIDE / 2)
    speed, angle = math.exp(rng.uniform(math.log(5), math.log(250))), rng.uniform(0, math.tau)
    magnitude = rng.uniform(17, 20.5)
    bend = min(0.004 * speed, 0.15) if is_bent else 0

    def at(hour):
        travel = speed * (hour - hours / 2)
        parallax = bend * (hour - hours / 2) ** 2
        return (east + travel * math.sin(angle) + parallax, north + travel * math.cos(angle),
                magnitude + rng.gauss(0, 0.1))
    return at


def flare(rng, onset):
    east, north = rng.uniform(-SIDE / 2, SIDE / 2), rng.uniform(-SIDE / 2, SIDE / 2)
    peak, fading = rng.uniform(15, 19.5), rng.uniform(0.3, 3)
    return lambda hour: (east, north, peak + fading * (hour - onset) if hour >= onset else 99)


def simulate(rng, center, exposures, hours, movers, flares, noise, is_bent=False, bands=""):
    """Writes the two tables. Returns each alert's source, and each flare's onset as an MJD.

    The exposures go through `bands` in turn. An asteroid has nearly the usual colors, and a flare any.
    """
    onsets = {f"flare{n}": rng.uniform(-1, hours) for n in range(flares)}
    sources = {f"track{n}": mover(rng, hours, is_bent) for n in range(movers)}
    sources.update({name: flare(rng, onset) for name, onset in onsets.items()})
    colors = {(name, band): rng.uniform(-1.5, 1.5) if name in onsets else rng.gauss(COLORS[band], 0.1)
              for name in sources for band in sorted(set(bands))}
    truth, pictures, alerts = {}, [], []
    for index in range(exposures):
        hour = hours * (index + rng.uniform(0, 0.5)) / exposures
        is_cloudy = index % 7 == 5
        limit = rng.uniform(17, 19) if is_cloudy else rng.uniform(20.5, 21.2)
        band = bands and bands[index % len(bands)]
        pictures.append(exposure(index, hour / 24, *center, limit, band))

        lights = [(name, *at(hour)) for name, at in sources.items()]
        lights += [(None, rng.uniform(-SIDE / 2, SIDE / 2), rng.uniform(-SIDE / 2, SIDE / 2),
                    limit - rng.expovariate(1.5)) for _ in range(noise)]
        for name, east, north, magnitude in lights:
            magnitude += colors.get((name, band), 0)
            # Half are found at the limit, and nearly all at the margin above it.
            found = 0.5 * math.erfc((magnitude - limit) / (MARGIN / 1.5))
            if max(abs(east), abs(north)) > SIDE / 2 or rng.random() >= found:
                continue
            faintness = 10 ** (0.4 * (magnitude - limit))
            error, magnitude_error = math.hypot(0.1, 0.25 * faintness), 0.02 + 0.2 * faintness
            ra, dec = on_sky(center, rng.gauss(east, error), rng.gauss(north, error))
            alert_id = f"a{len(truth)}"
            truth[alert_id] = name
            measured = rng.gauss(magnitude, magnitude_error)
            alerts.append(alert(alert_id, index, ra, dec, measured, pos_err=error, mag_err=magnitude_error))
    write_night(pictures, alerts)
    return truth, {name: MIDNIGHT + onset / 24 for name, onset in onsets.items()}


def mjd(timestamp):
    return datetime.fromisoformat(timestamp.replace("Z", "+00:00")).timestamp() / 86400 + 40587


def check_night(name, least_found, center=(150, 20), has_colors=False, **sky):
    truth, onsets = simulate(random.Random(name), center, **sky)
    colors = ",".join(f"{band}={color}" for band, color in COLORS.items())
    run = link("--colors", colors) if has_colors else link()
    objects = run.objects()
    assert sorted([each for found in objects for each in found.ids()] + run.single_ids()) == sorted(truth)

    sizes = Counter(source for source in truth.values() if source)
    findable = {source for source, size in sizes.items() if size >= (3 if "track" in source else 2)}
    found, false = set(), 0
    for kind, detections, entry in objects:
        assert len({seen["exposure"] for seen in detections}) == len(detections)
        assert len(detections) >= (3 if kind == "track" else 2)
        source, count = Counter(truth[seen["id"]] for seen in detections).most_common(1)[0]
        if source is None or kind not in source or count < 0.75 * len(detections):
            false += 1
        elif count >= 0.75 * sizes[source]:
            found.add(source)
            if kind == "flare":
                first = entry["episodes"][0]
                assert onsets[source] <= mjd(first["onset_by"]), entry
                assert not first["onset_after"] or mjd(first["onset_after"]["time"]) < onsets[source], entry

    share = f"{len(found)} of {len(findable)} objects found"
    print(f"{name}: {len(truth)} alerts in {run.seconds:.1f} s, {share}, {false} false")
    assert len(found) >= least_found * len(findable)
    assert false <= 1


if __name__ == "__main__":
    check_night("quiet", 1, exposures=8, hours=3, movers=20, flares=20, noise=5)
    check_night("pole", 1, center=(0, 89.8), exposures=8, hours=3, movers=50, flares=50, noise=5)
    check_night("seam", 1, center=(0, -30), exposures=8, hours=3, movers=50, flares=50, noise=5)
    check_night("triplets", 1, exposures=3, hours=1, movers=500, flares=50, noise=50)
    check_night("quads", 1, exposures=4, hours=2, movers=1000, flares=50, noise=50)
    check_night("busy", 1, exposures=30, hours=6, movers=300, flares=300, noise=20)
    check_night("noise", 1, exposures=20, hours=6, movers=0, flares=0, noise=100)
    check_night("noisy", 0.97, exposures=30, hours=6, movers=100, flares=100, noise=200)
    check_night("cadence", 1, exposures=500, hours=6, movers=10, flares=20, noise=2)
    check_night("bent", 1, exposures=20, hours=8, movers=100, flares=100, noise=20, is_bent=True)
    for has_colors in [False, True]:
        sky = dict(has_colors=has_colors, exposures=18, hours=6, movers=200, flares=200, noise=20)
        check_night("two bands", 1, bands="ur", **sky)
        check_night("six bands", 1, bands="ugrizy", **sky)
        check_night("blocks", 1, bands="ggggggrrrrrriiiiii", **sky)
