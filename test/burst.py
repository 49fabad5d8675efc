#!/usr/bin/env python3
"""Sources that are seen too briefly to be flares mustn't take longer to link than flares do."""
from harness import alert, exposure, link, write_night

EXPOSURES = 3000
SOURCES = 2


def check_burst(span, expected, timeout=None):
    """Links a burst of exposures over `span` seconds, each of which shows every source.

    `expected` counts the tracks, flares and singles. Returns how many seconds the run took.
    """
    write_night(
        [exposure(index, span * index / EXPOSURES / 86400) for index in range(EXPOSURES)],
        [alert(f"s{source}-{index}", index, 150 + source / 10, 0, 18)
         for index in range(EXPOSURES) for source in range(SOURCES)])
    run = link(timeout=timeout)
    assert tuple(len(run.report[kind]) for kind in ["tracks", "flares", "singles"]) == expected
    return run.seconds


seconds = check_burst(310, (0, SOURCES, 0))
check_burst(290, (0, 0, SOURCES * EXPOSURES), timeout=2 + 3 * seconds)
