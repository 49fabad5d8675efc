#!/usr/bin/env python3
"""The largest simulated nights. Run it in an empty folder, with the built program in PROGRAM."""
import pathlib
import sys

sys.path.insert(0, str(pathlib.Path(__file__).resolve().parent.parent / "test"))
from survey import check_night

check_night("large", 0.99, exposures=40, hours=8, movers=1000, flares=1000, noise=200)
check_night("long", 1, exposures=3000, hours=8, movers=3, flares=10, noise=0)

# A flare's color counts in its score as a change of brightness. So in a crowd, more of those that
# are seen only twice are left as singles.
check_night("large in bands", 0.98, exposures=40, hours=8, movers=1000, flares=1000, noise=200, bands="ugri")
check_night("long in bands", 1, exposures=3000, hours=8, movers=3, flares=10, noise=0, bands="ur")
